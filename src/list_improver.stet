// The straightforward improver. It keeps the tour as a list of visits, goes through every try in
// turn, and reverses a stretch as soon as that pays. It only measures a try if the cubes around its
// two air moves touch.
import ./air
import ./cube { Grid }
import ./geometry { Ticks }
import ./job { Job }
import ./legs { air_distance }
import ./plain_improver
import ./tour { Improved, Tour }

pub fn improve(job: Job, tolerance: Ticks) -> Improved {
  tested claim same as plain_improver.improve
  claim terminates
  claim result.tour.visits.size == job.seams.size

  // The engineer never gets a longer tour than they gave.
  claim air_distance(job, result.tour.visits)
    <= air_distance(job, Tour.as_given(job.seams.size).visits)

  var tour = Tour.as_given(job.seams.size), moves = 0
  loop {
    decreases air_distance(job, tour.visits)

    taken = sweep(job, edit tour, tolerance)
    if taken == 0 { return Improved { tour, moves } }
    moves += taken
  }
}

// Tries every stretch once, and returns how many it reversed.
fn sweep(job: Job, edit tour: Tour, tolerance: Ticks) -> Size {
  require tour.visits.size == job.seams.size

  claim tour.visits.size == job.seams.size
  claim air_distance(job, tour.visits) + result <= air_distance(job, old tour.visits)

  grid = Grid.fitting(job, tour.visits, tolerance)
  var cubes = grid.cubes(job, tour.visits), moves = 0
  for first in 0..job.seams.size {
    // The air move out of a stretch is the one to the seam after it.
    var from = first
    while cubes[first].first_touched(cubes[from + 1..]) is some(skipped) {
      invariant air_distance(job, tour.visits) + moves <= air_distance(job, old tour.visits)

      last = from + skipped
      if try_reversal(job, edit tour, first, last, tolerance) {
        grid.follow_reversal(edit cubes, job, tour.visits, first, last)
        moves += 1
      }

      from = last + 1
    }
  }

  moves
}

// Reverses the stretch if that's worth it, and returns whether it did.
fn try_reversal(job: Job, edit tour: Tour, first: Size, last: Size, tolerance: Ticks) -> Bool {
  require tour.visits.size == job.seams.size, first <= last < job.seams.size

  claim tour.visits.size == job.seams.size
  claim if result {
    air_distance(job, old tour.visits) - air_distance(job, tour.visits) > tolerance
  } else {
    identical(tour, old tour)
  }

  before = air.torch_before(job, tour.visits, first)
  (head, tail) = (air.entry(job, tour.visits[first]), air.exit(job, tour.visits[last]))
  after = air.entry_at(job, tour.visits, last + 1)
  proof air.reversal_is_exchange(job, tour.visits, first, last + 1)
  if not air.exchange_pays(before, head, tail, after, tolerance) { return false }
  tour.reverse(first, last)
  proof legs.gain_is_exact(job, old tour.visits, tour.visits, first, last + 1)
  true
}
