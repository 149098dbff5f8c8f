// The reference that both improvers are tested against, which the tool itself never runs. It
// measures every try afresh, and defines the order of tries.
import ./air
import ./geometry { Ticks }
import ./job { Job }
import ./legs { air_distance }
import ./tour { Improved, Tour }

// Whether none of the stretches that begin before `end` saves more than the tolerance.
spec fn is_settled(job: Job, tour: Tour, tolerance: Int, end: Int) -> Bool {
  require tour.visits.size == job.seams.size, end <= job.seams.size

  every first in 0..end {
    every last in first..job.seams.size { air.saving(job, tour, first, last) <= tolerance }
  }
}

pub fn improve(job: Job, tolerance: Ticks) -> Improved {
  claim terminates
  claim result.tour.visits.size == job.seams.size
  claim is_settled(job, result.tour, tolerance, job.seams.size)

  // The engineer never gets a longer tour than they gave.
  claim air_distance(job, result.tour.visits)
    <= air_distance(job, Tour.as_given(job.seams.size).visits)

  var tour = Tour.as_given(job.seams.size), moves = 0
  loop {
    decreases air_distance(job, tour.visits)

    taken = sweep(job, edit tour, tolerance)
    if taken == 0 { return Improved { tour, moves } }
    moves += taken
  }
}

// Tries every stretch once, and returns how many it reversed.
fn sweep(job: Job, edit tour: Tour, tolerance: Ticks) -> Size {
  require tour.visits.size == job.seams.size

  claim tour.visits.size == job.seams.size
  claim air_distance(job, tour.visits) + result <= air_distance(job, old tour.visits)
  claim if result == 0 { is_settled(job, tour, tolerance, job.seams.size) }

  var moves = 0
  for first in 0..job.seams.size {
    for last in first..job.seams.size {
      invariant air_distance(job, tour.visits) + moves <= air_distance(job, old tour.visits)
      invariant if moves == 0 {
        is_settled(job, tour, tolerance, first)
          and every tried in first..last { air.saving(job, tour, first, tried) <= tolerance }
      }

      if try_reversal(job, edit tour, first, last, tolerance) { moves += 1 }
    }
  }

  moves
}

// Reverses the stretch if that's worth it, and returns whether it did.
fn try_reversal(job: Job, edit tour: Tour, first: Size, last: Size, tolerance: Ticks) -> Bool {
  require tour.visits.size == job.seams.size, first <= last < job.seams.size

  claim tour.visits.size == job.seams.size
  claim if result {
    air_distance(job, old tour.visits) - air_distance(job, tour.visits) > tolerance
  } else {
    identical(tour, old tour) and air.saving(job, tour, first, last) <= tolerance
  }

  if air.saving(job, tour, first, last) <= tolerance { return false }
  tour.reverse(first, last)
  proof legs.gain_is_exact(job, old tour.visits, tour.visits, first, last + 1)
  true
}
