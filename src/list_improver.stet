// The straightforward improver. It keeps the tour as a list of visits, goes through every try in
// turn, and reverses a stretch as soon as that pays. It only measures a try if the cubes around its
// two air moves touch.
part proofs/list_improver

import ./air
import ./cube { Cube, Grid }
import ./first_tour
import ./geometry { Ticks }
import ./job { Job }
import ./legs { air_distance }
import ./plain_improver
import ./rules { improved, is_on_course, pays, shifts_from, swept, swept_from }
import ./shift
import ./tour { Improved, Tour, Visit, max_seams, reversed }

pub fn improve(job: Job, tolerance: Ticks) -> Improved {
  claim same as plain_improver.improve
  claim terminates
  claim rules.is_answer(job, tolerance, result)
  claim rules.is_good_answer(job, tolerance, result) by {
    rules.answer_is_good(job, tolerance, result)
  }

  spec whole = improved(job, tolerance, rules.first_tour(job, tolerance))

  // The moves can be counted wherever the plain improver can do so.
  prove plain_improver.improve.after(plain_improver.improve.passes()).moves == whole.moves

  first = first_tour.choose(job, tolerance)
  var tour = first, moves = 0
  loop {
    invariant moves >= 0 and is_on_course(whole, moves, improved(job, tolerance, tour.visits))
    decreases air_distance(job, tour.visits)

    var taken = sweep(job, edit tour, tolerance)
    if job.is_rearranged() { taken += sweep_shifts(job, edit tour, tolerance) }
    if taken == 0 { return Improved { first, tour, moves } }
    moves += taken
  }
}

// Tries every stretch that may be reversed once, and returns how many it reversed.
fn sweep(job: Job, edit tour: Tour, tolerance: Ticks) -> Int {
  require tour.visits.size == job.seams.size

  spec whole = swept(job, tolerance, old tour.visits)
  claim tour.visits == whole.visits and result == whole.moves
  claim never panics

  grid = Grid.fitting(job, tour.visits, tolerance)
  var cubes = grid.cubes(job, tour.visits), moves = 0
  var limit = air.next_one_way(job, tour.visits, 0)
  for first in 0..job.seams.size {
    invariant cubes.size == job.seams.size + 1 and grid.are_around(job, cubes, tour.visits)
    invariant 0 <= moves <= first * max_seams
    invariant first > limit or rules.is_limit(job, tour.visits, first, limit)

    // Following the rules from here would finish the same sweep.
    invariant is_on_course(whole, moves, swept_from(job, tolerance, tour.visits, first, first + 1))

    if first > limit { limit = air.next_one_way(job, tour.visits, first) }

    // The air move out of a stretch is the one to the seam after it.
    var from = first
    while cubes[first].first_touched(cubes[from + 1..limit + 1]) is some(skipped) {
      invariant is_on_course(whole, moves, swept_from(job, tolerance, tour.visits, first, from + 1))
      invariant 0 <= moves <= first * max_seams + from
      invariant from <= limit and rules.is_limit(job, tour.visits, first, limit)

      last = from + skipped
      proof skip_apart(grid, job, tour.visits, cubes, first, from + 1, last + 1)
      spec was = tour.visits
      if try_reversal(job, edit tour, first, last, tolerance) {
        grid.follow_reversal(edit cubes, job, tour.visits, first, last)
        prove every leg in 0..cubes.size {
          grid.is_around_leg(job, cubes[leg], tour.visits, leg)
        } by {
          if leg != first and leg != last + 1 {
            cube.cube_survives_reversal(grid, job, cubes[leg], was, first, last + 1, leg)
          }
        }

        moves += 1
      }

      from = last + 1
    }

    proof skip_apart(grid, job, tour.visits, cubes, first, from + 1, limit + 1)
  }

  moves
}

// Reverses the stretch if that's worth it, and returns whether it did.
fn try_reversal(job: Job, edit tour: Tour, first: Size, last: Size, tolerance: Ticks) -> Bool {
  require tour.visits.size == job.seams.size, first <= last < job.seams.size
  proved require rules.may_reverse(job, tour.visits, first, last + 1)

  claim result == pays(job, tolerance, old tour.visits, first, last + 1)
  claim tour.visits
    == if result { reversed(old tour.visits, first, last + 1) } else { old tour.visits }

  proof rules.pays_by_gain(job, tolerance, tour.visits, first, last + 1)
  proof air.reversal_is_exchange(job, tour.visits, first, last + 1)
  before = air.torch_before(job, tour.visits, first)
  (head, tail) = (air.entry(job, tour.visits[first]), air.exit(job, tour.visits[last]))
  after = air.entry_at(job, tour.visits, last + 1)
  if not air.exchange_pays(before, head, tail, after, tolerance) { return false }
  tour.reverse(first, last)
  true
}

// Tries every stretch of up to three seams once, and returns how many it shifted.
fn sweep_shifts(job: Job, edit tour: Tour, tolerance: Ticks) -> Int {
  require tour.visits.size == job.seams.size

  spec whole = shifts_from(job, tolerance, old tour.visits, 0, 1)
  claim tour.visits == whole.visits and result == whole.moves
  claim never panics

  var moves = 0
  for begin in 0..job.seams.size {
    invariant 0 <= moves <= 3 * begin
    invariant is_on_course(whole, moves, shifts_from(job, tolerance, tour.visits, begin, begin + 1))

    for end in begin + 1..min(begin + shift.max_stretch, job.seams.size) + 1 {
      invariant 0 <= moves < 2 * begin + end
      invariant is_on_course(whole, moves, shifts_from(job, tolerance, tour.visits, begin, end))

      to = shift.best_place(job, tour.visits, begin, end, tolerance) else continue
      tour.shift(begin, end, to)
      moves += 1
    }
  }

  moves
}
