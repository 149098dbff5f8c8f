// The naive improver, which measures every try afresh. The other two are proved to match it, and
// `time` shows what they gain over it.
import ./air
import ./first_tour
import ./geometry { Ticks }
import ./job { Job }
import ./legs { air_distance }
import ./rules { improved, is_on_course, paying_place, pays, shifts_from, swept, swept_from }
import ./shift
import ./tour { Improved, Tour, Visit, max_seams, reversed }

pub fn improve(job: Job, tolerance: Ticks) -> Improved {
  claim terminates
  claim never panics except [too_many_moves]
  claim rules.is_answer(job, tolerance, result)
  claim rules.is_good_answer(job, tolerance, result) by {
    rules.answer_is_good(job, tolerance, result)
  }

  spec whole = improved(job, tolerance, rules.first_tour(job, tolerance))
  first = first_tour.choose(job, tolerance)
  var tour = first, moves = 0
  loop {
    invariant is_on_course(whole, moves, improved(job, tolerance, tour.visits))
    decreases air_distance(job, tour.visits)

    var taken = sweep(job, edit tour, tolerance)
    if job.is_rearranged() { taken += sweep_shifts(job, edit tour, tolerance) }
    if taken == 0 { return Improved { first, tour, moves } }
    moves = moves.checked_add(taken) else too_many_moves(job, tolerance)
  }
}

// The other improvers are proved to return wherever this one does, so it mustn't give up otherwise.
fn too_many_moves(job: Job, tolerance: Ticks) -> never {
  proved require improved(job, tolerance, rules.first_tour(job, tolerance)).moves > Int.max_value()

  panic("there are too many moves to count")
}

// Tries every stretch once, and returns how many it reversed.
fn sweep(job: Job, edit tour: Tour, tolerance: Ticks) -> Int {
  require tour.visits.size == job.seams.size

  spec whole = swept(job, tolerance, old tour.visits)
  claim tour.visits == whole.visits and result == whole.moves
  claim never panics

  var moves = 0
  for begin in 0..job.seams.size {
    invariant 0 <= moves <= begin * max_seams

    // Following the rules from here would finish the same sweep.
    invariant is_on_course(whole, moves, swept_from(job, tolerance, tour.visits, begin, begin + 1))

    for end in begin + 1..job.seams.size + 1 {
      invariant is_on_course(whole, moves, swept_from(job, tolerance, tour.visits, begin, end))

      if try_reversal(job, edit tour, begin, end, tolerance) { moves += 1 }
    }
  }

  moves
}

// Reverses the stretch if that's allowed and worth it, and returns whether it did.
fn try_reversal(job: Job, edit tour: Tour, begin: Size, end: Size, tolerance: Ticks) -> Bool {
  require tour.visits.size == job.seams.size, begin < end <= job.seams.size

  claim result == pays(job, tolerance, old tour.visits, begin, end)
  claim tour.visits == if result { reversed(old tour.visits, begin, end) } else { old tour.visits }

  proof rules.pays_by_gain(job, tolerance, tour.visits, begin, end)
  if air.saving(job, tour, begin, end) <= tolerance { return false }
  if tour.visits[begin..end].any(visit => job.seams[visit.seam()].is_one_way) { return false }
  tour.reverse(begin, end)
  true
}

// Tries every stretch of up to three seams once, and returns how many it shifted.
fn sweep_shifts(job: Job, edit tour: Tour, tolerance: Ticks) -> Int {
  require tour.visits.size == job.seams.size

  spec whole = shifts_from(job, tolerance, old tour.visits, 0, 1)
  claim tour.visits == whole.visits and result == whole.moves
  claim never panics

  var moves = 0
  for begin in 0..job.seams.size {
    invariant 0 <= moves <= 3 * begin
    invariant is_on_course(whole, moves, shifts_from(job, tolerance, tour.visits, begin, begin + 1))

    for end in begin + 1..min(begin + shift.max_stretch, job.seams.size) + 1 {
      invariant 0 <= moves < 2 * begin + end
      invariant is_on_course(whole, moves, shifts_from(job, tolerance, tour.visits, begin, end))

      to = best_place(job, tour.visits, begin, end, tolerance) else continue
      tour.shift(begin, end, to)
      moves += 1
    }
  }

  moves
}

// Measures every place, and returns the best if it saves more than the tolerance.
fn best_place(job: Job, visits: [Visit], begin: Size, end: Size, tolerance: Ticks) -> Size? {
  proved require begin < end <= visits.size, legs.is_for(job, visits)

  claim never panics
  claim result == paying_place(job, tolerance, visits, begin, end)

  var search = shift.Search.new(job, visits, begin, end, tolerance)
  spec fresh = search
  for leg in 0..visits.size + 1 {
    // The search has the best of the places so far.
    invariant search.is_like(fresh) and search.has_tried(job, visits, leg)

    search.try_place(job, visits, leg)
  }

  search.best
}
