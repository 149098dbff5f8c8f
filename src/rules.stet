// The spec's rules for improving a tour, written out as directly as they can be. None of this runs.
// Each improver is proved to return what `improved` gives.
part proofs/rules

import ./job { Job }
import ./legs { air_distance, apart, nowhere, reversal_gain, source }
import ./tour { Improved, Visit, given_order, reversed, shifted, times_welded }

// A tour, and how many moves it took to get there.
pub spec data Progress { visits: List<Visit>, moves: Int }

pub spec fn is_one_way(job: Job, visit: Visit) -> Bool {
  visit.seam() < job.seams.size and job.seams[visit.seam()].is_one_way
}

// Whether a seam may be entered at this end, once those in `done` have been welded.
pub spec fn is_open(job: Job, done: [Visit], end: Int) -> Bool {
  0 <= end < 2 * job.seams.size
    and times_welded(done, end / 2) == 0
    and (end % 2 == 0 or not job.seams[end / 2].is_one_way)
}

// The nearest open end among the job's first `count` ends, or else `nowhere`. A tie goes to the
// lower end, which is that of the lower seam, and then its first point.
pub spec fn nearest_end(job: Job, done: [Visit], count: Int) -> Int {
  spec torch = source(done, done.size)
  claim result == nowhere or (result < count and is_open(job, done, result))
  claim every end in 0..count {
    if is_open(job, done, end) {
      result != nowhere and apart(job, torch, result) + Int(end < result) <= apart(job, torch, end)
    }
  }

  if count <= 0 { return nowhere }
  (best, end) = (nearest_end(job, done, count - 1), count - 1)
  from = source(done, done.size)
  is_nearer = best == nowhere or apart(job, from, end) < apart(job, from, best)
  if is_open(job, done, end) and is_nearer { end } else { best }
}

// The first `count` visits of the nearest-first tour.
pub spec fn nearest_first(job: Job, count: Int) -> List<Visit> {
  opaque

  claim result.size == max(count, 0)

  if count <= 0 { return [] }
  done = nearest_first(job, count - 1)
  done + [Visit(u32.of(nearest_end(job, done, 2 * job.seams.size)) else 0)]
}

pub spec fn first_tour(job: Job, tolerance: Int) -> List<Visit> {
  opaque

  claim result.size == job.seams.size

  (given, nearest) = (given_order(job.seams.size), nearest_first(job, job.seams.size))
  is_shorter = air_distance(job, given) - air_distance(job, nearest) > tolerance
  if job.is_rearranged() and is_shorter { nearest } else { given }
}

// None of the seams from `begin` up to `end` is one-way.
pub spec fn may_reverse(job: Job, visits: [Visit], begin: Int, end: Int) -> Bool {
  opaque

  every at in max(begin, 0)..min(end, visits.size) { not is_one_way(job, visits[at]) }
}

// The stretches from `begin` that may be reversed are just those that end by `max_end`.
pub spec fn is_max_end(job: Job, visits: [Visit], begin: Int, max_end: Int) -> Bool {
  0 <= begin <= max_end <= visits.size
    and may_reverse(job, visits, begin, max_end)
    and (max_end == visits.size or is_one_way(job, visits[max_end]))
}

// Whether reversing the seams from `begin` up to `end` is allowed, and shortens the whole tour by
// more than the tolerance.
pub spec fn pays(job: Job, tolerance: Int, visits: [Visit], begin: Int, end: Int) -> Bool {
  opaque

  may_reverse(job, visits, begin, end)
    and air_distance(job, visits) - air_distance(job, reversed(visits, begin, end)) > tolerance
}

// Each of the reversals that `reversed_each` makes pays when its turn comes.
pub spec fn each_pays(job: Job, tolerance: Int, visits: [Visit], cuts: [Size]) -> Bool {
  every turn in 1..cuts.size {
    pays(job, tolerance, tour.reversed_each(visits, cuts, turn - 1), cuts[0], cuts[turn])
  }
}

// No allowed reversal is left that's worth taking.
pub spec fn is_settled(job: Job, tolerance: Int, visits: [Visit]) -> Bool {
  every begin in 0..visits.size {
    every end in begin + 1..=visits.size { not pays(job, tolerance, visits, begin, end) }
  }
}

// The rest of a sweep of reversals, from the try of this stretch on. A try that pays is taken at
// once.
pub spec fn swept_from(
  job: Job,
  tolerance: Int,
  visits: [Visit],
  begin: Int,
  end: Int,
) -> Progress {
  opaque

  decreases (max(visits.size - begin, 0), max(visits.size + 1 - end, 0))

  claim result.visits.size == visits.size and result.moves >= 0
  claim if result.moves == 0 { result.visits == visits }
  claim if tolerance >= 0 {
    air_distance(job, result.visits) + result.moves <= air_distance(job, visits)
  }

  if begin >= visits.size { return Progress { visits, moves: 0 } }
  if end > visits.size {
    return swept_from(job, tolerance, visits, begin + 1, begin + 2)
  }

  if not pays(job, tolerance, visits, begin, end) {
    return swept_from(job, tolerance, visits, begin, end + 1)
  }

  rest = swept_from(job, tolerance, reversed(visits, begin, end), begin, end + 1)
  Progress { visits: rest.visits, moves: 1 + rest.moves }
}

pub spec fn swept(job: Job, tolerance: Int, visits: [Visit]) -> Progress {
  swept_from(job, tolerance, visits, 0, 1)
}

// How much shorter the whole tour is after a shift.
pub spec fn shift_saving(job: Job, visits: [Visit], begin: Int, end: Int, to: Int) -> Int {
  opaque

  claim if result != 0 { tour.is_shift(visits.size, begin, end, to) }

  air_distance(job, visits) - air_distance(job, shifted(visits, begin, end, to))
}

// The place up to `last` that saves most for this stretch, and the earliest on a tie.
pub spec fn best_place(job: Job, visits: [Visit], begin: Int, end: Int, last: Int) -> Int {
  opaque

  claim 0 <= result <= max(last, 0)
  claim every to in 0..=last {
    shift_saving(job, visits, begin, end, to) + Int(to < result)
      <= shift_saving(job, visits, begin, end, result)
  }

  if last <= 0 { return 0 }
  best = best_place(job, visits, begin, end, last - 1)
  is_better =
    shift_saving(job, visits, begin, end, last) > shift_saving(job, visits, begin, end, best)
  if is_better { last } else { best }
}

// The best of all places, if it saves more than the tolerance.
pub spec fn paying_place(job: Job, tolerance: Int, visits: [Visit], begin: Int, end: Int) -> Int? {
  best = best_place(job, visits, begin, end, visits.size)
  if shift_saving(job, visits, begin, end, best) > tolerance { best } else { none }
}

// No shift of one, two or three seams is left that's worth taking.
pub spec fn has_no_good_shift(job: Job, tolerance: Int, visits: [Visit]) -> Bool {
  every begin in 0..visits.size {
    every end in begin + 1..=min(begin + 3, visits.size) {
      every to in 0..=visits.size { shift_saving(job, visits, begin, end, to) <= tolerance }
    }
  }
}

// The rest of a sweep of shifts, from the try of this stretch on.
pub spec fn shifts_from(
  job: Job,
  tolerance: Int,
  visits: [Visit],
  begin: Int,
  end: Int,
) -> Progress {
  opaque

  decreases (max(visits.size - begin, 0), max(visits.size + 1 - end, 0))

  claim result.visits.size == visits.size and result.moves >= 0
  claim if result.moves == 0 { result.visits == visits }
  claim if tolerance >= 0 {
    air_distance(job, result.visits) + result.moves <= air_distance(job, visits)
  }

  if begin >= visits.size { return Progress { visits, moves: 0 } }
  if end > min(begin + 3, visits.size) {
    return shifts_from(job, tolerance, visits, begin + 1, begin + 2)
  }

  to = paying_place(job, tolerance, visits, begin, end)
    else return shifts_from(job, tolerance, visits, begin, end + 1)
  rest = shifts_from(job, tolerance, shifted(visits, begin, end, to), begin, end + 1)
  Progress { visits: rest.visits, moves: 1 + rest.moves }
}

// A sweep of reversals, and then one of shifts if the job is rearranged.
pub spec fn round(job: Job, tolerance: Int, visits: [Visit]) -> Progress {
  reversals = swept(job, tolerance, visits)
  if not job.is_rearranged() { return reversals }
  shifts = shifts_from(job, tolerance, reversals.visits, 0, 1)
  Progress { visits: shifts.visits, moves: reversals.moves + shifts.moves }
}

// Rounds are repeated until one takes no move.
pub spec fn improved(job: Job, tolerance: Int, visits: [Visit]) -> Progress {
  opaque

  require tolerance >= 0
  decreases air_distance(job, visits)

  claim result.visits.size == visits.size and result.moves >= 0

  first = round(job, tolerance, visits)
  if first.moves == 0 { return first }
  rest = improved(job, tolerance, first.visits)
  Progress { visits: rest.visits, moves: first.moves + rest.moves }
}

// After this many `moves`, what's `left` to do adds up to the `whole`.
pub spec fn is_on_course(whole: Progress, moves: Int, left: Progress) -> Bool {
  left.visits == whole.visits and moves + left.moves == whole.moves
}

pub spec fn is_answer(job: Job, tolerance: Int, answer: Improved) -> Bool {
  require tolerance >= 0

  whole = improved(job, tolerance, first_tour(job, tolerance))
  answer.first.visits == first_tour(job, tolerance)
    and answer.tour.visits == whole.visits
    and answer.moves == whole.moves
}

// No one-way seam is welded backwards.
pub spec fn keeps_one_way(job: Job, visits: [Visit]) -> Bool {
  every visit in visits { not (is_one_way(job, visit) and visit.is_flipped()) }
}

// What the engineer can count on, whatever the order of tries: their one-way seams keep their
// direction, no good move is left, and the tour is shorter than theirs by more than the tolerance
// for each move that was counted, and once more if it began with another tour.
pub spec fn is_good_answer(job: Job, tolerance: Int, answer: Improved) -> Bool {
  given = given_order(job.seams.size)
  saved = air_distance(job, given) - air_distance(job, answer.tour.visits)
  changes = answer.moves + Int(answer.first.visits != given)
  answer.tour.visits.size == job.seams.size
    and keeps_one_way(job, answer.tour.visits)
    and is_settled(job, tolerance, answer.tour.visits)
    and (not job.is_rearranged() or has_no_good_shift(job, tolerance, answer.tour.visits))
    and answer.moves >= 0
    and saved >= changes * (tolerance + 1)
}
