// The spec's rules for improving a tour, written out as directly as they can be. None of this runs.
// Each improver is proved to return what `improved` gives.
part proofs/rules

import ./job { Job }
import ./legs { air_distance, reversal_gain }
import ./tour { Improved, Visit, reversed }

// A tour, and how many reversals it took to get there.
pub spec data Progress { visits: List<Visit>, moves: Int }

pub spec fn is_one_way(job: Job, visit: Visit) -> Bool {
  visit.seam() < job.seams.size and job.seams[visit.seam()].is_one_way
}

// None of the seams from `begin` up to `end` is one-way.
pub spec fn may_reverse(job: Job, visits: [Visit], begin: Int, end: Int) -> Bool {
  opaque

  every at in max(begin, 0)..min(end, visits.size) { not is_one_way(job, visits[at]) }
}

// The stretches from `begin` that may be reversed are just those that end by `limit`.
pub spec fn is_limit(job: Job, visits: [Visit], begin: Int, limit: Int) -> Bool {
  0 <= begin <= limit <= visits.size
    and may_reverse(job, visits, begin, limit)
    and (limit == visits.size or is_one_way(job, visits[limit]))
}

// Whether reversing the seams from `begin` up to `end` is allowed, and shortens the whole tour by
// more than the tolerance.
pub spec fn pays(job: Job, tolerance: Int, visits: [Visit], begin: Int, end: Int) -> Bool {
  opaque

  may_reverse(job, visits, begin, end)
    and air_distance(job, visits) - air_distance(job, reversed(visits, begin, end)) > tolerance
}

// Each of the reversals that `reversed_each` makes pays when its turn comes.
pub spec fn each_pays(job: Job, tolerance: Int, visits: [Visit], cuts: [Size]) -> Bool {
  every turn in 1..cuts.size {
    pays(job, tolerance, tour.reversed_each(visits, cuts, turn - 1), cuts[0], cuts[turn])
  }
}

// No allowed reversal is left that's worth taking.
pub spec fn is_settled(job: Job, tolerance: Int, visits: [Visit]) -> Bool {
  every begin in 0..visits.size {
    every end in begin + 1..=visits.size { not pays(job, tolerance, visits, begin, end) }
  }
}

// The rest of a sweep, from the try of this stretch on. A try that pays is taken at once.
pub spec fn swept_from(
  job: Job,
  tolerance: Int,
  visits: [Visit],
  begin: Int,
  end: Int,
) -> Progress {
  opaque

  decreases (max(visits.size - begin, 0), max(visits.size + 1 - end, 0))

  claim result.visits.size == visits.size and result.moves >= 0
  claim if result.moves == 0 { result.visits == visits }
  claim if tolerance >= 0 {
    air_distance(job, result.visits) + result.moves <= air_distance(job, visits)
  }

  if begin >= visits.size { return Progress { visits, moves: 0 } }
  if end > visits.size {
    return swept_from(job, tolerance, visits, begin + 1, begin + 2)
  }

  if not pays(job, tolerance, visits, begin, end) {
    return swept_from(job, tolerance, visits, begin, end + 1)
  }

  rest = swept_from(job, tolerance, reversed(visits, begin, end), begin, end + 1)
  Progress { visits: rest.visits, moves: 1 + rest.moves }
}

pub spec fn swept(job: Job, tolerance: Int, visits: [Visit]) -> Progress {
  swept_from(job, tolerance, visits, 0, 1)
}

// Sweeps are repeated until one takes no move.
pub spec fn improved(job: Job, tolerance: Int, visits: [Visit]) -> Progress {
  opaque

  require tolerance >= 0
  decreases air_distance(job, visits)

  claim result.visits.size == visits.size and result.moves >= 0

  first = swept(job, tolerance, visits)
  if first.moves == 0 { return first }
  rest = improved(job, tolerance, first.visits)
  Progress { visits: rest.visits, moves: first.moves + rest.moves }
}

// After `moves` reversals, what's `left` to do adds up to the `whole`.
pub spec fn is_on_course(whole: Progress, moves: Int, left: Progress) -> Bool {
  left.visits == whole.visits and moves + left.moves == whole.moves
}

pub spec fn is_answer(job: Job, tolerance: Int, answer: Improved) -> Bool {
  require tolerance >= 0

  whole = improved(job, tolerance, tour.given_order(job.seams.size))
  answer.tour.visits == whole.visits and answer.moves == whole.moves
}

// No one-way seam is welded backwards.
pub spec fn keeps_one_way(job: Job, visits: [Visit]) -> Bool {
  every visit in visits { not (is_one_way(job, visit) and visit.is_flipped()) }
}

// What the engineer can count on, whatever the order of tries: their one-way seams keep their
// direction, no good move is left, and the tour is shorter than theirs by more than the tolerance
// for each move that was counted.
pub spec fn is_good_answer(job: Job, tolerance: Int, answer: Improved) -> Bool {
  saved =
    air_distance(job, tour.given_order(job.seams.size)) - air_distance(job, answer.tour.visits)
  answer.tour.visits.size == job.seams.size
    and keeps_one_way(job, answer.tour.visits)
    and is_settled(job, tolerance, answer.tour.visits)
    and saved >= answer.moves * (tolerance + 1) >= 0
}
