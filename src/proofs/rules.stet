// Steps through the rules, for the improvers' proofs, and what the rules amount to.
part of rules

pub proof fn pays_by_gain(job: Job, tolerance: Int, visits: [Visit], begin: Int, end: Int) {
  require 0 <= begin < end <= visits.size

  claim pays(job, tolerance, visits, begin, end)
    == (may_reverse(job, visits, begin, end) and reversal_gain(job, visits, begin, end) > tolerance)

  legs.gain_is_exact(job, visits, reversed(visits, begin, end), begin, end)
}

// No reversal from `begin` pays, of those that end from `from` up to `to`.
pub spec fn none_pays(
  job: Job,
  tolerance: Int,
  visits: [Visit],
  begin: Int,
  from: Int,
  to: Int,
) -> Bool {
  every end in from..to { not pays(job, tolerance, visits, begin, end) }
}

pub proof fn skip_tries(job: Job, tolerance: Int, visits: [Visit], begin: Int, from: Int, to: Int) {
  require 0 <= begin < from <= to <= visits.size + 1
  require none_pays(job, tolerance, visits, begin, from, to)
  decreases to - from

  claim swept_from(job, tolerance, visits, begin, from)
    == swept_from(job, tolerance, visits, begin, to)

  if from == to { return }
  skip_tries(job, tolerance, visits, begin, from + 1, to)
}

// No stretch that reaches past a one-way seam pays.
pub proof fn skip_past_max_end(
  job: Job,
  tolerance: Int,
  visits: [Visit],
  begin: Int,
  max_end: Int,
) {
  require is_max_end(job, visits, begin, max_end)

  claim swept_from(job, tolerance, visits, begin, max_end + 1)
    == swept_from(job, tolerance, visits, begin, visits.size + 1)
  claim none_pays(job, tolerance, visits, begin, max_end + 1, visits.size + 1)

  skip_tries(job, tolerance, visits, begin, max_end + 1, visits.size + 1)
}

pub proof fn within_max_end(job: Job, visits: [Visit], begin: Int, end: Int, max_end: Int) {
  require is_max_end(job, visits, begin, max_end), begin < end <= max_end

  claim may_reverse(job, visits, begin, end) and is_max_end(job, visits, begin + 1, max_end)
  claim is_max_end(job, reversed(visits, begin, end), begin, max_end)
}

// Reversals that end by the next one-way seam leave it the next one.
pub proof fn max_end_survives(job: Job, visits: [Visit], cuts: [Size], count: Int, max_end: Int) {
  require 0 <= count < cuts.size,
    tour.are_cuts(cuts, max_end),
    is_max_end(job, visits, cuts[0], max_end)

  claim is_max_end(job, tour.reversed_each(visits, cuts, count), cuts[0], max_end)

  if count == 0 { return }
  max_end_survives(job, visits, cuts, count - 1, max_end)
}

pub proof fn may_reverse_all(job: Job, visits: [Visit], begin: Int, end: Int) {
  require not job.is_rearranged()

  claim may_reverse(job, visits, begin, end)
}

// Passes over every try from one stretch until another, when none of them pays.
pub proof fn skip_until(
  job: Job,
  tolerance: Int,
  visits: [Visit],
  from: (Int, Int),
  to: (Int, Int),
) {
  require 0 <= from.0 < from.1 <= visits.size + 1, to.0 < to.1 <= visits.size + 1
  require from.0 < to.0 or (from.0 == to.0 and from.1 <= to.1)
  require every begin in from.0..=to.0 {
    every end in begin + 1..=visits.size {
      is_between = (begin > from.0 or end >= from.1) and (begin < to.0 or end < to.1)
      if is_between { not pays(job, tolerance, visits, begin, end) }
    }
  }

  decreases to.0 - from.0

  claim swept_from(job, tolerance, visits, from.0, from.1)
    == swept_from(job, tolerance, visits, to.0, to.1)

  if from.0 == to.0 {
    skip_tries(job, tolerance, visits, from.0, from.1, to.1)
  } else {
    skip_tries(job, tolerance, visits, from.0, from.1, visits.size + 1)
    skip_until(job, tolerance, visits, (from.0 + 1, from.0 + 2), to)
  }
}

pub proof fn take_round(job: Job, tolerance: Int, visits: [Visit]) {
  require tolerance >= 0

  spec first = round(job, tolerance, visits)
  claim is_on_course(
    improved(job, tolerance, visits),
    first.moves,
    improved(job, tolerance, first.visits),
  )
  claim if first.moves == 0 { improved(job, tolerance, visits) == first }
}

// A place saves what its stretch frees, less what it adds.
pub proof fn saving_by_gain(job: Job, visits: [Visit], begin: Int, end: Int, to: Int) {
  require 0 <= begin < end <= visits.size, 0 <= to <= visits.size

  claim shift_saving(job, visits, begin, end, to)
    == if begin <= to <= end {
      0
    } else {
      legs.freed_by(job, visits, begin, end) - legs.added_by(job, visits, begin, end, to)
    }

  if to < begin or to > end { legs.shift_gain_is_exact(job, visits, begin, end, to) }
}

pub proof fn answer_is_good(job: Job, tolerance: Int, answer: Improved) {
  require tolerance >= 0, is_answer(job, tolerance, answer)

  claim is_good_answer(job, tolerance, answer)

  first_tour_keeps_one_way(job, tolerance)
  improving_settles(job, tolerance, first_tour(job, tolerance))
}

proof fn improving_settles(job: Job, tolerance: Int, visits: [Visit]) {
  require tolerance >= 0
  decreases air_distance(job, visits)

  spec whole = improved(job, tolerance, visits)
  claim is_settled(job, tolerance, whole.visits)
  claim if job.is_rearranged() { has_no_good_shift(job, tolerance, whole.visits) }
  claim if keeps_one_way(job, visits) { keeps_one_way(job, whole.visits) }
  claim air_distance(job, visits) - air_distance(job, whole.visits) >= whole.moves * (tolerance + 1)

  first = round(job, tolerance, visits)
  each_move_saves(job, tolerance, visits, 0, 1)
  each_shift_saves(job, tolerance, swept(job, tolerance, visits).visits, 0, 1)
  if first.moves == 0 {
    quiet_sweep_tries_all(job, tolerance, visits, 0, 1)
    if job.is_rearranged() { quiet_shifts_try_all(job, tolerance, visits, 0, 1) }
  } else {
    improving_settles(job, tolerance, first.visits)
  }
}

proof fn each_move_saves(job: Job, tolerance: Int, visits: [Visit], begin: Int, end: Int) {
  decreases (max(visits.size - begin, 0), max(visits.size + 1 - end, 0))

  spec rest = swept_from(job, tolerance, visits, begin, end)
  claim air_distance(job, visits) - air_distance(job, rest.visits) >= rest.moves * (tolerance + 1)
  claim if keeps_one_way(job, visits) { keeps_one_way(job, rest.visits) }

  if begin >= visits.size { return }
  if end > visits.size {
    each_move_saves(job, tolerance, visits, begin + 1, begin + 2)
  } else if pays(job, tolerance, visits, begin, end) {
    each_move_saves(job, tolerance, reversed(visits, begin, end), begin, end + 1)
  } else {
    each_move_saves(job, tolerance, visits, begin, end + 1)
  }
}

proof fn quiet_sweep_tries_all(job: Job, tolerance: Int, visits: [Visit], begin: Int, end: Int) {
  require begin < end, swept_from(job, tolerance, visits, begin, end).moves == 0
  decreases (max(visits.size - begin, 0), max(visits.size + 1 - end, 0))

  claim every low in begin..visits.size {
    every high in low + 1..=visits.size {
      if low > begin or high >= end { not pays(job, tolerance, visits, low, high) }
    }
  }

  if begin >= visits.size { return }
  if end > visits.size {
    quiet_sweep_tries_all(job, tolerance, visits, begin + 1, begin + 2)
  } else {
    quiet_sweep_tries_all(job, tolerance, visits, begin, end + 1)
  }
}

proof fn each_shift_saves(job: Job, tolerance: Int, visits: [Visit], begin: Int, end: Int) {
  decreases (max(visits.size - begin, 0), max(visits.size + 1 - end, 0))

  spec rest = shifts_from(job, tolerance, visits, begin, end)
  claim air_distance(job, visits) - air_distance(job, rest.visits) >= rest.moves * (tolerance + 1)
  claim if keeps_one_way(job, visits) { keeps_one_way(job, rest.visits) }

  if begin >= visits.size { return }
  if end > min(begin + 3, visits.size) {
    each_shift_saves(job, tolerance, visits, begin + 1, begin + 2)
  } else if paying_place(job, tolerance, visits, begin, end) is some(to) {
    each_shift_saves(job, tolerance, shifted(visits, begin, end, to), begin, end + 1)
  } else {
    each_shift_saves(job, tolerance, visits, begin, end + 1)
  }
}

proof fn quiet_shifts_try_all(job: Job, tolerance: Int, visits: [Visit], begin: Int, end: Int) {
  require begin < end, shifts_from(job, tolerance, visits, begin, end).moves == 0
  decreases (max(visits.size - begin, 0), max(visits.size + 1 - end, 0))

  claim every low in begin..visits.size {
    every high in low + 1..=min(low + 3, visits.size) {
      if low > begin or high >= end { paying_place(job, tolerance, visits, low, high) is none }
    }
  }

  if begin >= visits.size { return }
  if end > min(begin + 3, visits.size) {
    quiet_shifts_try_all(job, tolerance, visits, begin + 1, begin + 2)
  } else {
    quiet_shifts_try_all(job, tolerance, visits, begin, end + 1)
  }
}

proof fn first_tour_keeps_one_way(job: Job, tolerance: Int) {
  claim keeps_one_way(job, first_tour(job, tolerance))

  nearest_first_keeps_one_way(job, job.seams.size)
}

proof fn nearest_first_keeps_one_way(job: Job, count: Int) {
  claim keeps_one_way(job, nearest_first(job, count))

  if count > 0 { nearest_first_keeps_one_way(job, count - 1) }
}
