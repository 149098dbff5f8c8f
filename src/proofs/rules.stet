// Steps through the rules, for the improvers' proofs, and what the rules amount to.
part of rules

pub proof fn pays_by_gain(job: Job, tolerance: Int, visits: [Visit], begin: Int, end: Int) {
  require 0 <= begin < end <= visits.size

  claim pays(job, tolerance, visits, begin, end)
    == (may_reverse(job, visits, begin, end) and reversal_gain(job, visits, begin, end) > tolerance)

  legs.gain_is_exact(job, visits, reversed(visits, begin, end), begin, end)
}

pub proof fn skip_tries(job: Job, tolerance: Int, visits: [Visit], begin: Int, from: Int, to: Int) {
  require 0 <= begin < from <= to <= visits.size + 1
  require every end in from..to { not pays(job, tolerance, visits, begin, end) }
  decreases to - from

  claim swept_from(job, tolerance, visits, begin, from)
    == swept_from(job, tolerance, visits, begin, to)

  if from == to { return }
  skip_tries(job, tolerance, visits, begin, from + 1, to)
}

pub proof fn next_begin(job: Job, tolerance: Int, visits: [Visit], begin: Int) {
  require begin < visits.size

  claim swept_from(job, tolerance, visits, begin, visits.size + 1)
    == swept_from(job, tolerance, visits, begin + 1, begin + 2)
}

// Passes over every try from one stretch until another, when none of them pays.
pub proof fn skip_until(
  job: Job,
  tolerance: Int,
  visits: [Visit],
  from: (Int, Int),
  to: (Int, Int),
) {
  require 0 <= from.0 < from.1 <= visits.size + 1, to.0 < to.1 <= visits.size + 1
  require from.0 < to.0 or (from.0 == to.0 and from.1 <= to.1)
  require every begin in from.0..=to.0 {
    every end in begin + 1..=visits.size {
      is_between = (begin > from.0 or end >= from.1) and (begin < to.0 or end < to.1)
      if is_between { not pays(job, tolerance, visits, begin, end) }
    }
  }

  decreases to.0 - from.0

  claim swept_from(job, tolerance, visits, from.0, from.1)
    == swept_from(job, tolerance, visits, to.0, to.1)

  if from.0 == to.0 {
    skip_tries(job, tolerance, visits, from.0, from.1, to.1)
  } else {
    skip_tries(job, tolerance, visits, from.0, from.1, visits.size + 1)
    skip_until(job, tolerance, visits, (from.0 + 1, from.0 + 2), to)
  }
}

pub proof fn end_sweep(job: Job, tolerance: Int, visits: [Visit]) {
  claim swept_from(job, tolerance, visits, visits.size, visits.size + 1)
    == Progress { visits, moves: 0 }
}

pub proof fn take_round(job: Job, tolerance: Int, visits: [Visit]) {
  require tolerance >= 0

  spec first = round(job, tolerance, visits)
  claim is_on_course(
    improved(job, tolerance, visits),
    first.moves,
    improved(job, tolerance, first.visits),
  )
  claim if first.moves == 0 { improved(job, tolerance, visits) == first }
}

pub proof fn answer_is_good(job: Job, tolerance: Int, answer: Improved) {
  require tolerance >= 0, is_answer(job, tolerance, answer)

  claim is_good_answer(job, tolerance, answer)

  improving_settles(job, tolerance, first_tour(job, tolerance))
}

proof fn improving_settles(job: Job, tolerance: Int, visits: [Visit]) {
  require tolerance >= 0
  decreases air_distance(job, visits)

  spec whole = improved(job, tolerance, visits)
  claim is_settled(job, tolerance, whole.visits)
  claim air_distance(job, visits) - air_distance(job, whole.visits) >= whole.moves * (tolerance + 1)

  first = swept(job, tolerance, visits)
  each_move_saves(job, tolerance, visits, 0, 1)
  if first.moves == 0 {
    quiet_sweep_tries_all(job, tolerance, visits, 0, 1)
  } else {
    improving_settles(job, tolerance, first.visits)
  }
}

proof fn each_move_saves(job: Job, tolerance: Int, visits: [Visit], begin: Int, end: Int) {
  decreases (max(visits.size - begin, 0), max(visits.size + 1 - end, 0))

  spec rest = swept_from(job, tolerance, visits, begin, end)
  claim air_distance(job, visits) - air_distance(job, rest.visits) >= rest.moves * (tolerance + 1)

  if begin >= visits.size { return }
  if end > visits.size {
    each_move_saves(job, tolerance, visits, begin + 1, begin + 2)
  } else if pays(job, tolerance, visits, begin, end) {
    each_move_saves(job, tolerance, reversed(visits, begin, end), begin, end + 1)
  } else {
    each_move_saves(job, tolerance, visits, begin, end + 1)
  }
}

proof fn quiet_sweep_tries_all(job: Job, tolerance: Int, visits: [Visit], begin: Int, end: Int) {
  require begin < end, swept_from(job, tolerance, visits, begin, end).moves == 0
  decreases (max(visits.size - begin, 0), max(visits.size + 1 - end, 0))

  claim every low in begin..visits.size {
    every high in low + 1..=visits.size {
      if low > begin or high >= end { not pays(job, tolerance, visits, low, high) }
    }
  }

  if begin >= visits.size { return }
  if end > visits.size {
    quiet_sweep_tries_all(job, tolerance, visits, begin + 1, begin + 2)
  } else {
    quiet_sweep_tries_all(job, tolerance, visits, begin, end + 1)
  }
}
