// What a reversal or a shift does to a tour's legs, and to its air distance.
part of legs

pub proof fn apart_is_symmetric(job: Job, a: Int, b: Int) {
  claim apart(job, a, b) == apart(job, b, a)

  geometry.distance_is_symmetric(point(job, a), point(job, b))
}

// The legs at `begin` and `end` trade an end, those between them turn around, and the rest stay.
pub proof fn leg_after_reversal(was: [Visit], now: [Visit], begin: Int, end: Int, leg: Int) {
  require 0 <= begin < end <= was.size, is_reversal(was, now, begin, end)

  claim source(now, leg)
    == if begin < leg <= end { target(was, begin + end - leg) } else { source(was, leg) }
  claim target(now, leg)
    == if begin <= leg < end { source(was, begin + end - leg) } else { target(was, leg) }
}

// A reversal shortens the whole tour by exactly what its two exchanged legs gain.
pub proof fn gain_is_exact(job: Job, was: [Visit], now: [Visit], begin: Int, end: Int) {
  require 0 <= begin < end <= was.size, is_reversal(was, now, begin, end)

  claim air_distance(job, now) == air_distance(job, was) - reversal_gain(job, was, begin, end)

  traveled_after_reversal(job, was, now, begin, end, was.size + 1)
}

proof fn traveled_after_reversal(
  job: Job,
  was: [Visit],
  now: [Visit],
  begin: Int,
  end: Int,
  count: Int,
) {
  require 0 <= begin < end <= was.size, is_reversal(was, now, begin, end), count >= 0

  claim traveled(job, now, count)
    == if count <= begin {
      traveled(job, was, count)
    } else if count <= end {
      // Inside the stretch, the torch retraces the old air moves from its far end.
      going_in = apart(job, source(was, begin), source(was, end))
      retraced = traveled(job, was, end) - traveled(job, was, begin + end + 1 - count)
      traveled(job, was, begin) + going_in + retraced
    } else {
      traveled(job, was, count) - reversal_gain(job, was, begin, end)
    }

  if count == 0 { return }
  traveled_after_reversal(job, was, now, begin, end, count - 1)
  apart_is_symmetric(job, source(now, count - 1), target(now, count - 1))
}

// A shift shortens the whole tour by what taking the stretch out frees, less what its place adds.
pub proof fn shift_gain_is_exact(job: Job, visits: [Visit], begin: Int, end: Int, to: Int) {
  require tour.is_shift(visits.size, begin, end, to)

  claim air_distance(job, visits) - air_distance(job, tour.shifted(visits, begin, end, to))
    == freed_by(job, visits, begin, end) - added_by(job, visits, begin, end, to)

  tour.three_reversals_shift(visits, begin, end, to)
  if to < begin {
    trade_gain_is_exact(job, visits, to, begin, end)
  } else {
    trade_gain_is_exact(job, visits, begin, end, to)
  }
}

proof fn trade_gain_is_exact(job: Job, was: [Visit], low: Int, middle: Int, high: Int) {
  require 0 <= low < middle < high <= was.size

  spec now = reversed(reversed(reversed(was, low, middle), middle, high), low, high)
  claim air_distance(job, was) - air_distance(job, now)
    == freed_by(job, was, low, middle) - added_by(job, was, low, middle, high)

  once = reversed(was, low, middle)
  twice = reversed(once, middle, high)
  gain_is_exact(job, was, once, low, middle)
  gain_is_exact(job, once, twice, middle, high)
  gain_is_exact(job, twice, now, low, high)
  apart_is_symmetric(job, target(was, low), source(was, high))
}
