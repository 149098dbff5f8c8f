// What a reversal does to a tour's legs, and to its air distance.
part of legs

pub proof fn apart_is_symmetric(job: Job, a: Int, b: Int) {
  claim apart(job, a, b) == apart(job, b, a)

  geometry.distance_is_symmetric(point(job, a), point(job, b))
}

// The legs at `begin` and `end` trade an end, those between them turn around, and the rest stay.
pub proof fn leg_after_reversal(was: [Visit], now: [Visit], begin: Int, end: Int, leg: Int) {
  require 0 <= begin < end <= was.size, is_reversal(was, now, begin, end - 1)

  claim source(now, leg)
    == if begin < leg <= end { target(was, begin + end - leg) } else { source(was, leg) }
  claim target(now, leg)
    == if begin <= leg < end { source(was, begin + end - leg) } else { target(was, leg) }
}

// A reversal shortens the whole tour by exactly what its two exchanged legs gain.
pub proof fn gain_is_exact(job: Job, was: [Visit], now: [Visit], begin: Int, end: Int) {
  require 0 <= begin < end <= was.size, is_reversal(was, now, begin, end - 1)

  claim air_distance(job, now) == air_distance(job, was) - reversal_gain(job, was, begin, end)

  traveled_after_reversal(job, was, now, begin, end, was.size + 1)
}

proof fn traveled_after_reversal(
  job: Job,
  was: [Visit],
  now: [Visit],
  begin: Int,
  end: Int,
  count: Int,
) {
  require 0 <= begin < end <= was.size, is_reversal(was, now, begin, end - 1), count >= 0

  claim traveled(job, now, count)
    == if count <= begin {
      traveled(job, was, count)
    } else if count <= end {
      // Inside the stretch, the torch retraces the old air moves from its far end.
      going_in = apart(job, source(was, begin), source(was, end))
      retraced = traveled(job, was, end) - traveled(job, was, begin + end + 1 - count)
      traveled(job, was, begin) + going_in + retraced
    } else {
      traveled(job, was, count) - reversal_gain(job, was, begin, end)
    }

  if count == 0 { return }
  traveled_after_reversal(job, was, now, begin, end, count - 1)
  apart_is_symmetric(job, source(now, count - 1), target(now, count - 1))
}
