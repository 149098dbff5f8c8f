// The words in which claims describe a tour's air moves. None of this runs.
//
// A leg is an air move, and has the position of the seam that it leads to. One more leg follows the
// last seam, and goes `nowhere`. Seam s has the ends 2s and 2s + 1, as in a Visit. Naming points by
// those numbers keeps floats out of the proofs about tours.
part proofs/legs

import ./geometry { Position, distance, max_distance }
import ./job { Job }
import ./tour { Visit, is_reversal, reversed }

pub const start = -1
pub const nowhere = -2

// There's a visit for each seam, and each is to a seam of this job.
pub spec fn is_for(job: Job, visits: [Visit]) -> Bool {
  visits.size == job.seams.size
    and every at in 0..visits.size { visits[at].seam() < job.seams.size }
}

// The same, of just the visits on either side of a leg.
pub spec fn has_ends(job: Job, visits: [Visit], leg: Int) -> Bool {
  source(visits, leg) < 2 * job.seams.size and target(visits, leg) < 2 * job.seams.size
}

pub spec fn point(job: Job, end: Int) -> Position {
  opaque

  if 0 <= end < 2 * job.seams.size { job.seams[end / 2].ends[end % 2] } else { job.start }
}

pub spec fn other_end(visit: Visit) -> Int {
  Int(visit) + if visit.is_flipped() { -1 } else { 1 }
}

// The end that a leg leaves, and the one that it leads to.
pub spec fn source(visits: [Visit], leg: Int) -> Int {
  if 0 < leg <= visits.size { other_end(visits[leg - 1]) } else { start }
}

pub spec fn target(visits: [Visit], leg: Int) -> Int {
  if 0 <= leg < visits.size { Int(visits[leg]) } else { nowhere }
}

// The ticks between two ends.
pub spec fn apart(job: Job, from: Int, to: Int) -> Int {
  opaque

  claim 0 <= result <= max_distance

  if from == nowhere or to == nowhere { 0 } else { distance(point(job, from), point(job, to)) }
}

// The air distance that the torch covers until it reaches the tour's first `count` seams.
pub spec fn traveled(job: Job, visits: [Visit], count: Int) -> Int {
  claim 0 <= result <= max(count, 0) * max_distance

  if count <= 0 { return 0 }
  traveled(job, visits, count - 1)
    + apart(job, source(visits, count - 1), target(visits, count - 1))
}

pub spec fn air_distance(job: Job, visits: [Visit]) -> Int { traveled(job, visits, visits.size) }

// The ticks saved by replacing the air moves a-b and c-d with a-c and b-d.
pub spec fn gain(job: Job, a: Int, b: Int, c: Int, d: Int) -> Int {
  apart(job, a, b) + apart(job, c, d) - apart(job, a, c) - apart(job, b, d)
}

// The ticks saved by reversing the seams between two legs.
pub spec fn reversal_gain(job: Job, visits: [Visit], low: Int, high: Int) -> Int {
  gain(job, source(visits, low), target(visits, low), source(visits, high), target(visits, high))
}

// The ticks added by putting the seams from `begin` up to `end` between two ends.
pub spec fn detour(job: Job, visits: [Visit], begin: Int, end: Int, from: Int, to: Int) -> Int {
  apart(job, from, target(visits, begin))
    + apart(job, source(visits, end), to)
    - apart(job, from, to)
}

// The ticks saved by taking those seams out of the tour.
pub spec fn freed_by(job: Job, visits: [Visit], begin: Int, end: Int) -> Int {
  detour(job, visits, begin, end, source(visits, begin), target(visits, end))
}

// The ticks added by putting them into a leg.
pub spec fn added_by(job: Job, visits: [Visit], begin: Int, end: Int, leg: Int) -> Int {
  detour(job, visits, begin, end, source(visits, leg), target(visits, leg))
}
