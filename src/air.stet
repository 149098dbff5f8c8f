// How far the torch travels through the air on a tour, and what a reversal would save.
part proofs/air

import ./geometry { Position, Ticks, distance, gap, might_save }
import ./job { Job }
import ./legs { air_distance, nowhere, other_end, point, reversal_gain, source, target }
import ./rules
import ./tour { Tour, Visit }

// Where the torch starts to weld a seam.
pub fn entry(job: Job, visit: Visit) -> Position {
  claim identical(result, job.seams[visit.seam()].ends[if visit.is_flipped() { 1 } else { 0 }])
  claim identical(result, point(job, Int(visit)))

  job.seams[visit.seam()].ends[Int(visit) % 2]
}

// Where it stops.
pub fn exit(job: Job, visit: Visit) -> Position {
  claim identical(result, job.seams[visit.seam()].ends[if visit.is_flipped() { 0 } else { 1 }])
  claim identical(result, point(job, other_end(visit)))

  job.seams[visit.seam()].ends[1 - Int(visit) % 2]
}

// Where the air move to the tour's seam at `at` begins.
pub fn torch_before(job: Job, visits: [Visit], at: Size) -> Position {
  claim identical(result, point(job, source(visits, at)))

  if at == 0 { job.start } else { exit(job, visits[at - 1]) }
}

// Where that air move ends, if the tour is that long.
pub inline fn entry_at(job: Job, visits: [Visit], at: Size) -> Position? {
  claim identical(result, destination(job, target(visits, at)))

  entry(job, try visits.get(at))
}

pub spec fn destination(job: Job, end: Int) -> Position? {
  if end == nowhere { none } else { point(job, end) }
}

// The position of the first one-way seam from `from` on, or else the tour's size. No reversal
// reaches past it, or moves it.
pub fn next_one_way(job: Job, visits: [Visit], from: Size) -> Size {
  proved require from <= visits.size, legs.is_for(job, visits)

  claim never panics
  claim rules.is_max_end(job, visits, from, result)

  for at in from..visits.size {
    if job.seams[visits[at].seam()].is_one_way { return at }
  }

  visits.size
}

// The sum of all the air moves, in ticks.
pub fn total(job: Job, tour: Tour) -> i128 {
  require tour.visits.size == job.seams.size

  claim result == air_distance(job, tour.visits)

  var ticks: i128 = 0
  for at, visit in tour.visits {
    invariant ticks == legs.traveled(job, tour.visits, at)

    ticks += distance(torch_before(job, tour.visits, at), entry(job, visit))
  }

  ticks
}

// How many ticks shorter the tour would be with this stretch reversed. Only the air moves into and
// out of the stretch change, since those inside it are just traveled backward.
pub fn saving(job: Job, tour: Tour, begin: Size, end: Size) -> Int {
  require tour.visits.size == job.seams.size, begin < end <= tour.visits.size

  claim never panics
  claim result == reversal_gain(job, tour.visits, begin, end)

  proof reversal_is_exchange(job, tour.visits, begin, end)
  before = torch_before(job, tour.visits, begin)
  head = entry(job, tour.visits[begin])
  tail = exit(job, tour.visits[end - 1])
  saved_going_in = shortening(before, head, tail)
  if end == tour.visits.size { return saved_going_in }

  after = entry(job, tour.visits[end])

  // The air move out of the stretch is measured from its far end.
  proof geometry.distance_is_symmetric(tail, after)
  proof geometry.distance_is_symmetric(head, after)
  saved_going_in + shortening(after, tail, head)
}

// How much shorter an air move gets if one of its ends is moved.
fn shortening(fixed: Position, was: Position, now: Position) -> Int {
  claim never panics
  claim result == distance(fixed, was) - distance(fixed, now)

  distance(fixed, was) - distance(fixed, now)
}

// The ticks saved by replacing the air moves `before`-`head` and `tail`-`after` with
// `before`-`tail` and `head`-`after`. At the tour's end there's no `after`.
pub spec fn exchange_saving(
  before: Position,
  head: Position,
  tail: Position,
  after: Position?,
) -> Int {
  opaque

  going_in = distance(before, head) - distance(before, tail)
  if after is some(next) {
    going_in + distance(tail, next) - distance(head, next)
  } else {
    going_in
  }
}

// Whether that exchange is worth making. A rough measure refuses most of those that aren't.
pub inline fn exchange_pays(
  before: Position,
  head: Position,
  tail: Position,
  after: Position?,
  tolerance: Ticks,
) -> Bool {
  claim never panics
  claim result == (exchange_saving(before, head, tail, after) > tolerance)

  proof unfold exchange_saving(before, head, tail, after)
  if after is some(next) {
    proof if exchange_saving(before, head, tail, after) > tolerance {
      geometry.two_moves_save_roughly(before, head, tail, next, tolerance)
    }

    might_save(gap(before, head) + gap(tail, next), gap(before, tail) + gap(head, next), tolerance)
      and distance(before, head)
          - distance(before, tail)
          + distance(tail, next)
          - distance(head, next)
        > tolerance
  } else {
    proof if exchange_saving(before, head, tail, after) > tolerance {
      geometry.one_move_saves_roughly(before, head, tail, tolerance)
    }

    might_save(gap(before, head), gap(before, tail), tolerance)
      and distance(before, head) - distance(before, tail) > tolerance
  }
}
