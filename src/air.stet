// How far the torch travels through the air on a tour, and what a reversal would save.
import ./geometry { Position, Ticks, distance, distance_is_symmetric, gap, might_save }
import ./job { Job }
import ./tour { Tour, Visit, is_reversal }

// Where the torch starts to weld a seam, and where it stops.
pub fn entry(job: Job, visit: Visit) -> Position { job.seams[visit.seam()].ends[Int(visit) % 2] }

pub fn exit(job: Job, visit: Visit) -> Position { job.seams[visit.seam()].ends[1 - Int(visit) % 2] }

// Where the air move to the tour's seam at `at` begins.
pub fn torch_before(job: Job, visits: [Visit], at: Size) -> Position {
  if at == 0 { job.start } else { exit(job, visits[at - 1]) }
}

// The air distance that the torch covers until it reaches the tour's first `count` seams.
pub spec fn traveled(job: Job, tour: Tour, count: Int) -> Int {
  require tour.visits.size == job.seams.size, 0 <= count <= tour.visits.size

  claim result >= 0

  if count == 0 { return 0 }
  from = if count == 1 { job.start } else { exit(job, tour.visits[count - 2]) }
  traveled(job, tour, count - 1) + distance(from, entry(job, tour.visits[count - 1]))
}

pub spec fn air_distance(job: Job, tour: Tour) -> Int {
  require tour.visits.size == job.seams.size

  traveled(job, tour, tour.visits.size)
}

// The sum of all the air moves, in ticks.
pub fn total(job: Job, tour: Tour) -> i128 {
  require tour.visits.size == job.seams.size

  claim result == air_distance(job, tour)

  var ticks: i128 = 0
  for at, visit in tour.visits {
    ticks += distance(torch_before(job, tour.visits, at), entry(job, visit))
  }

  ticks
}

// How many ticks shorter the tour would be with this stretch reversed. Only the air moves into and
// out of the stretch change, since those inside it are just traveled backward.
pub fn saving(job: Job, tour: Tour, first: Size, last: Size) -> Int {
  require tour.visits.size == job.seams.size, first <= last < tour.visits.size

  before = torch_before(job, tour.visits, first)
  head = entry(job, tour.visits[first])
  tail = exit(job, tour.visits[last])
  saved_going_in = distance(before, head) - distance(before, tail)
  if last + 1 == tour.visits.size { return saved_going_in }

  after = entry(job, tour.visits[last + 1])
  saved_going_in + distance(tail, after) - distance(head, after)
}

// The ticks saved by replacing the air moves `before`-`head` and `tail`-`after` with
// `before`-`tail` and `head`-`after`. At the tour's end there's no `after`.
pub spec fn exchange_saving(
  before: Position,
  head: Position,
  tail: Position,
  after: Position?,
) -> Int {
  opaque

  going_in = distance(before, head) - distance(before, tail)
  if after is some(next) {
    going_in + distance(tail, next) - distance(head, next)
  } else {
    going_in
  }
}

// Whether that exchange is worth making. A rough measure refuses most of those that aren't.
pub inline fn exchange_pays(
  before: Position,
  head: Position,
  tail: Position,
  after: Position?,
  tolerance: Ticks,
) -> Bool {
  claim result == (exchange_saving(before, head, tail, after) > tolerance)

  proof unfold exchange_saving(before, head, tail, after)
  if after is some(next) {
    proof if exchange_saving(before, head, tail, after) > tolerance {
      geometry.two_moves_save_roughly(before, head, tail, next, tolerance)
    }

    might_save(gap(before, head) + gap(tail, next), gap(before, tail) + gap(head, next), tolerance)
      and distance(before, head)
          - distance(before, tail)
          + distance(tail, next)
          - distance(head, next)
        > tolerance
  } else {
    proof if exchange_saving(before, head, tail, after) > tolerance {
      geometry.one_move_saves_roughly(before, head, tail, tolerance)
    }

    might_save(gap(before, head), gap(before, tail), tolerance)
      and distance(before, head) - distance(before, tail) > tolerance
  }
}

// Where the air move to the seam at `at` ends, if the tour is that long.
pub inline fn entry_at(job: Job, visits: [Visit], at: Size) -> Position? {
  entry(job, try visits.get(at))
}

// A reversal shortens the whole tour by exactly its `saving`.
pub proof fn saving_is_exact(job: Job, was: Tour, now: Tour, first: Size, last: Size) {
  require was.visits.size == job.seams.size, first <= last < was.visits.size
  require is_reversal(was.visits, now.visits, first, last)

  claim air_distance(job, now) == air_distance(job, was) - saving(job, was, first, last)

  traveled_after_reversal(job, was, now, first, last, now.visits.size)
}

proof fn traveled_after_reversal(
  job: Job,
  was: Tour,
  now: Tour,
  first: Size,
  last: Size,
  count: Int,
) {
  require was.visits.size == job.seams.size, first <= last < was.visits.size
  require is_reversal(was.visits, now.visits, first, last), 0 <= count <= now.visits.size

  claim traveled(job, now, count)
    == if count <= first {
      traveled(job, was, count)
    } else if count <= last + 1 {
      // Inside the stretch, the torch retraces the old air moves from its far end.
      going_in = distance(torch_before(job, was.visits, first), exit(job, was.visits[last]))
      retraced = traveled(job, was, last + 1) - traveled(job, was, first + last + 2 - count)
      traveled(job, was, first) + going_in + retraced
    } else {
      traveled(job, was, count) - saving(job, was, first, last)
    }

  if count == 0 { return }
  traveled_after_reversal(job, was, now, first, last, count - 1)
  if count >= 2 {
    distance_is_symmetric(exit(job, now.visits[count - 2]), entry(job, now.visits[count - 1]))
  }
}
