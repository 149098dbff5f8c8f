// How far the torch travels through the air on a tour, and what a reversal would save.
import ./geometry { Position, distance }
import ./job { Job }
import ./tour { Tour, Visit }

// Where the torch starts to weld a seam, and where it stops.
pub fn entry(job: Job, visit: Visit) -> Position {
  seam = job.seams[visit.seam]
  if visit.is_flipped { seam.second } else { seam.first }
}

pub fn exit(job: Job, visit: Visit) -> Position {
  seam = job.seams[visit.seam]
  if visit.is_flipped { seam.first } else { seam.second }
}

// Where the air move to the tour's seam at `at` begins.
fn torch_before(job: Job, tour: Tour, at: Size) -> Position {
  if at == 0 { job.start } else { exit(job, tour.visits[at - 1]) }
}

// The sum of all the air moves, in ticks.
pub fn total(job: Job, tour: Tour) -> i128 {
  require tour.visits.size == job.seams.size

  var ticks: i128 = 0
  for at, visit in tour.visits {
    ticks += distance(torch_before(job, tour, at), entry(job, visit))
  }

  ticks
}

// How many ticks shorter the tour would be with this stretch reversed. Only the air moves into and
// out of the stretch change, since those inside it are just traveled backward.
pub fn saving(job: Job, tour: Tour, first: Size, last: Size) -> Int {
  require tour.visits.size == job.seams.size, first <= last < tour.visits.size

  before = torch_before(job, tour, first)
  head = entry(job, tour.visits[first])
  tail = exit(job, tour.visits[last])
  saved_going_in = distance(before, head) - distance(before, tail)
  if last + 1 == tour.visits.size { return saved_going_in }

  after = entry(job, tour.visits[last + 1])
  saved_going_in + distance(tail, after) - distance(head, after)
}
