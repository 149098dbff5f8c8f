// The tour that the improvers begin with.
import ./air
import ./geometry { Position, Ticks, distance }
import ./job { Job }
import ./legs { apart, nowhere, point, source }
import ./rules
import ./tour { Tour, Visit, times_welded }

pub fn choose(job: Job, tolerance: Ticks) -> Tour {
  claim never panics
  claim result.visits == rules.first_tour(job, tolerance)

  given = Tour.as_given(job.seams.size)
  if not job.is_rearranged() { return given }
  nearest = nearest_first(job)
  if air.total(job, given) - air.total(job, nearest) > tolerance { nearest } else { given }
}

fn nearest_first(job: Job) -> Tour {
  claim never panics
  claim result.visits == rules.nearest_first(job, job.seams.size)

  var visits = List<Visit>(), is_welded = List.filled(job.seams.size, false)
  for _ in 0..job.seams.size {
    next = nearest_open(job, visits, is_welded) else panic("a seam is left for each step")
    is_welded[next.seam()] = true
    visits.push(next)
  }

  Tour.from_visits(visits) else panic("each step welds a new seam")
}

// Where to go on to after `done`, which are the seams that are marked in `is_welded`.
fn nearest_open(job: Job, done: [Visit], is_welded: [Bool]) -> Visit? {
  torch = air.torch_before(job, done, done.size)
  var nearest: Visit? = none, shortest = Int.max_value()
  for number, seam in job.seams {
    if is_welded[number] { continue }
    for end in 0..if seam.is_one_way { 1 } else { 2 } {
      length = distance(torch, seam.ends[end])
      if length < shortest {
        (nearest, shortest) = (Visit.at_seam(number, end == 1), length)
      }
    }
  }

  nearest
}
