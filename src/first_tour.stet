// The tour that the improvers begin with.
part proofs/first_tour

import ./air
import ./geometry { Ticks, distance }
import ./job { Job }
import ./legs { apart, nowhere, source }
import ./rules { nearest_end }
import ./tour { Tour, Visit, times_welded }

pub fn choose(job: Job, tolerance: Ticks) -> Tour {
  claim never panics
  claim result.visits == rules.first_tour(job, tolerance)

  given = Tour.as_given(job.seams.size)
  if not job.is_rearranged() { return given }
  nearest = nearest_first(job)
  if air.total(job, given) - air.total(job, nearest) > tolerance { nearest } else { given }
}

fn nearest_first(job: Job) -> Tour {
  claim never panics
  claim result.visits == rules.nearest_first(job, job.seams.size)

  var visits = List<Visit>(), is_welded = List.filled(job.seams.size, false)
  for step in 0..job.seams.size {
    // The tour so far is the one that the rules give.
    invariant visits == rules.nearest_first(job, step) and are_marked(job, visits, is_welded)
    invariant is_welded.count(mark => mark) == step

    next = nearest_open(job, visits, is_welded) else panic("a seam is left for each step")
    is_welded[next.seam()] = true
    visits.push(next)
  }

  Tour.from_visits(visits) else panic("each step welds a new seam")
}

// Where to go on to after `done`, which are the seams that are marked in `is_welded`.
fn nearest_open(job: Job, done: [Visit], is_welded: [Bool]) -> Visit? {
  proved require are_marked(job, done, is_welded)

  claim never panics
  claim as_end(result) == nearest_end(job, done, 2 * job.seams.size)
  claim if result is none {
    every mark in is_welded { mark }
  }

  torch = air.torch_before(job, done, done.size)
  var nearest: Visit? = none, shortest = Int.max_value()
  for number, seam in job.seams {
    invariant is_nearest(job, done, 2 * number, nearest, shortest)

    if is_welded[number] { continue }
    for end in 0..if seam.is_one_way { 1 } else { 2 } {
      invariant is_nearest(job, done, 2 * number + end, nearest, shortest)

      length = distance(torch, seam.ends[end])
      if length < shortest {
        (nearest, shortest) = (Visit.at_seam(number, end == 1), length)
      }
    }
  }

  nearest
}
