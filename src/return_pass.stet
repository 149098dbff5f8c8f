// The return pass lays a second run on each seam, on the way back from the end of the tuned tour.
import ./air
import ./job { Job }
import ./legs { air_distance, point, source }
import ./rules { is_one_way, keeps_one_way }
import ./tour { Tour }

// The tuned tour's seams in the opposite order. Each is welded from its other end, unless it's
// one-way.
pub fn retrace(job: Job, tuned: Tour) -> Tour {
  require tuned.visits.size == job.seams.size

  claim never panics
  claim result.visits.size == job.seams.size
  claim every at in 0..job.seams.size {
    spec (was, now) = (tuned.visits[job.seams.size - 1 - at], result.visits[at])
    now.seam() == was.seam() and (is_one_way(job, was) or now.is_flipped() != was.is_flipped())
  }

  claim keeps_one_way(job, result.visits)

  var pass = tuned
  if job.seams.size > 0 { pass.reverse(0, job.seams.size) }
  for at in 0..job.seams.size {
    visit = pass.visits[at]
    if job.seams[visit.seam()].is_one_way and visit.is_flipped() { pass.reverse(at, at + 1) }
  }

  pass
}

// The same seams, with the torch where the tuned tour leaves it.
pub spec fn after(job: Job, tuned: Tour) -> Job {
  Job { ..job, start: point(job, source(tuned.visits, tuned.visits.size)) }
}

// The sum of the pass's air moves, in ticks.
pub fn total(job: Job, tuned: Tour, pass: Tour) -> i128 {
  require tuned.visits.size == job.seams.size, pass.visits.size == job.seams.size

  claim result == air_distance(after(job, tuned), pass.visits)

  air.total(Job { ..job, start: air.torch_before(job, tuned.visits, tuned.visits.size) }, pass)
}
