// What the search for the nearest end keeps track of.
part of first_tour

// The seams that are marked are those in `done`, which has none twice.
spec fn are_marked(job: Job, done: [Visit], is_welded: [Bool]) -> Bool {
  is_welded.size == job.seams.size
    and (every visit in done { visit.seam() < job.seams.size })
    and every seam in 0..job.seams.size { times_welded(done, seam) == Int(is_welded[seam]) }
}

spec fn as_end(visit: Visit?) -> Int {
  if visit is some(found) { Int(found) } else { nowhere }
}

// It's the nearest of the job's first `count` ends, and is `length` away.
spec fn is_nearest(job: Job, done: [Visit], count: Int, nearest: Visit?, length: Int) -> Bool {
  as_end(nearest) == nearest_end(job, done, count)
    and length
      == if nearest is none {
        Int.max_value()
      } else {
        apart(job, source(done, done.size), as_end(nearest))
      }
}
