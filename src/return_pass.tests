import ./geometry { ticks_per_unit }
import ./helpers { GridJob, parse, with_one_way }
import ./list_improver
import ./tour { Visit }

test "the pass takes the seams in the opposite order, and turns all but the one-way ones round" {
  job = parse("start 0 0 0\nseam 1 0 0  2 0 0\noneway 3 0 0  4 0 0\nseam 6 0 0  5 0 0")
  var tuned = Tour.as_given(3)
  tuned.reverse(2, 3)
  expect retrace(job, tuned).visits
    == [Visit.at_seam(2, false), Visit.at_seam(1, false), Visit.at_seam(0, true)]
}

test "the pass begins where the tuned tour ends, and has no way home" {
  (word, expected) = each(("seam", 3), ("oneway", 80 + 83))
  job = parse("start 500 0 0\nseam 10 0 0  20 0 0\n{word} 23 0 0  103 0 0")
  tuned = Tour.as_given(2)
  expect total(job, tuned, retrace(job, tuned)) == expected * ticks_per_unit
}

test "a job with no seams has an empty pass" {
  (job, empty) = (parse("start 5 5 5"), Tour.as_given(0))
  expect retrace(job, empty) == empty and total(job, empty, empty) == 0
}

test "the way back from the return pass is the tuned tour" (grid: GridJob, mask: u16) {
  job = with_one_way(grid.job(), mask)
  tuned = list_improver.improve(job, 0).tour
  expect retrace(job, retrace(job, tuned)) == tuned
}

test "with no one-way seam, the pass has the tuned tour's air moves but the first" (grid: GridJob) {
  job = grid.job()
  tuned = list_improver.improve(job, 0).tour
  first = tuned.visits.first() else return
  way_in = geometry.distance(job.start, air.entry(job, first))
  expect total(job, tuned, retrace(job, tuned)) == air.total(job, tuned) - way_in
}
