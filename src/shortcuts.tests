import ./helpers { sample_job, with_one_way }
import ./tour { Tour }

fn Shortcuts.range(edit self, job: Job, begin: Size) -> (Size, Size)? {
  ends = try @ends_to_try(job, Tour.as_given(job.seams.size).visits, begin, 0)
  (ends.next, ends.max)
}

test "a reversal's ends go from the next recent leg to the next one-way seam" {
  (job, visits) = (with_one_way(sample_job(10, 1), 1 << 6), Tour.as_given(10).visits)
  var shortcuts = Shortcuts.new(job, visits, 0)
  expect shortcuts.range(job, 0) == (1, 6)
  expect shortcuts.range(job, 6) is none
  expect shortcuts.range(job, 7) == (8, 10)

  shortcuts.end_round(job, visits, 0)
  shortcuts.follow_reversals(job, visits, [3, 5], 0)
  shortcuts.end_round(job, visits, 0)
  expect shortcuts.range(job, 0) == (3, 6)
  expect shortcuts.range(job, 5) == (6, 6)
  expect shortcuts.range(job, 7) is none
}

test "the first round tries the stretches of one, two and three seams at each position" {
  (job, visits) = (sample_job(4, 1), Tour.as_given(4).visits)
  shortcuts = Shortcuts.new(job, visits, 0)
  var tried = List<(Size, Size)>(), stretch = shortcuts.first_stretch(job, visits, 0)
  while stretch.0 < 4 {
    tried.push(stretch)
    stretch = shortcuts.stretch_after(job, visits, stretch.0, stretch.1, 0)
  }

  expect tried == [(0, 1), (0, 2), (0, 3), (1, 2), (1, 3), (1, 4), (2, 3), (2, 4), (3, 4)]
}
