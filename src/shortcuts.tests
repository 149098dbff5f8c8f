import ./helpers { sample_job }
import ./tour { Tour }

test "the first round tries the stretches of one, two and three seams at each position" {
  (job, visits) = (sample_job(4, 1), Tour.as_given(4).visits)
  shortcuts = Shortcuts.new(job, visits, 0)
  var tried = List<(Size, Size)>(), stretch = shortcuts.first_stretch(job, visits, 0)
  while stretch.0 < 4 {
    tried.push(stretch)
    stretch = shortcuts.stretch_after(job, visits, stretch.0, stretch.1, 0)
  }

  expect tried == [(0, 1), (0, 2), (0, 3), (1, 2), (1, 3), (1, 4), (2, 3), (2, 4), (3, 4)]
}
