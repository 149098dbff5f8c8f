import ./helpers { sample_job }

test "the cubes follow a reversal and a shift" {
  job = sample_job(20, 1)
  var list = ListTour.of(job, Tour.as_given(20), 0), expected = Tour.as_given(20)
  to = each(0, 3, 12, 20)
  list.fit_cubes(job, 0)
  list.reverse(job, 2, 9)
  list.shift(job, 5, 8, to)
  expected.reverse(2, 9)
  expected.shift(5, 8, to)
  expect list.tour == expected and list.cubes == list.grid.cubes(job, expected.visits)
}
