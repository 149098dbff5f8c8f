import ./helpers { file_text, parse, sample_job }

test "a seed repeats its job, and another seed doesn't" {
  expect sample_job(20, 1) == sample_job(20, 1)
  expect sample_job(20, 1) != sample_job(20, 2)
}

test "a sample has the seams asked for, and reads back from its text" (count: u8, seed: Int) {
  job = sample_job(count, seed)
  expect job.seams.size == count
  expect parse(file_text(job)) == job
}
