import ./helpers { parse }

test "a seed repeats its job, and another seed doesn't" {
  expect random_job(20, 1) == random_job(20, 1)
  expect random_job(20, 1) != random_job(20, 2)
}

test "a sample has the seams asked for, and reads back from its text" (count: u8, seed: Int) {
  job = random_job(count, seed)
  expect job.seams.size == count
  expect parse(job.file_text()) == job
}
