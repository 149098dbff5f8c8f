import ./geometry { distance }
import ./helpers { Cell, at, sample_job }
import ./tour { Tour }

// How much a leg grows if it leads to `head` instead, and goes on from `tail`.
fn growth(job: Job, visits: [Visit], leg: Size, head: Position, tail: Position) -> Int {
  (from, to) = (air.torch_before(job, visits, leg), air.entry(job, visits[leg]))
  distance(from, head) + distance(tail, to) - distance(from, to)
}

test "the rough measure keeps a leg that's under the limit by one tick" (cell: Cell, seed: Int) {
  job = cell.job(2 * width, seed)
  visits = Tour.as_given(job.seams.size).visits
  [head, tail] = job.seams[5].ends
  var runs = Runs.new(job)
  for leg in 0..visits.size {
    to_beat = growth(job, visits, leg, head, tail) + 1
    (first_leg, lanes) = runs.find_hopeful(job, visits, leg, head, tail, to_beat, _ => true)
    expect first_leg + lanes.trailing_zeros() == leg
  }
}

test "it rules out a leg that's over the limit by a millionth, even one of no length" {
  job = helpers.parse("start 1 2 3" + "\nseam 1 2 3  1 2 3".repeat(2 * width))
  visits = Tour.as_given(job.seams.size).visits
  head = each(at(1, 2, 3), at(9, 9, 9))
  to_beat = growth(job, visits, 0, head, job.start) - 1000
  var runs = Runs.new(job)
  expect runs.find_hopeful(job, visits, 3, head, job.start, to_beat, _ => false) == (0, 0)
  expect runs.find_hopeful(job, visits, 3, head, job.start, to_beat, _ => true).0 == 2 * width
}

test "runs are laid out again after a move, up to the leg out of its stretch" {
  job = sample_job(4 * width, 1)
  var tour = Tour.as_given(job.seams.size), runs = Runs.new(job)
  for run in 0..4 { runs.lay_out(job, tour.visits, run) }
  tour.reverse(width - 1, 2 * width)
  runs.forget(width - 1, 2 * width)
  expect runs.is_stale[..4] == [true, true, true, false]

  _ = runs.find_hopeful(job, tour.visits, 0, job.start, job.start, -1000, _ => true)
  for leg in 0..4 * width {
    expect runs.runs[leg / width].get(leg % width) == Opening.of_leg(job, tour.visits, leg)
  }
}

test "an exchange isn't passed over if it beats the tolerance by one tick" (cell: Cell, seed: Int) {
  job = cell.job(2 * width + 3, seed)
  tour = Tour.as_given(job.seams.size)
  (before, head) = (job.start, job.seams[0].ends[0])
  var runs = Runs.new(job)
  for leg in 1..=job.seams.size {
    tolerance = Ticks.of(air.saving(job, tour, 0, leg) - 1) else continue
    expect runs.next_to_exchange(job, tour.visits, leg, before, head, tolerance, _ => true) == leg
  }
}

test "tries are crowded after eight close together, and until there's a gap" {
  var crowding = Crowding.new()
  for tries in 0..300 { expect crowding.is_crowded(3) == (tries >= 8) }
  expect not crowding.is_crowded(4)
  expect not crowding.is_crowded(0)
}
