import ./geometry { ticks_per_unit }
import ./helpers { Cell, GridJob, parse }

test "only the moves between seams count, and there's no way back" {
  job = parse("start 0 0 0\nseam 3 4 0  100 0 0\nseam 100 0 2  3 4 1")
  var tour = Tour.as_given(2)
  expect total(job, tour) == (5 + 2) * ticks_per_unit
  tour.reverse(0, 1)
  tour.reverse(1, 2)
  expect total(job, tour) == (100 + 1) * ticks_per_unit
}

expect total(parse("start 1 2 3"), Tour.as_given(0)) == 0

test "a total may be larger than an Int" {
  job = parse("start -1e9 0 0" + "\nseam 1e9 0 0  -1e9 0 0".repeat(10))
  expect total(job, Tour.as_given(10)) == i128(20_000_000_000) * ticks_per_unit
}

test "a saving is what the reversal takes off the total" (grid: GridJob) {
  job = grid.job()
  var tour = Tour.as_given(job.seams.size)
  for begin in 0..job.seams.size {
    for end in begin + 1..=job.seams.size {
      expected = total(job, tour) - saving(job, tour, begin, end)
      tour.reverse(begin, end)
      expect total(job, tour) == expected
    }
  }
}

test "an exchange pays just when its saving is above the tolerance" (cell: Cell, seed: Int) {
  job = cell.job(6, seed)
  tour = Tour.as_given(6)
  for begin in 0..6 {
    for end in begin + 1..=6 {
      saved = Ticks.of(saving(job, tour, begin, end)) else continue
      before = torch_before(job, tour.visits, begin)
      (head, tail) = (entry(job, tour.visits[begin]), exit(job, tour.visits[end - 1]))
      after = entry_at(job, tour.visits, end)
      expect not exchange_pays(before, head, tail, after, saved)
      expect saved == 0 or exchange_pays(before, head, tail, after, saved - 1)
    }
  }
}
