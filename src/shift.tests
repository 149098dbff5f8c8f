import ./geometry { ticks_per_unit }
import ./helpers { Cell, parse }
import ./tour { Tour }

// Tries every place for a stretch of the tour as given.
fn searched(job: Job, begin: Size, end: Size, tolerance: Ticks) -> Search {
  visits = Tour.as_given(job.seams.size).visits
  var search = Search.new(job, visits, begin, end, tolerance)
  for leg in 0..=visits.size { search.try_place(job, visits, leg) }
  search
}

// Spot welds on a line, from a start at zero.
fn spots(xs: [Int]) -> Job {
  parse("start 0 0 0\n" + xs.map(x => "seam {x} 0 0  {x} 0 0\n").join(""))
}

test "a stretch may go before the first seam, between two, or after the last" {
  expect searched(spots([3, 4, 1, 2]), 2, 4, 0).best == 0
  expect searched(spots([1, 3, 4, 2]), 3, 4, 0).best == 1
  expect searched(spots([4, 1, 2, 3]), 0, 1, 0).best == 4
}

test "the place that saves most wins, and the earliest on a tie" {
  expect searched(spots([9, 1, 5, 8, 2, 10]), 0, 1, 0).best == 5
  expect searched(spots([5, 1, 9, 1, 9]), 0, 1, 0).best == 2
}

test "a shift that saves exactly the tolerance isn't taken" {
  expect searched(spots([3, 1]), 0, 1, 2 * ticks_per_unit).best is none
  expect searched(spots([3, 1]), 0, 1, 2 * ticks_per_unit - 1).best == 2
}

test "a shift is measured between the farthest corners" {
  (near, far) = ("-1e9 -1e9 -1e9", "1e9 1e9 1e9")
  job = parse("start {near}\nseam {far} {far}\nseam {near} {near}\nseam {far} {far}")
  expect searched(job, 0, 1, 1_000_000_000 * ticks_per_unit).best == 2
}

test "runs find the same place as single tries, wherever the last one ends" (
  cell: Cell,
  seed: Int,
) {
  job = cell.job(each(15, 16, 17, 40), seed)
  visits = Tour.as_given(job.seams.size).visits
  var search = Search.new(job, visits, 5, 7, 0), runs = Runs.new(job), from = 0
  is_near = each(false, true)
  while from <= visits.size {
    from = search.try_runs(job, visits, edit runs, from, _ => is_near)
  }

  expect search.best == searched(job, 5, 7, 0).best
}
