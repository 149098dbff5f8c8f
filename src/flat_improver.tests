import ./geometry { ticks_per_unit }
import ./helpers { Cell, GridJob, with_one_way }

test "it breaks ties as the plain improver does" (grid: GridJob) {
  tolerance = each(0, ticks_per_unit)
  expect improve(grid.job(), tolerance) == plain_improver.improve(grid.job(), tolerance)
}

test "it agrees with the plain improver where the tour ends at the edge of a block" {
  job = each(Cell.all).job(each(0, 1, 2, 32, 33, 34, 63, 64, 65), 7)
  expect improve(job, 0) == plain_improver.improve(job, 0)
}

test "it breaks ties as the plain improver does around one-way seams" (grid: GridJob, mask: u16) {
  job = with_one_way(grid.job(), mask)
  tolerance = each(0, ticks_per_unit)
  expect improve(job, tolerance) == plain_improver.improve(job, tolerance)
}
