import ./geometry { ticks_per_unit }
import ./helpers { Cell, GridJob, Regular, sample_job, with_one_way }

test "it breaks ties as the plain improver does" (grid: GridJob) {
  tolerance = each(0, ticks_per_unit)
  expect improve(grid.job(), tolerance) == plain_improver.improve(grid.job(), tolerance)
}

test "it agrees with the plain improver in every kind of cell" (
  cell: Cell,
  count: u8,
  seed: Int,
  shift: u8,
) {
  job = cell.job(count % 80, seed)
  tolerance = (1 << (shift % 62)) - 1
  expect improve(job, tolerance) == plain_improver.improve(job, tolerance)
}

test "it agrees with the plain improver where the tour ends at the edge of a block" {
  job = each(Cell.all).job(each(0, 1, 2, 32, 33, 34, 63, 64, 65), 7)
  expect improve(job, 0) == plain_improver.improve(job, 0)
}

test "it agrees with the plain improver on a sample of short seams" {
  job = sample_job(200, 1)
  expect improve(job, 1000) == plain_improver.improve(job, 1000)
}

test "it breaks ties as the plain improver does around one-way seams" (grid: GridJob, mask: u16) {
  job = with_one_way(grid.job(), mask)
  tolerance = each(0, ticks_per_unit)
  expect improve(job, tolerance) == plain_improver.improve(job, tolerance)
}

test "it agrees with the plain improver around one-way seams in every kind of cell" (
  cell: Cell,
  count: u8,
  seed: Int,
  shift: u8,
  mask: u16,
) {
  job = with_one_way(cell.job(count % 40, seed), mask)
  tolerance = (1 << (shift % 62)) - 1
  expect improve(job, tolerance) == plain_improver.improve(job, tolerance)
}

test "it agrees with the plain improver on regular jobs, where most legs are calm" {
  job = each(Regular.all).job(64)
  tolerance = each(0, 1000)
  expect improve(job, tolerance) == plain_improver.improve(job, tolerance)
}

test "it agrees with the plain improver on a rearranged sample of more than one block" {
  job = Job { ..with_one_way(sample_job(130, 1), each(0, 0x4924)), asks_to_rearrange: true }
  expect improve(job, 1000) == plain_improver.improve(job, 1000)
}
