// What the list and flat improvers both have to do.
import ./flat_improver
import ./geometry { Ticks }
import ./helpers { Cell, Regular, sample_job, with_one_way }
import ./job { Job }
import ./list_improver
import ./plain_improver

fn expect_plain_answer(job: Job, tolerance: Ticks) {
  plain = plain_improver.improve(job, tolerance)
  expect list_improver.improve(job, tolerance) == plain
  expect flat_improver.improve(job, tolerance) == plain
}

test "both agree with the plain improver in every kind of cell" (
  cell: Cell,
  count: u8,
  seed: Int,
  tolerance_bits: u8,
) {
  job = cell.job(count % 80, seed)
  tolerance = (1 << (tolerance_bits % 62)) - 1
  expect_plain_answer(job, tolerance)
}

test "both agree with the plain improver on a sample of short seams" {
  job = sample_job(200, 1)
  expect_plain_answer(job, 1000)
}

test "both agree with the plain improver around one-way seams in every kind of cell" (
  cell: Cell,
  count: u8,
  seed: Int,
  tolerance_bits: u8,
  mask: u16,
) {
  job = with_one_way(cell.job(count % 40, seed), mask)
  tolerance = (1 << (tolerance_bits % 62)) - 1
  expect_plain_answer(job, tolerance)
}

test "both agree with the plain improver on regular jobs, where most legs are calm" {
  job = each(Regular.all).job(64)
  tolerance = each(0, 1000)
  expect_plain_answer(job, tolerance)
}

test "both agree with the plain improver on a rearranged sample of more than one block" {
  job = Job { ..with_one_way(sample_job(130, 1), each(0, 0x4924)), asks_to_rearrange: true }
  expect_plain_answer(job, 1000)
}
