import ./flat_tour { fitted }
import ./geometry { ticks_per_unit }
import ./helpers { Cell, GridJob, sample_job }
import ./plain_improver
import ./tour { Tour }

// Plays the endgame from the tour as given, where it has far more to do than it usually would.
fn expect_plain_result(job: Job, tolerance: Ticks) {
  var flat = fitted(job, tolerance)
  moves = finish(job, edit flat, tolerance, max_listed: 1_000_000)
  plain = plain_improver.improve(job, tolerance)
  expect moves == plain.moves
  expect flat.tour() == plain.tour
}

test "it breaks ties as the plain improver does" (grid: GridJob) {
  expect_plain_result(grid.job(), each(0, ticks_per_unit))
}

test "it agrees with the plain improver in every kind of cell" (cell: Cell, count: u8, seed: Int) {
  expect_plain_result(cell.job(count % 30, seed), 0)
}

test "it agrees with the plain improver on a sample of more than one block" {
  expect_plain_result(sample_job(100, 1), 1000)
}

test "it leaves a tour alone if too many exchanges pay" {
  job = sample_job(40, 1)
  var flat = fitted(job, 0)
  expect finish(job, edit flat, 0, max_listed: 80) is none
  expect flat.tour() == Tour.as_given(40)
}

test "an exchange follows its legs through a reversal" {
  taken = Exchange.between(3, 9, false)
  expect Exchange.between(1, 11, false).after(taken) == Exchange.between(1, 11, false)
  expect Exchange.between(4, 6, false).after(taken) == Exchange.between(6, 8, false)
  expect Exchange.between(1, 4, false).after(taken) == Exchange.between(1, 8, true)
  expect Exchange.between(4, 11, true).after(taken) == Exchange.between(8, 11, false)
  (low, high) = each((1, 3), (3, 5), (5, 9), (9, 11))
  expect Exchange.between(u64(low), u64(high), false).after(taken) == gone
  expect gone.after(taken) == gone
}
