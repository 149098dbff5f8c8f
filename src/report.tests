import ./geometry { Ticks }
import ./helpers { Cell, sample_job }

fn plain_steps(job: Job, tour: Tour) -> Text {
  var rows: List<List<Text>> = [["step", "seam", "direction", "from", "to"]]
  for at, visit in tour.visits {
    rows.push([
      "{at + 1}",
      "{visit.seam() + 1}",
      if visit.is_flipped() { "flipped" } else { "as given" },
      air.entry(job, visit).words(),
      air.exit(job, visit).words(),
    ])
  }

  unicode.format_table(rows, [:right, :right])
}

fn expect_plain_steps(job: Job) {
  var tour = Tour.as_given(job.seams.size), written = List<u8>()
  if job.seams.size > 2 { tour.reverse(1, job.seams.size / 2 + 1) }
  steps(job, tour, piece => written.extend(piece))
  expect written.utf8() == plain_steps(job, tour)
}

test "the steps are laid out as a plain table is" (cell: Cell, count: u8, seed: Int) {
  expect_plain_steps(cell.job(count % 12, seed))
}

test "the columns of numbers widen at 10,000 seams" { expect_plain_steps(sample_job(10_000, 1)) }

test "a distance is right to its last printed digit" {
  expect in_units(i128(20_000_000_000_000) * ticks_per_unit + 1_000_000) == "20000000000000.001"
  expect in_units(i128(587_000_000_000) * ticks_per_unit + 51_510_000) == "587000000000.052"
  expect in_units(1_000_500_000) == "1.001" and in_units(2_000_500_000) == "2.001"
}

test "a printed distance is the nearest thousandth, and a half goes up" (moves: List<Ticks>) {
  total = moves.sum(move => i128(move)) + each(0, 499_999, 500_000)
  (whole, some(places)) = in_units(total).cut('.') else panic("a distance has a decimal point")
  printed = i128.parse("{whole}{places}000000")
  expect places.size == 3 and -500_000 < printed - total <= 500_000
}
