import ./changes { all_calm, calm_but_for }
import ./helpers { Cell, parse }
import ./tour { Tour }

test "calm stretches are passed over, up to one that pays to go into a recent leg" {
  // Spot welds along a line. The 21st belongs after the 50th, or else so far past the end that
  // it even pays to take the two before it along.
  (stray, leg, first) = each((505, 50, 20), (999, 60, 18))
  xs = List.filled_by(60, seam => if seam == 20 { stray } else { 10 * (seam + 1) })
  job = parse("start 0 0 0\n" + xs.map(x => "seam {x} 0 0  {x} 0 0\n").join(""))
  visits = Tour.as_given(60).visits
  expect next_to_shift(all_calm(60), job, visits, 0, 1000) == 57
  changes = calm_but_for(60, leg)
  expect next_to_shift(changes, job, visits, 0, 1000) == first
  expect next_to_shift(changes, job, visits, 21, 1000) == leg - max_stretch
}

test "a calm stretch isn't passed over if it beats the tolerance by one tick" (
  cell: Cell,
  seed: Int,
) {
  job = cell.job(24, seed)
  visits = Tour.as_given(24).visits
  (begin, count, leg) = (9, each(1, 2, 3), each(0, 20, 24))
  saving = air.total(job, Tour.as_given(24)) - air.total(job, after_shift(24, begin, count, leg))
  tolerance = Ticks.of(saving - 1) else return
  expect next_to_shift(calm_but_for(24, leg), job, visits, begin, tolerance) == begin
}

fn after_shift(seam_count: Size, begin: Size, count: Size, to: Size) -> Tour {
  var tour = Tour.as_given(seam_count)
  tour.shift(begin, begin + count, to)
  tour
}
