import ./helpers { Cell, parse }
import ./tour { Tour }

fn all_calm(seam_count: Size) -> Changes {
  var changes = Changes.new(seam_count)
  changes.end_round()
  changes
}

fn Changes.recent_legs(self) -> List<Int> {
  List.filled_by(@ages.size, leg => leg).filter(leg => @next_recent(leg) == leg)
}

test "every leg is recent in the first round, and a changed one until the next round ends" {
  expect Changes.new(2).recent_legs() == [0, 1, 2]
  var changes = all_calm(9)
  for _ in 0..2 {
    changes.follow_reversal(2, 4)
    changes.end_round()
    expect changes.recent_legs() == [2, 3, 4]
  }

  changes.end_round()
  expect changes.recent_legs() == []
}

test "reversals in any order mark just their own legs" (stretches: List<(u8, u8)>) {
  var changes = all_calm(40), marked = Set<Int>()
  for (at, count) in stretches {
    (begin, end) = (Int(at % 32), Int(at % 32 + count % 8 + 1))
    changes.follow_reversal(begin, end)
    for leg in begin..=end { marked.add(leg) }
    expect changes.recent_legs() == marked.keys().sorted()
  }
}

test "a shift marks its stretch and the gap that it leaves, and moves the other marks along" {
  var forward = all_calm(20), backward = all_calm(20)
  forward.follow_reversal(8, 9)
  forward.follow_shift(2, 4, 15)
  expect forward.recent_legs() == [2, 6, 7, 13, 14, 15]
  backward.follow_reversal(8, 9)
  backward.follow_shift(15, 17, 2)
  expect backward.recent_legs() == [2, 3, 4, 10, 11, 17]
}

test "calm stretches are passed over, up to one that pays to go into a recent leg" {
  // Spot welds along a line. The 21st belongs after the 50th, or else so far past the end that
  // it even pays to take the two before it along.
  (stray, leg, first) = each((505, 50, 20), (999, 60, 18))
  xs = List.filled_by(60, seam => if seam == 20 { stray } else { 10 * (seam + 1) })
  job = parse("start 0 0 0\n" + xs.map(x => "seam {x} 0 0  {x} 0 0\n").join(""))
  visits = Tour.as_given(60).visits
  var changes = all_calm(60)
  expect changes.next_to_shift(job, visits, 0, 1000) == 57
  changes.ages[leg] = 1
  expect changes.next_to_shift(job, visits, 0, 1000) == first
  expect changes.next_to_shift(job, visits, 21, 1000) == leg - max_stretch
}

test "a calm stretch isn't passed over if it beats the tolerance by one tick" (
  cell: Cell,
  seed: Int,
) {
  job = cell.job(24, seed)
  visits = Tour.as_given(24).visits
  (begin, count, leg) = (9, each(1, 2, 3), each(0, 20, 24))
  saving = air.total(job, Tour.as_given(24)) - air.total(job, after_shift(24, begin, count, leg))
  tolerance = Ticks.of(saving - 1) else return
  var changes = all_calm(24)
  changes.ages[leg] = 1
  expect changes.next_to_shift(job, visits, begin, tolerance) == begin
}

fn after_shift(seam_count: Size, begin: Size, count: Size, to: Size) -> Tour {
  var tour = Tour.as_given(seam_count)
  tour.shift(begin, begin + count, to)
  tour
}
