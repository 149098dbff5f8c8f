pub fn all_calm(seam_count: Size) -> Changes {
  var changes = Changes.new(seam_count)
  changes.end_round()
  changes
}

pub fn calm_but_for(seam_count: Size, leg: Size) -> Changes {
  var changes = all_calm(seam_count)
  changes.ages[leg] = 1
  changes
}

fn Changes.recent_legs(self) -> List<Int> {
  List.filled_by(@ages.size, leg => leg).filter(leg => @next_recent(leg) == leg)
}

test "every leg is recent in the first round, and a changed one until the next round ends" {
  expect Changes.new(2).recent_legs() == [0, 1, 2]
  var changes = all_calm(9)
  for _ in 0..2 {
    changes.follow_reversal(2, 4)
    changes.end_round()
    expect changes.recent_legs() == [2, 3, 4]
  }

  changes.end_round()
  expect changes.recent_legs() == []
}

test "reversals in any order mark just their own legs" (stretches: List<(u8, u8)>) {
  var changes = all_calm(40), marked = Set<Int>()
  for (at, count) in stretches {
    (begin, end) = (Int(at % 32), Int(at % 32 + count % 8 + 1))
    changes.follow_reversal(begin, end)
    for leg in begin..=end { marked.add(leg) }
    expect changes.recent_legs() == marked.keys().sorted()
  }
}

test "a shift marks its stretch and the gap that it leaves, and moves the other marks along" {
  var forward = all_calm(20), backward = all_calm(20)
  forward.follow_reversal(8, 9)
  forward.follow_shift(2, 4, 15)
  expect forward.recent_legs() == [2, 6, 7, 13, 14, 15]
  backward.follow_reversal(8, 9)
  backward.follow_shift(15, 17, 2)
  expect backward.recent_legs() == [2, 3, 4, 10, 11, 17]
}
