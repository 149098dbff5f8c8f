import random
import ./air
import ./helpers { Cell, at }
import ./job { Seam }
import ./tour { Tour }

test "a move that beats the tolerance by one tick isn't ruled out" (cell: Cell, seed: Int) {
  job = cell.job(40, seed)
  var rng = random.new(seed), tour = Tour.as_given(40), taken = List<(Size, Size)>()
  for _ in 0..20 {
    first = rng.below(40)
    last = first + rng.below(40 - first)
    saving = air.saving(job, tour, first, last)
    if Ticks.of(saving - 1) is some(tolerance) {
      var screen = Screen.new(job, tolerance)
      for (from, to) in taken { screen.reverse(from, to) }
      screen.refresh_boxes(0)
      expect screen.next_hopeful(first, last) == last
      expect screen.next_hopeful(first, first) <= last
    }

    tour.reverse(first, last)
    taken.push((first, last))
  }
}

test "in an ordinary cell, only good moves get through, apart from the tour's end" {
  job = Cell.ordinary.job(100, 1)
  screen = Screen.new(job, 0)
  tour = Tour.as_given(100)
  for first in 0..100 {
    var expected = 99
    for from in reverse first..99 {
      if air.saving(job, tour, first, from) > 0 { expected = from }
      expect screen.next_hopeful(first, from) == expected
    }
  }
}

// Seams in a row along a wall, so that each block has a tight box.
fn wall(seam_count: Size) -> Job {
  seams = List.filled_by(seam_count, seam => Seam {
    ends: [
      at(F64(10 * seam), F64(seam % 3), F64(seam % 5)),
      at(F64(10 * seam + 8), F64(seam % 7), 0),
    ],
  })

  Job { start: at(0, 0, 0), seams }
}

fn Screen.all_hopeful(self, first: Size) -> List<Size> {
  var found: List<Size> = [@next_hopeful(first, first)]
  while found.last() is some(last) and last + 1 < @size {
    found.push(@next_hopeful(first, last + 1))
  }

  found
}

// Makes the reversals on two screens, of which only one ever has boxes.
fn expect_boxes_change_nothing(job: Job, reversals: [(Size, Size)], firsts: [Size]) {
  var boxed = Screen.new(job, 0), bare = Screen.new(job, 0)
  for (first, last) in reversals {
    boxed.refresh_boxes(0)
    boxed.reverse(first, last)
    bare.reverse(first, last)
    for tried in firsts { expect boxed.all_hopeful(tried) == bare.all_hopeful(tried) }
  }
}

test "boxes hide no try after a reversal at the edge of a block" {
  first = each(0, 31, 32, 33)
  last = each(62, 63, 64, 99)
  expect_boxes_change_nothing(wall(100), [(first, last), (5, 5)], List.filled_by(100, at => at))
}

test "boxes hide no try when there are more blocks than lanes" {
  reversals: List<(Size, Size)> = [(3, 1023), (40, 1024), (700, 1098), (0, 0)]
  expect_boxes_change_nothing(wall(1100), reversals, [0, 3, 40, 41, 700, 1024, 1025])
}

test "boxes hide no try in any kind of cell" (cell: Cell, seed: Int) {
  expect_boxes_change_nothing(cell.job(70, seed), [(3, 9)], [0, 3, 31, 32])
}

test "a box rules out a distant block" {
  var screen = Screen.new(wall(100), 0)
  screen.refresh_boxes(0)
  opening = Opening { before: screen.start, head: screen.entries.get(0), budget: 0.1 }
  expect screen.hopeful_blocks(opening, 0) & 0b1111 == 0b0001
}

test "a box that's in date holds its block's air moves, and knows the longest" {
  var screen = Screen.new(wall(100), 0)
  screen.refresh_boxes(0)
  screen.reverse(each(0, 31, 32, 33), each(62, 63, 64, 99))
  if each(false, true) { screen.refresh_boxes(0) }
  for at in 0..99 {
    block = at / lanes
    if not screen.boxes.longest_leg[block].is_finite() { continue }
    (low, high) = (screen.boxes.lows.get(block), screen.boxes.highs.get(block))
    for end in [screen.exits.get(at), screen.entries.get(at + 1)] {
      expect low.x <= end.x <= high.x and low.y <= end.y <= high.y and low.z <= end.z <= high.z
    }

    expect screen.legs[at + 1] <= screen.boxes.longest_leg[block]
  }
}
