import random
import ./air
import ./helpers { Cell }
import ./tour { Tour }

test "a move that beats the tolerance by one tick isn't ruled out" (cell: Cell, seed: Int) {
  job = cell.job(40, seed)
  var rng = random.new(seed), tour = Tour.as_given(40), taken = List<(Size, Size)>()
  for _ in 0..20 {
    first = rng.below(40)
    last = first + rng.below(40 - first)
    saving = air.saving(job, tour, first, last)
    if Ticks.of(saving - 1) is some(tolerance) {
      var screen = Screen.new(job, tolerance)
      for (from, to) in taken { screen.reverse(from, to) }
      expect screen.next_hopeful(first, last) == last
      expect screen.next_hopeful(first, first) <= last
    }

    tour.reverse(first, last)
    taken.push((first, last))
  }
}

test "in an ordinary cell, only good moves get through, apart from the tour's end" {
  job = Cell.ordinary.job(100, 1)
  screen = Screen.new(job, 0)
  tour = Tour.as_given(100)
  for first in 0..100 {
    var expected = 99
    for from in reverse first..99 {
      if air.saving(job, tour, first, from) > 0 { expected = from }
      expect screen.next_hopeful(first, from) == expected
    }
  }
}
