// Where each piece of a stretch ends up after several reversals, and why the columns then hold the
// right visits and cubes.
part of flat_tour

// The length of pieces `piece`, `piece - 2` and so on, which are counted from 1.
spec fn alternate_length(cuts: [Size], piece: Int) -> Int {
  require piece < cuts.size

  if piece <= 0 {
    0
  } else {
    alternate_length(cuts, piece - 2) + cuts[piece] - cuts[piece - 1]
  }
}

spec fn ends_backward(count: Int, piece: Int) -> Bool { (count - piece) % 2 == 0 }

// Where a piece begins after `count` reversals.
spec fn landing(cuts: [Size], count: Int, piece: Int) -> Int {
  require 1 <= piece <= count < cuts.size

  middle = cuts[0] + alternate_length(cuts, count)
  if ends_backward(count, piece) {
    middle - alternate_length(cuts, piece)
  } else {
    middle + alternate_length(cuts, piece - 2)
  }
}

proof fn lengths_add_up(cuts: [Size], count: Int) {
  require 0 <= count < cuts.size

  claim alternate_length(cuts, count) + alternate_length(cuts, count - 1) == cuts[count] - cuts[0]

  if count > 0 { lengths_add_up(cuts, count - 1) }
}

proof fn piece_lands(visits: [Visit], cuts: [Size], count: Int, piece: Int, offset: Int) {
  require are_cuts(cuts, visits.size), 1 <= piece <= count < cuts.size
  require 0 <= offset < cuts[piece] - cuts[piece - 1]
  decreases count

  spec at = landing(cuts, count, piece) + offset
  claim cuts[0] <= at < cuts[count]
  claim if ends_backward(count, piece) {
    reversed_each(visits, cuts, count)[at] == visits[cuts[piece] - 1 - offset].flipped()
  } else {
    reversed_each(visits, cuts, count)[at] == visits[cuts[piece - 1] + offset]
  }

  lengths_add_up(cuts, count)
  if piece == count {
    tour.outside_stays(visits, cuts, count - 1, cuts[piece] - 1 - offset)
  } else {
    mirror = cuts[piece] - cuts[piece - 1] - 1 - offset
    piece_lands(visits, cuts, count - 1, piece, mirror)
  }
}

// `now` has the goal's visits before `to`, and their cubes from `begin` on.
spec fn is_laid(grid: Grid, job: Job, now: Columns, goal: [Visit], begin: Int, to: Int) -> Bool {
  0 <= begin <= to <= goal.size < now.visits.size
    and (every at in 0..to { now.visits[at] == goal[at] })
    and (every leg in begin..to { grid.is_around_leg(job, now.cubes()[leg], goal, leg) })
}

// `now` has one piece of `first` at `to`, with the cubes inside it.
spec fn has_piece(
  now: Columns,
  to: Int,
  first: Columns,
  low: Int,
  high: Int,
  is_backward: Bool,
) -> Bool {
  0 <= low < high < first.visits.size
    and 0 <= to
    and to + high - low <= now.visits.size
    and every at in to..to + high - low {
      if is_backward {
        now.visits[at] == first.visits[high - 1 - (at - to)].flipped()
          and (at == to or now.cubes()[at] == first.cubes()[high - (at - to)])
      } else {
        now.visits[at] == first.visits[low + (at - to)]
          and (at == to or now.cubes()[at] == first.cubes()[low + (at - to)])
      }
    }
}

proof fn piece_is_laid(
  first: FlatTour,
  job: Job,
  cuts: [Size],
  piece: Int,
  before: Columns,
  now: Columns,
) {
  require are_cuts(cuts, first.size),
    1 <= piece < cuts.size,
    now.visits.size == first.now.visits.size

  spec goal = reversed_each(first.visits(), cuts, cuts.size - 1)
  spec to = landing(cuts, cuts.size - 1, piece)
  spec is_backward = ends_backward(cuts.size - 1, piece)

  require first.has_cubes_in(job, cuts[0] + 1, cuts[cuts.size - 1])
  require is_laid(first.grid, job, before, goal, cuts[0], to), now.matches(before, 0, to, 0)
  require has_piece(now, to, first.now, cuts[piece - 1], cuts[piece], is_backward)
  require first.grid.is_around_leg(job, now.cubes()[to], now.visits[..first.size], to)

  claim is_laid(first.grid, job, now, goal, cuts[0], to + cuts[piece] - cuts[piece - 1])

  (visits, low, high) = (first.visits(), cuts[piece - 1], cuts[piece])
  piece_lands(visits, cuts, cuts.size - 1, piece, high - low - 1)
  prove every at in to..to + high - low { now.visits[at] == goal[at] } by {
    piece_lands(visits, cuts, cuts.size - 1, piece, at - to)
  }

  prove every leg in to + 1..to + high - low {
    first.grid.is_around_leg(job, now.cubes()[leg], goal, leg)
  } by {
    origin = if is_backward { high - (leg - to) } else { low + (leg - to) }
    prove first.grid.is_around_leg(job, first.now.cubes()[origin], visits, origin)
  }
}

// The legs outside the stretch keep their cubes.
proof fn outer_cubes_stay(first: FlatTour, last: FlatTour, job: Job, cuts: [Size]) {
  require cuts.size >= 2,
    first.has_cubes(job),
    identical(last.grid, first.grid),
    last.size == first.size
  require last.has_cubes_in(job, cuts[0], cuts[cuts.size - 1] + 1), are_cuts(cuts, first.size)
  require last.now.only_differs_in(first.now, cuts[0], cuts[cuts.size - 1] + 1)
  require last.visits() == reversed_each(first.visits(), cuts, cuts.size - 1)

  claim last.has_cubes(job)

  if cuts[cuts.size - 1] < first.size {
    tour.outside_stays(first.visits(), cuts, cuts.size - 1, cuts[cuts.size - 1])
  }
}

// A reversal from `begin` is done, apart from its middle, which is from `low` up to `high`.
spec fn has_ends_swapped(now: Columns, first: Columns, begin: Int, low: Int, high: Int) -> Bool {
  end = low + high - begin
  0 <= begin <= low < high
    and end < now.visits.size == first.visits.size
    and (every at in 0..now.visits.size {
      is_swapped = begin <= at < low or high <= at < end
      now.visits[at]
        == if is_swapped { first.visits[low + high - 1 - at].flipped() } else { first.visits[at] }
    })
    and every leg in 0..now.visits.size {
      is_swapped = begin < leg <= low or high <= leg < end
      now.cubes()[leg] == first.cubes()[if is_swapped { low + high - leg } else { leg }]
    }
}

proof fn middle_finishes_reversal(
  first: FlatTour,
  swapped: FlatTour,
  last: FlatTour,
  job: Job,
  begin: Int,
  low: Int,
  high: Int,
) {
  spec end = low + high - begin

  require first.has_cubes(job), has_ends_swapped(swapped.now, first.now, begin, low, high)
  require end <= first.size == swapped.size, identical(last.grid, first.grid)
  require last.visits() == reversed(swapped.visits(), low, high),
    last.has_cubes_in(job, low, high + 1)
  require last.now.only_differs_in(swapped.now, low, high + 1)

  claim last.visits() == reversed(first.visits(), begin, end)
  claim every leg in 0..=last.size {
    (low > begin and (leg == begin or leg == end))
      or last.grid.is_around_leg(job, last.cubes()[leg], last.visits(), leg)
  } by {
    if leg != begin and leg != end {
      cube.cube_survives_reversal(
        first.grid,
        job,
        last.cubes()[leg],
        first.visits(),
        begin,
        end,
        leg,
      )
    }
  }
}
