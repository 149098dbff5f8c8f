// Why the cubes of two air moves touch if exchanging them pays, however the floats round.
part of cube

// Either cube may have been made while its air move was traveled the other way.
pub spec fn Grid.is_cube_of(self, cube: Cube, a: Position, b: Position) -> Bool {
  opaque

  cube == @cube(a, b) or cube == @cube(b, a)
}

// The air moves a-b and c-d are replaced with a-c and b-d.
pub proof fn touch_if_exchange_pays(
  grid: Grid,
  one: Cube,
  other: Cube,
  a: Position,
  b: Position,
  c: Position,
  d: Position,
) {
  require grid.is_cube_of(one, a, b), grid.is_cube_of(other, c, d)
  require distance(a, b) - distance(a, c) + distance(c, d) - distance(b, d) > grid.tolerance

  claim one.touches(other) and other.touches(one)

  made_from_middle(grid, one, a, b)
  touch_if_lengths_pay(grid, other, a, b, c, d, distance(a, b), length_used(grid, one, a, b))
}

// The same holds whatever length a-b counts as having, if its cube is made for that length.
proof fn touch_if_lengths_pay(
  grid: Grid,
  other: Cube,
  a: Position,
  b: Position,
  c: Position,
  d: Position,
  ticks: Ticks,
  ab: F64,
) {
  require geometry.is_near(ticks, ab), grid.is_cube_of(other, c, d)
  require ticks - distance(a, c) + distance(c, d) - distance(b, d) > grid.tolerance

  spec one = grid.cube_at((a + b) * 0.5, ab)
  claim one.touches(other) and other.touches(one)

  made_from_middle(grid, other, c, d)
  cd = length_used(grid, other, c, d)
  geometry.distance_is_near_gap(a, c)
  geometry.distance_is_near_gap(b, d)
  geometry.sums_save_roughly(
    (ticks, distance(c, d), distance(a, c), distance(b, d)),
    (ab, cd, gap(a, c), gap(b, d)),
    grid.tolerance,
  )

  geometry.gap_spans_each_axis(a, c)
  geometry.gap_spans_each_axis(b, d)
  middles_are_close(a.x, b.x, c.x, d.x, gap(a, c), gap(b, d))
  middles_are_close(a.y, b.y, c.y, d.y, gap(a, c), gap(b, d))
  middles_are_close(a.z, b.z, c.z, d.z, gap(a, c), gap(b, d))
  close_cubes_touch(grid, ((a + b) * 0.5, (c + d) * 0.5), (ab, cd), gap(a, c) + gap(b, d))
}

spec fn length_used(grid: Grid, cube: Cube, a: Position, b: Position) -> F64 {
  opaque

  if cube == grid.cube(a, b) { gap(a, b) } else { gap(b, a) }
}

proof fn made_from_middle(grid: Grid, cube: Cube, a: Position, b: Position) {
  require grid.is_cube_of(cube, a, b)

  claim geometry.is_near(distance(a, b), length_used(grid, cube, a, b))
  claim cube == grid.cube_at((a + b) * 0.5, length_used(grid, cube, a, b))

  unfold grid.is_cube_of(cube, a, b)
  unfold length_used(grid, cube, a, b)
  prove identical((a + b) * 0.5, (b + a) * 0.5)
  geometry.distance_is_symmetric(a, b)
  geometry.distance_is_near_gap(a, b)
  geometry.distance_is_near_gap(b, a)
}

// On one axis, the old moves' midpoints are no further apart than half of the new moves' length.
spec fn are_close(one: F64, other: F64, new_length: F64) -> Bool {
  limit = new_length * (0.5 + 3e-15) + 2e-15 * (one.abs() + other.abs()) + 1e-11
  one.abs() <= 1.1e9 and other.abs() <= 1.1e9 and one <= other + limit and other <= one + limit
}

proof fn middles_are_close(a: F64, b: F64, c: F64, d: F64, ac: F64, bd: F64) {
  require a.abs() <= 1e9, b.abs() <= 1e9, c.abs() <= 1e9, d.abs() <= 1e9
  require 0.0 <= ac <= 3.9e9, 0.0 <= bd <= 3.9e9
  require (c - a).abs() <= ac * (1 + 1e-15) + 1e-12, (d - b).abs() <= bd * (1 + 1e-15) + 1e-12

  claim are_close((a + b) * 0.5, (c + d) * 0.5, ac + bd)

  cases a + b >= 0.0, c + d >= 0.0, c - a >= 0.0, d - b >= 0.0
}

proof fn close_cubes_touch(
  grid: Grid,
  middles: (Vec3, Vec3),
  lengths: (F64, F64),
  new_length: F64,
) {
  require 0.0 <= lengths.0 <= 3.9e9, 0.0 <= lengths.1 <= 3.9e9
  require geometry.saves_roughly(lengths.0 + lengths.1, new_length, grid.tolerance)
  require are_close(middles.0.x, middles.1.x, new_length)
  require are_close(middles.0.y, middles.1.y, new_length)
  require are_close(middles.0.z, middles.1.z, new_length)

  spec one = grid.cube_at(middles.0, lengths.0)
  spec other = grid.cube_at(middles.1, lengths.1)
  claim one.touches(other) and other.touches(one)

  side_is_wide_enough(middles.0, lengths.0, grid.half_tolerance)
  side_is_wide_enough(middles.1, lengths.1, grid.half_tolerance)
  sides = (
    padded_side(middles.0, lengths.0, grid.half_tolerance),
    padded_side(middles.1, lengths.1, grid.half_tolerance),
  )

  axis_overlaps(grid, (middles.0.x, middles.1.x), sides, lengths, new_length)
  axis_overlaps(grid, (middles.0.y, middles.1.y), sides, lengths, new_length)
  axis_overlaps(grid, (middles.0.z, middles.1.z), sides, lengths, new_length)
}

spec fn is_half_of(half: F64, tolerance: Ticks) -> Bool {
  0.0 <= half <= 2.1e9 and half <= F64(tolerance) * tick * (0.5 + 1e-15) + 1e-20
}

spec fn is_wide_enough(side: F64, middle: F64, length: F64, half_tolerance: F64) -> Bool {
  needed = length * (1 + 9e-14) + 9e-14 * middle.abs() + 1.99 * tick
  0.0 <= side <= 4e9
    and middle.abs() <= 1.1e9
    and 0.0 <= length <= 3.9e9
    and side + half_tolerance * (1 + 2e-15) >= needed
    and side <= length * 1.001 + 1e-3
}

proof fn side_is_wide_enough(middle: Vec3, length: F64, half_tolerance: F64) {
  require middle.x.abs() <= 1.1e9, middle.y.abs() <= 1.1e9, middle.z.abs() <= 1.1e9
  require 0.0 <= length <= 3.9e9, 0.0 <= half_tolerance <= 2.1e9

  spec side = padded_side(middle, length, half_tolerance)
  claim is_wide_enough(side, middle.x, length, half_tolerance)
  claim is_wide_enough(side, middle.y, length, half_tolerance)
  claim is_wide_enough(side, middle.z, length, half_tolerance)
}

proof fn axis_overlaps(
  grid: Grid,
  middles: (F64, F64),
  sides: (F64, F64),
  lengths: (F64, F64),
  new_length: F64,
) {
  require is_wide_enough(sides.0, middles.0, lengths.0, grid.half_tolerance)
  require is_wide_enough(sides.1, middles.1, lengths.1, grid.half_tolerance)
  require geometry.saves_roughly(lengths.0 + lengths.1, new_length, grid.tolerance)
  require are_close(middles.0, middles.1, new_length)

  spec corners = (middles.0 - sides.0 * 0.5, middles.1 - sides.1 * 0.5)
  spec scale = grid.cells_per_unit
  claim bytes_overlap(
    (cell_of(corners.0 * scale), cell_of(corners.1 * scale)),
    (cells_across(sides.0 * scale), cells_across(sides.1 * scale)),
  )

  prove reaches(corners.0, sides.0, corners.1)
  prove reaches(corners.1, sides.1, corners.0)
  cells_reach(corners.0, sides.0, corners.1, scale)
  cells_reach(corners.1, sides.1, corners.0, scale)
  wrapping_keeps_overlap((corners.0 * scale, corners.1 * scale), (sides.0 * scale, sides.1 * scale))
}

// One cube ends past the other's start, with room to spare for rounding.
spec fn reaches(corner: F64, side: F64, other: F64) -> Bool {
  corner.abs() <= 3.2e9
    and other.abs() <= 3.2e9
    and 0.0 <= side <= 4e9
    and other + 1e-15 * (corner.abs() + other.abs() + side) + 1e-10 <= corner + side
}

spec fn reaches_in_cells(corner: F64, side: F64, other: F64) -> Bool {
  corner.abs() <= 4e18
    and corner.floor().to_int() is some(from)
    and other.floor().to_int() is some(to)
    and (cells_across(side) == 255 or to <= from + cells_across(side))
}

proof fn cells_reach(corner: F64, side: F64, other: F64, scale: F64) {
  require reaches(corner, side, other), 1e-13 <= scale <= 1.1e9

  claim reaches_in_cells(corner * scale, side * scale, other * scale)
}

spec fn bytes_overlap(corners: (u8, u8), sides: (u8, u8)) -> Bool {
  both = min(sides.0 + sides.1, 255)
  (corners.0 +% sides.0 -% corners.1) <= both and (corners.1 +% sides.1 -% corners.0) <= both
}

proof fn wrapping_keeps_overlap(corners: (F64, F64), sides: (F64, F64)) {
  require reaches_in_cells(corners.0, sides.0, corners.1)
  require reaches_in_cells(corners.1, sides.1, corners.0)

  claim bytes_overlap(
    (cell_of(corners.0), cell_of(corners.1)),
    (cells_across(sides.0), cells_across(sides.1)),
  )
}

pub proof fn own_cube_is_around(grid: Grid, job: Job, a: Int, b: Int) {
  require a != nowhere, b != nowhere

  claim grid.is_around(job, grid.cube(point(job, a), point(job, b)), a, b)
}

// Skipping the air moves a-b and c-d because their cubes are apart never misses a good move.
pub proof fn touch_if_gain(
  grid: Grid,
  job: Job,
  one: Cube,
  other: Cube,
  a: Int,
  b: Int,
  c: Int,
  d: Int,
) {
  require grid.is_around(job, one, a, b), grid.is_around(job, other, c, d)

  claim if gain(job, a, b, c, d) > grid.tolerance { one.touches(other) and other.touches(one) }

  if a == nowhere or b == nowhere or c == nowhere or d == nowhere { return }
  if gain(job, a, b, c, d) <= grid.tolerance { return }
  touch_if_exchange_pays(
    grid,
    one,
    other,
    point(job, a),
    point(job, b),
    point(job, c),
    point(job, d),
  )
}

pub proof fn touch_if_reversal_pays(
  grid: Grid,
  job: Job,
  visits: [Visit],
  one: Cube,
  other: Cube,
  low: Int,
  high: Int,
) {
  require 0 <= low < high <= visits.size
  require grid.is_around_leg(job, one, visits, low), grid.is_around_leg(job, other, visits, high)

  claim if rules.pays(job, grid.tolerance, visits, low, high) { one.touches(other) }

  rules.pays_by_gain(job, grid.tolerance, visits, low, high)
  touch_if_gain(
    grid,
    job,
    one,
    other,
    source(visits, low),
    target(visits, low),
    source(visits, high),
    target(visits, high),
  )
}

// A leg that a reversal doesn't cut keeps its cube, even if it's turned around.
pub proof fn cube_survives_reversal(
  grid: Grid,
  job: Job,
  cube: Cube,
  visits: [Visit],
  begin: Int,
  end: Int,
  leg: Int,
) {
  require 0 <= begin < end <= visits.size, leg != begin, leg != end

  claim grid.is_around_leg(job, cube, reversed(visits, begin, end), leg) == grid.is_around_leg(
    job,
    cube,
    visits,
    if begin < leg < end { begin + end - leg } else { leg },
  )
}

// The stretch from `head` to `tail` is put into the air move c-d.
proof fn touch_if_detour_pays(
  grid: Grid,
  other: Cube,
  head: Position,
  tail: Position,
  c: Position,
  d: Position,
  freed: Int,
) {
  require grid.is_cube_of(other, c, d), freed <= longest_for_cube
  require freed - distance(head, c) + distance(c, d) - distance(tail, d) > grid.tolerance

  claim grid.cube_for_shift(head, tail, freed).touches(other)

  ticks = Ticks(max(freed, 0))
  touch_if_lengths_pay(grid, other, head, tail, c, d, ticks, F64(ticks) * tick)
}

// Skipping a place because its cube is apart from the stretch's never misses a good shift.
pub proof fn touch_if_shift_pays(
  grid: Grid,
  job: Job,
  visits: [Visit],
  other: Cube,
  begin: Int,
  end: Int,
  leg: Int,
  freed: Int,
) {
  require 0 <= begin < end <= visits.size, 0 <= leg <= visits.size
  require grid.is_around_leg(job, other, visits, leg),
    freed == legs.freed_by(job, visits, begin, end)

  spec (head, tail) = (point(job, target(visits, begin)), point(job, source(visits, end)))
  claim if rules.shift_saving(job, visits, begin, end, leg) > grid.tolerance {
    grid.cube_for_shift(head, tail, freed).touches(other)
  }

  if rules.shift_saving(job, visits, begin, end, leg) <= grid.tolerance { return }
  if leg == visits.size or freed > longest_for_cube { return }
  rules.saving_by_gain(job, visits, begin, end, leg)
  touch_if_detour_pays(
    grid,
    other,
    point(job, target(visits, begin)),
    point(job, source(visits, end)),
    point(job, source(visits, leg)),
    point(job, target(visits, leg)),
    freed,
  )
}
