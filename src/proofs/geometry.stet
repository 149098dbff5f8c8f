// How far a length in floats can be from the same length in ticks.
part of geometry

// Rounding moves a length by half a tick at most. The prover can't see that `round_half_even` gives
// a whole number, so this allows for one more tick being lost when that becomes an Int.
pub spec fn is_near(ticks: Ticks, length: F64) -> Bool {
  0.0 <= length <= 3.9e9
    and F64(ticks) * tick <= length * (1 + 1e-14) + 0.51 * tick
    and F64(ticks) * tick >= length * (1 - 1e-14) - 1.51 * tick
}

pub proof fn distance_is_near_gap(a: Position, b: Position) {
  claim is_near(distance(a, b), gap(a, b))

  diagonal = Vec3 { x: span(a.x, b.x), y: span(a.y, b.y), z: span(a.z, b.z) }
  span_is_near(a.x, b.x)
  span_is_near(a.y, b.y)
  span_is_near(a.z, b.z)
  length_grows_little(diagonal, b - a)
  length_grows_little(b - a, diagonal)
  ticks_are_near(diagonal.length(), gap(a, b), distance(a, b))
}

pub proof fn no_distance_to_itself(a: Position) { claim distance(a, a) == 0 }

// No side of an air move's bounding box is longer than the move.
pub proof fn gap_spans_each_axis(a: Position, b: Position) {
  spec limit = gap(a, b) * (1 + 1e-15) + 1e-12
  claim (b.x - a.x).abs() <= limit and (b.y - a.y).abs() <= limit and (b.z - a.z).abs() <= limit

  length_spans_each_axis(b - a)
}

spec fn is_in_reach(v: Vec3) -> Bool {
  v.x.abs() <= 2.1e9 and v.y.abs() <= 2.1e9 and v.z.abs() <= 2.1e9
}

spec fn is_barely_above(a: F64, b: F64) -> Bool { a.abs() <= b.abs() * (1 + 1e-15) + 1e-30 }

proof fn length_spans_each_axis(v: Vec3) {
  require is_in_reach(v)

  claim v.x.abs() <= v.length() * (1 + 1e-15) + 1e-12
  claim v.y.abs() <= v.length() * (1 + 1e-15) + 1e-12
  claim v.z.abs() <= v.length() * (1 + 1e-15) + 1e-12
}

proof fn span_is_near(a: F64, b: F64) {
  require a.abs() <= max_coordinate, b.abs() <= max_coordinate

  claim span(a, b).abs() <= 2.1e9 and (b - a).abs() <= 2.1e9
  claim is_barely_above(span(a, b), b - a) and is_barely_above(b - a, span(a, b))

  prove is_barely_above(a - b, b - a) and is_barely_above(b - a, a - b)

  if a < b { size_is_near(span(a, b), b - a, b - a) }
}

proof fn size_is_near(size: F64, a: F64, b: F64) {
  require size == a.abs(), a.abs() <= 2.1e9, b.abs() <= 2.1e9
  require identical(a, b) or (is_barely_above(a, b) and is_barely_above(b, a))

  claim is_barely_above(size, b) and is_barely_above(b, size)
}

proof fn length_grows_little(u: Vec3, v: Vec3) {
  require is_in_reach(u), is_in_reach(v)
  require is_barely_above(u.x, v.x), is_barely_above(u.y, v.y), is_barely_above(u.z, v.z)

  claim 0.0 <= u.length() <= 3.9e9
  claim u.length() <= v.length() * (1 + 3.5e-15) + 1e-12

  // The same holds on each axis.
  square_grows_little(u.x, v.x)
  square_grows_little(u.y, v.y)
  square_grows_little(u.z, v.z)
}

proof fn square_grows_little(a: F64, b: F64) {
  require a.abs() <= 2.1e9, b.abs() <= 2.1e9, is_barely_above(a, b)

  claim 0.0 <= a * a <= 4.5e18 and 0.0 <= b * b <= 4.5e18
  claim a * a <= b * b * (1 + 3.5e-15) + 1e-28
}

proof fn ticks_are_near(units: F64, length: F64, ticks: Ticks) {
  require 0.0 <= units <= 3.9e9, 0.0 <= length <= 3.9e9, to_ticks(units) == ticks
  require units <= length * (1 + 3.5e-15) + 1e-12, length <= units * (1 + 3.5e-15) + 1e-12

  claim is_near(ticks, length)

  exact = units * F64(ticks_per_unit)
  rounded = exact.round_half_even()
  prove (rounded - exact).abs() <= 0.501 + 6e-16 * exact
}

// What a saving of more than `tolerance` ticks is sure to be in floats.
pub spec fn saves_roughly(old_length: F64, new_length: F64, tolerance: Ticks) -> Bool {
  0.0 <= old_length <= 8e9
    and 0.0 <= new_length <= 8e9
    and new_length + F64(tolerance) * tick <= old_length * (1 + 3e-14) + 3.1 * tick
}

// The air moves a-b and c-d are replaced with a-c and b-d.
pub proof fn two_moves_save_roughly(
  a: Position,
  b: Position,
  c: Position,
  d: Position,
  tolerance: Ticks,
) {
  require distance(a, b) - distance(a, c) + distance(c, d) - distance(b, d) > tolerance

  claim saves_roughly(gap(a, b) + gap(c, d), gap(a, c) + gap(b, d), tolerance)

  distance_is_near_gap(a, b)
  distance_is_near_gap(c, d)
  distance_is_near_gap(a, c)
  distance_is_near_gap(b, d)
  sums_save_roughly(
    (distance(a, b), distance(c, d), distance(a, c), distance(b, d)),
    (gap(a, b), gap(c, d), gap(a, c), gap(b, d)),
    tolerance,
  )
}

// The air move a-b is replaced with a-c.
pub proof fn one_move_saves_roughly(a: Position, b: Position, c: Position, tolerance: Ticks) {
  require distance(a, b) - distance(a, c) > tolerance

  claim saves_roughly(gap(a, b), gap(a, c), tolerance)

  distance_is_near_gap(a, b)
  distance_is_near_gap(a, c)
  lengths_save_roughly(distance(a, b), distance(a, c), gap(a, b), gap(a, c), tolerance)
}

proof fn lengths_save_roughly(
  was: Ticks,
  now: Ticks,
  old_length: F64,
  new_length: F64,
  tolerance: Ticks,
) {
  require is_near(was, old_length), is_near(now, new_length), was - now > tolerance

  claim saves_roughly(old_length, new_length, tolerance)
}

pub proof fn sums_save_roughly(
  ticks: (Ticks, Ticks, Ticks, Ticks),
  lengths: (F64, F64, F64, F64),
  tolerance: Ticks,
) {
  require is_near(ticks.0, lengths.0), is_near(ticks.1, lengths.1)
  require is_near(ticks.2, lengths.2), is_near(ticks.3, lengths.3)
  require ticks.0 + ticks.1 - ticks.2 - ticks.3 > tolerance

  claim saves_roughly(lengths.0 + lengths.1, lengths.2 + lengths.3, tolerance)
}

// The room is at least that many ticks, and has enough to spare for rounding one new air move.
pub spec fn is_room_for(room: F64, ticks: Int) -> Bool {
  -2 * max_distance <= ticks <= 2 * max_distance
    and room.abs() <= 1e10
    and F64(ticks) * tick + float_error * room.abs() + 2 * tick <= room
}

pub proof fn ticks_give_room(ticks: Int) {
  require -2 * max_distance <= ticks <= 2 * max_distance

  claim is_room_for(room_for(ticks), ticks)
}

pub proof fn length_gives_room(ticks: Ticks, length: F64) {
  require is_near(ticks, length)

  claim is_room_for(room_in(length), ticks)
}

// The air moves a-b and c-d are replaced with a-d.
pub proof fn bypass_gives_room(
  a: Position,
  b: Position,
  c: Position,
  d: Position,
  tolerance: Ticks,
) {
  claim is_room_for(
    room_freed(gap(a, b) + gap(c, d), gap(a, d), tolerance),
    distance(a, b) + distance(c, d) - distance(a, d) - tolerance,
  )

  distance_is_near_gap(a, b)
  distance_is_near_gap(c, d)
  distance_is_near_gap(a, d)
  freeing_gives_room(
    (distance(a, b), distance(c, d), distance(a, d)),
    (gap(a, b), gap(c, d), gap(a, d)),
    tolerance,
  )
}

proof fn freeing_gives_room(
  ticks: (Ticks, Ticks, Ticks),
  lengths: (F64, F64, F64),
  tolerance: Ticks,
) {
  require is_near(ticks.0, lengths.0), is_near(ticks.1, lengths.1), is_near(ticks.2, lengths.2)

  spec freed = ticks.0 + ticks.1 - ticks.2 - tolerance
  spec room = room_freed(lengths.0 + lengths.1, lengths.2, tolerance)
  claim is_room_for(room, freed)
}

// The new air moves a-c and b-d come to fewer ticks than two rooms are for.
pub proof fn shorter_moves_fit(
  a: Position,
  b: Position,
  c: Position,
  d: Position,
  rooms: (F64, F64),
  ticks: (Int, Int),
) {
  require is_room_for(rooms.0, ticks.0), is_room_for(rooms.1, ticks.1)
  require distance(a, c) + distance(b, d) < ticks.0 + ticks.1

  claim might_fit(rooms.0 + rooms.1, c - a, d - b)

  distance_is_near_gap(a, c)
  distance_is_near_gap(b, d)
  shorter_lengths_fit((distance(a, c), distance(b, d)), (gap(a, c), gap(b, d)), rooms, ticks)
  squares_fit(rooms.0 + rooms.1, c - a, d - b)
}

spec fn fits_easily(room: F64, x: F64, y: F64) -> Bool {
  0.0 <= x <= 3.9e9 and 0.0 <= y <= 3.9e9 and (x + y) * (1 + 5e-14) + tick <= room <= 3e10
}

proof fn shorter_lengths_fit(
  moves: (Ticks, Ticks),
  lengths: (F64, F64),
  rooms: (F64, F64),
  ticks: (Int, Int),
) {
  require is_near(moves.0, lengths.0), is_near(moves.1, lengths.1)
  require is_room_for(rooms.0, ticks.0), is_room_for(rooms.1, ticks.1)
  require moves.0 + moves.1 < ticks.0 + ticks.1

  claim fits_easily(rooms.0 + rooms.1, lengths.0, lengths.1)

  rooms_add_up(rooms, ticks, moves.0 + moves.1 + 1)
}

proof fn rooms_add_up(rooms: (F64, F64), ticks: (Int, Int), needed: Int) {
  require is_room_for(rooms.0, ticks.0), is_room_for(rooms.1, ticks.1)
  require 0 < needed <= 2 * max_distance + 1, needed <= ticks.0 + ticks.1

  claim F64(needed) * tick * (1 + 8e-14) + 3.9 * tick <= rooms.0 + rooms.1 <= 3e10

  cases rooms.0 >= 0.0, rooms.1 >= 0.0, ticks.0 >= 0, ticks.1 >= 0
}

proof fn squares_fit(room: F64, one: Vec3, other: Vec3) {
  require is_in_reach(one), is_in_reach(other), fits_easily(room, one.length(), other.length())

  claim might_fit(room, one, other)

  (x, y, p, q) = (one.length(), other.length(), one.squared(), other.squared())

  // Squaring either length undoes its square root.
  length_squares_back(one)
  length_squares_back(other)
  large_spare_is_enough(room * room.abs() - p - q, x, y, p, q)
}

spec fn is_square_of(square: F64, x: F64) -> Bool {
  0.0 <= x <= 3.9e9 and 0.0 <= square <= 1.6e19 and square <= x * x * (1 + 2e-15) + 1e-60
}

proof fn length_squares_back(v: Vec3) {
  require is_in_reach(v)

  claim is_square_of(v.squared(), v.length())
}

proof fn large_spare_is_enough(spare: F64, x: F64, y: F64, p: F64, q: F64) {
  require is_square_of(p, x), is_square_of(q, y), 2 * x * y * (1 + 2e-14) + 1e-19 <= spare <= 1e21

  claim spare * spare.abs() >= 4 * p * q

  prove 4 * p * q <= 4 * (x * y) * (x * y) * (1 + 1e-14) + 1e-39
}
