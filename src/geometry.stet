// Points in the welding cell, and the distances between them.
part proofs/geometry

pub data Vec3 { x: F64, y: F64, z: F64 }

pub Vec3 is vector

inline fn Vec3.squared(self) -> F64 { @x * @x + @y * @y + @z * @z }

pub fn Vec3.length(self) -> F64 { @squared().sqrt() }

pub inline fn gap(from: Vec3, to: Vec3) -> F64 { (to - from).length() }

// Writes "X Y Z", with all the digits that it takes to read the same point back.
pub fn Vec3.add_words(self, edit text: Text) { text.add("{@x} {@y} {@z}") }

pub fn Vec3.words(self) -> Text {
  var text = ""
  @add_words(edit text)
  text
}

// The corners of the smallest box that holds both points.
pub fn low_corner(a: Vec3, b: Vec3) -> Vec3 {
  Vec3 { x: min(a.x, b.x), y: min(a.y, b.y), z: min(a.z, b.z) }
}

pub fn high_corner(a: Vec3, b: Vec3) -> Vec3 {
  Vec3 { x: max(a.x, b.x), y: max(a.y, b.y), z: max(a.z, b.z) }
}

// Lengths are whole numbers of ticks, so that adding and comparing them never rounds.
pub const ticks_per_unit = 1_000_000_000
pub const tick = 1.0 / F64(ticks_per_unit)

// Room for the rounding in a few steps of arithmetic, as a share of the numbers in them.
pub const float_error = 1e-13

// With this limit, the sum of two distances fits in an Int.
pub const max_coordinate = 1e9
pub const max_distance = 4_000_000_000 * ticks_per_unit

pub type Position = Vec3
  where it.x.abs() <= max_coordinate, it.y.abs() <= max_coordinate, it.z.abs() <= max_coordinate

pub type Ticks = Int where 0 <= it <= max_distance

// Rounds to the nearest tick. Returns none for a length that's negative or too long.
pub fn to_ticks(units: F64) -> Ticks? {
  claim if 0.0 <= units <= 3.9e9 { result is not none }

  if units < 0.0 { return none }
  (units * F64(ticks_per_unit)).round_half_even().to_int(0, max_distance)
}

// It's (a - b).abs(), in a form that the prover can see is the same both ways round.
inline fn span(a: F64, b: F64) -> F64 {
  ((if a > b { a } else { b }) - (if a < b { a } else { b })).abs()
}

pub inline fn distance(from: Position, to: Position) -> Ticks {
  claim never panics

  diagonal = Vec3 { x: span(from.x, to.x), y: span(from.y, to.y), z: span(from.z, to.z) }
  prove diagonal.x.abs() <= 2.1e9 and diagonal.y.abs() <= 2.1e9 and diagonal.z.abs() <= 2.1e9
  prove 0.0 <= diagonal.length() <= 3.9e9
  to_ticks(diagonal.length()) else panic("the distance between two positions always fits")
}

// A distance is the length of the straight line, apart from rounding.
pub proof fn distance_is_straight(a: Position, b: Position) {
  spec (x, y, z) = (b.x - a.x, b.y - a.y, b.z - a.z)
  claim is_near(distance(a, b), (x * x + y * y + z * z).sqrt())

  distance_is_near_gap(a, b)
}

// Reversing a stretch leaves the air moves inside it as long as they were.
pub proof fn distance_is_symmetric(a: Position, b: Position) {
  claim distance(a, b) == distance(b, a)
}

// The rough measures below work in floats, since rounding a length to ticks is slower than
// measuring it. They mustn't rule out a move that pays in ticks, so each has a margin. All of those
// come from `is_near`: in floats, an old air move may seem up to 0.51 ticks shorter than it counts
// as, and a new one up to 1.51 longer. Each margin is the next whole tick above what it has to
// cover. The terms in `float_error` cover the error that grows with the lengths.

// Whether two new air moves might be shorter than two old ones by more than the tolerance, given
// each pair's length.
//
// The four moves may hide 2 * 0.51 + 2 * 1.51 ticks of the saving, and one that pays beats the
// tolerance by at least 1. That leaves 3.04, so the margin is 4. The claim here depends on it, and
// `two_moves_save_roughly` and `one_move_saves_roughly` show that it covers each move that pays.
pub inline fn might_save(old_length: F64, new_length: F64, tolerance: Ticks) -> Bool {
  claim if saves_roughly(old_length, new_length, tolerance) { result }

  old_length * (1 + float_error) - new_length >= F64(tolerance - 4) * tick
}

// Whether two new air moves might be no longer than `room` together. Square roots are slow, so it
// goes by their squares: x + y <= r if r * r - x * x - y * y is at least 2 * x * y.
//
// Multiplying by `abs()` squares a number but keeps its sign. A negative `room` or `spare` means
// that the moves don't fit, and a plain square would let them through.
pub inline fn might_fit(room: F64, one: Vec3, other: Vec3) -> Bool {
  (p, q) = (one.squared(), other.squared())
  spare = room * room.abs() - p - q
  spare * spare.abs() >= 4 * p * q
}

// A room is a length in floats that stands for a number of ticks. `might_fit` is given two rooms
// for two new air moves, so each has 2 ticks to spare for one move's 1.51. That's `is_room_for`,
// which `shorter_moves_fit` depends on.

// The room for an exact number of ticks. It needs those 2, and a little for its own arithmetic, so
// the margin is 3. `ticks_give_room` depends on it.
pub inline fn room_for(ticks: Int) -> F64 {
  F64(ticks) * tick + F64(ticks).abs() * (2 * float_error * tick) + 3 * tick
}

// The room that an old air move leaves, given its length. It needs 2 + 0.51 ticks, so the margin is
// 3. `length_gives_room` depends on it.
pub inline fn room_in(length: F64) -> F64 { length * (1 + 2 * float_error) + 3 * tick }

// The room that's left beyond the tolerance when two old air moves are replaced with one new one.
// It needs 2 + 2 * 0.51 + 1.51 ticks, so the margin is 5. `freeing_gives_room` depends on it.
pub inline fn room_freed(old_length: F64, new_length: F64, tolerance: Ticks) -> F64 {
  used = new_length + F64(tolerance) * tick
  old_length * (1 + 2 * float_error) - used * (1 - 2 * float_error) + 5 * tick
}
