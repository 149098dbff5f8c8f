// A quick way to tell that two air moves are too far apart to be worth exchanging.
//
// A reversal replaces the air moves a-b and c-d with a-c and b-d. By the triangle inequality, the
// new ones add up to at least twice the gap between the old ones' midpoints. So it can only pay if
// the balls that have the old moves as their diameters touch, and then so do cubes around them.
//
// Cubes may touch when there's nothing to save, which only costs time. They must always touch if
// the exchange saves more than the tolerance, which `touch_if_exchange_pays` proves.
part proofs/cube

import masks
import cpu/simd512
import ./air
import ./geometry {
  Position, Ticks, Vec3, distance, float_error, gap, high_corner, low_corner, tick,
}
import ./job { Job }
import ./legs { gain, nowhere, point, source, target }
import ./rules
import ./tour { Visit, reversed }

// A cube's low corner and side, in a grid's cells. The corner is kept modulo 256, so cubes that are
// far apart sometimes seem to touch, but the cells can be as fine as the job needs.
pub data Cube { x: u8, y: u8, z: u8, side: u8 }

// This one touches every cube. It stands for the air move that the tour's last seam doesn't have.
pub const everywhere = Cube { x: 0, y: 0, z: 0, side: 255 }

// On each axis, two cubes overlap if one ends no more than both their sides past the other's start.
pub inline fn Cube.touches(self, other: Cube) -> Bool {
  (x, y, z) = (@x +% @side, @y +% @side, @z +% @side)
  max(x -% other.x, max(y -% other.y, z -% other.z)) <= @side.saturating_add(other.side)
}

// Returns the position of the first of `others` that this cube touches.
pub simd fn Cube.first_touched(self, others: [Cube]) -> Size? {
  claim if result is some(first) { first < others.size and @touches(others[first]) }
  claim every at in 0..(result else others.size) { not @touches(others[at]) }

  simd512.enable()
  if others.size < 64 { return others.find_where(other => @touches(other)) }
  for step in 0..others.size by 64 {
    // The last block may overlap the one before it.
    at = min(step, others.size - 64)
    block = others[at..at + 64]
    touched = masks.bitmask_x64(lane => @touches(block[lane]))
    if touched != 0 { return at + touched.trailing_zeros() }
  }

  none
}

// Only the cubes of one grid can be compared.
pub type Grid { cells_per_unit: F64, half_tolerance: F64, pub readonly tolerance: ProofOnly<Ticks> }
  claim 1e-13 <= @cells_per_unit <= 1.1e9
  claim is_half_of(@half_tolerance, @tolerance)

fn Grid.new(cell: F64, tolerance: Ticks) -> Grid {
  require tick <= cell <= 1e12

  claim result.tolerance == tolerance

  Grid {
    cells_per_unit: 1 / cell,
    half_tolerance: F64(tolerance) * tick / 2,
    tolerance: proof_only(tolerance),
  }
}

// Whether this is the cube of the air move between two ends, in either direction.
pub spec fn Grid.is_around(self, job: Job, cube: Cube, from: Int, to: Int) -> Bool {
  opaque

  if from == nowhere or to == nowhere { return cube == everywhere }
  @is_cube_of(cube, point(job, from), point(job, to))
}

pub spec fn Grid.is_around_leg(self, job: Job, cube: Cube, visits: [Visit], leg: Int) -> Bool {
  @is_around(job, cube, source(visits, leg), target(visits, leg))
}

pub spec fn Grid.are_around(self, job: Job, cubes: [Cube], visits: [Visit]) -> Bool {
  cubes.size > visits.size
    and every leg in 0..=visits.size { @is_around_leg(job, cubes[leg], visits, leg) }
}

pub fn Grid.cube(self, from: Position, to: Position) -> Cube {
  claim never panics

  proof geometry.distance_is_near_gap(from, to)
  @cube_at((from + to) * 0.5, gap(from, to))
}

// A cube that touches those of all the air moves that a stretch might pay to be shifted into.
// Putting it in one is like exchanging that with a move from `head` to `tail`, if this counts as
// being as long as the ticks that are `freed` by taking the stretch out.
pub fn Grid.cube_for_shift(self, head: Position, tail: Position, freed: Int) -> Cube {
  claim never panics

  if freed > longest_for_cube { return everywhere }
  @cube_at((head + tail) * 0.5, F64(max(freed, 0)) * tick)
}

// Two air moves may add up to more than `cube_at` takes, though one never does.
const longest_for_cube = 3_800_000_000 * geometry.ticks_per_unit

inline fn Grid.cube_at(self, middle: Vec3, length: F64) -> Cube {
  proved require middle.x.abs() <= 1.1e9, middle.y.abs() <= 1.1e9, middle.z.abs() <= 1.1e9
  proved require 0.0 <= length <= 3.9e9

  claim never panics

  proof side_is_wide_enough(middle, length, @half_tolerance)
  side = padded_side(middle, length, @half_tolerance)
  corner = (middle - Vec3 { x: side, y: side, z: side } * 0.5) * @cells_per_unit
  Cube {
    x: cell_of(corner.x),
    y: cell_of(corner.y),
    z: cell_of(corner.z),
    side: cells_across(side * @cells_per_unit),
  }
}

// The side of the cube around an air move, in the job's units.
inline fn padded_side(middle: Vec3, length: F64, half_tolerance: F64) -> F64 {
  slack = float_error * (middle.x.abs() + middle.y.abs() + middle.z.abs() + length)

  // Each of the two cubes gives up half of the tolerance, and allows for rounding two air moves.
  needed = length - half_tolerance + 2 * tick
  if needed > 0.0 { needed + slack } else { slack }
}

// A side of 255 cells touches everything, so it stands for any longer one too.
inline fn cells_across(side: F64) -> u8 { u8(side.to_int_clamped(0, 254) + 1) }

inline fn cell_of(coordinate: F64) -> u8 {
  proved require coordinate.abs() <= 4e18

  claim never panics

  u8.wrap(coordinate.floor().to_int() else panic("a cell is at least a tick wide"))
}

// The cube of the air move to the seam at `at`, which may be just past the tour's end.
pub inline fn Grid.cube_before(self, job: Job, visits: [Visit], at: Size) -> Cube {
  proved require at <= visits.size, legs.has_ends(job, visits, at)

  claim never panics
  claim @is_around_leg(job, result, visits, at)

  if at == visits.size { return everywhere }
  @cube(air.torch_before(job, visits, at), air.entry(job, visits[at]))
}

// A cube for the air move to each seam, and a last one that's `everywhere`.
pub fn Grid.cubes(self, job: Job, visits: [Visit]) -> List<Cube> {
  proved require legs.is_for(job, visits)

  claim result.size == visits.size + 1 and @are_around(job, result, visits)

  List.filled_by(visits.size + 1, at => @cube_before(job, visits, at))
}

// Reverses the stretch's cubes, after its seams have been reversed in `visits`.
pub simd fn Grid.follow_reversal(
  self,
  edit cubes: [Cube],
  job: Job,
  visits: [Visit],
  begin: Size,
  end: Size,
) {
  proved require begin < end <= visits.size, cubes.size == visits.size + 1, legs.is_for(job, visits)

  claim never panics
  claim cubes.size == old cubes.size
  claim @is_around_leg(job, cubes[begin], visits, begin)
  claim @is_around_leg(job, cubes[end], visits, end)
  claim every leg in 0..cubes.size {
    if begin < leg < end {
      cubes[leg] == (old cubes)[begin + end - leg]
    } else {
      leg == begin or leg == end or cubes[leg] == (old cubes)[leg]
    }
  }

  simd512.enable()
  cubes[begin] = @cube_before(job, visits, begin)
  cubes[end] = @cube_before(job, visits, end)

  // The air moves inside the stretch are only traveled backward. `reverse` isn't vectorized for
  // records, but this is.
  edit inside = cubes[begin + 1..end]
  half = inside.size / 2
  swap_backward(edit inside[..half], edit inside[half..][inside.size % 2..])
}

inline fn swap_backward(edit a: [Cube], edit b: [Cube]) {
  require a.size == b.size

  claim a.size == old a.size and b.size == old b.size
  claim every at in 0..a.size { a[at] == (old b)[b.size - 1 - at] }
  claim every at in 0..b.size { b[at] == (old a)[a.size - 1 - at] }

  for at in 0..a.size { swap(edit a[at], edit b[b.size - 1 - at]) }
}

const sample_size = 64
const few_touches = 4

// This many take the widest cell down to a tick.
const max_halvings = 53

// Chooses a size of cell that keeps this tour's cubes apart, which only affects speed. It goes by a
// sample of the air moves, so that an outlier counts for nothing. 250 cells across the sample are
// usually best, but a job that's in clusters needs finer ones.
pub fn Grid.fitting(job: Job, visits: [Visit], tolerance: Ticks) -> Grid {
  proved require legs.is_for(job, visits) or visits.size == 0, visits.size <= tour.max_seams

  claim never panics
  claim result.tolerance == tolerance

  // An odd stride doesn't keep in step with a tour whose long and short moves alternate.
  stride = max(visits.size / sample_size, 16) | 1
  var sample = List<(Position, Position)>()
  for at in stride / 2..visits.size by stride {
    invariant sample.size <= at and sample.size <= visits.size

    prove 0 < at < visits.size and visits[at - 1].seam() < job.seams.size
    sample.push((air.torch_before(job, visits, at), air.entry(job, visits[at])))
  }

  lengths = sample.map(((from, to)) => gap(from, to)).sorted_by(length => length)
  median = lengths.get(lengths.size / 2) else 0
  var cell = max(extent(sample) / 250, tick)
  var best = Grid.new(cell, tolerance), fewest = best.touching_pairs(sample)
  for _ in 0..max_halvings {
    invariant tick <= cell <= 1e12

    if fewest <= few_touches or cell < median or cell < 2 * tick { break }
    prove cell >= 2 * tick
    cell /= 2
    finer = Grid.new(cell, tolerance)
    pairs = finer.touching_pairs(sample)
    if pairs < fewest - fewest / 4 { (best, fewest) = (finer, pairs) }
  }

  best
}

// The longest side of the air moves' bounding box.
fn extent(moves: [(Position, Position)]) -> F64 {
  claim 0.0 <= result <= 2.1e9

  (corner, _) = moves.first() else return 0
  var low: Vec3 = corner, high: Vec3 = corner
  for (from, to) in moves {
    invariant -1e9 <= low.x <= high.x <= 1e9
    invariant -1e9 <= low.y <= high.y <= 1e9
    invariant -1e9 <= low.z <= high.z <= 1e9

    low = low_corner(low, low_corner(from, to))
    high = high_corner(high, high_corner(from, to))
  }

  size = high - low
  max(size.x, max(size.y, size.z))
}

fn Grid.touching_pairs(self, moves: [(Position, Position)]) -> Int {
  cubes = moves.map(((from, to)) => @cube(from, to))
  var pairs = 0
  for at, cube in cubes {
    invariant 0 <= pairs <= at * tour.max_seams or cubes.size > tour.max_seams

    pairs += cubes[..at].count(other => cube.touches(other))
  }

  pairs
}
