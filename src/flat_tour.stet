// A tour in flat arrays, which vector code searches and reorders a block at a time.
//
// A leg is an air move, and has the position of the seam that it leads to. One more leg follows the
// last seam. It goes nowhere, and its cube touches every other.
part proofs/flat_tour

import masks
import cpu/simd512
import ./cube { Cube, Grid, everywhere }
import ./geometry { Ticks }
import ./job { Job }
import ./legs { is_for }
import ./rules
import ./tour { Tour, Visit, are_cuts, reversed, reversed_each }

// How many positions are handled at once.
pub const block = 64

// The visits, and each field of the legs' cubes. Their size includes some padding.
type Columns { visits: List<Visit>, x: List<u8>, y: List<u8>, z: List<u8>, side: List<u8> }
  claim @visits.size == @x.size == @y.size == @z.size == @side.size

fn Columns.new(size: Size) -> Columns {
  claim result.visits.size == size

  bytes = List.filled(size, u8(0))
  Columns { visits: List.filled(size, Visit(0)), x: bytes, y: bytes, z: bytes, side: bytes }
}

spec fn Columns.cubes(self) -> List<Cube> {
  opaque

  claim result.size == @visits.size
  claim every at in 0..result.size {
    result[at] == Cube { x: @x[at], y: @y[at], z: @z[at], side: @side[at] }
  }

  range_list(0, @visits.size).map(at => Cube { x: @x[at], y: @y[at], z: @z[at], side: @side[at] })
}

// The positions from `begin` up to `end` hold what the other columns do `offset` further on.
spec fn Columns.matches(self, other: Columns, begin: Int, end: Int, offset: Int) -> Bool {
  0 <= begin
    and end <= @visits.size
    and 0 <= begin + offset
    and end + offset <= other.visits.size
    and every at in begin..end {
      @visits[at] == other.visits[at + offset] and @cubes()[at] == other.cubes()[at + offset]
    }
}

spec fn Columns.only_differs_in(self, other: Columns, begin: Int, end: Int) -> Bool {
  @visits.size == other.visits.size
    and @matches(other, 0, begin, 0)
    and @matches(other, end, @visits.size, 0)
}

// Those positions hold the other columns backward, with each seam flipped. The leg at `at` is the
// one that was at `pivot - at`.
spec fn Columns.mirrors(self, other: Columns, begin: Int, end: Int, pivot: Int) -> Bool {
  0 <= begin
    and end <= @visits.size
    and end <= pivot
    and pivot - begin < other.visits.size
    and every at in begin..end {
      @visits[at] == other.visits[pivot - 1 - at].flipped()
        and @cubes()[at] == other.cubes()[pivot - at]
    }
}

pub type FlatTour {
  pub readonly size: Size,
  pub readonly grid: Grid,
  now: Columns,
  was: Columns,  // Scratch space, with each position a block further on than in `now`
}
  claim @now.visits.size % block == 0 and @size + block < @now.visits.size
  claim @was.visits.size == block + @now.visits.size

// Its cubes are only valid after `fit_cubes`.
pub fn FlatTour.of(job: Job, given: Tour, tolerance: Ticks) -> FlatTour {
  claim never panics
  claim result.visits() == given.visits and tour.is_tour(result.visits())

  size = given.visits.size
  padded = (size + 1).round_up(block) + block
  var now = Columns.new(padded)
  for at, visit in given.visits {
    invariant now.visits.size == padded
      and every done in 0..at { now.visits[done] == given.visits[done] }

    now.visits[at] = visit
  }

  proof tour.holds_tour(given)
  FlatTour { size, grid: Grid.fitting(job, [], tolerance), now, was: Columns.new(block + padded) }
}

pub inline fn FlatTour.visits(self) -> [Visit] { @now.visits[..@size] }

pub spec fn FlatTour.cubes(self) -> List<Cube> { @now.cubes() }

spec fn FlatTour.has_cubes_in(self, job: Job, begin: Int, end: Int) -> Bool {
  0 <= begin
    and end <= @size + 1
    and every leg in begin..end { @grid.is_around_leg(job, @cubes()[leg], @visits(), leg) }
}

// Each leg has its own cube.
pub spec fn FlatTour.has_cubes(self, job: Job) -> Bool {
  claim if result { @cubes()[@size] == everywhere }

  @has_cubes_in(job, 0, @size + 1)
}

// It welds each of the job's seams exactly once.
pub spec fn FlatTour.is_tour_of(self, job: Job) -> Bool {
  @size == job.seams.size and tour.is_tour(@visits())
}

pub spec fn FlatTour.is_ready(self, job: Job, tolerance: Int) -> Bool {
  @is_tour_of(job) and @has_cubes(job) and @grid.tolerance == tolerance
}

pub fn FlatTour.tour(self) -> Tour {
  proved require tour.is_tour(@visits())

  claim never panics
  claim result.visits == @visits()

  Tour.from_visits(copy @visits()) else panic("reversals neither lose nor repeat a seam")
}

// Makes all the cubes afresh, on a grid that suits the tour as it is now.
pub simd fn FlatTour.fit_cubes(edit self, job: Job, tolerance: Ticks) {
  proved require @is_tour_of(job)

  claim @visits() == old @visits()
  claim @is_ready(job, tolerance)
  claim never panics

  @grid = Grid.fitting(job, @visits(), tolerance)
  for leg in 0..@size + 1 {
    invariant @size == old @size and @now.visits == old @now.visits
    invariant @has_cubes_in(job, 0, leg) and @grid.tolerance == tolerance

    @remake_cube(job, leg)
  }
}

inline fn FlatTour.remake_cube(edit self, job: Job, leg: Size) {
  proved require leg <= @size, legs.has_ends(job, @visits(), leg)

  claim identical(self, FlatTour { ..old self, now: @now }) and @now.visits == old @now.visits
  claim every at in 0..@now.visits.size { at == leg or @cubes()[at] == (old @cubes())[at] }
  claim @grid.is_around_leg(job, @cubes()[leg], @visits(), leg)

  made = @grid.cube_before(job, @visits(), leg)
  (@now.x[leg], @now.y[leg], @now.z[leg], @now.side[leg]) = (made.x, made.y, made.z, made.side)
}

pub inline fn FlatTour.cube(self, leg: Size) -> Cube {
  claim result == @cubes()[leg]

  Cube { x: @now.x[leg], y: @now.y[leg], z: @now.z[leg], side: @now.side[leg] }
}

// The first leg from `from` on whose cube touches `probe`. The last leg always does.
pub inline fn FlatTour.next_touching(self, probe: Cube, from: Size) -> Size {
  require from <= @size
  proved require @cubes()[@size] == everywhere

  claim never panics
  claim from <= result <= @size and probe.touches(@cubes()[result])
  claim every leg in from..result { not probe.touches(@cubes()[leg]) }

  end = @now.x.size
  (x, y, z, side) = (@now.x[..], @now.y[..end], @now.z[..end], @now.side[..end])

  // Blocks load faster from a round position.
  var at = from - from % block, wanted = u64.max_value() <<% (from % block)
  while at + block <= end {
    invariant at % block == 0 and from < at + block
    invariant every lane in 0..block { has_bit(wanted, lane) == (at + lane >= from) }
    invariant every leg in from..at { not probe.touches(@cubes()[leg]) }

    touched = masks.bitmask_x64(lane => {
      leg = at + lane
      probe.touches(Cube { x: x[leg], y: y[leg], z: z[leg], side: side[leg] })
    })

    if touched & wanted != 0 { return at + (touched & wanted).trailing_zeros() }
    (at, wanted) = (at + block, u64.max_value())
  }

  panic("the last leg touches every other")
}

// Reverses the stretches that begin at `cuts[0]` and end just before each later cut, in turn.
//
// The cuts divide the longest stretch into pieces, and each piece is only moved once. Three
// reversals turn A B C into C' A' B, where a mark means backward, and four turn A B C D into
// D' B' A C.
pub inline fn FlatTour.reverse_each(edit self, job: Job, cuts: [Size]) {
  require cuts.size >= 2
  proved require are_cuts(cuts, @size), @is_tour_of(job), @has_cubes(job)

  // This and `shift` are the only ways to reorder a flat tour, so no move is ever made that doesn't
  // pay.
  proved require rules.each_pays(job, @grid.tolerance, @visits(), cuts)

  claim @visits() == reversed_each(old @visits(), cuts, cuts.size - 1)
  claim @is_tour_of(job) and @has_cubes(job) and identical(@grid, old @grid)

  proof tour.reversals_keep_tour(@visits(), cuts, cuts.size - 1)
  [begin, end] = cuts else {
    @lay_pieces(job, cuts)
    proof outer_cubes_stay(old self, self, job, cuts)
    return
  }

  proof unfold reversed_each(@visits(), cuts, 1) 2
  @reverse(job, begin, end)
}

pub fn FlatTour.shift(edit self, job: Job, begin: Size, end: Size, to: Size) {
  proved require tour.is_shift(@size, begin, end, to), @is_tour_of(job), @has_cubes(job)
  proved require rules.shift_saving(job, @visits(), begin, end, to) > @grid.tolerance

  claim never panics
  claim @visits() == tour.shifted(old @visits(), begin, end, to)
  claim @is_tour_of(job) and @has_cubes(job) and identical(@grid, old @grid)

  proof tour.three_reversals_shift(@visits(), begin, end, to)
  (low, middle, high) = tour.shift_cuts(begin, end, to)

  // Each of the three reversals keeps every seam.
  proof tour.reversal_keeps_tour(@visits(), low, middle)
  @reverse(job, low, middle)
  proof tour.reversal_keeps_tour(@visits(), middle, high)
  @reverse(job, middle, high)
  proof tour.reversal_keeps_tour(@visits(), low, high)
  @reverse(job, low, high)
}

// One reversal needs no scratch space, apart from what's left in its middle.
simd fn FlatTour.reverse(edit self, job: Job, begin: Size, end: Size) {
  proved require begin < end <= @size, is_for(job, @visits()), @has_cubes(job)

  claim never panics
  claim @visits() == reversed(old @visits(), begin, end)
  claim @has_cubes(job) and identical(@grid, old @grid)

  simd512.enable()
  var low = begin, high = end
  while high - low > 2 * block {
    invariant begin <= low < high and low + high == begin + end

    // Everything outside the middle is already where the reversal leaves it.
    invariant has_ends_swapped(@now, old @now, begin, low, high)

    swap_blocks(edit @now, low, high - block)
    (low, high) = (low + block, high - block)
  }

  spec swapped = self
  @lay_pieces(job, [low, high])
  proof middle_finishes_reversal(old self, swapped, self, job, begin, low, high)
  if low > begin {
    @remake_cube(job, begin)
    @remake_cube(job, end)
  }
}

// Puts each piece between two cuts where all the reversals would leave it.
simd fn FlatTour.lay_pieces(edit self, job: Job, cuts: [Size]) {
  proved require cuts.size >= 2, are_cuts(cuts, @size), is_for(job, @visits())
  proved require @has_cubes_in(job, cuts[0] + 1, cuts[cuts.size - 1])

  spec goal = reversed_each(old @visits(), cuts, cuts.size - 1)
  claim never panics
  claim @visits() == goal and identical(@grid, old @grid)
  claim @has_cubes_in(job, cuts[0], cuts[cuts.size - 1] + 1)
  claim @now.only_differs_in(old @now, cuts[0], cuts[cuts.size - 1] + 1)

  simd512.enable()
  pieces = cuts.size - 1
  (begin, end) = (cuts[0], cuts[pieces])
  save_blocks(edit @was, @now, begin, end + block)
  spec saved = self
  proof tour.reversals_keep_seams(@visits(), cuts, pieces)
  prove every at in 0..@size { begin <= at < end or goal[at] == @now.visits[at] } by {
    if at < begin or at >= end { tour.outside_stays(@visits(), cuts, pieces, at) }
  }

  // Whole blocks are written, and the next piece overwrites whatever was too much.
  var to = begin
  for step in 0..pieces.ceil_div(2) {
    invariant @now.only_differs_in(saved.now, begin, end + block) and to <= end
    invariant is_laid(@grid, job, @now, goal, begin, to)
    invariant to
      == begin + alternate_length(cuts, pieces) - alternate_length(cuts, pieces - 2 * step)

    (low, high) = (cuts[pieces - 2 * step - 1], cuts[pieces - 2 * step])
    spec before = @now
    proof piece_lands(saved.visits(), cuts, pieces, pieces - 2 * step, high - low - 1)
    mirror_blocks(edit @now, to, @was, block + high, high - low)
    @remake_cube(job, to)
    proof piece_is_laid(saved, job, cuts, pieces - 2 * step, before, @now)
    to += high - low
  }

  for step in 0..pieces / 2 {
    invariant @now.only_differs_in(saved.now, begin, end + block) and to <= end
    invariant is_laid(@grid, job, @now, goal, begin, to)
    invariant to
      == begin + alternate_length(cuts, pieces) + alternate_length(cuts, pieces % 2 + 2 * step - 1)

    piece = pieces % 2 + 2 * step
    (low, high) = (cuts[piece], cuts[piece + 1])
    spec before = @now
    proof piece_lands(saved.visits(), cuts, pieces, piece + 1, high - low - 1)
    copy_blocks(edit @now, to, @was, block + low, high - low)
    @remake_cube(job, to)
    proof piece_is_laid(saved, job, cuts, piece + 1, before, @now)
    to += high - low
  }

  proof lengths_add_up(cuts, pieces)
  copy_block(edit @now, end, @was, block + end)
  @remake_cube(job, end)
}

// Copies the positions from `begin` up to `end` to the scratch space, in round blocks.
inline fn save_blocks(edit was: Columns, now: Columns, begin: Size, end: Size) {
  proved require begin < end <= now.visits.size, now.visits.size % block == 0
  proved require was.visits.size == block + now.visits.size

  claim now.matches(was, begin, end, block) and was.visits.size == old was.visits.size

  for at in begin - begin % block..end by block { copy_block(edit was, at + block, now, at) }
}

// Copies `count` positions, and may spoil up to a block more.
inline fn copy_blocks(edit to: Columns, at: Size, from: Columns, source: Size, count: Size) {
  proved require at + count + block <= to.visits.size, source + count + block <= from.visits.size

  claim to.matches(from, at, at + count, source - at)
  claim to.only_differs_in(old to, at, at + count + block)

  each_block(at, count, done => copy_block(edit to, at + done, from, source + done))
}

// The same, but backward from just before `source_end`.
inline fn mirror_blocks(edit to: Columns, at: Size, from: Columns, source_end: Size, count: Size) {
  proved require at + count + block <= to.visits.size,
    count + block <= source_end < from.visits.size

  claim to.mirrors(from, at, at + count, at + source_end)
  claim to.only_differs_in(old to, at, at + count + block)

  each_block(at, count, done => {
    invariant to.mirrors(from, at, at + min(done, count), at + source_end)

    mirror_block(edit to, at + done, from, source_end - block - done)
  })
}

// Covers `count` positions from `to` with blocks, which are quicker to store at round positions.
inline fn each_block(to: Size, count: Size, write: fn(Int)) {
  var done: Size = 0
  while done < count {
    write(done)
    done += block - (to + done) % block
  }
}

inline fn copy_block(edit to: Columns, at: Size, from: Columns, source: Size) {
  claim to.matches(from, at, at + block, source - at) and to.only_differs_in(old to, at, at + block)

  forward(edit to.visits[at..at + block], from.visits[source..source + block])
  forward(edit to.x[at..at + block], from.x[source..source + block])
  forward(edit to.y[at..at + block], from.y[source..source + block])
  forward(edit to.z[at..at + block], from.z[source..source + block])
  forward(edit to.side[at..at + block], from.side[source..source + block])
}

// Copies a block backward, and flips its seams. Each seam is then reached by the leg that left it.
inline fn mirror_block(edit to: Columns, at: Size, from: Columns, source: Size) {
  claim to.mirrors(from, at, at + block, at + source + block)
  claim to.only_differs_in(old to, at, at + block)

  edit visits = to.visits[at..at + block]
  mirrored = from.visits[source..source + block]
  for lane in 0..block { visits[lane] = mirrored[block - 1 - lane].flipped() }
  backward(edit to.x[at..at + block], from.x[source + 1..source + 1 + block])
  backward(edit to.y[at..at + block], from.y[source + 1..source + 1 + block])
  backward(edit to.z[at..at + block], from.z[source + 1..source + 1 + block])
  backward(edit to.side[at..at + block], from.side[source + 1..source + 1 + block])
}

// Leaves each of two blocks with the other's mirror image.
inline fn swap_blocks(edit columns: Columns, low: Size, high: Size) {
  proved require low + block < high, high + block <= columns.visits.size

  spec pivot = low + high + block
  claim columns.visits.size == old columns.visits.size
  claim every at in 0..columns.visits.size {
    is_swapped = low <= at < low + block or high <= at < high + block
    columns.visits[at]
      == if is_swapped {
        (old columns.visits)[pivot - 1 - at].flipped()
      } else {
        (old columns.visits)[at]
      }
  }

  claim every leg in 0..columns.visits.size {
    is_swapped = low < leg <= low + block or high <= leg < high + block
    columns.cubes()[leg] == (old columns.cubes())[if is_swapped { pivot - leg } else { leg }]
  }

  swap_backward(edit columns.visits, low, high, visit => visit.flipped())
  swap_backward(edit columns.x, low + 1, high, byte => byte)
  swap_backward(edit columns.y, low + 1, high, byte => byte)
  swap_backward(edit columns.z, low + 1, high, byte => byte)
  swap_backward(edit columns.side, low + 1, high, byte => byte)
}

inline fn swap_backward<T: Plain>(edit items: [T], low: Size, high: Size, turned: fn(T) -> T) {
  proved require low + block <= high, high + block <= items.size

  claim items.size == old items.size
  claim every at in 0..items.size {
    is_swapped = low <= at < low + block or high <= at < high + block
    identical(
      items[at],
      if is_swapped { turned((old items)[low + high + block - 1 - at]) } else { (old items)[at] },
    )
  }

  items.edit_split(high, (edit left, edit right) => {
    edit a = left[low..low + block]
    edit b = right[..block]
    for lane in 0..block {
      (a[lane], b[block - 1 - lane]) = (turned(b[block - 1 - lane]), turned(a[lane]))
    }
  })
}

inline fn forward<T: Plain>(edit to: [T], from: [T]) {
  proved require to.size == block, from.size == block

  claim to.size == block and every lane in 0..block { identical(to[lane], from[lane]) }

  for lane in 0..block { to[lane] = from[lane] }
}

inline fn backward(edit to: [u8], from: [u8]) {
  proved require to.size == block, from.size == block

  claim to.size == block and every lane in 0..block { to[lane] == from[block - 1 - lane] }

  for lane in 0..block { to[lane] = from[block - 1 - lane] }
}
