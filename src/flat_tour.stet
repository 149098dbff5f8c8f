// A tour in flat arrays, which vector code searches and rearranges a block at a time.
//
// A leg is an air move, and has the position of the seam that it leads to. One more leg follows the
// last seam. It goes nowhere, and its cube touches every other.
import masks
import cpu/simd512
import ./cube { Cube, Grid }
import ./geometry { Ticks }
import ./job { Job }
import ./tour { Tour, Visit }

// How many positions are handled at once.
pub const block = 64

// The visits, and each field of the legs' cubes. All have one size, which includes some padding.
type Columns { visits: List<Visit>, x: List<u8>, y: List<u8>, z: List<u8>, side: List<u8> }

fn Columns.new(size: Size) -> Columns {
  bytes = List.filled(size, u8(0))
  Columns { visits: List.filled(size, Visit(0)), x: bytes, y: bytes, z: bytes, side: bytes }
}

pub type FlatTour {
  pub readonly size: Size,
  pub readonly grid: Grid,
  now: Columns,
  was: Columns,  // Scratch space, with each position a block further on than in `now`
}

// Its cubes are only valid after `fit_cubes`.
pub fn FlatTour.as_given(job: Job, tolerance: Ticks) -> FlatTour {
  size = job.seams.size
  padded = (size + 1).round_up(block) + block
  var now = Columns.new(padded)
  for seam in 0..size { now.visits[seam] = Visit.at_seam(seam, false) }
  FlatTour { size, grid: Grid.fitting(job, [], tolerance), now, was: Columns.new(block + padded) }
}

pub inline fn FlatTour.visits(self) -> [Visit] { @now.visits[..@size] }

pub fn FlatTour.tour(self) -> Tour {
  Tour.from_visits(copy @visits()) else panic("reversals neither lose nor repeat a seam")
}

// Makes all the cubes afresh, on a grid that suits the tour as it is now.
pub simd fn FlatTour.fit_cubes(edit self, job: Job, tolerance: Ticks) {
  @grid = Grid.fitting(job, @visits(), tolerance)
  for leg in 0..=@size { @remake_cube(job, leg) }
}

inline fn FlatTour.remake_cube(edit self, job: Job, leg: Size) {
  made = @grid.cube_before(job, @visits(), leg)
  (@now.x[leg], @now.y[leg], @now.z[leg], @now.side[leg]) = (made.x, made.y, made.z, made.side)
}

pub inline fn FlatTour.cube(self, leg: Size) -> Cube {
  Cube { x: @now.x[leg], y: @now.y[leg], z: @now.z[leg], side: @now.side[leg] }
}

// The first leg from `from` on whose cube touches `probe`. The last leg always does.
pub inline fn FlatTour.next_touching(self, probe: Cube, from: Size) -> Size {
  require from <= @size

  end = @now.x.size
  (x, y, z, side) = (@now.x[..], @now.y[..end], @now.z[..end], @now.side[..end])

  // Blocks load faster from a round position.
  var at = from - from % block, wanted = u64.max_value() <<% (from % block)
  while at + block <= end {
    touched = masks.bitmask_x64(lane => {
      leg = at + lane
      probe.touches(Cube { x: x[leg], y: y[leg], z: z[leg], side: side[leg] })
    })

    if touched & wanted != 0 { return at + (touched & wanted).trailing_zeros() }
    (at, wanted) = (at + block, u64.max_value())
  }

  panic("the last leg touches every other")
}

// Reverses the stretches that begin at `cuts[0]` and end just before each later cut, in turn.
//
// The cuts divide the longest stretch into pieces, and each piece is only moved once. Three
// reversals turn A B C into C' A' B, where a mark means backward, and four turn A B C D into
// D' B' A C.
pub inline fn FlatTour.reverse_each(edit self, job: Job, cuts: [Size]) {
  require cuts.size >= 2

  [begin, end] = cuts else return @rearrange(job, cuts)
  @reverse(job, begin, end)
}

// One reversal needs no scratch space, apart from what's left in its middle.
simd fn FlatTour.reverse(edit self, job: Job, begin: Size, end: Size) {
  simd512.enable()
  var low = begin, high = end
  while high - low > 2 * block {
    swap_blocks(edit @now, low, high - block)
    (low, high) = (low + block, high - block)
  }

  @rearrange(job, [low, high])
  if low > begin {
    @remake_cube(job, begin)
    @remake_cube(job, end)
  }
}

simd fn FlatTour.rearrange(edit self, job: Job, cuts: [Size]) {
  simd512.enable()
  pieces = cuts.size - 1
  (begin, end) = (cuts[0], cuts[pieces])
  for at in begin - begin % block..end + block by block {
    copy_block(edit @was, at + block, @now, at)
  }

  // Whole blocks are written, and the next piece overwrites whatever was too much.
  var to = begin
  for step in 0..pieces.ceil_div(2) {
    (low, high) = (cuts[pieces - 2 * step - 1], cuts[pieces - 2 * step])
    each_block(to, high - low, done => mirror_block(edit @now, to + done, @was, high - done))
    @remake_cube(job, to)
    to += high - low
  }

  for piece in pieces % 2..pieces by 2 {
    (low, high) = (cuts[piece], cuts[piece + 1])
    each_block(to, high - low, done => copy_block(edit @now, to + done, @was, block + low + done))

    @remake_cube(job, to)
    to += high - low
  }

  copy_block(edit @now, end, @was, block + end)
  @remake_cube(job, end)
}

// Covers `count` positions from `to` with blocks, which are quicker to store at round positions.
inline fn each_block(to: Size, count: Size, write: fn(Size)) {
  var done: Size = 0
  while done < count {
    write(done)
    done += block - (to + done) % block
  }
}

inline fn copy_block(edit to: Columns, at: Size, from: Columns, source: Size) {
  forward(edit to.visits[at..at + block], from.visits[source..source + block])
  forward(edit to.x[at..at + block], from.x[source..source + block])
  forward(edit to.y[at..at + block], from.y[source..source + block])
  forward(edit to.z[at..at + block], from.z[source..source + block])
  forward(edit to.side[at..at + block], from.side[source..source + block])
}

// Copies a block backward, and flips its seams. Each seam is then reached by the leg that left it.
inline fn mirror_block(edit to: Columns, at: Size, from: Columns, source: Size) {
  edit visits = to.visits[at..at + block]
  mirrored = from.visits[source..source + block]
  for lane in 0..block { visits[lane] = mirrored[block - 1 - lane].flipped() }
  backward(edit to.x[at..at + block], from.x[source + 1..source + 1 + block])
  backward(edit to.y[at..at + block], from.y[source + 1..source + 1 + block])
  backward(edit to.z[at..at + block], from.z[source + 1..source + 1 + block])
  backward(edit to.side[at..at + block], from.side[source + 1..source + 1 + block])
}

// Leaves each of two blocks with the other's mirror image.
inline fn swap_blocks(edit columns: Columns, low: Size, high: Size) {
  swap_backward(edit columns.visits, low, high, visit => visit.flipped())
  swap_backward(edit columns.x, low + 1, high, byte => byte)
  swap_backward(edit columns.y, low + 1, high, byte => byte)
  swap_backward(edit columns.z, low + 1, high, byte => byte)
  swap_backward(edit columns.side, low + 1, high, byte => byte)
}

inline fn swap_backward<T: Plain>(edit items: [T], low: Size, high: Size, turned: fn(T) -> T) {
  items.edit_split(high, (edit left, edit right) => {
    edit a = left[low..low + block]
    edit b = right[..block]
    for lane in 0..block {
      (a[lane], b[block - 1 - lane]) = (turned(b[block - 1 - lane]), turned(a[lane]))
    }
  })
}

inline fn forward<T: Plain>(edit to: [T], from: [T]) {
  for lane in 0..block { to[lane] = from[lane] }
}

inline fn backward(edit to: [u8], from: [u8]) {
  for lane in 0..block { to[lane] = from[block - 1 - lane] }
}
