// Rules out hopeless reversals, many at a time, on a rough copy of the tour in flat arrays of F32s.
//
// It may let a useless try through, which only costs time. It must never rule out one that saves
// more than the tolerance.
import ./geometry { Ticks, Vec3, high_corner, low_corner, ticks_per_unit }
import ./job { Job }
import ./rough { Columns, Rough, higher, lanes, lower, squared_distance }

// The rough copy is scaled so that no distance is over 1. F32s then misjudge a saving by less than
// 3e-6, and the screen lets through whatever comes this close to the tolerance.
const margin = 1e-5

// A tiny job isn't magnified more than this allows, so the margin covers rounding to ticks too.
const min_scale = 0.01

// Whether sqrt(a) + sqrt(b) <= budget. Squaring both sides twice saves the slow square roots.
inline fn roots_fit(a: F32, b: F32, budget: F32) -> Bool {
  room = budget * budget.abs() - a - b
  room * room.abs() >= 4 * a * b
}

// A block is `lanes` seams in a row, and its box holds the air moves out of them. In a good tour
// those are close together, so one test of the box can rule out every stretch that ends there.
// A box that's out of date has an infinite `longest_leg`, and so rules out nothing.
type Boxes { lows: Columns, highs: Columns, longest_leg: List<F32> }

fn Boxes.out_of_date(count: Size) -> Boxes {
  corners = Columns.new(List.filled(count, Rough { x: 0, y: 0, z: 0 }))
  Boxes { lows: corners, highs: corners, longest_leg: List.filled(count + lanes, F32.infinity()) }
}

// Each array is in the order of the tour.
pub type Screen {
  size: Size,
  start: Rough,
  entries: Columns,  // Where the torch starts to weld each seam
  exits: Columns,    // Where it stops
  legs: List<F32>,   // The length of the air move to each seam
  boxes: Boxes,
  threshold: F32,  // A try that seems to save less than this is ruled out.
}

// Begins with the tour as given.
pub fn Screen.new(job: Job, tolerance: Ticks) -> Screen {
  var low: Vec3 = job.start, high: Vec3 = job.start
  for seam in job.seams {
    low = low_corner(low, low_corner(seam.ends[0], seam.ends[1]))
    high = high_corner(high, high_corner(seam.ends[0], seam.ends[1]))
  }

  scale = max((high - low).length(), min_scale)
  var screen = Screen {
    size: job.seams.size,
    start: Rough.near((job.start - low) / scale),
    entries: Columns.new(job.seams.map(seam => Rough.near((seam.ends[0] - low) / scale))),
    exits: Columns.new(job.seams.map(seam => Rough.near((seam.ends[1] - low) / scale))),
    legs: List.filled(job.seams.size + lanes, F32(0)),
    boxes: Boxes.out_of_date(job.seams.size.ceil_div(lanes)),
    threshold: F32(F64(tolerance) / F64(ticks_per_unit) / scale - margin),
  }

  for at in 0..screen.size { screen.measure_leg(at) }
  screen
}

inline fn Screen.torch_before(self, at: Size) -> Rough {
  if at == 0 { @start } else { @exits.get(at - 1) }
}

fn Screen.measure_leg(edit self, at: Size) {
  @legs[at] = squared_distance(@torch_before(at), @entries.get(at)).sqrt()
}

// Of the stretches that begin at `first` and end at `from` or later, returns where the shortest
// one ends that might be worth reversing. The one that ends the tour has no air move out of it, so
// it's never ruled out.
pub simd fn Screen.next_hopeful(self, first: Size, from: Size) -> Size {
  require first <= from < @size

  opening = Opening {
    before: @torch_before(first),
    head: @entries.get(first),
    budget: @legs[first] - @threshold,
  }

  end = @size - 1
  for block in from / lanes..end.ceil_div(lanes) by lanes {
    var blocks = @hopeful_blocks(opening, block)
    while blocks != 0 {
      at = max((block + blocks.trailing_zeros()) * lanes, from)
      if at >= end { return end }

      // A lane past the end only sees padding.
      stretches = @hopeful_stretches(opening, at)
      if stretches != 0 { return min(at + stretches.trailing_zeros(), end) }
      blocks &= blocks - 1
    }
  }

  end
}

// What the stretches that begin at one position share. A reversal's two new air moves have to fit
// in `budget` plus the old air move out of the stretch.
data Opening { before: Rough, head: Rough, budget: F32 }

// Returns a bit for each of `lanes` stretches, the first of which ends at `at`.
inline fn Screen.hopeful_stretches(self, opening: Opening, at: Size) -> u32 {
  tails = @exits.window(at)
  afters = @entries.window(at + 1)
  legs_out = @legs[at + 1..at + 1 + lanes]
  var hopeful: u32 = 0
  for lane in 0..lanes {
    going_in = squared_distance(opening.before, tails.get(lane))
    going_out = squared_distance(opening.head, afters.get(lane))
    fits = roots_fit(going_in, going_out, opening.budget + legs_out[lane])
    hopeful |= if fits { u32(1) << lane } else { 0 }
  }

  hopeful
}

// The same for `lanes` blocks, each judged by its longest leg and the nearest points of its box.
inline fn Screen.hopeful_blocks(self, opening: Opening, block: Size) -> u32 {
  lows = @boxes.lows.window(block)
  highs = @boxes.highs.window(block)
  legs_out = @boxes.longest_leg[block..block + lanes]
  var hopeful: u32 = 0
  for lane in 0..lanes {
    (low, high) = (lows.get(lane), highs.get(lane))
    going_in = squared_distance(opening.before, higher(low, lower(high, opening.before)))
    going_out = squared_distance(opening.head, higher(low, lower(high, opening.head)))
    fits = roots_fit(going_in, going_out, opening.budget + legs_out[lane])
    hopeful |= if fits { u32(1) << lane } else { 0 }
  }

  hopeful
}

// Brings the boxes from position `from` on up to date. This only affects the screen's speed.
pub simd fn Screen.refresh_boxes(edit self, from: Size) {
  for block in from / lanes..(@size - 1).ceil_div(lanes) {
    if @boxes.longest_leg[block].is_finite() { continue }
    begin = block * lanes
    var low = @exits.get(begin), high = low, longest_leg = F32(0)
    for at in begin..min(begin + lanes, @size - 1) {
      (tail, after) = (@exits.get(at), @entries.get(at + 1))
      low = lower(low, lower(tail, after))
      high = higher(high, higher(tail, after))
      longest_leg = max(longest_leg, @legs[at + 1])
    }

    @boxes.lows.set(block, low)
    @boxes.highs.set(block, high)
    @boxes.longest_leg[block] = longest_leg
  }
}

// Reverses the stretch from `first` to `last`. Its entries become its exits, which flips its seams.
pub simd fn Screen.reverse(edit self, first: Size, last: Size) {
  require first <= last < @size

  end = last + 1
  rough.swap_stretches(edit @entries, edit @exits, first, end)
  @legs[first + 1..end].reverse()
  @measure_leg(first)
  if end < @size { @measure_leg(end) }

  // The air move into the stretch belongs to the seam before it.
  @boxes.longest_leg[max(first - 1, 0) / lanes..last / lanes + 1].fill(F32.infinity())
}
