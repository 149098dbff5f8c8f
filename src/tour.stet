// A tour is an order for a job's seams, with a direction for each.
//
// In every module, a stretch is the seams from the position `begin` up to `end`, and doesn't
// include the one at `end`. So the air moves into and out of it are those to `begin` and to `end`.
part proofs/tour

import cpu/simd512

// The end of a seam at which the torch starts to weld it. Seam s of the job's list has its first
// point at 2s and its second at 2s + 1. One number makes a stretch quick to reverse.
pub type Visit = distinct u32

pub const max_seams = 1 << 31

pub fn Visit.at_seam(seam: Size, is_flipped: Bool) -> Visit {
  claim result.seam() == seam and result.is_flipped() == is_flipped

  Visit(2 * seam + Int(is_flipped))
}

pub fn Visit.seam(self) -> Size { Int(self) / 2 }

// A flipped seam is welded from its second point.
pub fn Visit.is_flipped(self) -> Bool { Int(self) % 2 == 1 }

pub spec fn is_flip(was: Visit, now: Visit) -> Bool {
  now.seam() == was.seam() and now.is_flipped() != was.is_flipped()
}

pub fn Visit.flipped(self) -> Visit {
  claim is_flip(self, result)

  self ^ 1
}

pub type Tour { pub readonly visits: List<Visit> }
  // Every seam is welded exactly once.
  claim every visit in @visits { visit.seam() < @visits.size }
  claim every seam in 0..@visits.size { times_welded(@visits, seam) == 1 }
  claim @visits.size <= max_seams

// The same rule, for visits that aren't kept in a Tour.
pub spec fn is_tour(visits: [Visit]) -> Bool {
  opaque

  claim if result {
    visits.size <= max_seams and every at in 0..visits.size { visits[at].seam() < visits.size }
  }

  visits.size <= max_seams
    and (every visit in visits { visit.seam() < visits.size })
    and every seam in 0..visits.size { times_welded(visits, seam) == 1 }
}

pub spec fn times_welded(visits: [Visit], seam: Int) -> Int {
  visits.count(visit => visit.seam() == seam)
}

// The seams in the order given, each from its first point to its second.
pub spec fn given_order(seam_count: Int) -> List<Visit> {
  opaque

  claim result.size == max(seam_count, 0)
  claim every at in 0..min(seam_count, max_seams) { Int(result[at]) == 2 * at }

  range_list(0, seam_count).map(seam => Visit(u32.of(2 * seam) else 0))
}

pub fn Tour.as_given(seam_count: Size) -> Tour {
  require seam_count <= max_seams

  claim never panics
  claim result.visits == given_order(seam_count)
  claim result.visits.size == seam_count
  claim every at, visit in result.visits { visit.seam() == at and not visit.is_flipped() }

  var visits = List<Visit>()
  for seam in 0..seam_count { visits.push(Visit.at_seam(seam, false)) }

  Tour { visits }
}

// Returns none unless the visits weld every seam exactly once.
pub fn Tour.from_visits(take visits: List<Visit>) -> Tour? {
  claim (result is not none) == is_tour(visits)
  claim if result is some(tour) { tour.visits == visits }

  if visits.size > max_seams { return none }
  var counts = List.filled(visits.size, 0)
  for visit in visits {
    if visit.seam() >= visits.size { return none }
    counts[visit.seam()] += 1
  }

  if counts.all(count => count == 1) { Tour { visits } } else { none }
}

// Each seam in the stretch moves to the mirror position and is flipped, and the others stay put.
pub spec fn is_reversal(was: [Visit], now: [Visit], begin: Int, end: Int) -> Bool {
  require 0 <= begin < end <= was.size

  now.size == was.size and every at in 0..was.size {
    if begin <= at < end { is_flip(was[begin + end - 1 - at], now[at]) } else { now[at] == was[at] }
  }
}

// The visits with the stretch from `begin` up to `end` reversed.
pub spec fn reversed(visits: [Visit], begin: Int, end: Int) -> List<Visit> {
  opaque

  claim result.size == visits.size
  claim if 0 <= begin < end <= visits.size { is_reversal(visits, result, begin, end) }

  range_list(0, visits.size).map(at => {
    is_inside = 0 <= begin <= at < end <= visits.size
    if is_inside { visits[begin + end - 1 - at].flipped() } else { visits[at] }
  })
}

pub spec fn only_differ_in(was: [Visit], now: [Visit], begin: Int, end: Int) -> Bool {
  now.size == was.size and every at in 0..now.size { begin <= at < end or now[at] == was[at] }
}

// Positions in a tour of this size, in rising order.
pub spec fn are_cuts(cuts: [Size], size: Int) -> Bool {
  every later in 0..cuts.size {
    cuts[later] <= size and every earlier in 0..later { cuts[earlier] < cuts[later] }
  }
}

// The visits after `count` reversals, which all begin at `cuts[0]` and end at the next cuts in
// turn.
pub spec fn reversed_each(visits: [Visit], cuts: [Size], count: Int) -> List<Visit> {
  opaque

  require count < cuts.size

  claim result.size == visits.size

  if count <= 0 { return visits }
  reversed(reversed_each(visits, cuts, count - 1), cuts[0], cuts[count])
}

pub simd fn Tour.reverse(edit self, begin: Size, end: Size) {
  require begin < end <= @visits.size

  claim is_reversal(old @visits, @visits, begin, end)
  claim @visits == reversed(old @visits, begin, end)

  simd512.enable()
  edit stretch = @visits[begin..end]
  half = stretch.size / 2
  if stretch.size % 2 == 1 { stretch[half] = stretch[half].flipped() }
  swap_flipped(edit stretch[..half], edit stretch[half..][stretch.size % 2..])
  prove every seam in 0..@visits.size { times_welded(@visits, seam) == 1 } by {
    welded_after_reversal(old @visits, @visits, begin, end, seam, @visits.size)
  }
}

// Leaves each list with the other's visits, flipped and in the opposite order.
inline fn swap_flipped(edit a: [Visit], edit b: [Visit]) {
  require a.size == b.size

  claim a.size == old a.size and b.size == old b.size
  claim every at in 0..a.size { is_flip((old b)[b.size - 1 - at], a[at]) }
  claim every at in 0..b.size { is_flip((old a)[a.size - 1 - at], b[at]) }

  for at in 0..a.size {
    mirror = b.size - 1 - at
    (a[at], b[mirror]) = (b[mirror].flipped(), a[at].flipped())
  }
}

// The visits with the stretch from `begin` up to `end` taken out, and put back before the seam that
// was at `to`, or after the last. From `begin` to `end`, that's where it already is.
pub spec fn shifted(visits: [Visit], begin: Int, end: Int, to: Int) -> List<Visit> {
  opaque

  claim result.size == visits.size

  if 0 <= to < begin < end <= visits.size {
    visits[..to] + visits[begin..end] + visits[to..begin] + visits[end..]
  } else if 0 <= begin < end < to <= visits.size {
    visits[..begin] + visits[end..to] + visits[begin..end] + visits[to..]
  } else {
    visits
  }
}

pub spec fn is_shift(size: Int, begin: Int, end: Int, to: Int) -> Bool {
  0 <= to < begin < end <= size or 0 <= begin < end < to <= size
}

// A shift trades two neighboring stretches, which lie between these three positions. Reversing each
// and then both together does that, and flips each of their seams twice.
pub fn shift_cuts(begin: Size, end: Size, to: Size) -> (Size, Size, Size) {
  if to < begin { (to, begin, end) } else { (begin, end, to) }
}

pub fn Tour.shift(edit self, begin: Size, end: Size, to: Size) {
  proved require is_shift(@visits.size, begin, end, to)

  claim never panics
  claim @visits == shifted(old @visits, begin, end, to)

  // These three reversals add up to the shift.
  proof three_reversals_shift(@visits, begin, end, to)
  (low, middle, high) = shift_cuts(begin, end, to)
  @reverse(low, middle)
  @reverse(middle, high)
  @reverse(low, high)
}

// What an improver returns: the tour that it began with, its own, and how many moves led there.
pub data Improved { first: Tour, tour: Tour, moves: Int }
