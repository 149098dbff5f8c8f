// Which of a tour's legs have changed lately. Some jobs take thousands of rounds, with only a move
// or two in each, and can't afford to make every try in all of them.
//
// A leg is recent if a move made it or turned it round, in this round or the last. Any other is
// calm. A try whose legs are all calm was made in the last round too, and didn't pay.
part proofs/changes

import cpu/simd512
import ./job { Job }
import ./legs { source, target }
import ./rules { pays, shift_saving }
import ./shift { max_stretch }
import ./tour { Visit, shift_cuts, shifted }

// A leg's age is how many rounds have ended since it changed, up to this.
const calm = 2

pub type Changes {
  ages: List<u8>,

  // These legs are known to have an age of 0, so that long reversals don't keep marking them.
  marked_from: Size = 0,
  marked_until: Size = 0,
}
  claim @marked_until <= @ages.size and every leg in @marked_from..@marked_until { @ages[leg] == 0 }

// Nothing has been tried yet, so every leg is recent.
pub fn Changes.new(seam_count: Size) -> Changes {
  claim result.is_new() and result.legs() == seam_count + 1

  Changes { ages: List.filled(seam_count + 1, u8(1)) }
}

pub fn Changes.end_round(edit self) {
  claim never panics
  claim @is_round_after(old self)

  for edit age in @ages { age = min(age, calm - 1) + 1 }
  @marked_until = 0
}

// Call this when the seams from `begin` up to `end` have been reversed.
pub inline fn Changes.follow_reversal(edit self, begin: Size, end: Size) {
  proved require begin < end < @legs()

  claim never panics
  claim @follows_reversal(old self, begin, end)

  if not (@marked_from <= begin <= @marked_until) { (@marked_from, @marked_until) = (begin, begin) }
  if end < @marked_until { return }
  @ages[@marked_until..end + 1].fill(0)
  @marked_until = end + 1
}

// The legs that a stretch is shifted past keep their ages. Those inside it count as changed, since
// it may have gone to where this round's sweep has already been.
pub fn Changes.follow_shift(edit self, begin: Size, end: Size, to: Size) {
  proved require tour.is_shift(@legs() - 1, begin, end, to)

  claim never panics
  claim @follows_shift(old self, begin, end, to)

  @ages[begin..end + 1].fill(0)
  @ages[to] = 0
  (low, middle, high) = shift_cuts(begin, end, to)
  @ages[low..high].rotate_left(middle - low)
  @marked_until = 0
}

// The first recent leg from `from` on, or else one past the last leg.
pub simd fn Changes.next_recent(self, from: Size) -> Size {
  proved require from <= @legs()

  claim never panics
  claim from <= result <= @legs() and @are_calm(from, result)

  simd512.enable()
  skipped = @ages[from..].find_where(age => age < calm) else return @ages.size
  from + skipped
}

pub inline fn Changes.is_recent(self, leg: Size) -> Bool { @ages[leg] < calm }

pub inline fn Changes.recent_count(self) -> Int { @ages.count(age => age < calm) }
