// Which of a tour's legs have changed lately. Some jobs take thousands of rounds, with only a move
// or two in each, and can't afford to make every try in all of them.
//
// A leg is recent if a move made it or turned it round, in this round or the last. Any other is
// calm. A try whose legs are all calm was made in the last round too, and didn't pay.
import cpu/simd512
import ./air
import ./geometry { Ticks }
import ./job { Job }
import ./runs { Opening, Run, width }
import ./shift { max_stretch }
import ./tour { Visit, shift_cuts }

// A leg's age is how many rounds have ended since it changed, up to this.
const calm = 2

pub type Changes {
  ages: List<u8>,

  // These legs are known to have an age of 0, so that long reversals don't keep marking them.
  marked_from: Size = 0,
  marked_until: Size = 0,
}

// Nothing has been tried yet, so every leg is recent.
pub fn Changes.new(seam_count: Size) -> Changes {
  Changes { ages: List.filled(seam_count + 1, u8(1)) }
}

pub fn Changes.end_round(edit self) {
  for edit age in @ages { age = min(age, calm - 1) + 1 }
  @marked_until = 0
}

// Call this when the seams from `begin` up to `end` have been reversed.
pub inline fn Changes.follow_reversal(edit self, begin: Size, end: Size) {
  if not (@marked_from <= begin <= @marked_until) { (@marked_from, @marked_until) = (begin, begin) }
  if end < @marked_until { return }
  @ages[@marked_until..end + 1].fill(0)
  @marked_until = end + 1
}

// The legs that a stretch is shifted past keep their ages. Those inside it count as changed, since
// it may have gone to where this round's sweep has already been.
pub fn Changes.follow_shift(edit self, begin: Size, end: Size, to: Size) {
  @ages[begin..end + 1].fill(0)
  @ages[to] = 0
  (low, middle, high) = shift_cuts(begin, end, to)
  @ages[low..high].rotate_left(middle - low)
  @marked_until = 0
}

// The first recent leg from `from` on, or else one past the last leg.
pub simd fn Changes.next_recent(self, from: Size) -> Size {
  simd512.enable()
  skipped = @ages[from..].find_where(age => age < calm) else return @ages.size
  from + skipped
}

// With more than one recent leg for this many seams, it's as quick to search the whole tour.
const recent_share = 8

// Passes over positions from `from` on at which no stretch pays to be shifted, and returns the
// first at which one might. A calm stretch is only measured against the recent legs.
pub simd fn Changes.next_to_shift(
  self,
  job: Job,
  visits: [Visit],
  from: Size,
  tolerance: Ticks,
) -> Size {
  simd512.enable()

  // The stretches that begin before this are calm, and don't end the tour.
  until = min(@next_recent(from), visits.size) - max_stretch
  if until <= from or @ages.count(age => age < calm) > visits.size / recent_share { return from }

  places = @recent_places(job, visits)
  last_end = if @ages[visits.size] < calm {
    air.torch_before(job, visits, visits.size)
  } else {
    none
  }

  var stretches = Run.empty()
  for begin in from..until by width {
    var hopeful: u16 = 0
    for count in 1..=max_stretch {
      for lane in 0..width {
        at = min(begin + lane, until - 1)
        stretches.set(lane, Opening.of_stretch(job, visits, at, at + count, tolerance))
      }

      for place in places { hopeful |= stretches.hopeful(place) }
      if last_end is some(end) { hopeful |= stretches.hopeful_after(end) }
    }

    if hopeful != 0 { return begin + hopeful.trailing_zeros() }
  }

  until
}

// The recent legs, apart from the one after the last seam.
inline fn Changes.recent_places(self, job: Job, visits: [Visit]) -> List<Opening> {
  var places = List<Opening>(), leg = @next_recent(0)
  while leg < visits.size {
    places.push(Opening.of_leg(job, visits, leg))
    leg = @next_recent(leg + 1)
  }

  places
}
