// Which of a tour's legs have changed lately. Some jobs take thousands of rounds, with only a move
// or two in each, and can't afford to make every try in all of them.
//
// A leg is recent if a move made it or turned it round, in this round or the last. Any other is
// calm. A try whose legs are all calm was made in the last round too, and didn't pay.
part proofs/changes

import cpu/simd512
import ./air
import ./geometry { Ticks }
import ./job { Job }
import ./legs { is_for, point, source, target }
import ./rules { pays, shift_saving }
import ./runs { Opening, Run, width }
import ./shift { max_stretch }
import ./tour { Visit, shift_cuts, shifted }

// A leg's age is how many rounds have ended since it changed, up to this.
const calm = 2

pub type Changes {
  ages: List<u8>,

  // These legs are known to have an age of 0, so that long reversals don't keep marking them.
  marked_from: Size = 0,
  marked_until: Size = 0,
}
  claim @marked_until <= @ages.size and every leg in @marked_from..@marked_until { @ages[leg] == 0 }

// Nothing has been tried yet, so every leg is recent.
pub fn Changes.new(seam_count: Size) -> Changes {
  claim result.is_new() and result.legs() == seam_count + 1

  Changes { ages: List.filled(seam_count + 1, u8(1)) }
}

pub fn Changes.end_round(edit self) {
  claim never panics
  claim @is_round_after(old self)

  for edit age in @ages { age = min(age, calm - 1) + 1 }
  @marked_until = 0
}

// Call this when the seams from `begin` up to `end` have been reversed.
pub inline fn Changes.follow_reversal(edit self, begin: Size, end: Size) {
  proved require begin < end < @legs()

  claim never panics
  claim @follows_reversal(old self, begin, end)

  if not (@marked_from <= begin <= @marked_until) { (@marked_from, @marked_until) = (begin, begin) }
  if end < @marked_until { return }
  @ages[@marked_until..end + 1].fill(0)
  @marked_until = end + 1
}

// The legs that a stretch is shifted past keep their ages. Those inside it count as changed, since
// it may have gone to where this round's sweep has already been.
pub fn Changes.follow_shift(edit self, begin: Size, end: Size, to: Size) {
  proved require tour.is_shift(@legs() - 1, begin, end, to)

  claim never panics
  claim @follows_shift(old self, begin, end, to)

  @ages[begin..end + 1].fill(0)
  @ages[to] = 0
  (low, middle, high) = shift_cuts(begin, end, to)
  @ages[low..high].rotate_left(middle - low)
  @marked_until = 0
}

// The first recent leg from `from` on, or else one past the last leg.
pub simd fn Changes.next_recent(self, from: Size) -> Size {
  proved require from <= @legs()

  claim never panics
  claim from <= result <= @legs() and @are_calm(from, result)

  simd512.enable()
  skipped = @ages[from..].find_where(age => age < calm) else return @ages.size
  from + skipped
}

// With more than one recent leg for this many seams, it's as quick to search the whole tour.
const recent_share = 8

// Passes over positions from `from` on at which no stretch pays to be shifted, and returns the
// first at which one might. A calm stretch is only measured against the recent legs.
pub simd fn Changes.next_to_shift(
  self,
  job: Job,
  visits: [Visit],
  from: Size,
  tolerance: Ticks,
) -> Size {
  proved require from <= visits.size, is_for(job, visits), job.is_rearranged()
  proved require @are_ready_to_shift(job, tolerance, visits, from)

  claim never panics
  claim from <= result and all_stay_put(job, tolerance, visits, from, result)

  simd512.enable()

  // The stretches that begin before this are calm, and don't end the tour.
  until = min(@next_recent(from), visits.size) - max_stretch
  if until <= from or @ages.count(age => age < calm) > visits.size / recent_share { return from }

  places = @recent_places(job, visits)
  var stretches = Run.empty()
  for begin in from..until by width {
    invariant all_stay_put(job, tolerance, visits, from, min(begin, until))

    var hopeful: u16 = 0
    for count in 1..max_stretch + 1 {
      invariant every lane in 0..min(width, until - begin) {
        has_bit(hopeful, lane)
          or stay_put(job, tolerance, visits, begin + lane, begin + lane + count)
      }

      // Any lanes that are left over repeat the last stretch.
      for lane in 0..width {
        invariant every done in 0..min(lane, until - begin) {
          stretches.get(done).is_stretch(job, visits, begin + done, begin + done + count, tolerance)
        }

        at = min(begin + lane, until - 1)
        stretches.set(lane, Opening.of_stretch(job, visits, at, at + count, tolerance))
      }

      found = @hopeful(job, visits, places, stretches)
      prove every lane in 0..min(width, until - begin) {
        has_bit(hopeful | found, lane)
          or stay_put(job, tolerance, visits, begin + lane, begin + lane + count + 1)
      } by {
        if not has_bit(hopeful | found, lane) {
          calm_stretch_stays(
            self,
            job,
            tolerance,
            visits,
            places,
            stretches.get(lane),
            begin + lane,
            begin + lane + count,
            from,
          )
        }
      }

      hopeful |= found
    }

    if hopeful != 0 { return min(begin + hopeful.trailing_zeros(), until) }
  }

  until
}

// The stretches that might pay to go to a recent leg.
inline fn Changes.hopeful(
  self,
  job: Job,
  visits: [Visit],
  places: [Opening],
  stretches: Run,
) -> u16 {
  proved require @legs() == visits.size + 1, is_for(job, visits)

  claim never panics
  claim every lane in 0..width {
    stretch = stretches.get(lane)
    has_bit(result, lane)
      or ((every place in places { not stretch.might_join(place) })
        and (@ages[visits.size] >= calm
          or not stretch.might_follow(point(job, source(visits, visits.size)))))
  }

  var lanes: u16 = 0
  for at, place in places {
    invariant every lane in 0..width {
      has_bit(lanes, lane)
        or every done in 0..at { not stretches.get(lane).might_join(places[done]) }
    }

    lanes |= stretches.hopeful(place)
  }

  if @ages[visits.size] >= calm { return lanes }
  lanes | stretches.hopeful_after(air.torch_before(job, visits, visits.size))
}

// The recent legs, apart from the one after the last seam.
inline fn Changes.recent_places(self, job: Job, visits: [Visit]) -> List<Opening> {
  proved require @legs() == visits.size + 1, is_for(job, visits)

  claim never panics
  claim @are_listed(job, visits, result, visits.size)

  var places = List<Opening>(), leg = @next_recent(0)
  while leg < visits.size {
    places.push(Opening.of_leg(job, visits, leg))
    leg = @next_recent(leg + 1)
  }

  places
}
