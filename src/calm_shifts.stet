// Looks ahead, in a sweep of shifts, for the next position that's worth a search. A calm stretch
// can only pay to go to a recent leg, so it's measured roughly against just those, for a run of
// positions at a time.
part proofs/calm_shifts

import cpu/simd512
import ./air
import ./changes { Changes, all_stay_put, calm_stretch_needs_recent_leg, stay_put }
import ./geometry { Position, Ticks }
import ./job { Job }
import ./legs { is_for, point, source }
import ./rules { shift_saving }
import ./runs { Opening, Run, width }
import ./shift { max_stretch }
import ./tour { Visit }

// With more than one recent leg for this many seams, it's as quick to search the whole tour.
const recent_share = 8

// Passes over positions from `from` on at which no stretch pays to be shifted, and returns the
// first at which one might.
pub simd fn next_to_shift(
  changes: Changes,
  job: Job,
  visits: [Visit],
  from: Size,
  tolerance: Ticks,
) -> Size {
  proved require from <= visits.size, is_for(job, visits), job.is_rearranged()
  proved require changes.are_ready_to_shift(job, tolerance, visits, from)

  claim never panics
  claim from <= result <= visits.size and all_stay_put(job, tolerance, visits, from, result)

  simd512.enable()

  // The stretches that begin before this are calm, and don't end the tour.
  until = min(changes.next_recent(from), visits.size) - max_stretch
  if until <= from or changes.recent_count() > visits.size / recent_share { return from }

  recent = RecentLegs.of(changes, job, visits)
  for begin in from..until by width {
    hopeful = hopeful_positions(job, visits, recent, begin, until, tolerance)
    next = min(begin + hopeful.trailing_zeros(), until)
    proof calm_stretches_stay(changes, recent, job, tolerance, visits, from, begin, next)
    if hopeful != 0 { return next }
  }

  until
}

// The positions from `begin` up to `until`, a lane for each, at which some stretch might pay to go
// to a recent leg.
inline fn hopeful_positions(
  job: Job,
  visits: [Visit],
  recent: RecentLegs,
  begin: Size,
  until: Size,
  tolerance: Ticks,
) -> u16 {
  proved require begin < until, until + max_stretch <= visits.size, is_for(job, visits)

  claim never panics
  claim every at in begin..min(begin + width, until) {
    has_bit(result, at - begin) or recent.gain_nothing(job, tolerance, visits, at, max_stretch)
  }

  var hopeful: u16 = 0
  for count in 1..max_stretch + 1 {
    invariant every at in begin..min(begin + width, until) {
      has_bit(hopeful, at - begin) or recent.gain_nothing(job, tolerance, visits, at, count - 1)
    }

    stretches = stretches_from(job, visits, begin, until, count, tolerance)
    hopeful |= recent.hopeful(stretches)
    proof ruled_out_lanes(recent, stretches, hopeful, job, tolerance, visits, begin, until, count)
  }

  hopeful
}

// A lane for the stretch of `count` seams at each position from `begin` up to `until`. Any lanes
// that are left over repeat the last stretch.
inline fn stretches_from(
  job: Job,
  visits: [Visit],
  begin: Size,
  until: Size,
  count: Size,
  tolerance: Ticks,
) -> Run {
  proved require begin < until, count > 0, until + count <= visits.size, is_for(job, visits)

  claim never panics
  claim are_stretches(result, job, tolerance, visits, begin, until, count)

  var stretches = Run.empty()
  for lane in 0..width {
    invariant are_stretches(
      stretches,
      job,
      tolerance,
      visits,
      begin,
      min(begin + lane, until),
      count,
    )

    at = min(begin + lane, until - 1)
    stretches.set(lane, Opening.of_stretch(job, visits, at, at + count, tolerance))
  }

  stretches
}

// The places that a calm stretch might go to.
type RecentLegs {
  openings: List<Opening>,  // The recent legs, apart from the one after the last seam
  tour_end: Position?,      // Where that one begins, if it's recent
}

inline fn RecentLegs.of(changes: Changes, job: Job, visits: [Visit]) -> RecentLegs {
  proved require changes.legs() == visits.size + 1, is_for(job, visits)

  claim never panics
  claim result.are_of(changes, job, visits)

  var openings = List<Opening>(), leg = changes.next_recent(0)
  while leg < visits.size {
    invariant every done in 0..min(leg, visits.size) {
      not changes.is_recent(done) or any opening in openings { opening.is_leg(job, visits, done) }
    }

    openings.push(Opening.of_leg(job, visits, leg))
    leg = changes.next_recent(leg + 1)
  }

  if not changes.is_recent(visits.size) { return RecentLegs { openings, tour_end: none } }
  RecentLegs { openings, tour_end: air.torch_before(job, visits, visits.size) }
}

// The lanes whose stretches might pay to go to one of these legs.
inline fn RecentLegs.hopeful(self, stretches: Run) -> u16 {
  claim never panics
  claim every lane in 0..width { has_bit(result, lane) or @rule_out(stretches.get(lane)) }

  var lanes: u16 = 0
  for at, opening in @openings {
    invariant every lane in 0..width {
      has_bit(lanes, lane)
        or every done in 0..at { not stretches.get(lane).might_join(@openings[done]) }
    }

    lanes |= stretches.hopeful(opening)
  }

  tour_end = @tour_end else return lanes
  lanes | stretches.hopeful_after(tour_end)
}
