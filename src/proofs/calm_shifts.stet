// Why a calm stretch that can't be joined to any recent leg has nowhere to go.
part of calm_shifts

// This leg of the tour is one of them.
spec fn RecentLegs.include(self, job: Job, visits: [Visit], leg: Int) -> Bool {
  if leg == visits.size {
    @tour_end is some(end) and identical(end, point(job, source(visits, leg)))
  } else {
    any opening in @openings { opening.is_leg(job, visits, leg) }
  }
}

spec fn RecentLegs.are_of(self, changes: Changes, job: Job, visits: [Visit]) -> Bool {
  changes.legs() == visits.size + 1
    and every leg in 0..=visits.size { not changes.is_recent(leg) or @include(job, visits, leg) }
}

// The rough measure finds no room for this stretch in any of them.
spec fn RecentLegs.rule_out(self, stretch: Opening) -> Bool {
  (every opening in @openings { not stretch.might_join(opening) })
    and not (@tour_end is some(end) and stretch.might_follow(end))
}

// No stretch of up to `count` seams from `begin` pays to go to any of them.
spec fn RecentLegs.gain_nothing(
  self,
  job: Job,
  tolerance: Int,
  visits: [Visit],
  begin: Int,
  count: Int,
) -> Bool {
  opaque

  claim result or count > 0

  every end in begin + 1..=begin + count {
    every to in 0..=visits.size {
      not @include(job, visits, to) or shift_saving(job, visits, begin, end, to) <= tolerance
    }
  }
}

// Each position from `begin` up to `until` has a lane, with the stretch of `count` seams there.
spec fn are_stretches(
  run: Run,
  job: Job,
  tolerance: Int,
  visits: [Visit],
  begin: Int,
  until: Int,
  count: Int,
) -> Bool {
  every lane in 0..min(width, until - begin) {
    run.get(lane).is_stretch(job, visits, begin + lane, begin + lane + count, tolerance)
  }
}

proof fn ruled_out_stretch(
  recent: RecentLegs,
  stretch: Opening,
  job: Job,
  tolerance: Ticks,
  visits: [Visit],
  begin: Int,
  count: Int,
) {
  spec end = begin + count

  require 0 <= begin < end < visits.size, stretch.is_stretch(job, visits, begin, end, tolerance)
  require recent.rule_out(stretch), recent.gain_nothing(job, tolerance, visits, begin, count - 1)

  claim recent.gain_nothing(job, tolerance, visits, begin, count)

  runs.hopeful_if_last_place_pays(stretch, job, tolerance, visits, begin, end)
  prove every to in 0..visits.size {
    every place in recent.openings {
      not place.is_leg(job, visits, to) or shift_saving(job, visits, begin, end, to) <= tolerance
    }
  } by {
    if place.is_leg(job, visits, to) {
      runs.hopeful_if_shift_pays(stretch, place, job, tolerance, visits, begin, end, to)
    }
  }
}

proof fn ruled_out_lanes(
  recent: RecentLegs,
  stretches: Run,
  hopeful: u16,
  job: Job,
  tolerance: Ticks,
  visits: [Visit],
  begin: Int,
  until: Int,
  count: Int,
) {
  require begin >= 0, count > 0, until + count <= visits.size
  require are_stretches(stretches, job, tolerance, visits, begin, until, count)
  require every lane in 0..width {
    has_bit(hopeful, lane) or recent.rule_out(stretches.get(lane))
  }

  require every at in begin..min(begin + width, until) {
    has_bit(hopeful, at - begin) or recent.gain_nothing(job, tolerance, visits, at, count - 1)
  }

  claim every at in begin..min(begin + width, until) {
    has_bit(hopeful, at - begin) or recent.gain_nothing(job, tolerance, visits, at, count)
  } by {
    if not has_bit(hopeful, at - begin) {
      ruled_out_stretch(recent, stretches.get(at - begin), job, tolerance, visits, at, count)
    }
  }
}

// The sweep has tried the positions before `tried`.
proof fn calm_stretches_stay(
  changes: Changes,
  recent: RecentLegs,
  job: Job,
  tolerance: Int,
  visits: [Visit],
  tried: Int,
  from: Int,
  until: Int,
) {
  require changes.are_ready_to_shift(job, tolerance, visits, tried), job.is_rearranged()
  require recent.are_of(changes, job, visits), changes.are_calm(from, until + max_stretch)
  require every at in from..until { recent.gain_nothing(job, tolerance, visits, at, max_stretch) }

  claim every begin in from..until {
    stay_put(job, tolerance, visits, begin, begin + max_stretch + 1)
  } by {
    // Every leg is either calm or one of the recent ones.
    calm_stretch_needs_recent_leg(changes, job, tolerance, visits, tried, begin)
  }
}
