// Why a try whose legs are all calm can't pay.
part of changes

spec fn are_aged(ages: [u8], begin: Int, end: Int, age: Int) -> Bool {
  0 <= begin and end < ages.size and every leg in begin..=end { ages[leg] >= age }
}

// A try that this round has made still doesn't pay if its legs haven't changed in this round. Any
// other needs them to be calm.
spec fn age_needed(is_tried: Bool) -> Int {
  if is_tried { 1 } else { calm }
}

// This round has tried the reversals from the first `count` positions.
spec fn rule_out_reversals(
  ages: [u8],
  job: Job,
  tolerance: Int,
  visits: [Visit],
  count: Int,
) -> Bool {
  opaque

  every begin in 0..visits.size {
    every end in begin + 1..=visits.size {
      if are_aged(ages, begin, end, age_needed(begin < count)) {
        not pays(job, tolerance, visits, begin, end)
      }
    }
  }
}

// The same, of shifts.
spec fn rule_out_shifts(ages: [u8], job: Job, tolerance: Int, visits: [Visit], count: Int) -> Bool {
  opaque

  every begin in 0..visits.size {
    every end in begin + 1..=min(begin + max_stretch, visits.size) {
      every to in 0..=visits.size {
        age = age_needed(begin < count)
        if are_aged(ages, begin, end, age) and to < ages.size and ages[to] >= age {
          shift_saving(job, visits, begin, end, to) <= tolerance
        }
      }
    }
  }
}

// The ages are true of this tour, in a round that has tried the reversals before this position.
pub spec fn Changes.are_ready_to_reverse(
  self,
  job: Job,
  tolerance: Int,
  visits: [Visit],
  begin: Int,
) -> Bool {
  @are_of(job, tolerance, visits, reversals_tried: begin, shifts_tried: 0)
}

// The ages are true of this tour, in a round that has tried every reversal, and the shifts before
// this position.
pub spec fn Changes.are_ready_to_shift(
  self,
  job: Job,
  tolerance: Int,
  visits: [Visit],
  begin: Int,
) -> Bool {
  @are_of(job, tolerance, visits, reversals_tried: visits.size, shifts_tried: begin)
}

spec fn Changes.are_of(
  self,
  job: Job,
  tolerance: Int,
  visits: [Visit],
  reversals_tried: Int,
  shifts_tried: Int,
) -> Bool {
  opaque

  claim if result { @legs() == visits.size + 1 }

  @legs() == visits.size + 1
    and rule_out_reversals(@ages, job, tolerance, visits, reversals_tried)
    and (not job.is_rearranged() or rule_out_shifts(@ages, job, tolerance, visits, shifts_tried))
}

pub spec fn Changes.legs(self) -> Int { @ages.size }

// The legs from `from` up to `to` are calm.
pub spec fn Changes.are_calm(self, from: Int, to: Int) -> Bool {
  are_aged(@ages, from, to - 1, calm)
}

pub spec fn Changes.is_changed(self, leg: Int) -> Bool { 0 <= leg < @ages.size and @ages[leg] == 0 }

pub spec fn Changes.is_new(self) -> Bool {
  every age in @ages { age == 1 }
}

pub spec fn Changes.is_round_after(self, was: Changes) -> Bool {
  @ages.size == was.ages.size
    and every leg in 0..@ages.size { @ages[leg] == min(was.ages[leg] + 1, calm) }
}

pub spec fn Changes.follows_reversal(self, was: Changes, begin: Int, end: Int) -> Bool {
  opaque

  claim if result { @legs() == was.legs() }

  @ages.size == was.ages.size and every leg in 0..@ages.size {
    @ages[leg] == if begin <= leg <= end { 0 } else { was.ages[leg] }
  }
}

// Where the seam at `at` was before a shift.
spec fn origin(at: Int, begin: Int, end: Int, to: Int) -> Int {
  (low, middle, high) = (min(to, begin), if to < begin { begin } else { end }, max(to, end))
  if at < low or at >= high {
    at
  } else if at < low + high - middle {
    at + middle - low
  } else {
    at + middle - high
  }
}

pub spec fn Changes.follows_shift(self, was: Changes, begin: Int, end: Int, to: Int) -> Bool {
  opaque

  @ages.size == was.ages.size and every leg in 0..@ages.size {
    from = origin(leg, begin, end, to)
    0 <= from < @ages.size
      and @ages[leg] == if begin <= from <= end or from == to { 0 } else { was.ages[from] }
  }
}

// No stretch that begins here pays to be shifted, of those that end before `until`.
pub spec fn stay_put(job: Job, tolerance: Int, visits: [Visit], begin: Int, until: Int) -> Bool {
  opaque

  every end in begin + 1..min(until, visits.size + 1) {
    every to in 0..=visits.size { shift_saving(job, visits, begin, end, to) <= tolerance }
  }
}

pub spec fn all_stay_put(job: Job, tolerance: Int, visits: [Visit], from: Int, until: Int) -> Bool {
  every begin in from..until {
    stay_put(job, tolerance, visits, begin, begin + max_stretch + 1)
  }
}

pub proof fn first_round_begins(changes: Changes, job: Job, tolerance: Int, visits: [Visit]) {
  require changes.is_new(), changes.legs() == visits.size + 1

  claim changes.are_ready_to_reverse(job, tolerance, visits, 0)
}

pub proof fn next_round_begins(
  before: Changes,
  after: Changes,
  job: Job,
  tolerance: Int,
  visits: [Visit],
) {
  spec shifts_tried = if job.is_rearranged() { visits.size } else { 0 }

  require before.are_ready_to_shift(job, tolerance, visits, shifts_tried)
  require after.is_round_after(before)

  claim after.are_ready_to_reverse(job, tolerance, visits, 0)
}

// Passing over stretches that don't reach a recent leg changes nothing.
pub proof fn skip_calm_reversals(
  changes: Changes,
  job: Job,
  tolerance: Int,
  visits: [Visit],
  begin: Int,
  until: Int,
) {
  require 0 <= begin < until <= visits.size + 1,
    changes.are_ready_to_reverse(job, tolerance, visits, begin)
  require begin + 1 == until or changes.are_calm(begin, until)

  claim rules.none_pays(job, tolerance, visits, begin, begin + 1, until)
}

pub proof fn reversals_are_tried(
  changes: Changes,
  job: Job,
  tolerance: Int,
  visits: [Visit],
  begin: Int,
) {
  require changes.are_ready_to_reverse(job, tolerance, visits, begin)
  require changes.is_changed(begin)
    or rules.none_pays(job, tolerance, visits, begin, begin + 1, visits.size + 1)

  claim changes.are_ready_to_reverse(job, tolerance, visits, begin + 1)
}

pub proof fn shifts_are_tried(
  changes: Changes,
  job: Job,
  tolerance: Int,
  visits: [Visit],
  begin: Int,
) {
  require changes.are_ready_to_shift(job, tolerance, visits, begin)
  require stay_put(job, tolerance, visits, begin, min(begin + max_stretch, visits.size) + 1)

  claim changes.are_ready_to_shift(job, tolerance, visits, begin + 1)
}

// The rules take no shift at a position whose stretches all stay put.
pub proof fn skip_stretches(job: Job, tolerance: Int, visits: [Visit], begin: Int, end: Int) {
  require 0 <= begin < visits.size, begin < end <= begin + max_stretch + 1
  require stay_put(job, tolerance, visits, begin, begin + max_stretch + 1)
  decreases begin + max_stretch + 1 - end

  claim stay_put(job, tolerance, visits, begin, min(begin + max_stretch, visits.size) + 1)
  claim rules.shifts_from(job, tolerance, visits, begin, end)
    == rules.shifts_from(job, tolerance, visits, begin + 1, begin + 2)

  if end <= min(begin + max_stretch, visits.size) {
    skip_stretches(job, tolerance, visits, begin, end + 1)
  }
}

// The legs from `begin` to `end` are those that were `offset` further on.
spec fn have_moved(was: [Visit], now: [Visit], begin: Int, end: Int, offset: Int) -> Bool {
  0 <= begin <= end <= now.size
    and 0 <= begin + offset
    and end + offset <= was.size
    and source(now, begin) == source(was, begin + offset)
    and target(now, end) == target(was, end + offset)
    and every at in begin..end { now[at] == was[at + offset] }
}

proof fn reversal_is_same(
  job: Job,
  tolerance: Int,
  was: [Visit],
  now: [Visit],
  begin: Int,
  end: Int,
  offset: Int,
) {
  require begin < end, have_moved(was, now, begin, end, offset)

  claim if pays(job, tolerance, now, begin, end) {
    pays(job, tolerance, was, begin + offset, end + offset)
  }

  rules.pays_by_gain(job, tolerance, now, begin, end)
  rules.pays_by_gain(job, tolerance, was, begin + offset, end + offset)
}

proof fn shift_is_same(
  job: Job,
  was: [Visit],
  now: [Visit],
  begin: Int,
  end: Int,
  to: Int,
  offsets: (Int, Int),
) {
  require begin < end,
    have_moved(was, now, begin, end, offsets.0),
    have_moved(was, now, to, to, offsets.1)
  require (begin <= to <= end) == (begin + offsets.0 <= to + offsets.1 <= end + offsets.0)

  claim shift_saving(job, now, begin, end, to)
    == shift_saving(job, was, begin + offsets.0, end + offsets.0, to + offsets.1)

  rules.saving_by_gain(job, now, begin, end, to)
  rules.saving_by_gain(job, was, begin + offsets.0, end + offsets.0, to + offsets.1)
}

// A stretch whose legs a reversal didn't mark is as it was.
proof fn unmarked_by_reversal(
  before: Changes,
  after: Changes,
  was: [Visit],
  now: [Visit],
  changed: (Int, Int),
  begin: Int,
  end: Int,
  age: Int,
) {
  require after.follows_reversal(before, changed.0, changed.1), after.legs() == was.size + 1
  require changed.0 < changed.1, tour.only_differ_in(was, now, changed.0, changed.1)
  require begin <= end, age >= 1, are_aged(after.ages, begin, end, age)

  claim have_moved(was, now, begin, end, 0) and are_aged(before.ages, begin, end, age)
}

// The seams from `begin` up to `end` were reordered by reversals.
pub proof fn marks_cover_reversal(
  before: Changes,
  after: Changes,
  job: Job,
  tolerance: Int,
  was: [Visit],
  now: [Visit],
  begin: Int,
  end: Int,
) {
  require before.are_ready_to_reverse(job, tolerance, was, begin),
    after.follows_reversal(before, begin, end)
  require 0 <= begin < end <= was.size, tour.only_differ_in(was, now, begin, end)

  claim after.are_ready_to_reverse(job, tolerance, now, begin) and after.is_changed(begin)

  prove every low in 0..now.size {
    every high in low + 1..=now.size {
      if are_aged(after.ages, low, high, age_needed(low < begin)) {
        not pays(job, tolerance, now, low, high)
      }
    }
  } by {
    if are_aged(after.ages, low, high, age_needed(low < begin)) {
      reversal_is_same(job, tolerance, was, now, low, high, 0)
    }
  }

  if not job.is_rearranged() { return }
  prove every low in 0..now.size {
    every high in low + 1..=min(low + max_stretch, now.size) {
      every to in 0..=now.size {
        if are_aged(after.ages, low, high, calm) and after.ages[to] >= calm {
          shift_saving(job, now, low, high, to) <= tolerance
        }
      }
    }
  } by {
    if are_aged(after.ages, low, high, calm) and after.ages[to] >= calm {
      unmarked_by_reversal(before, after, was, now, (begin, end), low, high, calm)
      unmarked_by_reversal(before, after, was, now, (begin, end), to, to, calm)
      shift_is_same(job, was, now, low, high, to, (0, 0))
    }
  }
}

// A stretch whose legs a shift didn't mark has only moved along.
proof fn unmarked_by_shift(
  before: Changes,
  after: Changes,
  was: [Visit],
  shift: (Int, Int, Int),
  begin: Int,
  end: Int,
  age: Int,
) {
  require after.follows_shift(before, shift.0, shift.1, shift.2), after.legs() == was.size + 1
  require tour.is_shift(was.size, shift.0, shift.1, shift.2)
  require begin <= end, age >= 1, are_aged(after.ages, begin, end, age)

  spec offset = origin(begin, shift.0, shift.1, shift.2) - begin
  claim have_moved(was, shifted(was, shift.0, shift.1, shift.2), begin, end, offset)
  claim are_aged(before.ages, begin + offset, end + offset, age)
  claim every leg in begin..=end { origin(leg, shift.0, shift.1, shift.2) == leg + offset }
  claim end + offset < shift.0 or begin + offset > shift.1

  // It lies between two of the three legs that the shift made.
  (low, high) = (min(shift.2, shift.0), max(shift.2, shift.1))
  joint = low + high - if shift.2 < shift.0 { shift.0 } else { shift.1 }
  prove after.ages[low] == 0 and after.ages[joint] == 0 and after.ages[high] == 0
  prove every leg in begin + offset..=end + offset { before.ages[leg] >= age } by {
    prove after.ages[leg - offset] >= age
  }
}

// What's at `begin` after its stretch is shifted has either been tried or been marked.
pub proof fn marks_cover_shift(
  before: Changes,
  after: Changes,
  job: Job,
  tolerance: Int,
  was: [Visit],
  begin: Int,
  end: Int,
  to: Int,
) {
  require before.are_ready_to_shift(job, tolerance, was, begin), job.is_rearranged()
  require after.follows_shift(before, begin, end, to), tour.is_shift(was.size, begin, end, to)

  spec now = shifted(was, begin, end, to)
  claim after.are_ready_to_shift(job, tolerance, now, begin + 1)
  claim after.are_ready_to_shift(job, tolerance, now, begin)
  claim tour.only_differ_in(was, now, min(begin, to), max(end, to))

  shift = (begin, end, to)
  prove every low in 0..now.size {
    every high in low + 1..=now.size {
      if are_aged(after.ages, low, high, 1) { not pays(job, tolerance, now, low, high) }
    }
  } by {
    if are_aged(after.ages, low, high, 1) {
      unmarked_by_shift(before, after, was, shift, low, high, 1)
      reversal_is_same(job, tolerance, was, now, low, high, origin(low, begin, end, to) - low)
    }
  }

  prove every low in 0..now.size {
    every high in low + 1..=min(low + max_stretch, now.size) {
      every leg in 0..=now.size {
        age = age_needed(low <= begin)
        if are_aged(after.ages, low, high, age) and after.ages[leg] >= age {
          shift_saving(job, now, low, high, leg) <= tolerance
        }
      }
    }
  } by {
    if are_aged(after.ages, low, high, age_needed(low <= begin))
        and after.ages[leg] >= age_needed(low <= begin) {
      unmarked_shift_stays(before, after, job, tolerance, was, shift, low, high, leg)
    }
  }
}

proof fn unmarked_shift_stays(
  before: Changes,
  after: Changes,
  job: Job,
  tolerance: Int,
  was: [Visit],
  shift: (Int, Int, Int),
  begin: Int,
  end: Int,
  to: Int,
) {
  require rule_out_shifts(before.ages, job, tolerance, was, shift.0), after.legs() == was.size + 1
  require after.follows_shift(before, shift.0, shift.1, shift.2),
    tour.is_shift(was.size, shift.0, shift.1, shift.2)

  spec age = age_needed(begin <= shift.0)

  require begin < end <= begin + max_stretch, are_aged(after.ages, begin, end, age)
  require 0 <= to <= was.size, after.ages[to] >= age

  spec now = shifted(was, shift.0, shift.1, shift.2)
  claim shift_saving(job, now, begin, end, to) <= tolerance

  // The stretch and the place were both there before.
  unmarked_by_shift(before, after, was, shift, begin, end, age)
  unmarked_by_shift(before, after, was, shift, to, to, age)
  (from, place) = (origin(begin, shift.0, shift.1, shift.2), origin(to, shift.0, shift.1, shift.2))
  shift_is_same(job, was, now, begin, end, to, (from - begin, place - to))
  prove are_aged(before.ages, from, end + from - begin, age_needed(from < shift.0))
}

// A calm stretch can only pay to go to a recent leg.
pub proof fn calm_stretch_needs_recent_leg(
  changes: Changes,
  job: Job,
  tolerance: Int,
  visits: [Visit],
  tried: Int,
  begin: Int,
) {
  require changes.are_ready_to_shift(job, tolerance, visits, tried), job.is_rearranged()
  require changes.are_calm(begin, begin + max_stretch + 1)

  claim every end in begin + 1..=begin + max_stretch {
    every to in 0..=visits.size {
      changes.is_recent(to) or shift_saving(job, visits, begin, end, to) <= tolerance
    }
  }
}
