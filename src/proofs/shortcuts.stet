// What it means for the shortcuts to be true of a tour, at each point in a round.
part of shortcuts

// The round has come to the try of reversing this stretch.
pub spec fn Shortcuts.are_ready_to_reverse(
  self,
  job: Job,
  tolerance: Int,
  visits: [Visit],
  begin: Int,
  end: Int,
) -> Bool {
  @runs.are_of(job, visits)
    and @changes.are_ready_to_reverse(job, tolerance, visits, begin)
    and (@changes.is_changed(begin) or none_pays(job, tolerance, visits, begin, begin + 1, end))
    and (begin >= @next_recent or @changes.are_calm(begin, @next_recent))
    and (begin >= @next_one_way or is_max_end(job, visits, begin, @next_one_way))
}

pub spec fn Shortcuts.have_tried_reversals(
  self,
  job: Job,
  tolerance: Int,
  visits: [Visit],
) -> Bool {
  @are_ready_to_reverse(job, tolerance, visits, visits.size, visits.size + 1)
}

// Once every reversal from a position has been tried, the sweep is ready for the next.
pub proof fn position_is_tried(
  shortcuts: Shortcuts,
  job: Job,
  tolerance: Int,
  visits: [Visit],
  begin: Int,
) {
  require 0 <= begin < visits.size
  require shortcuts.are_ready_to_reverse(job, tolerance, visits, begin, visits.size + 1)

  claim shortcuts.are_ready_to_reverse(job, tolerance, visits, begin + 1, begin + 2)
  claim swept_from(job, tolerance, visits, begin, visits.size + 1)
    == swept_from(job, tolerance, visits, begin + 1, begin + 2)

  // Either none of them paid, or the leg into them has changed.
  reversals_are_tried(shortcuts.changes, job, tolerance, visits, begin)
}

// The round has come to the try of shifting this stretch.
pub spec fn Shortcuts.are_ready_to_shift(
  self,
  job: Job,
  tolerance: Int,
  visits: [Visit],
  begin: Int,
  end: Int,
) -> Bool {
  0 <= begin < end <= begin + max_stretch
    and (begin == visits.size or end <= visits.size)
    and @runs.are_of(job, visits)
    and @changes.are_ready_to_shift(job, tolerance, visits, begin)
    and (@have_shifted(job, tolerance, visits, begin)
      or stay_put(job, tolerance, visits, begin, end))
}

// The marks account for every stretch at this position, as they do once one has been shifted.
pub spec fn Shortcuts.have_shifted(
  self,
  job: Job,
  tolerance: Int,
  visits: [Visit],
  begin: Int,
) -> Bool {
  @changes.are_ready_to_shift(job, tolerance, visits, begin + 1)
}

pub spec fn Shortcuts.have_tried_shifts(self, job: Job, tolerance: Int, visits: [Visit]) -> Bool {
  @runs.are_of(job, visits) and @changes.are_ready_to_shift(job, tolerance, visits, visits.size)
}

// Passing over positions whose stretches all stay put changes nothing.
proof fn skip_positions(
  changes: Changes,
  job: Job,
  tolerance: Int,
  visits: [Visit],
  from: Int,
  to: Int,
) {
  require 0 <= from <= to <= visits.size, all_stay_put(job, tolerance, visits, from, to)
  require changes.are_ready_to_shift(job, tolerance, visits, from)
  decreases to - from

  claim changes.are_ready_to_shift(job, tolerance, visits, to)
  claim shifts_from(job, tolerance, visits, to, to + 1)
    == shifts_from(job, tolerance, visits, from, from + 1)

  if from == to { return }
  skip_stretches(job, tolerance, visits, from, from + 1)
  shifts_are_tried(changes, job, tolerance, visits, from)
  skip_positions(changes, job, tolerance, visits, from + 1, to)
}
