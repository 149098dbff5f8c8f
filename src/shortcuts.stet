// What the list and flat improvers remember from one try to the next, so that they can skip most of
// them. An improver asks here which tries are left to make, and says here which moves it takes.
// Some of these functions only take the job, the visits or the tolerance for their proofs.
part proofs/shortcuts

import ./air
import ./calm_shifts { next_to_shift }
import ./changes {
  Changes, all_stay_put, first_round_begins, marks_cover_reversal, marks_cover_shift,
  next_round_begins, reversals_are_tried, shifts_are_tried, skip_calm_reversals, skip_stretches,
  stay_put,
}
import ./ends { Ends }
import ./geometry { Ticks }
import ./job { Job }
import ./legs { is_for }
import ./rules { is_max_end, max_end_survives, none_pays, paying_place, shifts_from, swept_from }
import ./runs { Runs, forgetting_is_enough }
import ./shift { max_stretch }
import ./tour { Visit, are_cuts, is_shift, only_stretch_changes, reversed_each, shifted }

pub type Shortcuts {
  changes: Changes,
  pub runs: Runs,

  // Each of these is looked for again when a sweep of reversals comes to it.
  next_recent: Size = 0,
  next_one_way: Size = 0,
}

pub fn Shortcuts.new(job: Job, visits: [Visit], tolerance: Ticks) -> Shortcuts {
  proved require visits.size == job.seams.size

  claim never panics
  claim result.are_ready_to_reverse(job, tolerance, visits, 0, 1)

  changes = Changes.new(visits.size)

  // Every leg is recent, so nothing is ruled out yet.
  proof first_round_begins(changes, job, tolerance, visits)
  Shortcuts { changes, runs: Runs.new(job) }
}

pub fn Shortcuts.end_round(edit self, job: Job, visits: [Visit], tolerance: Ticks) {
  proved require if job.is_rearranged() {
    @have_tried_shifts(job, tolerance, visits)
  } else {
    @have_tried_reversals(job, tolerance, visits)
  }

  claim never panics
  claim @are_ready_to_reverse(job, tolerance, visits, 0, 1)

  @changes.end_round()
  (@next_recent, @next_one_way) = (0, 0)

  // A try whose legs have just become calm was made in the round that ended.
  proof next_round_begins(old @changes, @changes, job, tolerance, visits)
}

// A reversal from `begin` has to reach a recent leg if it's to pay, and can't hold a one-way seam.
// Returns none if that leaves no try to make.
pub inline fn Shortcuts.ends_to_try(
  edit self,
  job: Job,
  visits: [Visit],
  begin: Size,
  tolerance: Ticks,
) -> Ends? {
  proved require begin < visits.size, is_for(job, visits)
  proved require @are_ready_to_reverse(job, tolerance, visits, begin, begin + 1)

  claim never panics
  claim if result is some(ends) {
    begin < ends.next <= ends.max and is_max_end(job, visits, begin, ends.max)
  }

  spec until = result?.next else visits.size + 1
  claim @are_ready_to_reverse(job, tolerance, visits, begin, until)
  claim none_pays(job, tolerance, visits, begin, begin + 1, until)
  claim swept_from(job, tolerance, visits, begin, begin + 1)
      == swept_from(job, tolerance, visits, begin, until) by {
    rules.skip_tries(job, tolerance, visits, begin, begin + 1, until)
  }

  if begin >= @next_one_way { @next_one_way = air.next_one_way(job, visits, begin) }
  if begin >= @next_recent { @next_recent = @changes.next_recent(begin) }
  next = max(begin + 1, @next_recent)
  proof skip_calm_reversals(@changes, job, tolerance, visits, begin, min(next, @next_one_way + 1))
  if next <= @next_one_way { Ends.new(next, @next_one_way) } else { none }
}

// Call this just before making the reversals that begin at `cuts[0]` and end at each later cut.
pub inline fn Shortcuts.follow_reversals(
  edit self,
  job: Job,
  visits: [Visit],
  cuts: [Size],
  tolerance: Ticks,
) {
  proved require cuts.size >= 2, are_cuts(cuts, visits.size)
  proved require @are_ready_to_reverse(job, tolerance, visits, cuts[0], cuts[0] + 1)
  proved require rules.may_reverse(job, visits, cuts[0], cuts[cuts.size - 1])

  spec now = reversed_each(visits, cuts, cuts.size - 1)
  claim never panics
  claim @are_ready_to_reverse(job, tolerance, now, cuts[0], now.size + 1)

  (begin, end) = (cuts[0], cuts[cuts.size - 1])
  @changes.follow_reversal(begin, end)
  @runs.forget(begin, end)
  @next_recent = begin

  // Only the longest stretch changes, and all of its legs are now marked and forgotten.
  proof only_stretch_changes(visits, cuts)
  proof marks_cover_reversal(old @changes, @changes, job, tolerance, visits, now, begin, end)
  proof forgetting_is_enough(old @runs, @runs, job, visits, now, begin, end)
  proof if begin < @next_one_way {
    max_end_survives(job, visits, cuts, cuts.size - 1, @next_one_way)
  }
}

// The first stretch to try in a sweep of shifts. When there's none left, this and `stretch_after`
// give one that begins at the tour's end.
pub fn Shortcuts.first_stretch(self, job: Job, visits: [Visit], tolerance: Ticks) -> (Size, Size) {
  proved require is_for(job, visits), job.is_rearranged()
  proved require @have_tried_reversals(job, tolerance, visits)

  claim never panics
  claim @are_ready_to_shift(job, tolerance, visits, result.0, result.1)
  claim shifts_from(job, tolerance, visits, result.0, result.1)
    == shifts_from(job, tolerance, visits, 0, 1)

  @stretch_from(job, visits, 0, tolerance)
}

// The next stretch to try, once the one from `begin` up to `end` has been.
pub inline fn Shortcuts.stretch_after(
  self,
  job: Job,
  visits: [Visit],
  begin: Size,
  end: Size,
  tolerance: Ticks,
) -> (Size, Size) {
  proved require is_for(job, visits), job.is_rearranged(), begin < visits.size
  proved require @are_ready_to_shift(job, tolerance, visits, begin, end)
  proved require @have_shifted(job, tolerance, visits, begin)
    or paying_place(job, tolerance, visits, begin, end) is none

  claim never panics
  claim result == (begin, end + 1) or result.0 > begin
  claim @are_ready_to_shift(job, tolerance, visits, result.0, result.1)
  claim shifts_from(job, tolerance, visits, result.0, result.1)
    == shifts_from(job, tolerance, visits, begin, end + 1)

  if end < min(begin + max_stretch, visits.size) { return (begin, end + 1) }

  // That was the longest stretch at this position.
  proof if not @have_shifted(job, tolerance, visits, begin) {
    shifts_are_tried(@changes, job, tolerance, visits, begin)
  }

  @stretch_from(job, visits, begin + 1, tolerance)
}

inline fn Shortcuts.stretch_from(
  self,
  job: Job,
  visits: [Visit],
  from: Size,
  tolerance: Ticks,
) -> (Size, Size) {
  proved require from <= visits.size, is_for(job, visits), job.is_rearranged()
  proved require @changes.are_ready_to_shift(job, tolerance, visits, from),
    @runs.are_of(job, visits)

  claim never panics
  claim result.0 >= from and @are_ready_to_shift(job, tolerance, visits, result.0, result.1)
  claim shifts_from(job, tolerance, visits, result.0, result.1)
    == shifts_from(job, tolerance, visits, from, from + 1)

  begin = next_to_shift(@changes, job, visits, from, tolerance)
  proof skip_positions(@changes, job, tolerance, visits, from, begin)
  (begin, begin + 1)
}

// Call this just before making a shift.
pub inline fn Shortcuts.follow_shift(
  edit self,
  job: Job,
  visits: [Visit],
  begin: Size,
  end: Size,
  to: Size,
  tolerance: Ticks,
) {
  proved require is_shift(visits.size, begin, end, to), job.is_rearranged()
  proved require @are_ready_to_shift(job, tolerance, visits, begin, end)

  spec now = shifted(visits, begin, end, to)
  claim never panics
  claim @are_ready_to_shift(job, tolerance, now, begin, end)
  claim @have_shifted(job, tolerance, now, begin)

  (low, high) = (min(begin, to), max(end, to))
  @changes.follow_shift(begin, end, to)
  @runs.forget(low, high)
  proof marks_cover_shift(old @changes, @changes, job, tolerance, visits, begin, end, to)
  proof forgetting_is_enough(old @runs, @runs, job, visits, now, low, high)
}
