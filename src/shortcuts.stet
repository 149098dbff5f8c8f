// What the list and flat improvers remember from one try to the next, so that they can skip most of
// them. An improver asks here which tries are left to make, and says here which moves it takes.
part proofs/shortcuts

import ./calm_shifts { next_to_shift }
import ./changes {
  Changes, all_stay_put, first_round_begins, marks_cover_shift, next_round_begins, shifts_are_tried,
  skip_stretches, stay_put,
}
import ./geometry { Ticks }
import ./job { Job }
import ./legs { is_for }
import ./rules { paying_place, shifts_from }
import ./runs { Runs, forgetting_is_enough }
import ./shift { max_stretch }
import ./tour { Visit, is_shift, shifted }

pub type Shortcuts { pub changes: Changes, pub runs: Runs }

pub fn Shortcuts.new(job: Job, visits: [Visit], tolerance: Ticks) -> Shortcuts {
  proved require visits.size == job.seams.size

  claim never panics
  claim result.are_ready_to_reverse(job, tolerance, visits, 0, 1)

  changes = Changes.new(visits.size)
  proof first_round_begins(changes, job, tolerance, visits)
  Shortcuts { changes, runs: Runs.new(job) }
}

pub fn Shortcuts.end_round(edit self, job: Job, visits: [Visit], tolerance: Ticks) {
  proved require if job.is_rearranged() {
    @have_tried_shifts(job, tolerance, visits)
  } else {
    @have_tried_reversals(job, tolerance, visits)
  }

  claim never panics
  claim @are_ready_to_reverse(job, tolerance, visits, 0, 1)

  @changes.end_round()
  proof next_round_begins(old @changes, @changes, job, tolerance, visits)
}

// The first stretch to try in a sweep of shifts. When there's none left, this and `stretch_after`
// give one that begins at the tour's end.
pub fn Shortcuts.first_stretch(self, job: Job, visits: [Visit], tolerance: Ticks) -> (Size, Size) {
  proved require is_for(job, visits), job.is_rearranged()
  proved require @have_tried_reversals(job, tolerance, visits)

  claim never panics
  claim @are_ready_to_shift(job, tolerance, visits, result.0, result.1)
  claim shifts_from(job, tolerance, visits, result.0, result.1)
    == shifts_from(job, tolerance, visits, 0, 1)

  @stretch_from(job, visits, 0, tolerance)
}

// The next stretch to try, once the one from `begin` up to `end` has been.
pub inline fn Shortcuts.stretch_after(
  self,
  job: Job,
  visits: [Visit],
  begin: Size,
  end: Size,
  tolerance: Ticks,
) -> (Size, Size) {
  proved require is_for(job, visits), job.is_rearranged(), begin < visits.size
  proved require @are_ready_to_shift(job, tolerance, visits, begin, end)
  proved require @have_shifted(job, tolerance, visits, begin)
    or paying_place(job, tolerance, visits, begin, end) is none

  claim never panics
  claim result == (begin, end + 1) or result.0 > begin
  claim @are_ready_to_shift(job, tolerance, visits, result.0, result.1)
  claim shifts_from(job, tolerance, visits, result.0, result.1)
    == shifts_from(job, tolerance, visits, begin, end + 1)

  if end < min(begin + max_stretch, visits.size) { return (begin, end + 1) }
  proof if not @have_shifted(job, tolerance, visits, begin) {
    shifts_are_tried(@changes, job, tolerance, visits, begin)
  }

  @stretch_from(job, visits, begin + 1, tolerance)
}

inline fn Shortcuts.stretch_from(
  self,
  job: Job,
  visits: [Visit],
  from: Size,
  tolerance: Ticks,
) -> (Size, Size) {
  proved require from <= visits.size, is_for(job, visits), job.is_rearranged()
  proved require @changes.are_ready_to_shift(job, tolerance, visits, from),
    @runs.are_of(job, visits)

  claim never panics
  claim result.0 >= from and @are_ready_to_shift(job, tolerance, visits, result.0, result.1)
  claim shifts_from(job, tolerance, visits, result.0, result.1)
    == shifts_from(job, tolerance, visits, from, from + 1)

  begin = next_to_shift(@changes, job, visits, from, tolerance)
  proof skip_positions(@changes, job, tolerance, visits, from, begin)
  (begin, begin + 1)
}

// Call this just before making a shift.
pub inline fn Shortcuts.follow_shift(
  edit self,
  job: Job,
  visits: [Visit],
  begin: Size,
  end: Size,
  to: Size,
  tolerance: Ticks,
) {
  proved require is_shift(visits.size, begin, end, to), job.is_rearranged()
  proved require @are_ready_to_shift(job, tolerance, visits, begin, end)

  spec now = shifted(visits, begin, end, to)
  claim never panics
  claim @are_ready_to_shift(job, tolerance, now, begin, end)
  claim @have_shifted(job, tolerance, now, begin)

  (low, high) = (min(begin, to), max(end, to))
  @changes.follow_shift(begin, end, to)
  @runs.forget(low, high)
  proof marks_cover_shift(old @changes, @changes, job, tolerance, visits, begin, end, to)
  proof forgetting_is_enough(old @runs, @runs, job, visits, now, low, high)
}
