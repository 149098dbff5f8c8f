// Finds the best place for a stretch that's taken out of the tour. A place is named by the leg that
// the stretch would go into, in the tour as it stands.
part proofs/shift

import ./air
import ./cube { Cube, Grid }
import ./geometry { Position, Ticks, distance, max_distance }
import ./job { Job }
import ./legs { freed_by, is_for, point, source, target }
import ./rules { shift_saving }
import ./runs { Runs, width }
import ./tour { Visit }

pub const max_stretch = 3

// A search for the stretch from `begin` up to `end`, whose seams lead from `head` to `tail`.
pub type Search {
  pub readonly begin: Size,
  pub readonly end: Size,
  pub readonly head: Position,
  pub readonly tail: Position,
  pub readonly freed: Int,   // The ticks saved by just taking the stretch out
  pub readonly best: Size?,  // None until a place saves more than the tolerance
  pub readonly tolerance: ProofOnly<Ticks>,
  to_beat: Int,  // A better place has to add fewer ticks than this.
}

// It has the best of the places before `count`, if any of them saves more than the tolerance.
pub spec fn Search.has_tried(self, job: Job, visits: [Visit], count: Int) -> Bool {
  opaque

  claim if result { @is_in(job, visits) and @to_beat <= @freed }

  saved = @freed - @to_beat
  @is_in(job, visits)
    and -2 * max_distance <= @to_beat
    and (if @best is some(best) {
      best < count
        and best <= visits.size
        and shift_saving(job, visits, @begin, @end, best) == saved > @tolerance
    } else {
      saved == @tolerance
    })
    and every leg in 0..count {
      shift_saving(job, visits, @begin, @end, leg) + Int(@best is some(best) and leg < best)
        <= saved
    }
}

// What it knows of its stretch is true of this tour.
pub spec fn Search.is_in(self, job: Job, visits: [Visit]) -> Bool {
  @begin < @end <= visits.size
    and identical(@head, point(job, target(visits, @begin)))
    and identical(@tail, point(job, source(visits, @end)))
    and @freed == freed_by(job, visits, @begin, @end)
}

// Both are searches for the same stretch, at the same tolerance.
pub spec fn Search.is_like(self, other: Search) -> Bool {
  identical(self, Search { ..other, best: @best, to_beat: @to_beat })
}

pub fn Search.new(job: Job, visits: [Visit], begin: Size, end: Size, tolerance: Ticks) -> Search {
  proved require begin < end <= visits.size, is_for(job, visits)

  claim never panics
  claim result.begin == begin and result.end == end and result.tolerance == tolerance
  claim result.has_tried(job, visits, 0)

  (head, tail) = (air.entry(job, visits[begin]), air.exit(job, visits[end - 1]))
  freed = detour(air.torch_before(job, visits, begin), head, tail, air.entry_at(job, visits, end))
  Search {
    begin,
    end,
    head,
    tail,
    freed,
    best: none,
    tolerance: proof_only(tolerance),
    to_beat: freed - tolerance,
  }
}

// Measures one place. They have to come in rising order, for the earliest to win a tie.
pub fn Search.try_place(edit self, job: Job, visits: [Visit], leg: Size) {
  proved require leg <= visits.size, is_for(job, visits), @has_tried(job, visits, leg)

  claim never panics
  claim @is_like(old self) and @to_beat <= old @to_beat and @has_tried(job, visits, leg + 1)

  proof rules.saving_by_gain(job, visits, @begin, @end, leg)
  if @begin <= leg <= @end { return }
  added = detour(air.torch_before(job, visits, leg), @head, @tail, air.entry_at(job, visits, leg))
  if added < @to_beat { (@best, @to_beat) = (leg, added) }
}

// Tries the places from `from` to the end of a run, and returns where that is. It goes on through
// later runs while they have nothing hopeful, and begin with a leg that `is_near`.
pub inline fn Search.try_runs(
  edit self,
  job: Job,
  visits: [Visit],
  edit runs: Runs,
  from: Size,
  is_near: fn(Size) -> Bool,
) -> Size {
  proved require from <= visits.size, is_for(job, visits), @has_tried(job, visits, from)
  proved require runs.are_of(job, visits)

  claim from < result <= visits.size + 1 and runs.are_of(job, visits)
  claim @is_like(old self) and @has_tried(job, visits, result)

  (first_leg, hopeful) = runs.find_hopeful(job, visits, from, @head, @tail, @to_beat, is_near)
  end = min(first_leg + width, visits.size + 1)
  spec fresh = self
  prove every leg in from..end {
    (leg >= first_leg and has_bit(hopeful, leg - first_leg))
      or shift_saving(job, visits, @begin, @end, leg) <= @freed - @to_beat
  } by {
    rules.saving_by_gain(job, visits, @begin, @end, leg)
  }

  if hopeful == 0 { return end }
  for leg in max(first_leg, from)..end {
    invariant @is_like(fresh) and @to_beat <= fresh.to_beat and @has_tried(job, visits, leg)

    if (hopeful >> (leg - first_leg)) & 1 == 1 { @try_place(job, visits, leg) }
  }

  end
}

// How much more air there is from `before` to `after` with a stretch between them.
fn detour(before: Position, head: Position, tail: Position, after: Position?) -> Int {
  claim never panics

  going_in = distance(before, head)
  next = after else return going_in
  going_in + distance(tail, next) - distance(before, next)
}
