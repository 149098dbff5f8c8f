// Finds the best place for a stretch that's taken out of the tour. A place is named by the leg that
// the stretch would go into, in the tour as it stands.
import ./air
import ./geometry { Position, Ticks, distance }
import ./job { Job }
import ./legs { is_for }
import ./rules
import ./tour { Visit }

pub const max_stretch = 3

// A search for the stretch from `begin` up to `end`, whose seams lead from `head` to `tail`.
pub type Search {
  pub readonly begin: Size,
  pub readonly end: Size,
  pub readonly head: Position,
  pub readonly tail: Position,
  pub readonly freed: Int,   // The ticks saved by just taking the stretch out
  pub readonly best: Size?,  // None until a place saves more than the tolerance
  to_beat: i128,
}

pub fn Search.new(job: Job, visits: [Visit], begin: Size, end: Size, tolerance: Ticks) -> Search {
  proved require begin < end <= visits.size, is_for(job, visits)

  (head, tail) = (air.entry(job, visits[begin]), air.exit(job, visits[end - 1]))
  freed = detour(air.torch_before(job, visits, begin), head, tail, air.entry_at(job, visits, end))
  Search { begin, end, head, tail, freed, best: none, to_beat: tolerance }
}

// Measures one place. They have to come in rising order, for the earliest to win a tie.
pub inline fn Search.try_place(edit self, job: Job, visits: [Visit], leg: Size) {
  if @begin <= leg <= @end { return }
  added = detour(air.torch_before(job, visits, leg), @head, @tail, air.entry_at(job, visits, leg))
  saved = i128(@freed) - added
  if saved > @to_beat { (@best, @to_beat) = (leg, saved) }
}

// How much more air there is from `before` to `after` with a stretch between them.
inline fn detour(before: Position, head: Position, tail: Position, after: Position?) -> Int {
  going_in = distance(before, head)
  next = after else return going_in
  going_in + distance(tail, next) - distance(before, next)
}
