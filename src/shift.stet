// Finds the best place for a stretch that's taken out of the tour. A place is named by the leg that
// the stretch would go into, in the tour as it stands.
import masks
import ./air
import ./geometry { Position, Ticks, distance, gap }
import ./job { Job }
import ./legs { is_for }
import ./rules
import ./tour { Visit }

pub const max_stretch = 3

// A search for the stretch from `begin` up to `end`, whose seams lead from `head` to `tail`.
pub type Search {
  pub readonly begin: Size,
  pub readonly end: Size,
  pub readonly head: Position,
  pub readonly tail: Position,
  pub readonly freed: Int,   // The ticks saved by just taking the stretch out
  pub readonly best: Size?,  // None until a place saves more than the tolerance
  to_beat: Int,              // A better place has to add fewer ticks than this.
}

pub fn Search.new(job: Job, visits: [Visit], begin: Size, end: Size, tolerance: Ticks) -> Search {
  proved require begin < end <= visits.size, is_for(job, visits)

  (head, tail) = (air.entry(job, visits[begin]), air.exit(job, visits[end - 1]))
  freed = detour(air.torch_before(job, visits, begin), head, tail, air.entry_at(job, visits, end))
  Search { begin, end, head, tail, freed, best: none, to_beat: freed - tolerance }
}

// Measures one place. They have to come in rising order, for the earliest to win a tie.
pub inline fn Search.try_place(edit self, job: Job, visits: [Visit], leg: Size) {
  if @begin <= leg <= @end { return }
  added = detour(air.torch_before(job, visits, leg), @head, @tail, air.entry_at(job, visits, leg))
  if added < @to_beat { (@best, @to_beat) = (leg, added) }
}

// The air move to a seam, ready to be measured roughly.
pub data Place { before: Position, after: Position, length: F64 }

pub fn places(job: Job, visits: [Visit]) -> List<Place> {
  proved require is_for(job, visits)

  List.filled_by(visits.size, leg => {
    (before, after) = (air.torch_before(job, visits, leg), air.entry(job, visits[leg]))
    Place { before, after, length: gap(before, after) }
  })
}

const run = 16

// Tries a run of places from `from` on, and returns where it ends. Where air moves overlap, cubes
// rule out few of them, and it's far quicker to measure a whole run roughly than each by itself.
pub inline fn Search.try_run(
  edit self,
  job: Job,
  visits: [Visit],
  places: [Place],
  from: Size,
) -> Size {
  if from + run > places.size {
    @try_place(job, visits, from)
    return from + 1
  }

  nearby = places[from..from + run]
  hopeful = masks.bitmask_x16(lane => @might_beat(nearby[lane]))
  if hopeful == 0 { return from + run }
  for lane in 0..run {
    if (hopeful >> lane) & 1 == 1 { @try_place(job, visits, from + lane) }
  }

  from + run
}

inline fn Search.might_beat(self, place: Place) -> Bool {
  geometry.might_add_less(
    place.length,
    gap(place.before, @head) + gap(@tail, place.after),
    @to_beat,
  )
}

// How much more air there is from `before` to `after` with a stretch between them.
inline fn detour(before: Position, head: Position, tail: Position, after: Position?) -> Int {
  going_in = distance(before, head)
  next = after else return going_in
  going_in + distance(tail, next) - distance(before, next)
}
