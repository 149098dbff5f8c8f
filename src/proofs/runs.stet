// Why the rough measure never rules out a move that pays.
part of runs

// Its ends are `from` and `to`, and it has room for that many ticks.
pub spec fn Opening.is_between(self, from: Position, to: Position, ticks: Int) -> Bool {
  opaque

  identical(@from, from) and identical(@to, to) and geometry.is_room_for(@room, ticks)
}

// The ticks that a leg grows by, if it leads to `head` instead, and goes on from `tail`.
pub spec fn growth(job: Job, visits: [Visit], leg: Int, head: Position, tail: Position) -> Int {
  opaque

  (from, to) = (source(visits, leg), target(visits, leg))
  distance(point(job, from), head) + distance(tail, point(job, to)) - apart(job, from, to)
}

pub spec fn Opening.is_leg(self, job: Job, visits: [Visit], leg: Int) -> Bool {
  (from, to) = (source(visits, leg), target(visits, leg))
  @is_between(point(job, from), point(job, to), apart(job, from, to))
}

pub spec fn Opening.is_stretch(
  self,
  job: Job,
  visits: [Visit],
  begin: Int,
  end: Int,
  tolerance: Int,
) -> Bool {
  @is_between(
    point(job, target(visits, begin)),
    point(job, source(visits, end)),
    freed_by(job, visits, begin, end) - tolerance,
  )
}

// Each run that isn't stale has its own legs of this tour.
pub spec fn Runs.are_of(self, job: Job, visits: [Visit]) -> Bool {
  opaque

  claim if result { @is_stale.size == visits.size / width + 1 }

  @is_stale.size == visits.size / width + 1 and every at in 0..@is_stale.size {
    @is_stale[at] or (at < @runs.size and @runs[at].has_legs(job, visits, at * width))
  }
}

spec fn Run.has_legs(self, job: Job, visits: [Visit], first_leg: Int) -> Bool {
  opaque

  every lane in 0..width { @get(lane).is_leg(job, visits, first_leg + lane) }
}

// It's `was`, once the runs with legs from `begin` to `end` have been forgotten.
pub spec fn Runs.has_forgotten(self, was: Runs, begin: Int, end: Int) -> Bool {
  identical(@runs, was.runs)
    and @is_stale.size == was.is_stale.size
    and every at in 0..@is_stale.size {
      @is_stale[at] == (was.is_stale[at] or begin / width <= at <= end / width)
    }
}

pub proof fn forgetting_is_enough(
  before: Runs,
  after: Runs,
  job: Job,
  was: [Visit],
  now: [Visit],
  begin: Int,
  end: Int,
) {
  require before.are_of(job, was), after.has_forgotten(before, begin, end)
  require 0 <= begin < end, tour.only_differ_in(was, now, begin, end)

  claim after.are_of(job, now)
}

proof fn might_join_if_shorter(
  one: Opening,
  other: Opening,
  a: Position,
  b: Position,
  c: Position,
  d: Position,
  ticks: (Int, Int),
) {
  require one.is_between(a, b, ticks.0), other.is_between(c, d, ticks.1)

  claim one.might_join(other) or distance(a, c) + distance(b, d) >= ticks.0 + ticks.1

  if distance(a, c) + distance(b, d) >= ticks.0 + ticks.1 { return }
  geometry.shorter_moves_fit(a, b, c, d, (one.room, other.room), ticks)
}

proof fn hopeful_if_it_grows_less(
  run: Run,
  job: Job,
  visits: [Visit],
  first_leg: Int,
  other: Opening,
  head: Position,
  tail: Position,
  to_beat: Int,
) {
  require run.has_legs(job, visits, first_leg), other.is_between(head, tail, to_beat)

  claim every lane in 0..width {
    run.get(lane).might_join(other) or growth(job, visits, first_leg + lane, head, tail) >= to_beat
  } by {
    (from, to) = (source(visits, first_leg + lane), target(visits, first_leg + lane))
    (a, b) = (point(job, from), point(job, to))
    might_join_if_shorter(run.get(lane), other, a, b, head, tail, (apart(job, from, to), to_beat))
    geometry.distance_is_symmetric(b, tail)
  }
}

pub proof fn hopeful_if_shift_pays(
  stretch: Opening,
  place: Opening,
  job: Job,
  tolerance: Ticks,
  visits: [Visit],
  begin: Int,
  end: Int,
  leg: Int,
) {
  require 0 <= begin < end < visits.size, 0 <= leg < visits.size
  require stretch.is_stretch(job, visits, begin, end, tolerance), place.is_leg(job, visits, leg)

  claim stretch.might_join(place) or rules.shift_saving(job, visits, begin, end, leg) <= tolerance

  (head, tail) = (point(job, target(visits, begin)), point(job, source(visits, end)))
  (from, to) = (source(visits, leg), target(visits, leg))
  ticks = (freed_by(job, visits, begin, end) - tolerance, apart(job, from, to))
  might_join_if_shorter(stretch, place, head, tail, point(job, from), point(job, to), ticks)
  geometry.distance_is_symmetric(head, point(job, from))
  rules.saving_by_gain(job, visits, begin, end, leg)
}

pub proof fn hopeful_if_last_place_pays(
  stretch: Opening,
  job: Job,
  tolerance: Ticks,
  visits: [Visit],
  begin: Int,
  end: Int,
) {
  require 0 <= begin < end < visits.size, stretch.is_stretch(job, visits, begin, end, tolerance)

  spec last = point(job, source(visits, visits.size))
  claim stretch.might_follow(last)
    or rules.shift_saving(job, visits, begin, end, visits.size) <= tolerance

  (head, tail) = (point(job, target(visits, begin)), point(job, source(visits, end)))
  place = Opening { from: last, to: stretch.to, room: room_for(0) }
  ticks = (freed_by(job, visits, begin, end) - tolerance, 0)
  might_join_if_shorter(stretch, place, head, tail, last, tail, ticks)
  geometry.distance_is_symmetric(head, last)
  geometry.no_distance_to_itself(tail)
  rules.saving_by_gain(job, visits, begin, end, visits.size)
}

// A reversal saves the length of its first leg, less what its last one grows by.
pub proof fn skip_growing(
  job: Job,
  tolerance: Int,
  visits: [Visit],
  begin: Int,
  from: Int,
  to: Int,
) {
  require 0 <= begin < from <= to <= visits.size

  spec (before, head) = (point(job, source(visits, begin)), point(job, target(visits, begin)))

  require every leg in from..to {
    growth(job, visits, leg, before, head) >= distance(before, head) - tolerance
  }

  claim rules.none_pays(job, tolerance, visits, begin, from, to)
  claim rules.swept_from(job, tolerance, visits, begin, from)
    == rules.swept_from(job, tolerance, visits, begin, to)

  prove every leg in from..to { not rules.pays(job, tolerance, visits, begin, leg) } by {
    rules.pays_by_gain(job, tolerance, visits, begin, leg)
    geometry.distance_is_symmetric(before, point(job, source(visits, leg)))
  }
}
