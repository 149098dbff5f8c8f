// Why a position's tries can be measured before any of its reversals is made.
part of flat_improver

// The cuts are paying reversals from `begin`, which end no later than `max_end`.
spec fn are_moves(
  job: Job,
  tolerance: Int,
  visits: [Visit],
  begin: Int,
  cuts: [Size],
  max_end: Int,
) -> Bool {
  cuts.size >= 1
    and cuts[0] == begin
    and are_cuts(cuts, max_end)
    and each_pays(job, tolerance, visits, cuts)
}

// It's the air move to `cuts[0]`, once the reversals in `cuts` have been made.
spec fn is_way_in(way_in: WayIn, job: Job, flat: FlatTour, cuts: [Size]) -> Bool {
  require cuts.size >= 1

  now = reversed_each(flat.visits(), cuts, cuts.size - 1)
  identical(way_in.before, point(job, source(flat.visits(), cuts[0])))
    and identical(way_in.head, point(job, target(now, cuts[0])))
    and flat.grid.is_around_leg(job, way_in.cube, now, cuts[0])
}

// Those reversals leave the later legs alone, and the end that the torch leaves for `cuts[0]`.
proof fn later_leg_waits(visits: [Visit], cuts: [Size], leg: Int) {
  require cuts.size >= 1, are_cuts(cuts, leg - 1), leg <= visits.size

  spec now = reversed_each(visits, cuts, cuts.size - 1)
  claim source(now, leg) == source(visits, leg) and target(now, leg) == target(visits, leg)
  claim source(now, cuts[0]) == source(visits, cuts[0])

  tour.outside_stays(visits, cuts, cuts.size - 1, leg - 1)
  if leg < visits.size { tour.outside_stays(visits, cuts, cuts.size - 1, leg) }
}

// Passing over tries whose cubes don't touch changes nothing.
proof fn skip_apart(job: Job, flat: FlatTour, cuts: [Size], probe: Cube, from: Int, to: Int) {
  require cuts.size >= 1, are_cuts(cuts, from - 1), from <= to <= flat.size, flat.has_cubes(job)

  spec now = reversed_each(flat.visits(), cuts, cuts.size - 1)

  require flat.grid.is_around_leg(job, probe, now, cuts[0])
  require every leg in from..to { not probe.touches(flat.cubes()[leg]) }

  claim swept_from(job, flat.grid.tolerance, now, cuts[0], from)
    == swept_from(job, flat.grid.tolerance, now, cuts[0], to)
  claim none_pays(job, flat.grid.tolerance, now, cuts[0], from, to)

  prove every leg in from..to { not pays(job, flat.grid.tolerance, now, cuts[0], leg) } by {
    later_leg_waits(flat.visits(), cuts, leg)
    cube.touch_if_reversal_pays(flat.grid, job, now, probe, flat.cubes()[leg], cuts[0], leg)
  }

  rules.skip_tries(job, flat.grid.tolerance, now, cuts[0], from, to)
}

// Nor does passing over those that the rough measure rules out.
proof fn skip_hopeless(
  job: Job,
  tolerance: Int,
  visits: [Visit],
  cuts: [Size],
  from: Int,
  to: Int,
) {
  require cuts.size >= 1, are_cuts(cuts, from - 1), from <= to <= visits.size

  spec now = reversed_each(visits, cuts, cuts.size - 1)
  spec (before, head) = (point(job, source(visits, cuts[0])), point(job, target(now, cuts[0])))
  spec to_beat = geometry.distance(before, head) - tolerance

  require every leg in from..to { growth(job, visits, leg, before, head) >= to_beat }

  claim swept_from(job, tolerance, now, cuts[0], from)
    == swept_from(job, tolerance, now, cuts[0], to)
  claim none_pays(job, tolerance, now, cuts[0], from, to)

  later_leg_waits(visits, cuts, from)
  prove every leg in from..to { growth(job, now, leg, before, head) >= to_beat } by {
    later_leg_waits(visits, cuts, leg)
  }

  skip_growing(job, tolerance, now, cuts[0], from, to)
}

// Nor does passing over those that would hold a one-way seam.
proof fn skip_past_max_end(job: Job, tolerance: Int, visits: [Visit], cuts: [Size], max_end: Int) {
  require cuts.size >= 1, are_cuts(cuts, max_end), is_max_end(job, visits, cuts[0], max_end)

  spec now = reversed_each(visits, cuts, cuts.size - 1)
  claim swept_from(job, tolerance, now, cuts[0], max_end + 1)
    == swept_from(job, tolerance, now, cuts[0], visits.size + 1)
  claim none_pays(job, tolerance, now, cuts[0], max_end + 1, visits.size + 1)

  rules.max_end_survives(job, visits, cuts, cuts.size - 1, max_end)
  rules.skip_past_max_end(job, tolerance, now, cuts[0], max_end)
}

proof fn measure_try(
  job: Job,
  tolerance: Int,
  visits: [Visit],
  cuts: [Size],
  leg: Int,
  max_end: Int,
) {
  require cuts.size >= 1, are_cuts(cuts, leg - 1), leg <= max_end
  require is_max_end(job, visits, cuts[0], max_end)

  spec now = reversed_each(visits, cuts, cuts.size - 1)
  spec saved = air.exchange_saving(
    point(job, source(visits, cuts[0])),
    point(job, target(now, cuts[0])),
    point(job, source(visits, leg)),
    air.destination(job, target(visits, leg)),
  )
  claim pays(job, tolerance, now, cuts[0], leg) == (saved > tolerance)
  claim saved > tolerance
    or swept_from(job, tolerance, now, cuts[0], leg)
      == swept_from(job, tolerance, now, cuts[0], leg + 1)

  rules.max_end_survives(job, visits, cuts, cuts.size - 1, max_end)
  later_leg_waits(visits, cuts, leg)
  rules.pays_by_gain(job, tolerance, now, cuts[0], leg)
}

proof fn add_move(job: Job, tolerance: Int, visits: [Visit], cuts: [Size], more: [Size]) {
  require cuts.size >= 1,
    more.size == cuts.size + 1,
    every at in 0..cuts.size { more[at] == cuts[at] }

  spec (begin, leg) = (cuts[0], more[cuts.size])
  spec was = reversed_each(visits, cuts, cuts.size - 1)
  spec now = reversed_each(visits, more, cuts.size)

  require are_moves(job, tolerance, visits, begin, cuts, leg - 1), leg <= visits.size
  require pays(job, tolerance, was, begin, leg)

  claim are_moves(job, tolerance, visits, begin, more, leg)
  claim source(now, begin) == source(visits, begin) and target(now, begin) == source(visits, leg)
  claim is_on_course(
    swept_from(job, tolerance, was, begin, leg),
    1,
    swept_from(job, tolerance, now, begin, leg + 1),
  )

  later_leg_waits(visits, cuts, leg)
}
