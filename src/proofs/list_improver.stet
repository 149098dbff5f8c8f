// Why the list improver needn't measure every try.
part of list_improver

// Passing over tries whose cubes don't touch changes nothing.
proof fn skip_apart(
  grid: Grid,
  job: Job,
  visits: [Visit],
  cubes: [Cube],
  begin: Int,
  from: Int,
  to: Int,
) {
  require 0 <= begin < from <= to <= visits.size + 1, grid.are_around(job, cubes, visits)
  require every leg in from..to { not cubes[begin].touches(cubes[leg]) }

  claim swept_from(job, grid.tolerance, visits, begin, from)
    == swept_from(job, grid.tolerance, visits, begin, to)
  claim none_pays(job, grid.tolerance, visits, begin, from, to)

  prove every leg in from..to { not pays(job, grid.tolerance, visits, begin, leg) } by {
    cube.touch_if_reversal_pays(grid, job, visits, cubes[begin], cubes[leg], begin, leg)
  }
}

// A stretch that may be reversed pays just when exchanging the air moves into and out of it does.
proof fn measure_try(
  job: Job,
  tolerance: Int,
  visits: [Visit],
  begin: Int,
  end: Int,
  max_end: Int,
) {
  require begin < end <= max_end, is_max_end(job, visits, begin, max_end)

  spec saved = air.exchange_saving(
    point(job, source(visits, begin)),
    point(job, target(visits, begin)),
    point(job, source(visits, end)),
    air.destination(job, target(visits, end)),
  )
  claim pays(job, tolerance, visits, begin, end) == (saved > tolerance)
  claim rules.may_reverse(job, visits, begin, end)
  claim is_max_end(job, tour.reversed(visits, begin, end), begin, max_end)

  rules.pays_by_gain(job, tolerance, visits, begin, end)
}
