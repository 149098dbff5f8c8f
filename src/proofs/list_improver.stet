// Why the list improver needn't measure every try.
part of list_improver

// Passing over tries whose cubes don't touch changes nothing.
proof fn skip_apart(
  grid: Grid,
  job: Job,
  visits: [Visit],
  cubes: [Cube],
  begin: Int,
  from: Int,
  to: Int,
) {
  require 0 <= begin < from <= to <= visits.size + 1, grid.are_around(job, cubes, visits)
  require every leg in from..to { not cubes[begin].touches(cubes[leg]) }

  claim swept_from(job, grid.tolerance, visits, begin, from)
    == swept_from(job, grid.tolerance, visits, begin, to)
  claim none_pays(job, grid.tolerance, visits, begin, from, to)

  prove every leg in from..to { not pays(job, grid.tolerance, visits, begin, leg) } by {
    cube.touch_if_reversal_pays(grid, job, visits, cubes[begin], cubes[leg], begin, leg)
  }
}
