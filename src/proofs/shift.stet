// Why a search needn't measure every place.
part of shift

// Passing over places whose cubes don't touch the stretch's changes nothing.
pub proof fn skip_apart(
  search: Search,
  job: Job,
  visits: [Visit],
  grid: Grid,
  cubes: [Cube],
  probe: Cube,
  from: Int,
  to: Int,
) {
  require 0 <= from <= to <= visits.size + 1, search.has_tried(job, visits, from)
  require grid.tolerance == search.tolerance, grid.are_around(job, cubes, visits)
  require probe == grid.cube_for_shift(search.head, search.tail, search.freed)
  require every leg in from..to { not probe.touches(cubes[leg]) }

  claim search.has_tried(job, visits, to)

  prove every leg in from..to {
    shift_saving(job, visits, search.begin, search.end, leg) <= search.tolerance
  } by {
    cube.touch_if_shift_pays(
      grid,
      job,
      visits,
      cubes[leg],
      search.begin,
      search.end,
      leg,
      search.freed,
    )
  }
}
