// A tour as a list of visits, with a list of its legs' cubes beside it.
import ./air
import ./cube { Cube, Grid }
import ./ends { WayIn }
import ./geometry { Ticks }
import ./job { Job }
import ./legs { point, source, target }
import ./tour { Tour, Visit, is_shift, reversed, shift_cuts, shifted, three_reversals_shift }

pub type ListTour {
  pub readonly tour: Tour,
  pub readonly grid: Grid,
  pub readonly cubes: List<Cube>,
}

// It has no cubes until `fit_cubes`.
pub fn ListTour.of(job: Job, given: Tour, tolerance: Ticks) -> ListTour {
  claim never panics
  claim result.visits() == given.visits

  ListTour { tour: given, grid: Grid.fitting(job, [], tolerance), cubes: [] }
}

pub inline fn ListTour.visits(self) -> [Visit] { @tour.visits }

// It's a tour of this job, and each leg has its own cube.
pub spec fn ListTour.has_cubes(self, job: Job) -> Bool {
  @visits().size == job.seams.size
    and @cubes.size == job.seams.size + 1
    and @grid.are_around(job, @cubes, @visits())
}

pub spec fn ListTour.is_ready(self, job: Job, tolerance: Int) -> Bool {
  @has_cubes(job) and @grid.tolerance == tolerance
}

// Makes all the cubes afresh, on a grid that suits the tour as it is now.
pub fn ListTour.fit_cubes(edit self, job: Job, tolerance: Ticks) {
  proved require @visits().size == job.seams.size

  claim never panics
  claim @visits() == old @visits() and @is_ready(job, tolerance)

  @grid = Grid.fitting(job, @visits(), tolerance)
  @cubes = @grid.cubes(job, @visits())
}

pub inline fn ListTour.way_in(self, job: Job, begin: Size) -> WayIn {
  proved require begin < job.seams.size, @has_cubes(job)

  claim never panics
  claim @is_way_in(result, job, begin)

  (before, head) = (air.torch_before(job, @visits(), begin), air.entry(job, @visits()[begin]))
  WayIn { before, head, cube: @cubes[begin] }
}

pub spec fn ListTour.is_way_in(self, way_in: WayIn, job: Job, begin: Int) -> Bool {
  0 <= begin < @cubes.size
    and identical(way_in.before, point(job, source(@visits(), begin)))
    and identical(way_in.head, point(job, target(@visits(), begin)))
    and way_in.cube == @cubes[begin]
}

pub fn ListTour.reverse(edit self, job: Job, begin: Size, end: Size) {
  proved require begin < end <= job.seams.size, @has_cubes(job)

  claim never panics
  claim @visits() == reversed(old @visits(), begin, end)
  claim @has_cubes(job) and identical(@grid, old @grid)

  @tour.reverse(begin, end)
  @grid.follow_reversal(edit @cubes, job, @tour.visits, begin, end)
  prove every leg in 0..@cubes.size { @grid.is_around_leg(job, @cubes[leg], @visits(), leg) } by {
    if leg != begin and leg != end {
      cube.cube_survives_reversal(@grid, job, @cubes[leg], old @visits(), begin, end, leg)
    }
  }
}

pub fn ListTour.shift(edit self, job: Job, begin: Size, end: Size, to: Size) {
  proved require is_shift(job.seams.size, begin, end, to), @has_cubes(job)

  claim never panics
  claim @visits() == shifted(old @visits(), begin, end, to)
  claim @has_cubes(job) and identical(@grid, old @grid)

  // These three reversals add up to the shift.
  proof three_reversals_shift(@visits(), begin, end, to)
  (low, middle, high) = shift_cuts(begin, end, to)
  @reverse(job, low, middle)
  @reverse(job, middle, high)
  @reverse(job, low, high)
}
