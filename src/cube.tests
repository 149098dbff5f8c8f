import random
import ./geometry { distance }
import ./helpers { Cell, at, sample_job }
import ./tour { Tour }

// Sets the tolerance one tick below what exchanging a-b and c-d saves, and tries many grids.
fn expect_touch_if_it_pays(a: Position, b: Position, c: Position, d: Position) {
  saving = distance(a, b) + distance(c, d) - distance(a, c) - distance(b, d)
  tolerance = Ticks.of(saving - 1) else return
  longest = max((b - a).length(), (d - c).length())
  for share in [1e-12, 0.001, 0.004, 0.01, 0.3, 1.0, 50.0] {
    grid = Grid.new(max(longest * share, tick), tolerance)
    expect grid.cube(a, b).touches(grid.cube(c, d))
    expect grid.cube(d, c).touches(grid.cube(a, b))
  }
}

test "cubes touch if an exchange beats the tolerance by one tick" (cell: Cell, seed: Int) {
  seams = cell.job(12, seed).seams
  for one in seams {
    for other in seams[..3] {
      expect_touch_if_it_pays(one.ends[0], one.ends[1], other.ends[0], other.ends[1])
    }
  }
}

// On a line, the triangle inequality is tight, and only the slack is left to cover rounding.
test "cubes touch if air moves along a line only just overlap" (seed: Int) {
  var rng = random.new(seed)
  for (origin, length) in [(0.0, 1e-8), (0.0, 100.0), (-9e8, 1e-6), (-9e8, 1.0), (-9e8, 9e8)] {
    a = origin + rng.float() * length / 10
    b = a + rng.float() * length
    c = b - rng.float() * (b - a) / 1000
    d = c + rng.float() * length
    expect_touch_if_it_pays(at(a, 0, 0), at(b, 0, 0), at(c, 0, 0), at(d, 0, 0))
    expect_touch_if_it_pays(at(1, 2, a), at(1, 2, b), at(1, 2, c), at(1, 2, d))
  }
}

test "a stretch's cube touches if shifting it beats the tolerance by one tick" (
  cell: Cell,
  seed: Int,
) {
  seams = cell.job(12, seed).seams
  for stretch in seams {
    for leg in seams[..3] {
      ([head, tail], [from, to]) = (stretch.ends, leg.ends)
      added = distance(from, head) + distance(tail, to) - distance(from, to)
      for share in [1e-12, 0.001, 0.01, 0.3] {
        for tolerance in [0, distance(head, tail) / 2] {
          grid = Grid.new(max((to - from).length() * share, tick), tolerance)
          expect grid.cube_for_shift(head, tail, added + tolerance + 1).touches(grid.cube(from, to))
        }
      }
    }
  }
}

test "touching is the same from both sides, and every cube touches everywhere" (a: Cube, b: Cube) {
  expect a.touches(b) == b.touches(a)
  expect a.touches(a) and a.touches(everywhere)
}

test "cubes that are apart on any one axis don't touch" {
  grid = Grid.new(1, 0)
  (x, y, z) = each((20.0, 0.0, 0.0), (0.0, -20.0, 0.0), (0.0, 0.0, 20.0))
  here = grid.cube(at(0, 0, 0), at(3, 4, 0))
  expect not here.touches(grid.cube(at(x, y, z), at(x + 3, y + 4, z)))
}

test "an outlier doesn't put the rest of a job in one cell" {
  var job = sample_job(400, 1)
  job.start = at(9e8, 0, 0)
  expect Grid.fitting(job, Tour.as_given(400).visits, 0).cells_per_unit > 0.1
}

test "clusters get cells that are fine enough for their own air moves" {
  var job = sample_job(400, 1)
  far = Vec3 { x: 1e7, y: 0, z: 0 }
  for at, edit seam in job.seams {
    spot = Vec3 { x: F64(at), y: 0, z: 0 } + far * F64(at / 200)
    seam.ends = [spot, spot]
  }

  expect Grid.fitting(job, Tour.as_given(400).visits, 0).cells_per_unit > 0.01
}

test "a search finds the first cube that's touched, in a whole block or in the rest" {
  here = Cube { x: 9, y: 9, z: 9, side: 1 }
  var others = List.filled(140, Cube { x: 9, y: 99, z: 9, side: 1 })
  expect here.first_touched(others) is none
  first = each(0, 63, 64, 127, 128, 139)
  (others[first], others[139]) = (here, here)
  expect here.first_touched(others) == first
}

test "cubes that follow a reversal are those of the new tour" {
  job = sample_job(70, 1)
  var tour = Tour.as_given(70)
  grid = Grid.fitting(job, tour.visits, 0)
  var cubes = grid.cubes(job, tour.visits)
  (begin, end) = each((0, 1), (0, 70), (1, 70), (5, 7), (5, 61), (69, 70))
  tour.reverse(begin, end)
  grid.follow_reversal(edit cubes, job, tour.visits, begin, end)
  expect cubes == grid.cubes(job, tour.visits)
}

// Near zero these lengths are a few ticks, and far from it a few of the smallest steps of a float.
test "cubes touch if an exchange only pays by rounding, or by less than floats can place" {
  (origin, length, cell) = each((0.0, 3e-9, tick), (9e8, 1e-6, 3e-8))
  var rng = random.new(1)
  for _ in 0..4000 {
    [a, b, c, d] =
      List.filled_by(4, _ => at(origin + rng.float() * length, 0, 0)) else panic("there are four")
    saving = distance(a, b) + distance(c, d) - distance(a, c) - distance(b, d)
    grid = Grid.new(cell, Ticks.of(saving - 1) else continue)
    expect grid.cube(a, b).touches(grid.cube(c, d))
  }
}

// Both old moves round up and both new ones round down, so the exchange saves two ticks where it
// really saves almost nothing. The cubes shrink by the tolerance, and only their margin in ticks
// keeps them touching wherever the cells' edges fall.
test "cubes touch if all four air moves round in the exchange's favor" {
  grid = Grid.new(each(1.1, 1.3) * tick, 1)
  for step in 0..100 {
    [a, b, c, d] = [0.0, 1.505, 1.495, 3.0].map(x => at((x + F64(step) / 50) * tick, 0, 0))
      else panic("there are four")
    expect distance(a, b) + distance(c, d) - distance(a, c) - distance(b, d) == 2
    expect grid.cube(a, b).touches(grid.cube(c, d))
  }
}
