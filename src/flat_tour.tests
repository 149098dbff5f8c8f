import random
import ./helpers { Cell, sample_job }

// The tour as given, with its cubes.
pub fn fitted(job: Job, tolerance: Ticks) -> FlatTour {
  var flat = FlatTour.of(job, Tour.as_given(job.seams.size), tolerance)
  flat.fit_cubes(job, tolerance)
  flat
}

fn expect_same_as_one_by_one(job: Job, cuts: [Size]) {
  var flat = fitted(job, 0), expected = Tour.as_given(job.seams.size)
  flat.reverse_each(job, cuts)
  for cut in cuts[1..] { expected.reverse(cuts[0], cut) }
  expect flat.tour() == expected
  expect List.filled_by(flat.size + 1, leg => flat.cube(leg))
    == flat.grid.cubes(job, expected.visits)
}

test "a reversal may begin and end at the edges of blocks, and of the tour" {
  size = each(127, 128, 129)
  cuts: List<Size> = [each(0, 1, 62, 63), each(64, 65, 126, size)]
  expect_same_as_one_by_one(sample_job(size, 1), cuts)
}

test "reversals made together are the same as those made one by one" (seed: Int, count: u8) {
  var rng = random.new(seed)
  size = Int(count) + 1
  var cuts = List.filled_by(2 + rng.below(8), _ => Size(rng.below(size + 1)))
  cuts.sort()
  cuts.dedup()
  if cuts.size >= 2 { expect_same_as_one_by_one(sample_job(size, seed), cuts) }
}

test "a search finds the next leg whose cube touches, or else the last leg" {
  flat = fitted(Cell.rail.job(each(127, 128, 150), 1), 0)
  probe = flat.cube(each(5, 70))
  var expected = flat.size
  for from in reverse 0..=flat.size {
    if probe.touches(flat.cube(from)) { expected = from }
    expect flat.next_touching(probe, from) == expected
  }
}

test "a long reversal swaps blocks from both ends, whatever is left in its middle" {
  begin = each(0, 5)
  length = each(128, 129, 256, 257, 295)
  expect_same_as_one_by_one(sample_job(300, 1), [begin, begin + length])
}
