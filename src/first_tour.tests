import ./geometry { ticks_per_unit }
import ./helpers { parse }

fn nearest_steps(text: Str) -> List<(Size, Bool)> {
  nearest_first(parse(text)).visits.map(visit => (visit.seam(), visit.is_flipped()))
}

test "the nearest-first tour enters a one-way seam at its first point, and another at either" {
  expect nearest_steps("start 0 0 0\noneway 9 0 0  1 0 0\nseam 7 0 0  5 0 0")
    == [(1, true), (0, false)]
}

test "a tie goes to the lower seam number, and then to the direction as given" {
  expect nearest_steps("start 0 0 0\nseam 9 0 0  1 0 0\nseam -1 0 0  -9 0 0")
    == [(0, true), (1, false)]
  expect nearest_steps("start 0 0 0\nseam 1 0 0  -1 0 0") == [(0, false)]
}

test "ends that are as near to a billionth are a tie" {
  expect nearest_steps("start 0 0 0\nseam 1.0000000004 0 0  1 0 0") == [(0, false)]
}

test "it replaces the given tour only if it's shorter by more than the tolerance" {
  job = parse("start 0 0 0\noneway 3 0 0  0 0 0\noneway 1 0 0  3 0 0")
  expect choose(job, 3 * ticks_per_unit) == Tour.as_given(2)
  expect choose(job, 3 * ticks_per_unit - 1) == nearest_first(job)
  expect nearest_first(job) != Tour.as_given(2)
}

test "a job with no one-way seam keeps its given tour, unless it asks to be rearranged" {
  job = parse("start 0 0 0\nseam 3 0 0  1 0 0")
  expect choose(job, 0) == Tour.as_given(1)
  expect choose(Job { ..job, asks_to_rearrange: true }, 0).visits == [Visit.at_seam(0, true)]
}
