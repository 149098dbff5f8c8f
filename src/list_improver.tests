import ./geometry { Vec3, ticks_per_unit }
import ./helpers { GridJob, parse, with_one_way }
import ./tour { Visit }

// The model follows the spec's words, and calls none of the program's code. It carries each seam's
// ends with it, and measures the whole tour for every try.
data Weld { visit: Visit, from: Vec3, to: Vec3, is_one_way: Bool }

fn model_air(start: Vec3, welds: [Weld]) -> Int {
  var torch = start, ticks = 0
  for weld in welds {
    gap = weld.from - torch
    length = (gap.x * gap.x + gap.y * gap.y + gap.z * gap.z).sqrt()
    ticks += (length * 1e9).round().to_int() else panic("the grid is small")
    torch = weld.to
  }

  ticks
}

fn model_reversal(welds: [Weld], first: Int, last: Int) -> List<Weld> {
  List.filled_by(welds.size, at => {
    if at < first or at > last { return welds[at] }
    weld = welds[first + last - at]
    visit = Visit.at_seam(weld.visit.seam(), not weld.visit.is_flipped())
    Weld { ..weld, visit, from: weld.to, to: weld.from }
  })
}

fn model_nearest_first(start: Vec3, given: [Weld]) -> List<Weld> {
  var welds = List<Weld>(), torch = start
  loop {
    var choices = List<Weld>()
    for weld in given {
      if welds.any(done => done.visit.seam() == weld.visit.seam()) { continue }
      choices.push(weld)
      if not weld.is_one_way { choices.append(model_reversal([weld], 0, 0)) }
    }

    next = choices.min_by(weld => model_air(torch, [weld])) else return welds
    torch = next.to
    welds.push(next)
  }
}

// The tours with the stretch put back at each place among the remaining seams, in order.
fn model_shifts(welds: [Weld], first: Int, count: Int) -> List<List<Weld>> {
  rest = welds[..first] + welds[first + count..]
  List.filled_by(rest.size + 1, at => rest[..at] + welds[first..first + count] + rest[at..])
}

fn model_improve(job: Job, tolerance: Int) -> (List<Visit>, Int) {
  var moves = 0
  var welds = List.filled_by(job.seams.size, seam => Weld {
    visit: Visit.at_seam(seam, false),
    from: job.seams[seam].ends[0],
    to: job.seams[seam].ends[1],
    is_one_way: job.seams[seam].is_one_way,
  })

  is_rearranged = job.asks_to_rearrange or welds.any(weld => weld.is_one_way)
  nearest = model_nearest_first(job.start, welds)
  if is_rearranged and model_air(job.start, welds) - model_air(job.start, nearest) > tolerance {
    welds = nearest
  }

  loop {
    moves_before = moves
    for first in 0..welds.size {
      for last in first..welds.size {
        if welds[first..last + 1].any(weld => weld.is_one_way) { continue }
        tried = model_reversal(welds, first, last)
        if model_air(job.start, welds) - model_air(job.start, tried) > tolerance {
          welds = tried
          moves += 1
        }
      }
    }

    for first in 0..if is_rearranged { welds.size } else { 0 } {
      for count in [1, 2, 3] {
        if first + count > welds.size { continue }
        tours = model_shifts(welds, first, count)
        best = tours.min_by(tried => model_air(job.start, tried)) else panic("there's a place")
        if model_air(job.start, welds) - model_air(job.start, best) > tolerance {
          welds = best
          moves += 1
        }
      }
    }

    if moves == moves_before { return (welds.map(weld => weld.visit), moves) }
  }
}

test "it agrees with a model that measures the whole tour for every try" (grid: GridJob) {
  tolerance = each(0, ticks_per_unit / 3, ticks_per_unit)
  improved = improve(grid.job(), tolerance)
  expect (improved.tour.visits, improved.moves) == model_improve(grid.job(), tolerance)
  expect improved == plain_improver.improve(grid.job(), tolerance)
}

test "it agrees with the model on a rearranged job" (grid: GridJob, mask: u16) {
  job = each(with_one_way(grid.job(), mask), Job { ..grid.job(), asks_to_rearrange: true })
  tolerance = each(0, ticks_per_unit)
  improved = improve(job, tolerance)
  expect (improved.tour.visits, improved.moves) == model_improve(job, tolerance)
  expect improved == plain_improver.improve(job, tolerance)
}

test "seams given from the far end are welded from the near one" {
  job = parse("start 0 0 0\nseam 9 0 0  7 0 0\nseam 6 0 0  4 0 0\nseam 3 0 0  1 0 0")
  improved = improve(job, 0)
  expect improved.tour.visits == [2, 1, 0].map(seam => Visit.at_seam(seam, true))
  expect air.total(job, improved.tour) == 3 * ticks_per_unit
}

test "a move that saves exactly the tolerance isn't taken" {
  job = parse("start 0 0 0\nseam 3 0 0  1 0 0")
  expect improve(job, 2 * ticks_per_unit).moves == 0
  expect improve(job, 2 * ticks_per_unit - 1).moves == 1
}

test "ties don't keep it going, even with no tolerance" {
  job = parse("start 0 0 0" + "\nseam 0.1 0.2 0.3  0.1 0.2 0.3".repeat(each(0, 1, 5)))
  expect improve(job, 0).moves == 0
}

test "a stretch isn't reversed if it holds a one-way seam whose ends are one point" {
  text = "start 0 0 0\nseam 9 0 0  7 0 0\nseam 5 0 0  5 0 0\nseam 3 0 0  1 0 0"
  job = with_one_way(parse(text), 0b010)
  expect improve(job, 0).tour.visits.has(Visit.at_seam(1, false))
}
