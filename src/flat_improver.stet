// The fast improver. It goes through the plain improver's tries in the same order, but skips those
// whose cubes don't touch, and measures the rest exactly. So it takes the same moves.
import cpu/simd512
import ./air
import ./endgame
import ./flat_tour { FlatTour }
import ./geometry { Ticks }
import ./job { Job }
import ./plain_improver
import ./tour { Improved }

// The endgame is quicker once a sweep takes no more than one move for this many seams.
const endgame_share = 3

pub fn improve(job: Job, tolerance: Ticks) -> Improved {
  tested claim same as plain_improver.improve

  var flat = FlatTour.as_given(job, tolerance), moves = 0
  flat.fit_cubes(job, tolerance)
  loop {
    taken = sweep(job, edit flat, tolerance)
    if taken == 0 { break }
    moves += taken
    flat.fit_cubes(job, tolerance)
    if taken > flat.size / endgame_share { continue }
    if endgame.finish(job, edit flat, tolerance, max_listed: 2 * flat.size) is some(rest) {
      moves += rest
      break
    }
  }

  Improved { tour: flat.tour(), moves }
}

// Tries every stretch once, and returns how many it reversed.
simd fn sweep(job: Job, edit flat: FlatTour, tolerance: Ticks) -> Int {
  simd512.enable()
  var moves = 0, cuts = List<Size>()
  for first in 0..flat.size {
    find_moves(job, flat, first, tolerance, edit cuts)
    if cuts.size > 1 { flat.reverse_each(job, cuts) }
    moves += cuts.size - 1
  }

  moves
}

// Leaves `first` in `cuts`, and then the position after each stretch from there that's to be
// reversed. None has to be reversed yet, since all that a later try sees of it is its new head.
inline fn find_moves(
  job: Job,
  flat: FlatTour,
  first: Size,
  tolerance: Ticks,
  edit cuts: List<Size>,
) {
  cuts.clear()
  cuts.push(first)
  visits = flat.visits()
  before = air.torch_before(job, visits, first)
  var head = air.entry(job, visits[first]), probe = flat.cube(first), leg = first
  while leg < flat.size {
    leg = flat.next_touching(probe, leg + 1)
    tail = air.exit(job, visits[leg - 1])
    if air.exchange_pays(before, head, tail, air.entry_at(job, visits, leg), tolerance) {
      cuts.push(leg)
      (head, probe) = (tail, flat.grid.cube(before, tail))
    }
  }
}
