// The fast improver. It goes through the plain improver's tries in the same order, but skips those
// whose legs are calm or whose cubes don't touch, and measures the rest. So it takes the same
// moves.
part proofs/flat_improver

import cpu/simd512
import ./air
import ./cube { Cube }
import ./endgame
import ./ends { Ends, WayIn }
import ./first_tour
import ./flat_tour { FlatTour }
import ./geometry { Ticks }
import ./job { Job }
import ./legs { air_distance, point, source, target }
import ./plain_improver
import ./rules {
  each_pays, improved, is_max_end, is_on_course, none_pays, paying_place, pays, shifts_from, swept,
  swept_from,
}
import ./runs { Runs, growth, skip_growing }
import ./shift
import ./shortcuts { Shortcuts, position_is_tried }
import ./tour { Improved, Visit, are_cuts, reversed_each }

// The endgame is quicker once a sweep takes no more than one move for this many seams. It only
// knows of reversals, so a rearranged job never has one.
const endgame_share = 3

pub fn improve(job: Job, tolerance: Ticks) -> Improved {
  claim same as plain_improver.improve
  claim terminates
  claim rules.is_answer(job, tolerance, result)
  claim rules.is_good_answer(job, tolerance, result) by {
    rules.answer_is_good(job, tolerance, result)
  }

  spec whole = improved(job, tolerance, rules.first_tour(job, tolerance))

  // The moves can be counted wherever the plain improver can do so.
  prove plain_improver.improve.after(plain_improver.improve.passes()).moves == whole.moves

  first = first_tour.choose(job, tolerance)
  var flat = FlatTour.of(job, first, tolerance), moves = 0
  var shortcuts = Shortcuts.new(job, first.visits, tolerance)
  var few_moves = flat.size / endgame_share
  flat.fit_cubes(job, tolerance)
  loop {
    invariant shortcuts.are_ready_to_reverse(job, tolerance, flat.visits(), 0, 1)
    invariant flat.is_ready(job, tolerance)
    invariant moves >= 0 and is_on_course(whole, moves, improved(job, tolerance, flat.visits()))
    decreases air_distance(job, flat.visits())

    proof rules.take_round(job, tolerance, flat.visits())
    var taken = sweep(job, edit flat, edit shortcuts, tolerance)
    if job.is_rearranged() {
      taken += sweep_shifts(job, edit flat, edit shortcuts, tolerance)
    }

    if taken == 0 { break }
    moves += taken
    shortcuts.end_round(job, flat.visits(), tolerance)
    flat.fit_cubes(job, tolerance)
    if taken > few_moves or job.is_rearranged() { continue }
    if endgame.finish(job, edit flat, tolerance, max_listed: 2 * flat.size) is some(rest) {
      moves += Int(rest)
      break
    }

    // Finding that there's too much to list can take longer than a sweep.
    few_moves = taken / 2
  }

  Improved { first, tour: flat.tour(), moves }
}

// Tries every stretch that may be reversed once, and returns how many it reversed.
simd fn sweep(job: Job, edit flat: FlatTour, edit shortcuts: Shortcuts, tolerance: Ticks) -> Int {
  proved require flat.is_ready(job, tolerance)
  proved require shortcuts.are_ready_to_reverse(job, tolerance, flat.visits(), 0, 1)

  spec whole = swept(job, tolerance, old flat.visits())
  claim flat.visits() == whole.visits and result == whole.moves
  claim shortcuts.have_tried_reversals(job, tolerance, flat.visits())
  claim flat.is_ready(job, tolerance)
  claim never panics

  simd512.enable()
  var moves = 0, cuts = List<Size>()
  for begin in 0..flat.size {
    invariant shortcuts.are_ready_to_reverse(job, tolerance, flat.visits(), begin, begin + 1)
    invariant flat.size == old flat.size and flat.is_ready(job, tolerance)
    invariant 0 <= moves <= begin * tour.max_seams
    invariant is_on_course(
      whole,
      moves,
      swept_from(job, tolerance, flat.visits(), begin, begin + 1),
    )

    if shortcuts.ends_to_try(job, flat.visits(), begin, tolerance) is some(ends) {
      find_moves(job, flat, edit shortcuts.runs, begin, ends, tolerance, edit cuts)
      if cuts.size > 1 {
        proof rules.within_max_end(job, flat.visits(), begin, cuts[cuts.size - 1], ends.max)
        shortcuts.follow_reversals(job, flat.visits(), cuts, tolerance)
        flat.reverse_each(job, cuts)
        moves += cuts.size - 1
      }
    }

    proof position_is_tried(shortcuts, job, tolerance, flat.visits(), begin)
  }

  moves
}

// Leaves `begin` in `cuts`, and then the end of each stretch from there that's to be reversed. None
// has to be reversed yet, since all that a later try sees of it is its new head.
inline fn find_moves(
  job: Job,
  flat: FlatTour,
  edit runs: Runs,
  begin: Size,
  to_try: Ends,
  tolerance: Ticks,
  edit cuts: List<Size>,
) {
  // Testing this once takes guards out of the loop.
  require 0 < to_try.next <= to_try.max <= flat.size
  proved require begin < flat.size, flat.is_ready(job, tolerance), runs.are_of(job, flat.visits())
  proved require begin < to_try.next <= to_try.max,
    is_max_end(job, flat.visits(), begin, to_try.max)
  proved require none_pays(job, tolerance, flat.visits(), begin, begin + 1, to_try.next)

  spec whole = swept_from(job, tolerance, flat.visits(), begin, to_try.next)
  claim never panics
  claim runs.are_of(job, flat.visits())
  claim cuts.size > 1 or none_pays(job, tolerance, flat.visits(), begin, begin + 1, flat.size + 1)
  claim are_moves(job, tolerance, flat.visits(), begin, cuts, to_try.max)
    and cuts.size <= flat.size + 1
  claim is_on_course(
    whole,
    cuts.size - 1,
    swept_from(
      job,
      tolerance,
      reversed_each(flat.visits(), cuts, cuts.size - 1),
      begin,
      flat.size + 1,
    ),
  )

  cuts.clear()
  cuts.push(begin)
  visits = flat.visits()
  prove legs.is_for(job, visits)
  prove legs.has_ends(job, visits, begin)
  before = air.torch_before(job, visits, begin)
  var way_in = WayIn { before, head: air.entry(job, visits[begin]), cube: flat.cube(begin) }
  var ends = to_try
  proof unfold reversed_each(visits, cuts, 0)
  while not ends.is_empty() {
    // The tour as it will be once the moves so far have been made.
    spec now = reversed_each(visits, cuts, cuts.size - 1)

    invariant runs.are_of(job, visits) and ends.max == to_try.max
    invariant begin + cuts.size <= ends.next <= ends.max + 1
    invariant are_moves(job, tolerance, visits, begin, cuts, ends.next - 1)
    invariant cuts.size > 1 or none_pays(job, tolerance, visits, begin, begin + 1, ends.next)
    invariant is_way_in(way_in, job, flat, cuts)
    invariant is_on_course(whole, cuts.size - 1, swept_from(job, tolerance, now, begin, ends.next))
    decreases ends.max + 1 - ends.next

    spec earlier = cuts
    end = take_end(job, flat, edit runs, cuts, way_in, edit ends, tolerance) else continue
    proof measure_try(job, tolerance, visits, cuts, end, ends.max)
    if way_in.pays_up_to(end, job, visits, tolerance) {
      tail = air.exit(job, visits[end - 1])
      cuts.push(end)
      ends.follow_reversal()
      way_in = WayIn { before, head: tail, cube: flat.grid.cube(before, tail) }
      proof add_move(job, tolerance, visits, earlier, cuts)
      proof cube.own_cube_is_around(flat.grid, job, source(visits, begin), source(visits, end))
    }
  }

  proof skip_past_max_end(job, tolerance, visits, cuts, ends.max)
}

// Takes one or more of `ends`, and returns the last if it has to be measured. No other one would
// pay, once the moves in `cuts` had been made.
inline fn take_end(
  job: Job,
  flat: FlatTour,
  edit runs: Runs,
  cuts: [Size],
  way_in: WayIn,
  edit ends: Ends,
  tolerance: Ticks,
) -> Size? {
  proved require flat.is_ready(job, tolerance), runs.are_of(job, flat.visits())
  proved require cuts.size >= 1, are_cuts(cuts, ends.next - 1), ends.next <= ends.max <= flat.size
  proved require is_way_in(way_in, job, flat, cuts)

  spec now = reversed_each(flat.visits(), cuts, cuts.size - 1)
  claim never panics
  claim runs.are_of(job, flat.visits()) and ends.max == old ends.max
  claim old ends.next < ends.next <= ends.max + 1
  claim if result is some(end) { end == ends.next - 1 }
  claim none_pays(job, tolerance, now, cuts[0], old ends.next, result else ends.next)
  claim swept_from(job, tolerance, now, cuts[0], old ends.next)
    == swept_from(job, tolerance, now, cuts[0], result else ends.next)

  end = flat.next_touching(way_in.cube, ends.next)
  proof skip_apart(job, flat, cuts, way_in.cube, ends.next, min(end, ends.max + 1))
  if end > ends.max {
    ends.clear()
    return none
  }

  if ends.go_past(end, job, flat.visits(), edit runs, way_in, tolerance, leg => flat.cube(leg)) {
    return end
  }

  proof skip_hopeless(job, tolerance, flat.visits(), cuts, end, ends.next)
  none
}

// Tries every stretch of up to three seams once, and returns how many it shifted.
fn sweep_shifts(job: Job, edit flat: FlatTour, edit shortcuts: Shortcuts, tolerance: Ticks) -> Int {
  proved require flat.is_ready(job, tolerance), job.is_rearranged()
  proved require shortcuts.have_tried_reversals(job, tolerance, flat.visits())

  spec whole = shifts_from(job, tolerance, old flat.visits(), 0, 1)
  claim flat.visits() == whole.visits and result == whole.moves
  claim shortcuts.have_tried_shifts(job, tolerance, flat.visits())
  claim flat.is_ready(job, tolerance)
  claim never panics

  var (begin, end) = shortcuts.first_stretch(job, flat.visits(), tolerance), moves = 0
  while begin < job.seams.size {
    invariant shortcuts.are_ready_to_shift(job, tolerance, flat.visits(), begin, end)
    invariant flat.is_ready(job, tolerance) and 0 <= moves < 2 * begin + end
    invariant is_on_course(whole, moves, shifts_from(job, tolerance, flat.visits(), begin, end))
    decreases 3 * job.seams.size - 2 * begin - end

    if best_place(job, flat, edit shortcuts.runs, begin, end, tolerance) is some(to) {
      shortcuts.follow_shift(job, flat.visits(), begin, end, to, tolerance)
      flat.shift(job, begin, end, to)
      moves += 1
    }

    (begin, end) = shortcuts.stretch_after(job, flat.visits(), begin, end, tolerance)
  }

  moves
}

// Only measures the places whose cubes touch the stretch's.
simd fn best_place(
  job: Job,
  flat: FlatTour,
  edit runs: Runs,
  begin: Size,
  end: Size,
  tolerance: Ticks,
) -> Size? {
  proved require begin < end <= flat.size, flat.is_ready(job, tolerance)
  proved require runs.are_of(job, flat.visits())

  claim never panics
  claim runs.are_of(job, flat.visits())
  claim result == paying_place(job, tolerance, flat.visits(), begin, end)

  simd512.enable()
  var search = shift.Search.new(job, flat.visits(), begin, end, tolerance), from = 0
  probe = flat.grid.cube_for_shift(search.head, search.tail, search.freed)
  spec fresh = search
  while from <= flat.size {
    invariant search.is_like(fresh) and search.has_tried(job, flat.visits(), from)
    invariant runs.are_of(job, flat.visits())

    leg = flat.next_touching(probe, from)
    proof shift.skip_apart(search, job, flat.visits(), flat.grid, flat.cubes(), probe, from, leg)
    from = search.try_runs(job, flat.visits(), edit runs, leg, at => probe.touches(flat.cube(at)))
  }

  search.best
}
