// The straightforward improver. It keeps the tour as a list of visits, and reverses a stretch as
// soon as that pays. It takes the plain improver's moves in the same order, but skips most of the
// tries: those whose legs are calm, whose cubes don't touch, or that a rough measure rules out.
part proofs/list_improver

import cpu/simd512
import ./air
import ./cube { Cube, Grid }
import ./ends { Ends, WayIn }
import ./first_tour
import ./geometry { Ticks }
import ./job { Job }
import ./legs { air_distance, point, source, target }
import ./list_tour { ListTour }
import ./plain_improver
import ./rules {
  improved, is_max_end, is_on_course, none_pays, paying_place, pays, shifts_from, swept, swept_from,
}
import ./runs { Runs, skip_growing }
import ./shift
import ./shortcuts { Shortcuts, position_is_tried }
import ./tour { Improved, Visit }

pub fn improve(job: Job, tolerance: Ticks) -> Improved {
  claim same as plain_improver.improve
  claim terminates
  claim rules.is_answer(job, tolerance, result)
  claim rules.is_good_answer(job, tolerance, result) by {
    rules.answer_is_good(job, tolerance, result)
  }

  spec whole = improved(job, tolerance, rules.first_tour(job, tolerance))

  // The moves can be counted wherever the plain improver can do so.
  prove plain_improver.improve.after(plain_improver.improve.passes()).moves == whole.moves

  first = first_tour.choose(job, tolerance)
  var list = ListTour.of(job, first, tolerance), moves = 0
  var shortcuts = Shortcuts.new(job, first.visits, tolerance)
  loop {
    // What the shortcuts remember is true of the tour at the start of each round.
    invariant shortcuts.are_ready_to_reverse(job, tolerance, list.visits(), 0, 1)
    invariant moves >= 0 and is_on_course(whole, moves, improved(job, tolerance, list.visits()))
    decreases air_distance(job, list.visits())

    proof rules.take_round(job, tolerance, list.visits())
    var taken = sweep(job, edit list, edit shortcuts, tolerance)
    if job.is_rearranged() {
      taken += sweep_shifts(job, edit list, edit shortcuts, tolerance)
    }

    if taken == 0 { return Improved { first, tour: list.tour, moves } }
    moves += taken
    shortcuts.end_round(job, list.visits(), tolerance)
  }
}

// Tries every stretch that may be reversed once, and returns how many it reversed.
simd fn sweep(job: Job, edit list: ListTour, edit shortcuts: Shortcuts, tolerance: Ticks) -> Int {
  proved require list.visits().size == job.seams.size
  proved require shortcuts.are_ready_to_reverse(job, tolerance, list.visits(), 0, 1)

  spec whole = swept(job, tolerance, old list.visits())
  claim list.visits() == whole.visits and result == whole.moves
  claim shortcuts.have_tried_reversals(job, tolerance, list.visits())
  claim never panics

  simd512.enable()
  list.fit_cubes(job, tolerance)
  var moves = 0
  for begin in 0..job.seams.size {
    // Following the rules from here would finish the same sweep.
    invariant is_on_course(
      whole,
      moves,
      swept_from(job, tolerance, list.visits(), begin, begin + 1),
    )

    if shortcuts.ends_to_try(job, list.visits(), begin, tolerance) is some(ends) {
      moves += reverse_from(job, edit list, edit shortcuts, begin, ends, tolerance)
    }

    proof position_is_tried(shortcuts, job, tolerance, list.visits(), begin)
  }

  moves
}

// Tries the stretches that begin at one position, and returns how many it reversed.
inline fn reverse_from(
  job: Job,
  edit list: ListTour,
  edit shortcuts: Shortcuts,
  begin: Size,
  to_try: Ends,
  tolerance: Ticks,
) -> Int {
  proved require begin < to_try.next <= to_try.max,
    is_max_end(job, list.visits(), begin, to_try.max)
  proved require shortcuts.are_ready_to_reverse(job, tolerance, list.visits(), begin, to_try.next)
  proved require list.is_ready(job, tolerance)

  spec whole = swept_from(job, tolerance, old list.visits(), begin, to_try.next)
  spec past_all = job.seams.size + 1
  claim is_on_course(whole, result, swept_from(job, tolerance, list.visits(), begin, past_all))
  claim shortcuts.are_ready_to_reverse(job, tolerance, list.visits(), begin, past_all)
  claim list.is_ready(job, tolerance) and 0 <= result <= job.seams.size
  claim never panics

  var ends = to_try, way_in = list.way_in(job, begin), moves = 0
  while not ends.is_empty() {
    invariant shortcuts.are_ready_to_reverse(job, tolerance, list.visits(), begin, ends.next)
    invariant list.is_ready(job, tolerance) and is_max_end(job, list.visits(), begin, ends.max)
    invariant 0 <= moves and begin + moves < ends.next <= ends.max + 1
    invariant is_on_course(
      whole,
      moves,
      swept_from(job, tolerance, list.visits(), begin, ends.next),
    )
    decreases ends.max + 1 - ends.next

    end = take_end(job, list, edit shortcuts.runs, begin, way_in, edit ends, tolerance)
      else continue
    proof measure_try(job, tolerance, list.visits(), begin, end, ends.max)
    if way_in.pays_up_to(end, job, list.visits(), tolerance) {
      proof unfold tour.reversed_each(list.visits(), [begin, end], 1) 2
      shortcuts.follow_reversals(job, list.visits(), [begin, end], tolerance)
      ends.follow_reversal()
      list.reverse(job, begin, end)
      way_in = list.way_in(job, begin)
      moves += 1
    }
  }

  proof rules.skip_past_max_end(job, tolerance, list.visits(), begin, ends.max)
  moves
}

// Takes one or more of `ends`, and returns the last if it has to be measured. No other one pays.
inline fn take_end(
  job: Job,
  list: ListTour,
  edit runs: Runs,
  begin: Size,
  way_in: WayIn,
  edit ends: Ends,
  tolerance: Ticks,
) -> Size? {
  proved require list.is_ready(job, tolerance), runs.are_of(job, list.visits())
  proved require begin < ends.next <= ends.max <= job.seams.size, list.is_way_in(way_in, job, begin)

  claim never panics
  claim runs.are_of(job, list.visits()) and ends.max == old ends.max
  claim old ends.next < ends.next <= ends.max + 1
  claim if result is some(end) { end == ends.next - 1 }
  claim none_pays(job, tolerance, list.visits(), begin, old ends.next, result else ends.next)
  claim swept_from(job, tolerance, list.visits(), begin, old ends.next)
    == swept_from(job, tolerance, list.visits(), begin, result else ends.next)

  (visits, cubes) = (list.visits(), list.cubes[..])
  skipped = way_in.cube.first_touched(cubes[ends.next..ends.max + 1]) else {
    proof skip_apart(list.grid, job, visits, cubes, begin, ends.next, ends.max + 1)
    ends.clear()
    return none
  }

  end = ends.next + skipped
  proof skip_apart(list.grid, job, visits, cubes, begin, ends.next, end)
  if ends.go_past(end, job, visits, edit runs, way_in, tolerance, leg => cubes[leg]) { return end }
  proof skip_growing(job, tolerance, visits, begin, end, ends.next)
  none
}

// Tries every stretch of up to three seams once, and returns how many it shifted.
fn sweep_shifts(job: Job, edit list: ListTour, edit shortcuts: Shortcuts, tolerance: Ticks) -> Int {
  proved require list.visits().size == job.seams.size, job.is_rearranged()
  proved require shortcuts.have_tried_reversals(job, tolerance, list.visits())

  spec whole = shifts_from(job, tolerance, old list.visits(), 0, 1)
  claim list.visits() == whole.visits and result == whole.moves
  claim shortcuts.have_tried_shifts(job, tolerance, list.visits())
  claim never panics

  list.fit_cubes(job, tolerance)
  var (begin, end) = shortcuts.first_stretch(job, list.visits(), tolerance), moves = 0
  while begin < job.seams.size {
    invariant shortcuts.are_ready_to_shift(job, tolerance, list.visits(), begin, end)
    invariant list.is_ready(job, tolerance) and 0 <= moves < 2 * begin + end
    invariant is_on_course(whole, moves, shifts_from(job, tolerance, list.visits(), begin, end))
    decreases 3 * job.seams.size - 2 * begin - end

    if best_place(job, list, edit shortcuts.runs, begin, end, tolerance) is some(to) {
      shortcuts.follow_shift(job, list.visits(), begin, end, to, tolerance)
      list.shift(job, begin, end, to)
      moves += 1
    }

    (begin, end) = shortcuts.stretch_after(job, list.visits(), begin, end, tolerance)
  }

  moves
}

// Only measures the places whose cubes touch the stretch's.
simd fn best_place(
  job: Job,
  list: ListTour,
  edit runs: Runs,
  begin: Size,
  end: Size,
  tolerance: Ticks,
) -> Size? {
  proved require begin < end <= job.seams.size, list.is_ready(job, tolerance)
  proved require runs.are_of(job, list.visits())

  claim never panics
  claim runs.are_of(job, list.visits())
  claim result == paying_place(job, tolerance, list.visits(), begin, end)

  simd512.enable()
  (visits, grid, cubes) = (list.visits(), list.grid, list.cubes[..])
  var search = shift.Search.new(job, visits, begin, end, tolerance), from = 0
  probe = grid.cube_for_shift(search.head, search.tail, search.freed)
  spec fresh = search
  while probe.first_touched(cubes[from..]) is some(skipped) {
    invariant search.is_like(fresh) and search.has_tried(job, visits, from) and from <= cubes.size
    invariant runs.are_of(job, visits)

    proof shift.skip_apart(search, job, visits, grid, cubes, probe, from, from + skipped)
    from = search.try_runs(job, visits, edit runs, from + skipped, leg => probe.touches(cubes[leg]))
  }

  proof shift.skip_apart(search, job, visits, grid, cubes, probe, from, cubes.size)
  search.best
}
