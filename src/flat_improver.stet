// The fast improver. It goes through the plain improver's tries in the same order, but skips those
// whose legs are calm or whose cubes don't touch, and measures the rest. So it takes the same
// moves.
part proofs/flat_improver

import cpu/simd512
import ./air
import ./changes { Changes, marks_cover_reversal, reversals_are_tried, skip_calm_reversals }
import ./cube { Cube }
import ./endgame
import ./first_tour
import ./flat_tour { FlatTour }
import ./geometry { Ticks }
import ./job { Job }
import ./legs { air_distance, point, source, target }
import ./plain_improver
import ./rules {
  each_pays, improved, is_on_course, none_pays, paying_place, pays, shifts_from, swept, swept_from,
}
import ./runs { Crowding, Runs, forgetting_is_enough, growth, skip_growing }
import ./shift
import ./shortcuts { Shortcuts }
import ./tour { Improved, Visit, are_cuts, reversed_each }

// The endgame is quicker once a sweep takes no more than one move for this many seams. It only
// knows of reversals, so a rearranged job never has one.
const endgame_share = 3

pub fn improve(job: Job, tolerance: Ticks) -> Improved {
  claim same as plain_improver.improve
  claim terminates
  claim rules.is_answer(job, tolerance, result)
  claim rules.is_good_answer(job, tolerance, result) by {
    rules.answer_is_good(job, tolerance, result)
  }

  spec whole = improved(job, tolerance, rules.first_tour(job, tolerance))

  // The moves can be counted wherever the plain improver can do so.
  prove plain_improver.improve.after(plain_improver.improve.passes()).moves == whole.moves

  first = first_tour.choose(job, tolerance)
  var flat = FlatTour.of(job, first, tolerance), moves = 0
  var shortcuts = Shortcuts.new(job, first.visits, tolerance)
  var few_moves = flat.size / endgame_share
  flat.fit_cubes(job, tolerance)
  loop {
    invariant shortcuts.are_ready_to_reverse(job, tolerance, flat.visits(), 0, 1)
    invariant flat.is_ready(job, tolerance)
    invariant moves >= 0 and is_on_course(whole, moves, improved(job, tolerance, flat.visits()))
    decreases air_distance(job, flat.visits())

    proof rules.take_round(job, tolerance, flat.visits())
    var taken = sweep(job, edit flat, edit shortcuts.changes, edit shortcuts.runs, tolerance)
    if job.is_rearranged() {
      taken += sweep_shifts(job, edit flat, edit shortcuts, tolerance)
    }

    if taken == 0 { break }
    moves += taken
    shortcuts.end_round(job, flat.visits(), tolerance)
    flat.fit_cubes(job, tolerance)
    if taken > few_moves or job.is_rearranged() { continue }
    if endgame.finish(job, edit flat, tolerance, max_listed: 2 * flat.size) is some(rest) {
      moves += Int(rest)
      break
    }

    // Finding that there's too much to list can take longer than a sweep.
    few_moves = taken / 2
  }

  Improved { first, tour: flat.tour(), moves }
}

// Tries every stretch that may be reversed once, and returns how many it reversed.
simd fn sweep(
  job: Job,
  edit flat: FlatTour,
  edit changes: Changes,
  edit runs: Runs,
  tolerance: Ticks,
) -> Int {
  proved require flat.is_ready(job, tolerance)
  proved require changes.are_ready_to_reverse(job, tolerance, flat.visits(), 0)
  proved require runs.are_of(job, flat.visits())

  spec whole = swept(job, tolerance, old flat.visits())
  claim flat.visits() == whole.visits and result == whole.moves
  claim changes.are_ready_to_shift(job, tolerance, flat.visits(), 0)
  claim runs.are_of(job, flat.visits())
  claim flat.is_ready(job, tolerance)
  claim never panics

  simd512.enable()
  var moves = 0, cuts = List<Size>(), max_end = air.next_one_way(job, flat.visits(), 0)
  var recent = changes.next_recent(0)
  for begin in 0..flat.size {
    invariant flat.size == old flat.size and flat.is_ready(job, tolerance)
    invariant 0 <= moves <= begin * tour.max_seams
    invariant changes.are_ready_to_reverse(job, tolerance, flat.visits(), begin)
      and runs.are_of(job, flat.visits())
    invariant begin >= recent or changes.are_calm(begin, recent)
    invariant begin > max_end or rules.is_max_end(job, flat.visits(), begin, max_end)
    invariant is_on_course(
      whole,
      moves,
      swept_from(job, tolerance, flat.visits(), begin, begin + 1),
    )

    if begin > max_end { max_end = air.next_one_way(job, flat.visits(), begin) }
    if begin > recent { recent = changes.next_recent(begin) }

    // A stretch can only pay if it reaches a recent leg.
    from = min(max(begin, recent - 1), max_end)
    proof skip_calm_reversals(changes, job, tolerance, flat.visits(), begin, from + 1)
    find_moves(job, flat, begin, from, max_end, tolerance, edit runs, edit cuts)
    proof rules.max_end_survives(job, flat.visits(), cuts, cuts.size - 1, max_end)
    if cuts.size > 1 {
      spec (was, marked, laid_out) = (flat.visits(), changes, runs)
      end = cuts[cuts.size - 1]
      proof tour.only_stretch_changes(was, cuts)
      flat.reverse_each(job, cuts)
      changes.follow_reversal(begin, end)
      runs.forget(begin, end)
      proof marks_cover_reversal(marked, changes, job, tolerance, was, flat.visits(), begin, end)
      proof forgetting_is_enough(laid_out, runs, job, was, flat.visits(), begin, end)
      recent = begin
    }

    proof reversals_are_tried(changes, job, tolerance, flat.visits(), begin)
    proof if begin < max_end {
      rules.within_max_end(job, flat.visits(), begin, max_end, max_end)
    }

    moves += cuts.size - 1
  }

  moves
}

// Leaves `begin` in `cuts`, and then the position after each stretch from there that's to be
// reversed. None has to be reversed yet, since all that a later try sees of it is its new head. The
// stretches that end by `from` are known not to pay.
inline fn find_moves(
  job: Job,
  flat: FlatTour,
  begin: Size,
  from: Size,
  max_end: Size,
  tolerance: Ticks,
  edit runs: Runs,
  edit cuts: List<Size>,
) {
  proved require begin < flat.size, flat.is_ready(job, tolerance)
  proved require rules.is_max_end(job, flat.visits(), begin, max_end), begin <= from <= max_end
  proved require none_pays(job, tolerance, flat.visits(), begin, begin + 1, from + 1)
  proved require runs.are_of(job, flat.visits())

  claim never panics
  claim runs.are_of(job, flat.visits())
  claim cuts.size > 1 or none_pays(job, tolerance, flat.visits(), begin, begin + 1, flat.size + 1)
  claim are_moves(job, tolerance, flat.visits(), begin, cuts, max_end)
    and cuts.size <= flat.size + 1
  claim is_on_course(
    swept_from(job, tolerance, flat.visits(), begin, begin + 1),
    cuts.size - 1,
    swept_from(
      job,
      tolerance,
      reversed_each(flat.visits(), cuts, cuts.size - 1),
      begin + 1,
      begin + 2,
    ),
  )

  cuts.clear()
  cuts.push(begin)
  visits = flat.visits()
  prove legs.is_for(job, visits)
  prove legs.has_ends(job, visits, begin)
  before = air.torch_before(job, visits, begin)
  var head = air.entry(job, visits[begin]), probe = flat.cube(begin), leg = from
  var crowding = Crowding.new()
  proof unfold reversed_each(visits, cuts, 0)
  proof rules.skip_tries(job, tolerance, visits, begin, begin + 1, from + 1)
  while leg < max_end {
    // The tour as it will be once the moves so far have been made.
    spec now = reversed_each(visits, cuts, cuts.size - 1)

    invariant begin + cuts.size - 1 <= leg <= max_end
      and are_moves(job, tolerance, visits, begin, cuts, leg)
    invariant runs.are_of(job, visits)
    invariant cuts.size > 1 or none_pays(job, tolerance, visits, begin, begin + 1, leg + 1)
    invariant identical(head, point(job, target(now, begin)))
    invariant flat.grid.is_around_leg(job, probe, now, begin)
    invariant is_on_course(
      swept_from(job, tolerance, visits, begin, begin + 1),
      cuts.size - 1,
      swept_from(job, tolerance, now, begin, leg + 1),
    )

    spec (earlier, was) = (cuts, now)
    tried = leg
    leg = flat.next_touching(probe, leg + 1)
    proof rules.max_end_survives(job, visits, cuts, cuts.size - 1, max_end)
    if leg > max_end {
      proof skip_apart(job, flat, cuts, probe, tried + 1, max_end + 1)
      break
    }

    proof skip_apart(job, flat, cuts, probe, tried + 1, leg)
    if crowding.is_crowded(leg - tried - 1) {
      next = runs.next_to_exchange(job, visits, leg, before, head, tolerance, at => {
        at <= max_end and probe.touches(flat.cube(at))
      })

      if next > leg {
        proof skip_hopeless(job, tolerance, visits, cuts, leg, min(next, max_end + 1))
        leg = min(next - 1, max_end)
        continue
      }

      crowding = Crowding.new()
    }

    proof rules.within_max_end(job, was, begin, leg, max_end)
    proof measure_try(job, tolerance, visits, cuts, leg)
    prove 0 < leg <= visits.size and visits[leg - 1].seam() < job.seams.size
    prove leg == visits.size or visits[leg].seam() < job.seams.size
    tail = air.exit(job, visits[leg - 1])
    if air.exchange_pays(before, head, tail, air.entry_at(job, visits, leg), tolerance) {
      cuts.push(leg)
      (head, probe, crowding) = (tail, flat.grid.cube(before, tail), Crowding.new())
      proof add_move(job, tolerance, visits, earlier, cuts)
      proof cube.own_cube_is_around(flat.grid, job, source(visits, begin), source(visits, leg))
    } else {
      proof rules.skip_tries(job, tolerance, was, begin, leg, leg + 1)
    }
  }

  proof rules.max_end_survives(job, visits, cuts, cuts.size - 1, max_end)
  proof rules.skip_past_max_end(
    job,
    tolerance,
    reversed_each(visits, cuts, cuts.size - 1),
    begin,
    max_end,
  )
  proof rules.next_begin(job, tolerance, reversed_each(visits, cuts, cuts.size - 1), begin)
}

// Tries every stretch of up to three seams once, and returns how many it shifted.
fn sweep_shifts(job: Job, edit flat: FlatTour, edit shortcuts: Shortcuts, tolerance: Ticks) -> Int {
  proved require flat.is_ready(job, tolerance), job.is_rearranged()
  proved require shortcuts.have_tried_reversals(job, tolerance, flat.visits())

  spec whole = shifts_from(job, tolerance, old flat.visits(), 0, 1)
  claim flat.visits() == whole.visits and result == whole.moves
  claim shortcuts.have_tried_shifts(job, tolerance, flat.visits())
  claim flat.is_ready(job, tolerance)
  claim never panics

  var (begin, end) = shortcuts.first_stretch(job, flat.visits(), tolerance), moves = 0
  while begin < job.seams.size {
    invariant shortcuts.are_ready_to_shift(job, tolerance, flat.visits(), begin, end)
    invariant flat.is_ready(job, tolerance) and 0 <= moves < 2 * begin + end
    invariant is_on_course(whole, moves, shifts_from(job, tolerance, flat.visits(), begin, end))
    decreases 3 * job.seams.size - 2 * begin - end

    if best_place(job, flat, edit shortcuts.runs, begin, end, tolerance) is some(to) {
      shortcuts.follow_shift(job, flat.visits(), begin, end, to, tolerance)
      flat.shift(job, begin, end, to)
      moves += 1
    }

    (begin, end) = shortcuts.stretch_after(job, flat.visits(), begin, end, tolerance)
  }

  moves
}

// Only measures the places whose cubes touch the stretch's.
simd fn best_place(
  job: Job,
  flat: FlatTour,
  edit runs: Runs,
  begin: Size,
  end: Size,
  tolerance: Ticks,
) -> Size? {
  proved require begin < end <= flat.size, flat.is_ready(job, tolerance)
  proved require runs.are_of(job, flat.visits())

  claim never panics
  claim runs.are_of(job, flat.visits())
  claim result == paying_place(job, tolerance, flat.visits(), begin, end)

  simd512.enable()
  var search = shift.Search.new(job, flat.visits(), begin, end, tolerance), from = 0
  probe = flat.grid.cube_for_shift(search.head, search.tail, search.freed)
  spec fresh = search
  while from <= flat.size {
    invariant search.is_like(fresh) and search.has_tried(job, flat.visits(), from)
    invariant runs.are_of(job, flat.visits())

    leg = flat.next_touching(probe, from)
    proof shift.skip_apart(search, job, flat.visits(), flat.grid, flat.cubes(), probe, from, leg)
    from = search.try_runs(job, flat.visits(), edit runs, leg, at => probe.touches(flat.cube(at)))
  }

  search.best
}
