// The straightforward improver. It keeps the tour as a list of visits, and reverses a stretch as
// soon as that pays. It takes the plain improver's moves in the same order, but skips most of the
// tries: those whose legs are calm, whose cubes don't touch, or that a rough measure rules out.
part proofs/list_improver

import cpu/simd512
import ./air
import ./changes { Changes, marks_cover_reversal, reversals_are_tried, skip_calm_reversals }
import ./cube { Cube, Grid }
import ./first_tour
import ./geometry { Ticks }
import ./job { Job }
import ./legs { air_distance }
import ./list_tour { ListTour }
import ./plain_improver
import ./rules {
  improved, is_on_course, none_pays, paying_place, pays, shifts_from, swept, swept_from,
}
import ./runs { Crowding, Runs, forgetting_is_enough, skip_growing }
import ./shift
import ./shortcuts { Shortcuts }
import ./tour { Improved, Tour, Visit, max_seams }

pub fn improve(job: Job, tolerance: Ticks) -> Improved {
  claim same as plain_improver.improve
  claim terminates
  claim rules.is_answer(job, tolerance, result)
  claim rules.is_good_answer(job, tolerance, result) by {
    rules.answer_is_good(job, tolerance, result)
  }

  spec whole = improved(job, tolerance, rules.first_tour(job, tolerance))

  // The moves can be counted wherever the plain improver can do so.
  prove plain_improver.improve.after(plain_improver.improve.passes()).moves == whole.moves

  first = first_tour.choose(job, tolerance)
  var list = ListTour.of(job, first, tolerance), moves = 0
  var shortcuts = Shortcuts.new(job, first.visits, tolerance)
  loop {
    invariant shortcuts.are_ready_to_reverse(job, tolerance, list.visits(), 0, 1)
    invariant moves >= 0 and is_on_course(whole, moves, improved(job, tolerance, list.visits()))
    decreases air_distance(job, list.visits())

    proof rules.take_round(job, tolerance, list.visits())
    var taken = sweep(job, edit list, edit shortcuts.changes, edit shortcuts.runs, tolerance)
    if job.is_rearranged() {
      taken += sweep_shifts(job, edit list, edit shortcuts, tolerance)
    }

    if taken == 0 { return Improved { first, tour: list.tour, moves } }
    moves += taken
    shortcuts.end_round(job, list.visits(), tolerance)
  }
}

// Tries every stretch that may be reversed once, and returns how many it reversed.
fn sweep(
  job: Job,
  edit list: ListTour,
  edit changes: Changes,
  edit runs: Runs,
  tolerance: Ticks,
) -> Int {
  proved require list.visits().size == job.seams.size
  proved require changes.are_ready_to_reverse(job, tolerance, list.visits(), 0)
  proved require runs.are_of(job, list.visits())

  spec whole = swept(job, tolerance, old list.visits())
  claim list.visits() == whole.visits and result == whole.moves
  claim changes.are_ready_to_shift(job, tolerance, list.visits(), 0)
  claim runs.are_of(job, list.visits())
  claim never panics

  list.fit_cubes(job, tolerance)
  var moves = 0
  var max_end = air.next_one_way(job, list.visits(), 0), recent = changes.next_recent(0)
  for begin in 0..job.seams.size {
    invariant list.is_ready(job, tolerance)
    invariant changes.are_ready_to_reverse(job, tolerance, list.visits(), begin)
      and runs.are_of(job, list.visits())
    invariant begin >= recent or changes.are_calm(begin, recent)
    invariant begin > max_end or rules.is_max_end(job, list.visits(), begin, max_end)

    // Following the rules from here would finish the same sweep.
    invariant is_on_course(
      whole,
      moves,
      swept_from(job, tolerance, list.visits(), begin, begin + 1),
    )

    if begin > max_end { max_end = air.next_one_way(job, list.visits(), begin) }
    if begin > recent { recent = changes.next_recent(begin) }

    // The air move out of a stretch is the one to the seam after it. A stretch can only pay if it
    // reaches a recent leg.
    var from = min(max(begin, recent - 1), max_end), crowding = Crowding.new()
    proof skip_calm_reversals(changes, job, tolerance, list.visits(), begin, from + 1)
    proof rules.skip_tries(job, tolerance, list.visits(), begin, begin + 1, from + 1)
    while list.cubes[begin].first_touched(list.cubes[from + 1..max_end + 1]) is some(skipped) {
      invariant is_on_course(
        whole,
        moves,
        swept_from(job, tolerance, list.visits(), begin, from + 1),
      )
      invariant 0 <= moves <= begin * max_seams + from
      invariant list.is_ready(job, tolerance)
      invariant changes.are_ready_to_reverse(job, tolerance, list.visits(), begin)
        and runs.are_of(job, list.visits())
      invariant begin >= recent or changes.are_calm(begin, recent)
      invariant changes.is_changed(begin)
        or none_pays(job, tolerance, list.visits(), begin, begin + 1, from + 1)
      invariant begin <= from <= max_end and rules.is_max_end(job, list.visits(), begin, max_end)

      end = from + 1 + skipped
      proof skip_apart(list.grid, job, list.visits(), list.cubes, begin, from + 1, end)
      if crowding.is_crowded(skipped) {
        next = next_to_measure(
          job,
          list.visits(),
          list.cubes[..max_end + 1],
          edit runs,
          begin,
          end,
          tolerance,
        )
        if next > end {
          from = min(next - 1, max_end)
          proof rules.skip_tries(job, tolerance, list.visits(), begin, end, from + 1)
          continue
        }

        crowding = Crowding.new()
      }

      proof rules.within_max_end(job, list.visits(), begin, end, max_end)
      if reversal_pays(job, list.tour, begin, end, tolerance) {
        spec (was, marked, laid_out) = (list.visits(), changes, runs)
        list.reverse(job, begin, end)
        changes.follow_reversal(begin, end)
        runs.forget(begin, end)
        proof marks_cover_reversal(marked, changes, job, tolerance, was, list.visits(), begin, end)
        proof forgetting_is_enough(laid_out, runs, job, was, list.visits(), begin, end)
        (recent, crowding) = (begin, Crowding.new())
        moves += 1
      }

      from = end
    }

    proof skip_apart(list.grid, job, list.visits(), list.cubes, begin, from + 1, max_end + 1)
    proof rules.skip_past_max_end(job, tolerance, list.visits(), begin, max_end)
    proof reversals_are_tried(changes, job, tolerance, list.visits(), begin)
    proof if begin < max_end {
      rules.within_max_end(job, list.visits(), begin, max_end, max_end)
    }
  }

  moves
}

// Passes over legs from `from` on that can't pay to be exchanged with the one at `begin`.
fn next_to_measure(
  job: Job,
  visits: [Visit],
  cubes: [Cube],
  edit runs: Runs,
  begin: Size,
  from: Size,
  tolerance: Ticks,
) -> Size {
  proved require begin < from < cubes.size <= visits.size + 1,
    legs.is_for(job, visits),
    runs.are_of(job, visits)

  claim never panics
  claim runs.are_of(job, visits) and from <= result <= visits.size
  claim none_pays(job, tolerance, visits, begin, from, result)

  (before, head) = (air.torch_before(job, visits, begin), air.entry(job, visits[begin]))
  next = runs.next_to_exchange(job, visits, from, before, head, tolerance, leg => {
    leg < cubes.size and cubes[begin].touches(cubes[leg])
  })

  proof skip_growing(job, tolerance, visits, begin, from, next)
  next
}

fn reversal_pays(job: Job, tour: Tour, begin: Size, end: Size, tolerance: Ticks) -> Bool {
  require tour.visits.size == job.seams.size, begin < end <= job.seams.size
  proved require rules.may_reverse(job, tour.visits, begin, end)

  claim result == pays(job, tolerance, tour.visits, begin, end)

  proof rules.pays_by_gain(job, tolerance, tour.visits, begin, end)
  proof air.reversal_is_exchange(job, tour.visits, begin, end)
  before = air.torch_before(job, tour.visits, begin)
  (head, tail) = (air.entry(job, tour.visits[begin]), air.exit(job, tour.visits[end - 1]))
  after = air.entry_at(job, tour.visits, end)
  air.exchange_pays(before, head, tail, after, tolerance)
}

// Tries every stretch of up to three seams once, and returns how many it shifted.
fn sweep_shifts(job: Job, edit list: ListTour, edit shortcuts: Shortcuts, tolerance: Ticks) -> Int {
  proved require list.visits().size == job.seams.size, job.is_rearranged()
  proved require shortcuts.have_tried_reversals(job, tolerance, list.visits())

  spec whole = shifts_from(job, tolerance, old list.visits(), 0, 1)
  claim list.visits() == whole.visits and result == whole.moves
  claim shortcuts.have_tried_shifts(job, tolerance, list.visits())
  claim never panics

  list.fit_cubes(job, tolerance)
  var (begin, end) = shortcuts.first_stretch(job, list.visits(), tolerance), moves = 0
  while begin < job.seams.size {
    invariant shortcuts.are_ready_to_shift(job, tolerance, list.visits(), begin, end)
    invariant list.is_ready(job, tolerance) and 0 <= moves < 2 * begin + end
    invariant is_on_course(whole, moves, shifts_from(job, tolerance, list.visits(), begin, end))
    decreases 3 * job.seams.size - 2 * begin - end

    if best_place(job, list, edit shortcuts.runs, begin, end, tolerance) is some(to) {
      shortcuts.follow_shift(job, list.visits(), begin, end, to, tolerance)
      list.shift(job, begin, end, to)
      moves += 1
    }

    (begin, end) = shortcuts.stretch_after(job, list.visits(), begin, end, tolerance)
  }

  moves
}

// Only measures the places whose cubes touch the stretch's.
simd fn best_place(
  job: Job,
  list: ListTour,
  edit runs: Runs,
  begin: Size,
  end: Size,
  tolerance: Ticks,
) -> Size? {
  proved require begin < end <= job.seams.size, list.is_ready(job, tolerance)
  proved require runs.are_of(job, list.visits())

  claim never panics
  claim runs.are_of(job, list.visits())
  claim result == paying_place(job, tolerance, list.visits(), begin, end)

  simd512.enable()
  (visits, grid, cubes) = (list.visits(), list.grid, list.cubes[..])
  var search = shift.Search.new(job, visits, begin, end, tolerance), from = 0
  probe = grid.cube_for_shift(search.head, search.tail, search.freed)
  spec fresh = search
  while probe.first_touched(cubes[from..]) is some(skipped) {
    invariant search.is_like(fresh) and search.has_tried(job, visits, from) and from <= cubes.size
    invariant runs.are_of(job, visits)

    proof shift.skip_apart(search, job, visits, grid, cubes, probe, from, from + skipped)
    from = search.try_runs(job, visits, edit runs, from + skipped, leg => probe.touches(cubes[leg]))
  }

  proof shift.skip_apart(search, job, visits, grid, cubes, probe, from, cubes.size)
  search.best
}
