// Why the list always has just the exchanges that pay, and why taking its reversals in order is the
// same as sweeping.
part of endgame

// The ticks saved by joining the two legs' sources and their targets, or else by cutting out a
// loop.
spec fn exchange_gain(job: Job, visits: [Visit], low: Int, high: Int, is_loop: Bool) -> Int {
  if not is_loop { return reversal_gain(job, visits, low, high) }
  gain(job, target(visits, low), source(visits, low), source(visits, high), target(visits, high))
}

spec fn Exchange.is_paying(self, job: Job, tolerance: Int, visits: [Visit]) -> Bool {
  opaque

  claim if result { @low() < @high() <= visits.size }

  @low() + Int(@is_loop()) < @high() <= visits.size
    and exchange_gain(job, visits, Int(@low()), Int(@high()), @is_loop()) > tolerance
}

// One of its legs is `leg`, and the other is from `from` up to `to`.
spec fn Exchange.joins(self, leg: Int, from: Int, to: Int) -> Bool {
  (@low() == leg and from <= @high() < to) or (@high() == leg and from <= @low() < to)
}

spec fn Exchange.is_cut_by(self, taken: Exchange) -> Bool {
  @low() == taken.low()
    or @low() == taken.high()
    or @high() == taken.low()
    or @high() == taken.high()
}

spec fn is_list_for(job: Job, tolerance: Int, visits: [Visit], list: [Exchange]) -> Bool {
  every exchange: Exchange {
    exchange == gone or list.has(exchange) == exchange.is_paying(job, tolerance, visits)
  }
}

spec fn is_first_from(list: [Exchange], from: Exchange, first: Exchange) -> Bool {
  (first == gone or (first >= from and list.has(first)))
    and every exchange in list { exchange < from or first <= exchange }
}

// What the rules do from the try of `next` on. If that's a loop, there's nothing left to do.
spec fn finished_from(job: Job, tolerance: Int, visits: [Visit], next: Exchange) -> Progress {
  require tolerance >= 0

  if next.is_loop() { return Progress { visits, moves: 0 } }
  sweep = swept_from(job, tolerance, visits, next.low(), next.high())
  rest = improved(job, tolerance, sweep.visits)
  Progress { visits: rest.visits, moves: sweep.moves + rest.moves }
}

proof fn same_parts_are_equal(a: Exchange, b: Exchange) {
  claim if a.low() == b.low() and a.high() == b.high() and a.is_loop() == b.is_loop() { a == b }
}

proof fn apart_legs_dont_pay(job: Job, flat: FlatTour, leg: Int, from: Int, to: Int) {
  require 0 <= leg <= flat.size, 0 <= from <= to <= flat.size, flat.has_cubes(job)
  require every other in from..to { not flat.cubes()[leg].touches(flat.cubes()[other]) }

  claim every exchange: Exchange {
    if exchange.joins(leg, from, to) {
      not exchange.is_paying(job, flat.grid.tolerance, flat.visits())
    }
  } by {
    paying_legs_touch(job, flat, exchange)
  }
}

proof fn paying_legs_touch(job: Job, flat: FlatTour, exchange: Exchange) {
  require flat.has_cubes(job)

  spec (low, high) = (Int(exchange.low()), Int(exchange.high()))
  claim if exchange.is_paying(job, flat.grid.tolerance, flat.visits()) {
    flat.cubes()[low].touches(flat.cubes()[high]) and flat.cubes()[high].touches(flat.cubes()[low])
  }

  if not exchange.is_paying(job, flat.grid.tolerance, flat.visits()) { return }
  (one, other) = (flat.cubes()[low], flat.cubes()[high])
  (a, b) = (source(flat.visits(), low), target(flat.visits(), low))
  (c, d) = (source(flat.visits(), high), target(flat.visits(), high))
  cube.touch_if_gain(flat.grid, job, one, other, a, b, c, d)
  cube.touch_if_gain(flat.grid, job, one, other, b, a, c, d)
}

proof fn measure_both_ways(job: Job, tolerance: Int, visits: [Visit], low: Int, high: Int) {
  require 0 <= low < high <= visits.size < max_seams

  spec (before, head) = (point(job, source(visits, low)), point(job, target(visits, low)))
  spec tail = point(job, source(visits, high))
  spec after = air.destination(job, target(visits, high))
  spec reversal = Exchange.between(u64(low), u64(high), false)
  spec cutting = Exchange.between(u64(low), u64(high), true)
  claim reversal.is_paying(job, tolerance, visits)
    == (air.exchange_saving(before, head, tail, after) > tolerance)
  claim cutting.is_paying(job, tolerance, visits)
    == (high > low + 1 and air.exchange_saving(head, before, tail, after) > tolerance)
  claim every exchange: Exchange {
    (exchange.low() == low and exchange.high() == high)
      == (exchange == reversal or exchange == cutting)
  }

  unfold cutting.is_paying(job, tolerance, visits)
}

// Where a leg goes in a reversal that doesn't cut it.
spec fn moved(leg: Int, begin: Int, end: Int) -> Int {
  if begin < leg < end { begin + end - leg } else { leg }
}

proof fn gain_survives_reversal(
  job: Job,
  visits: [Visit],
  begin: Int,
  end: Int,
  low: Int,
  high: Int,
  is_loop: Bool,
) {
  require 0 <= begin < end <= visits.size, low < high
  require low != begin, low != end, high != begin, high != end

  spec (one, other) = (moved(low, begin, end), moved(high, begin, end))
  spec turns_once = (begin < low < end) != (begin < high < end)
  claim exchange_gain(
    job,
    reversed(visits, begin, end),
    min(one, other),
    max(one, other),
    is_loop != turns_once,
  ) == exchange_gain(job, visits, low, high, is_loop)

  // The exchange still joins the same four ends, and no air move's length depends on its direction.
  legs.leg_after_reversal(visits, reversed(visits, begin, end), begin, end, one)
  legs.leg_after_reversal(visits, reversed(visits, begin, end), begin, end, other)
  (a, b, c, d) =
    (source(visits, low), target(visits, low), source(visits, high), target(visits, high))

  // Any two of the four ends may be met the other way round.
  legs.apart_is_symmetric(job, a, b)
  legs.apart_is_symmetric(job, c, d)
  legs.apart_is_symmetric(job, a, c)
  legs.apart_is_symmetric(job, b, d)
  legs.apart_is_symmetric(job, a, d)
  legs.apart_is_symmetric(job, b, c)
}

proof fn exchange_survives_reversal(
  job: Job,
  tolerance: Int,
  visits: [Visit],
  exchange: Exchange,
  taken: Exchange,
) {
  require taken.low() < taken.high() <= visits.size < max_seams
  require exchange.low() < exchange.high(), not exchange.is_cut_by(taken)

  spec now = exchange.after(taken)
  spec turned = reversed(visits, taken.low(), taken.high())
  claim now.low() < now.high() and not now.is_cut_by(taken) and now.after(taken) == exchange
  claim now.is_paying(job, tolerance, turned) == exchange.is_paying(job, tolerance, visits)

  same_parts_are_equal(now.after(taken), exchange)
  gain_survives_reversal(
    job,
    visits,
    taken.low(),
    taken.high(),
    exchange.low(),
    exchange.high(),
    exchange.is_loop(),
  )
}

// After a reversal, the list only lacks the exchanges of the two legs that it made.
proof fn list_follows_reversal(
  job: Job,
  tolerance: Int,
  visits: [Visit],
  taken: Exchange,
  was: [Exchange],
  now: [Exchange],
) {
  require taken.low() < taken.high() <= visits.size < max_seams,
    is_list_for(job, tolerance, visits, was)
  require now.size == was.size, every at in 0..now.size { now[at] == was[at].after(taken) }

  spec turned = reversed(visits, taken.low(), taken.high())
  claim every exchange: Exchange {
    exchange == gone
      or now.has(exchange)
        == (exchange.is_paying(job, tolerance, turned) and not exchange.is_cut_by(taken))
  }

  prove every at in 0..now.size {
    now[at] == gone or (now[at].is_paying(job, tolerance, turned) and not now[at].is_cut_by(taken))
  } by {
    if was[at] != gone and not was[at].is_cut_by(taken) {
      exchange_survives_reversal(job, tolerance, visits, was[at], taken)
    }
  }

  prove every exchange: Exchange {
    if exchange.is_paying(job, tolerance, turned) and not exchange.is_cut_by(taken) {
      now.has(exchange)
    }
  } by {
    exchange_survives_reversal(job, tolerance, visits, exchange, taken)
    exchange_survives_reversal(job, tolerance, visits, exchange.after(taken), taken)
    prove was.has(exchange.after(taken))
  }
}

proof fn reversal_pays(job: Job, tolerance: Int, visits: [Visit], exchange: Exchange) {
  require not exchange.is_loop(), exchange.low() < exchange.high() <= visits.size
  require not job.is_rearranged()

  claim exchange.is_paying(job, tolerance, visits)
    == pays(job, tolerance, visits, exchange.low(), exchange.high())

  rules.may_reverse_all(job, visits, exchange.low(), exchange.high())
  rules.pays_by_gain(job, tolerance, visits, exchange.low(), exchange.high())
}

proof fn take_reversal(job: Job, tolerance: Int, visits: [Visit], taken: Exchange, cuts: [Size]) {
  require tolerance >= 0, not taken.is_loop(), taken.is_paying(job, tolerance, visits)
  require cuts.size == 2, cuts[0] == taken.low(), cuts[1] == taken.high(), not job.is_rearranged()

  spec (begin, end) = (cuts[0], cuts[1])
  spec now = reversed(visits, begin, end)
  claim rules.each_pays(job, tolerance, visits, cuts) and reversed_each(visits, cuts, 1) == now
  claim air_distance(job, now) < air_distance(job, visits)
  claim is_on_course(
    finished_from(job, tolerance, visits, taken),
    1,
    finished_from(job, tolerance, now, taken),
  )

  reversal_pays(job, tolerance, visits, taken)

  // Undoing it doesn't pay, so the rules may as well try the same stretch again.
  legs.leg_after_reversal(visits, now, begin, end, begin)
  rules.pays_by_gain(job, tolerance, visits, begin, end)
  rules.pays_by_gain(job, tolerance, now, begin, end)
}

// The list's first reversal from `from` on is the next try that pays in this sweep.
proof fn skip_to_first(
  job: Job,
  tolerance: Int,
  visits: [Visit],
  list: [Exchange],
  from: Exchange,
  first: Exchange,
) {
  require visits.size < max_seams,
    is_list_for(job, tolerance, visits, list),
    is_first_from(list, from, first)

  spec tried = (Int(from.low()), max(Int(from.high()), Int(from.low()) + 1))

  require not from.is_loop(), tried.1 <= visits.size + 1, not job.is_rearranged()

  claim first.is_loop() or first.is_paying(job, tolerance, visits)
  claim swept_from(job, tolerance, visits, tried.0, tried.1)
    == if first.is_loop() {
      Progress { visits, moves: 0 }
    } else {
      swept_from(job, tolerance, visits, first.low(), first.high())
    }

  until = if first.is_loop() {
    (Int(visits.size), visits.size + 1)
  } else {
    (Int(first.low()), Int(first.high()))
  }

  prove every begin in tried.0..=until.0 {
    every end in begin + 1..=visits.size {
      is_between = (begin > tried.0 or end >= tried.1) and (begin < until.0 or end < until.1)
      if is_between { not pays(job, tolerance, visits, begin, end) }
    }
  } by {
    skipped = Exchange.between(u64(begin), u64(end), false)
    reversal_pays(job, tolerance, visits, skipped)
  }

  rules.skip_until(job, tolerance, visits, tried, until)
}

proof fn begin_sweep(job: Job, tolerance: Int, visits: [Visit], list: [Exchange], first: Exchange) {
  require tolerance >= 0, visits.size < max_seams, is_list_for(job, tolerance, visits, list)
  require is_first_from(list, Exchange(0), first), not job.is_rearranged()

  claim first.is_loop() or first.is_paying(job, tolerance, visits)
  claim finished_from(job, tolerance, visits, first) == improved(job, tolerance, visits)

  skip_to_first(job, tolerance, visits, list, Exchange(0), first)
}
