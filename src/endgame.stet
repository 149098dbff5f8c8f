// Finishes a tour that has few good moves left. Rather than search for them in every sweep, it
// keeps a list of them all, and only searches from the two legs that each move makes.
//
// Two legs can be exchanged in two ways. One is a reversal. The other would cut a loop out of the
// tour, but it becomes the reversal once just one of the two legs has been turned around. What each
// way saves never changes, so both are listed if they pay.
part proofs/endgame

import cpu/simd512
import ./air
import ./cube
import ./flat_tour { FlatTour }
import ./geometry { Ticks }
import ./job { Job }
import ./legs { air_distance, gain, point, reversal_gain, source, target }
import ./rules { Progress, improved, is_on_course, pays, swept_from }
import ./tour { Visit, max_seams, reversed, reversed_each }

// An exchange of the legs at `low` and `high`. Packed like this, reversals sort in the order of
// tries, and ahead of loops.
type Exchange = distinct u64

inline fn Exchange.between(low: u64, high: u64, is_loop: Bool) -> Exchange {
  claim if low < max_seams and high < 2 * max_seams {
    result.low() == low and result.high() == high and result.is_loop() == is_loop
  }

  Exchange(u64(is_loop) <<% 63 | low <<% 32 | high)
}

inline fn Exchange.low(self) -> u64 { (u64(self) >> 32) & 0x7fff_ffff }
inline fn Exchange.high(self) -> u64 { u64(self) & 0xffff_ffff }
inline fn Exchange.is_loop(self) -> Bool { u64(self) >> 63 == 1 }

// An exchange that has lost one of its legs. It's a loop, and no reversal ever turns it around.
const gone = Exchange(0xffff_ffff_ffff_ffff)

// What the exchange is once the reversal `taken` has been made.
inline fn Exchange.after(self, taken: Exchange) -> Exchange {
  (begin, end) = (taken.low(), taken.high())
  (low, high) = (@low(), @high())
  (low_turns, high_turns) = ((begin < low) & (low < end), (begin < high) & (high < end))
  one = if low_turns { begin +% end -% low } else { low }
  other = if high_turns { begin +% end -% high } else { high }
  moved =
    Exchange.between(min(one, other), max(one, other), @is_loop() != (low_turns != high_turns))
  is_cut = (low == begin) | (low == end) | (high == begin) | (high == end)
  if is_cut { gone } else { moved }
}

// Takes all the moves that the remaining sweeps would, and returns how many there were. If more
// than `max_listed` exchanges pay to begin with, it takes no move and returns none. Each move
// saves at least a tick, so the count has the type of an air distance.
pub simd fn finish(job: Job, edit flat: FlatTour, tolerance: Ticks, max_listed: Size) -> i128? {
  proved require flat.is_ready(job, tolerance), not job.is_rearranged()

  spec whole = improved(job, tolerance, old flat.visits())
  claim terminates
  claim never panics
  claim flat.is_tour_of(job)
  claim if result is some(moves) {
    flat.visits() == whole.visits and moves == whole.moves
  } else {
    identical(flat, old flat)
  }

  // In the longest possible tour, a reversal could turn `gone` around.
  if flat.size >= max_seams { return none }

  simd512.enable()
  var paying = List<Exchange>()
  for leg in 0..flat.size {
    invariant every exchange: Exchange {
      paying.has(exchange)
        == (exchange.is_paying(job, tolerance, flat.visits()) and exchange.low() < leg)
    }

    list_exchanges(job, flat, leg, leg + 1, tolerance, edit paying)
    if paying.size > max_listed { return none }
  }

  var moves: i128 = 0, next = first_from(paying, Exchange(0))
  proof begin_sweep(job, tolerance, flat.visits(), paying, next)
  while not next.is_loop() {
    invariant flat.size == old flat.size and flat.is_ready(job, tolerance)
    invariant is_list_for(job, tolerance, flat.visits(), paying)
    invariant next.is_loop() or next.is_paying(job, tolerance, flat.visits())
    invariant moves >= 0
      and is_on_course(whole, moves, finished_from(job, tolerance, flat.visits(), next))
    invariant moves + air_distance(job, flat.visits()) <= air_distance(job, old flat.visits())
    decreases air_distance(job, flat.visits())

    spec (was, listed, taken) = (flat.visits(), paying, next)
    cuts: [Size; 2] = [Size(next.low()), Size(next.high())]
    proof take_reversal(job, tolerance, was, next, cuts)
    flat.reverse_each(job, cuts)
    moves += 1
    for at, edit exchange in paying {
      invariant paying.size == listed.size
      invariant every i in 0..paying.size {
        paying[i] == if i < at { listed[i].after(next) } else { listed[i] }
      }

      exchange = exchange.after(next)
    }

    proof list_follows_reversal(job, tolerance, was, next, listed, paying)
    list_exchanges(job, flat, cuts[0], 0, tolerance, edit paying)
    list_exchanges(job, flat, cuts[1], 0, tolerance, edit paying)

    next = first_from(paying, next)
    proof skip_to_first(job, tolerance, flat.visits(), paying, taken, next)
    if next.is_loop() {
      // The next sweep begins.
      paying.retain(exchange => exchange != gone)
      next = first_from(paying, Exchange(0))
      proof begin_sweep(job, tolerance, flat.visits(), paying, next)
    }
  }

  moves
}

inline fn first_from(exchanges: [Exchange], from: Exchange) -> Exchange {
  claim is_first_from(exchanges, from, result)

  var first = gone
  for exchange in exchanges {
    first = min(first, if exchange >= from { exchange } else { gone })
  }

  first
}

// Adds the exchanges that pay between `leg` and the other legs from `from` on.
simd fn list_exchanges(
  job: Job,
  flat: FlatTour,
  leg: Size,
  from: Size,
  tolerance: Ticks,
  edit paying: List<Exchange>,
) {
  proved require leg <= flat.size < max_seams, from <= flat.size + 1, flat.is_ready(job, tolerance)

  claim never panics
  claim every exchange: Exchange {
    paying.has(exchange)
      == ((old paying).has(exchange)
        or (exchange.is_paying(job, tolerance, flat.visits())
          and exchange.joins(leg, from, flat.size + 1)))
  }

  simd512.enable()
  (visits, probe) = (flat.visits(), flat.cube(leg))
  var rest = from
  while rest <= flat.size {
    invariant from <= rest <= flat.size + 1
    invariant every exchange: Exchange {
      paying.has(exchange)
        == ((old paying).has(exchange)
          or (exchange.is_paying(job, tolerance, visits) and exchange.joins(leg, from, rest)))
    }

    other = flat.next_touching(probe, rest)
    proof apart_legs_dont_pay(job, flat, leg, rest, other)
    rest = other + 1
    if other == leg { continue }

    (low, high) = (min(leg, other), max(leg, other))
    proof measure_both_ways(job, tolerance, visits, low, high)
    (before, head) = (air.torch_before(job, visits, low), air.entry(job, visits[low]))
    (tail, after) = (air.exit(job, visits[high - 1]), air.entry_at(job, visits, high))
    if air.exchange_pays(before, head, tail, after, tolerance) {
      paying.push(Exchange.between(u64(low), u64(high), false))
    }

    // The two legs of one seam are only ever turned around together.
    if high > low + 1 and air.exchange_pays(head, before, tail, after, tolerance) {
      paying.push(Exchange.between(u64(low), u64(high), true))
    }
  }
}
