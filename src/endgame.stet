// Finishes a tour that has few good moves left. Rather than search for them in every sweep, it
// keeps a list of them all, and only searches from the two legs that each move makes.
//
// Two legs can be exchanged in two ways. One is a reversal. The other would cut a loop out of the
// tour, but it becomes the reversal once just one of the two legs has been turned around. What each
// way saves never changes, so both are listed if they pay.
import cpu/simd512
import ./air
import ./flat_tour { FlatTour }
import ./geometry { Ticks }
import ./job { Job }

// An exchange of the legs at `low` and `high`. Packed like this, reversals sort in the order of
// tries, and ahead of loops.
type Exchange = distinct u64

inline fn Exchange.between(low: u64, high: u64, is_loop: Bool) -> Exchange {
  Exchange(u64(is_loop) <<% 63 | low <<% 32 | high)
}

inline fn Exchange.low(self) -> u64 { (u64(self) >> 32) & 0x7fff_ffff }
inline fn Exchange.high(self) -> u64 { u64(self) & 0xffff_ffff }
inline fn Exchange.is_loop(self) -> Bool { u64(self) >> 63 == 1 }

// An exchange that has lost one of its legs. It's a loop, and no reversal ever turns it around.
const gone = Exchange(0xffff_ffff_ffff_ffff)

// What the exchange is once the reversal `taken` has been made.
inline fn Exchange.after(self, taken: Exchange) -> Exchange {
  (begin, end) = (taken.low(), taken.high())
  (low, high) = (@low(), @high())
  (low_turns, high_turns) = ((begin < low) & (low < end), (begin < high) & (high < end))
  one = if low_turns { begin +% end -% low } else { low }
  other = if high_turns { begin +% end -% high } else { high }
  moved =
    Exchange.between(min(one, other), max(one, other), @is_loop() != (low_turns != high_turns))
  is_cut = (low == begin) | (low == end) | (high == begin) | (high == end)
  if is_cut { gone } else { moved }
}

// Takes all the moves that the remaining sweeps would, and returns how many there were. If more
// than `max_listed` exchanges pay to begin with, it takes no move and returns none.
pub simd fn finish(job: Job, edit flat: FlatTour, tolerance: Ticks, max_listed: Size) -> Int? {
  simd512.enable()
  var paying = List<Exchange>()
  for leg in 0..flat.size {
    list_exchanges(job, flat, leg, leg + 1, tolerance, edit paying)
    if paying.size > max_listed { return none }
  }

  var moves = 0, next = first_from(paying, Exchange(0))
  while not next.is_loop() {
    cuts: [Size; 2] = [Size(next.low()), Size(next.high())]
    flat.reverse_each(job, cuts)
    moves += 1
    for edit exchange in paying { exchange = exchange.after(next) }
    for leg in cuts { list_exchanges(job, flat, leg, 0, tolerance, edit paying) }

    next = first_from(paying, next)
    if next.is_loop() {
      // The next sweep begins.
      paying.retain(exchange => exchange != gone)
      next = first_from(paying, Exchange(0))
    }
  }

  moves
}

inline fn first_from(exchanges: [Exchange], from: Exchange) -> Exchange {
  var first = gone
  for exchange in exchanges {
    first = min(first, if exchange >= from { exchange } else { gone })
  }

  first
}

// Adds the exchanges that pay between `leg` and the other legs from `from` on.
simd fn list_exchanges(
  job: Job,
  flat: FlatTour,
  leg: Size,
  from: Size,
  tolerance: Ticks,
  edit paying: List<Exchange>,
) {
  simd512.enable()
  (visits, probe) = (flat.visits(), flat.cube(leg))
  var rest = from
  while rest <= flat.size {
    other = flat.next_touching(probe, rest)
    rest = other + 1
    if other == leg { continue }

    (low, high) = (min(leg, other), max(leg, other))
    (before, head) = (air.torch_before(job, visits, low), air.entry(job, visits[low]))
    (tail, after) = (air.exit(job, visits[high - 1]), air.entry_at(job, visits, high))
    if air.exchange_pays(before, head, tail, after, tolerance) {
      paying.push(Exchange.between(u64(low), u64(high), false))
    }

    // The two legs of one seam are only ever turned around together.
    if high > low + 1 and air.exchange_pays(head, before, tail, after, tolerance) {
      paying.push(Exchange.between(u64(low), u64(high), true))
    }
  }
}
