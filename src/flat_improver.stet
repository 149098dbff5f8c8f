// The fast improver. It goes through the plain improver's tries in the same order, but skips those
// that the screen rules out, and measures the rest exactly. So it takes the same moves.
import ./geometry { Position, Ticks, distance }
import ./job { Job }
import ./plain_improver
import ./screen { Screen }
import ./tour { Improved, Tour, Visit }

// Early moves are long and frequent, so refreshing the screen's boxes after each wouldn't pay.
const refresh_interval = 64

// Seam s has its ends at 2s and 2s + 1 in `points`. The tour lists the end at which the torch
// enters each seam, so the other end is that number with its low bit flipped.
type FlatTour { start: Position, points: List<Position>, entries: List<u32> }

fn FlatTour.as_given(job: Job) -> FlatTour {
  var points = List<Position>()
  for seam in job.seams { points.extend([seam.ends[0], seam.ends[1]]) }
  entries = List.filled_by(job.seams.size, seam => u32(2 * seam))
  FlatTour { start: job.start, points, entries }
}

fn FlatTour.entry(self, at: Size) -> Position { @points[@entries[at]] }
fn FlatTour.exit(self, at: Size) -> Position { @points[@entries[at] ^ 1] }

fn FlatTour.saving(self, first: Size, last: Size) -> Int {
  before = if first == 0 { @start } else { @exit(first - 1) }
  (head, tail) = (@entry(first), @exit(last))
  saved_going_in = distance(before, head) - distance(before, tail)
  if last + 1 == @entries.size { return saved_going_in }

  after = @entry(last + 1)
  saved_going_in + distance(tail, after) - distance(head, after)
}

simd fn FlatTour.reverse(edit self, first: Size, last: Size) {
  edit stretch = @entries[first..last + 1]
  stretch.reverse()
  for edit end in stretch { end ^= 1 }
}

fn FlatTour.tour(self) -> Tour {
  visits = @entries.map(end => Visit.at_seam(end / 2, end % 2 == 1))
  Tour.from_visits(visits) else panic("reversals neither lose nor repeat a seam")
}

pub fn improve(job: Job, tolerance: Ticks) -> Improved {
  tested claim same as plain_improver.improve

  var flat = FlatTour.as_given(job), screen = Screen.new(job, tolerance), moves = 0
  loop {
    taken = sweep(edit flat, edit screen, tolerance)
    if taken == 0 { return Improved { tour: flat.tour(), moves } }
    moves += taken
  }
}

// Tries every stretch once, and returns how many it reversed.
fn sweep(edit flat: FlatTour, edit screen: Screen, tolerance: Ticks) -> Int {
  var moves = 0
  for first in 0..flat.entries.size {
    if first % refresh_interval == 0 { screen.refresh_boxes(first) }
    var from = first
    while from < flat.entries.size {
      last = screen.next_hopeful(first, from)
      if flat.saving(first, last) > tolerance {
        flat.reverse(first, last)
        screen.reverse(first, last)
        moves += 1
      }

      from = last + 1
    }
  }

  moves
}
