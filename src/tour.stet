// A tour is an order for a job's seams, with a direction for each.

// `seam` is a position in the job's list. A flipped seam is welded from its second point.
pub data Visit { seam: Size, is_flipped: Bool }

pub fn Visit.flipped(self) -> Visit { Visit { seam: @seam, is_flipped: not @is_flipped } }

pub type Tour { pub readonly visits: List<Visit> }
  // Every seam is welded exactly once.
  claim every visit in @visits { visit.seam < @visits.size }
  claim every seam in 0..@visits.size { times_welded(@visits, seam) == 1 }

spec fn times_welded(visits: [Visit], seam: Int) -> Int {
  visits.count(visit => visit.seam == seam)
}

pub fn Tour.as_given(seam_count: Size) -> Tour {
  claim result.visits.size == seam_count
  claim every at, visit in result.visits { visit.seam == at and not visit.is_flipped }

  var visits = List<Visit>()
  for seam in 0..seam_count { visits.push(Visit { seam, is_flipped: false }) }

  Tour { visits }
}

// Returns none unless the visits weld every seam exactly once.
pub fn Tour.from_visits(take visits: List<Visit>) -> Tour? {
  var counts = List.filled(visits.size, 0)
  for at, visit in visits {
    invariant every seam, count in counts { count == times_welded(visits[..at], seam) }

    if visit.seam >= visits.size { return none }
    counts[visit.seam] += 1
  }

  if counts.all(count => count == 1) { Tour { visits } } else { none }
}

// Each seam in the stretch moves to the mirror position and is flipped, and the others stay put.
pub spec fn is_reversal(was: [Visit], now: [Visit], first: Int, last: Int) -> Bool {
  require 0 <= first <= last < was.size

  now.size == was.size and every at in 0..was.size {
    if first <= at <= last {
      mirror = was[first + last - at]
      now[at].seam == mirror.seam and now[at].is_flipped != mirror.is_flipped
    } else {
      now[at] == was[at]
    }
  }
}

// Reverses the stretch from `first` to `last`, which includes both.
pub fn Tour.reverse(edit self, first: Size, last: Size) {
  require first <= last < @visits.size

  claim is_reversal(old @visits, @visits, first, last)

  edit stretch = @visits[first..last + 1]
  stretch.reverse()
  for edit visit in stretch { visit = visit.flipped() }
}

// What an improver returns: its tour, and how many reversals it took to get there.
pub data Improved { tour: Tour, moves: Int }
