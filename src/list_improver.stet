// The straightforward improver. It keeps the tour as a list of visits, and measures every try
// afresh. It defines the order of tries, which the flat improver has to follow.
import ./air
import ./geometry { Ticks }
import ./job { Job }
import ./tour { Improved, Tour }

pub fn improve(job: Job, tolerance: Ticks) -> Improved {
  var tour = Tour.as_given(job.seams.size), moves = 0
  loop {
    taken = sweep(job, edit tour, tolerance)
    if taken == 0 { return Improved { tour, moves } }
    moves += taken
  }
}

// Tries every stretch once, and returns how many it reversed.
fn sweep(job: Job, edit tour: Tour, tolerance: Ticks) -> Int {
  var moves = 0
  for first in 0..job.seams.size {
    for last in first..job.seams.size {
      if air.saving(job, tour, first, last) > tolerance {
        tour.reverse(first, last)
        moves += 1
      }
    }
  }

  moves
}
