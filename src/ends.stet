// The ends that are left to try, for the reversals that begin at one position.
import ./geometry { Position, Ticks, distance }
import ./job { Job }
import ./legs { is_for }
import ./runs { Crowding, Runs, growth }
import ./tour { Visit }

// They go from `next` to `max`, and include both.
pub type Ends { pub readonly next: Size, pub readonly max: Size, crowding: Crowding }

pub inline fn Ends.new(next: Size, max: Size) -> Ends {
  Ends { next, max, crowding: Crowding.new() }
}

// Goes on past `end`, which is the next whose cube `touches` that of the air move into the stretch,
// and returns whether it has to be measured. Where such ends are crowded, a rough measure may rule
// out this one and more. That air move leads from `before` to `head`.
pub inline fn Ends.go_past(
  edit self,
  end: Size,
  job: Job,
  visits: [Visit],
  edit runs: Runs,
  before: Position,
  head: Position,
  tolerance: Ticks,
  touches: fn(Size) -> Bool,
) -> Bool {
  proved require @next <= end <= @max <= visits.size, is_for(job, visits), runs.are_of(job, visits)

  claim runs.are_of(job, visits) and @max == old @max and end < @next <= @max + 1
  claim if result {
    @next == end + 1
  } else {
    @next <= visits.size and every leg in end..@next {
      growth(job, visits, leg, before, head) >= distance(before, head) - tolerance
    }
  }

  if @crowding.is_crowded(end - @next) {
    max_end = @max
    hopeful = runs.next_to_exchange(job, visits, end, before, head, tolerance, leg => {
      leg <= max_end and touches(leg)
    })

    if hopeful > end {
      @next = min(hopeful, @max + 1)
      return false
    }

    @crowding = Crowding.new()
  }

  @next = end + 1
  true
}

// Call this when a try has paid. The later ones are for another air move into the stretch.
pub inline fn Ends.follow_reversal(edit self) { @crowding = Crowding.new() }
