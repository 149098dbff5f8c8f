// The reversals that begin at one position all have the same air move into their stretch, and
// differ only in their ends. This is what the list and flat improvers share of trying them.
import ./air
import ./cube { Cube }
import ./geometry { Position, Ticks, distance }
import ./job { Job }
import ./legs { is_for, point, source, target }
import ./runs { Crowding, Runs, growth }
import ./tour { Visit }

// The air move into a stretch, and its cube.
pub data WayIn { before: Position, head: Position, cube: Cube }

// Whether it pays to exchange this with the air move out of the stretch that ends at `end`.
pub inline fn WayIn.pays_up_to(
  self,
  end: Size,
  job: Job,
  visits: [Visit],
  tolerance: Ticks,
) -> Bool {
  proved require 0 < end <= visits.size, is_for(job, visits)

  spec tail = point(job, source(visits, end))
  spec after = air.destination(job, target(visits, end))
  claim never panics
  claim result == (air.exchange_saving(@before, @head, tail, after) > tolerance)

  air.exchange_pays(
    @before,
    @head,
    air.exit(job, visits[end - 1]),
    air.entry_at(job, visits, end),
    tolerance,
  )
}

// The ends that are left to try go from `next` to `max`, and include both.
pub type Ends { pub readonly next: Size, pub readonly max: Size, crowding: Crowding }

pub inline fn Ends.new(next: Size, max: Size) -> Ends {
  Ends { next, max, crowding: Crowding.new() }
}

pub inline fn Ends.is_empty(self) -> Bool { @next > @max }

// Call this when none of those that are left has a cube that touches.
pub inline fn Ends.clear(edit self) { @next = @max + 1 }

// Goes on past `end`, which is the next whose cube touches that of the way in, and returns whether
// it has to be measured. Where such ends are crowded, a rough measure may rule out this one and
// more. `cube_at` gives a leg's cube.
pub inline fn Ends.go_past(
  edit self,
  end: Size,
  job: Job,
  visits: [Visit],
  edit runs: Runs,
  way_in: WayIn,
  tolerance: Ticks,
  cube_at: fn(Size) -> Cube,
) -> Bool {
  proved require @next <= end <= @max <= visits.size, is_for(job, visits), runs.are_of(job, visits)

  claim runs.are_of(job, visits) and @max == old @max and end < @next <= @max + 1
  claim if result {
    @next == end + 1
  } else {
    @next <= visits.size and every leg in end..@next {
      growth(job, visits, leg, way_in.before, way_in.head)
        >= distance(way_in.before, way_in.head) - tolerance
    }
  }

  if @crowding.is_crowded(end - @next) {
    (WayIn { before, head, cube }, max_end) = (way_in, @max)
    hopeful = runs.next_to_exchange(job, visits, end, before, head, tolerance, leg => {
      leg <= max_end and cube.touches(cube_at(leg))
    })

    if hopeful > end {
      @next = min(hopeful, @max + 1)
      return false
    }

    @crowding = Crowding.new()
  }

  @next = end + 1
  true
}

// Call this when a try has paid. The later ones are for another air move into the stretch.
pub inline fn Ends.follow_reversal(edit self) { @crowding = Crowding.new() }
