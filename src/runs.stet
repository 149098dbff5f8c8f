// Air moves that are laid out to be measured roughly, a run at a time. Where they overlap, cubes
// rule out few of them, and this is far quicker than measuring each by itself.
part proofs/runs

import masks { Lane16 }
import cpu/simd512
import ./air
import ./geometry {
  Position, Ticks, Vec3, distance, gap, max_distance, might_fit, room_for, room_freed, room_in,
}
import ./job { Job }
import ./legs { apart, freed_by, is_for, point, source, target }
import ./rules
import ./tour { Visit }

pub const width = 16

// Two ends that a move could join to two others, and the length that freeing them makes room for.
pub data Opening { from: Vec3, to: Vec3, room: F64 }

pub inline fn Opening.of_leg(job: Job, visits: [Visit], leg: Size) -> Opening {
  proved require leg < visits.size, is_for(job, visits)

  claim never panics
  claim result.is_leg(job, visits, leg)

  (from, to) = (air.torch_before(job, visits, leg), air.entry(job, visits[leg]))
  proof geometry.distance_is_near_gap(from, to)
  proof geometry.length_gives_room(distance(from, to), gap(from, to))
  Opening { from, to, room: room_in(gap(from, to)) }
}

// The seams from `begin` up to `end`, which mustn't end the tour, if they're taken out of it.
pub inline fn Opening.of_stretch(
  job: Job,
  visits: [Visit],
  begin: Size,
  end: Size,
  tolerance: Ticks,
) -> Opening {
  proved require begin < end < visits.size, is_for(job, visits)

  claim never panics
  claim result.is_stretch(job, visits, begin, end, tolerance)

  (before, head) = (air.torch_before(job, visits, begin), air.entry(job, visits[begin]))
  (tail, after) = (air.exit(job, visits[end - 1]), air.entry(job, visits[end]))
  proof geometry.bypass_gives_room(before, head, tail, after, tolerance)
  room = room_freed(gap(before, head) + gap(tail, after), gap(before, after), tolerance)
  Opening { from: head, to: tail, room }
}

// Whether the two might have room for an air move between their `from`s, and one between their
// `to`s.
pub inline fn Opening.might_join(self, other: Opening) -> Bool {
  might_fit(@room + other.room, other.from - @from, other.to - @to)
}

// Whether it might have room for an air move from a tour's last end. No air move is freed there,
// and none leads on.
pub inline fn Opening.might_follow(self, end: Position) -> Bool {
  @might_join(Opening { from: end, to: @to, room: room_for(0) })
}

data Points { x: [F64; width], y: [F64; width], z: [F64; width] }

inline fn Points.get(self, lane: Lane16) -> Vec3 { Vec3 { x: @x[lane], y: @y[lane], z: @z[lane] } }

inline fn Points.set(edit self, lane: Lane16, point: Vec3) {
  (@x[lane], @y[lane], @z[lane]) = (point.x, point.y, point.z)
}

// An opening for each lane of a vector.
pub type Run { from: Points, to: Points, room: [F64; width] }

pub fn Run.empty() -> Run {
  zeros = [0.0; width]
  points = Points { x: zeros, y: zeros, z: zeros }
  Run { from: points, to: points, room: zeros }
}

pub inline fn Run.get(self, lane: Lane16) -> Opening {
  Opening { from: @from.get(lane), to: @to.get(lane), room: @room[lane] }
}

pub inline fn Run.set(edit self, lane: Lane16, opening: Opening) {
  claim every at in 0..width {
    identical(@get(at), if at == lane { opening } else { (old self).get(at) })
  }

  @from.set(lane, opening.from)
  @to.set(lane, opening.to)
  @room[lane] = opening.room
}

// The lanes that might be joined to `other`.
pub inline fn Run.hopeful(self, other: Opening) -> u16 {
  claim every lane in 0..width { has_bit(result, lane) == @get(lane).might_join(other) }

  masks.bitmask_x16(lane => @get(lane).might_join(other))
}

// The lanes that might follow a tour's last end.
pub inline fn Run.hopeful_after(self, end: Position) -> u16 {
  claim every lane in 0..width { has_bit(result, lane) == @get(lane).might_follow(end) }

  masks.bitmask_x16(lane => @get(lane).might_follow(end))
}

// A tour's legs, in runs that are only laid out when they're needed.
pub type Runs { runs: List<Run>, is_stale: List<Bool> }

pub fn Runs.new(job: Job) -> Runs {
  claim every visits: List<Visit> {
    if visits.size == job.seams.size { result.are_of(job, visits) }
  }

  Runs { runs: [], is_stale: List.filled(job.seams.size / width + 1, true) }
}

// Call this when a move has reordered the seams from `begin` up to `end`.
pub inline fn Runs.forget(edit self, begin: Size, end: Size) {
  proved require begin < end, end / width < @is_stale.size

  claim @has_forgotten(old self, begin, end)

  @is_stale[begin / width..end / width + 1].fill(true)
}

// Looks from `from` on for legs that might grow by fewer than `to_beat` ticks, if each led to
// `head` instead, and went on from `tail`. It returns the first leg of a run and those of its
// lanes, once there are some or the next run doesn't begin with a leg that `is_near`.
pub inline fn Runs.find_hopeful(
  edit self,
  job: Job,
  visits: [Visit],
  from: Size,
  head: Position,
  tail: Position,
  to_beat: Int,
  is_near: fn(Size) -> Bool,
) -> (Size, u16) {
  proved require from <= visits.size, is_for(job, visits), @are_of(job, visits)
  proved require -2 * max_distance <= to_beat <= 2 * max_distance

  claim @are_of(job, visits)
  claim from - width < result.0 <= visits.size
  claim every lane in 0..width {
    if has_bit(result.1, lane) { result.0 + lane >= from }
  }

  claim every leg in from..result.0 + width {
    (leg >= result.0 and has_bit(result.1, leg - result.0))
      or (leg < visits.size and growth(job, visits, leg, head, tail) >= to_beat)
  }

  other = Opening { from: head, to: tail, room: room_for(to_beat) }
  proof geometry.ticks_give_room(to_beat)
  var at = from / width, wanted = u16.max_value() <<% (from % width)

  // The last run is short, and is left to be measured exactly.
  while at < visits.size / width {
    invariant from / width <= at <= visits.size / width and @are_of(job, visits)
    invariant every lane in 0..width { has_bit(wanted, lane) == (at * width + lane >= from) }
    invariant every leg in from..at * width { growth(job, visits, leg, head, tail) >= to_beat }

    if @is_stale[at] { @lay_out(job, visits, at) }
    proof hopeful_if_it_grows_less(@runs[at], job, visits, at * width, other, head, tail, to_beat)
    wanted &= @runs[at].hopeful(other)
    if wanted != 0 or not is_near((at + 1) * width) { break }
    (at, wanted) = (at + 1, u16.max_value())
  }

  (at * width, wanted)
}

simd fn Runs.lay_out(edit self, job: Job, visits: [Visit], at: Size) {
  proved require at < visits.size / width, is_for(job, visits), @are_of(job, visits)

  claim never panics
  claim @are_of(job, visits) and not @is_stale[at]

  if at >= @runs.size { @runs.grow_to(at + 1, Run.empty()) }
  edit run = @runs[at]
  for lane in 0..width {
    invariant every done in 0..lane { run.get(done).is_leg(job, visits, at * width + done) }

    run.set(lane, Opening.of_leg(job, visits, at * width + lane))
  }

  @is_stale[at] = false
}

// Counts the tries in a row whose cubes touch close together, but that don't pay. After a few, the
// air moves are likely to go on overlapping, and it's worth laying out their runs. Begin again when
// a run doesn't rule a try out, since runs only add to the cost of ties.
pub type Crowding { misses: u8 }

pub fn Crowding.new() -> Crowding { Crowding { misses: 0 } }

const close = 4
const many_misses = 8

// Call this before each try, with how many were skipped since the last.
pub inline fn Crowding.is_crowded(edit self, skipped: Size) -> Bool {
  @misses = if skipped < close { min(@misses, many_misses) + 1 } else { 0 }
  @misses > many_misses
}

// Passes over legs from `from` on that can't pay to be exchanged with the air move from `before` to
// `head`, and returns the first that it doesn't rule out.
pub simd fn Runs.next_to_exchange(
  edit self,
  job: Job,
  visits: [Visit],
  from: Size,
  before: Position,
  head: Position,
  tolerance: Ticks,
  is_near: fn(Size) -> Bool,
) -> Size {
  proved require from <= visits.size, is_for(job, visits), @are_of(job, visits)

  claim @are_of(job, visits) and from <= result <= visits.size
  claim every leg in from..result {
    growth(job, visits, leg, before, head) >= distance(before, head) - tolerance
  }

  simd512.enable()
  to_beat = distance(before, head) - tolerance
  (first_leg, hopeful) = @find_hopeful(job, visits, from, before, head, to_beat, is_near)
  first_leg + hopeful.trailing_zeros()
}
