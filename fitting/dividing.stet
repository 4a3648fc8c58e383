// Divides a round bend that turns too far into even parts.
//
// Growing each part would find about as few. But it takes dozens of tries for each, where the bend
// took only a few with no limit, and it may leave a stub at the end.

import math { tau }
import ../geometry/piece { Arc, Heading, Point, heading_from, turn_between }
import ../geometry/run { Run }
import ./bends { Bend }
import ./curves
import ./plain
import ./promises { is_chain }
import ./rules { Job }
import ./shifting
import ./single_arc

// A bend may do without one more arc if it's only over by this fraction of the limit, since the
// others can be flattened.
const spare_fraction = 1.0 / 16.0

// One try at cutting a bend, which turns this far about its center, in this many parts.
type Division { bend: Bend, turn: F64, parts: Int } where bend.first < bend.last and parts > 0

// Returns none unless one arc would cover the points, but for the limit on its sweep.
pub fn fit_stretch(job: Job, first: Size, last: Size, is_smooth: Bool) -> List<Run>? {
  require first < last < job.points.size
  claim if result is some(runs) { is_chain(job, runs, first, last) }
  claim if result is some(runs) {
    is_smooth or every run in runs { run.tail is none }
  }

  if not job.limits_sweep() { return none }
  whole = (try single_arc.propose(Job { ..job, max_sweep: F64.infinity() }, first, last)).head
  :arc(circle) = whole.shape else return none
  turn = whole.sweep().abs()
  if turn <= job.widest_sweep() { return none }
  evenly(job, Bend { first, last, circle }, turn, is_smooth)
}

// The bend turns by `turn` about its center. The parts end on vertices, so they may not be even
// enough to do with the fewest arcs.
pub fn evenly(job: Job, bend: Bend, turn: F64, is_smooth: Bool) -> List<Run>? {
  require bend.first < bend.last < job.points.size
  claim if result is some(runs) { is_chain(job, runs, bend.first, bend.last) }
  claim if result is some(runs) {
    is_smooth or every run in runs { run.tail is none }
  }

  fewest = try (turn / job.max_sweep - spare_fraction).ceil().to_int(1, bend.last - bend.first)
  for arcs in fewest..fewest + if is_smooth { 3 } else { 2 } {
    if Division { bend, turn, parts: arcs }.in_arcs(job, is_smooth) is some(runs) { return runs }
    if is_smooth
        and arcs % 2 == 0
        and Division { bend, turn, parts: arcs / 2 }.in_biarcs(job) is some(runs) {
      return runs
    }
  }

  none
}

// Single arcs only flow into each other if the points are all but exactly on the circle.
fn Division.in_arcs(self, job: Job, is_smooth: Bool) -> List<Run>? {
  require @bend.last < job.points.size
  claim if result is some(runs) { is_chain(job, runs, @bend.first, @bend.last) }
  claim if result is some(runs) {
    every run in runs { run.tail is none }
  }

  var runs = List<Run>(), reached = @bend.first
  for part in 0..@parts {
    invariant is_chain(job, runs, @bend.first, reached)

    end = try @end_of_part(job, part, reached)
    run = try plain.arc(job, reached, end)
    if is_smooth and runs.last() is some(before) and not before.flows_into(run) { return none }
    runs.push(run)
    if end == @bend.last {
      is_loop = job.points[@bend.first] == job.points[end]
      return if is_smooth and is_loop and not run.flows_into(runs[0]) { none } else { runs }
    }

    reached = end
  }

  none
}

fn Division.in_biarcs(self, job: Job) -> List<Run>? {
  require @bend.last < job.points.size
  claim if result is some(runs) { is_chain(job, runs, @bend.first, @bend.last) }

  var stops: List<Size> = [@bend.first]
  for part in 0..@parts {
    invariant (stops[part] == @bend.last) == (part == @parts)

    end = try @end_of_part(job, part, stops[part])
    stops.push(end)
    if end == @bend.last { break }
  }

  headings = stops.map(stop => @bend.circle.heading_beside(job.points[stop]))
  if through(job, stops, headings) is some(runs) { return runs }
  if not job.is_at_limit(@bend.circle.radius) { return none }

  // The parts may be this much longer than even before their arcs turn too far.
  spare = 2.0 * job.max_sweep * F64(@parts) / @turn - 1.0
  shifted = shifting.within_limits(job, stops, spare)
  through(job, shifted, List.filled_by(shifted.size, at => shifting.heading_at(job, shifted, at)))
}

// A biarc from each stop to the next.
fn through(job: Job, stops: [Size], headings: [Heading?]) -> List<Run>? {
  require not stops.is_empty() and headings.size == stops.size
  proved require every stop in stops { stop < job.points.size }
  claim if result is some(runs) { is_chain(job, runs, stops[0], stops[stops.size - 1]) }

  var runs = List<Run>()
  for at in 1..stops.size {
    if stops[at - 1] >= stops[at] { return none }
    runs.push(
      try curves.between(job, stops[at - 1], try headings[at - 1], stops[at], try headings[at])
    )
  }

  runs
}

// The vertex that's nearest to where a part should end, if that's past `reached`.
fn Division.end_of_part(self, job: Job, part: Int, reached: Size) -> Size? {
  require @bend.first <= reached < @bend.last < job.points.size and 0 <= part < @parts
  claim if result is some(end) { reached < end <= @bend.last }

  if part + 1 == @parts { return @bend.last }
  (start, goal) = (job.points[@bend.first], @turn * F64(part + 1) / F64(@parts))
  ahead = job.points[reached + 1..@bend.last]
  after = reached + 1 + ahead.partition_point(vertex => @turn_to(start, vertex) < goal)
  shortfall = goal - @turn_to(start, job.points[after - 1])
  end = if shortfall < (@turn_to(start, job.points[after]) - goal).abs() {
    after - 1
  } else {
    after
  }

  if end > reached { end } else { none }
}

// How far the bend turns, from 0 up to a full turn, to get from beside one point to beside another.
fn Division.turn_to(self, from: Point, to: Point) -> F64 {
  Arc { center, radius, direction } = @bend.circle
  (turn_between((from - center) / radius, (to - center) / radius) * direction.sign).floor_mod(tau)
}
