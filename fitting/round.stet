// Cuts a round loop as two halves of one circle, or in more parts if those would turn too far.
//
// An arc's ends lie on its circle, so the circle has to pass through two of the vertices. Any two
// that are opposite will nearly always do. Others are needed where the radius is at a limit, where
// the hole is tiny, or where the polyline steps back.

import math { pi, tau }
import ../geometry/piece {
  Arc, Direction, Piece, Point, distance, heading_from, midpoint, turn_between,
}
import ../geometry/run { Run }
import ./bends { Bend }
import ./dividing
import ./single_arc
import ./two_laps { TwoLaps }

// From the middle of a round loop's bounding box, its samples' distances differ by less than this
// many tolerances.
const max_roughness = 3.0

// The first arc starts on one of this many vertices, and ends on one of this many.
const starts = 32
const ends = 360

// A limit under this sweep rules out some pairs. As many again are then tried, with more starts,
// and as few as this many ends for each.
const widest_half = 1.25 * pi
const close_ends = 3

// Each circle that's tried takes a walk round the loop, so a loop that's nearly round is given up
// on after this many.
const max_walks = 24

// If `is_pinned`, the first arc has to start on the first point.
pub fn fit(laps: TwoLaps, is_pinned: Bool, is_smooth: Bool) -> List<Run>? {
  center = try rough_center(laps)
  dial = try Dial.of(laps.lap_from(0), center)
  if halves(laps, dial, is_pinned) is some(runs) { return runs }
  if not laps.job.limits_sweep() { return none }

  circle = Arc { center, radius: distance(center, laps.job.points[0]), direction: dial.direction }
  dividing.evenly(laps.job, Bend { first: 0, last: laps.count, circle }, tau, is_smooth)
}

fn halves(laps: TwoLaps, dial: Dial, is_pinned: Bool) -> List<Run>? {
  require dial.angles.size == laps.job.points.size

  TwoLaps { job, count } = laps
  if job.widest_sweep() < pi { return none }
  var search = Search {
    laps,
    direction: dial.direction,
    spread: List.filled_by(12, at => job.points[dial.nearest(F64(at) * pi / 6.0)]),
  }

  stride = count / ends + 1
  firsts = if is_pinned { 1 } else { min(starts, count) }
  if search.among(dial, firsts, count / stride, stride) is some(runs) { return runs }
  if job.max_sweep >= widest_half { return none }

  // Only vertices that are all but opposite will do, so the few that are mustn't be skipped.
  search.walks = 0
  more_firsts = if is_pinned { 1 } else { min(starts * ends / close_ends, count) }
  search.among(dial, more_firsts, min(starts * ends / more_firsts, count), 1)
}

// Returns none if the loop is clearly not round.
fn rough_center(laps: TwoLaps) -> Point? {
  TwoLaps { job, count } = laps
  var low = job.points[0], high = job.points[0]
  for vertex in job.points[..count] { (low, high) = (low.min(vertex), high.max(vertex)) }
  center = midpoint(low, high)

  var inner = F64.infinity(), outer = 0.0
  for at in 0..count {
    for sample in [job.points[at], midpoint(job.points[at], job.points[at + 1])] {
      (inner, outer) = (min(inner, distance(center, sample)), max(outer, distance(center, sample)))
    }

    if not (outer - inner <= max_roughness * job.tolerance) { return none }
  }

  is_allowed = inner - job.tolerance <= job.max_radius and job.min_radius <= outer + job.tolerance
  if is_allowed and outer > job.tolerance { center } else { none }
}

// How far the loop has turned about its center at each vertex, on two laps.
type Dial { angles: List<F64>, direction: Direction } where not angles.is_empty()

// Returns none unless the lap goes once round the center.
fn Dial.of(lap: [Point], center: Point) -> Dial? {
  require not lap.is_empty()
  claim if result is some(dial) { dial.angles.size == 2 * lap.size - 1 }

  var turns: List<F64> = [0.0], total = 0.0, before = try heading_from(center, lap[0])
  for vertex in lap[1..] {
    after = try heading_from(center, vertex)
    total += turn_between(before, after)
    turns.push(total)
    before = after
  }

  if not (pi < total.abs() < 3.0 * pi) { return none }
  direction: Direction = if total > 0.0 { :counterclockwise } else { :clockwise }
  angles = turns + turns[1..].map(turn => total + turn)
  Dial { angles: angles.map(angle => angle * direction.sign), direction }
}

fn Dial.nearest(self, angle: F64) -> Size {
  claim result < @angles.size

  after = @angles[..@angles.size - 1].partition_point(each => each < angle)
  if after > 0 and angle - @angles[after - 1] < @angles[after] - angle { after - 1 } else { after }
}

type Search {
  laps: TwoLaps,
  direction: Direction,

  // Vertices from all round the loop, which the circle should fit as well as it can.
  spread: List<Point>,

  // Samples that earlier circles missed. These rule out most of the other circles without a walk.
  missed: List<Point> = [],
  walks: Size = 0,
}

// Tries `firsts` starts from all round the loop. Each has `steps` ends, which are `stride` apart.
fn Search.among(edit self, dial: Dial, firsts: Size, steps: Size, stride: Size) -> List<Run>? {
  require dial.angles.size == @laps.job.points.size
  require firsts <= starts * ends and steps <= starts * ends and stride <= @laps.count

  count = @laps.count
  pairs = List
    .filled_by(firsts, at => count * at / firsts)
    .map(first => (first, dial.nearest(dial.angles[first] + pi)))

  // The most even pairs come first.
  for step in 0..steps {
    shift = stride * if step % 2 == 0 { step / 2 } else { -(step + 1) / 2 }
    for (first, opposite) in pairs {
      middle = opposite + shift
      if not (0 <= first < middle < first + count <= @laps.last()) { continue }

      // This is generous, since a small circle's own center may be well away from the dial's.
      if (dial.angles[middle] - dial.angles[first] - pi).abs() > pi / 2.0 { continue }
      if @halves_at(first, middle) is some(runs) { return runs }
      if @walks >= max_walks { return none }
    }
  }

  none
}

// The arcs from `first` to `middle`, and from there round to `first` again.
fn Search.halves_at(edit self, first: Size, middle: Size) -> List<Run>? {
  require first < middle < first + @laps.count <= @laps.last()

  (out, back) = (@laps.job.chord(first, middle), @laps.job.chord(middle, first + @laps.count))
  for walks in @walks..max_walks {
    arc = try single_arc.halved_circle(@laps.job, out, @direction, @missed, @spread)
    (head, tail) = (Piece { ..out, shape: :arc(arc) }, Piece { ..back, shape: :arc(arc) })
    if not @laps.job.allows(head) { return none }

    @walks = walks + 1
    worst = farthest_from(arc, @laps.lap_from(0))
    if gap(arc, worst) <= @laps.job.tolerance {
      return [try @laps.job.accepted(Run { head }), try @laps.job.accepted(Run { head: tail })]
    }

    @missed.push(worst)
  }

  none
}

// The vertex or midpoint that's farthest from the arc's whole circle.
fn farthest_from(arc: Arc, lap: [Point]) -> Point {
  require not lap.is_empty()

  var worst = lap[0]
  var widest = gap(arc, worst)
  for at in 1..lap.size {
    for sample in [midpoint(lap[at - 1], lap[at]), lap[at]] {
      if gap(arc, sample) > widest { (worst, widest) = (sample, gap(arc, sample)) }
    }
  }

  worst
}

fn gap(arc: Arc, point: Point) -> F64 { (distance(arc.center, point) - arc.radius).abs() }
