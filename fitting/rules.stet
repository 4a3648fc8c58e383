// What a run has to satisfy. The searches only propose runs, and this module decides.

import math { tau }
import ../geometry/piece { Arc, Piece, Point, distance, midpoint }
import ../geometry/run { Run }
import ./order
import ./promises {
  is_anchored, is_sound, keeps_straights, line_covers, never_doubles_back, run_covers,
}
import ./sides

// An arc may turn this many radians farther than the limit, for rounding.
const sweep_rounding = 1e-9

// A polyline, and the limits on fitting it.
pub data Job {
  points: [Point],
  tolerance: F64,
  min_radius: F64,
  max_radius: F64,
  max_sweep: F64 = F64.infinity(),
}

pub fn Job.limits_sweep(self) -> Bool { @max_sweep < tau }

// The farthest that an arc may turn, rounding included.
pub fn Job.widest_sweep(self) -> F64 { @max_sweep + sweep_rounding }

// Whether a drawing's own radius leaves no room on one side.
pub fn Job.is_at_limit(self, radius: F64) -> Bool {
  not (@min_radius + @tolerance < radius < @max_radius - @tolerance)
}

// The straight line between two of the polyline's points, whether or not it covers those between.
pub fn Job.chord(self, first: Size, last: Size) -> Piece {
  require first < @points.size and last < @points.size

  Piece { start: @points[first], end: @points[last], shape: :line, first, last }
}

// That line as a run. Between two neighboring points, it's the edge itself, and needs no check.
pub fn Job.straight(self, first: Size, last: Size) -> Run {
  require first < last < @points.size

  Run { head: @chord(first, last) }
}

// Where the polyline arrives at the point at `last` for good, after at least one edge.
pub fn Job.before_repeats(self, first: Size, last: Size) -> Size {
  require first < last < @points.size
  claim first < result <= last

  for at in reverse first + 1..last {
    if @points[at] != @points[last] { return at + 1 }
  }

  first + 1
}

// Returns the proposed run if it meets every rule.
pub fn Job.accepted(self, proposed: Run?) -> Run? {
  require if proposed is some(run) { run.first() < run.last() < @points.size }
  claim if result is some(run) {
    identical(proposed, result) and (if is_anchored(self, run) { is_sound(self, run) })
  }

  // No line is refused without a reason.
  claim if proposed is some(run)
      and run.is_line()
      and run_covers(self, run)
      and never_doubles_back(self, run) {
    result is not none
  }

  run = try proposed
  if @passes_spot_check(run) and @accepts(run) { run } else { none }
}

// Most proposals miss, but not near their start, so trying a few points first saves a long walk.
fn Job.passes_spot_check(self, run: Run) -> Bool {
  claim if run.is_line() and run_covers(self, run) { result }
  require run.first() < run.last() < @points.size

  edges = run.last() - run.first()
  [4, 2, 6, 1, 7].all(eighths => @is_near(run, @points[run.first() + edges * eighths / 8]))
}

fn Job.accepts(self, run: Run) -> Bool {
  require run.first() < run.last() < @points.size

  @allows(run.head)
    and (if run.tail is some(tail) { @allows(tail) and run.head.flows_into(tail) } else { true })
    and not @bends_a_straight(run)
    and @is_near_all(run)
    and (run.is_line() or not @is_near_all(@straight(run.first(), run.last())))
    and not sides.has_arc_on_side(self, run)
    and order.follows(self, run)
}

// Whether a piece is fit to send to a machine, whatever it stands for.
pub fn Job.allows(self, piece: Piece) -> Bool {
  :arc(arc) = piece.shape else return true

  // If a machine rounded an arc's ends together, it couldn't tell a full circle from nothing.
  distance(piece.start, piece.end) > 2.0 * @tolerance
    and @min_radius <= arc.radius <= @max_radius
    and @is_on_circle(arc, piece.start)
    and @is_on_circle(arc, piece.end)
    and (not @limits_sweep() or piece.sweep().abs() <= @widest_sweep())
}

fn Job.is_on_circle(self, arc: Arc, point: Point) -> Bool {
  gap = (distance(arc.center, point) - arc.radius).abs()
  gap <= rounding_error(arc) and gap <= @tolerance
}

// A distance from an arc is the difference of two numbers that may be far larger than the drawing,
// so this much of it can't be trusted.
fn rounding_error(arc: Arc) -> F64 {
  16.0 * F64.epsilon() * (arc.radius + arc.center.max_abs_component())
}

// Whether a biarc's longer piece is an arc that's within the tolerance of being straight. That
// would be a straight side of the drawing, which should come out as a line.
fn Job.bends_a_straight(self, run: Run) -> Bool {
  claim result or keeps_straights(self, run)

  tail = run.tail else return false
  if run.head.length() >= tail.length() { @is_flat_arc(run.head) } else { @is_flat_arc(tail) }
}

fn Job.is_flat_arc(self, piece: Piece) -> Bool {
  piece.shape is :arc(_) and piece.height() <= @tolerance
}

// Whether the run passes within the tolerance of each vertex and edge midpoint in its range.
fn Job.is_near_all(self, run: Run) -> Bool {
  require run.first() < run.last() < @points.size
  claim if result { run_covers(self, run) }
  claim if run.is_line() and run_covers(self, run) { result }

  for at in run.first()..run.last() {
    if not (@is_near(run, @points[at]) and @is_near_middle(run, at)) { return false }
  }

  @is_near(run, @points[run.last()])
}

// Rounding can put a midpoint off its own edge, which at a tolerance of 0 would be too far.
fn Job.is_near_middle(self, run: Run, edge: Size) -> Bool {
  require edge + 1 < @points.size

  (start, end) = (@points[edge], @points[edge + 1])
  @is_near(run, midpoint(start, end))
    or (run.head.shape is :line and run.head.start == start and run.head.end == end)
}

fn Job.is_near(self, run: Run, point: Point) -> Bool {
  @passes_near(run.head, point) or (run.tail is some(tail) and @passes_near(tail, point))
}

fn Job.passes_near(self, piece: Piece, point: Point) -> Bool {
  gap = piece.distance_to(point)
  gap <= @tolerance and not (piece.shape is :arc(arc) and gap + rounding_error(arc) > @tolerance)
}
