// What a run has to satisfy. The searches only propose runs, and this module decides.

import ../geometry/piece { Arc, Piece, Point, distance }

// A polyline, and the limits on fitting it.
pub data Job { points: [Point], tolerance: F64, min_radius: F64, max_radius: F64 }

pub fn midpoint(a: Point, b: Point) -> Point { a * 0.5 + b * 0.5 }

// The straight line between two of the polyline's points, whether or not it covers those between.
pub fn Job.chord(self, first: Size, last: Size) -> Piece {
  Piece { start: @points[first], end: @points[last], shape: :line, first, last }
}

pub fn Job.accepts(self, run: Piece) -> Bool {
  @allows(run)
    and @is_near_all(run)
    and (run.shape is :line or not @is_near_all(@chord(run.first, run.last)))
    and @is_in_order(run)
}

// Whether a piece is fit to send to a machine, whatever it stands for.
fn Job.allows(self, piece: Piece) -> Bool {
  :arc(arc) = piece.shape else return true

  // If a machine rounded an arc's ends together, it couldn't tell a full circle from nothing.
  distance(piece.start, piece.end) > 2.0 * @tolerance
    and @min_radius <= arc.radius <= @max_radius
    and is_on_circle(arc, piece.start)
    and is_on_circle(arc, piece.end)
}

fn is_on_circle(arc: Arc, point: Point) -> Bool {
  distance(arc.center, point).is_near(arc.radius, rounding_error(arc))
}

// A distance from an arc is the difference of two numbers that may be far larger than the drawing,
// so this much of it can't be trusted.
fn rounding_error(arc: Arc) -> F64 {
  16.0 * F64.epsilon() * (arc.radius + arc.center.max_abs_component())
}

// Whether the run passes within the tolerance of each vertex and edge midpoint in its range.
fn Job.is_near_all(self, run: Piece) -> Bool {
  for at in run.first..run.last {
    middle = midpoint(@points[at], @points[at + 1])
    if not (@is_near(run, @points[at]) and @is_near(run, middle)) { return false }
  }

  @is_near(run, @points[run.last])
}

fn Job.is_near(self, piece: Piece, point: Point) -> Bool {
  margin = if piece.shape is :arc(arc) { rounding_error(arc) } else { 0.0 }
  piece.distance_to(point) + margin <= @tolerance
}

// Whether the polyline moves steadily along the run. Nearness alone would let one line replace a
// stroke that goes out, back and out again, and let an arc loop where the polyline never went. Two
// points can each be a tolerance away from the same place, so a step may be out by that much.
fn Job.is_in_order(self, run: Piece) -> Bool {
  slack = 2.0 * @tolerance
  var farthest = 0.0
  for at in run.first..run.last {
    (start, end) = (@points[at], @points[at + 1])
    longest_step = distance(start, end) / 2.0 + slack
    for sample in [midpoint(start, end), end] {
      position = run.position_of(sample)
      if position < farthest - slack { return false }
      if run.shape is not :line and position > farthest + longest_step { return false }
      farthest = max(farthest, position)
    }
  }

  true
}
