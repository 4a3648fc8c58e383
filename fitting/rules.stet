// What a run has to satisfy. The searches only propose runs, and this module decides.

import ../geometry/piece { Piece, Point }

// A polyline, and the limits on fitting it.
pub data Job { points: [Point], tolerance: F64 }

pub fn midpoint(a: Point, b: Point) -> Point { a * 0.5 + b * 0.5 }

// The straight line between two of the polyline's points, whether or not it covers those between.
pub fn Job.chord(self, first: Size, last: Size) -> Piece {
  Piece { start: @points[first], end: @points[last], shape: :line, first, last }
}

pub fn Job.accepts(self, run: Piece) -> Bool { @is_near_all(run) and @is_in_order(run) }

// Whether the run passes within the tolerance of each vertex and edge midpoint in its range.
fn Job.is_near_all(self, run: Piece) -> Bool {
  for at in run.first..run.last {
    middle = midpoint(@points[at], @points[at + 1])
    if not (@is_near(run, @points[at]) and @is_near(run, middle)) { return false }
  }

  @is_near(run, @points[run.last])
}

fn Job.is_near(self, run: Piece, point: Point) -> Bool { run.distance_to(point) <= @tolerance }

// Whether the polyline moves along the run without doubling back. Nearness alone would let one line
// replace a stroke that goes out, back and out again. Two points can each be a tolerance away from
// the same place, so that much of a step back is allowed.
fn Job.is_in_order(self, run: Piece) -> Bool {
  var farthest = 0.0
  for point in @points[run.first..run.last + 1] {
    position = run.position_of(point)
    if position < farthest - 2.0 * @tolerance { return false }
    farthest = max(farthest, position)
  }

  true
}
