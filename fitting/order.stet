// Checks that a run follows the polyline's stroke, and doesn't just pass near its points.
//
// Nearness alone would let one line replace a stroke that goes out, back and out again. It would
// also let a curve loop or wiggle between two samples, where the polyline never went.

import ../geometry/piece { Piece, Point, midpoint }
import ../geometry/run { Run }

// `points` are the run's own. Their vertices and midpoints are already known to be near it.
pub fn follows(run: Run, points: [Point], tolerance: F64) -> Bool {
  require not points.is_empty()

  var walk = Walk {
    run,
    tolerance,
    joint_position: run.head.length(),
    longest_head_step: longest_step(run.head, tolerance),
    longest_tail_step: longest_step(run.final_piece(), tolerance),
    sample: points[0],
  }

  for at in 1..points.size {
    if not walk.step_to(midpoint(points[at - 1], points[at])) { return false }
    if not walk.step_to(points[at]) { return false }
  }

  true
}

// A trip along the polyline from sample to sample. A position is a distance along the run.
type Walk {
  run: Run,
  tolerance: F64,
  joint_position: F64,
  longest_head_step: F64,
  longest_tail_step: F64,
  sample: Point,
  position: F64 = 0.0,
  farthest: F64 = 0.0,
}

// Returns false if the polyline doubles back, or the run strays from it on the way.
fn Walk.step_to(edit self, sample: Point) -> Bool {
  position = @run.position_of(sample)

  // Two samples can each be a tolerance away from the same place, so that much isn't a reversal.
  if position < @farthest - 2.0 * @tolerance { return false }
  if min(position, @joint_position) - @position > @longest_head_step { return false }
  if position - max(@position, @joint_position) > @longest_tail_step { return false }
  if @run.tail is not none and @position < @joint_position < position {
    half_edge = Piece { ..@run.head, start: @sample, end: sample, shape: :line }
    if half_edge.distance_to(@run.head.end) > @tolerance { return false }
  }

  @sample = sample
  @position = position
  @farthest = max(@farthest, position)
  true
}

// A part of an arc with the length s bows out by at most s² / 8r. Keeping that within the tolerance
// keeps the whole path within two tolerances of the polyline.
fn longest_step(piece: Piece, tolerance: F64) -> F64 {
  match piece.shape {
    :line => F64.infinity()
    :arc(arc) => arc.radius.sqrt() * (8.0 * tolerance).sqrt()
  }
}
