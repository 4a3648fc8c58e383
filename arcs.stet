// Rewrites a finely chopped polyline as a short chain of straight lines and circular arcs.

pub module

import ./fitting/plain
import ./fitting/rules { Job }
import ./fitting/smooth
import ./geometry/piece
import ./geometry/run { Run }

pub type Point = piece.Point
pub type Heading = piece.Heading
pub type Direction = piece.Direction
pub type Arc = piece.Arc
pub type Shape = piece.Shape
pub type Piece = piece.Piece

pub data Options {
  // How far a vertex or an edge's midpoint may be from the fitted path, in the points' own units.
  tolerance: F64,

  // The smallest and the largest radius that an arc may have. For no upper limit, pass infinity.
  min_radius: F64,
  max_radius: F64,

  // The indexes of points that have to be the end of a piece, in any order.
  corners: List<Int> = [],

  // Whether to fit biarcs, so that pieces share a tangent wherever the other rules let them.
  is_smooth: Bool = false,
}

// What's wrong with the input. A case that holds a number holds an index into the points.
pub type Problem =
  | bad_tolerance
  | bad_radius_limits
  | point_not_finite(Int)
  | corner_out_of_range(Int)

Problem is Shown {
  fn text(self) -> Text {
    match self {
      :bad_tolerance => "the tolerance has to be a finite number, and not negative"
      :bad_radius_limits => "min_radius has to be a finite number from 0 to max_radius"
      :point_not_finite(at) => "point {at} isn't finite"
      :corner_out_of_range(at) => "corner {at} isn't the index of a point"
    }
  }
}

pub fn point(x: F64, y: F64) -> Point { Point { x, y } }

// Returns the pieces in order, from the first point to the last. Fewer than two points make none.
pub fn fit(points: [Point], options: Options) -> List<Piece> fails Problem {
  check_input(points, options)
  Options { tolerance, min_radius, max_radius, .. } = options
  job = Job { points, tolerance, min_radius, max_radius }
  corners = Set.of(options.corners)

  // Each stretch between two corners is fitted by itself.
  var pieces = List<Piece>(), first = 0
  for last in 1..points.size {
    if last == points.size - 1 or corners.has(last) {
      for run in fit_stretch(job, first, last, options.is_smooth) { pieces.append(run.pieces()) }
      first = last
    }
  }

  pieces
}

fn fit_stretch(job: Job, first: Size, last: Size, is_smooth: Bool) -> List<Run> {
  // On noisy points, a growing line can get stuck short of an end that it would have reached.
  if plain.line(job, first, last) is some(line) { return [line] }
  if is_smooth { smooth.fit_stretch(job, first, last) } else { plain.fit_stretch(job, first, last) }
}

fn check_input(points: [Point], options: Options) fails Problem {
  if not (options.tolerance >= 0.0 and options.tolerance.is_finite()) { fail :bad_tolerance }
  if not (0.0 <= options.min_radius <= options.max_radius and options.min_radius.is_finite()) {
    fail :bad_radius_limits
  }

  if points.find_where(each => not each.is_finite()) is some(at) { fail :point_not_finite(at) }
  for corner in options.corners {
    if not (0 <= corner < points.size) { fail :corner_out_of_range(corner) }
  }
}
