// Rewrites a finely chopped polyline as a short chain of straight lines and circular arcs.

pub module

// This covers every module of the package, and all that they call.
must not panic

import ./fitting/loop_promises { is_fitted_loop, is_unbroken_loop, loop_size, takes_each_edge_once }
import ./fitting/loops
import ./fitting/path
import ./fitting/promises { is_fitted, turns_within }
import ./fitting/rules { Job }
import ./geometry/piece

pub type Point = piece.Point
pub type Heading = piece.Heading
pub type Direction = piece.Direction
pub type Arc = piece.Arc
pub type Shape = piece.Shape
pub type Piece = piece.Piece

pub data Options {
  // How far a vertex or an edge's midpoint may be from the fitted path, in the points' own units.
  tolerance: F64,

  // The smallest and the largest radius that an arc may have. For no upper limit, pass infinity.
  min_radius: F64,
  max_radius: F64,

  // The indexes of points that have to be the end of a piece, in any order.
  corners: List<Int> = [],

  // Whether to fit biarcs, so that pieces share a tangent wherever the other rules let them.
  is_smooth: Bool = false,

  // Whether the polyline is a loop, which needn't repeat its first point at the end.
  is_closed: Bool = false,

  // The most that one arc may turn, either way, in radians. A full turn or more is no limit.
  max_sweep: F64 = F64.infinity(),
}

// What's wrong with the input. A case that holds a number holds an index into the points.
pub type Problem =
  | bad_tolerance
  | bad_radius_limits
  | bad_sweep_limit
  | point_not_finite(Int)
  | corner_out_of_range(Int)

Problem is Shown {
  fn text(self) -> Text {
    match self {
      :bad_tolerance => "the tolerance has to be a finite number, and not negative"
      :bad_radius_limits => "min_radius has to be a finite number from 0 to max_radius"
      :bad_sweep_limit => "max_sweep has to be a number above 0"
      :point_not_finite(at) => "point {at} isn't finite"
      :corner_out_of_range(at) => "corner {at} isn't the index of a point"
    }
  }
}

pub fn point(x: F64, y: F64) -> Point { Point { x, y } }

// Returns the pieces in order, from the first point to the last, or else once round a loop. Fewer
// than two points make none.
pub fn fit(points: [Point], options: Options) -> List<Piece> fails Problem {
  spec asked = Job {
    points,
    tolerance: options.tolerance,
    min_radius: options.min_radius,
    max_radius: options.max_radius,
    max_sweep: options.max_sweep,
  }

  // README.md says in plain words what these mean, and where they stop.
  claim terminates
  claim succeeds == is_valid_input(points, options)
  claim if succeeds and not options.is_closed {
    is_fitted(asked, options.corners, options.is_smooth, result)
  }

  claim if succeeds and options.is_closed {
    is_fitted_loop(asked, options.corners, options.is_smooth, result)
  }

  claim if succeeds and options.is_closed {
    is_unbroken_loop(result) and takes_each_edge_once(loop_size(points), result)
  }

  claim if succeeds {
    every each in result { turns_within(options.max_sweep, each) }
  }

  check_input(points, options)
  Options { tolerance, min_radius, max_radius, corners, is_smooth, is_closed, max_sweep } = options
  job = Job { points, tolerance, min_radius, max_radius, max_sweep }
  if is_closed { loops.fit(job, corners, is_smooth) } else { path.fit(job, corners, is_smooth) }
}

spec fn is_valid_input(points: [Point], options: Options) -> Bool {
  0.0 <= options.tolerance < F64.infinity()
    and 0.0 <= options.min_radius < F64.infinity()
    and options.min_radius <= options.max_radius
    and options.max_sweep > 0.0
    and (every each in points { each.x.is_finite() and each.y.is_finite() })
    and every corner in options.corners { 0 <= corner < points.size }
}

fn check_input(points: [Point], options: Options) fails Problem {
  if not (options.tolerance >= 0.0 and options.tolerance.is_finite()) { fail :bad_tolerance }
  if not (0.0 <= options.min_radius <= options.max_radius and options.min_radius.is_finite()) {
    fail :bad_radius_limits
  }

  if not (options.max_sweep > 0.0) { fail :bad_sweep_limit }
  if points.find_where(each => not each.is_finite()) is some(at) { fail :point_not_finite(at) }
  for corner in options.corners {
    if not (0 <= corner < points.size) { fail :corner_out_of_range(corner) }
  }
}
