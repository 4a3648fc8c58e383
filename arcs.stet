// Rewrites a finely chopped polyline as a short chain of straight lines and circular arcs.

pub module

import ./fitting/plain
import ./fitting/rules { Job }
import ./geometry/piece

pub type Point = piece.Point
pub type Heading = piece.Heading
pub type Direction = piece.Direction
pub type Arc = piece.Arc
pub type Shape = piece.Shape
pub type Piece = piece.Piece

pub data Options {
  // How far a vertex or an edge's midpoint may be from the fitted path, in the points' own units.
  tolerance: F64,
}

// What's wrong with the input. A case that holds a number holds an index into the points.
pub type Problem = bad_tolerance | point_not_finite(Int)

Problem is Shown {
  fn text(self) -> Text {
    match self {
      :bad_tolerance => "the tolerance has to be a finite number, and not negative"
      :point_not_finite(at) => "point {at} isn't finite"
    }
  }
}

pub fn point(x: F64, y: F64) -> Point { Point { x, y } }

// Returns the pieces in order, from the first point to the last. Fewer than two points make none.
pub fn fit(points: [Point], options: Options) -> List<Piece> fails Problem {
  check_input(points, options)
  if points.size < 2 { return [] }
  plain.fit_stretch(Job { points, tolerance: options.tolerance }, 0, points.size - 1)
}

fn check_input(points: [Point], options: Options) fails Problem {
  if not (options.tolerance >= 0.0 and options.tolerance.is_finite()) { fail :bad_tolerance }
  if points.find_where(each => not each.is_finite()) is some(at) { fail :point_not_finite(at) }
}
