// Rewrites a finely chopped polyline as a short chain of straight lines and circular arcs.

pub module

import ./fitting/plain
import ./fitting/rules { Job }
import ./geometry/piece

pub type Point = piece.Point
pub type Heading = piece.Heading
pub type Direction = piece.Direction
pub type Arc = piece.Arc
pub type Shape = piece.Shape
pub type Piece = piece.Piece

pub data Options {
  // How far a vertex or an edge's midpoint may be from the fitted path, in the points' own units.
  tolerance: F64,

  // The indexes of points that have to be the end of a piece, in any order.
  corners: List<Int> = [],
}

// What's wrong with the input. A case that holds a number holds an index into the points.
pub type Problem = bad_tolerance | point_not_finite(Int) | corner_out_of_range(Int)

Problem is Shown {
  fn text(self) -> Text {
    match self {
      :bad_tolerance => "the tolerance has to be a finite number, and not negative"
      :point_not_finite(at) => "point {at} isn't finite"
      :corner_out_of_range(at) => "corner {at} isn't the index of a point"
    }
  }
}

pub fn point(x: F64, y: F64) -> Point { Point { x, y } }

// Returns the pieces in order, from the first point to the last. Fewer than two points make none.
pub fn fit(points: [Point], options: Options) -> List<Piece> fails Problem {
  check_input(points, options)
  job = Job { points, tolerance: options.tolerance }
  corners = Set.of(options.corners)

  // Each stretch between two corners is fitted by itself.
  var pieces = List<Piece>(), first = 0
  for last in 1..points.size {
    if last == points.size - 1 or corners.has(last) {
      pieces.append(plain.fit_stretch(job, first, last))
      first = last
    }
  }

  pieces
}

fn check_input(points: [Point], options: Options) fails Problem {
  if not (options.tolerance >= 0.0 and options.tolerance.is_finite()) { fail :bad_tolerance }
  if points.find_where(each => not each.is_finite()) is some(at) { fail :point_not_finite(at) }
  for corner in options.corners {
    if not (0 <= corner < points.size) { fail :corner_out_of_range(corner) }
  }
}
