// Polylines for the tests.

import arcs { Point, point }
import random

pub fn polyline(pairs: [(F64, F64)]) -> List<Point> { pairs.map(((x, y)) => point(x, y)) }

// Cuts a curve into `edges` edges, as its parameter goes from 0 to 1.
pub fn chopped(edges: Size, curve: fn(F64) -> Point) -> List<Point> {
  List.filled_by(edges + 1, at => curve(F64(at) / F64(edges)))
}

// Moves each point by up to `amount` along each axis.
pub fn shaken(points: [Point], amount: F64, seed: Int) -> List<Point> {
  var rng = random.new(seed)
  points.map(each => each + point(rng.float() - 0.5, rng.float() - 0.5) * (2.0 * amount))
}

// Points on a small grid, so that ties, repeats and reversals are common.
pub fn on_grid(cells: [(u8, u8)]) -> List<Point> {
  cells.map(((x, y)) => point(F64(x % 6), F64(y % 6)))
}
