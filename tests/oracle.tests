// The rules in NOTES.md, checked slowly and plainly. This reads only the pieces' fields, and calls
// none of the package's geometry, so that a slip there can't hide itself.

import arcs { Options, Piece, Point }

// Room for this file's own rounding, on drawings that are up to a few thousand units wide.
const rounding = 1e-9

// Fits the polyline, checks every rule, and returns the pieces.
pub fn checked_fit(points: [Point], options: Options) -> List<Piece> {
  pieces = arcs.fit(points, options)
  expect pieces.is_empty() == (points.size < 2)
  var at = 0
  for piece in pieces {
    expect piece.first == at and at < piece.last
    expect piece.start == points[piece.first] and piece.end == points[piece.last]
    for sample in samples(points[piece.first..piece.last + 1]) {
      expect gap_to_edge(piece.start, piece.end, sample) <= options.tolerance + rounding
    }

    expect not options.corners.any(corner => piece.first < corner < piece.last)
    at = piece.last
  }

  expect pieces.is_empty() or at == points.size - 1
  pieces
}

pub fn ranges(pieces: [Piece]) -> List<(Int, Int)> {
  pieces.map(piece => (Int(piece.first), Int(piece.last)))
}

fn samples(points: [Point]) -> List<Point> {
  List.filled_by(points.size - 1, at => (points[at] + points[at + 1]) / 2.0) + points
}

fn gap_to_edge(a: Point, b: Point, point: Point) -> F64 {
  if a == b { return (point - a).length() }
  fraction = ((point - a).dot(b - a) / (b - a).length_squared()).clamp(0.0, 1.0)
  (point - a.mix(b, fraction)).length()
}
