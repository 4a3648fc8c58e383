// The rules in NOTES.md, checked slowly and plainly. This reads only the pieces' fields, and calls
// none of the package's geometry, so that a slip there can't hide itself.

import arcs { Arc, Options, Piece, Point }
import math { tau }

// Room for this file's own rounding, on drawings that are up to a few thousand units wide.
const rounding = 1e-9

// Fits the polyline, checks every rule, and returns the pieces.
pub fn checked_fit(points: [Point], options: Options) -> List<Piece> {
  pieces = arcs.fit(points, options)
  expect pieces.is_empty() == (points.size < 2)
  var at = 0
  for piece in pieces {
    expect piece.first == at and at < piece.last
    expect piece.start == points[piece.first] and piece.end == points[piece.last]
    check_run(points[piece.first..piece.last + 1], piece, options)
    expect not options.corners.any(corner => piece.first < corner < piece.last)
    at = piece.last
  }

  expect pieces.is_empty() or at == points.size - 1
  pieces
}

fn check_run(source: [Point], piece: Piece, options: Options) {
  for sample in samples(source) { expect gap(piece, sample) <= options.tolerance + rounding }

  // The tool stays by the polyline between the samples too.
  for step in 0..=16 {
    expect gap_to_polyline(source, along(piece, F64(step) / 16.0))
      <= 2.0 * options.tolerance + rounding
  }

  :arc(arc) = piece.shape else return
  expect options.min_radius <= arc.radius <= options.max_radius
  for end in [piece.start, piece.end] {
    expect (end - arc.center).length().is_near(arc.radius, rounding)
  }

  expect source.any(
    each => gap_to_edge(piece.start, piece.end, each) > options.tolerance - rounding
  )
}

// One letter for each piece: L for a line, and A for an arc.
pub fn letters(pieces: [Piece]) -> Text {
  pieces.map(piece => if piece.shape is :line { "L" } else { "A" }).join("")
}

pub fn ranges(pieces: [Piece]) -> List<(Int, Int)> {
  pieces.map(piece => (Int(piece.first), Int(piece.last)))
}

fn samples(points: [Point]) -> List<Point> {
  List.filled_by(points.size - 1, at => (points[at] + points[at + 1]) / 2.0) + points
}

fn gap_to_edge(a: Point, b: Point, point: Point) -> F64 {
  if a == b { return (point - a).length() }
  fraction = ((point - a).dot(b - a) / (b - a).length_squared()).clamp(0.0, 1.0)
  (point - a.mix(b, fraction)).length()
}

fn gap_to_polyline(points: [Point], point: Point) -> F64 {
  var nearest = F64.infinity()
  for at in 1..points.size {
    nearest = min(nearest, gap_to_edge(points[at - 1], points[at], point))
  }

  nearest
}

fn gap(piece: Piece, point: Point) -> F64 {
  :arc(arc) = piece.shape else return gap_to_edge(piece.start, piece.end, point)
  if turn(arc, piece.start, point) <= turn(arc, piece.start, piece.end) {
    ((point - arc.center).length() - arc.radius).abs()
  } else {
    min((point - piece.start).length(), (point - piece.end).length())
  }
}

// The point that's a given fraction of the way along a piece.
fn along(piece: Piece, fraction: F64) -> Point {
  :arc(arc) = piece.shape else return piece.start.mix(piece.end, fraction)
  angle = bearing(arc, piece.start) + sign(arc) * fraction * turn(arc, piece.start, piece.end)
  arc.center + Point { x: angle.cos(), y: angle.sin() } * arc.radius
}

fn turn(arc: Arc, from: Point, to: Point) -> F64 {
  (sign(arc) * (bearing(arc, to) - bearing(arc, from))).floor_mod(tau)
}

fn bearing(arc: Arc, point: Point) -> F64 { (point.y - arc.center.y).atan2(point.x - arc.center.x) }

fn sign(arc: Arc) -> F64 {
  if arc.direction is :clockwise { -1.0 } else { 1.0 }
}
