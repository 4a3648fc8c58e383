// The rules in NOTES.md, checked slowly and plainly. This reads only the pieces' fields, and calls
// none of the package's geometry, so that a slip there can't hide itself.

import arcs { Arc, Options, Piece, Point }
import math { tau }

// Room for this file's own rounding, on drawings that are up to a few thousand units wide.
const rounding = 1e-9

// Fits the polyline, checks every rule, and returns the pieces.
pub fn checked_fit(points: [Point], options: Options) -> List<Piece> {
  pieces = arcs.fit(points, options)
  expect pieces.is_empty() == (points.size < 2)
  for at in 1..pieces.size { expect pieces[at].start == pieces[at - 1].end }

  var reached = 0
  for run in pieces.chunks_by(piece => (piece.first, piece.last)) {
    (first, last) = (run[0].first, run[0].last)
    expect first == reached and first < last
    expect run[0].start == points[first] and run[run.size - 1].end == points[last]
    expect not options.corners.any(corner => first < corner < last)
    expect run.size == 1 or (options.is_smooth and run.size == 2 and kinks(run) == [])
    check_run(points[first..last + 1], run, options)
    reached = last
  }

  expect pieces.is_empty() or reached == points.size - 1
  pieces
}

fn check_run(source: [Point], run: [Piece], options: Options) {
  expect is_covered(source, run, options.tolerance + rounding)
  for piece in run {
    // The tool stays by the polyline between the samples too.
    for step in 0..=16 {
      stray = gap_to_polyline(source, along(piece, F64(step) / 16.0))
      expect stray <= 2.0 * options.tolerance + rounding
    }

    if piece.shape is :arc(arc) {
      expect options.min_radius <= arc.radius <= options.max_radius
      expect (piece.start - arc.center).length().is_near(arc.radius, rounding)
      expect (piece.end - arc.center).length().is_near(arc.radius, rounding)
      expect not is_straight(source, options.tolerance - rounding)
      expect (piece.end - piece.start).length() > 2.0 * options.tolerance - rounding
    }
  }

  if run is [head, tail] {
    expect not bends_a_straight(head, tail, options.tolerance)
    expect not bends_a_straight(tail, head, options.tolerance)
  }
}

// Whether one piece of a biarc is clearly the longer, and is an arc that's all but straight.
fn bends_a_straight(piece: Piece, other: Piece, tolerance: F64) -> Bool {
  height = gap_to_edge(piece.start, piece.end, along(piece, 0.5))
  piece.shape is :arc(_)
    and length(piece) > length(other) + rounding
    and height < tolerance - rounding
}

pub fn is_covered(source: [Point], run: [Piece], tolerance: F64) -> Bool {
  samples(source).all(sample => run.any(piece => gap(piece, sample) <= tolerance))
}

fn is_straight(source: [Point], tolerance: F64) -> Bool {
  source.all(each => gap_to_edge(source[0], source[source.size - 1], each) <= tolerance)
}

// The places where one piece doesn't start in the direction in which the last one ended.
pub fn kinks(pieces: [Piece]) -> List<Point> {
  var found = List<Point>()
  for at in 1..pieces.size {
    join = pieces[at].start
    change = tangent(pieces[at], join) - tangent(pieces[at - 1], join)
    if not (change.length() <= 1e-6) { found.push(join) }
  }

  found
}

fn tangent(piece: Piece, point: Point) -> Point {
  :arc(arc) = piece.shape else return (piece.end - piece.start) / (piece.end - piece.start).length()
  angle = bearing(arc, point) + sign(arc) * tau / 4.0
  Point { x: angle.cos(), y: angle.sin() }
}

// One letter for each piece: L for a line, and A for an arc.
pub fn letters(pieces: [Piece]) -> Text {
  pieces.map(piece => if piece.shape is :line { "L" } else { "A" }).join("")
}

pub fn ranges(pieces: [Piece]) -> List<(Int, Int)> {
  pieces.map(piece => (Int(piece.first), Int(piece.last)))
}

fn samples(points: [Point]) -> List<Point> {
  List.filled_by(points.size - 1, at => (points[at] + points[at + 1]) / 2.0) + points
}

fn gap_to_edge(a: Point, b: Point, point: Point) -> F64 {
  if a == b { return (point - a).length() }
  fraction = ((point - a).dot(b - a) / (b - a).length_squared()).clamp(0.0, 1.0)
  (point - a.mix(b, fraction)).length()
}

fn gap_to_polyline(points: [Point], point: Point) -> F64 {
  var nearest = F64.infinity()
  for at in 1..points.size {
    nearest = min(nearest, gap_to_edge(points[at - 1], points[at], point))
  }

  nearest
}

fn gap(piece: Piece, point: Point) -> F64 {
  :arc(arc) = piece.shape else return gap_to_edge(piece.start, piece.end, point)
  if turn(arc, piece.start, point) <= turn(arc, piece.start, piece.end) {
    ((point - arc.center).length() - arc.radius).abs()
  } else {
    min((point - piece.start).length(), (point - piece.end).length())
  }
}

// The point that's a given fraction of the way along a piece.
fn along(piece: Piece, fraction: F64) -> Point {
  :arc(arc) = piece.shape else return piece.start.mix(piece.end, fraction)
  angle = bearing(arc, piece.start) + sign(arc) * fraction * turn(arc, piece.start, piece.end)
  arc.center + Point { x: angle.cos(), y: angle.sin() } * arc.radius
}

fn length(piece: Piece) -> F64 {
  :arc(arc) = piece.shape else return (piece.end - piece.start).length()
  arc.radius * turn(arc, piece.start, piece.end)
}

fn turn(arc: Arc, from: Point, to: Point) -> F64 {
  (sign(arc) * (bearing(arc, to) - bearing(arc, from))).floor_mod(tau)
}

fn bearing(arc: Arc, point: Point) -> F64 { (point.y - arc.center.y).atan2(point.x - arc.center.x) }

fn sign(arc: Arc) -> F64 {
  if arc.direction is :clockwise { -1.0 } else { 1.0 }
}
