// The rules in NOTES.md, checked slowly and plainly. This reads only the pieces' fields, and calls
// none of the package's geometry, so that a slip there can't hide itself.

import arcs { Arc, Options, Piece, Point }
import math { tau }

// Room for this file's own rounding, on drawings that are up to a few thousand units wide.
const rounding = 1e-9

// Fits the polyline, checks every rule, and returns the pieces.
pub fn checked_fit(points: [Point], options: Options) -> List<Piece> {
  pieces = arcs.fit(points, options)
  expect pieces.is_empty() == (points.size < 2)
  if options.is_closed and not pieces.is_empty() {
    check_loop(points, options, pieces)
  } else {
    check_path(points, options, pieces)
  }

  pieces
}

// Walks round the loop from the path's start, and checks the path against the points on the way.
fn check_loop(points: [Point], options: Options, pieces: [Piece]) {
  count = if points[0] == points[points.size - 1] { points.size - 1 } else { points.size }
  (start, marks) = (pieces[0].first, options.corners.map(corner => corner % count))
  expect marks.is_empty() or marks.min() == start
  expect pieces.all(piece => piece.first < count and piece.last < count)

  walked = List.filled_by(count + 1, step => points[(start + step) % count])
  corners = marks.map(mark => mark - start)
  check_path(walked, Options { ..options, corners }, pieces.map(piece => Piece {
    ..piece,
    first: (piece.first - start).floor_mod(count),
    last: (piece.last - start - 1).floor_mod(count) + 1,
  }))
}

fn check_path(points: [Point], options: Options, pieces: [Piece]) {
  for at in 1..pieces.size { expect pieces[at].start == pieces[at - 1].end }

  var reached = 0
  for run in pieces.chunks_by(piece => (piece.first, piece.last)) {
    (first, last) = (run[0].first, run[0].last)
    expect first == reached and first < last
    expect run[0].start == points[first] and run[run.size - 1].end == points[last]
    expect not options.corners.any(corner => first < corner < last)
    expect run.size == 1 or (options.is_smooth and run.size == 2 and kinks(run) == [])
    check_run(points[first..last + 1], run, options)
    reached = last
  }

  expect pieces.is_empty() or reached == points.size - 1
  check_straight_stretches(points, options, pieces)
  expect merges_repeats(points, options, pieces)
}

// A piece stands for nothing but one repeated point only if there's nothing else between corners.
pub fn merges_repeats(points: [Point], options: Options, pieces: [Piece]) -> Bool {
  pieces.all(piece => {
    is_whole_stretch = (piece.first == 0 or options.corners.has(piece.first))
      and (piece.last == points.size - 1 or options.corners.has(piece.last))
    is_whole_stretch or points[piece.first..piece.last + 1].any(each => each != piece.start)
  })
}

// If one line covers everything between two corners, it's the only piece there.
fn check_straight_stretches(points: [Point], options: Options, pieces: [Piece]) {
  var first = 0
  for last in 1..points.size {
    if last < points.size - 1 and not options.corners.has(last) { continue }
    source = points[first..last + 1]
    line = Piece { start: points[first], end: points[last], shape: :line, first, last }
    if is_straight(source, options.tolerance - rounding)
        and longest_step_back(source, [line]) <= 2.0 * options.tolerance - rounding {
      expect pieces.filter(piece => piece.first < last and piece.last > first) == [line]
    }

    first = last
  }
}

fn check_run(source: [Point], run: [Piece], options: Options) {
  expect is_covered(source, run, options.tolerance + rounding)
  expect longest_step_back(source, run) <= 2.0 * options.tolerance + rounding
  for piece in run {
    // The tool stays by the polyline between the samples too.
    for step in 0..=16 {
      stray = gap_to_polyline(source, along(piece, F64(step) / 16.0))
      expect stray <= 2.0 * options.tolerance + rounding
    }

    if piece.shape is :arc(arc) {
      expect options.min_radius <= arc.radius <= options.max_radius
      expect turn(arc, piece.start, piece.end) <= options.max_sweep + 1e-9
      expect (piece.start - arc.center).length().is_near(arc.radius, rounding)
      expect (piece.end - arc.center).length().is_near(arc.radius, rounding)
      expect not is_straight(source, options.tolerance - rounding)
      expect (piece.end - piece.start).length() > 2.0 * options.tolerance - rounding
    }
  }

  if run is [head, tail] {
    expect not bends_a_straight(head, tail, options.tolerance)
    expect not bends_a_straight(tail, head, options.tolerance)
  }

  expect not has_arc_for_side(source, run, options.tolerance, SideRule {})
}

// A side is straight to within `wobble` tolerances. An arc stands for one if it runs alongside it
// for over `span` tolerances, and for over `share` of its own length.
pub data SideRule { wobble: F64 = 0.01, span: F64 = 100.0, share: F64 = 0.8 }

pub fn has_arc_for_side(source: [Point], run: [Piece], tolerance: F64, rule: SideRule) -> Bool {
  positions = source.map(vertex => nearest_positions(run, vertex)[0])
  for at, piece in run {
    least = max(rule.span * tolerance, rule.share * length(piece))
    if piece.shape is :line or length(piece) <= least { continue }
    start = run[..at].sum(length)
    beside = positions.map(position => position.clamp(start, start + length(piece)))
    for first in 0..source.size {
      for last in first + 1..source.size {
        if beside[last] - beside[first] <= least { continue }
        if is_side(source[first..last + 1], rule.wobble * tolerance) { return true }
      }
    }
  }

  false
}

fn is_side(stretch: [Point], wobble: F64) -> Bool {
  forward = stretch[stretch.size - 1] - stretch[0]
  is_straight(stretch, wobble) and stretch.map(vertex => vertex.dot(forward)).is_sorted()
}

// Whether one piece of a biarc is clearly the longer, and is an arc that's all but straight.
fn bends_a_straight(piece: Piece, other: Piece, tolerance: F64) -> Bool {
  height = gap_to_edge(piece.start, piece.end, along(piece, 0.5))
  piece.shape is :arc(_)
    and length(piece) > length(other) + rounding
    and height < tolerance - rounding
}

pub fn is_covered(source: [Point], run: [Piece], tolerance: F64) -> Bool {
  samples(source).all(sample => run.any(piece => gap(piece, sample) <= tolerance))
}

// How far the polyline ever gets behind the farthest place that it has reached along the run. A
// sample that's equally near to two places, such as an arc's center, is given the better one.
fn longest_step_back(source: [Point], run: [Piece]) -> F64 {
  var reached = -F64.infinity(), longest = 0.0
  for sample in samples(source) {
    positions = nearest_positions(run, sample)
    longest = max(longest, reached - (positions.max() else panic("some place is nearest")))
    reached = max(reached, positions.min() else panic("some place is nearest"))
  }

  longest
}

// A position is a distance along the run, and is `gap` away from some point.
type Place { position: F64, gap: F64 }

fn nearest_positions(run: [Piece], point: Point) -> List<F64> {
  var found = places(run[0], point, 0.0)
  if run is [head, tail] { found.append(places(tail, point, length(head))) }
  nearest = found.min_by(place => place.gap) else panic("a piece has ends")
  found.filter(place => place.gap <= nearest.gap + rounding).map(place => place.position)
}

// The places on a piece that may be nearest to a point. Past an end, the count goes straight on.
fn places(piece: Piece, point: Point, offset: F64) -> List<Place> {
  if piece.start == piece.end { return [Place { position: offset, gap: gap(piece, point) }] }
  (from_start, from_end) = (point - piece.start, point - piece.end)
  past_start = offset + from_start.dot(tangent(piece, piece.start))
  :arc(arc) = piece.shape else return [Place { position: past_start, gap: gap(piece, point) }]

  past_end = offset + length(piece) + from_end.dot(tangent(piece, piece.end))
  around = arc.radius * turn(arc, piece.start, point)
  var found: List<Place> = [
    Place { position: past_start, gap: from_start.length() },
    Place { position: past_end, gap: from_end.length() },
  ]

  if around <= length(piece) {
    found.push(Place { position: offset + around, gap: gap(piece, point) })
  }

  found
}

fn is_straight(source: [Point], tolerance: F64) -> Bool {
  source.all(each => gap_to_edge(source[0], source[source.size - 1], each) <= tolerance)
}

// The places where one piece doesn't start in the direction in which the last one ended.
pub fn kinks(pieces: [Piece]) -> List<Point> {
  var found = List<Point>()
  for at in 1..pieces.size {
    join = pieces[at].start
    change = tangent(pieces[at], join) - tangent(pieces[at - 1], join)
    if not (change.length() <= 1e-6) { found.push(join) }
  }

  found
}

// The same for a loop, where the last piece joins the first.
pub fn loop_kinks(pieces: [Piece]) -> List<Point> { kinks(pieces + pieces[..1]) }

fn tangent(piece: Piece, point: Point) -> Point {
  :arc(arc) = piece.shape else return (piece.end - piece.start) / (piece.end - piece.start).length()
  angle = bearing(arc, point) + sign(arc) * tau / 4.0
  Point { x: angle.cos(), y: angle.sin() }
}

// One letter for each piece: L for a line, and A for an arc.
pub fn letters(pieces: [Piece]) -> Text {
  pieces.map(piece => if piece.shape is :line { "L" } else { "A" }).join("")
}

pub fn ranges(pieces: [Piece]) -> List<(Int, Int)> {
  pieces.map(piece => (Int(piece.first), Int(piece.last)))
}

// The vertices and the midpoints, in the order in which they're drawn.
fn samples(points: [Point]) -> List<Point> {
  List.filled_by(2 * points.size - 1, at => (points[at / 2] + points[(at + 1) / 2]) / 2.0)
}

fn gap_to_edge(a: Point, b: Point, point: Point) -> F64 {
  if a == b { return (point - a).length() }
  fraction = ((point - a).dot(b - a) / (b - a).length_squared()).clamp(0.0, 1.0)
  (point - a.mix(b, fraction)).length()
}

fn gap_to_polyline(points: [Point], point: Point) -> F64 {
  var nearest = F64.infinity()
  for at in 1..points.size {
    nearest = min(nearest, gap_to_edge(points[at - 1], points[at], point))
  }

  nearest
}

pub fn gap(piece: Piece, point: Point) -> F64 {
  :arc(arc) = piece.shape else return gap_to_edge(piece.start, piece.end, point)
  if turn(arc, piece.start, point) <= turn(arc, piece.start, piece.end) {
    ((point - arc.center).length() - arc.radius).abs()
  } else {
    min((point - piece.start).length(), (point - piece.end).length())
  }
}

// The point that's a given fraction of the way along a piece.
fn along(piece: Piece, fraction: F64) -> Point {
  :arc(arc) = piece.shape else return piece.start.mix(piece.end, fraction)
  angle = bearing(arc, piece.start) + sign(arc) * fraction * turn(arc, piece.start, piece.end)
  arc.center + Point { x: angle.cos(), y: angle.sin() } * arc.radius
}

fn length(piece: Piece) -> F64 {
  :arc(arc) = piece.shape else return (piece.end - piece.start).length()
  arc.radius * turn(arc, piece.start, piece.end)
}

fn turn(arc: Arc, from: Point, to: Point) -> F64 {
  (sign(arc) * (bearing(arc, to) - bearing(arc, from))).floor_mod(tau)
}

fn bearing(arc: Arc, point: Point) -> F64 { (point.y - arc.center.y).atan2(point.x - arc.center.x) }

fn sign(arc: Arc) -> F64 {
  if arc.direction is :clockwise { -1.0 } else { 1.0 }
}
