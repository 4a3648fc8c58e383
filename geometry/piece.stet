// One straight line or circular arc of a fitted path, and how to measure it.

import math { tau }
import vectors { Vec2 }

pub type Point = Vec2<F64>

// A vector of length 1, which says which way a path is going.
pub type Heading = Vec2<F64>

// The way that an arc turns, when x points right and y points up.
pub table Direction | sign: F64 {
  clockwise         | -1.0
  counterclockwise  | 1.0
}

pub data Arc { center: Point, radius: F64, direction: Direction }
pub type Shape = line | arc(Arc)

// `first` and `last` are the piece's source range: it stands for the polyline's points from `first`
// to `last`, including both. The two pieces of a biarc have the same range. In a loop, a range
// whose `last` isn't greater than its `first` goes on past the end of the points, and then from 0.
pub data Piece { start: Point, end: Point, shape: Shape, first: Size, last: Size }

// A join is smooth if the path turns by no more than this there, in radians.
pub const max_kink = 1e-6

pub fn midpoint(a: Point, b: Point) -> Point { a * 0.5 + b * 0.5 }

// hypot is slower than a square root, so it's kept for squares that might overflow or underflow.
pub fn distance(a: Point, b: Point) -> F64 {
  square = (b - a).length_squared()
  if 1e-280 < square < 1e280 { square.sqrt() } else { (b.x - a.x).hypot(b.y - a.y) }
}

// Returns none if the points are the same, or too far apart for a float to hold their distance.
pub fn heading_from(start: Point, end: Point) -> Heading? {
  length = distance(start, end)
  if length > 0.0 and length.is_finite() { (end - start) / length } else { none }
}

// Like a heading, but only roughly of length 1, so that scaling it needn't round it. A rounded one
// would miss points that are exactly in line. Along an axis, a length of 1 is exact too.
fn exact_direction(start: Point, end: Point) -> Point? {
  span = end - start
  size = span.max_abs_component()
  if not (size > 0.0 and size.is_finite()) { return none }
  if span.x == 0.0 or span.y == 0.0 { return span / size }
  power_of_two = F64.from_bits(size.bits() & exponent_bits)
  span / max(power_of_two, F64.smallest_normal())
}

const exponent_bits: u64 = 0x7FF0_0000_0000_0000

// These two make up for the rounding of their products, so whole numbers give exact answers even
// where those products are too long for a float.
fn precise_cross(a: Point, b: Point) -> F64 {
  product = a.y * b.x
  a.x.mul_add(b.y, -product) - a.y.mul_add(b.x, -product)
}

// One step of Newton's method, which is faster than hypot.
fn precise_length(a: Point) -> F64 {
  (long, short) = (a.max_abs_component(), min(a.x.abs(), a.y.abs()))
  root = a.length_squared().sqrt()
  root + short.mul_add(short, (long - root) * (long + root)) / (2.0 * root)
}

// The angle from one heading to another, from -pi to pi. It's positive for a turn to the left.
pub fn turn_between(before: Heading, after: Heading) -> F64 {
  before.cross(after).atan2(before.dot(after))
}

// How sharply a path turns from one heading to another, either way, if it has both. It's the
// distance between them, which is quicker to find than their angle. A slight turn gives its angle
// in radians, 60 degrees gives 1, and a reversal gives 2.
pub fn kink_between(before: Heading?, after: Heading?) -> F64? { distance(try before, try after) }

// The radius is positive for a turn to the left, and negative for one to the right.
pub fn Arc.about(center: Point, signed_radius: F64) -> Arc {
  direction: Direction = if signed_radius > 0.0 { :counterclockwise } else { :clockwise }
  Arc { center, radius: signed_radius.abs(), direction }
}

pub fn Arc.signed_radius(self) -> F64 { @radius * @direction.sign }

pub fn Arc.reversed(self) -> Arc { Arc.about(@center, -@signed_radius()) }

// Where the circle is going in this direction.
pub fn Arc.point_at(self, heading: Heading) -> Point {
  @center - heading.perpendicular() * @signed_radius()
}

// Which way the circle is going where it passes a point.
pub fn Arc.heading_beside(self, point: Point) -> Heading? {
  (try heading_from(@center, point)).perpendicular() * @direction.sign
}

fn Arc.heading_at(self, point: Point) -> Heading {
  ((point - @center) / @radius).perpendicular() * @direction.sign
}

// How far the arc turns, from 0 up to a full turn, to get from `start` to the ray through `point`.
fn Arc.angle_to(self, start: Point, point: Point) -> F64 {
  ahead = (point - start).dot(@heading_at(start))
  outward = (point - @center).dot((start - @center) / @radius)
  angle = ahead.atan2(outward)
  if angle < 0.0 { angle + tau } else { angle }
}

// The same piece, drawn from its other end. Its range stays as it is.
pub fn Piece.reversed(self) -> Piece {
  shape: Shape = if @shape is :arc(arc) { :arc(arc.reversed()) } else { :line }
  Piece { ..self, start: @end, end: @start, shape }
}

// Which way the piece is going at its start. A line of no length has no heading.
pub fn Piece.start_heading(self) -> Heading? {
  match @shape {
    :line => heading_from(@start, @end)
    :arc(arc) => arc.heading_at(@start)
  }
}

// Which way the piece is going at its end. A line of no length has no heading.
pub fn Piece.end_heading(self) -> Heading? {
  match @shape {
    :line => heading_from(@start, @end)
    :arc(arc) => arc.heading_at(@end)
  }
}

// Whether the next piece starts in the direction in which this one ends.
pub fn Piece.flows_into(self, next: Piece) -> Bool {
  kink_between(@end_heading(), next.start_heading()) is some(kink) and kink <= max_kink
}

// The angle that the piece turns through, in radians. It's negative for a clockwise arc, and 0 for
// a line.
pub fn Piece.sweep(self) -> F64 {
  match @shape {
    :line => 0.0
    :arc(arc) => arc.angle_to(@start, @end) * arc.direction.sign
  }
}

// How far the piece rises from the line between its ends.
pub fn Piece.height(self) -> F64 {
  :arc(arc) = @shape else return 0.0
  2.0 * arc.radius * (@sweep() / 4.0).sin().powi(2)
}

pub fn Piece.length(self) -> F64 {
  match @shape {
    :line => distance(@start, @end)
    :arc(arc) => arc.angle_to(@start, @end) * arc.radius
  }
}

// The distance to the nearest point of the piece itself, and not of its whole line or circle.
pub fn Piece.distance_to(self, point: Point) -> F64 {
  match @shape {
    :line => if exact_direction(@start, @end) is some(along) and @is_between_ends(along, point) {
      return precise_cross(along, point - @start).abs() / precise_length(along)
    }
    :arc(arc) => if @is_within_sweep(arc, point) {
      return (distance(arc.center, point) - arc.radius).abs()
    }
  }

  min(distance(@start, point), distance(@end, point))
}

fn Piece.is_between_ends(self, along: Point, point: Point) -> Bool {
  (point - @start).dot(along) >= 0.0 and (point - @end).dot(along) <= 0.0
}

fn Piece.is_within_sweep(self, arc: Arc, point: Point) -> Bool {
  leaving = arc.heading_at(@start)
  is_after_start = (point - @start).dot(leaving) >= 0.0
  is_before_end = (point - @end).dot(arc.heading_at(@end)) <= 0.0
  is_over_half_turn = (@end - @start).dot(leaving) < 0.0
  if is_over_half_turn { is_after_start or is_before_end } else { is_after_start and is_before_end }
}

// How far along the piece its nearest point to `point` is. Past an end, the count carries straight
// on, so that a move out there still has its length.
pub inline fn Piece.position_of(self, point: Point) -> F64 {
  :arc(arc) = @shape else {
    along = exact_direction(@start, @end) else return 0.0
    return along.dot(point - @start) / precise_length(along)
  }

  if @is_within_sweep(arc, point) {
    arc.angle_to(@start, point) * arc.radius
  } else if distance(@start, point) <= distance(@end, point) {
    arc.heading_at(@start).dot(point - @start)
  } else {
    @length() + arc.heading_at(@end).dot(point - @end)
  }
}
