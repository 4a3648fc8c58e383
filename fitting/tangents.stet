// Estimates which way the curve behind a polyline is going at one of its points.
//
// Each estimate is the tangent of a circle through three points. They're about `spacing` apart,
// since the nearest neighbors on a finely chopped polyline say more about its noise than its shape.

import ../geometry/piece { Heading, Point, distance, heading_from }

// Which way to go along the points.
pub type Way = Int where it == -1 or it == 1

// At a point that has others on both sides.
pub fn through(points: [Point], at: Size, spacing: F64) -> Heading? {
  require at < points.size

  (before, after) = (neighbor(points, at, -1, spacing), neighbor(points, at, 1, spacing))
  tangent_of_circle(points[before], points[at], points[after])
}

pub fn at_start(points: [Point], spacing: F64) -> Heading? {
  require not points.is_empty()

  inward(points, 0, 1, spacing)
}

pub fn at_end(points: [Point], spacing: F64) -> Heading? {
  require not points.is_empty()

  -(try inward(points, points.size - 1, -1, spacing))
}

fn inward(points: [Point], at: Size, step: Way, spacing: F64) -> Heading? {
  require at < points.size

  (near, far) = (neighbor(points, at, step, spacing), neighbor(points, at, step, 2.0 * spacing))
  tangent_of_circle(points[far], points[at], points[near])
    else heading_from(points[at], points[near])
}

// The first point in one direction that's `spacing` away, or else the last one there is.
pub fn neighbor(points: [Point], from: Size, step: Way, spacing: F64) -> Size {
  require from < points.size
  claim result < points.size

  var at = from
  while 0 <= at + step < points.size and distance(points[from], points[at]) <= spacing {
    decreases if step > 0 { points.size - at } else { at }

    at += step
  }

  at
}

// Inverting the plane about `point` turns the circle into a line that's parallel to the tangent.
pub fn tangent_of_circle(before: Point, point: Point, after: Point) -> Heading? {
  heading_from(try inverted(before, point), try inverted(after, point))
}

fn inverted(point: Point, center: Point) -> Point? {
  (try heading_from(center, point)) / distance(center, point)
}
