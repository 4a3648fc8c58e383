// Plates for the tests. A plate is a rectangle with rounded corners.
//
// A *loop* begins with a corner, and lists each vertex once. A *path* begins with a side, and comes
// back to its first point, so it's a whole plate whether or not it's fitted as a loop.
//
// Tests choose their seeds, so a seed has to go on giving the very same points.

import arcs { Point, point }
import math { pi, tau }
import random
import ./shapes { chopped, polar, polyline, turned, with_sides }

// For a plate whose radius is drawn at random.
pub data Plate { points: List<Point>, radius: F64 }

// It reaches from the origin to `size`.
pub fn upright_plate_loop(
  size: Point,
  radius: F64,
  corner_edges: Size,
  side_edges: Size,
) -> List<Point> {
  with_sides(corners_within(point(0.0, 0.0), size, radius, corner_edges), _ => side_edges)
}

// It's 60 by 40 about the origin, and its corners have a radius of 5.
pub fn upright_plate_path(side_edges: Size) -> List<Point> {
  corners = corners_within(point(-30.0, -20.0), point(30.0, 20.0), 5.0, 40)
  vertices = with_sides(corners, _ => side_edges)
  start = vertices.size - side_edges
  vertices[start..] + vertices[..start + 1]
}

// Its straight sides have these lengths. It's at any place and angle, and goes either way round.
// Each side is one edge, or is chopped.
pub fn slanted_plate_loop(
  edit rng: random.Rng,
  sides: Point,
  radius: F64,
  corner_edges: Size,
) -> List<Point> {
  side_edges = List.filled_by(4, _ => if rng.chance(0.5) { 1 } else { rng.between(2, 100) })
  corners = corners_within(point(0.0, 0.0), sides + point(2.0, 2.0) * radius, radius, corner_edges)
  upright = with_sides(corners, at => side_edges[at])
  origin = point(rng.float(), rng.float()) * 100.0
  points = turned(upright.map(each => origin + each), 360.0 * rng.float())
  if rng.chance(0.5) { points.reversed() } else { points }
}

// A slanted one whose size, radius and chopping are random too.
pub fn random_plate_loop(seed: Int) -> Plate {
  var rng = random.new(seed)
  radius = 1.0 + 9.0 * rng.float()
  sides = point(5.0 + 95.0 * rng.float(), 5.0 + 55.0 * rng.float())
  Plate { points: slanted_plate_loop(edit rng, sides, radius, rng.between(20, 90)), radius }
}

// It has any size, place and angle, and each side is one edge, or is chopped. It's drawn a piece at
// a time, so rounding may make its last point just miss its first.
pub fn random_plate_path(seed: Int) -> Plate {
  var rng = random.new(seed)
  (radius, tilt) = (1.0 + 9.0 * rng.float(), tau * rng.float())
  sides = [5.0 + 195.0 * rng.float(), 5.0 + 95.0 * rng.float()]
  var points: List<Point> = [polar(100.0 * rng.float(), tau * rng.float())]
  for at in 0..4 {
    (start, angle) = (points[points.size - 1], tilt + F64(at) * pi / 2.0)
    end = start + polar(sides[at % 2], angle)
    center = end + polar(radius, angle + pi / 2.0)
    points.extend(chopped(if rng.chance(0.3) { 100 } else { 1 }, t => start.mix(end, t))[1..])
    corner_edges = rng.between(20, 80)
    points.extend(
      chopped(corner_edges, t => center + polar(radius, angle + (t - 1.0) * pi / 2.0))[1..]
    )
  }

  Plate { points, radius }
}

// The rounded corners of the box from `low` to `high`, counterclockwise from the bottom right.
fn corners_within(low: Point, high: Point, radius: F64, edges: Size) -> List<List<Point>> {
  (left, right) = (low.x + radius, high.x - radius)
  (bottom, top) = (low.y + radius, high.y - radius)
  centers = polyline([(right, bottom), (right, top), (left, top), (left, bottom)])
  List.filled_by(4, at => {
    chopped(edges, t => centers[at] + polar(radius, (F64(at - 1) + t) * pi / 2.0))
  })
}
