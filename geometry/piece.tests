import math { pi }
import vectors { vec2 }

fn line(start: Point, end: Point) -> Piece { Piece { start, end, shape: :line, first: 0, last: 1 } }

// From (5, 0) to (0, 5) around the origin: a quarter turn one way, and three quarters the other.
fn arc(direction: Direction) -> Piece {
  shape: Shape = :arc(Arc { center: vec2(0.0, 0.0), radius: 5.0, direction })
  Piece { start: vec2(5.0, 0.0), end: vec2(0.0, 5.0), shape, first: 0, last: 1 }
}

test "a line is measured from its side, or from the nearer end" {
  piece = line(vec2(0.0, 0.0), vec2(10.0, 0.0))
  expect piece.length() == 10.0 and piece.sweep() == 0.0
  expect piece.distance_to(vec2(4.0, -2.0)) == 2.0 and piece.position_of(vec2(4.0, -2.0)) == 4.0
  expect piece.distance_to(vec2(-3.0, 4.0)) == 5.0 and piece.position_of(vec2(-3.0, 4.0)) == -3.0
  expect piece.distance_to(vec2(13.0, 4.0)) == 5.0 and piece.position_of(vec2(13.0, 4.0)) == 13.0
}

test "a line of no length is a point" {
  piece = line(vec2(1.0, 1.0), vec2(1.0, 1.0))
  expect piece.start_heading() is none and piece.end_heading() is none
  expect piece.distance_to(vec2(4.0, 5.0)) == 5.0
}

test "an arc's direction decides which part of the circle it is" {
  short = arc(:counterclockwise)
  long = arc(:clockwise)
  expect short.sweep().is_near(pi / 2.0, 1e-12) and long.sweep().is_near(-1.5 * pi, 1e-12)
  expect short.length().is_near(2.5 * pi, 1e-12) and long.length().is_near(7.5 * pi, 1e-12)
  expect short.start_heading() == vec2(0.0, 1.0) and short.end_heading() == vec2(-1.0, 0.0)
  expect long.start_heading() == vec2(0.0, -1.0) and long.end_heading() == vec2(1.0, 0.0)

  expect short.distance_to(vec2(6.0, 8.0)) == 5.0 and long.distance_to(vec2(-6.0, -8.0)) == 5.0
  expect short.distance_to(vec2(3.0, -4.0)).is_near(20.0.sqrt(), 1e-12)
  expect long.distance_to(vec2(3.0, 4.0)).is_near(10.0.sqrt(), 1e-12)
  expect long.position_of(vec2(-9.0, 0.0)).is_near(5.0 * pi, 1e-12)
  expect short.position_of(vec2(6.0, -2.0)) == -2.0
  expect short.position_of(vec2(-2.0, 6.0)).is_near(2.5 * pi + 2.0, 1e-12)
}

test "an arc's distance agrees with a walk along it" (direction: Direction, x: i8, y: i8) {
  piece = arc(direction)
  point = vec2(F64(x), F64(y)) / 8.0
  var nearest = F64.infinity()
  for step in 0..=1000 {
    angle = piece.sweep() * F64(step) / 1000.0
    nearest = min(nearest, (vec2(angle.cos(), angle.sin()) * 5.0 - point).length())
  }

  // The walk's steps are under 0.024 long.
  expect -1e-12 <= nearest - piece.distance_to(point) <= 0.012
}

test "distances survive very large and very small drawings" {
  scale = each(1e-200, 1e200)
  piece = line(vec2(0.0, 0.0), vec2(10.0, 0.0) * scale)
  expect (piece.distance_to(vec2(4.0, 2.0) * scale) / scale).is_near(2.0, 1e-12)
  expect (piece.distance_to(vec2(13.0, 4.0) * scale) / scale).is_near(5.0, 1e-12)
}
