// Lines that fit with nothing to spare. The oracle leaves room for rounding at the tolerance, so
// these are built from numbers that need none.

import arcs { Point, point }
import ./oracle { letters }
import ./presets { in_each_mode, plain }

// A move along a line, and the side of it on which the move ends.
type Move { ahead: u8, side: Side }
type Side = Int where -1 <= it <= 1

// Starts and ends on the line along `along`, and strays from it by `across` at most.
fn weaving(along: Point, across: Point, moves: [Move]) -> List<Point> {
  var reached = 0.0, points: List<Point> = [point(0.0, 0.0)]
  for move in moves {
    reached += F64(move.ahead)
    points.push(along * reached + across * F64(move.side))
  }

  points + [along * (reached + 1.0)]
}

fn is_one_line(points: [Point], tolerance: F64) -> Bool {
  letters(arcs.fit(points, in_each_mode(plain(tolerance)))) == "L"
}

test "points that are exactly in line are one line at a tolerance of 0" (
  x: i16,
  y: i16,
  moves: List<Move>,
) {
  scale = 1.0.ldexp(each(-700, 0, 700))
  expect is_one_line(weaving(point(F64(x), F64(y)) * scale, point(0.0, 0.0), moves), 0.0)
}

test "whole-number points that are exactly at the tolerance are one line" (
  a: i8,
  b: i8,
  moves: List<Move>,
) {
  // Squaring a complex number gives a direction whose length is a whole number too.
  root = point(F64(a), F64(b))
  along = root.rotate(root)
  expect is_one_line(weaving(along, along.perpendicular(), moves), root.length_squared())
}

test "decimal points that are exactly at the tolerance from an axis are one line" (
  hundredths: u8,
  moves: List<Move>,
) {
  (tolerance, axis) = (F64(hundredths) / 100.0, each(point(1.0, 0.0), point(0.0, -1.0)))
  expect is_one_line(weaving(axis * 0.7, axis.perpendicular() * tolerance, moves), tolerance)
}

test "a step back of exactly two tolerances is noise, on a slanted line too" (
  a: i8,
  b: i8,
  at: u8,
) {
  root = point(F64(a), F64(b))
  points = [0.0, F64(at) + 2.0, F64(at), F64(at) + 3.0].map(steps => root.rotate(root) * steps)
  expect is_one_line(points, root.length_squared())
}

// The first line's cross products are too long for a float, and so is the second's squared length.
test "a tie holds on a line that's hundreds of millions of units long" {
  (tolerance, middle, end) = each(
    (22_741.0, point(52_005_334.0, 173_244_661.0), point(52_033_655.0, 173_259_900.0)),
    (18_097.0, point(231_185_253.0, -596_009_945.0), point(306_508_895.0, -790_132_632.0)),
  )

  expect is_one_line([point(0.0, 0.0), middle, end], tolerance)
}
