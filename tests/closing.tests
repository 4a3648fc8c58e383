// A loop with no marked corner starts where that cuts nothing in two.

import arcs { point }
import math { tau }
import ./oracle { checked_fit, letters, ranges }
import ./plate_shapes { upright_plate_loop }
import ./presets { loop_in_each_mode, plain_loop }
import ./same_cuts { every_index, expect_same_cuts }
import ./shapes { chopped, circle, divided, polar, polyline, shaken, slot, square, with_sides }

test "a square that starts partway along a side is four lines" {
  pieces = checked_fit(square()[..each(161, 160)], loop_in_each_mode())
  expect letters(pieces) == "LLLL"
  expect ranges(pieces).sorted() == [(20, 60), (60, 100), (100, 140), (140, 20)]
}

test "a plate is eight pieces, and the same ones wherever its list starts" {
  vertices = upright_plate_loop(point(100.0, 60.0), 5.0, 30, each(40, 1))
  options = plain_loop(each(0.01, 0.05))
  expect letters(checked_fit(vertices, options)) is "LALALALA" | "ALALALAL"
  expect_same_cuts(vertices, options, every_index(vertices.size))
}

// With noise, the search may begin anywhere.
test "a slot is four pieces" {
  (seed, tolerance) = (each(0..20), each(0.01, 0.05))
  pieces = checked_fit(shaken(slot(seed), each(0.0, 0.2) * tolerance, seed), plain_loop(tolerance))
  expect letters(pieces) is "LALA" | "ALAL"
}

test "a noisy polygon has one line for each side" {
  points = shaken(divided(circle(20.0, 1.0, 12), 50)[1..], 0.002, each(0..20))
  expect letters(checked_fit(points, plain_loop(0.01))) == "L".repeat(12)
}

// The two laps don't fall into step along the curve.
test "the one side of a cam is one line" {
  curve = chopped(900, t => polar(20.0 + 2.0 * (2.0 * tau * t).cos(), 0.8 * tau * t))
  points = shaken(with_sides([curve], _ => 400), 0.002, each(0..20))
  lines = checked_fit(points, plain_loop(0.01)).filter(piece => piece.shape is :line)
  expect lines.any(line => line.length() > (curve[900] - curve[0]).length() - 0.1)
}

test "a half circle and the edge that closes it are two pieces, wherever the list starts" {
  (vertices, options) =
    (circle(10.0, 0.5, 180), loop_in_each_mode(corners: each(List<Int>(), [0], [180])))
  expect ranges(checked_fit(vertices, options)).sorted() == [(0, 180), (180, 0)]
  expect_same_cuts(vertices, options, every_index(181))
}

test "a near repeat at a corner gets no piece of its own" {
  outline = polyline([(0.0, 0.0), (each(20.0, 0.5), 0.0), (0.0, 20.0)])
  points = outline + [outline[0] + polar(1e-12, F64(each(0..6)))]
  expect letters(checked_fit(points, loop_in_each_mode(corners: each(List<Int>(), [0], [3]))))
    == "LLL"
}
