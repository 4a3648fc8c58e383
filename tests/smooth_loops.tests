// In smooth mode, a loop's closing join is a join like any other.

import arcs { Options, point }
import math { tau }
import ./oracle { checked_fit, letters, loop_kinks }
import ./plate_shapes { upright_plate_loop }
import ./presets { smooth_loop }
import ./same_cuts { every_index, expect_same_cuts }
import ./shapes {
  chopped, circle, divided, ellipse, polar, rounded_polygon, shaken, slot, wavy_outline,
}

test "a plate has no kinks, and has the same pieces wherever its list starts" {
  vertices = upright_plate_loop(point(100.0, 60.0), 5.0, 30, each(40, 1))
  options = smooth_loop(each(0.01, 0.05))
  pieces = checked_fit(vertices, options)
  expect loop_kinks(pieces) == []
  expect pieces.count(piece => piece.shape is :line and piece.length() > 45.0) == 4
  expect_same_cuts(vertices, options, every_index(vertices.size))
}

test "an ellipse has no kinks, and has the same pieces wherever its list starts" {
  vertices = ellipse(800)[..800]
  expect loop_kinks(checked_fit(vertices, smooth_loop(0.05))) == []
  part = each(0..8)
  expect_same_cuts(vertices, smooth_loop(0.05), every_index(100).map(at => 100 * part + at))
}

const wavy_options = Options { ..smooth_loop(0.05), min_radius: 0.2, max_radius: 5000.0 }

test "a wavy loop has no kinks" (seed: Int) {
  expect loop_kinks(checked_fit(wavy_outline(seed), wavy_options)) == []
}

test "noise of under half the tolerance adds no kinks to a wavy loop" {
  seed = each(0..24)
  expect loop_kinks(checked_fit(shaken(wavy_outline(seed), 0.02, seed), wavy_options)) == []
}

// The first lap ends with that edge alone, which points well away from the outline.
test "the edge from a last point that just misses the first isn't taken for a corner" {
  points = shaken(wavy_outline(1871), 0.0005, 1871)
  expect loop_kinks(checked_fit(points, Options { ..wavy_options, tolerance: 0.01 })) == []
}

test "a loop of only a few runs has no kinks" {
  points = each(
    chopped(400, t => polar(10.0 + 0.1 * (2.0 * tau * t).sin(), tau * t)),
    chopped(400, t => point(8.0 * (tau * t).sin(), 5.0 * (2.0 * tau * t).sin())),
    circle(5.0, 2.0, 720),
  )

  expect loop_kinks(checked_fit(points, smooth_loop(each(0.01, 0.05)))) == []
}

// The seeds are fixed from here on, since the search can't promise to find each smooth path.
test "none of 1,000 polygons with rounded corners gets a kink" {
  expect loop_kinks(checked_fit(rounded_polygon(each(0..500)), smooth_loop(each(0.05, 0.01)))) == []
}

// With noise, the search may begin anywhere.
test "a slot has no kinks, and starts where a side meets a bend" {
  seed = each(0..50)
  pieces = checked_fit(shaken(slot(seed), each(0.0, 0.0005), seed), smooth_loop(0.01))
  expect loop_kinks(pieces) == []
  expect letters([pieces[pieces.size - 1], pieces[0]]) is "LA" | "AL"
}

test "a noisy polygon keeps its corners, and has one line for each side" {
  points = shaken(divided(circle(20.0, 1.0, 8), 20)[1..], 0.001, each(0..20))
  expect letters(checked_fit(points, smooth_loop(0.01))) == "L".repeat(8)
}

test "a marked vertex is the only kink" {
  points = wavy_outline(each(0..10))
  found = loop_kinks(checked_fit(points, Options { ..wavy_options, corners: [100] }))
  expect found.all(kink => kink == points[100])
}
