// In smooth mode, a drawing of straight sides and round bends is cut as it was drawn.

import arcs { Options, Piece, point }
import math { pi, tau }
import random
import ./oracle { checked_fit, kinks, letters, loop_kinks, ranges }
import ./plate_shapes { random_plate_path, slanted_plate_loop, upright_plate_loop }
import ./presets { at_both, radius_limited, smooth, smooth_loop, sweep_limited }
import ./shapes { bends_and_sides, chopped, polar, rounded_polygon, slot, turned, with_sides }

const options = smooth_loop()
const size = point(60.0, 40.0)

fn expect_as_drawn(pieces: [Piece], radius: F64) {
  expect letters(pieces) is "LALALALA" | "ALALALAL"
  expect loop_kinks(pieces) == []
  expect pieces.all(piece => if piece.shape is :arc(arc) {
    arc.radius.is_near(radius, 1e-6)
  } else {
    true
  })
}

test "an exact plate is four lines and four arcs" {
  side_edges = each(1, 40)
  points = turned(upright_plate_loop(size, 2.0, 45, side_edges), each(0.0, 30.0))
  expect_as_drawn(checked_fit(points, options), 2.0)
}

// The corners go from 5 tolerances in radius, and from as coarse as the tolerance allows.
test "every exact plate is cut as it was drawn, even at its limits" (seed: Int) {
  var rng = random.new(seed)
  radius = 0.05 * 400.0.pow(rng.float())
  sides = point(500.0.pow(rng.float()), 500.0.pow(rng.float())) * 0.2
  fewest = (pi / 4.0 / (1.0 - 0.0099 / radius).acos()).ceil().to_int() else panic("it's small")
  points = slanted_plate_loop(edit rng, sides, radius, fewest + rng.below(2) * rng.below(90))
  tightest = radius_limited(radius, at_both, sweep_limited(90.0, options))
  expect_as_drawn(checked_fit(points, each(options, tightest)), radius)
}

test "an exact outline has one piece for each side and each bend" (seed: Int) {
  expect letters(checked_fit(bends_and_sides(seed, 3), smooth())) == "ALALALA"
  expect letters(checked_fit(slot(seed), options)) is "LALA" | "ALAL"
  pieces = checked_fit(rounded_polygon(seed), options)
  expect loop_kinks(pieces) == [] and pieces.size <= 16
  expect letters(pieces) == "AL".repeat(pieces.size / 2)
    or letters(pieces) == "LA".repeat(pieces.size / 2)
}

test "an exact plate is cut as it was drawn if it's open, marked or has repeats" (seed: Int) {
  drawn = random_plate_path(seed)
  points = each(drawn.points, drawn.points.reversed(), drawn.points.flat_map(each => [each, each]))
  (is_closed, corners) = (each(false, true), each(List<Int>(), [0]))
  expect_as_drawn(checked_fit(points, Options { ..options, is_closed, corners }), drawn.radius)
}

// Checks each line's length, and each arc's radius and the degrees that it turns by.
fn expect_sizes(pieces: [Piece], sides: [F64], bends: [(F64, F64)]) {
  lines = pieces.filter(piece => piece.shape is :line)
  curves = pieces.filter(piece => piece.shape is :arc(_))
  expect lines.size == sides.size and curves.size == bends.size
  for at, length in sides { expect lines[at].length().is_near(length, 0.001) }
  for at, (radius, degrees) in bends {
    expect curves[at].shape is :arc(arc) and arc.radius.is_near(radius, 0.001)
    expect curves[at].sweep().to_degrees().is_near(degrees, 0.001)
  }
}

test "a mark halfway round a plate's corner cuts only that corner in two" {
  pieces = checked_fit(upright_plate_loop(size, 2.0, 40, 1), Options { ..options, corners: [20] })
  expect letters(pieces) == "ALALALALA" and loop_kinks(pieces) == []
  expect ranges(pieces) is [(20, 40), .., (0, 20)]
  bends = [45.0, 90.0, 90.0, 90.0, 45.0].map(degrees => (2.0, degrees))
  expect_sizes(pieces, [36.0, 56.0, 36.0, 56.0], bends)
}

test "an open plate may start and end partway along a side" {
  points = [point(30.0, 0.0)] + upright_plate_loop(size, 2.0, 40, 1) + [point(30.0, 0.0)]
  pieces = checked_fit(points, smooth())
  expect letters(pieces) == "LALALALAL" and kinks(pieces) == []
  expect_sizes(pieces, [28.0, 36.0, 56.0, 36.0, 28.0], List.filled(4, (2.0, 90.0)))
}

test "a belt round two pulleys is two lines and two arcs" {
  angle = 0.2.acos()
  large = chopped(200, t => polar(10.0, angle + t * (tau - 2.0 * angle)))
  small = chopped(100, t => point(25.0, 0.0) + polar(5.0, (2.0 * t - 1.0) * angle))
  pieces = checked_fit(with_sides([large, small], _ => 1), options)
  expect letters(pieces) is "LALA" | "ALAL"
  expect loop_kinks(pieces) == []
  by_sweep = pieces.sorted_by(piece => piece.sweep())
  expect_sizes(by_sweep, [24.495, 24.495], [(5.0, 156.926), (10.0, 203.074)])
}
