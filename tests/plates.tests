// In smooth mode, a drawing of straight sides and round bends is cut as it was drawn.

import arcs { Options, Piece, point }
import math { pi, tau }
import random
import ./oracle { checked_fit, kinks, letters, loop_kinks, ranges }
import ./plate_shapes {
  random_plate_loop, random_plate_path, slanted_plate_loop, upright_plate_loop,
}
import ./presets { at_both, at_max, at_min, radius_limited, smooth, smooth_loop, sweep_limited }
import ./same_cuts { expect_same_cuts }
import ./shapes {
  bends_and_sides, chopped, polar, rounded, rounded_polygon, slot, turned, with_sides,
}

const options = smooth_loop()
const size = point(60.0, 40.0)

fn expect_as_drawn(pieces: [Piece], radius: F64) {
  expect letters(pieces) is "LALALALA" | "ALALALAL"
  expect loop_kinks(pieces) == []
  expect pieces.all(piece => if piece.shape is :arc(arc) {
    arc.radius.is_near(radius, 1e-6)
  } else {
    true
  })
}

test "an exact plate is four lines and four arcs" {
  side_edges = each(1, 40)
  points = turned(upright_plate_loop(size, 2.0, 45, side_edges), each(0.0, 30.0))
  expect_as_drawn(checked_fit(points, options), 2.0)
}

// The corners go from 5 tolerances in radius, and from as coarse as the tolerance allows.
test "every exact plate is cut as it was drawn, even at its limits" (seed: Int) {
  var rng = random.new(seed)
  radius = 0.05 * 400.0.pow(rng.float())
  sides = point(500.0.pow(rng.float()), 500.0.pow(rng.float())) * 0.2
  fewest = (pi / 4.0 / (1.0 - 0.0099 / radius).acos()).ceil().to_int() else panic("it's small")
  points = slanted_plate_loop(edit rng, sides, radius, fewest + rng.below(2) * rng.below(90))
  tightest = radius_limited(radius, at_both, sweep_limited(90.0, options))
  expect_as_drawn(checked_fit(points, each(options, tightest)), radius)
}

test "an exact outline has one piece for each side and each bend" (seed: Int) {
  expect letters(checked_fit(bends_and_sides(seed, 3), smooth())) == "ALALALA"
  expect letters(checked_fit(slot(seed), options)) is "LALA" | "ALAL"
  pieces = checked_fit(rounded_polygon(seed), options)
  expect loop_kinks(pieces) == [] and pieces.size <= 16
  expect letters(pieces) == "AL".repeat(pieces.size / 2)
    or letters(pieces) == "LA".repeat(pieces.size / 2)
}

test "an exact plate is cut as it was drawn if it's open, marked or has repeats" (seed: Int) {
  drawn = random_plate_path(seed)
  points = each(drawn.points, drawn.points.reversed(), drawn.points.flat_map(each => [each, each]))
  (is_closed, corners) = (each(false, true), each(List<Int>(), [0]))
  expect_as_drawn(checked_fit(points, Options { ..options, is_closed, corners }), drawn.radius)
}

// Checks each line's length, and each arc's radius and the degrees that it turns by.
fn expect_sizes(pieces: [Piece], sides: [F64], bends: [(F64, F64)]) {
  lines = pieces.filter(piece => piece.shape is :line)
  curves = pieces.filter(piece => piece.shape is :arc(_))
  expect lines.size == sides.size and curves.size == bends.size
  for at, length in sides { expect lines[at].length().is_near(length, 0.001) }
  for at, (radius, degrees) in bends {
    expect curves[at].shape is :arc(arc) and arc.radius.is_near(radius, 0.001)
    expect curves[at].sweep().to_degrees().is_near(degrees, 0.001)
  }
}

test "a mark halfway round a plate's corner cuts only that corner in two" {
  pieces = checked_fit(upright_plate_loop(size, 2.0, 40, 1), Options { ..options, corners: [20] })
  expect letters(pieces) == "ALALALALA" and loop_kinks(pieces) == []
  expect ranges(pieces) is [(20, 40), .., (0, 20)]
  bends = [45.0, 90.0, 90.0, 90.0, 45.0].map(degrees => (2.0, degrees))
  expect_sizes(pieces, [36.0, 56.0, 36.0, 56.0], bends)
}

test "an open plate may start and end partway along a side" {
  points = [point(30.0, 0.0)] + upright_plate_loop(size, 2.0, 40, 1) + [point(30.0, 0.0)]
  pieces = checked_fit(points, smooth())
  expect letters(pieces) == "LALALALAL" and kinks(pieces) == []
  expect_sizes(pieces, [28.0, 36.0, 56.0, 36.0, 28.0], List.filled(4, (2.0, 90.0)))
}

test "a belt round two pulleys is two lines and two arcs" {
  angle = 0.2.acos()
  large = chopped(200, t => polar(10.0, angle + t * (tau - 2.0 * angle)))
  small = chopped(100, t => point(25.0, 0.0) + polar(5.0, (2.0 * t - 1.0) * angle))
  pieces = checked_fit(with_sides([large, small], _ => 1), options)
  expect letters(pieces) is "LALA" | "ALAL"
  expect loop_kinks(pieces) == []
  by_sweep = pieces.sorted_by(piece => piece.sweep())
  expect_sizes(by_sweep, [24.495, 24.495], [(5.0, 156.926), (10.0, 203.074)])
}

test "a plate with rounded points has no kink if its radius is the smallest, or the only one" {
  (radius, degrees) = each((1.0, 0.0), (3.0, 30.0))
  points = rounded(turned(upright_plate_loop(size, radius, 90, 1), degrees))
  limited = radius_limited(radius, each(at_min, at_both), smooth_loop())
  pieces = checked_fit(points, limited)
  expect loop_kinks(pieces) == [] and pieces.size == 8
  expect_same_cuts(points, limited, [1, 45, 90, 91, 363])
}

// The seeds are fixed from here on, since the search can't promise to find each smooth path.
test "none of 200 slanted plates gets a kink at a limit, however its points are rounded" {
  drawn = random_plate_loop(each(0..200))
  points = rounded(drawn.points, each(3, 4, 6))
  limited = radius_limited(drawn.radius, each(at_min, at_max, at_both), smooth_loop())
  expect loop_kinks(checked_fit(points, limited)) == []
}

test "none of 100 open plates gets a kink at a limit, whichever end has a corner" {
  drawn = random_plate_path(each(0..100))
  points = rounded(each(drawn.points, drawn.points.reversed()))
  limited = radius_limited(drawn.radius, each(at_min, at_max, at_both), smooth())
  expect kinks(checked_fit(points, limited)) == []
}

test "a plate at a limit needs no vertex where a side meets a corner" {
  var rng = random.new(each(0..20))
  radius = 1.0 + 4.0 * rng.float()
  fine = upright_plate_loop(point(3.0, 4.0) * radius, radius, 900, 600)
  points = List.filled_by(fine.size / 13, at => fine[13 * at + 5])
  limited = radius_limited(radius, each(at_min, at_max, at_both), smooth_loop())
  expect loop_kinks(checked_fit(rounded(turned(points, 360.0 * rng.float())), limited)) == []
}

test "under 5% of plates at a limit get a kink if their corners also turn as far as an arc may" {
  limits = each(at_min, at_max, at_both)
  kinked = List.filled_by(100, seed => random_plate_loop(seed)).count(drawn => {
    limited = radius_limited(drawn.radius, limits, sweep_limited(90.0, smooth_loop()))
    loop_kinks(checked_fit(rounded(drawn.points), limited)) != []
  })

  expect kinked < 5
}

test "a plate at a limit has no other kink if one of its corners is sharp" {
  var rng = random.new(each(0..20))
  (radius, degrees) = (1.0 + 9.0 * rng.float(), 360.0 * rng.float())
  upright = upright_plate_loop(size, radius, 90, 40)
  points = rounded(turned([point(60.0, 0.0)] + upright[91..], degrees))
  limited = radius_limited(radius, each(at_min, at_max, at_both), smooth_loop())
  expect loop_kinks(checked_fit(points, limited)) == [points[0]]
}
