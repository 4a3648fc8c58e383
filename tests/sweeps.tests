// No arc turns by more than the limit. The oracle checks that on every fit.

import arcs { Options, Piece, Point, point }
import math { pi, tau }
import random
import ./oracle { checked_fit, kinks, letters, loop_kinks }
import ./plate_shapes { upright_plate_loop }
import ./presets {
  at_both, in_each_mode, loop_in_each_mode, plain, plain_loop, radius_limited, smooth,
  sweep_limited,
}
import ./same_cuts { expect_same_cuts }
import ./shapes {
  bends_and_sides, chopped, circle, on_grid, polar, rounded_polygon, shaken, wandering, with_sides,
}

// An arc of radius 10, with a point at every degree.
fn bend(degrees: Size) -> List<Point> { circle(10.0, F64(degrees) / 360.0, degrees) }

// Fits an arc of 300 degrees in each direction, and checks that every piece turns that way.
fn fit_long_bend(options: Options) -> List<Piece> {
  is_reversed = each(false, true)
  pieces = checked_fit(if is_reversed { bend(300).reversed() } else { bend(300) }, options)
  expect pieces.all(piece => if is_reversed { piece.sweep() < 0.0 } else { piece.sweep() > 0.0 })
  pieces
}

test "a bend that's within the limit, or exactly at it, is one arc" {
  expect letters(fit_long_bend(in_each_mode(sweep_limited(each(F64.infinity(), 360.0, 300.0)))))
    == "A"
  expect letters(checked_fit(bend(90), in_each_mode(sweep_limited(90.0)))) == "A"
}

test "a bend that turns farther is cut in as few arcs as the limit allows" {
  expect letters(fit_long_bend(sweep_limited(180.0))) == "AA"
  expect letters(fit_long_bend(sweep_limited(90.0))) == "AAAA"
  expect letters(checked_fit(bend(90), sweep_limited(60.0))) == "AA"
}

test "in smooth mode, a bend is cut without a kink" {
  pieces = fit_long_bend(sweep_limited(90.0, smooth()))
  expect pieces.size <= 6 and kinks(pieces) == []
}

test "a round bend is cut in even parts, which leaves no stub" {
  pieces = fit_long_bend(in_each_mode(sweep_limited(each(75.0, 90.0, 98.0))))
  expect letters(pieces) == "AAAA" and kinks(pieces) == []
  expect pieces.all(piece => piece.sweep().abs().to_degrees().is_near(75.0, 1e-6))
}

test "a noisy bend takes about as few pieces as the limit allows" (seed: Int) {
  var rng = random.new(seed)
  (radius, turn) = (5.0 + 50.0 * rng.float(), 60.0 + 290.0 * rng.float())
  (points, degrees) = (circle(radius, turn / 360.0, 700), 20.0 + 200.0 * rng.float())
  options = in_each_mode(sweep_limited(degrees))
  pieces = checked_fit(shaken(points, 0.001, seed), options)
  expect F64(pieces.size) <= (turn / degrees).ceil() + if options.is_smooth { 3.0 } else { 1.0 }
  expect not options.is_smooth or kinks(pieces) == []
}

test "a bend between marked corners is cut in even parts, and takes in repeats of its ends" {
  points = [point(0.0, 0.0)] + bend(300).flat_map(each => [each, each]) + [point(0.0, 0.0)]
  pieces = checked_fit(points, in_each_mode(Options { ..sweep_limited(180.0), corners: [1, 602] }))
  expect letters(pieces) == "LAAL" and pieces[1].end == bend(300)[150]
}

test "an arc may be over the limit by a billionth of a radian, and no more" {
  excess = each(0.9e-9, 1.1e-9)
  options = radius_limited(10.0, at_both, sweep_limited(90.0))
  pieces = checked_fit(circle(10.0, 0.25 + excess / tau, 90), in_each_mode(options))
  expect (pieces.size == 1) == (excess < 1e-9)
}

test "a bend that's just over the limit is one flatter arc, if that's within the tolerance" {
  (degrees, sign) = (each(30.0, 90.0, 180.0, 270.0), each(1.0, -1.0))
  points = circle(10.0, sign * (degrees + 0.01) / 360.0, 300)
  expect checked_fit(points, in_each_mode(sweep_limited(degrees))) is [arc]
    and arc.sweep().is_near(sign * degrees.to_radians(), 1e-12)
}

test "a bend may be exactly at the limit and of the only radius that's allowed" {
  (degrees, start) = (each(45.0, 90.0, 180.0, 270.0), F64(each(0..20)))
  points = chopped(200, t => point(31.4, 70.7) + polar(3.0, start + t * degrees.to_radians()))
  options = radius_limited(3.0, at_both, sweep_limited(degrees))
  expect letters(checked_fit(points, in_each_mode(options))) == "A"
}

test "noise adds no piece to a plate whose corners are exactly at the limit" {
  points = shaken(upright_plate_loop(point(100.0, 60.0), 5.0, 30, 40), 0.001, each(0..10))
  expect checked_fit(points, sweep_limited(90.0, plain_loop())).size == 8
}

test "a slot's ends are cut in two" {
  end = chopped(90, t => polar(4.0, pi * (t - 0.5)))
  ends = [end.map(each => point(30.0, 4.0) + each), end.map(each => point(0.0, 4.0) - each)]
  (slot, options) = (with_sides(ends, _ => 60), sweep_limited(100.0, plain_loop()))
  expect letters(checked_fit(slot, options)) is "LAALAA" | "AALAAL"
  expect loop_kinks(checked_fit(slot, Options { ..options, is_smooth: true })) == []
}

// The keyway's sides and its end are one edge each.
test "a bore with a keyway takes as few arcs as the limit allows, wherever its list starts" {
  (degrees, count) = each((180.0, 2), (90.0, 4))
  vertices = bend(325) + [polar(13.0, 325.0.to_radians()), point(13.0, 0.0)]
  options = sweep_limited(degrees, loop_in_each_mode())
  pieces = checked_fit(vertices, options)
  expect pieces.size == count + 3 and letters(pieces).count("A") == count
  expect_same_cuts(vertices, options, [1, 100, 325, 326, 327])
}

// The seeds are fixed, since the search can't promise to find each smooth path.
test "a limit that leaves room adds no kinks" {
  (seed, options) = (each(0..20), sweep_limited(each(45.0, 90.0), smooth()))
  expect kinks(checked_fit(bends_and_sides(seed, 3), options)) == []
  expect loop_kinks(checked_fit(rounded_polygon(seed), Options { ..options, is_closed: true }))
    == []
}

test "a limit of a full turn or more is no limit" (seed: Int, is_smooth: Bool, is_closed: Bool) {
  points = wandering(seed, 4)
  options = Options { tolerance: 0.05, min_radius: 0.0, max_radius: 1e4, is_smooth, is_closed }
  max_sweep = each(tau, 7.0, F64.infinity())
  expect arcs.fit(points, Options { ..options, max_sweep }) == arcs.fit(points, options)
}

test "a limit that's just under a full turn takes no arc away" {
  options = Options { ..plain(), max_sweep: each(6.283185306, 6.283185307, 6.28318530717958) }
  expect letters(checked_fit(bend(90), options)) == "A"
  plate = upright_plate_loop(point(60.0, 40.0), 2.0, 45, 1)
  expect letters(checked_fit(plate, Options { ..options, is_closed: true })) is "LALALALA"
    | "ALALALAL"
}

// An arc's ends are over two tolerances apart, so none of these comes near such a limit. The gap
// goes down to the last bit.
test "a limit that no arc comes near changes no answer" (
  seed: Int,
  is_smooth: Bool,
  is_closed: Bool,
) {
  points = wandering(seed, 4)
  options = Options { tolerance: 0.05, min_radius: 0.0, max_radius: 100.0, is_smooth, is_closed }
  expected = arcs.fit(points, options)
  for power in 4..=15 {
    expect arcs.fit(points, Options { ..options, max_sweep: tau - 0.1.powi(power) }) == expected
  }
}

test "a bad limit is reported after the other limits, and before a point or a corner" {
  options = in_each_mode(sweep_limited(each(0.0, -0.0, -1.0, -F64.infinity(), F64.nan())))
  points = each(bend(90), List<Point>())
  expect arcs.fit(points, options) fails :bad_sweep_limit
  expect arcs.fit(points, Options { ..options, tolerance: -1.0 }) fails :bad_tolerance
  expect arcs.fit(points, Options { ..options, min_radius: -1.0 }) fails :bad_radius_limits
  expect arcs.fit(points, Options { ..options, corners: [500] }) fails :bad_sweep_limit
  expect arcs.fit(points + [point(F64.nan(), 0.0)], options) fails :bad_sweep_limit
}

test "a limit that no arc can keep gives lines" {
  options = Options { ..plain(), max_sweep: each(1e-12, 5e-324), is_closed: each(false, true) }
  expect not letters(checked_fit(bend(300), in_each_mode(options))).contains("A")
}

test "the rules hold with a limit on a small grid" (
  cells: List<(u8, u8)>,
  eighths: u8,
  steps: u8,
  is_closed: Bool,
) {
  options = in_each_mode(sweep_limited(15.0 * F64(1 + steps % 24)))
  tolerance = F64(eighths % 12) / 8.0
  _ = checked_fit(on_grid(cells), Options { ..options, tolerance, is_closed })
}

test "the rules hold with a limit on a wandering path" (
  seed: Int,
  noise: u8,
  looseness: u8,
  degrees: u8,
  is_closed: Bool,
) {
  (options, tolerance) =
    (in_each_mode(sweep_limited(1.0 + F64(degrees))), 0.005 * F64(1 + looseness % 100))
  points = shaken(wandering(seed, 6), tolerance * F64(noise % 4) / 3.0, seed)
  _ = checked_fit(points, Options { ..options, tolerance, is_closed })
}
