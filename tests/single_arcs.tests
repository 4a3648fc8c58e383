import arcs { Direction, Options, point }
import math { pi, tau }
import random
import ./oracle { checked_fit, letters, ranges }
import ./plate_shapes { upright_plate_path }
import ./presets { at_both, plain, radius_limited }
import ./shapes { chopped, circle, on_grid, polar, polyline, shaken, wandering }

const options = Options { tolerance: 0.01, min_radius: 0.5, max_radius: 1e5 }

test "part of a circle becomes one arc, with the circle's own center and direction" {
  turns = each(0.05, 0.25, 0.5, 0.75, 0.99) * each(1.0, -1.0)
  center = point(30.0, -70.0)
  pieces = checked_fit(circle(10.0, turns, 200).map(each => each + center), options)
  expect letters(pieces) == "A" and pieces[0].sweep().is_near(tau * turns, 1e-9)
  expect pieces[0].shape is :arc(arc)
    and (arc.center - center).length() < 1e-9
    and arc.radius.is_near(10.0, 1e-9)
    and arc.direction == if turns > 0.0 { Direction.counterclockwise } else { :clockwise }
}

test "a noisy circle is still one arc" (seed: Int) {
  expect letters(checked_fit(shaken(circle(10.0, 0.6, 200), 0.003, seed), options)) == "A"
}

test "an arc stops short of a full turn" {
  expect ranges(checked_fit(circle(10.0, 1.0, 200), options)) == [(0, 199), (199, 200)]
}

test "a polygon isn't mistaken for the circle through its vertices" {
  expect letters(checked_fit(circle(10.0, 1.0, 8), options)) == "LLLLLLLL"
}

test "an arc moves off the vertices if that brings the midpoints within the tolerance" {
  // Here the midpoints are 0.0123 inside the circle.
  pieces = checked_fit(circle(10.0, 2.0 * 0.0992 / tau, 2), options)
  expect letters(pieces) == "A"
}

test "a curve that a line can cover becomes a line" {
  expect letters(checked_fit(circle(1000.0, 0.001, 50), options)) == "L"
}

test "a stretch that one line covers is that line, however noisy it is inside" {
  noisy = shaken(chopped(2000, t => point(400.0 * t, 0.0)), 0.0099, each(0..4))
  points = [point(-1.0, 0.0)] + noisy + [point(401.0, 0.0)]
  expect letters(checked_fit(points, Options { ..options, is_smooth: each(false, true) })) == "L"
}

test "a circle that's outside the radius limits gets pieces that are within them" {
  narrow = Options { ..options, min_radius: 3.0, max_radius: 4.0 }
  expect checked_fit(circle(each(0.2, 2.5, 5.0, 50.0), 0.5, 300), narrow).size > 1
}

test "a radius may be exactly at a limit" {
  limit = each(9.998, 10.0, 10.002)
  only_one_radius = radius_limited(limit, at_both, options)
  pieces = checked_fit(circle(10.0, each(0.25, 0.75), 200), only_one_radius)
  expect letters(pieces) == "A" and pieces[0].shape is :arc(arc) and arc.radius == limit
}

test "a half circle of the largest radius is one arc" {
  points = chopped(100, t => point(31.4, 70.7) + polar(3.0, 1.0 + pi * t))
  expect letters(checked_fit(points, radius_limited(3.0, at_both))) == "A"
}

test "any part of a circle is one arc, even if its radius is the only one allowed" (
  seed: Int,
  is_smooth: Bool,
) {
  var rng = random.new(seed)
  (radius, start) = (1.0 + 20.0 * rng.float(), tau * rng.float())
  center = polar(500.0 * rng.float(), tau * rng.float())
  sweep = tau * F64(each(1..8)) / 8.0 * each(1.0, -1.0)
  points = chopped(100, t => center + polar(radius, start + sweep * t))
  limited = Options { ..radius_limited(radius, at_both), is_smooth }
  expect letters(checked_fit(points, limited)) == "A"
}

test "the sides of a rounded rectangle stay straight" {
  expect letters(checked_fit(upright_plate_path(each(1, 100)), options)) == "LALALALA"
}

test "a marked corner splits an arc" {
  pieces = checked_fit(circle(10.0, 1.0, 200), Options { ..options, corners: [100] })
  expect letters(pieces) == "AA" and ranges(pieces) == [(0, 100), (100, 200)]
}

test "a midpoint that's near the wrong part of an arc doesn't let the arc stray" {
  points = polyline([(3.0, 5.0), (4.0, 3.0), (5.0, 5.0), (1.0, 3.0)])
  expect checked_fit(points, Options { ..options, tolerance: 1.0 }).size > 1
}

test "bad radius limits are refused" {
  (min_radius, max_radius) = each(
    (-1.0, 1.0),
    (2.0, 1.0),
    (F64.nan(), 1.0),
    (0.0, F64.nan()),
    (F64.infinity(), F64.infinity()),
  )

  expect arcs.fit([], Options { ..options, min_radius, max_radius }) fails :bad_radius_limits
}

test "the rules hold on a small grid" (cells: List<(u8, u8)>, eighths: u8) {
  tolerance = F64(eighths % 12) / 8.0
  _ = checked_fit(on_grid(cells), plain(tolerance))
}

test "the rules hold on a wandering path" (seed: Int, noise: u8, looseness: u8) {
  tolerance = 0.005 * F64(1 + looseness % 100)
  points = shaken(wandering(seed, 8), tolerance * F64(noise % 4) / 3.0, seed)
  _ = checked_fit(points, Options { tolerance, min_radius: 1.0, max_radius: 50.0 })
}

test "an arc's ends are more than two tolerances apart" {
  (tolerances, is_smooth) = (each(0.5, 1.5, 1.99, 2.01, 3.0), each(false, true))
  nearly_closed = circle(1.0, 1.0 - tolerances * options.tolerance / tau, 100)
  pieces = checked_fit(nearly_closed, Options { ..options, is_smooth })
  expect (letters(pieces) == "A") == (tolerances > 2.0)
}

test "an arc has to be a quarter longer than a line, unless it reaches a corner" {
  (advantage, is_marked) = (each(1.23, 1.27), each(false, true))
  longest_line = (8.0 * 100.0 * options.tolerance).sqrt()
  points = circle(100.0, advantage * longest_line / 100.0 / tau, 500) + [point(0.0, 0.0)]
  corners: List<Int> = if is_marked { [500] } else { [] }
  pieces = checked_fit(points, Options { ..options, corners })
  expect (pieces[0].shape is :arc(_)) == (advantage > 1.25 or is_marked)
}
