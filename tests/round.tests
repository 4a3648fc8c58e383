// A round hole is two halves of one circle.

import arcs { Arc, Options, Piece, Point }
import math { pi, tau }
import random
import ./oracle { checked_fit, letters, loop_kinks, ranges }
import ./presets {
  at_both, at_max, at_min, loop_in_each_mode, radius_limited, smooth_loop, sweep_limited,
}
import ./same_cuts { every_index, expect_same_cuts }
import ./shapes { circle, fine_hole, hole_center, polar, rounded }

// Checks that the pieces are two arcs of about half a turn on the very same circle, and returns it.
fn circle_of(pieces: [Piece]) -> Arc {
  expect letters(pieces) == "AA" and pieces[0].shape == pieces[1].shape
  expect pieces[0].first != pieces[1].first
  expect pieces.all(piece => piece.sweep().abs().is_near(pi, pi / 4.0))
  :arc(arc) = pieces[0].shape else panic("it's an arc")
  arc
}

fn coarse_hole() -> List<Point> { circle(25.0, 1.0, 64)[..64] }

test "a round hole is two arcs of half its edges each" {
  is_reversed = each(false, true)
  pieces = checked_fit(
    if is_reversed { coarse_hole().reversed() } else { coarse_hole() },
    loop_in_each_mode(0.05),
  )
  arc = circle_of(pieces)
  expect arc.center.length() < 1e-6 and arc.radius.is_near(25.0, 1e-6)
  expect arc.direction == if is_reversed { :clockwise } else { :counterclockwise }
  expect (pieces[0].last - pieces[0].first).abs() == 32
}

test "a round hole starts on its marked vertex" {
  pieces = checked_fit(coarse_hole(), loop_in_each_mode(0.05, each([5][..], [5, 5])))
  expect circle_of(pieces).radius.is_near(25.0, 1e-6) and ranges(pieces) == [(5, 37), (37, 5)]
}

test "a hole with two marked vertices is cut between them" {
  expect ranges(checked_fit(coarse_hole(), loop_in_each_mode(0.05, [5, 15]))) == [(5, 15), (15, 5)]
}

test "a hole that's too coarse or too large for arcs is lines" {
  options = each(loop_in_each_mode(0.01), Options { ..loop_in_each_mode(0.05), max_radius: 10.0 })
  expect letters(checked_fit(coarse_hole(), options)) == "L".repeat(64)
}

test "a hole is round though its points are rounded, or its last just misses its first" {
  points =
    each(rounded(fine_hole()), fine_hole() + [fine_hole()[0] + polar(1e-12, F64(each(0..6)))])
  arc = circle_of(checked_fit(points, loop_in_each_mode()))
  expect (arc.center - hole_center).length() < 0.002 and arc.radius.is_near(5.0, 0.002)
}

test "a hole is cut the same way wherever its list starts" {
  expect_same_cuts(coarse_hole(), loop_in_each_mode(0.05, each(List<Int>(), [5])), every_index(64))
  expect_same_cuts(rounded(fine_hole()), loop_in_each_mode(), every_index(360))
}

test "a hole is round if its radius is the only one allowed" {
  options = radius_limited(5.0, at_both, loop_in_each_mode(corners: each(List<Int>(), [17])))
  expect circle_of(checked_fit(each(fine_hole(), rounded(fine_hole())), options)).radius == 5.0
}

test "a circle that's drawn twice round is cut twice" {
  pieces = checked_fit(circle(5.0, 2.0, 720)[..720], loop_in_each_mode())
  expect pieces.sum(piece => piece.length()).is_near(62.83, 0.2)
}

test "a tiny hole has no arc" {
  expect not letters(checked_fit(circle(0.04, 1.0, 360), loop_in_each_mode(0.05))).contains("A")
}

// Each vertex is up to a fifth of the tolerance off the circle, and the edges are uneven. The
// longest have their midpoints up to three quarters of the tolerance inside it.
fn roughest_hole(edit rng: random.Rng, radius: F64, tolerance: F64) -> List<Point> {
  longest = 2.0 * (1.0 - 0.55 * tolerance / radius).acos()
  (shortest, is_extreme) = (longest * (0.02 + 0.98 * rng.float()), rng.chance(0.5))
  (middle, phase) = (polar(100.0 * rng.float(), tau * rng.float()), tau * rng.float())
  var points = List<Point>(), angle = 0.0
  while angle < tau {
    error = 2.0 * rng.float() - 1.0
    off = 0.2 * tolerance * if is_extreme { error.sign() } else { error }
    points.push(middle + polar(radius + off, phase + angle))
    angle += shortest + (longest - shortest) * rng.float()
  }

  if rng.chance(0.5) { points.reversed() } else { points }
}

test "every round loop is two halves, with or without a mark" (seed: Int) {
  var rng = random.new(seed)
  points = roughest_hole(edit rng, 0.05 * 400.0.pow(rng.float()), 0.01)
  corners = List.filled_by(rng.below(2), _ => Int(rng.below(points.size)))
  _ = circle_of(checked_fit(points, loop_in_each_mode(0.01, corners)))
}

// The seeds are fixed, since a few such holes have no pair of arcs within the limits.
test "a rough hole is two halves if its radius is a limit" {
  var rng = random.new(each(0..40))
  radius = 0.5 + 10.0 * rng.float()
  limits = each(at_max, at_min, at_both)
  options = radius_limited(radius, limits, loop_in_each_mode(0.01, each(List<Int>(), [3])))
  _ = circle_of(checked_fit(roughest_hole(edit rng, radius, 0.01), options))
}

// The step is too long to come at the end of an arc, where it would leave a point past that end.
test "a hole is round though it takes a step back where it would have been divided" {
  points = fine_hole()
  back = hole_center + polar(5.0, pi - 0.0035)
  stepped = points[..181] + [back] + points[181..]
  _ = circle_of(checked_fit(stepped, loop_in_each_mode(corners: each(List<Int>(), [0], [1]))))
}

// With no limit, one of these turns by 180.008 degrees.
test "a hole keeps its halves at a limit of half a turn, though its points are rounded" {
  options = sweep_limited(each(180.0, 180.004), loop_in_each_mode(corners: each(List<Int>(), [17])))
  _ = circle_of(checked_fit(rounded(fine_hole()), options))
  expect_same_cuts(rounded(fine_hole()), options, every_index(36).map(at => 10 * at))
}

test "a hole keeps its halves at a limit of half a turn, if its radius is the only one allowed" {
  limited = sweep_limited(180.0, loop_in_each_mode(corners: [each(0..40)]))
  options = radius_limited(5.0, at_both, limited)
  expect circle_of(checked_fit(fine_hole(), options)).radius == 5.0
}

test "a limit that the halves keep anyway changes nothing" {
  points = each(rounded(fine_hole()), circle(5.0, 1.0, 101))
  options = sweep_limited(each(185.0, 270.0), loop_in_each_mode())
  expect arcs.fit(points, options) == arcs.fit(points, Options { ..options, max_sweep: tau })
}

// With an odd number of even edges, no vertex is opposite another.
test "a hole keeps its halves if only one pair of vertices is opposite" {
  (at, is_marked) = (each(0, 7, 100, 333), each(false, true))
  odd = circle(50.0, 1.0, 1001)[..1001]
  points = odd[..at + 501] + [-odd[at]] + odd[at + 501..]
  options = loop_in_each_mode(corners: if is_marked { [at] } else { [] })
  pieces = checked_fit(points, sweep_limited(180.0, options))
  _ = circle_of(pieces)
  expect ranges(pieces).sorted() == [(at, at + 501), (at + 501, at)]
}

test "a hole with no pair within the limit takes more pieces" {
  (points, degrees) = each((circle(50.0, 1.0, 1001), 180.0), (fine_hole(), 179.0))
  options = loop_in_each_mode(corners: each(List<Int>(), [17]))
  pieces = checked_fit(points, sweep_limited(degrees, options))
  expect letters(pieces) == "AAA" and loop_kinks(pieces) == []
}

test "a hole is four arcs at a limit of a quarter turn" {
  options = sweep_limited(90.0, loop_in_each_mode(corners: each(List<Int>(), [17])))
  pieces = checked_fit(fine_hole(), options)
  expect letters(pieces) == "AAAA" and loop_kinks(pieces) == []
  expect letters(checked_fit(rounded(fine_hole()), Options { ..options, is_smooth: false }))
    == "AAAA"
  expect_same_cuts(rounded(fine_hole()), options, every_index(36).map(at => 10 * at))
}

// At five or six places, some of the joins between single arcs are smooth, and some aren't.
test "a hole that's cut in more pieces has no kink, however its points are rounded" {
  (places, radians) = (each(3, 5, 6, 7), F64(each(0..20)))
  points = rounded(fine_hole().map(each => each.rotate(polar(1.0, radians))), places)
  degrees = each(90.0, 130.0)
  pieces = checked_fit(points, sweep_limited(degrees, smooth_loop()))
  expect F64(pieces.size) <= (360.0 / degrees).ceil() + 2.0 and loop_kinks(pieces) == []
}
