// In smooth mode, a limit on the sweep doesn't break up a bend whose radius is at a limit.

import arcs { Options, Point, point }
import random
import ./oracle { checked_fit, kinks, loop_kinks }
import ./presets { sweep_limited }
import ./same_cuts { expect_same_cuts }
import ./shapes { circle, fine_hole, rounded, turned }

// The radius is the smallest that's allowed, or else the largest.
fn at_either_limit(radius: F64, degrees: F64) -> Options {
  (min_radius, max_radius) = each((radius, F64.infinity()), (0.0, radius))
  Options { ..sweep_limited(degrees), min_radius, max_radius, is_smooth: true }
}

test "a hole at a radius limit is at most six pieces at a quarter turn, with no kink" {
  points = rounded(fine_hole())
  options = Options { ..at_either_limit(5.0, 90.0), is_closed: true }
  pieces = checked_fit(points, options)
  expect pieces.size <= 6 and loop_kinks(pieces) == []
  expect_same_cuts(points, options, [1, 100, 359])
}

test "so is an open bend" {
  pieces = checked_fit(rounded(circle(10.0, 300.0 / 360.0, 300)), at_either_limit(10.0, 90.0))
  expect pieces.size <= 6 and kinks(pieces) == []
}

// A bend anywhere and either way round, with a point at every degree, rounded.
fn any_bend(edit rng: random.Rng, radius: F64, degrees: Size) -> List<Point> {
  (center, sign) =
    (point(rng.float(), rng.float()) * 100.0, if rng.chance(0.5) { 1.0 } else { -1.0 })
  bend = turned(circle(radius, sign * F64(degrees) / 360.0, degrees), 360.0 * rng.float())
  rounded(bend.map(each => center + each))
}

// How many of 100 holes get a kink, or over two more arcs than the fewest. Half have a mark. The
// seeds are fixed from here on, since rounding leaves a few bends with no such path.
fn broken_holes(degrees: F64) -> Size {
  unit = at_either_limit(1.0, degrees)
  List.filled_by(100, seed => seed).count(seed => {
    var rng = random.new(seed)
    radius = 3.0 + 22.0 * rng.float()
    corners = List.filled_by(rng.below(2), _ => Int(rng.below(360)))
    (min_radius, max_radius) = (unit.min_radius * radius, unit.max_radius * radius)
    options = Options { ..unit, min_radius, max_radius, corners, is_closed: true }
    pieces = checked_fit(any_bend(edit rng, radius, 360)[..360], options)
    F64(pieces.size) > (360.0 / degrees).ceil() + 2.0 or loop_kinks(pieces) != []
  })
}

test "no hole is broken up at a quarter turn or more, and few are at a sixth" {
  (degrees, most) = each((90.0, 0), (130.0, 0), (170.0, 0), (60.0, 2))
  expect broken_holes(degrees) <= most
}

test "none of 100 long, open bends is broken up at a quarter turn" {
  var rng = random.new(each(0..100))
  radius = 3.0 + 22.0 * rng.float()
  pieces =
    checked_fit(any_bend(edit rng, radius, rng.between(280, 350)), at_either_limit(radius, 90.0))
  expect pieces.size <= 6 and kinks(pieces) == []
}
