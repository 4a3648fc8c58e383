// In smooth mode, a limit on the sweep doesn't break up a bend whose radius is at a limit.

import arcs { Options, Point, point }
import random
import ./oracle { checked_fit, kinks, loop_kinks }
import ./presets {
  RadiusLimits, at_max, at_min, radius_limited, smooth, smooth_loop, sweep_limited,
}
import ./same_cuts { expect_same_cuts }
import ./shapes { circle, fine_hole, rounded, turned }

const quarter_turns = sweep_limited(90.0, smooth())

test "a hole at a radius limit is at most six pieces at a quarter turn, with no kink" {
  points = rounded(fine_hole())
  options = radius_limited(5.0, each(at_min, at_max), sweep_limited(90.0, smooth_loop()))
  pieces = checked_fit(points, options)
  expect pieces.size <= 6 and loop_kinks(pieces) == []
  expect_same_cuts(points, options, [1, 100, 359])
}

test "so is an open bend" {
  options = radius_limited(10.0, each(at_min, at_max), quarter_turns)
  pieces = checked_fit(rounded(circle(10.0, 300.0 / 360.0, 300)), options)
  expect pieces.size <= 6 and kinks(pieces) == []
}

// A bend anywhere and either way round, with a point at every degree, rounded.
fn any_bend(edit rng: random.Rng, radius: F64, degrees: Size) -> List<Point> {
  (center, sign) =
    (point(rng.float(), rng.float()) * 100.0, if rng.chance(0.5) { 1.0 } else { -1.0 })
  bend = turned(circle(radius, sign * F64(degrees) / 360.0, degrees), 360.0 * rng.float())
  rounded(bend.map(each => center + each))
}

// How many of 100 holes get a kink, or over two more arcs than the fewest. Half have a mark. The
// seeds are fixed from here on, since rounding leaves a few bends with no such path.
fn broken_holes(degrees: F64, limits: RadiusLimits) -> Size {
  List.filled_by(100, seed => seed).count(seed => {
    var rng = random.new(seed)
    radius = 3.0 + 22.0 * rng.float()
    corners = List.filled_by(rng.below(2), _ => Int(rng.below(360)))
    marked = Options { ..smooth_loop(), corners }
    options = radius_limited(radius, limits, sweep_limited(degrees, marked))
    pieces = checked_fit(any_bend(edit rng, radius, 360)[..360], options)
    F64(pieces.size) > (360.0 / degrees).ceil() + 2.0 or loop_kinks(pieces) != []
  })
}

test "no hole is broken up at a quarter turn or more, and few are at a sixth" {
  (degrees, most) = each((90.0, 0), (130.0, 0), (170.0, 0), (60.0, 2))
  expect broken_holes(degrees, each(at_min, at_max)) <= most
}

test "none of 100 long, open bends is broken up at a quarter turn" {
  var rng = random.new(each(0..100))
  radius = 3.0 + 22.0 * rng.float()
  options = radius_limited(radius, each(at_min, at_max), quarter_turns)
  pieces = checked_fit(any_bend(edit rng, radius, rng.between(280, 350)), options)
  expect pieces.size <= 6 and kinks(pieces) == []
}
