// In smooth mode, a limit on the sweep doesn't break up a bend whose radius is at a limit.

import arcs { Options, Point, point }
import ./loops { expect_same_cuts }
import ./oracle { checked_fit, kinks, loop_kinks }
import ./shapes { circle, rounded }
import ./sweeps { within }

// The radius is the smallest that's allowed, or else the largest.
fn at_either_limit(radius: F64, degrees: F64) -> Options {
  (min_radius, max_radius) = each((radius, F64.infinity()), (0.0, radius))
  Options { ..within(degrees), min_radius, max_radius, is_smooth: true }
}

test "a hole at a radius limit is at most six pieces at a quarter turn, with no kink" {
  points = rounded(circle(5.0, 1.0, 360)[..360].map(each => each + point(20.1234, 20.5678)))
  options = Options { ..at_either_limit(5.0, 90.0), is_closed: true }
  pieces = checked_fit(points, options)
  expect pieces.size <= 6 and loop_kinks(pieces) == []
  expect_same_cuts(points, options, [1, 100, 359])
}

test "so is an open bend" {
  pieces = checked_fit(rounded(circle(10.0, 300.0 / 360.0, 300)), at_either_limit(10.0, 90.0))
  expect pieces.size <= 6 and kinks(pieces) == []
}
