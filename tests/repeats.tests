// Repeated points are merged, so they never become a move of their own.

import arcs { Options }
import ./oracle { checked_fit, ranges }
import ./shapes { polyline }

const options = Options { tolerance: 0.0, min_radius: 0.0, max_radius: F64.infinity() }

test "a repeated point is merged at a tolerance of 0" {
  points = polyline([(0.1, 0.2), (0.7, 1.9), (0.7, 1.9), (3.0, 0.3)])
  expect ranges(checked_fit(points, options)) == [(0, 2), (2, 3)]
}

test "a repeated last point is merged into a biarc" {
  points = polyline([(7.0, 1.0), (4.0, 0.0), (0.0, 4.0), (2.0, 5.0), (2.0, 5.0)])
  pieces = checked_fit(points, Options { ..options, tolerance: 1.0, is_smooth: true })
  expect ranges(pieces) == [(0, 4), (0, 4)]
}
