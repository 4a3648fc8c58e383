// Bad input is reported one problem at a time.

import arcs { Options, Point, point }

fn problem_with(points: [Point], options: Options) -> Text? {
  _ = arcs.fit(points, options) catch problem { return "{problem}" }
  none
}

test "the limits are reported first, then the points, and then the corners, each in order" {
  var points = [point(0.0, 0.0), point(1.0, F64.nan()), point(F64.infinity(), 0.0)]
  var options = Options {
    tolerance: -1.0,
    min_radius: 2.0,
    max_radius: 1.0,
    max_sweep: 0.0,
    corners: [1, 7, -1],
  }

  expect problem_with(points, options)
    == "the tolerance has to be a finite number, and not negative"
  options.tolerance = 0.01
  expect problem_with(points, options)
    == "min_radius has to be a finite number from 0 to max_radius"
  options.min_radius = 0.0
  expect problem_with(points, options) == "max_sweep has to be a number above 0"
  options.max_sweep = F64.infinity()
  expect problem_with(points, options) == "point 1 isn't finite"
  points[1].y = 0.0
  expect problem_with(points, options) == "point 2 isn't finite"
  points[2].x = 2.0
  expect problem_with(points, options) == "corner 7 isn't the index of a point"
  options.corners[1] = 2
  expect problem_with(points, options) == "corner -1 isn't the index of a point"
  options.corners[2] = 0
  expect problem_with(points, options) is none
}
