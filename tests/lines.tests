import arcs { Options, point }
import ./oracle { checked_fit, letters, ranges }
import ./shapes { chopped, on_grid, polyline, shaken }

// These limits allow no arcs.
const options = Options { tolerance: 0.1, min_radius: 0.0, max_radius: 0.0 }

test "a chopped straight line becomes one line" {
  points = chopped(500, t => point(30.0 * t, 40.0 * t))
  expect ranges(checked_fit(points, options)) == [(0, 500)]
}

test "noise within the tolerance doesn't break a line" (seed: Int) {
  points = shaken(chopped(300, t => point(100.0 * t, 0.0)), 0.049, seed)
  expect ranges(checked_fit(points, options)) == [(0, 300)]
}

test "a run passes a point that it couldn't end on" {
  points = polyline([(0.0, 0.0), (1.0, 0.09), (2.0, -0.09), (3.0, 0.09), (4.0, 0.0)])
  expect ranges(checked_fit(points[..3], options)) == [(0, 1), (1, 2)]
  expect ranges(checked_fit(points, options)) == [(0, 4)]
}

test "a point may be exactly at the tolerance, and no farther" {
  at_limit = polyline([(0.0, 0.0), (5.0, 0.1), (10.0, 0.0)])
  past_limit = polyline([(0.0, 0.0), (5.0, 0.1000001), (10.0, 0.0)])
  expect ranges(checked_fit(at_limit, options)) == [(0, 2)]
  expect ranges(checked_fit(past_limit, options)) == [(0, 1), (1, 2)]
}

test "a stroke that doubles back is kept" {
  points = polyline([(0.0, 0.0), (10.0, 0.0), (5.0, 0.0), (15.0, 0.0)])
  expect ranges(checked_fit(points, options)) == [(0, 1), (1, 2), (2, 3)]
}

test "fewer than two points make no pieces, and a repeated point makes a dot" {
  dot = point(1.0, 2.0)
  expect checked_fit([], options) == [] and checked_fit([dot], options) == []
  expect ranges(checked_fit([dot, dot, dot], options)) == [(0, 2)]
}

test "a tolerance of 0 merges only points that are in line" {
  points = polyline([(0.0, 0.0), (1.0, 0.0), (3.0, 0.0), (4.0, 1e-12)])
  expect ranges(checked_fit(points, Options { ..options, tolerance: 0.0 })) == [(0, 2), (2, 3)]
}

test "a tolerance of 0 merges a slanted line too" {
  points = polyline([(0.0, 0.0), (3.0, 4.0), (6.0, 8.0), (9.0, 12.0)])
  expect ranges(checked_fit(points, Options { ..options, tolerance: 0.0 })) == [(0, 3)]
}

test "a point that's exactly at the tolerance doesn't turn a slanted line into an arc" {
  points = polyline([(0.0, 0.0), (-2.0, 29.0), (15.0, 36.0)])
  with_arcs = Options { ..options, tolerance: 13.0, max_radius: 100.0 }
  expect letters(checked_fit(points, with_arcs)) == "L"
}

test "a bad tolerance or point is refused" {
  bad = each(F64.nan(), F64.infinity(), -F64.infinity())
  expect arcs.fit([], Options { ..options, tolerance: bad }) fails :bad_tolerance
  expect arcs.fit([], Options { ..options, tolerance: -0.1 }) fails :bad_tolerance
  expect arcs.fit([point(0.0, 0.0), point(1.0, bad)], options) fails :point_not_finite(1)
  expect arcs.fit([point(bad, 0.0)], options) fails :point_not_finite(0)
}

test "the rules hold on a small grid" (cells: List<(u8, u8)>, quarters: u8) {
  _ = checked_fit(on_grid(cells), Options { ..options, tolerance: F64(quarters % 6) / 4.0 })
}
