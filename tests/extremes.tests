import arcs { Options, Point, point }
import ./oracle { checked_fit, letters, ranges }
import ./plate_shapes { upright_plate_path }
import ./presets { plain, plain_loop }
import ./shapes { circle }

fn scaled_options(scale: F64, is_smooth: Bool) -> Options {
  Options { tolerance: 0.02 * scale, min_radius: 0.5 * scale, max_radius: 1e4 * scale, is_smooth }
}

test "the units don't matter" {
  (scale, is_smooth) = (1.0.ldexp(each(-700, -30, 30, 700)), each(false, true))
  points = upright_plate_path(20)
  expected = checked_fit(points, scaled_options(1.0, is_smooth))
  pieces = arcs.fit(points.map(each => each * scale), scaled_options(scale, is_smooth))
  expect letters(pieces) == letters(expected) and ranges(pieces) == ranges(expected)
}

test "the units don't matter to a loop" {
  (scale, is_smooth) = (1.0.ldexp(each(-700, -30, 30, 700)), each(false, true))
  points = each(upright_plate_path(20), circle(10.0, 1.0, 200), circle(10.0, 0.5, 200))
  expected = checked_fit(points, Options { ..scaled_options(1.0, is_smooth), is_closed: true })
  options = Options { ..scaled_options(scale, is_smooth), is_closed: true }
  pieces = arcs.fit(points.map(each => each * scale), options)
  expect letters(pieces) == letters(expected) and ranges(pieces) == ranges(expected)
}

test "a drawing far from the origin still gets its arcs" {
  points = circle(10.0, 0.7, 200).map(each => each + point(5e8, -3e8))
  expect letters(arcs.fit(points, scaled_options(1.0, each(false, true)))) == "A"
}

test "points that are too far apart to subtract are left as they are" {
  huge = F64.max_value()
  points = [point(-huge, -huge), point(huge, 0.0), point(-huge, huge), point(huge, huge)]
  pieces = arcs.fit(points, scaled_options(1.0, each(false, true)))
  expect letters(pieces) == "LLL" and ranges(pieces) == [(0, 1), (1, 2), (2, 3)]
}

test "any finite numbers give an unbroken path" (
  all: List<Point>,
  tolerance: F64,
  is_smooth: Bool,
) {
  points = all.filter(each => each.is_finite())
  if points.size < 2 or not tolerance.is_finite() { return }
  options = Options { ..plain(tolerance.abs()), is_smooth }
  var at = points[0]
  for piece in arcs.fit(points, options) {
    expect piece.start == at and piece.end.is_finite()
    if piece.shape is :arc(arc) { expect arc.center.is_finite() and arc.radius.is_finite() }
    at = piece.end
  }

  expect at == points[points.size - 1]
}

test "any finite numbers give the same unbroken loop, wherever their list starts" (
  all: List<Point>,
  tolerance: F64,
  is_smooth: Bool,
) {
  points = all.filter(each => each.is_finite())
  if points.size < 2 or not tolerance.is_finite() { return }
  options = Options { ..plain_loop(tolerance.abs()), is_smooth }
  pieces = arcs.fit(points, options)
  (starts, ends) = (pieces.map(piece => piece.start), pieces.map(piece => piece.end))
  expect ends == starts[1..] + starts[..1]
  expect arcs.fit(points[1..] + points[..1], options).map(piece => piece.end) == ends
}

test "the units don't matter to a limit on the sweep" {
  (scale, is_smooth, is_closed) = (1.0.ldexp(each(-700, 700)), each(false, true), each(false, true))
  points = each(upright_plate_path(20), circle(10.0, 1.0, 200), circle(10.0, 0.5, 200))
  options = Options { ..scaled_options(1.0, is_smooth), is_closed, max_sweep: 1.0 }
  scaled = Options { ..scaled_options(scale, is_smooth), is_closed, max_sweep: 1.0 }
  (expected, pieces) =
    (checked_fit(points, options), arcs.fit(points.map(each => each * scale), scaled))
  expect letters(pieces) == letters(expected) and ranges(pieces) == ranges(expected)
}
