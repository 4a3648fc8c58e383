// A corner that the caller marks is always the end of a piece.

import arcs { Options, point }
import ./oracle { checked_fit, ranges }
import ./shapes { chopped, on_grid }

fn with_corners(corners: List<Int>) -> Options {
  Options { tolerance: 0.3, min_radius: 0.0, max_radius: 100.0, corners }
}

test "a marked corner splits even a straight line" {
  points = chopped(10, t => point(t, 0.0))
  expect ranges(checked_fit(points, with_corners([4]))) == [(0, 4), (4, 10)]
}

test "corners may be repeated, out of order or at the ends" {
  points = chopped(10, t => point(t, 0.0))
  pieces = checked_fit(points, with_corners([7, 10, 3, 0, 7, 4]))
  expect ranges(pieces) == [(0, 3), (3, 4), (4, 7), (7, 10)]
}

test "a corner that isn't a point is refused" {
  corner = each(-1, 11, Int.max_value(), Int.min_value())
  points = chopped(10, t => point(t, 0.0))
  expect arcs.fit(points, with_corners([2, corner])) fails :corner_out_of_range(corner)
  expect arcs.fit([], with_corners([0])) fails :corner_out_of_range(0)
}

test "corners are kept on a small grid" (cells: List<(u8, u8)>, marks: List<u8>) {
  corners = if cells.is_empty() { [] } else { marks.map(mark => Int(mark) % cells.size) }
  _ = checked_fit(on_grid(cells), with_corners(corners))
}
