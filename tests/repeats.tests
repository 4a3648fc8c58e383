// Repeated points are merged, so they never become a move of their own.

import arcs { Options, point }
import random
import ./oracle { checked_fit, letters, merges_repeats, ranges }
import ./presets { in_each_mode, plain, smooth }
import ./shapes { polyline }

test "a repeated point is merged at a tolerance of 0" {
  points = polyline([(0.1, 0.2), (0.7, 1.9), (0.7, 1.9), (3.0, 0.3)])
  expect ranges(checked_fit(points, plain(0.0))) == [(0, 2), (2, 3)]
}

test "a repeated last point is merged into a biarc" {
  points = polyline([(7.0, 1.0), (4.0, 0.0), (0.0, 4.0), (2.0, 5.0), (2.0, 5.0)])
  pieces = checked_fit(points, smooth(1.0))
  expect ranges(pieces) == [(0, 4), (0, 4)]
}

test "two marks on a repeated point have a line between them, with no length and no heading" {
  points = polyline([(0.0, 0.0), (10.0, 0.0), (10.0, 0.0), (20.0, 0.0)])
  marked = in_each_mode(Options { ..plain(), corners: [1, 2] })
  pieces = checked_fit(points, marked)
  expect letters(pieces) == "LLL" and ranges(pieces) == [(0, 1), (1, 2), (2, 3)]
  dot = pieces[1]
  expect dot.length() == 0.0 and dot.start_heading() is none and dot.end_heading() is none
  expect not pieces[0].flows_into(dot) and not dot.flows_into(pieces[2])
}

// A search seldom stumbles on a repeat, so each run tries many short polylines.
test "no repeat becomes a piece, wherever it is" (seed: Int, quarters: u8, is_smooth: Bool) {
  var rng = random.new(seed)
  for _ in 0..100 {
    points = List
      .filled_by(rng.between(2, 8), _ => point(rng.float(), rng.float()) * 9.0)
      .flat_map(each => List.filled(rng.between(1, 3), each))
    corners = List.filled_by(rng.between(0, 2), _ => Int(rng.below(points.size)))
    asked = Options { ..plain(F64(quarters % 5) / 4.0), corners, is_smooth }
    expect merges_repeats(points, asked, arcs.fit(points, asked))
  }
}
