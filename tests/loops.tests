// A closed outline is fitted as a loop.

import arcs { Options, Piece, point }
import random
import ./oracle { checked_fit, letters, ranges }
import ./presets { loop_in_each_mode }
import ./same_cuts { every_index, expect_same_cuts, without_ranges }
import ./shapes { circle, on_grid, polyline, shaken, square, wandering, wavy_outline }

test "a loop starts on the marked vertex with the lowest index" {
  pieces = checked_fit(square()[..each(161, 160)], loop_in_each_mode(corners: [100, 60, 140, 20]))
  expect ranges(pieces) == [(20, 60), (60, 100), (100, 140), (140, 20)]
  expect letters(pieces) == "LLLL"
}

test "the first point is only a corner if it's marked" {
  pieces = checked_fit(square(), loop_in_each_mode(corners: [100, 60]))
  expect ranges(pieces) == [(60, 100), (100, 140), (140, 20), (20, 60)]
  expect letters(pieces) == "LLLL" and pieces[0].start == point(20.0, 20.0)
}

test "marking a last point that repeats the first marks the first" {
  pieces = checked_fit(square(), loop_in_each_mode(corners: [each(160, 0)]))
  expect ranges(pieces) == [(0, 20), (20, 60), (60, 100), (100, 140), (140, 0)]
  expect letters(pieces) == "LLLLL"
}

test "an outline that isn't said to be closed is still an open path" {
  pieces = checked_fit(square(), Options { ..loop_in_each_mode(), is_closed: false })
  expect ranges(pieces) == [(0, 20), (20, 60), (60, 100), (100, 140), (140, 160)]
}

test "one more edge closes a loop whose last point isn't its first" {
  pieces = checked_fit(circle(10.0, 0.5, 180), loop_in_each_mode(corners: [0, 180]))
  expect letters(pieces) == "AL" and ranges(pieces) == [(0, 180), (180, 0)]
  expect pieces[0].shape is :arc(arc) and arc.radius.is_near(10.0, 1e-9)
}

test "two points are two lines, there and back" {
  pieces = checked_fit(polyline([(0.0, 0.0), (10.0, 0.0)]), loop_in_each_mode())
  expect letters(pieces) == "LL" and ranges(pieces).sorted() == [(0, 1), (1, 0)]
}

test "a repeated point is a line of no length, and fewer than two points make no pieces" {
  dot = point(1.0, 1.0)
  expect checked_fit([dot, dot], loop_in_each_mode()) is [piece]
    and piece == arcs.Piece { start: dot, end: dot, shape: :line, first: 0, last: 0 }
  expect checked_fit([dot], loop_in_each_mode(corners: each(List<Int>(), [0]))) == []
  expect checked_fit([], loop_in_each_mode()) == []
}

test "a loop that's smaller than the tolerance is a line of no length, on its mark" {
  points = polyline([(0.0, 0.0), (0.004, 0.0), (0.004, 0.004), (0.0, 0.004)])
  expect checked_fit(points, loop_in_each_mode(corners: [2]))
    == [Piece { start: points[2], end: points[2], shape: :line, first: 2, last: 2 }]
}

test "bad input fails as it does on an open polyline" {
  points = polyline([(0.0, 0.0), (each(10.0, 0.0), 0.0)])
  expect arcs.fit(points, loop_in_each_mode(corners: [2])) fails :corner_out_of_range(2)
  expect arcs.fit(points, loop_in_each_mode(-1.0)) fails :bad_tolerance
  expect arcs.fit(points + [point(F64.nan(), 0.0)], loop_in_each_mode()) fails :point_not_finite(2)
}

test "the rules hold round a loop on a small grid" (
  cells: List<(u8, u8)>,
  eighths: u8,
  marks: List<u8>,
) {
  corners = marks.filter(mark => mark < cells.size).map(mark => Int(mark))
  _ = checked_fit(on_grid(cells), loop_in_each_mode(F64(eighths % 12) / 8.0, corners))
}

test "the rules hold round a wandering loop" (seed: Int, noise: u8, looseness: u8) {
  tolerance = 0.005 * F64(1 + looseness % 100)
  points = shaken(wandering(seed, 6), tolerance * F64(noise % 4) / 3.0, seed)
  _ = checked_fit(points, Options {
    ..loop_in_each_mode(tolerance),
    min_radius: 1.0,
    max_radius: 50.0,
  })
}

// Every start is tried, so the work is quadratic.
type Cells = List<(u8, u8)> where it.size <= 30

// Repeats are common here, so some of the lists start between two.
test "where the list starts makes no difference on a small grid" (
  cells: Cells,
  eighths: u8,
  marks: List<u8>,
  copies: u8,
) {
  vertices = on_grid(List.filled(1 + copies % 2, cells).flat_map(each => each[..]))

  // Two marks on one place are one vertex if the list starts between them, and otherwise two.
  var corners = List<Int>()
  for mark in marks.filter(mark => mark < vertices.size) {
    if corners.all(corner => vertices[corner] != vertices[mark]) { corners.push(mark) }
  }

  expect_same_cuts(
    vertices,
    loop_in_each_mode(F64(eighths % 12) / 8.0, corners),
    every_index(vertices.size),
  )
}

test "where the list starts makes no difference to a wandering loop with repeats" (
  seed: Int,
  marks: u8,
) {
  var rng = random.new(seed)
  vertices =
    shaken(wandering(seed, 3), 0.02, seed).flat_map(each => List.filled(rng.between(1, 3), each))
  corners = List.filled_by(marks % 3, at => at * vertices.size / 2)
  starts = List.filled_by(8, _ => Int(rng.below(vertices.size)))
  expect_same_cuts(vertices, loop_in_each_mode(0.05, corners), starts)
}

test "repeated points make no difference to what's cut" (seed: Int, is_marked: Bool) {
  var rng = random.new(seed)
  vertices = if rng.chance(0.2) { circle(5.0, 1.0, 100) } else { wavy_outline(seed) }
  repeated = vertices.flat_map(each => List.filled(if rng.chance(0.1) { 2 } else { 1 }, each))
  options = loop_in_each_mode(0.05, if is_marked { [0] } else { [] })
  expect without_ranges(arcs.fit(repeated, options)) == without_ranges(arcs.fit(vertices, options))
}

// The two are one vertex if the list starts between them, and otherwise have a line of no length.
test "two marks on a repeated point make no difference to what's cut" {
  outline = each(circle(5.0, 1.0, 100)[..100], wavy_outline(1))
  (vertices, options) = (outline[..1] + outline[..1] + outline, loop_in_each_mode(0.05))
  expected = without_ranges(checked_fit(outline, Options { ..options, corners: [0] }))
  start = each(0, 1, 2, 3, 50)
  corners = [0, 2].map(corner => (corner - start).floor_mod(vertices.size))
  pieces = checked_fit(vertices[start..] + vertices[..start], Options { ..options, corners })
  expect without_ranges(pieces.filter(piece => piece.start != piece.end)) == expected
}
