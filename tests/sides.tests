// A side that was drawn straight is cut straight, and a gentle curve is still an arc.

import arcs { Options, Point, point }
import random
import ./oracle { checked_fit, gap, kinks, letters }
import ./presets { in_each_mode, plain, smooth }
import ./shapes { bends_and_sides, chopped, ellipse, polar, shaken }

// Part of a circle, with a point at every degree from one bearing to another.
fn bend(center: Point, radius: F64, from: Int, to: Int) -> List<Point> {
  chopped((to - from).abs(), t => {
    center + polar(radius, (F64(from) + t * F64(to - from)).to_radians())
  })
}

// Two bends, and the straight side that joins them.
type Drawing { points: List<Point>, middle_of_side: Point, tolerance: F64 }

fn Drawing.of(before: [Point], side_edges: Size, after: [Point], tolerance: F64) -> Drawing {
  (start, end) = (before[before.size - 1], after[0])
  side = chopped(side_edges, t => start.mix(end, t))
  Drawing {
    points: before + side[1..] + after[1..],
    middle_of_side: start.mix(end, 0.5),
    tolerance,
  }
}

fn Drawing.turned(self, degrees: F64) -> Drawing {
  turn = polar(1.0, degrees.to_radians())
  points = @points.map(each => each.rotate(turn))
  Drawing { ..self, points, middle_of_side: @middle_of_side.rotate(turn) }
}

fn Drawing.reversed(self) -> Drawing { Drawing { ..self, points: @points.reversed() } }

fn expect_line_and_no_kinks(drawing: Drawing) {
  pieces = checked_fit(drawing.points, smooth(drawing.tolerance))
  nearest = pieces.min_by(piece => gap(piece, drawing.middle_of_side)) else panic("it has pieces")
  expect nearest.shape == :line
  expect kinks(pieces) == []
}

fn long_side() -> Drawing {
  Drawing.of(bend(point(0.0, 50.0), 50.0, -90, 0), 60, bend(point(90.0, 80.0), 40.0, 180, 90), 0.05)
}

fn side_of_one_edge() -> Drawing {
  after = bend(point(-10.0, 90.0), 40.0, 270, 180)
  Drawing.of(bend(point(0.0, 25.0), 25.0, -90, 90), 1, after, 0.05)
}

fn side_before_tight_bend() -> Drawing {
  Drawing.of(bend(point(0.0, 25.0), 25.0, -120, -90), 60, bend(point(30.0, -5.0), 5.0, 90, 0), 0.01)
}

test "a side between two bends is a line, whichever way it's turned or drawn" {
  drawing = each(long_side(), side_of_one_edge(), side_before_tight_bend())
  expect_line_and_no_kinks(each(drawing, drawing.turned(30.0), drawing.reversed()))
}

// The first run can take in the whole side, and creep so far into the bend that no arc can follow.
test "a side of one edge flows into a short, tight bend" {
  before = bend(point(0.0, 25.0), 25.0, -120, -90)
  after = bend(point(each(6.0, 10.0), -2.0), 2.0, 90, 60)
  expect_line_and_no_kinks(Drawing.of(before, 1, after, 0.05))
}

// The kink has to be mended here, and evenly spaced stops miss the ends of the side.
test "a side flows into a slight bend at the path's end" {
  before = bend(point(0.0, 36.0), 36.0, -109, -90)
  after = bend(point(7.5, 21.0), 21.0, -90, -85)
  expect_line_and_no_kinks(Drawing.of(before, 1, after, 0.05))
}

// The seeds are fixed, since the search can't promise to find the smooth path that each one has.
test "none of 1,000 sides between two bends gets an arc or a kink" {
  options = smooth(each(0.05, 0.01))
  expect kinks(checked_fit(bends_and_sides(each(0..500), 1), options)) == []
}

// `checked_fit` tries every stretch of each arc's range. The noise leaves most sides just straight
// enough to count.
test "no arc stands for a side between bends" (seed: Int, is_fine: Bool, is_noisy: Bool) {
  tolerance = if is_fine { 0.01 } else { 0.05 }
  noise = if is_noisy { tolerance / 250.0 } else { 0.0 }
  _ = checked_fit(shaken(bends_and_sides(seed, 4), noise, seed), smooth(tolerance))
}

// One arc often covers all of this, and a line often doesn't.
test "no single arc stands for a side with short edges at its ends" (seed: Int, is_smooth: Bool) {
  var rng = random.new(seed)
  (length, tolerance) = (3.0 + 30.0 * rng.float(), 0.05)
  side = chopped(rng.between(1, 20), t => point(length * t, 0.0))
  start = point(-0.25 * length * rng.float(), 3.0 * tolerance * rng.float())
  end = point(length + 0.25 * length * rng.float(), 3.0 * tolerance * rng.float())
  _ = checked_fit([start][..] + side + [end], Options { ..plain(tolerance), is_smooth })
}

test "a gentle curve is one arc" {
  points = chopped(200, t => polar(5000.0, t * 100.0 / 5000.0))
  options = in_each_mode(plain(0.05))
  expect letters(checked_fit(points, options)) == "A"
}

test "a curve is one arc, even if each of its edges is long enough to be a side" {
  options = in_each_mode(plain(0.01))
  expect letters(checked_fit(bend(point(0.0, 0.0), 100.0, 0, 90), options)) == "A"
}

test "an ellipse's flat parts cause no kink" {
  points = ellipse(800)
  expect kinks(checked_fit(points, smooth(0.01))) == []
}

test "two sides keep their kink if a line covers the bend between them" {
  corner = bend(point(0.0, 2.0), 2.0, -90, -85)
  end = corner[5] + polar(20.0, 5.0.to_radians())
  pieces = checked_fit([point(-20.0, 0.0)][..] + corner + [end], smooth(0.02))
  expect letters(pieces) == "LL" and kinks(pieces).size == 1
}
