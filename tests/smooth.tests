import arcs { Options, Point, point }
import math { tau }
import ./oracle { checked_fit, kinks, letters }
import ./plate_shapes { upright_plate_path }
import ./shapes {
  chopped, circle, ellipse, on_grid, polar, polyline, shaken, wandering, wavy_outline,
}

const options = Options { tolerance: 0.02, min_radius: 0.5, max_radius: 1e4, is_smooth: true }

fn wave() -> List<Point> {
  chopped(600, t => point(80.0 * t, 5.0 * (2.0 * tau * t).sin()))
}

fn spiral() -> List<Point> { chopped(600, t => polar(2.0 + 16.0 * t, 2.0 * tau * t)) }

test "a smooth curve has no kinks, and takes fewer than twice as many pieces as without" {
  points = each(ellipse(400), wave(), spiral(), upright_plate_path(1), upright_plate_path(50))
  plain = checked_fit(points, Options { ..options, is_smooth: false })
  smooth = checked_fit(points, options)
  expect kinks(plain) != [] and kinks(smooth) == []
  expect smooth.size < 2 * plain.size
}

test "noise and repeated points add no kinks" {
  expect kinks(checked_fit(shaken(wave(), 0.005, each(0..4)), options)) == []
  expect kinks(checked_fit(ellipse(400).flat_map(each => [each, each]), options)) == []
}

const wavy_options = Options {
  tolerance: 0.05,
  min_radius: 0.2,
  max_radius: 5000.0,
  is_smooth: true,
}

test "a wavy outline has no kinks" (seed: Int) {
  expect kinks(checked_fit(wavy_outline(seed), wavy_options)) == []
}

// One outline may take over twice as many, as the first of these does.
test "wavy outlines take about half as many pieces again as without smoothing" {
  outlines = [wavy_outline(5_046_872)][..] + List.filled_by(30, seed => wavy_outline(seed))
  plain_options = Options { ..wavy_options, is_smooth: false }
  smooth = outlines.sum(points => checked_fit(points, wavy_options).size)
  expect 100 * smooth < 165 * outlines.sum(points => arcs.fit(points, plain_options).size)
}

test "noise of under half the tolerance adds no kinks to a wavy outline" {
  seed = each(0..24)
  expect kinks(checked_fit(shaken(wavy_outline(seed), 0.02, seed), wavy_options)) == []
}

// Looking one run ahead leaves a kink in each of these, mostly just before the end.
test "a kink that the search didn't see coming is mended" {
  seed =
    each(131, 262, 393, 400, 701, 1193, 1396, 1974, 2934, 10445, 10469, 21254, 30839, 31361, 4996)
  expect kinks(checked_fit(wavy_outline(seed), wavy_options)) == []
}

test "a kink is mended just after a sharp turn too" {
  points = wavy_outline(131)[1192..]
  lead_in = points[0] + (points[1] - points[0]).perpendicular() * 100.0
  expect kinks(checked_fit([lead_in][..] + points, wavy_options)) == [points[0]]
}

test "a line or an arc that covers everything is left as one piece" {
  expect letters(checked_fit(chopped(50, t => point(t, 2.0 * t)), options)) == "L"
  expect letters(checked_fit(circle(10.0, 0.8, 200), options)) == "A"
}

test "a whole circle is two arcs" {
  pieces = checked_fit(circle(10.0, 1.0, 200), options)
  expect letters(pieces) == "AA" and kinks(pieces) == []
}

test "the sides of a rounded rectangle stay straight" {
  pieces = checked_fit(upright_plate_path(each(1, 50)), options)
  expect pieces.count(piece => piece.shape is :line and piece.length() > 25.0) == 4
}

test "a side that's one edge flows into a corner whose radius is near the smallest" {
  tight = Options { ..options, tolerance: 0.05, min_radius: 4.5 }
  expect kinks(checked_fit(upright_plate_path(1), tight)) == []
}

test "a sharp turn stays sharp, whether or not it's marked, and is the only kink" {
  tip = point(80.0, 0.0)
  points = wave() + wave()[1..].map(each => tip + each.perpendicular())
  corners = each(List<Int>(), [600])
  expect kinks(checked_fit(points, Options { ..options, corners })) == [points[600]]
}

test "a turn that's too sharp to round gets no extra pieces, however finely it's chopped" {
  slope = each(0.5, 1.0)
  points = chopped(2000, t => point(2.0 * t, 2.0 * slope * (t - 0.5).abs()))
  expect letters(checked_fit(points, Options { ..options, tolerance: each(0.003, 0.01) })) == "LL"
}

test "a polygon keeps its straight sides" {
  expect letters(checked_fit(circle(10.0, 1.0, 6), options)) == "LLLLLL"
}

test "a biarc doesn't wiggle between the samples of long edges" {
  points = polyline([(2.0, 5.0), (2.0, 4.0), (3.0, 1.0), (0.0, 0.0)])
  expect checked_fit(points, Options { ..options, tolerance: 0.125, min_radius: 0.0 })[0].last < 3
}

test "the rules hold on a small grid" (cells: List<(u8, u8)>, eighths: u8, marks: List<u8>) {
  corners = marks.filter(mark => mark < cells.size).map(mark => Int(mark))
  tolerance = F64(eighths % 12) / 8.0
  _ = checked_fit(on_grid(cells), Options { ..options, tolerance, min_radius: 0.0, corners })
}

test "the rules hold on a wandering path" (seed: Int, noise: u8, looseness: u8) {
  tolerance = 0.005 * F64(1 + looseness % 100)
  points = shaken(wandering(seed, 6), tolerance * F64(noise % 4) / 3.0, seed)
  _ = checked_fit(points, Options { ..options, tolerance, min_radius: 1.0, max_radius: 50.0 })
}
