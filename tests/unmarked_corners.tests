// In smooth mode, an unmarked corner between two straight sides is either rounded off with no kink,
// or left as a plain corner between two lines.

import arcs { Options, Point, point }
import math { tau }
import random
import ./oracle { checked_fit, kinks, letters }
import ./presets { smooth, smooth_loop }
import ./shapes { circle, divided, polar, rounded }

// Each kink joins two lines at a corner of its own. A line may run on a little way round one.
fn expect_no_spoiled_corner(points: [Point], corners: [Point], options: Options) {
  pieces = checked_fit(points, options)
  var kinked = Set<Int>()
  for at in 0..pieces.size - if options.is_closed { 0 } else { 1 } {
    join = [pieces[at], pieces[(at + 1) % pieces.size]]
    [kink] = kinks(join) else continue
    expect letters(join) == "LL"
    nearest = corners.find_min_by(corner => (corner - kink).length()) else panic("it has corners")
    expect (corners[nearest] - kink).length() < 12.0 * options.tolerance and not kinked.has(nearest)
    kinked.add(nearest)
  }
}

test "a corner isn't rounded too far" {
  (degrees, edges) = each((36.0, 200), (-20.0, 100))
  outline = [point(-20.0, 0.0), point(0.0, 0.0), polar(20.0, degrees.to_radians())]
  points = divided(outline, edges)
  pieces = checked_fit(points, smooth())
  expect letters(pieces) == "LL" or kinks(pieces) == []
}

test "an octagon's corners aren't rounded too far" {
  outline = circle(20.0, 1.0, 8)
  expect_no_spoiled_corner(divided(outline, 150)[..1200], outline, smooth_loop())
}

// Chops each side in up to 300 edges, and half of the time rounds the points.
fn any_chopping(edit rng: random.Rng, outline: [Point]) -> List<Point> {
  var points = copy outline[..1]
  for at in 1..outline.size {
    points.extend(
      divided(outline[at - 1..at + 1], 300.0.pow(rng.float()).to_int_clamped(1, 300))[1..]
    )
  }

  if rng.chance(0.5) { rounded(points) } else { points }
}

fn any_options(edit rng: random.Rng) -> Options {
  tolerance = if rng.chance(0.5) { 0.01 } else { 0.05 }
  Options { ..smooth(), tolerance, min_radius: F64(rng.below(2)) * rng.float() }
}

test "no corner of a zigzag is spoiled" (seed: Int) {
  var rng = random.new(seed)
  var outline: List<Point> = [point(0.0, 0.0)]
  var degrees = 360.0 * rng.float()
  for side in 0..rng.between(2, 6) {
    outline.push(outline[side] + polar(6.0 + 24.0 * rng.float(), degrees.to_radians()))
    degrees += 10.0 * 15.0.pow(rng.float()) * if rng.chance(0.5) { 1.0 } else { -1.0 }
  }

  expect_no_spoiled_corner(any_chopping(edit rng, outline), outline, any_options(edit rng))
}

test "no corner of a polygon is spoiled, even where it closes" (seed: Int) {
  var rng = random.new(seed)
  sides = rng.between(3, 12)
  corners =
    List.filled_by(sides, at => polar(30.0, tau * (F64(at) + 0.4 * rng.float()) / F64(sides)))
  points = any_chopping(edit rng, corners + corners[..1])
  expect_no_spoiled_corner(points, corners, Options { ..any_options(edit rng), is_closed: true })
}

test "no corner of a regular polygon is spoiled" {
  outline = circle(20.0, 1.0, each(3..20))
  points = divided(outline, each(25, 50, 100, 150))
  expect_no_spoiled_corner(points, outline, Options { ..smooth(), is_closed: each(false, true) })
}

test "a corner that can be rounded off still is" {
  outline = [point(-20.0, 0.0), point(0.0, 0.0), polar(20.0, each(5.0, 10.0, 20.0).to_radians())]
  expect kinks(checked_fit(divided(outline, 2000), smooth())) == []
}

// Leaving one of its corners sharp could spoil the one before, and so on all the way back.
test "a coarse curve keeps its arcs, though each of its edges is chopped" {
  curve = circle(100.0, 0.5, each(80, 85, 90, 95, 100))
  pieces = checked_fit(divided(curve + [point(0.0, 0.0)], 30), smooth())
  expect kinks(pieces).size <= 6
}
