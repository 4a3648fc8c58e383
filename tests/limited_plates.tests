// A plate's own radius is often close to what the machine allows, or exactly that. Smooth mode cuts
// it with no kink all the same.
//
// The seeds are fixed, since the search can't promise to find the smooth path that each plate has.

import arcs { point }
import random
import ./oracle { checked_fit, kinks, loop_kinks }
import ./plate_shapes {
  random_plate_loop, random_plate_path, upright_plate_loop, upright_plate_path,
}
import ./presets {
  RadiusLimits, at_both, at_max, at_min, radius_limited, smooth, smooth_loop, sweep_limited,
}
import ./same_cuts { expect_same_cuts }
import ./shapes { rounded, turned }

test "a rounded rectangle has no kinks if its own radius is the only one allowed" {
  points = upright_plate_path(each(1, 10, 50, 100)).map(each => each.rotate(point(0.6, 0.8)))
  expect kinks(checked_fit(points, radius_limited(5.0, at_both, smooth()))) == []
}

// How many of 200 plates get a kink.
fn kinked_plates(limits: RadiusLimits) -> Size {
  List.filled_by(200, seed => random_plate_path(seed)).count(drawn => {
    kinks(checked_fit(drawn.points, radius_limited(drawn.radius, limits, smooth(0.02)))) != []
  })
}

test "limits that leave a little room cause no kink, however the sides are chopped" {
  (least, most) = each((0.9, F64.infinity()), (0.99, F64.infinity()), (0.99, 1.01))
  expect kinked_plates(RadiusLimits { least, most }) == 0
}

test "limits that are exactly a plate's radius cause no kink" {
  expect kinked_plates(each(at_min, at_max, at_both)) == 0
}

test "a plate has no kinks if the limits are near its radius, or exactly that" {
  limits = each(RadiusLimits { least: 0.99, most: 1.01 }, at_both, at_min, at_max)
  drawn = random_plate_path(each(0..100))
  options = radius_limited(drawn.radius, limits, smooth_loop(0.02))
  expect loop_kinks(checked_fit(drawn.points, options)) == []
}

test "a plate with rounded points has no kink if its radius is the smallest, or the only one" {
  (radius, degrees) = each((1.0, 0.0), (3.0, 30.0))
  points = rounded(turned(upright_plate_loop(point(60.0, 40.0), radius, 90, 1), degrees))
  options = radius_limited(radius, each(at_min, at_both), smooth_loop())
  pieces = checked_fit(points, options)
  expect loop_kinks(pieces) == [] and pieces.size == 8
  expect_same_cuts(points, options, [1, 45, 90, 91, 363])
}

test "none of 200 slanted plates gets a kink at a limit, however its points are rounded" {
  drawn = random_plate_loop(each(0..200))
  points = rounded(drawn.points, each(3, 4, 6))
  options = radius_limited(drawn.radius, each(at_min, at_max, at_both), smooth_loop())
  expect loop_kinks(checked_fit(points, options)) == []
}

test "none of 100 open plates gets a kink at a limit, whichever end has a corner" {
  drawn = random_plate_path(each(0..100))
  points = rounded(each(drawn.points, drawn.points.reversed()))
  options = radius_limited(drawn.radius, each(at_min, at_max, at_both), smooth())
  expect kinks(checked_fit(points, options)) == []
}

test "a plate at a limit needs no vertex where a side meets a corner" {
  var rng = random.new(each(0..20))
  radius = 1.0 + 4.0 * rng.float()
  fine = upright_plate_loop(point(3.0, 4.0) * radius, radius, 900, 600)
  points = List.filled_by(fine.size / 13, at => fine[13 * at + 5])
  options = radius_limited(radius, each(at_min, at_max, at_both), smooth_loop())
  expect loop_kinks(checked_fit(rounded(turned(points, 360.0 * rng.float())), options)) == []
}

test "under 5% of plates at a limit get a kink if their corners also turn as far as an arc may" {
  limits = each(at_min, at_max, at_both)
  kinked = List.filled_by(100, seed => random_plate_loop(seed)).count(drawn => {
    options = radius_limited(drawn.radius, limits, sweep_limited(90.0, smooth_loop()))
    loop_kinks(checked_fit(rounded(drawn.points), options)) != []
  })

  expect kinked < 5
}

test "a plate at a limit has no other kink if one of its corners is sharp" {
  var rng = random.new(each(0..20))
  (radius, degrees) = (1.0 + 9.0 * rng.float(), 360.0 * rng.float())
  upright = upright_plate_loop(point(60.0, 40.0), radius, 90, 40)
  points = rounded(turned([point(60.0, 0.0)] + upright[91..], degrees))
  options = radius_limited(radius, each(at_min, at_max, at_both), smooth_loop())
  expect loop_kinks(checked_fit(points, options)) == [points[0]]
}
