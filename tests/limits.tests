// A drawing's own radius is often close to what the machine allows, or exactly that.

import arcs { Options, point }
import math { pi, tau }
import random
import ./oracle { checked_fit, kinks, letters }
import ./plate_shapes { random_plate_path, upright_plate_path }
import ./presets { RadiusLimits, at_both, at_max, at_min, radius_limited, smooth }
import ./shapes { chopped, polar }

test "a half circle of the largest radius is one arc" {
  points = chopped(100, t => point(31.4, 70.7) + polar(3.0, 1.0 + pi * t))
  expect letters(checked_fit(points, radius_limited(3.0, at_both))) == "A"
}

test "a rounded rectangle has no kinks if its own radius is the only one allowed" {
  points = upright_plate_path(each(1, 10, 50, 100)).map(each => each.rotate(point(0.6, 0.8)))
  expect kinks(checked_fit(points, radius_limited(5.0, at_both, smooth()))) == []
}

// How many of 200 plates get a kink, with radius limits that are these multiples of their radius.
// The seeds are fixed, since the search can't promise to find the smooth path that each plate has.
fn kinked_plates(limits: RadiusLimits) -> Size {
  List.filled_by(200, seed => random_plate_path(seed)).count(drawn => {
    kinks(checked_fit(drawn.points, radius_limited(drawn.radius, limits, smooth(0.02)))) != []
  })
}

test "limits that leave a little room cause no kink, however the sides are chopped" {
  (least, most) = each((0.9, F64.infinity()), (0.99, F64.infinity()), (0.99, 1.01))
  expect kinked_plates(RadiusLimits { least, most }) == 0
}

test "limits that are exactly a plate's radius cause no kink" {
  expect kinked_plates(each(at_min, at_max, at_both)) == 0
}

test "any part of a circle is one arc, even if its radius is the only one allowed" (
  seed: Int,
  is_smooth: Bool,
) {
  var rng = random.new(seed)
  (radius, start) = (1.0 + 20.0 * rng.float(), tau * rng.float())
  center = polar(500.0 * rng.float(), tau * rng.float())
  sweep = tau * F64(each(1..8)) / 8.0 * each(1.0, -1.0)
  points = chopped(100, t => center + polar(radius, start + sweep * t))
  options = Options { ..radius_limited(radius, at_both), is_smooth }
  expect letters(checked_fit(points, options)) == "A"
}
