// A drawing's own radius is often close to what the machine allows, or exactly that.

import arcs { Options, point }
import math { pi, tau }
import random
import ./oracle { checked_fit, kinks, letters }
import ./plate_shapes { random_plate_path, upright_plate_path }
import ./shapes { chopped, polar }

fn only_radius(radius: F64, is_smooth: Bool) -> Options {
  Options { tolerance: 0.01, min_radius: radius, max_radius: radius, is_smooth }
}

test "a half circle of the largest radius is one arc" {
  points = chopped(100, t => point(31.4, 70.7) + polar(3.0, 1.0 + pi * t))
  expect letters(checked_fit(points, only_radius(3.0, false))) == "A"
}

test "a rounded rectangle has no kinks if its own radius is the only one allowed" {
  points = upright_plate_path(each(1, 10, 50, 100)).map(each => each.rotate(point(0.6, 0.8)))
  expect kinks(checked_fit(points, only_radius(5.0, true))) == []
}

// How many of 200 plates get a kink, with radius limits that are these multiples of their radius.
// The seeds are fixed, since the search can't promise to find the smooth path that each plate has.
fn kinked_plates(least: F64, most: F64) -> Size {
  List.filled_by(200, seed => random_plate_path(seed)).count(each => {
    options = Options {
      tolerance: 0.02,
      min_radius: least * each.radius,
      max_radius: most * each.radius,
      is_smooth: true,
    }

    kinks(checked_fit(each.points, options)) != []
  })
}

test "limits that leave a little room cause no kink, however the sides are chopped" {
  (least, most) = each((0.9, F64.infinity()), (0.99, F64.infinity()), (0.99, 1.01))
  expect kinked_plates(least, most) == 0
}

test "limits that are exactly a plate's radius cause no kink" {
  (least, most) = each((1.0, 1.0), (1.0, F64.infinity()), (0.0, 1.0))
  expect kinked_plates(least, most) == 0
}

test "any part of a circle is one arc, even if its radius is the only one allowed" (
  seed: Int,
  is_smooth: Bool,
) {
  var rng = random.new(seed)
  (radius, start) = (1.0 + 20.0 * rng.float(), tau * rng.float())
  center = polar(500.0 * rng.float(), tau * rng.float())
  sweep = tau * F64(each(1..8)) / 8.0 * each(1.0, -1.0)
  points = chopped(100, t => center + polar(radius, start + sweep * t))
  expect letters(checked_fit(points, only_radius(radius, is_smooth))) == "A"
}
