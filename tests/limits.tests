// A drawing's own radius is often close to what the machine allows.

import arcs { Options }
import ./oracle { checked_fit, kinks }
import ./shapes { plate }

// How many of 200 plates get a kink, with radius limits that are these multiples of their radius.
// The seeds are fixed, since the search can't promise to find the smooth path that each plate has.
fn kinked_plates(least: F64, most: F64) -> Size {
  List.filled_by(200, seed => plate(seed)).count(each => {
    options = Options {
      tolerance: 0.02,
      min_radius: least * each.radius,
      max_radius: most * each.radius,
      is_smooth: true,
    }

    kinks(checked_fit(each.points, options)) != []
  })
}

test "limits that leave a little room cause no kink, however the sides are chopped" {
  (least, most) = each((0.9, F64.infinity()), (0.99, F64.infinity()), (0.99, 1.01))
  expect kinked_plates(least, most) == 0
}
