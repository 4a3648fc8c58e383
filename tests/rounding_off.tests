// In smooth mode, an unmarked corner between two straight sides is either rounded off with no kink,
// or left as a plain corner between two lines.

import arcs { Options, Point, point }
import ./oracle { checked_fit, kinks, letters }
import ./shapes { circle, divided, polar }

const options = Options {
  tolerance: 0.01,
  min_radius: 0.0,
  max_radius: F64.infinity(),
  is_smooth: true,
}

// Each kink joins two lines at a corner of its own. A line may run on a little way round one.
fn expect_sound_corners(points: [Point], corners: [Point], asked: Options) {
  pieces = checked_fit(points, asked)
  var kinked = Set<Int>()
  for at in 0..pieces.size - if asked.is_closed { 0 } else { 1 } {
    join = [pieces[at], pieces[(at + 1) % pieces.size]]
    [kink] = kinks(join) else continue
    expect letters(join) == "LL"
    nearest = corners.find_min_by(corner => (corner - kink).length()) else panic("it has corners")
    expect (corners[nearest] - kink).length() < 12.0 * asked.tolerance and not kinked.has(nearest)
    kinked.add(nearest)
  }
}

test "a corner isn't rounded too far" {
  (degrees, edges) = each((36.0, 200), (-20.0, 100))
  outline = [point(-20.0, 0.0), point(0.0, 0.0), polar(20.0, degrees.to_radians())]
  points = divided(outline, edges)
  pieces = checked_fit(points, options)
  expect letters(pieces) == "LL" or kinks(pieces) == []
}

test "an octagon's corners aren't rounded too far" {
  outline = circle(20.0, 1.0, 8)
  expect_sound_corners(divided(outline, 150)[..1200], outline, Options {
    ..options,
    is_closed: true,
  })
}
