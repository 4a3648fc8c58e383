// Checks that runs go as far as they can, by searching for a line or an arc that goes farther.

import arcs { Options, Piece, Point }
import math { pi }
import ./oracle { SideRule, checked_fit, has_arc_for_side, is_covered }
import ./shapes { circle, shaken, wandering }

const options = Options { tolerance: 0.05, min_radius: 1.0, max_radius: 200.0 }

// The search is held to a slightly tighter tolerance, so that a tie doesn't count.
const tighter = 0.99 * options.tolerance

// The package is somewhat stricter about sides than it has to be, so it may refuse these arcs.
const near_sides = SideRule { wobble: 1.0 / 45.0, span: 65.0, share: 0.55 }

fn chord(points: [Point]) -> Piece {
  Piece { start: points[0], end: points[points.size - 1], shape: :line, first: 0, last: 1 }
}

// Tries 2,000 arcs between the ends, from nearly a full turn one way to nearly one the other way.
fn some_arc_covers(points: [Point]) -> Bool {
  line = chord(points)
  half = (line.end - line.start) / 2.0
  for step in 0..2000 {
    angle = pi * (F64(step) - 999.5) / 1000.0
    arc = arcs.Arc {
      center: line.start + half + half.perpendicular() / angle.tan(),
      radius: half.length() / angle.sin().abs(),
      direction: if angle > 0.0 { :counterclockwise } else { :clockwise },
    }

    run = [Piece { ..line, shape: :arc(arc) }]
    if options.min_radius <= arc.radius <= options.max_radius
        and is_covered(points, run, tighter)
        and not has_arc_for_side(points, run, options.tolerance, near_sides) {
      return true
    }
  }

  false
}

// Whether the polyline carries on in much the same direction, and so doesn't double back.
fn carries_on(points: [Point], piece: Piece) -> Bool {
  step = points[piece.last + 1] - points[piece.last]
  piece.end_heading() is some(heading) and heading.dot(step) > 0.0
}

test "no line could take one more point, and nor could an arc" (seed: Int, is_noisy: Bool) {
  points = shaken(wandering(seed, 5), if is_noisy { 0.01 } else { 0.0 }, seed)
  for piece in checked_fit(points, options) {
    if piece.last == points.size - 1 or not carries_on(points, piece) { continue }
    longer = points[piece.first..piece.last + 2]
    if piece.shape is :line {
      expect not is_covered(longer, [chord(longer)], tighter)
    } else if chord(longer).length() > 2.0 * options.tolerance and piece.sweep().abs() < 1.5 * pi {
      expect not some_arc_covers(longer)
    }
  }
}

test "the search for an arc finds one that's there" {
  expect some_arc_covers(circle(5.0, each(0.3, -0.7), 60))
}
