// In smooth mode, a drawing of straight sides and round bends is cut as it was drawn.

import arcs { Options, Piece, Point, point }
import ./oracle { checked_fit, letters, loop_kinks }
import ./shapes { turned, upright_plate }

const options = Options {
  tolerance: 0.01,
  min_radius: 0.0,
  max_radius: F64.infinity(),
  is_smooth: true,
  is_closed: true,
}

const size = point(60.0, 40.0)

fn expect_as_drawn(pieces: [Piece], radius: F64) {
  expect letters(pieces) is "LALALALA" | "ALALALAL"
  expect loop_kinks(pieces) == []
  expect pieces.all(piece => if piece.shape is :arc(arc) {
    arc.radius.is_near(radius, 1e-6)
  } else {
    true
  })
}

test "an exact plate is four lines and four arcs" {
  side_edges = each(1, 40)
  points = turned(upright_plate(size, 2.0, 45, _ => side_edges), each(0.0, 30.0))
  expect_as_drawn(checked_fit(points, options), 2.0)
}
