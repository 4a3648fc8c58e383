// Prints G-code for half of an ellipse, closed by a straight side, first plain and then smooth.

import arcs { Options, Piece, Point }
import math { pi }

const curve_edges = 500

fn outline() -> List<Point> {
  var points = List.filled_by(curve_edges + 1, at => {
    angle = pi * F64(at) / F64(curve_edges)
    arcs.point(30.0 * angle.cos(), 20.0 * angle.sin())
  })

  points.push(points[0])
  points
}

fn words(x_name: Str, y_name: Str, point: Point) -> Text {
  "{x_name}{point.x.to_fixed(3)} {y_name}{point.y.to_fixed(3)}"
}

fn g_code(piece: Piece) -> Text {
  target = words("X", "Y", piece.end)
  match piece.shape {
    :line => "G1 {target}"
    :arc(arc) => {
      command = if arc.direction is :clockwise { "G2" } else { "G3" }
      "{command} {target} {words("I", "J", arc.center - piece.start)}"
    }
  }
}

fn main() {
  points = outline()
  for is_smooth in [false, true] {
    pieces = arcs.fit(points, Options {
      tolerance: 0.05,
      min_radius: 1.0,
      max_radius: 1000.0,
      corners: [curve_edges],
      is_smooth,
    })

    mode = if is_smooth { "smooth" } else { "plain" }
    Console.print("; {mode}: {points.size - 1} moves became {pieces.size}")
    Console.print("G0 {words("X", "Y", points[0])}")
    for piece in pieces {
      Console.print("{g_code(piece)} ; points {piece.first} to {piece.last}")
    }
  }
}
