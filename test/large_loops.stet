// Fits loops that would take hours if choosing a start, or closing the path, were quadratic.

import arcs { Options, Point, point }
import math { pi, tau }
import random

const edges = 200_000

data TooManyPieces { count: Size }

fn check(name: Str, most_pieces: Size, curve: fn(F64) -> Point, max_sweep: F64 = tau) {
  points = List.filled_by(edges, at => curve(F64(at) / F64(edges)))
  for is_smooth in [false, true] {
    start = Clock.monotonic()
    count = arcs.fit(points, Options {
      tolerance: 0.01,
      min_radius: 0.5,
      max_radius: 1e4,
      max_sweep,
      is_smooth,
      is_closed: true,
    }).size

    Console.print("{name}, smooth {is_smooth}: {count} pieces in {Clock.monotonic() - start}")
    if count > most_pieces { fail TooManyPieces { count } }
  }
}

fn polar(radius: F64, angle: F64) -> Point { point(angle.cos(), angle.sin()) * radius }

// It starts partway along a side.
fn square(t: F64) -> Point {
  side = 4.0 * (t + 0.1).floor_mod(1.0)
  point(min(side, 3.0 - side).clamp(0.0, 1.0), min(side - 1.0, 4.0 - side).clamp(0.0, 1.0)) * 100.0
}

// A square plate whose corners have the smallest radius, rounded to three places.
fn plate(t: F64) -> Point {
  (quarter, along) = ((4.0 * t).floor(), 2.0 * (4.0 * t).floor_mod(1.0))
  corner = point(50.0, 50.0) + polar(0.5, min(along, 1.0) * pi / 2.0)
  exact = (corner - point(100.0 * max(along - 1.0, 0.0), 0.0)).rotate(
    polar(1.0, 0.3 + quarter * pi / 2.0)
  )
  point(exact.x.round_to(3), exact.y.round_to(3))
}

fn main() {
  var rng = random.new(1)
  check("dot", 1, _ => point(1.0, 2.0))
  check("line", 2, t => point(1000.0 * t, 0.0))
  check("half circle", 2, t => polar(100.0, pi * t))
  check("hole", 2, t => polar(100.0 + 0.002 * rng.float(), tau * t))
  check("nearly round", 8, t => polar(100.0 + 0.012 * (3.0 * tau * t).sin(), tau * t))
  check("wavy", 70, t => polar(30.0 + 2.0 * (7.0 * tau * t).sin(), tau * t))
  check("square", 4, square)
  check("plate", 8, plate)
  check("scribble", edges, _ => point(rng.float(), rng.float()) * 100.0)
  check("hole in halves", 2, t => polar(100.0 + 0.002 * rng.float(), tau * t), pi)
  check("hole in quarters", 6, t => polar(100.0 + 0.002 * rng.float(), tau * t), pi / 2.0)
  check("limited wavy", 90, t => polar(30.0 + 2.0 * (7.0 * tau * t).sin(), tau * t), pi / 8.0)
}
