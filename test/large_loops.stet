// Fits loops that would take hours if choosing a start, or closing the path, were quadratic.

import arcs { Options, Point, point }
import math { pi, tau }
import random
import ./common { check, closed, edges, polar, unit_square }

// It starts partway along a side.
fn square(t: F64) -> Point { unit_square((t + 0.1).floor_mod(1.0)) * 100.0 }

fn wavy(t: F64) -> Point { polar(30.0 + 2.0 * (7.0 * tau * t).sin(), tau * t) }

fn noisy_hole(edit rng: random.Rng, t: F64) -> Point { polar(100.0 + 0.002 * rng.float(), tau * t) }

// A square plate whose corners have the smallest radius, rounded to three places.
fn plate(t: F64) -> Point {
  (quarter, along) = ((4.0 * t).floor(), 2.0 * (4.0 * t).floor_mod(1.0))
  corner = point(50.0, 50.0) + polar(0.5, min(along, 1.0) * pi / 2.0)
  exact = (corner - point(100.0 * max(along - 1.0, 0.0), 0.0)).rotate(
    polar(1.0, 0.3 + quarter * pi / 2.0)
  )
  point(exact.x.round_to(3), exact.y.round_to(3))
}

fn main() {
  var rng = random.new(1)
  check("dot", 1, closed, _ => point(1.0, 2.0))
  check("line", 2, closed, t => point(1000.0 * t, 0.0))
  check("half circle", 2, closed, t => polar(100.0, pi * t))
  check("hole", 2, closed, t => noisy_hole(edit rng, t))
  check("nearly round", 8, closed, t => polar(100.0 + 0.012 * (3.0 * tau * t).sin(), tau * t))
  check("wavy", 70, closed, wavy)
  check("square", 4, closed, square)
  check("plate", 8, closed, plate)
  check("scribble", edges, closed, _ => point(rng.float(), rng.float()) * 100.0)
  check("hole in halves", 2, Options { ..closed, max_sweep: pi }, t => noisy_hole(edit rng, t))
  check(
    "hole in quarters",
    6,
    Options { ..closed, max_sweep: pi / 2.0 },
    t => noisy_hole(edit rng, t),
  )
  check("limited wavy", 90, Options { ..closed, max_sweep: pi / 8.0 }, wavy)
}
