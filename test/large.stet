// Fits polylines that would take hours if any part of the search were quadratic.

import arcs { Options, Point, point }
import math { pi, tau }
import random

const edges = 200_000

data TooManyPieces { count: Size }

fn check(
  name: Str,
  most_pieces: Size,
  curve: fn(F64) -> Point,
  max_sweep: F64 = tau,
  min_radius: F64 = 0.5,
) {
  points = List.filled_by(edges + 1, at => curve(F64(at) / F64(edges)))
  for is_smooth in [false, true] {
    start = Clock.monotonic()
    count = arcs.fit(points, Options {
      tolerance: 0.01,
      min_radius,
      max_radius: 1e4,
      max_sweep,
      is_smooth,
    }).size

    Console.print("{name}, smooth {is_smooth}: {count} pieces in {Clock.monotonic() - start}")
    if count > most_pieces { fail TooManyPieces { count } }
  }
}

// The corners aren't marked, and 500 points lie within the tolerance on each side of one.
fn square(t: F64) -> Point {
  side = 4.0 * t
  point(min(side, 3.0 - side).clamp(0.0, 1.0), min(side - 1.0, 4.0 - side).clamp(0.0, 1.0))
}

// A long, straight side between two gentle bends.
fn trough(t: F64) -> Point {
  point(1000.0 * t, 1000.0 * max((t - 0.5).abs() - 0.4, 0.0).powi(2))
}

// There are 2,000 sides, and rounding off a corner between two would end in a kink.
fn saw(t: F64) -> Point {
  point(20_000.0 * t, 6.5 * ((1000.0 * t).floor_mod(1.0) - 0.5).abs())
}

fn main() {
  var rng = random.new(1)
  check("line", 1, t => point(1000.0 * t, 0.0))
  check("circle", 2, t => point((tau * t).cos(), (tau * t).sin()) * 100.0)
  check("limited bend", 4, t => point((5.0 * t).cos(), (5.0 * t).sin()) * 100.0, pi / 2.0)
  check("limited coil", 22, t => point((30.0 * t).cos(), (30.0 * t).sin()) * 100.0, pi / 2.0)
  check("wave", 1600, t => point(4000.0 * t, 5.0 * (100.0 * tau * t).sin()))
  check("zigzag", 20, t => point(1000.0 * t, 50.0 * ((10.0 * t).floor_mod(1.0) - 0.5).abs()))
  check("saw", 2000, saw, min_radius: 0.0)
  check("square", 4, square)
  check("trough", 12, trough)
  check("jitter", edges, _ => point(rng.float(), rng.float()) * 0.04)
  check("scribble", edges, _ => point(rng.float(), rng.float()) * 100.0)
}
