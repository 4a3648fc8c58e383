// Fits polylines that would take hours if any part of the search were quadratic.

import arcs { Options, Point, point }
import math { pi, tau }
import random
import ./common { check, edges, open, polar, unit_square }

// A long, straight side between two gentle bends.
fn trough(t: F64) -> Point {
  point(1000.0 * t, 1000.0 * max((t - 0.5).abs() - 0.4, 0.0).powi(2))
}

// There are 2,000 sides, and rounding off a corner between two would end in a kink.
fn saw(t: F64) -> Point {
  point(20_000.0 * t, 6.5 * ((1000.0 * t).floor_mod(1.0) - 0.5).abs())
}

fn main() {
  var rng = random.new(1)
  quarter_turns = Options { ..open, max_sweep: pi / 2.0 }
  check("line", 1, open, t => point(1000.0 * t, 0.0))
  check("circle", 2, open, t => polar(100.0, tau * t))
  check("limited bend", 4, quarter_turns, t => polar(100.0, 5.0 * t))
  check("limited coil", 22, quarter_turns, t => polar(100.0, 30.0 * t))
  check("wave", 1600, open, t => point(4000.0 * t, 5.0 * (100.0 * tau * t).sin()))
  check("zigzag", 20, open, t => point(1000.0 * t, 50.0 * ((10.0 * t).floor_mod(1.0) - 0.5).abs()))
  check("saw", 2000, Options { ..open, min_radius: 0.0 }, saw)

  // The square's corners aren't marked, and 500 points lie within the tolerance on each side of
  // one.
  check("square", 4, open, unit_square)
  check("trough", 12, open, trough)
  check("jitter", edges, open, _ => point(rng.float(), rng.float()) * 0.04)
  check("scribble", edges, open, _ => point(rng.float(), rng.float()) * 100.0)
}
