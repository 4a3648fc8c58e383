// What the two large scripts share.

import arcs { Options, Point, point }

pub const edges = 200_000

pub const open = Options { tolerance: 0.01, min_radius: 0.5, max_radius: 1e4 }
pub const closed = Options { ..open, is_closed: true }

pub data TooManyPieces { count: Size }

// Fits a curve in each mode, as its parameter goes from 0 to 1, and prints how long that took.
pub fn check(name: Str, most_pieces: Size, options: Options, curve: fn(F64) -> Point) {
  // A loop's last edge is the one that closes it.
  size = if options.is_closed { edges } else { edges + 1 }
  points = List.filled_by(size, at => curve(F64(at) / F64(edges)))
  for mode in [options, Options { ..options, is_smooth: true }] {
    start = Clock.monotonic()
    count = arcs.fit(points, mode).size
    Console.print("{name}, smooth {mode.is_smooth}: {count} pieces in {Clock.monotonic() - start}")
    if count > most_pieces { fail TooManyPieces { count } }
  }
}

pub fn polar(radius: F64, angle: F64) -> Point { point(angle.cos(), angle.sin()) * radius }

// It starts on a corner.
pub fn unit_square(t: F64) -> Point {
  side = 4.0 * t
  point(min(side, 3.0 - side).clamp(0.0, 1.0), min(side - 1.0, 4.0 - side).clamp(0.0, 1.0))
}
