// Options for the tests. They have no limits and no marks until a test adds some.

import arcs { Options }

pub fn plain(tolerance: F64 = 0.01) -> Options {
  Options { tolerance, min_radius: 0.0, max_radius: F64.infinity() }
}

pub fn smooth(tolerance: F64 = 0.01) -> Options { Options { ..plain(tolerance), is_smooth: true } }

pub fn plain_loop(tolerance: F64 = 0.01) -> Options {
  Options { ..plain(tolerance), is_closed: true }
}

pub fn smooth_loop(tolerance: F64 = 0.01) -> Options {
  Options { ..smooth(tolerance), is_closed: true }
}

// Each call makes the test run twice: once outside smooth mode, and once in it.
pub fn in_each_mode(options: Options) -> Options {
  Options { ..options, is_smooth: each(false, true) }
}

pub fn loop_in_each_mode(tolerance: F64 = 0.01, corners: List<Int> = []) -> Options {
  in_each_mode(Options { ..plain_loop(tolerance), corners })
}

pub fn sweep_limited(degrees: F64, options: Options = plain()) -> Options {
  Options { ..options, max_sweep: degrees.to_radians() }
}

// These are multiples of a drawing's own radius, so that one choice can serve many drawings.
pub data RadiusLimits { least: F64 = 0.0, most: F64 = F64.infinity() }

// The drawing's radius is the smallest that's allowed, or the largest, or the only one.
pub const at_min = RadiusLimits { least: 1.0 }
pub const at_max = RadiusLimits { most: 1.0 }
pub const at_both = RadiusLimits { least: 1.0, most: 1.0 }

pub fn radius_limited(radius: F64, limits: RadiusLimits, options: Options = plain()) -> Options {
  Options { ..options, min_radius: limits.least * radius, max_radius: limits.most * radius }
}
