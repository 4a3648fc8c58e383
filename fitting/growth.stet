// Finds how far a run can go.

import ../geometry/run { Run }

// Even the shortest run looks this many points ahead.
const min_stride = 8

// Extends a run that starts at `first` toward the point at `limit`. `run_to` returns a run that
// ends at a given point, if one fits.
//
// Trying each end in turn would be quadratic, and would stop at the first noisy point, since a run
// that can't end there may still pass it. So this takes strides that double while they succeed and
// halve while they don't. It stops once every stride fails, from the run's own length down to 1.
pub inline fn grow(seed: Run, first: Size, limit: Size, run_to: pure fn(Size) -> Run?) -> Run {
  require first < seed.last()
  claim identical(result, seed)
    or any last in seed.last() + 1..limit + 1 { identical(run_to(last), some(result)) }

  var run = seed, reached = seed.last(), is_stuck = false
  while reached < limit and not is_stuck {
    decreases (limit - reached, if is_stuck { 0 } else { 1 })
    invariant seed.last() <= reached
    invariant identical(run, seed)
      or (seed.last() < reached <= limit and identical(run_to(reached), some(run)))

    spec before = reached
    is_stuck = true
    var stride = min(max(reached - first, min_stride), limit - reached)
    while stride > 0 {
      decreases (limit - reached, stride)
      invariant before <= reached and (is_stuck or before < reached)
      invariant seed.last() <= reached and reached + stride <= limit
      invariant identical(run, seed)
        or (seed.last() < reached and identical(run_to(reached), some(run)))

      if run_to(reached + stride) is some(longer) {
        run = longer
        reached += stride
        is_stuck = false
        stride = min(stride * 2, limit - reached)
      } else {
        stride /= 2
      }
    }
  }

  run
}

// Takes one step of a walk along the polyline, which has to be forward.
//
// Only the searches' claims say that a run gets anywhere, and `stet add` doesn't use those. The
// `require` is what shows it that each walk ends, so that it doesn't warn the package's users.
pub fn step_forward(from: Size, to: Size) -> Size {
  require from < to

  to
}
