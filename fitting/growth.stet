// Finds how far a run can go.

import ../geometry/run { Run }

// Even the shortest run looks this many points ahead.
const min_stride = 8

// Extends a run toward the point at `limit`. `run_to` returns a run that ends at a given point, if
// one fits.
//
// Trying each end in turn would be quadratic, and would stop at the first noisy point, since a run
// that can't end there may still pass it. So this takes strides that double while they succeed and
// halve while they don't. It stops once every stride fails, from the run's own length down to 1.
pub fn grow(seed: Run, limit: Size, run_to: fn(Size) -> Run?) -> Run {
  var run = seed
  while run.last() < limit {
    reached = run.last()
    var stride = min(max(run.last() - run.first(), min_stride), limit - run.last())
    while stride > 0 {
      if run_to(run.last() + stride) is some(longer) {
        run = longer
        stride = min(stride * 2, limit - run.last())
      } else {
        stride /= 2
      }
    }

    if run.last() == reached { break }
  }

  run
}
