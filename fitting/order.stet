// Checks that a run follows the polyline's stroke, and doesn't just pass near its points.
//
// Nearness alone would let one line replace a stroke that goes out, back and out again. It would
// also let a curve loop or wiggle between two samples, where the polyline never went.

import ../geometry/piece { Piece, Point, midpoint }
import ../geometry/run { Run }
import ./promises { is_caught_up, never_doubles_back, never_strays, setback_limit, stays_close }
import ./rules { Job }

// The vertices and midpoints in the run's range are already known to be near it.
pub fn follows(job: Job, run: Run) -> Bool {
  require run.first() < run.last() < job.points.size
  claim result == (never_doubles_back(job, run) and never_strays(job, run))

  route = Route.of(run, job.tolerance)
  var before = route.visit(job.points[run.first()])
  var least_position = route.least_after(before)
  for at in 2 * run.first() + 1..2 * run.last() + 1 {
    invariant identical(before.sample, promises.sample(job, at - 1))
    invariant identical(before.position, run.position_of(before.sample))
    invariant any earlier in 2 * run.first()..at {
      identical(least_position, setback_limit(job, run, earlier))
    }

    invariant least_position.is_nan()
      or every earlier in 2 * run.first()..at { setback_limit(job, run, earlier) <= least_position }
    invariant every done in 2 * run.first() + 1..at { is_caught_up(job, run, done) }
    invariant every done in 2 * run.first() + 1..at { stays_close(job, run, done) }

    vertex = job.points[at / 2]
    here = route.visit(if at % 2 == 0 { vertex } else { midpoint(vertex, job.points[at / 2 + 1]) })
    prove identical(here.sample, promises.sample(job, at))
    prove (here.position >= least_position) == is_caught_up(job, run, at)
    prove route.stays_close(before, here) == stays_close(job, run, at)
    if not (here.position >= least_position and route.stays_close(before, here)) { return false }
    least_position = max(least_position, route.least_after(here))
    before = here
  }

  true
}

// A run, with what every step along it needs. A position is a distance along the run.
type Route {
  run: Run,
  tolerance: F64,
  joint_position: F64,
  longest_head_step: F64?,
  longest_tail_step: F64?,
}

type Visit { sample: Point, position: F64 }

fn Route.of(run: Run, tolerance: F64) -> Route {
  Route {
    run,
    tolerance,
    joint_position: run.head.length(),
    longest_head_step: longest_step(run.head, tolerance),
    longest_tail_step: longest_step(run.final_piece(), tolerance),
  }
}

fn Route.visit(self, sample: Point) -> Visit {
  Visit { sample, position: @run.position_of(sample) }
}

// Two samples can each be a tolerance away from the same place, so that much isn't a reversal.
fn Route.least_after(self, visit: Visit) -> F64 { visit.position - 2.0 * @tolerance }

// Whether the run keeps to the polyline on its way from one sample to the next.
fn Route.stays_close(self, from: Visit, to: Visit) -> Bool {
  if not is_short(min(to.position, @joint_position) - from.position, @longest_head_step) {
    return false
  }

  if @run.tail is none { return true }
  if not is_short(to.position - max(from.position, @joint_position), @longest_tail_step) {
    return false
  }

  if not (from.position < @joint_position < to.position) { return true }
  half_edge = Piece { ..@run.head, start: from.sample, end: to.sample, shape: :line }
  half_edge.distance_to(@run.head.end) <= @tolerance
}

fn is_short(step: F64, longest: F64?) -> Bool { step <= (longest else return true) }

// A part of an arc with the length s bows out by at most s² / 8r. Keeping that within the tolerance
// keeps the whole path within two tolerances of the polyline. A line's steps have no limit.
fn longest_step(piece: Piece, tolerance: F64) -> F64? {
  :arc(arc) = piece.shape else return none
  arc.radius.sqrt() * (8.0 * tolerance).sqrt()
}
