// Keeps arcs off the sides that were drawn straight. README.md gives the rule.
//
// Trying every stretch of an arc's range would be slow. But a side that an arc stands for is beside
// all of that arc's middle, so it's enough to find a bend there.

import ../geometry/piece { Piece }
import ../geometry/run { Run }
import ./growth { step_forward }
import ./plain
import ./promises { follows_a_bend, is_bent, keeps_sides }
import ./rules { Job }

// Whether either of the run's pieces is an arc that might stand for a side.
pub fn has_arc_on_side(job: Job, run: Run) -> Bool {
  require run.first() < run.last() < job.points.size
  claim result or keeps_sides(job, run)

  is_arc_on_side(job, run, run.head, 0.0)
    or (run.tail is some(tail) and is_arc_on_side(job, run, tail, run.head.length()))
}

// The piece begins `start` along the run.
fn is_arc_on_side(job: Job, run: Run, piece: Piece, start: F64) -> Bool {
  require run.first() < run.last() < job.points.size
  claim result or follows_a_bend(job, run, piece, start)

  if piece.shape is :line { return false }
  length = piece.length()
  reach = longest_beside_side(length, job.tolerance)
  if length <= reach { return false }

  // Repeats of the last point are left out, so that taking them in can't change the answer.
  inner = job.points[run.first() + 1..job.before_repeats(run.first(), run.last())]

  // These are the vertices just outside the middle. A position that's NaN counts as outside.
  (from, to) = (start + length - reach, start + reach)
  first = run.first() + inner.partition_point(vertex => not (run.position_of(vertex) >= from))
  last = run.first() + 1 + inner.partition_point(vertex => run.position_of(vertex) <= to)
  is_straight(job, first, last)
}

// How far an arc of this length may run alongside a side. It's three tolerances less than the rule
// allows, since a step back in the polyline can mislead a binary search by up to two.
fn longest_beside_side(length: F64, tolerance: F64) -> F64 {
  max(100.0 * tolerance, 0.8 * length) - 3.0 * tolerance
}

// A side's vertices are within a hundredth of the tolerance of its own line, so they can be twice
// that from the line between two others. This allows a little more, for rounding.
fn straightness(job: Job) -> F64 { job.tolerance / 45.0 }

fn is_straight(job: Job, first: Size, last: Size) -> Bool {
  require first < job.points.size and last < job.points.size
  claim result or is_bent(job, first, last)

  chord = job.chord(first, last)
  for at in first + 1..last {
    if chord.distance_to(job.points[at]) > straightness(job) { return false }
  }

  true
}

// Divides a range into stretches that are straight to within `wobble`, each going as far as it can.
// Returns the vertices at their ends, from `first` to `last`.
pub fn divide(job: Job, first: Size, last: Size, wobble: F64) -> List<Size> {
  require first < last < job.points.size
  claim every at in 1..result.size { first <= result[at - 1] < result[at] <= last }

  exacting = Job { ..job, tolerance: wobble }
  var stops: List<Size> = [first], reached = first
  while reached < last {
    invariant stops.last() == reached

    reached = step_forward(reached, plain.longest_line(exacting, reached, last).last())
    stops.push(reached)
  }

  stops
}

// The longest of a range's straight stretches.
pub fn longest(job: Job, first: Size, last: Size) -> Run {
  require first < last < job.points.size
  claim first <= result.first() < result.last() <= last

  stops = divide(job, first, last, straightness(job))
  var best = job.straight(first, first + 1)
  for at in 1..stops.size {
    side = job.straight(stops[at - 1], stops[at])
    if side.length() > best.length() { best = side }
  }

  best
}
