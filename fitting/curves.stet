// Finds a biarc that covers a given run, and leaves it in a given direction.

import ../geometry/biarc { Family }
import ../geometry/piece { Heading, Piece, distance }
import ../geometry/run { Run }
import ./promises { is_run }
import ./rules { Job }
import ./tangents

// Where to try a biarc's joint, after the two places that would make one of its pieces a line.
const joint_fractions = [0.5, 0.3, 0.7, 0.12, 0.88]

// Tangents are estimated over these fractions of a run's extent. The first evens out noise, and the
// second follows detail.
const wide_spacing = 1.0 / 8.0
const narrow_spacing = 1.0 / 64.0

// An arc that rises no more than this many tolerances could fit a sharp corner, and not just a bend
// of its own radius.
const least_height = 2.0

// A curve that arrives in whichever direction suits the polyline. `limit` is the next corner.
pub fn starting(job: Job, first: Size, heading: Heading, last: Size, limit: Size) -> Run? {
  require first < last <= limit < job.points.size
  claim if result is some(run) { is_run(job, run, first, last) }

  // Nothing has to follow on from a corner, so one arc may do.
  if last == limit and accepted(job, one_arc(job, first, heading, last)) is some(run) { return run }

  size = extent(job, first, last)
  around = job.points[first..min(last + (last - first), limit) + 1]
  end_headings = [
    tangents.through(around, last - first, size * wide_spacing),
    tangents.through(around, last - first, size * narrow_spacing),
    // Just before a sharp turn, what lies ahead is misleading.
    tangents.at_end(job.points[first..last + 1], size * wide_spacing),
  ]

  for at, estimate in end_headings {
    end_heading = estimate else continue
    if end_headings[..at].has(estimate) { continue }
    if between(job, first, heading, last, end_heading) is some(run) { return run }
  }

  at_limit(job, first, heading, last)
}

// A bend of just the smallest or the largest radius, and a line before or after it. No estimate of
// a heading is good enough to find that on rounded points.
fn at_limit(job: Job, first: Size, heading: Heading, last: Size) -> Run? {
  require first < last < job.points.size
  claim if result is some(run) { is_run(job, run, first, last) }

  chord = job.chord(first, last)
  for limit in [job.min_radius, job.max_radius] {
    if not (0.0 < limit < F64.infinity()) { continue }
    radius = limit.copysign(heading.cross(chord.end - chord.start))
    arc_first = biarc.arc_then_line(chord, heading, radius)
    for proposed in [arc_first, biarc.line_then_arc(chord, heading, radius)] {
      run = proposed else continue
      height = max(run.head.height(), run.final_piece().height())
      if height > least_height * job.tolerance and job.accepted(run) is not none { return run }
    }
  }

  none
}

// The direction in which to start a run that nothing leads into.
pub fn free_heading(job: Job, first: Size, last: Size) -> Heading? {
  require first < last < job.points.size

  tangents.at_start(job.points[first..last + 1], extent(job, first, last) * wide_spacing)
}

// A curve that both leaves and arrives in given directions.
pub fn between(job: Job, first: Size, start: Heading, last: Size, end: Heading) -> Run? {
  require first < last < job.points.size
  claim if result is some(run) { is_run(job, run, first, last) }

  family = try Family.of(job.chord(first, last), start, end)
  for fraction in family.straight_fractions()[..] + joint_fractions {
    if accepted(job, family.biarc_at(fraction)) is some(run) { return run }
  }

  none
}

// Returns the run if it meets every rule, once its radii have been rounded to the limits.
fn accepted(job: Job, proposed: Run?) -> Run? {
  require if proposed is some(run) { run.first() < run.last() < job.points.size }

  run = try proposed
  job.accepted(Run {
    head: biarc.rounded_to_limits(run.head, job.min_radius, job.max_radius),
    tail: run.tail.map(tail => biarc.rounded_to_limits(tail, job.min_radius, job.max_radius)),
  })
}

fn one_arc(job: Job, first: Size, heading: Heading, last: Size) -> Run? {
  require first < last < job.points.size

  Run { head: try biarc.leaving(job.chord(first, last), heading) }
}

// Roughly how long a run is, without walking it.
fn extent(job: Job, first: Size, last: Size) -> F64 {
  require first < last < job.points.size

  middle = job.points[(first + last) / 2]
  distance(job.points[first], middle) + distance(middle, job.points[last])
}
