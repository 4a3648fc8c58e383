// Finds the round bends of a drawing that has nothing else but a straight side between each two.
//
// A `slack` is how far a vertex may be from its line or circle. It's well under the tolerance, so
// that a side or a bend doesn't run far into the next.

import ../geometry/biarc
import ../geometry/piece { Arc, Heading, Piece, Point, distance, midpoint }
import ../geometry/run { Run }
import ./growth { grow, step_forward }
import ./plain
import ./rules { Job }
import ./tangents

// A side is at least this many times as long as a bend's overrun. A shorter line may be only a
// chord of a curve whose radius keeps changing.
const least_side = 2.0

// The vertices from `first` to `last` are near the circle. The bend may reach a little farther.
pub data Bend { first: Size, last: Size, circle: Arc }

// The line that leaves one circle at `start` and joins another at `end`, with no kink.
pub data Side { start: Point, end: Point, heading: Heading }

// Returns none as soon as it comes to anything but a side or a bend.
pub fn find(job: Job, slack: F64) -> List<Bend>? {
  claim if result is some(found) {
    every bend in found { bend.first < bend.last < job.points.size }
  }

  var found = List<Bend>(), reached = 0
  while reached < job.points.size {
    curve = next_curve(job, reached, slack) else break
    if plain.line(job, curve.first(), curve.last()) is not none { return none }
    bend = try trimmed(job, curve.head, slack)
    if found.last() is some(before) {
      side = try Side.between(before.circle, bend.circle)
      longest_overrun = max(overrun(before.circle, slack), overrun(bend.circle, slack))
      if distance(side.start, side.end) <= least_side * longest_overrun { return none }
    }

    found.push(bend)
    reached = step_forward(reached, curve.last())
  }

  found
}

// Passes one line, and returns the arc after it. Returns none if the line reaches the last point.
pub fn next_curve(job: Job, from: Size, slack: F64) -> Run? {
  claim if result is some(run) { from < run.first() < run.last() < job.points.size }

  limit = job.points.size - 1
  if from >= limit { return none }
  first = plain.longest_line(Job { ..job, tolerance: slack }, from, limit).last()
  if first == limit { return none }
  grow(job.straight(first, first + 1), first, limit, last => curve_to(job, first, last, slack))
}

// Only the vertices have to be within the slack, since a coarse bend's edges cut inside its circle.
fn curve_to(job: Job, first: Size, last: Size, slack: F64) -> Run? {
  require first < last < job.points.size
  claim if result is some(run) { run.first() == first and run.last() == last }

  arc = try through_middle(job, first, last)

  // An arc that has gone a little too far only misses near its end.
  for at in reverse first..last {
    middle = midpoint(job.points[at], job.points[at + 1])
    if not (arc.distance_to(job.points[at]) <= slack
        and arc.distance_to(middle) <= job.tolerance + slack) {
      return none
    }
  }

  Run { head: arc }
}

// The arc through two vertices, and one that's about halfway between them.
fn through_middle(job: Job, first: Size, last: Size) -> Piece? {
  require first < job.points.size and last < job.points.size

  if last - first < 2 { return none }
  (start, end) = (job.points[first], job.points[last])
  inner = job.points[first + 1..last - 1]
  middle = first + 1 + inner.partition_point(each => distance(start, each) < distance(each, end))
  heading = try tangents.tangent_of_circle(end, start, job.points[middle])
  biarc.leaving(job.chord(first, last), heading)
}

// The arc may have run on into the next side, which would skew its circle.
fn trimmed(job: Job, curve: Piece, slack: F64) -> Bend? {
  require curve.first < curve.last < job.points.size
  claim if result is some(bend) { bend.first < bend.last < job.points.size }

  :arc(rough) = curve.shape else return none
  last =
    min(tangents.neighbor(job.points, curve.last, -1, 2.0 * overrun(rough, slack)) + 1, curve.last)
  :arc(circle) = (try through_middle(job, curve.first, last)).shape else return none
  Bend { first: curve.first, last, circle }
}

// How far a circle and its tangent stay within the slack of each other.
pub fn overrun(circle: Arc, slack: F64) -> F64 { (2.0 * circle.radius).sqrt() * slack.sqrt() }

pub fn Side.between(from: Arc, to: Arc) -> Side? {
  heading = try biarc.common_tangent(from, to)
  Side { start: from.point_at(heading), end: to.point_at(heading), heading }
}

// A tangent through a point is one to a circle of no radius.
pub fn Side.from_point(from: Point, to: Arc) -> Side? { Side.between(Arc.about(from, 0.0), to) }
pub fn Side.to_point(from: Arc, to: Point) -> Side? { Side.between(from, Arc.about(to, 0.0)) }
