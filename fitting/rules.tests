// The searches seldom propose a bad run, so these tests hand some to the rules directly.

import vectors { vec2 }
import ../geometry/biarc { Family }

fn job_for(points: [Point]) -> Job {
  Job { points, tolerance: 0.1, min_radius: 0.0, max_radius: F64.infinity() }
}

// The counterclockwise arc around `center` from the job's first point to its last.
fn arc_around(job: Job, center: Point) -> Run {
  arc = Arc { center, radius: distance(center, job.points[0]), direction: :counterclockwise }
  Run { head: Piece { ..job.chord(0, job.points.size - 1), shape: :arc(arc) } }
}

const origin = vec2(0.0, 0.0)

// Points on a circle of radius 5 around the origin.
fn on_circle(degrees: [F64]) -> List<Point> {
  degrees.map(angle => vec2(angle.to_radians().cos(), angle.to_radians().sin()) * 5.0)
}

test "an arc has to pass the midpoints as well as the vertices" {
  (fine, coarse) = (on_circle([0.0, 20.0, 40.0, 60.0]), on_circle([0.0, 30.0, 60.0]))
  expect job_for(fine).accepts(arc_around(job_for(fine), origin))
  expect not job_for(coarse).accepts(arc_around(job_for(coarse), origin))
}

test "an arc has to be within the radius limits, and have its ends on its circle" {
  points = on_circle([0.0, 20.0, 40.0, 60.0])
  job = job_for(points)
  expect not Job { ..job, min_radius: 5.01 }.accepts(arc_around(job, origin))
  expect not Job { ..job, max_radius: 4.99 }.accepts(arc_around(job, origin))
  expect not job.accepts(arc_around(job, vec2(0.001, 0.0)))
}

test "an end can't miss its circle by more than the tolerance, even where rounding explains it" {
  (radius, miss) = (1e14, each(0.0625, 0.25))
  points = [vec2(0.0, 0.0), vec2(10.0, -miss)]
  arc = Arc { center: vec2(0.0, radius), radius, direction: :counterclockwise }
  job = job_for(points)
  expect job.allows(Piece { ..job.chord(0, 1), shape: :arc(arc) }) == (miss < job.tolerance)
}

test "an arc is refused where a line would do" {
  points = on_circle([0.0, 10.0, 20.0])
  expect not job_for(points).accepts(arc_around(job_for(points), origin))
}

test "an arc can't loop around to reach a point that's just behind its start" {
  points = on_circle([0.0, -8.0, -4.0])
  job = job_for(points)
  expect job.is_near_all(arc_around(job, origin)) and not job.accepts(arc_around(job, origin))
}

test "an arc can't be so large that rounding hides its distance" {
  points = [vec2(-1.0, 0.0), vec2(0.0, -0.5), vec2(1.0, 0.0)]
  job = job_for(points)
  expect arc_around(job, vec2(0.0, 1e17)).head.distance_to(points[1]) == 0.0
  expect not job.is_near_all(arc_around(job, vec2(0.0, 1e17)))
}

// From (0, 0) along the x axis, and then through a quarter circle to (10, 5).
fn hook() -> List<Point> {
  [origin] + on_circle([-90.0, -75.0, -60.0, -45.0, -30.0, -15.0, 0.0]).map(each => each + 5.0)
}

test "a biarc has to cover its run, with both pieces in the radius limits" {
  points = hook()
  job = job_for(points)
  family = Family.of(job.chord(0, 7), vec2(1.0, 0.0), vec2(0.0, 1.0)) else panic("it has a length")
  fitting = family.biarc_at(family.straight_fractions()[0])
  expect job.accepted(fitting) is not none
  expect Job { ..job, max_radius: 4.0 }.accepted(fitting) is none
  expect job.accepted(family.biarc_at(0.9)) is none
}

test "a biarc can't have a kink" {
  points = [origin, vec2(5.0, 0.0), vec2(5.0, 5.0)]
  job = job_for(points)
  whole = job.chord(0, 2)
  run = Run { head: Piece { ..whole, end: points[1] }, tail: Piece { ..whole, start: points[1] } }
  expect job.is_near_all(run) and not job.accepts(run)
}
