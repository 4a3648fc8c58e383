// The searches seldom propose a curve that strays, so these tests hand some to `follows` directly.

import vectors { vec2 }
import ../geometry/piece { Arc }

// On a circle of radius 5, this lets one step between samples be 2 long, which is 0.4 radians.
const tolerance = 0.1

fn on_circle(angle: F64) -> Point { vec2(angle.cos(), angle.sin()) * 5.0 }

fn line(start: Point, end: Point) -> Piece { Piece { start, end, shape: :line, first: 0, last: 1 } }

fn arc(from: F64, to: F64) -> Piece {
  shape = Arc { center: vec2(0.0, 0.0), radius: 5.0, direction: :counterclockwise }
  Piece { ..line(on_circle(from), on_circle(to)), shape: :arc(shape) }
}

// A line of length 1 along the circle's tangent, which arrives at an angle or leaves from it.
fn arriving(angle: F64) -> Piece {
  line(on_circle(angle) - on_circle(angle).perpendicular() / 5.0, on_circle(angle))
}

fn leaving(angle: F64) -> Piece {
  line(on_circle(angle), on_circle(angle) + on_circle(angle).perpendicular() / 5.0)
}

fn follows_points(run: Run, points: [Point]) -> Bool {
  last = points.size - 1
  head = Piece { ..run.head, last }
  job = Job { points, tolerance, min_radius: 0.0, max_radius: F64.infinity() }
  follows(job, Run { head, tail: run.tail.map(tail => Piece { ..tail, last }) })
}

test "an arc can't bow out between two samples, whether it's alone, a head or a tail" {
  step = each(0.399, 0.401)
  curve = arc(0.0, 2.0 * step)
  run = each(
    Run { head: curve },
    Run { head: curve, tail: leaving(2.0 * step) },
    Run { head: arriving(0.0), tail: curve },
  )

  points = [run.head.start, curve.start, curve.end, run.final_piece().end]
  expect follows_points(run, points) == (step < 0.4)
}

test "each piece of a biarc is held to its own radius" {
  (head, tail) = (arriving(0.0), leaving(0.2))
  far_start = head.start - vec2(0.0, 100.0)
  far_end = tail.end + (tail.end - tail.start) * 100.0
  curve = arc(0.0, 0.2)
  long_head = Run { head: line(far_start, curve.start), tail: curve }
  long_tail = Run { head: curve, tail: line(curve.end, far_end) }
  expect follows_points(long_head, [far_start, curve.start, curve.end])
  expect follows_points(long_tail, [curve.start, curve.end, far_end])
}

test "a joint that's between two samples has to be near the polyline" {
  height = each(0.099, 0.101)
  points = [vec2(0.0, 0.0), vec2(8.0, 0.0)]
  joint = vec2(each(2.0, 6.0), height)
  run = Run { head: line(points[0], joint), tail: line(joint, points[1]) }
  expect follows_points(run, points) == (height < tolerance)
}
