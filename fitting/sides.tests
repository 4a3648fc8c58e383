// The searches seldom propose an arc that's on the rule's very edge, so these tests make some.

import vectors { vec2 }
import ../geometry/piece { Arc, Point, distance }

// The tolerance is 1 here.
fn job_for(points: [Point]) -> Job {
  Job { points, tolerance: 1.0, min_radius: 0.0, max_radius: F64.infinity() }
}

// Whether a very flat arc is refused for these points, which go from the origin along the x axis.
fn refuses_flat_arc(points: [Point]) -> Bool {
  chord = job_for(points).chord(0, points.size - 1)
  center = vec2(chord.end.x / 2.0, 1e6)
  arc = Arc { center, radius: distance(center, chord.start), direction: :counterclockwise }
  has_arc_on_side(job_for(points), Run { head: Piece { ..chord, shape: :arc(arc) } })
}

test "a side that only just counts is found, wherever it is along the arc" {
  (length, span) = each((100.2, 100.1), (125.0, 100.1), (1000.0, 800.1))
  (start, edges) = ((length - span) * F64(each(0..=4)) / 4.0, each(1, 2, 7, 200))
  side = List.filled_by(edges + 1, at => {
    wobble = if at == 0 or at == edges { 0.0 } else if at % 2 == 0 { 0.01 } else { -0.01 }
    vec2(start + span * F64(at) / F64(edges), wobble - 0.5)
  })

  expect refuses_flat_arc([vec2(0.0, 0.0)][..] + side + [vec2(length, 0.0)])
}

test "a side is found even if it starts with a step back" {
  lead_in = List.filled(each(1..40), vec2(201.8, 0.0))
  side = [vec2(199.9, -0.5), vec2(1000.0, -0.5)]
  expect refuses_flat_arc([vec2(0.0, 0.0)][..] + lead_in + side + [vec2(1000.0, 0.0)])
}

test "an arc may run along a side that's short, or that's only half of it" {
  expect not refuses_flat_arc([vec2(0.0, 0.0), vec2(96.0, 0.0)])
  start = each(1.0, 250.0, 499.0)
  side = [vec2(start, -0.5), vec2(start + 500.0, -0.5)]
  expect not refuses_flat_arc([vec2(0.0, 0.0)][..] + side + [vec2(1000.0, 0.0)])
}

test "an arc may run along a stretch that isn't quite straight" {
  expect not refuses_flat_arc([vec2(0.0, 0.0), vec2(500.0, -0.03), vec2(1000.0, 0.0)])
}

test "the longest side is found from end to end, however it's chopped" {
  edges = each(1, 50)
  side = List.filled_by(edges + 1, at => vec2(200.0 * F64(at) / F64(edges), 0.0))
  points = [vec2(-150.0, 5.0)][..] + side + [vec2(210.0, 0.5), vec2(220.0, 2.0)]
  job = job_for(points)
  expect longest(job, 0, points.size - 1) == job.straight(1, 1 + edges)
}

// A run that was accepted has to be accepted again when it takes in the repeats of its last point.
test "repeats of the last point don't change the answer, even after a step back" {
  lead_in = List.filled_by(each(1..8), at => vec2(F64(at), 0.0))
  rest = [vec2(204.0, -0.3), vec2(202.5, -0.5), vec2(900.0, -0.5), vec2(1000.0, 0.0)]
  repeats = List.filled(each(1..8), rest[3])
  expect refuses_flat_arc(lead_in + rest + repeats) == refuses_flat_arc(lead_in + rest)
}
