import vectors { vec2 }
import ../geometry/piece { Point }

// Each end that's tried costs a search of the next run, so this is what keeps dense input fast.
test "finer chopping adds no ends to try" {
  edges = each(128, 1024, 65_536)
  points = List.filled_by(edges + 1, at => vec2(F64(at) / F64(edges), 0.0))
  job = Job { points, tolerance: 0.01, min_radius: 0.5, max_radius: 1e4 }
  ends = Front { job, previous: none, first: 0, limit: edges }.ends_to_try(job.straight(0, edges))
  expect ends.map(end => 64 * (edges - end) / edges) == [0, 1, 2, 4, 8, 16, 32]
}

// A chain of lines that turns by each of these angles in turn.
fn turning(angles: [F64]) -> List<Run> {
  var points = [vec2(-1.0, 0.0), vec2(0.0, 0.0)] + List<Point>(), heading = 0.0
  for angle in angles {
    heading += angle
    points.push(points[points.size - 1] + vec2(heading.cos(), heading.sin()))
  }

  job = Job { points, tolerance: 0.01, min_radius: 0.5, max_radius: 1e4 }
  List.filled_by(points.size - 1, at => job.straight(at, at + 1))
}

// Trying the others too would make rough input several times as slow.
test "only a kink that's slight, and far from any other slight one, is worth mending" {
  expect needs_mending(turning([0.29])) and needs_mending(turning([1.0, 0.1]))
  expect not needs_mending(turning([each(0.0, 0.31)]))
  expect not needs_mending(turning([0.1][..] + List.filled(20, 0.0) + [0.1]))
  expect needs_mending(turning([0.1][..] + List.filled(30, 0.0) + [0.1]))
}

test "a detour may start at a sharp turn, which stays as it is" {
  bend = List.filled_by(101, at => vec2((F64(at) / 100.0).cos(), (F64(at) / 100.0).sin()) * 10.0)
  points = [vec2(0.0, 0.0)][..] + bend
  job = Job { points, tolerance: 0.01, min_radius: 0.5, max_radius: 1e4 }
  arc = plain.arc(job, 1, 98) else panic("the points are on a circle")
  var runs: List<Run> = [job.straight(0, 1), arc, job.straight(98, 101)]
  mend(job, edit runs, 101)
  expect runs is [lead_in, first, second]
    and lead_in == job.straight(0, 1)
    and first.flows_into(second)
}
