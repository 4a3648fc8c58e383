import vectors { vec2 }

// Each end that's tried costs a search of the next run, so this is what keeps dense input fast.
test "finer chopping adds no ends to try" {
  edges = each(128, 1024, 65_536)
  points = List.filled_by(edges + 1, at => vec2(F64(at) / F64(edges), 0.0))
  job = Job { points, tolerance: 0.01, min_radius: 0.5, max_radius: 1e4 }
  ends = Front { job, previous: none, first: 0, limit: edges }.ends_to_try(job.straight(0, edges))
  expect ends.map(end => 64 * (edges - end) / edges) == [0, 1, 2, 4, 8, 16, 32]
}
