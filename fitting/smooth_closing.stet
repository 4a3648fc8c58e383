// Closes a loop in smooth mode, where the last run also has to flow into the first.

part of closing

// Returns none if it finds no way to close the loop without a kink of its own.
fn close_smooth(laps: TwoLaps, lap: [Run]) -> List<Run>? {
  require lap.size >= 2
  proved require is_chain(laps.job, lap, 0, laps.count)

  if close_early(laps, lap) is some(closed) { return closed }

  var runs = copy lap[..lap.size - 1], reached = lap[lap.size - 1].first()
  var second_best: List<Run>? = none
  for added in 0..max_overlap {
    if reached >= laps.last() { break }
    reached = smooth.advance(laps.job, edit runs, reached, laps.limit_from(reached))
    for at in starts_around(laps, runs, runs[runs.size - 1]) {
      if at == 0 { continue }
      closed = rejoined(laps, runs, at, may_divide: added > 0) else continue
      if not divides_a_side(closed[closed.size - 1], closed[0]) { return closed }
      second_best = closed
    }
  }

  second_best
    else rejoined(laps, lap, 1, may_divide: true)
    else rejoined(laps, lap, 0, may_divide: true)
}

// Tries to do without a second lap, which is much of the work on a loop of only a few runs.
fn close_early(laps: TwoLaps, lap: [Run]) -> List<Run>? {
  require lap.size >= 2
  proved require is_chain(laps.job, lap, 0, laps.count)

  // A kink this near the lap's ends may only be there because they are.
  if not (lap[0].flows_into(lap[1]) and lap[lap.size - 2].flows_into(lap[lap.size - 1])) {
    return none
  }

  if not divides_a_side(lap[0], lap[1])
      and rejoined(laps, lap, 1, may_divide: false) is some(closed) {
    return closed
  }

  // A loop with no sides has its bends divided anyway.
  has_sides = lap.any(run => run.pieces().any(piece => piece.shape is :line))
  if has_sides and begins_partway(laps, lap) { return none }
  rejoined(laps, lap, 0, may_divide: true)
}

// Whether the lap begins partway along a side or a bend. Then a line or an arc can cover the nearer
// halves of the pieces that meet there.
fn begins_partway(laps: TwoLaps, lap: [Run]) -> Bool {
  require not lap.is_empty()

  TwoLaps { job, count } = laps
  from = tangents.neighbor(job.points, count, -1, lap[lap.size - 1].final_piece().length() / 2.0)
  to = tangents.neighbor(job.points, count, 1, lap[0].head.length() / 2.0)
  unlimited = Job { ..job, min_radius: 0.0, max_radius: F64.infinity(), max_sweep: F64.infinity() }
  from < to and (plain.line(job, from, to) else plain.arc(unlimited, from, to)) is not none
}

fn divides_a_side(before: Run, after: Run) -> Bool {
  before.final_piece().shape is :line and after.head.shape is :line and before.flows_into(after)
}

// The runs from `at` on, with the last one changed to lead into the first.
fn rejoined(laps: TwoLaps, runs: [Run], at: Size, may_divide: Bool) -> List<Run>? {
  proved require not runs.is_empty() and is_chain(laps.job, runs, 0, runs[runs.size - 1].last())

  if at + 1 >= runs.size { return none }
  goal = runs[at].first() + laps.count
  if not (runs[runs.size - 1].first() < goal <= laps.last()) { return none }

  // A kink after the very first run may only be there because of where the search began.
  is_kink = at > 1 and not runs[at - 1].flows_into(runs[at])
  smooth.ending_at(laps.job, runs[at..], goal, if is_kink { none } else { runs[at] }, may_divide)
}

// Closing a loop may spoil a corner. Then the loop begins on a corner instead, and leaves it sharp.
fn with_no_spoiled_corner(laps: TwoLaps, take lap: List<Run>, take closed: List<Run>) -> List<Run> {
  if not has_suspect_join(laps.job, closed) { return closed }
  found = corners.find(laps.job, 0, laps.last())
  corner = first_spoiled(laps, found, closed) else return closed
  if found.has(laps.count) and first_spoiled(laps, found, lap) is none { return lap }

  start = laps.on_first_lap(corner.at)
  smooth.fit_between_corners(laps.job, start, start + laps.count)
}

fn has_suspect_join(job: Job, runs: [Run]) -> Bool {
  for at, run in runs {
    if is_suspect(job, run_before(runs, at), run) { return true }
  }

  false
}

// A corner that's near the list's start has both its sides only on the second lap.
fn first_spoiled(laps: TwoLaps, found: Corners, runs: [Run]) -> Corner? {
  for at, run in runs {
    join = laps.on_first_lap(run.first())
    for vertex in [join, join + laps.count] {
      if found.spoiled(vertex, run_before(runs, at), run) is some(corner) { return corner }
    }
  }

  none
}
