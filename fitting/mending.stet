// Goes back to remove a kink that looking one run ahead didn't see coming.
//
// Such a kink usually comes before a remnant that's too straight to become an arc. Dividing the
// last few runs more evenly leaves no remnant.

part of smooth

// A sharper turn than this, in radians, is in the drawing itself, so it isn't worth a search.
const slight_turn = 0.3

// A detour replaces up to this many runs, and its own runs end on these fractions of their range.
const max_replaced = 4
const divisions = 12

// Slight kinks that are fewer runs apart than this come from a rough polyline. Few of those can be
// mended, and trying them all would take five times as long as the rest of the search.
const min_spacing = 24

// Whether the last join is a slight kink, and none of those shortly before it is.
fn needs_mending(runs: [Run]) -> Bool {
  [.., before, after] = runs else return false
  if not is_slight_kink(before, after) { return false }
  for at in reverse max(runs.size - min_spacing, 1)..runs.size - 1 {
    if is_slight_kink(runs[at - 1], runs[at]) { return false }
  }

  true
}

fn is_slight_kink(before: Run, after: Run) -> Bool {
  before.end_heading() is some(arriving)
    and after.start_heading() is some(leaving)
    and max_kink < distance(arriving, leaving) < slight_turn
}

// Replaces the last few runs with smooth ones that cover the same range, if it finds any.
fn mend(job: Job, edit runs: List<Run>, limit: Size) {
  goal = runs[runs.size - 1].last()
  for from in reverse max(runs.size - max_replaced, 0)..runs.size - 1 {
    // A smooth join at the detour's start has to stay smooth.
    is_joined = from > 0 and runs[from - 1].flows_into(runs[from])
    previous = if is_joined { runs[from - 1] } else { none }
    front = Front { job, previous, first: runs[from].first(), limit }
    detour = front.detour_to(goal) else continue
    runs.truncate(if is_joined { from - 1 } else { from })
    runs.append(detour)
    return
  }
}

// Tries to reach `goal` in two runs, and then in three.
fn Front.detour_to(self, goal: Size) -> List<Run>? {
  var stops = List.filled_by(divisions - 1, at => @first + (goal - @first) * (at + 1) / divisions)
  stops.dedup()
  for stop in stops {
    if @runs_through([stop, goal]) is some(runs) { return runs }
  }

  for at, stop in stops {
    for next in stops[at + 1..] {
      if @runs_through([stop, next, goal]) is some(runs) { return runs }
    }
  }

  none
}

// The previous run, which may have been reshaped, and then a run to each of the stops.
fn Front.runs_through(self, stops: [Int]) -> List<Run>? {
  var runs: List<Run> = if @previous is some(previous) { [previous] } else { [] }
  var at = @first
  for stop in stops {
    if stop <= at { return none }
    front = Front { ..self, previous: runs.last(), first: at }
    step = front.line_to(stop) else Step { run: try front.curve_to(stop) }
    add_step(edit runs, step)
    at = stop
  }

  runs
}
