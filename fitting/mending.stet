// Goes back to remove a kink that looking one run ahead didn't see coming.
//
// Such a kink usually comes before a remnant that's too straight to become an arc. Dividing the
// last few runs more evenly leaves no remnant.

part of smooth

// A sharper turn than this, in radians, is in the drawing itself, so it isn't worth a search.
const slight_turn = 0.3

// A detour replaces up to this many runs, and its own runs end on these fractions of their range.
const max_replaced = 4
const divisions = 16

// Slight kinks that are fewer runs apart than this come from a rough polyline. Few of those can be
// mended, and trying them all would take five times as long as the rest of the search.
const min_spacing = 24

// Whether the last join is a slight kink, and none of those shortly before it is.
fn needs_mending(runs: [Run]) -> Bool {
  claim if result { runs.size >= 2 }

  [.., before, after] = runs else return false
  if not is_slight_kink(before, after) { return false }
  for at in reverse max(runs.size - min_spacing, 1)..runs.size - 1 {
    if is_slight_kink(runs[at - 1], runs[at]) { return false }
  }

  true
}

fn is_slight_kink(before: Run, after: Run) -> Bool {
  before.kink_into(after) is some(kink) and max_kink < kink < slight_turn
}

// Replaces the last few runs with smooth ones that cover the same range, if it finds any.
fn mend(job: Job, edit runs: List<Run>, limit: Size) {
  require not runs.is_empty() and limit < job.points.size
  spec first = (old runs)[0].first()
  spec last = (old runs)[(old runs).size - 1].last()
  proved require is_chain(job, runs, first, last) and last <= limit
  claim is_chain(job, runs, first, last)

  goal = runs[runs.size - 1].last()
  for from in reverse max(runs.size - max_replaced, 0)..runs.size - 1 {
    // A smooth join at the detour's start has to stay smooth.
    is_joined = from > 0 and runs[from - 1].flows_into(runs[from])
    previous = if is_joined { runs[from - 1] } else { none }
    front = Front { job, previous, first: runs[from].first(), limit }
    detour = front.detour_to(goal) else continue
    runs.truncate(if is_joined { from - 1 } else { from })
    runs.append(detour)
    return
  }
}

// Tries to reach `goal` in two runs, and then in three.
fn Front.detour_to(self, goal: Size) -> List<Run>? {
  require @first < goal <= @limit
  proved require @follows_previous()
  claim if result is some(runs) { is_chain(@job, runs, @previous?.first() else @first, goal) }

  stops = @stops_before(goal)
  if @in_two_runs(stops, goal) is some(runs) { return runs }
  for at, stop in stops {
    for next in stops[at + 1..] {
      if @runs_through([stop, next, goal]) is some(runs) { return runs }
    }
  }

  none
}

// Where a detour's runs may end. A side's line may only be in the right direction if it has the
// side's own ends, so those are tried too.
fn Front.stops_before(self, goal: Size) -> List<Int> {
  require @first < goal <= @limit
  claim every stop in result { stop <= goal }

  var stops = List.filled_by(divisions - 1, at => @first + (goal - @first) * (at + 1) / divisions)
  side = sides.longest(@job, @first, goal)
  stops.extend([Int(side.first()), side.last()])
  stops.sort()
  stops.dedup()
  stops
}

fn Front.in_two_runs(self, stops: [Int], goal: Size, next: Run? = none) -> List<Run>? {
  proved require goal <= @limit and every stop in stops { stop <= @limit }
  proved require @follows_previous()
  claim if result is some(runs) { is_chain(@job, runs, @previous?.first() else @first, goal) }

  for stop in stops {
    if @runs_through([stop, goal], next) is some(runs) { return runs }
  }

  none
}

// The previous run, which may have been reshaped, and then a run to each of the stops. The last of
// them flows into `next`, if there is one.
fn Front.runs_through(self, stops: [Int], next: Run? = none) -> List<Run>? {
  proved require not stops.is_empty() and every stop in stops { stop <= @limit }
  proved require @follows_previous()
  claim if result is some(runs) {
    is_chain(@job, runs, @previous?.first() else @first, stops[stops.size - 1])
  }

  var runs: List<Run> = if @previous is some(previous) { [previous] } else { [] }
  var at = @first
  for index, stop in stops {
    invariant at == if index == 0 { @first } else { stops[index - 1] }
    invariant @first <= at <= @limit and is_chain(@job, runs, @previous?.first() else @first, at)

    if stop <= at { return none }
    front = Front { ..self, previous: runs.last(), first: at }
    step = if index == stops.size - 1 and next is some(following) {
      try front.arrival(stop, following)
    } else {
      front.line_to(stop) else Step { run: try front.curve_to(stop) }
    }

    add_step(edit runs, step)
    at = stop
  }

  runs
}
