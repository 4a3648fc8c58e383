// Goes back to leave a corner sharp, once rounding it off has ended in a kink anyway.
//
// Whether a corner can be rounded off only shows when the next side has to be met. By then the path
// may have turned too far, and would have to stop and swerve back.

part of smooth

// The part from `start` to `goal` of the stretch from `first` to `last`, which is searched by
// itself.
type Section { first: Size, last: Size, is_cornered: Bool, start: Size, goal: Size }

// Whether that end is an unmarked corner that's been left sharp.
fn Section.starts_sharp(self) -> Bool { @is_cornered or @start > @first }
fn Section.ends_sharp(self) -> Bool { @is_cornered or @goal < @last }

// Covers the points from `first` to `last`. If `is_cornered`, those two are unmarked corners.
pub fn fit_stretch(job: Job, first: Size, last: Size, is_cornered: Bool = false) -> List<Run> {
  require first < last < job.points.size
  claim is_chain(job, result, first, last)

  var found = if is_cornered { corners.find(job, first, last) } else { none }
  var done = List<Run>(), start = first, goals = List<Size>()
  for at in first..last {
    invariant at <= start <= last and is_chain(job, done, first, start)
    invariant are_ahead(goals, start, last)

    if at < start { continue }
    var runs = List<Run>(), reached = start, goal = goals.pop() else last

    // Each try but the last brings the goal nearer. A `while` would make `stet add` warn.
    for farthest in reverse start..goal {
      invariant start <= reached < goal <= min(farthest, last)

      section = Section { first, last, is_cornered, start, goal }
      corner = section.search(job, edit found, edit runs, reached) else break
      goals.push(goal)
      goal = corner.at

      // The runs along the first side were chosen to round the corner off.
      reached = back_to(job, edit runs, corner.from)
    }

    done.append(runs)
    start = goal
  }

  done
}

// Adds runs from `from` to the goal, unless it comes to a corner that has to be left sharp.
fn Section.search(
  self,
  job: Job,
  edit found: Corners?,
  edit runs: List<Run>,
  from: Size,
) -> Corner? {
  require @first <= @start <= from < @goal <= @last < job.points.size
  proved require is_chain(job, runs, @start, from)
  proved require if found is some(known) { known.last == @last }
  claim if found is some(known) { known.last == @last }
  claim not runs.is_empty()
    and is_chain(job, runs, @start, if result is none { @goal } else { runs[runs.size - 1].last() })
  claim if result is some(corner) { @start < corner.at < @goal and corner.from < corner.at }

  var reached = from
  for at in from..@goal {
    invariant at <= reached <= @goal and is_chain(job, runs, @start, reached)

    if at < reached { continue }
    reached = advance(job, edit runs, at, @goal)

    // Finding the corners takes a while, so that waits for a kink that may spoil one.
    if found is none and runs is [.., before, after] and is_suspect(job, before, after) {
      found = corners.find(job, @first, @last)
    }

    if found is some(known) and @corner_to_sharpen(job, known, runs) is some(corner) {
      return corner
    }
  }

  none
}

// Drops the runs that end past a vertex, and returns where the chain ends now.
fn back_to(job: Job, edit runs: List<Run>, vertex: Size) -> Size {
  require not runs.is_empty()
  spec first = (old runs)[0].first()
  proved require is_chain(job, runs, first, runs[runs.size - 1].last())
  claim first <= result <= max(first, vertex) and is_chain(job, runs, first, result)

  var reached = runs[runs.size - 1].last()
  while reached > vertex and not runs.is_empty() {
    decreases runs.size
    invariant is_chain(job, runs, first, reached)

    reached = runs[runs.size - 1].first()
    runs.pop()
  }

  reached
}

// The goals that have been put off, with the nearest last.
spec fn are_ahead(goals: [Size], from: Int, last: Int) -> Bool {
  every at in 0..goals.size {
    from < goals[at] <= last and every earlier in 0..at { goals[earlier] > goals[at] }
  }
}

// A corner that's already sharp can only be spoiled by rounding off the one that it faces.
fn Section.corner_to_sharpen(self, job: Job, found: Corners, runs: [Run]) -> Corner? {
  require @start < @goal <= found.last < job.points.size and not runs.is_empty()
  claim if result is some(corner) { @start < corner.at < @goal and corner.from < corner.at }

  next = found.facing(job, @start, @goal, is_from_start: true)
  previous = found.facing(job, @start, @goal, is_from_start: false)

  // Mending may have changed any of these joins.
  for at in max(runs.size - max_replaced - 1, 1)..runs.size {
    corner = found.spoiled(job, runs[at].first(), runs[at - 1], runs[at]) else continue
    culprit = if corner.at <= @start {
      next
    } else if corner.at >= @goal {
      previous
    } else {
      corner
    }

    if culprit is not none { return culprit }
  }

  (head, final) = (runs[0].head, runs[runs.size - 1].final_piece())
  if @starts_sharp()
      and next is some(corner)
      and not will_do(job, head, job.chord(@start, corner.at)) {
    return next
  }

  if not (@ends_sharp() and final.last == @goal) { return none }
  corner = try previous
  if will_do(job, final, job.chord(corner.at, @goal)) { none } else { corner }
}
