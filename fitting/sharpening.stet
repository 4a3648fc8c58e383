// Goes back to leave a corner sharp, once rounding it off has ended in a kink anyway.
//
// Whether a corner can be rounded off only shows when the next side has to be met. By then the path
// may have turned too far, and would have to stop and swerve back.

part of smooth

// The part from `start` to `goal` of the stretch from `first` to `last`, which is searched by
// itself.
type Section { first: Size, last: Size, is_cornered: Bool, start: Size, goal: Size }

// Whether that end is an unmarked corner that's been left sharp.
fn Section.starts_sharp(self) -> Bool { @is_cornered or @start > @first }
fn Section.ends_sharp(self) -> Bool { @is_cornered or @goal < @last }

// Covers the points from `first` to `last`. If `is_cornered`, those two are unmarked corners.
pub fn fit_stretch(job: Job, first: Size, last: Size, is_cornered: Bool = false) -> List<Run> {
  require first < last < job.points.size
  claim is_chain(job, result, first, last)

  var found = if is_cornered { corners.find(job, first, last) } else { none }
  var done = List<Run>(), start = first, goals = List<Size>()
  for at in first..last {
    invariant at <= start <= last and is_chain(job, done, first, start)
    invariant are_ahead(goals, start, last)

    if at < start { continue }
    var runs = List<Run>(), reached = start, goal = goals.pop() else last

    // Each try but the last brings the goal nearer. A `while` would make `stet add` warn.
    for farthest in reverse start..goal {
      invariant start <= reached < goal <= min(farthest, last)

      section = Section { first, last, is_cornered, start, goal }
      corner = section.search(job, edit found, edit runs, reached) else break
      goals.push(goal)
      goal = corner.at

      // The runs along the first side were chosen to round the corner off.
      reached = back_to(job, edit runs, corner.from)
    }

    done.append(runs)
    start = goal
  }

  done
}

// Adds runs from `from` to the goal, unless it comes to a corner that has to be left sharp.
fn Section.search(
  self,
  job: Job,
  edit found: Corners?,
  edit runs: List<Run>,
  from: Size,
) -> Corner? {
  from job
  require @first <= @start <= from < @goal <= @last < job.points.size
  proved require is_chain(job, runs, @start, from)
  proved require if found is some(known) { known.last == @last }
  claim if found is some(known) { known.last == @last }
  claim not runs.is_empty()
    and is_chain(job, runs, @start, if result is none { @goal } else { runs[runs.size - 1].last() })
  claim if result is some(corner) { @start < corner.at < @goal and corner.from < corner.at }

  var reached = from
  for at in from..@goal {
    invariant at <= reached <= @goal and is_chain(job, runs, @start, reached)

    if at < reached { continue }
    reached = advance(job, edit runs, at, @goal)

    // Finding the corners takes a while, so that waits for a kink that may spoil one.
    if found is none and runs is [.., before, after] and is_suspect(job, before, after) {
      found = corners.find(job, @first, @last)
    }

    if found is some(known) and @corner_to_sharpen(known, runs) is some(corner) { return corner }
  }

  none
}

// Drops the runs that end past a vertex, and returns where the chain ends now.
fn back_to(job: Job, edit runs: List<Run>, vertex: Size) -> Size {
  require not runs.is_empty()
  spec first = (old runs)[0].first()
  proved require is_chain(job, runs, first, runs[runs.size - 1].last())
  claim first <= result <= max(first, vertex) and is_chain(job, runs, first, result)

  var reached = runs[runs.size - 1].last()
  while reached > vertex and not runs.is_empty() {
    decreases runs.size
    invariant is_chain(job, runs, first, reached)

    reached = runs[runs.size - 1].first()
    runs.pop()
  }

  reached
}

// The goals that have been put off, with the nearest last.
spec fn are_ahead(goals: [Size], from: Int, last: Int) -> Bool {
  every at in 0..goals.size {
    from < goals[at] <= last and every earlier in 0..at { goals[earlier] > goals[at] }
  }
}

// The corner is within the section, and its first side leads up to it.
spec fn Section.can_divide_at(self, corner: Corner) -> Bool {
  @start < corner.at < @goal and corner.from < corner.at
}

// The corner that has to be left sharp, if the section's runs so far show that one does.
fn Section.corner_to_sharpen(self, found: Corners, runs: [Run]) -> Corner? {
  require @start < @goal <= found.last
  claim if result is some(corner) { @can_divide_at(corner) }

  @blamed_for_kink(found, runs)
    else @blamed_for_start(found, runs)
    else @blamed_for_goal(found, runs)
}

// The corner that a recent kink spoils. One that's already sharp can only have been spoiled by
// rounding off the one at the far end of its side, so that one is blamed instead.
fn Section.blamed_for_kink(self, found: Corners, runs: [Run]) -> Corner? {
  require @start < @goal <= found.last

  // Mending may have changed any of these joins.
  for at in max(runs.size - max_replaced - 1, 1)..runs.size {
    corner = found.spoiled(runs[at].first(), runs[at - 1], runs[at]) else continue
    culprit = if corner.at <= @start {
      found.one_side_after(@start)
    } else if corner.at >= @goal {
      found.one_side_before(@goal)
    } else {
      corner
    }

    if @if_inside(culprit) is some(inside) { return inside }
  }

  none
}

// The corner after a sharp start, if rounding it off has bent the side between the two.
fn Section.blamed_for_start(self, found: Corners, runs: [Run]) -> Corner? {
  require @start < @goal <= found.last

  if not @starts_sharp() { return none }
  corner = try @if_inside(found.one_side_after(@start))
  if found.suits_side((try runs.first()).head, @start, corner.at) { none } else { corner }
}

// The same for the corner before a sharp goal, once the runs have got there.
fn Section.blamed_for_goal(self, found: Corners, runs: [Run]) -> Corner? {
  require @start < @goal <= found.last

  final = (try runs.last()).final_piece()
  if not (@ends_sharp() and final.last == @goal) { return none }
  corner = try @if_inside(found.one_side_before(@goal))
  if found.suits_side(final, corner.at, @goal) { none } else { corner }
}

fn Section.if_inside(self, corner: Corner?) -> Corner? {
  if @start < (try corner).at < @goal { corner } else { none }
}
