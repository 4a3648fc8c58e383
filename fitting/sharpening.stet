// Goes back to leave a corner sharp, once rounding it off has ended in a kink anyway.
//
// Whether a corner can be rounded off only shows when the next side has to be met. By then the path
// may have turned too far, and would have to stop and swerve back.

part of smooth

// One end of a section. It's sharp if it's an unmarked corner that's being left as it is.
type End { at: Size, is_sharp: Bool }

// A stretch, or a part of one between sharp corners, which is searched by itself.
type Section { start: End, goal: End } where start.at < goal.at

fn Section.new(first: Size, last: Size, is_sharp: Bool) -> Section {
  require first < last

  Section { start: End { at: first, is_sharp }, goal: End { at: last, is_sharp } }
}

// As in `step_forward`, the `require` shows `stet add` that the search ends.
fn Section.up_to(self, corner: Corner) -> Section {
  require @start.at < corner.at < @goal.at

  Section { start: @start, goal: End { at: corner.at, is_sharp: true } }
}

// Carries on from the runs that have begun a stretch, and watches for corners to leave sharp. Each
// of those ends the section that's being searched, whose own goal is put off until it's done.
fn finish_sharpening(job: Job, stretch: Section, take runs: List<Run>) -> List<Run> {
  require stretch.goal.at < job.points.size
  spec so_far = (old runs).last()?.last() else stretch.start.at
  proved require stretch.start.at <= so_far <= stretch.goal.at
  proved require is_chain(job, runs, stretch.start.at, so_far)
  claim is_chain(job, result, stretch.start.at, stretch.goal.at)

  (first, last) = (stretch.start.at, stretch.goal.at)
  found = corners.find(job, first, last)
  var done = List<Run>(), later_goals = List<End>()
  var section = stretch, reached = runs.last()?.last() else first
  loop {
    decreases (last - section.start.at, section.goal.at, section.goal.at - reached)
    invariant is_chain(job, done, first, section.start.at)
    invariant is_chain(job, runs, section.start.at, reached)
    invariant lead_on(later_goals, section.goal.at, last)

    if section.corner_to_sharpen(found, runs) is some(corner) {
      later_goals.push(section.goal)
      section = section.up_to(corner)

      // The runs along the first side were chosen to round the corner off.
      reached = back_to(job, edit runs, corner.from)
    } else if reached == section.goal.at {
      done.append(replace(edit runs, []))
      goal = later_goals.pop() else return done
      section = Section { start: section.goal, goal }
    }

    reached = step_forward(reached, advance(job, edit runs, reached, section.goal.at))
  }
}

// Drops the runs that end past a vertex, and returns where the chain ends now.
fn back_to(job: Job, edit runs: List<Run>, vertex: Size) -> Size {
  require not runs.is_empty()
  spec first = (old runs)[0].first()
  proved require is_chain(job, runs, first, runs[runs.size - 1].last())
  claim first <= result <= max(first, vertex) and is_chain(job, runs, first, result)

  var reached = runs[runs.size - 1].last()
  while reached > vertex and not runs.is_empty() {
    decreases runs.size
    invariant is_chain(job, runs, first, reached)

    reached = runs[runs.size - 1].first()
    runs.pop()
  }

  reached
}

// The goals that have been put off lead on from the current one to `last`, with the nearest on top.
spec fn lead_on(goals: [End], current: Int, last: Int) -> Bool {
  (goals.first()?.at else current) == last and every at in 0..goals.size {
    current < goals[at].at and every earlier in 0..at { goals[earlier].at > goals[at].at }
  }
}

// The corner is within the section, and its first side leads up to it.
spec fn Section.can_divide_at(self, corner: Corner) -> Bool {
  @start.at < corner.at < @goal.at and corner.from < corner.at
}

// The corner that has to be left sharp, if the section's runs so far show that one does.
fn Section.corner_to_sharpen(self, found: Corners, runs: [Run]) -> Corner? {
  require @goal.at <= found.last
  claim if result is some(corner) { @can_divide_at(corner) and not runs.is_empty() }

  @blamed_for_kink(found, runs)
    else @blamed_for_start(found, runs)
    else @blamed_for_goal(found, runs)
}

// The corner that a recent kink spoils. One that's already sharp can only have been spoiled by
// rounding off the one at the far end of its side, so that one is blamed instead.
fn Section.blamed_for_kink(self, found: Corners, runs: [Run]) -> Corner? {
  require @goal.at <= found.last

  // Mending may have changed any of these joins.
  for at in max(runs.size - max_replaced - 1, 1)..runs.size {
    corner = found.spoiled(runs[at].first(), runs[at - 1], runs[at]) else continue
    culprit = if corner.at <= @start.at {
      found.one_side_after(@start.at)
    } else if corner.at >= @goal.at {
      found.one_side_before(@goal.at)
    } else {
      corner
    }

    if @if_inside(culprit) is some(inside) { return inside }
  }

  none
}

// The corner after a sharp start, if rounding it off has bent the side between the two.
fn Section.blamed_for_start(self, found: Corners, runs: [Run]) -> Corner? {
  require @goal.at <= found.last

  if not @start.is_sharp { return none }
  corner = try @if_inside(found.one_side_after(@start.at))
  if found.suits_side((try runs.first()).head, @start.at, corner.at) { none } else { corner }
}

// The same for the corner before a sharp goal, once the runs have got there.
fn Section.blamed_for_goal(self, found: Corners, runs: [Run]) -> Corner? {
  require @goal.at <= found.last

  final = (try runs.last()).final_piece()
  if not (@goal.is_sharp and final.last == @goal.at) { return none }
  corner = try @if_inside(found.one_side_before(@goal.at))
  if found.suits_side(final, corner.at, @goal.at) { none } else { corner }
}

fn Section.if_inside(self, corner: Corner?) -> Corner? {
  if @start.at < (try corner).at < @goal.at { corner } else { none }
}
