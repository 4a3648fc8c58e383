// Fits runs that each start in the direction in which the one before ended.
//
// The longest run often ends where nothing can follow it smoothly, such as partway into a tight
// bend. So this looks one run ahead, and settles for a shorter run if that gets past the spot.
// If it's left with a kink all the same, it may go back, as mending.stet and sharpening.stet say.

part mending, rejoining, sharpening

import ../geometry/piece { distance, max_kink }
import ../geometry/run { Run }
import ./corners { Corner, Corners, is_suspect }
import ./curves
import ./growth { grow, step_forward }
import ./plain
import ./promises { is_chain, is_run, is_sound }
import ./rules { Job }
import ./sides
import ./tangents

// How many tolerances a run can get around a sharp turn without really taking it.
const creep = 8.0

// A run, and what the one before it has to become in order to flow into it, if that has to change.
type Step { run: Run, reshaped: Run? = none }

// The state of the search: the next run starts at `first`, follows `previous`, and ends by `limit`.
type Front { job: Job, previous: Run?, first: Size, limit: Size }
  where first <= limit < job.points.size

// A run that may or may not fit. Most are never needed, so they're only built on demand.
type Plan { last: Size, is_line: Bool }

type Outlook = clear | doubtful | blocked

// Covers the points from `first` to `last`.
pub fn fit_stretch(job: Job, first: Size, last: Size) -> List<Run> {
  require first < last < job.points.size
  claim is_chain(job, result, first, last)

  var runs = List<Run>(), reached = first
  while reached < last {
    reached = step_forward(reached, advance(job, edit runs, reached, last))

    // Finding the unmarked corners takes a while, so that waits for a kink that may spoil one.
    if runs is [.., before, after] and is_suspect(job, before, after) {
      return finish_sharpening(job, Section(first, last, is_sharp: false), runs)
    }
  }

  runs
}

// The same, where `first` and `last` are unmarked corners that are to be left sharp.
pub fn fit_between_corners(job: Job, first: Size, last: Size) -> List<Run> {
  require first < last < job.points.size
  claim is_chain(job, result, first, last)

  finish_sharpening(job, Section(first, last, is_sharp: true), [])
}

// Adds a run to a chain that ends at `at`, and returns where it ends now.
pub fn advance(job: Job, edit runs: List<Run>, at: Size, limit: Size) -> Size {
  require at < limit < job.points.size
  spec first = (old runs).first()?.first() else at
  proved require is_chain(job, runs, first, at)
  claim at < result <= limit and is_chain(job, runs, first, result)

  front = Front { job, previous: runs.last(), first: at, limit }
  step = front.best_step() else front.after_kink()
  add_step(edit runs, step)
  if needs_mending(runs) { mend(job, edit runs, limit) }
  step.run.last()
}

fn add_step(edit runs: List<Run>, step: Step) {
  require step.reshaped is none or not runs.is_empty()

  if step.reshaped is some(reshaped) { runs[runs.size - 1] = reshaped }
  runs.push(step.run)
}

// The previous run, if there is one, ends at the front.
spec fn Front.follows_previous(self) -> Bool {
  previous = @previous else return true
  is_sound(@job, previous) and previous.first() < previous.last() == @first
}

// The step's run starts at the front, and a reshaped run has the same range as before.
spec fn Front.can_take(self, step: Step) -> Bool {
  is_sound(@job, step.run)
    and step.run.first() == @first
    and @first < step.run.last() <= @limit
    and if step.reshaped is some(reshaped) {
      @previous is some(previous) and is_run(@job, reshaped, previous.first(), @first)
    } else {
      true
    }
}

fn Front.after_kink(self) -> Step {
  require @first < @limit
  claim @can_take(result)

  Front { ..self, previous: none }.best_step() else Step { run: @job.straight(@first, @first + 1) }
}

// Returns none if no run can follow the previous one smoothly.
fn Front.best_step(self) -> Step? {
  proved require @follows_previous()
  require @first < @limit
  claim if result is some(step) { @can_take(step) }

  plans = @plans()
  farthest = try @farthest_step(plans)
  if farthest.run.last() == @limit { return farthest }

  goal = @well_past(farthest.run.last())
  var doubtful: Step? = none
  for plan in plans {
    step = @step_for(plan) else continue
    match @after(step).outlook(goal) {
      :clear => return step
      :doubtful => doubtful = doubtful else step
      :blocked => {}
    }
  }

  doubtful else @before_kink(farthest)
}

// Where a kink is coming anyway, a line that gets about as far as a biarc saves a piece.
fn Front.before_kink(self, farthest: Step) -> Step {
  proved require @follows_previous()
  require @first < @limit
  claim if @can_take(farthest) { @can_take(result) }

  line = @line_to(plain.longest_line(@job, @first, @limit).last()) else return farthest
  if @well_past(line.run.last()) > farthest.run.last() { line } else { farthest }
}

// Any run can creep a few tolerances around a sharp turn, so that doesn't count as getting past it.
// This looks only one run's length ahead, or points that jitter in one place would be quadratic.
fn Front.well_past(self, at: Size) -> Size {
  require @first <= at <= @limit

  horizon = min(at + (at - @first), @limit)
  tangents.neighbor(@job.points[..horizon + 1], at, 1, creep * @job.tolerance)
}

fn Front.after(self, step: Step) -> Front {
  require step.run.last() <= @limit

  Front { ..self, previous: step.run, first: step.run.last() }
}

// Whether one more run can get to the point at `goal`. A short line can nearly always get a little
// farther, but can't be reshaped to suit what follows, so it's doubtful unless something does.
fn Front.outlook(self, goal: Size) -> Outlook {
  proved require @follows_previous()

  if @first == @limit { return :clear }
  arrival = @farthest_step(@plans().filter(plan => plan.last >= goal)) else return :blocked
  if arrival.run.last() == @limit or not arrival.run.is_line() { return :clear }
  beyond = @after(arrival)
  if beyond.farthest_step(beyond.plans()) is none { :doubtful } else { :clear }
}

fn Front.farthest_step(self, plans: [Plan]) -> Step? {
  proved require @follows_previous()
  proved require every plan in plans { @first < plan.last <= @limit }
  claim if result is some(step) { @can_take(step) }

  for plan in plans.sorted_by(plan => -plan.last) {
    if @step_for(plan) is some(step) { return step }
  }

  none
}

// The runs that are worth trying next, with the most desirable first.
fn Front.plans(self) -> List<Plan> {
  require @first < @limit
  claim every plan in result { @first < plan.last <= @limit }

  straight = plain.longest_line(@job, @first, @limit)
  lines = @ends_to_try(straight).map(last => Plan { last, is_line: true })
  curved = grow(straight, @first, @limit, last => @curve_to(last))
  if curved.last() == straight.last() { return lines }
  bends = @ends_to_try(curved).map(last => Plan { last, is_line: false })

  // A line is one piece where a biarc is two, so it only has to go half as far.
  if 2.0 * straight.length() >= curved.length() { lines + bends } else { bends + lines }
}

fn Front.step_for(self, plan: Plan) -> Step? {
  proved require @follows_previous()
  require @first < plan.last <= @limit
  claim if result is some(step) { @can_take(step) }

  if plan.is_line { @line_to(plan.last) } else { Step { run: try @curve_to(plan.last) } }
}

// A run's own end, and then ends that fall short of it by more and more, down to half of the run.
// One that's within the tolerance of the run's own would cost a whole search, and find the same.
// Those are counted in points, so they can miss the end of a long edge, which comes last.
fn Front.ends_to_try(self, run: Run) -> List<Size> {
  require run.first() < run.last() < @job.points.size
  claim every end in result { run.first() < end <= run.last() }

  var ends: List<Size> = [run.last()], shortfall = 1
  while shortfall <= (run.last() - run.first()) / 2 {
    end = run.last() - shortfall
    if distance(@job.points[end], @job.points[run.last()]) > @job.tolerance { ends.push(end) }
    shortfall *= 2
  }

  if @end_of_side(run) is some(end) { ends.push_unique(end) }
  ends
}

// The end of the last edge that's over half as long as the run's final piece. That's a straight
// side that wasn't chopped, and a tight bend after it may only be taken from right there.
fn Front.end_of_side(self, run: Run) -> Size? {
  require run.first() < run.last() < @job.points.size
  claim if result is some(end) { run.first() < end <= run.last() }

  half = run.final_piece().length() / 2.0
  for at in reverse run.first()..run.last() {
    if distance(@job.points[at], @job.points[at + 1]) > half { return at + 1 }
  }

  none
}

// A line can't choose its direction, so the curve before it is reshaped to meet it.
fn Front.line_to(self, last: Size) -> Step? {
  proved require @follows_previous()
  require @first < last <= @limit
  claim if result is some(step) { @can_take(step) }

  run = if last == @first + 1 {
    @job.straight(@first, last)
  } else {
    try plain.line(@job, @first, last)
  }

  previous = @previous else return Step { run }
  if previous.flows_into(run) { return Step { run } }
  if previous.is_line() { return none }
  (start, end) = (try previous.start_heading(), try run.start_heading())
  Step { run, reshaped: try curves.between(@job, previous.first(), start, @first, end) }
}

fn Front.curve_to(self, last: Size) -> Run? {
  require @first < last <= @limit
  claim if result is some(run) { is_run(@job, run, @first, last) }

  if @previous is some(previous) {
    return curves.starting(@job, @first, try previous.end_heading(), last, @limit)
  }

  if plain.arc(@job, @first, last) is some(arc) { return arc }
  curves.starting(@job, @first, try curves.free_heading(@job, @first, last), last, @limit)
}
