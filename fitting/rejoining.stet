// Makes a chain of runs flow into one that's already there, which is how a loop closes.

part of smooth

// The same runs, with the last replaced by one that ends at `goal`, or by two if `may_divide`. They
// flow into `next`, if there is one.
pub fn ending_at(job: Job, runs: [Run], goal: Size, next: Run?, may_divide: Bool) -> List<Run>? {
  require runs.size >= 2 and runs[runs.size - 1].first() < goal < job.points.size
  spec final = runs[runs.size - 1]
  spec before = runs[runs.size - 2]
  proved require is_sound(job, before) and before.last() == final.first()

  from = runs.size - 1
  is_joined = runs[from - 1].flows_into(runs[from])
  previous = if is_joined { runs[from - 1] } else { none }
  front = Front { job, previous, first: runs[from].first(), limit: goal }
  detour = front.runs_through([goal], next) else {
    if not may_divide { return none }
    try front.in_two_runs(front.stops_before(goal), goal, next)
  }

  runs[..if is_joined { from - 1 } else { from }] + detour
}

// One run that flows into `next`.
fn Front.arrival(self, last: Size, next: Run) -> Step? {
  proved require @follows_previous()
  require @first < last <= @limit
  claim if result is some(step) { @can_take(step) and step.run.last() == last }

  if @line_to(last) is some(step) and step.run.flows_into(next) { return step }
  start = if @previous is some(previous) {
    previous.end_heading()
  } else {
    curves.free_heading(@job, @first, last)
  }

  Step { run: try curves.between(@job, @first, try start, last, try next.start_heading()) }
}
