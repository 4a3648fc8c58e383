// Fits one piece to each run, with no regard for the angles at which they meet.

import ../geometry/run { Run }
import ./growth { grow, step_forward }
import ./promises { is_chain, is_run, is_sound, line_will_do }
import ./rules { Job }
import ./single_arc

// Where a straight side meets a curve, a very flat arc can always get slightly farther than a line.
// An arc has to be this many times as long as the line, so that the side stays straight.
const arc_advantage = 1.25

// Covers the points from `first` to `last`.
pub fn fit_stretch(job: Job, first: Size, last: Size) -> List<Run> {
  require first < last < job.points.size
  claim is_chain(job, result, first, last)
  claim every run in result { run.tail is none }

  var runs = List<Run>(), reached = first
  while reached < last {
    run = longest_run(job, reached, last)
    runs.push(run)
    reached = step_forward(reached, run.last())
  }

  runs
}

pub fn longest_run(job: Job, first: Size, limit: Size) -> Run {
  require first < limit < job.points.size
  claim result.first() == first and first < result.last() <= limit
  claim is_sound(job, result) and result.tail is none

  straight = longest_line(job, first, limit)
  longest = grow(straight, first, limit, last => line(job, first, last) else arc(job, first, last))
  is_worthwhile = longest.last() == limit or longest.length() >= arc_advantage * straight.length()
  if longest.is_line() or is_worthwhile { longest } else { straight }
}

pub fn longest_line(job: Job, first: Size, limit: Size) -> Run {
  require first < limit < job.points.size
  claim result.first() == first and first < result.last() <= limit
  claim is_sound(job, result) and result.tail is none

  grow(job.straight(first, first + 1), first, limit, last => line(job, first, last))
}

pub fn line(job: Job, first: Size, last: Size) -> Run? {
  require first < last < job.points.size
  claim if result is some(run) { is_run(job, run, first, last) and run.tail is none }
  claim if line_will_do(job, first, last) { identical(result, some(job.straight(first, last))) }

  job.accepted(job.straight(first, last))
}

pub fn arc(job: Job, first: Size, last: Size) -> Run? {
  require first < last < job.points.size
  claim if result is some(run) { is_run(job, run, first, last) and run.tail is none }

  job.accepted(single_arc.propose(job, first, last))
}
