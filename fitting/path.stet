// Puts the whole path together from the runs between its corners.

import ../geometry/piece { Piece }
import ../geometry/run { Run }
import ./dividing
import ./plain
import ./promises {
  covers_edge, has_no_biarcs, has_ordered_ranges, has_run, is_chain, is_cuttable, is_fitted,
  is_justified, is_sound, is_stretch, is_unbroken, line_will_do, ranges_add_up, run_at, stops_at,
}
import ./rules { Job }
import ./smooth
import ./tracing

// Fits an open polyline. If the draft has runs for a stretch between corners, and they keep every
// rule, they're used in place of a search.
pub fn fit(job: Job, corners: [Int], is_smooth: Bool, draft: [Run] = []) -> List<Piece> {
  proved require every corner in corners { 0 <= corner < job.points.size }
  claim is_fitted(job, corners, is_smooth, result)

  pieces_of(job, fit_runs(job, corners, is_smooth, draft))
}

// Each stretch between two corners is fitted by itself.
pub fn fit_runs(job: Job, corners: [Int], is_smooth: Bool, draft: [Run] = []) -> List<Run> {
  claim is_chain(job, result, 0, max(job.points.size - 1, 0))
  claim is_smooth or every run in result { run.tail is none }
  claim every corner in corners {
    if 0 < corner < job.points.size {
      any run in result { run.last() == corner }
    }
  }

  claim every last in 0..job.points.size {
    every first in 0..last {
      if is_stretch(job, corners, first, last) and line_will_do(job, first, last) {
        any run in result { identical(run, job.straight(first, last)) }
      }
    }
  }

  marked = Set.of(corners)
  var runs = List<Run>(), first = 0
  for last in 1..job.points.size {
    invariant 0 <= first < last and is_chain(job, runs, 0, first)
    invariant first == 0 or first == job.points.size - 1 or corners.has(first)
    invariant every corner in corners { corner <= first or last <= corner }
    invariant last < job.points.size or first == last - 1
    invariant every end in 0..first + 1 {
      every start in 0..end {
        if is_stretch(job, corners, start, end) and line_will_do(job, start, end) {
          any run in runs { identical(run, job.straight(start, end)) }
        }
      }
    }

    if last == job.points.size - 1 or marked.has(last) {
      runs.append(fit_stretch(job, first, last, is_smooth, draft))
      first = last
    }
  }

  runs
}

// Covers the points from `first` to `last` with one line, or else with the draft, or else afresh.
pub fn fit_stretch(
  job: Job,
  first: Size,
  last: Size,
  is_smooth: Bool,
  draft: [Run] = [],
) -> List<Run> {
  require first < last < job.points.size
  claim is_chain(job, result, first, last)
  claim is_smooth or every run in result { run.tail is none }
  claim if line_will_do(job, first, last) { identical(result[0], job.straight(first, last)) }

  // One line always wins. No search is left to find it, since on noisy points a growing line can
  // get stuck short of an end that it would have reached.
  if plain.line(job, first, last) is some(line) { return [line] }

  // A loop's draft comes next, since it's the same wherever the list starts.
  if confirmed(job, first, last, is_smooth, draft) is some(runs) { return runs }

  // A search has to stop before any repeats of the last point, or it could be left with only those.
  end = job.before_repeats(first, last)
  var runs = find_runs(job, first, end, is_smooth)
  if end < last { take_in_repeats(job, edit runs, last) }
  runs
}

// Dividing and tracing each suit one kind of drawing, which they cut better and sooner than a
// search would, and they decline any other. So they come first. The two searches always succeed.
fn find_runs(job: Job, first: Size, last: Size, is_smooth: Bool) -> List<Run> {
  require first < last < job.points.size
  claim is_chain(job, result, first, last)
  claim is_smooth or every run in result { run.tail is none }

  if dividing.fit_stretch(job, first, last, is_smooth) is some(runs) { return runs }
  if not is_smooth { return plain.fit_stretch(job, first, last) }
  if tracing.propose(job, first, last) is some(traced)
      and confirmed(job, first, last, is_smooth, traced) is some(runs) {
    return runs
  }

  smooth.fit_stretch(job, first, last)
}

// The draft's runs from `first` to `last`, if they keep every rule.
fn confirmed(job: Job, first: Size, last: Size, is_smooth: Bool, draft: [Run]) -> List<Run>? {
  require first < last < job.points.size
  claim if result is some(runs) { is_chain(job, runs, first, last) }
  claim if result is some(runs) {
    is_smooth or every run in runs { run.tail is none }
  }

  var runs = List<Run>(), reached = first
  for proposed in draft[draft.partition_point(run => run.last() <= first)..] {
    invariant first <= reached < last and is_chain(job, runs, first, reached)

    // The draft takes two corners on one repeated point as one, so its run may end on the later.
    end = min(proposed.last(), last)
    if not (reached < end and (is_smooth or proposed.tail is none)) { return none }
    runs.push(
      if end == reached + 1 and proposed.is_line() {
        job.straight(reached, end)
      } else {
        try job.accepted(proposed.spanning(job.chord(reached, end)))
      }
    )

    if end == last { return runs }
    reached = end
  }

  none
}

// Extends the last run's range over repeats of the point that it ends on.
fn take_in_repeats(job: Job, edit runs: List<Run>, last: Size) {
  require not runs.is_empty()
  spec first = (old runs)[0].first()
  spec end = (old runs)[(old runs).size - 1].last()
  proved require is_chain(job, runs, first, end) and end < last < job.points.size
  claim is_chain(job, runs, first, last)
  claim (every run in runs { run.tail is none }) or any run in old runs { run.tail is not none }

  final = runs[runs.size - 1]
  if job.accepted(final.ending_on(job.points[last], last)) is some(extended) {
    runs[runs.size - 1] = extended
  } else {
    // This takes numbers so small that a point's midpoint with itself rounds to another point.
    runs.append(plain.fit_stretch(job, final.last(), last))
  }
}

fn pieces_of(job: Job, runs: [Run]) -> List<Piece> {
  spec last = max(job.points.size - 1, 0)
  proved require is_chain(job, runs, 0, last)
  claim is_unbroken(job.points, result, last)
  claim every run in runs { stops_at(job.points, result, run.last()) }
  claim every edge in 0..last { covers_edge(job, result, edge) }
  claim every each in result { is_justified(job, each) and is_cuttable(job, each) }
  claim has_ordered_ranges(result) and ranges_add_up(result, last)
  claim every at in 0..result.size { is_sound(job, run_at(result, at)) }
  claim every run in runs { has_run(result, run) }
  claim has_no_biarcs(result) or any run in runs { run.tail is not none }

  var pieces = List<Piece>()
  spec var reached = 0
  for at, run in runs {
    invariant reached == if at == 0 { 0 } else { runs[at - 1].last() }
    invariant is_unbroken(job.points, pieces, reached)
    invariant pieces.is_empty() or pieces[pieces.size - 1].last == reached
    invariant every done in runs[..at] { stops_at(job.points, pieces, done.last()) }
    invariant every edge in 0..reached { covers_edge(job, pieces, edge) }
    invariant every piece in pieces { piece.first < piece.last <= reached }
    invariant ranges_add_up(pieces, reached)
    invariant every done in runs[..at] { has_run(pieces, done) }

    pieces.append(run.pieces())
    spec reached = run.last()
  }

  pieces
}
