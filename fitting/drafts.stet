// Chooses a loop's start and proposes its runs, from nothing but its ring.
//
// Nothing here is trusted. The runs are checked against the caller's own points before they're
// used.

import ../geometry/piece { Point }
import ../geometry/run { Run }
import ./closing
import ./path
import ./ring
import ./round
import ./rules { Job }
import ./two_laps { TwoLaps }

// The runs' ranges count edges from the vertex at `start`.
pub data Draft { start: Size, runs: List<Run> }

// The job's points are the loop's vertices, and the marks are indexes of them.
pub fn propose(job: Job, marks: [Int], is_smooth: Bool) -> Draft {
  require not job.points.is_empty()
  proved require every mark in marks { 0 <= mark < job.points.size }
  claim result.start < job.points.size
  claim if marks.min() is some(lowest) { result.start == lowest }

  var is_marked = List.filled(job.points.size, false)
  for mark in marks { is_marked[mark] = true }
  start = marks.min() else return unmarked(job, is_marked, is_smooth)
  indexes = ring.distinct(job.points, is_marked, start)

  runs = marked(job, indexes, is_marked, is_smooth)
  Draft { start, runs: counted_from(start, job.points.size, indexes, runs) }
}

fn marked(job: Job, indexes: [Size], is_marked: [Bool], is_smooth: Bool) -> List<Run> {
  proved require not indexes.is_empty() and every at in indexes { at < job.points.size }
  require is_marked.size == job.points.size

  corners = corners_of(job, indexes, is_marked)
  if corners.size == 1 {
    points = going_round(job.points, indexes, 2)
    laps = TwoLaps { job: Job { ..job, points }, count: indexes.size }
    if round.fit(laps, true, is_smooth) is some(runs) { return runs }
  }

  // Each stretch between marks is fitted by itself, so if that's all there is, it needs no draft.
  if indexes.size == job.points.size and corners.size == is_marked.count(each => each) { return [] }
  between_corners(job, indexes, corners, is_smooth)
}

fn unmarked(job: Job, is_marked: [Bool], is_smooth: Bool) -> Draft {
  require not job.points.is_empty() and is_marked.size == job.points.size
  claim result.start < job.points.size

  distinct = ring.distinct(job.points, is_marked, 0)
  var indexes = begun_at(distinct, ring.origin(distinct.map(at => job.points[at])))
  corners = corners_of(job, indexes, is_marked)
  runs = if corners.first() is some(first) {
    indexes = begun_at(indexes, first)
    between_corners(job, indexes, corners.map(corner => corner - first), is_smooth)
  } else {
    points = going_round(job.points, indexes, 2)
    laps = TwoLaps { job: Job { ..job, points }, count: indexes.size }
    round.fit(laps, false, is_smooth) else closing.fit(laps, is_smooth)
  }

  start = indexes[(runs.first()?.first() else 0) % indexes.size]
  Draft { start, runs: counted_from(start, job.points.size, indexes, runs) }
}

fn begun_at(indexes: [Size], at: Size) -> List<Size> {
  require at < indexes.size
  claim result.size == indexes.size and every index in result { indexes.has(index) }

  indexes[at..] + indexes[..at]
}

// The places on a ring that are marked, or that may as well be.
fn corners_of(job: Job, indexes: [Size], is_marked: [Bool]) -> List<Int> {
  proved require every at in indexes { at < job.points.size }
  require is_marked.size == job.points.size
  claim every corner in result { 0 <= corner < indexes.size }

  (vertices, marks) = (indexes.map(at => job.points[at]), indexes.map(at => is_marked[at]))
  var corners = List<Int>()
  for at in 0..indexes.size {
    if marks[at] or ring.is_evident_corner(vertices, marks, at, job.tolerance) { corners.push(at) }
  }

  corners
}

fn between_corners(job: Job, indexes: [Size], corners: [Int], is_smooth: Bool) -> List<Run> {
  proved require not indexes.is_empty() and every at in indexes { at < job.points.size }

  points = going_round(job.points, indexes, 1)
  path.fit_runs(Job { ..job, points }, corners, is_smooth)
}

// The open polyline that goes round a ring this many times.
fn going_round(vertices: [Point], indexes: [Size], times: u8) -> List<Point> {
  proved require not indexes.is_empty() and every at in indexes { at < vertices.size }
  claim result.size == times * indexes.size + 1

  List.filled_by(times * indexes.size + 1, at => vertices[indexes[at % indexes.size]])
}

// Changes ranges on laps of a ring to ones that count the loop's own edges from `start`.
fn counted_from(start: Size, count: Size, indexes: [Size], runs: [Run]) -> List<Run> {
  require count > 0 and not indexes.is_empty()

  runs.map(run => {
    (first, last) = (indexes[run.first() % indexes.size], indexes[run.last() % indexes.size])
    run.with_range((first - start).floor_mod(count), (last - start - 1).floor_mod(count) + 1)
  })
}
