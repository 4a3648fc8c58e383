// Closes a loop that has no marked corner.
//
// The search has to begin somewhere, and that may be partway along a side or a bend. So it carries
// on into a second lap, until a run ends where an earlier one began. The runs before that one are
// dropped.

part smooth_closing

import ../geometry/piece { Piece, distance }
import ../geometry/run { Run }
import ./corners { Corner, Corners, is_suspect }
import ./path
import ./plain
import ./promises { is_chain }
import ./ring { sharp_turn }
import ./rules { Job }
import ./smooth
import ./tangents
import ./tracing
import ./two_laps { TwoLaps }

// The most runs that are added on the second lap.
const max_overlap = 6

// The two laps are in step once their runs end within this many tolerances of each other.
const in_step = 8.0

// The runs go once round, from any vertex.
pub fn fit(laps: TwoLaps, is_smooth: Bool) -> List<Run> {
  if is_smooth and tracing.fit_loop(laps) is some(runs) { return runs }
  lap = path.fit_stretch(laps.job, 0, laps.count, is_smooth)
  runs = close(laps, lap, is_smooth)
  if is_smooth { with_no_spoiled_corner(laps, lap, runs) } else { runs }
}

fn close(laps: TwoLaps, take lap: List<Run>, is_smooth: Bool) -> List<Run> {
  proved require is_chain(laps.job, lap, 0, laps.count)

  [first, .., last] = lap else return lap

  // A search that began at a corner cut nothing in two.
  if is_corner(laps.job, last, first) { return lap }
  runs = if is_smooth { close_smooth(laps, lap) else lap } else { close_plain(laps, lap) }
  start = clearest_join(runs)
  runs[start..] + runs[..start]
}

// A very short piece may point anywhere, as an edge between two near repeats does.
fn is_corner(job: Job, before: Run, after: Run) -> Bool {
  before.kink_into(after) is some(kink)
    and kink >= sharp_turn
    and min(before.final_piece().length(), after.head.length()) > 2.0 * job.tolerance
}

// Along a curve that keeps changing, the laps may never fall into step. So each run is also tried
// with its end moved to where an earlier one began, and the shortest chain is kept.
fn close_plain(laps: TwoLaps, take lap: List<Run>) -> List<Run> {
  require lap.size >= 2

  // A loop of only a few runs would otherwise be fitted twice over.
  overlap = min(lap.size / 2 + 1, max_overlap)
  var runs = copy lap[..lap.size - 1], best = lap
  for _ in 0..overlap {
    reached = runs[runs.size - 1].last()
    if reached >= laps.last() { break }
    run = plain.longest_run(laps.job, reached, laps.limit_from(reached))
    for at in starts_around(laps, runs, run) {
      goal = runs[at].first() + laps.count
      final = moved_end(laps.job, run, goal) else continue
      if runs.size - at < best.size { best = runs[at..] + [final] }

      // The very first run began wherever the search did, so meeting it proves nothing.
      miss = distance(laps.job.points[goal], laps.job.points[run.last()])
      if at > 0 and miss <= in_step * laps.job.tolerance { return best }
      break
    }

    runs.push(run)
  }

  best
}

// A line stays a line, since a very flat arc can always get slightly farther.
fn moved_end(job: Job, run: Run, last: Size) -> Run? {
  require run.first() < last < job.points.size

  if last == run.last() { return run }
  plain.line(job, run.first(), last)
    else if run.is_line() { none } else { plain.arc(job, run.first(), last) }
}

// The first run that began past the end of this one, a lap earlier, and then the last that didn't.
fn starts_around(laps: TwoLaps, runs: [Run], run: Run) -> List<Int> {
  claim every at in result {
    0 <= at < runs.size and run.first() < runs[at].first() + laps.count <= laps.last()
  }

  later = runs.partition_point(each => each.first() + laps.count <= run.last())
  [later, later - 1].filter(at => {
    0 <= at < runs.size and run.first() < runs[at].first() + laps.count <= laps.last()
  })
}

// The run that's least like the one before it. Smooth mode often ends a run partway along a bend,
// and the path shouldn't start there.
fn clearest_join(runs: [Run]) -> Size {
  claim result <= runs.size

  contrasts = List.filled_by(runs.size, at => {
    before = run_before(runs, at)
    (arriving, leaving) = (before.final_piece(), runs[at].head)
    reach = min(arriving.length(), leaving.length()) / 2.0
    kink = before.kink_into(runs[at]) else 0.0
    kink + reach * (curvature(arriving) - curvature(leaving)).abs()
  })

  contrasts.find_max_by(contrast => contrast) else 0
}

// The run that leads into the one at `at`, in a loop.
fn run_before(runs: [Run], at: Size) -> Run {
  require at < runs.size

  runs[if at == 0 { runs.size - 1 } else { at - 1 }]
}

fn curvature(piece: Piece) -> F64 {
  if piece.shape is :arc(arc) { arc.direction.sign / arc.radius } else { 0.0 }
}
