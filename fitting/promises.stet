// The terms in which the package's claims are stated. None of this is compiled.

import math { tau }
import ../geometry/piece { Arc, Piece, Point, distance, midpoint }
import ../geometry/run { Run }
import ./rules { Job }

// What the finished path promises.

// The pieces keep every rule, on an open polyline.
pub spec fn is_fitted(job: Job, corners: [Int], is_smooth: Bool, pieces: [Piece]) -> Bool {
  last = max(job.points.size - 1, 0)
  is_unbroken(job.points, pieces, last)
    and (every corner in corners { corner == 0 or stops_at(job.points, pieces, corner) })
    and (every edge in 0..last { covers_edge(job, pieces, edge) })
    and (every piece in pieces { is_justified(job, piece) and is_cuttable(job, piece) })
    and has_ordered_ranges(pieces)
    and ranges_add_up(pieces, last)
    and (is_smooth or has_no_biarcs(pieces))
    and (every at in 0..pieces.size { is_anchored(job, run_at(pieces, at)) })
    and (every at in 0..pieces.size { follows_stroke(job, run_at(pieces, at)) })
    and (every at in 0..pieces.size { keeps_straights(job, run_at(pieces, at)) })
    and (every at in 0..pieces.size { keeps_sides(job, run_at(pieces, at)) })
    and prefers_one_line(job, corners, pieces)
}

// The pieces go from the first point to the point at `last`, with no gaps.
pub spec fn is_unbroken(points: [Point], pieces: [Piece], last: Int) -> Bool {
  if pieces.is_empty() { return last == 0 }
  0 < last < points.size
    and identical(pieces[0].start, points[0])
    and identical(pieces[pieces.size - 1].end, points[last])
    and every at in 1..pieces.size { identical(pieces[at].start, pieces[at - 1].end) }
}

pub spec fn stops_at(points: [Point], pieces: [Piece], corner: Int) -> Bool {
  0 <= corner < points.size and any piece in pieces {
    piece.last == corner and identical(piece.end, points[corner])
  }
}

// Both ends of an edge, and its midpoint, are near pieces whose source ranges include the edge.
pub spec fn covers_edge(job: Job, pieces: [Piece], edge: Int) -> Bool {
  0 <= edge < job.points.size - 1
    and covers_point(job, pieces, edge, job.points[edge])
    and covers_point(job, pieces, edge, midpoint(job.points[edge], job.points[edge + 1]))
    and covers_point(job, pieces, edge, job.points[edge + 1])
}

pub spec fn covers_point(job: Job, pieces: [Piece], edge: Int, point: Point) -> Bool {
  require 0 <= edge < job.points.size - 1

  any piece in pieces {
    piece.first <= edge < piece.last
      and (is_within(job, piece, point)
        or is_source_edge(job.points, piece)
        or lies_along(job, piece, edge))
  }
}

pub spec fn is_within(job: Job, piece: Piece, point: Point) -> Bool {
  piece.distance_to(point) <= job.tolerance
}

// A piece that's one of the polyline's own edges covers it, however its distance would round.
pub spec fn is_source_edge(points: [Point], piece: Piece) -> Bool {
  piece.shape is :line
    and piece.last == piece.first + 1
    and piece.last < points.size
    and identical(piece.start, points[piece.first])
    and identical(piece.end, points[piece.last])
}

// So does a line with that edge's ends, though its range may hold repeats of them as well.
spec fn lies_along(job: Job, piece: Piece, edge: Int) -> Bool {
  require 0 <= edge < job.points.size - 1

  piece.shape is :line and piece.start == job.points[edge] and piece.end == job.points[edge + 1]
}

// If the piece is an arc, its radius is within the limits, and a line couldn't cover its range.
pub spec fn is_justified(job: Job, piece: Piece) -> Bool {
  :arc(arc) = piece.shape else return true
  job.min_radius <= arc.radius <= job.max_radius
    and piece.first < piece.last < job.points.size
    and not line_covers(job, piece.first, piece.last)
}

// If the piece is an arc, a machine can cut it: its ends are well apart and lie on its circle, and
// it doesn't turn too far.
pub spec fn is_cuttable(job: Job, piece: Piece) -> Bool {
  :arc(arc) = piece.shape else return true
  distance(piece.start, piece.end) > 2.0 * job.tolerance
    and lies_on(job, arc, piece.start)
    and lies_on(job, arc, piece.end)
    and turns_within(job.max_sweep, piece)
}

// A limit of a full turn or more is none.
pub spec fn turns_within(max_sweep: F64, piece: Piece) -> Bool {
  if piece.shape is :arc(_) and max_sweep < tau { piece.sweep().abs() <= max_sweep + 1e-9 }
}

// The point is off the circle by no more than rounding explains, and never beyond the tolerance.
spec fn lies_on(job: Job, arc: Arc, point: Point) -> Bool {
  gap = (distance(arc.center, point) - arc.radius).abs()
  gap <= 16.0 * F64.epsilon() * (arc.radius + arc.center.max_abs_component())
    and gap <= job.tolerance
}

pub spec fn line_covers(job: Job, first: Size, last: Size) -> Bool {
  last < job.points.size and first < last and every edge in first..last {
    is_within(job, job.chord(first, last), job.points[edge])
      and is_within(job, job.chord(first, last), midpoint(job.points[edge], job.points[edge + 1]))
      and is_within(job, job.chord(first, last), job.points[edge + 1])
  }
}

// Two pieces in a row are either a biarc with a smooth joint, or have ranges that meet.
pub spec fn has_ordered_ranges(pieces: [Piece]) -> Bool {
  every at in 1..pieces.size {
    pieces[at].first == pieces[at - 1].last or is_biarc(pieces[at - 1], pieces[at])
  }
}

pub spec fn is_biarc(head: Piece, tail: Piece) -> Bool {
  shares_range(head, tail) and head.flows_into(tail)
}

// The ranges go from the first point to the one at `last`, and no three pieces share one.
pub spec fn ranges_add_up(pieces: [Piece], last: Int) -> Bool {
  if pieces.is_empty() { return last == 0 }
  pieces[0].first == 0 and pieces[pieces.size - 1].last == last and every later in 0..pieces.size {
    every earlier in 0..later - 1 { pieces[earlier].last <= pieces[later].first }
  }
}

pub spec fn has_no_biarcs(pieces: [Piece]) -> Bool {
  every at in 1..pieces.size { pieces[at].first == pieces[at - 1].last }
}

// The run that a piece belongs to: itself, and any neighbor that has the same range.
pub spec fn run_at(pieces: [Piece], at: Int) -> Run {
  require 0 <= at < pieces.size

  if at > 0 and shares_range(pieces[at - 1], pieces[at]) {
    Run { head: pieces[at - 1], tail: pieces[at] }
  } else if at + 1 < pieces.size and shares_range(pieces[at], pieces[at + 1]) {
    Run { head: pieces[at], tail: pieces[at + 1] }
  } else {
    Run { head: pieces[at] }
  }
}

spec fn shares_range(a: Piece, b: Piece) -> Bool { a.first == b.first and a.last == b.last }

// The longer piece of a biarc is a line, or else rises more than the tolerance from its chord.
pub spec fn keeps_straights(job: Job, run: Run) -> Bool {
  tail = run.tail else return true
  (if run.head.length() > tail.length() { not is_flat_arc(job, run.head) })
    and if tail.length() > run.head.length() { not is_flat_arc(job, tail) }
}

spec fn is_flat_arc(job: Job, piece: Piece) -> Bool {
  piece.shape is :arc(arc)
    and 2.0 * arc.radius * (piece.sweep() / 4.0).sin().powi(2) <= job.tolerance
}

// Each arc is too short to stand for a straight side, or the polyline bends beside its middle.
pub spec fn keeps_sides(job: Job, run: Run) -> Bool {
  follows_a_bend(job, run, run.head, 0.0)
    and if run.tail is some(tail) { follows_a_bend(job, run, tail, run.head.length()) }
}

// The piece begins `start` along the run. Its middle is what's within `reach` of both its ends, so
// any side that's beside it for longer than that is beside all of its middle.
pub spec fn follows_a_bend(job: Job, run: Run, piece: Piece, start: F64) -> Bool {
  reach = max(100.0 * job.tolerance, 0.8 * piece.length()) - 3.0 * job.tolerance
  piece.shape is :line
    or piece.length() <= reach
    or bends_between(job, run, start + piece.length() - reach, start + reach)
}

// Some stretch isn't straight, and its first and last inner vertices are within these positions.
spec fn bends_between(job: Job, run: Run, from: F64, to: F64) -> Bool {
  run.head.last < job.points.size and any last in run.head.first..run.head.last + 1 {
    any first in run.head.first..last - 1 {
      run.position_of(job.points[first + 1]) >= from
        and run.position_of(job.points[last - 1]) <= to
        and is_bent(job, first, last)
    }
  }
}

pub spec fn is_bent(job: Job, first: Size, last: Size) -> Bool {
  last < job.points.size and any at in first + 1..last {
    job.chord(first, last).distance_to(job.points[at]) > job.tolerance / 45.0
  }
}

// If one line covers everything between two corners, it's the only piece there.
pub spec fn prefers_one_line(job: Job, corners: [Int], pieces: [Piece]) -> Bool {
  every last in 0..job.points.size {
    every first in 0..last {
      if is_stretch(job, corners, first, last) and line_will_do(job, first, last) {
        has_run(pieces, job.straight(first, last))
      }
    }
  }
}

// From one corner to the next, where the polyline's ends count as corners.
pub spec fn is_stretch(job: Job, corners: [Int], first: Int, last: Int) -> Bool {
  (first == 0 or corners.has(first))
    and (last == job.points.size - 1 or corners.has(last))
    and every corner in corners { corner <= first or last <= corner }
}

pub spec fn line_will_do(job: Job, first: Size, last: Size) -> Bool {
  line_covers(job, first, last) and never_doubles_back(job, job.straight(first, last))
}

pub spec fn has_run(pieces: [Piece], run: Run) -> Bool {
  any at in 0..pieces.size { identical(run_at(pieces, at), run) }
}

// How the path follows the stroke.

// The polyline's vertices and midpoints, in the order in which they're drawn. Vertex n is sample
// 2n.
pub spec fn sample(job: Job, at: Int) -> Point {
  require 0 <= at < 2 * job.points.size - 1

  if at % 2 == 0 {
    job.points[at / 2]
  } else {
    midpoint(job.points[at / 2], job.points[at / 2 + 1])
  }
}

pub spec fn follows_stroke(job: Job, run: Run) -> Bool {
  (never_doubles_back(job, run) and never_strays(job, run))
    or (run.tail is none and is_source_edge(job.points, run.head))
}

// No sample is more than two tolerances behind an earlier one, as measured along the run.
pub spec fn never_doubles_back(job: Job, run: Run) -> Bool {
  run.head.last < job.points.size
    and every at in 2 * run.head.first + 1..2 * run.head.last + 1 { is_caught_up(job, run, at) }
}

pub spec fn is_caught_up(job: Job, run: Run, at: Int) -> Bool {
  require 0 <= at < 2 * job.points.size - 1

  every earlier in 2 * run.head.first..at {
    run.position_of(sample(job, at)) >= setback_limit(job, run, earlier)
  }
}

pub spec fn setback_limit(job: Job, run: Run, at: Int) -> F64 {
  require 0 <= at < 2 * job.points.size - 1

  run.position_of(sample(job, at)) - 2.0 * job.tolerance
}

pub spec fn never_strays(job: Job, run: Run) -> Bool {
  run.head.last < job.points.size
    and every at in 2 * run.head.first + 1..2 * run.head.last + 1 { stays_close(job, run, at) }
}

// On the way to a sample from the one before, neither piece bows out by more than the tolerance,
// and a joint is within the tolerance of the line between the two samples.
pub spec fn stays_close(job: Job, run: Run, at: Int) -> Bool {
  require 0 < at < 2 * job.points.size - 1

  half_edge = Piece { ..run.head, start: sample(job, at - 1), end: sample(job, at), shape: :line }
  (from, to) = (run.position_of(half_edge.start), run.position_of(half_edge.end))
  joint = run.head.length()
  bows_little(job, run.head, min(to, joint) - from)
    and if run.tail is some(tail) {
      bows_little(job, tail, to - max(from, joint))
        and if from < joint < to { is_within(job, half_edge, run.head.end) }
    }
}

// This says that length² / 8r is within the tolerance, in a way that can't overflow.
spec fn bows_little(job: Job, piece: Piece, length: F64) -> Bool {
  if piece.shape is :arc(arc) { length <= arc.radius.sqrt() * (8.0 * job.tolerance).sqrt() }
}

// What each run promises, on the way there.

// The run has the chord's ends and range, and no gap at its joint.
pub spec fn spans(run: Run, chord: Piece) -> Bool {
  run.head.first == chord.first
    and run.head.last == chord.last
    and identical(run.head.start, chord.start)
    and match run.tail {
      none => identical(run.head.end, chord.end)
      some(tail) => tail.first == chord.first
        and tail.last == chord.last
        and identical(tail.start, run.head.end)
        and identical(tail.end, chord.end)
    }
}

// The run starts and ends on the points that its range names.
pub spec fn is_anchored(job: Job, run: Run) -> Bool {
  (first, last) = (run.head.first, run.head.last)
  first < last < job.points.size and spans(run, Piece {
    start: job.points[first],
    end: job.points[last],
    shape: :line,
    first,
    last,
  })
}

pub spec fn run_is_within(job: Job, run: Run, point: Point) -> Bool {
  is_within(job, run.head, point) or (run.tail is some(tail) and is_within(job, tail, point))
}

pub spec fn run_covers(job: Job, run: Run) -> Bool {
  run.head.last < job.points.size and every edge in run.head.first..run.head.last {
    run_is_within(job, run, job.points[edge])
      and (run_is_within(job, run, midpoint(job.points[edge], job.points[edge + 1]))
        or lies_along(job, run.head, edge))
      and run_is_within(job, run, job.points[edge + 1])
  }
}

pub spec fn is_sound(job: Job, run: Run) -> Bool {
  opaque
  is_anchored(job, run)
    and (run_covers(job, run) or is_source_edge(job.points, run.head))
    and follows_stroke(job, run)
    and keeps_straights(job, run)
    and keeps_sides(job, run)
    and is_justified(job, run.head)
    and is_cuttable(job, run.head)
    and if run.tail is some(tail) {
      is_justified(job, tail) and is_cuttable(job, tail) and is_biarc(run.head, tail)
    } else {
      true
    }
}

pub spec fn is_run(job: Job, run: Run, first: Int, last: Int) -> Bool {
  is_sound(job, run) and run.head.first == first and run.head.last == last
}

// Sound runs, each starting where the one before ended, from `first` to `last`.
pub spec fn is_chain(job: Job, runs: [Run], first: Int, last: Int) -> Bool {
  if runs.is_empty() { return first == last }
  runs[0].head.first == first
    and runs[runs.size - 1].head.last == last
    and (every run in runs { is_sound(job, run) })
    and every at in 1..runs.size { runs[at].head.first == runs[at - 1].head.last }
}
