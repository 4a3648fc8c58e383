// The terms in which the claims about loops are stated. None of this is compiled.

import ../geometry/piece { Piece, Point }
import ./promises { covers_edge, is_biarc, is_fitted }
import ./rules { Job }

// A loop has as many edges as vertices. A last point that repeats the first isn't one.
pub spec fn loop_size(points: [Point]) -> Int {
  if points.size < 2 { return 0 }
  if points[0] == points[points.size - 1] { points.size - 1 } else { points.size }
}

// The path has no gaps, and nor do its ranges, even from the last piece to the first.
pub spec fn is_unbroken_loop(pieces: [Piece]) -> Bool {
  every at in 0..pieces.size {
    leads_to(pieces[at], pieces[if at + 1 == pieces.size { 0 } else { at + 1 }])
  }
}

spec fn leads_to(before: Piece, after: Piece) -> Bool {
  identical(before.end, after.start) and (before.last == after.first or is_biarc(before, after))
}

// Each edge is in the range of one piece, or else of the two pieces of one biarc.
pub spec fn takes_each_edge_once(count: Int, pieces: [Piece]) -> Bool {
  (every piece in pieces { piece.first < count and piece.last < count })
    and (every edge in 0..count {
      any piece in pieces { takes_in(piece, edge) }
    })
    and every edge in 0..count { is_taken_at_most_once(pieces, edge) }
}

spec fn is_taken_at_most_once(pieces: [Piece], edge: Int) -> Bool {
  every later in 0..pieces.size {
    every earlier in 0..later {
      if takes_in(pieces[earlier], edge) and takes_in(pieces[later], edge) {
        later == earlier + 1 and is_biarc(pieces[earlier], pieces[later])
      }
    }
  }
}

// An edge has the index of the vertex that it leaves.
pub spec fn takes_in(piece: Piece, edge: Int) -> Bool {
  if piece.first < piece.last {
    piece.first <= edge < piece.last
  } else {
    piece.first <= edge or edge < piece.last
  }
}

// A loop and its path, as they'd be written if the list began and ended where the path does.
pub data Unrolled { start: Size, points: List<Point>, corners: List<Int>, pieces: List<Piece> }

// Unrolled from the path's start, the loop keeps every rule that an open polyline does.
pub spec fn is_fitted_loop(job: Job, corners: [Int], is_smooth: Bool, pieces: [Piece]) -> Bool {
  if job.points.size < 2 { return pieces.is_empty() }
  any lap: Unrolled { is_fitted_as(job, corners, is_smooth, pieces, lap) }
}

pub spec fn is_fitted_as(
  job: Job,
  corners: [Int],
  is_smooth: Bool,
  pieces: [Piece],
  lap: Unrolled,
) -> Bool {
  count = loop_size(job.points)
  lap.start < count
    and goes_round(job.points, lap.start, lap.points)
    and starts_on_lowest(count, corners, lap.start, lap.corners)
    and is_renumbered(count, pieces, lap.start, lap.pieces)
    and is_fitted(Job { ..job, points: lap.points }, lap.corners, is_smooth, lap.pieces)
}

// The index that's this many edges on from `start`.
pub spec fn onward(count: Int, start: Int, edges: Int) -> Int {
  if start + edges >= count { start + edges - count } else { start + edges }
}

pub spec fn goes_round(points: [Point], start: Int, lap: [Point]) -> Bool {
  count = loop_size(points)
  0 <= start < count
    and lap.size == count + 1
    and every edges in 0..count + 1 { identical(lap[edges], points[onward(count, start, edges)]) }
}

// The lap's corners are the same vertices. It starts on one of them, and none has a lower index.
pub spec fn starts_on_lowest(count: Int, corners: [Int], start: Int, lap: [Int]) -> Bool {
  lap.size == corners.size and (lap.is_empty() or lap.has(0)) and every at in 0..lap.size {
    lap[at] >= 0 and start + lap[at] == onward(count, 0, corners[at])
  }
}

pub spec fn is_renumbered(count: Int, pieces: [Piece], start: Int, lap: [Piece]) -> Bool {
  pieces.size == lap.size and every at in 0..lap.size {
    identical(pieces[at].start, lap[at].start)
      and identical(pieces[at].end, lap[at].end)
      and identical(pieces[at].shape, lap[at].shape)
      and pieces[at].first == onward(count, start, lap[at].first)
      and pieces[at].last == onward(count, start, lap[at].last)
  }
}

// A path that's fitted to a lap is a loop once it's renumbered.
pub proof fn closes_up(
  lap: Job,
  corners: [Int],
  is_smooth: Bool,
  lap_pieces: [Piece],
  start: Int,
  pieces: [Piece],
) {
  spec count = lap.points.size - 1

  require 0 <= start < count and identical(lap.points[0], lap.points[count])
  require is_fitted(lap, corners, is_smooth, lap_pieces)
  require is_renumbered(count, pieces, start, lap_pieces)

  claim is_unbroken_loop(pieces)
  claim takes_each_edge_once(count, pieces)

  prove every piece in lap_pieces { piece.first < piece.last <= count }
  prove every edge in 0..count {
    any piece in pieces { takes_in(piece, edge) }
  } by {
    prove covers_edge(lap, lap_pieces, edges_to(count, start, edge))
    takes_in_as_before(count, pieces, start, lap_pieces, edge)
  }

  prove every edge in 0..count { is_taken_at_most_once(pieces, edge) } by {
    takes_in_as_before(count, pieces, start, lap_pieces, edge)
  }
}

spec fn edges_to(count: Int, start: Int, edge: Int) -> Int {
  if edge >= start { edge - start } else { edge - start + count }
}

// This is why each edge is still taken once: renumbering leaves every range with the same edges.
proof fn takes_in_as_before(count: Int, pieces: [Piece], start: Int, lap: [Piece], edge: Int) {
  require 0 <= start < count and 0 <= edge < count and is_renumbered(count, pieces, start, lap)
  require every piece in lap { piece.first < piece.last <= count }
  claim every at in 0..lap.size {
    takes_in(pieces[at], edge) == (lap[at].first <= edges_to(count, start, edge) < lap[at].last)
  }
}
