// Fits a closed outline by unrolling it into an open polyline that goes once round from its start.

import ../geometry/piece { Piece, Point }
import ./drafts { Draft }
import ./loop_promises {
  Unrolled, closes_up, goes_round, is_fitted_as, is_fitted_loop, is_renumbered, is_unbroken_loop,
  loop_size, starts_on_lowest, takes_each_edge_once,
}
import ./path
import ./ring { index_at }
import ./rules { Job }

// The job's points and the corners are the caller's own, and so are the result's ranges.
pub fn fit(job: Job, corners: [Int], is_smooth: Bool) -> List<Piece> {
  proved require every corner in corners { 0 <= corner < job.points.size }
  claim is_fitted_loop(job, corners, is_smooth, result)
  claim is_unbroken_loop(result) and takes_each_edge_once(loop_size(job.points), result)

  if job.points.size < 2 { return [] }
  count = vertex_count(job.points)
  marks = corners.map(corner => if corner == count { 0 } else { corner })
  vertices = job.points[..count]
  Draft { start, runs: draft } = drafts.propose(Job { ..job, points: vertices }, marks, is_smooth)

  (points, lap_corners) = (unrolled(vertices, start), marks.map(mark => mark - start))
  lap_pieces = path.fit(Job { ..job, points }, lap_corners, is_smooth, draft)
  pieces = renumbered(lap_pieces, start, count)
  prove is_fitted_as(job, corners, is_smooth, pieces, Unrolled {
    start,
    points,
    corners: lap_corners,
    pieces: lap_pieces,
  })

  proof closes_up(Job { ..job, points }, lap_corners, is_smooth, lap_pieces, start, pieces)
  pieces
}

fn renumbered(pieces: [Piece], start: Size, count: Size) -> List<Piece> {
  proved require start < count
    and every piece in pieces { piece.first <= count and piece.last <= count }
  claim is_renumbered(count, result, start, pieces)

  pieces.map(piece => Piece {
    ..piece,
    first: index_at(start, piece.first, count),
    last: index_at(start, piece.last, count),
  })
}

// A last point that repeats the first isn't a vertex of its own.
fn vertex_count(points: [Point]) -> Size {
  require points.size >= 2

  if points[0] == points[points.size - 1] { points.size - 1 } else { points.size }
}

fn unrolled(vertices: [Point], start: Size) -> List<Point> {
  require start < vertices.size

  vertices[start..] + vertices[..start + 1]
}
