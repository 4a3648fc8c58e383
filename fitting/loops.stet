// Fits a closed outline by unrolling it into an open polyline that goes once round from its start.

import ../geometry/piece { Piece, Point }
import ./drafts { Draft }
import ./path
import ./ring { index_at }
import ./rules { Job }

// The job's points and the corners are the caller's own, and so are the result's ranges.
pub fn fit(job: Job, corners: [Int], is_smooth: Bool) -> List<Piece> {
  require every corner in corners { 0 <= corner < job.points.size }

  if job.points.size < 2 { return [] }
  count = vertex_count(job.points)
  marks = corners.map(corner => if corner == count { 0 } else { corner })
  vertices = job.points[..count]
  Draft { start, runs: draft } = drafts.propose(Job { ..job, points: vertices }, marks, is_smooth)

  points = unrolled(vertices, start)
  lap = Job { ..job, points }
  runs = path.fit_runs(lap, marks.map(mark => mark - start), is_smooth, draft)
  path.pieces_of(lap, runs).map(piece => Piece {
    ..piece,
    first: index_at(start, piece.first, count),
    last: index_at(start, piece.last, count),
  })
}

// A last point that repeats the first isn't a vertex of its own.
fn vertex_count(points: [Point]) -> Size {
  require points.size >= 2

  if points[0] == points[points.size - 1] { points.size - 1 } else { points.size }
}

fn unrolled(vertices: [Point], start: Size) -> List<Point> {
  require start < vertices.size

  vertices[start..] + vertices[..start + 1]
}
