// A loop as the searches see it: an open polyline that goes round twice. Any stretch of the loop is
// then a plain range of its points, even one that crosses the end of the caller's list.
//
// So a run's range here never wraps round, though the next run may be given on the other lap.
// drafts.stet turns those ranges into the loop's own.

import ../geometry/piece { Point }
import ./rules { Job }

// The job's points go twice round a loop of `count` edges, so each comes again `count` later.
pub data TwoLaps { job: Job, count: Size } where count > 0 and job.points.size == 2 * count + 1

// The vertex at which the second lap ends.
pub fn TwoLaps.last(self) -> Size { 2 * @count }

pub fn TwoLaps.on_first_lap(self, vertex: Size) -> Size { vertex % @count }

// The points once round from a vertex, and back to it.
pub fn TwoLaps.lap_from(self, start: Size) -> [Point] {
  require start < @count

  @job.points[start..start + @count + 1]
}

// The farthest that a run from this vertex may go. That's once round, if there's so much left.
pub fn TwoLaps.limit_from(self, start: Size) -> Size { min(start + @count, @last()) }
