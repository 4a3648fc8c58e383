// Finds the unmarked corners between two straight sides, and says which one a kink spoils.
//
// The lengths here are in tolerances.

import ../geometry/piece { Piece }
import ../geometry/run { Run }
import ./rules { Job }
import ./sides

// A side is straight to within `wobble`, which allows for rounded points. An arc may stand for one
// that isn't long.
const wobble = 0.25
const shortest_side = 12.0
const long_side = 100.0

// A corner stands this high above the line between its sides' far ends. A curve stands less high,
// even where it leaves a side.
const least_height = 3.0

// Arcs can cover corners that are no higher than this. So a row of those is only a coarse curve,
// and so is one that's between two single edges.
const coarse_height = 9.0

// Two lines along one side can't part by this much.
const clear_parting = 8.0

// Its sides reach from the vertex at `from` to the one at `to`. Its height is negative if it turns
// right.
pub data Corner { from: Size, at: Size, to: Size, height: F64 }

// The corners of a stretch, in order.
pub type Corners { first: Size, pub readonly last: Size, all: List<Corner> }
  claim every corner in @all { corner.from < corner.at < corner.to <= @last }

pub fn find(job: Job, first: Size, last: Size) -> Corners {
  require first < last < job.points.size

  stops = sides.divide(job, first, last, wobble * job.tolerance)
  var turns = List<Corner>(), before: Run? = none
  for at in 1..stops.size {
    invariant every corner in turns { corner.from < corner.at < corner.to <= last }
    invariant if before is some(side) { side.first() < stops[at - 1] }

    line = job.straight(stops[at - 1], stops[at])
    if line.length() > shortest_side * job.tolerance {
      if before is some(side) and between(job, side, line) is some(corner) { turns.push(corner) }
      before = line
    } else if before?.last() != line.first() {
      // One short line may cut across a corner, but more are a detail of their own.
      before = none
    }
  }

  var all = List<Corner>()
  for at, corner in turns {
    if not is_on_coarse_curve(turns, at) { all.push(corner) }
  }

  Corners { first, last, all }
}

fn between(job: Job, before: Run, after: Run) -> Corner? {
  require before.first() + 1 < after.last() < job.points.size

  (from, to) = (before.first(), after.last())
  (arriving, leaving) = (try before.end_heading(), try after.start_heading())
  (outward, inner) = (arriving - leaving, job.points[from + 1..to])
  at = from + 1 + try inner.find_max_by(vertex => outward.dot(vertex - before.head.end))
  height = job.chord(from, to).distance_to(job.points[at]) / job.tolerance
  if not (height > if to - from == 2 { coarse_height } else { least_height }) { return none }
  Corner { from, at, to, height: height.copysign(arriving.cross(leaving)) }
}

fn is_on_coarse_curve(corners: [Corner], at: Size) -> Bool {
  require at < corners.size

  (at > 0 and curves_on(corners[at - 1], corners[at]))
    or (at + 1 < corners.size and curves_on(corners[at], corners[at + 1]))
}

// Whether two corners share a side, turn the same way and are both slight.
fn curves_on(before: Corner, after: Corner) -> Bool {
  after.from < before.to
    and before.height * after.height > 0.0
    and max(before.height.abs(), after.height.abs()) <= coarse_height
}

pub fn Corners.has(self, vertex: Size) -> Bool { @all.any(corner => corner.at == vertex) }

// Whether a join may spoil a corner. Two lines that clearly part ways are a plain corner already.
pub fn is_suspect(job: Job, before: Run, after: Run) -> Bool {
  if before.flows_into(after) { return false }
  (arriving, leaving) = (before.final_piece(), after.head)
  if not (arriving.shape is :line and leaving.shape is :line) { return true }
  kink = before.kink_into(after) else return true
  kink * min(arriving.length(), leaving.length()) <= clear_parting * job.tolerance
}

// The corner that two runs leave neither rounded off nor plain, where they meet at this vertex.
pub fn Corners.spoiled(self, job: Job, vertex: Size, before: Run, after: Run) -> Corner? {
  require @last < job.points.size

  if not is_suspect(job, before, after) { return none }
  next = @all.partition_point(corner => corner.at < vertex)
  nearest = @all[max(next - 1, 0)..min(next + 1, @all.size)]
  corner = try nearest.first_where(each => @answers_for(job, each, vertex))
  is_plain = vertex == corner.at
    and will_do(job, before.final_piece(), job.chord(corner.from, corner.at))
    and will_do(job, after.head, job.chord(corner.at, corner.to))
  if is_plain { none } else { corner }
}

// A corner answers for the nearer half of each side, and for all of one that ends the stretch.
fn Corners.answers_for(self, job: Job, corner: Corner, vertex: Size) -> Bool {
  require corner.from < corner.at < corner.to < job.points.size

  if not (corner.from < vertex < corner.to) { return false }
  end = if vertex < corner.at { corner.from } else { corner.to }
  end == @first
    or end == @last
    or 2.0 * job.chord(corner.at, vertex).length() <= job.chord(corner.at, end).length()
}

// Whether a piece may meet a sharp corner, on this side of it.
pub fn will_do(job: Job, piece: Piece, side: Piece) -> Bool {
  piece.shape is :line or side.length() <= long_side * job.tolerance
}

// The corner between `start` and `goal` that's at the far end of a side from one of those two.
pub fn Corners.facing(self, job: Job, start: Size, goal: Size, is_from_start: Bool) -> Corner? {
  require @last < job.points.size and start < goal <= @last
  claim if result is some(corner) {
    start < corner.at < goal and corner.from < corner.at < corner.to <= @last
  }

  corner = try @all.get(
    if is_from_start {
      @all.partition_point(each => each.at <= start)
    } else {
      @all.partition_point(each => each.at < goal) - 1
    }
  )

  // A side's own end may be a little way round the corner.
  (vertex, end) = if is_from_start { (start, corner.from) } else { (goal, corner.to) }
  is_facing = 4.0 * job.chord(vertex, end).length() < job.chord(vertex, corner.at).length()
  if is_facing and start < corner.at < goal { corner } else { none }
}
