// Finds the unmarked corners between two straight sides, and says which one a kink spoils.
//
// The lengths here are in tolerances.

import ../geometry/piece { Piece }
import ../geometry/run { Run }
import ./rules { Job }
import ./sides

// A side is straight to within `wobble`, which allows for rounded points. An arc may stand for one
// that isn't long.
const wobble = 0.25
const shortest_side = 12.0
const long_side = 100.0

// A corner stands this high above the line between its sides' far ends. A curve stands less high,
// even where it leaves a side.
const least_height = 3.0

// Arcs can cover corners that are no higher than this. So a row of those is only a coarse curve,
// and so is one that's between two single edges.
const coarse_height = 9.0

// Two lines along one side can't part by this much.
const clear_parting = 8.0

// Its sides reach from the vertex at `from` to the one at `to`. Its height is negative if it turns
// right.
pub data Corner { from: Size, at: Size, to: Size, height: F64 }

// The corners of a stretch, in order.
pub type Corners { job: Job, first: Size, pub readonly last: Size, all: List<Corner> }
  where last < job.points.size
  claim every corner in @all { corner.from < corner.at < corner.to <= @last }

pub fn find(job: Job, first: Size, last: Size) -> Corners {
  require first < last < job.points.size

  stops = sides.divide(job, first, last, wobble * job.tolerance)
  var turns = List<Corner>(), before: Run? = none
  for at in 1..stops.size {
    invariant every corner in turns { corner.from < corner.at < corner.to <= last }

    line = job.straight(stops[at - 1], stops[at])
    if line.length() > shortest_side * job.tolerance {
      if before is some(side) and between(job, side, line) is some(corner) { turns.push(corner) }
      before = line
    } else if before?.last() != line.first() {
      // One short line may cut across a corner, but more are a detail of their own.
      before = none
    }
  }

  var all = List<Corner>()
  for at, corner in turns {
    if not is_on_coarse_curve(turns, at) { all.push(corner) }
  }

  Corners { job, first, last, all }
}

fn between(job: Job, before: Run, after: Run) -> Corner? {
  require before.first() + 1 < after.last() < job.points.size

  (from, to) = (before.first(), after.last())
  (arriving, leaving) = (try before.end_heading(), try after.start_heading())
  (outward, inner) = (arriving - leaving, job.points[from + 1..to])
  at = from + 1 + try inner.find_max_by(vertex => outward.dot(vertex - before.head.end))
  height = job.chord(from, to).distance_to(job.points[at]) / job.tolerance
  if not (height > if to - from == 2 { coarse_height } else { least_height }) { return none }
  Corner { from, at, to, height: height.copysign(arriving.cross(leaving)) }
}

fn is_on_coarse_curve(corners: [Corner], at: Size) -> Bool {
  require at < corners.size

  (at > 0 and curves_on(corners[at - 1], corners[at]))
    or (at + 1 < corners.size and curves_on(corners[at], corners[at + 1]))
}

// Whether two corners share a side, turn the same way and are both slight.
fn curves_on(before: Corner, after: Corner) -> Bool {
  after.from < before.to
    and before.height * after.height > 0.0
    and max(before.height.abs(), after.height.abs()) <= coarse_height
}

pub fn Corners.has(self, vertex: Size) -> Bool { @all.any(corner => corner.at == vertex) }

// Whether a join may spoil a corner. Two lines that clearly part ways are a plain corner already.
pub fn is_suspect(job: Job, before: Run, after: Run) -> Bool {
  if before.flows_into(after) { return false }
  (arriving, leaving) = (before.final_piece(), after.head)
  if not (arriving.shape is :line and leaving.shape is :line) { return true }
  kink = before.kink_into(after) else return true
  kink * min(arriving.length(), leaving.length()) <= clear_parting * job.tolerance
}

// The corner that two runs leave neither rounded off nor plain, where they meet at this vertex.
pub fn Corners.spoiled(self, vertex: Size, before: Run, after: Run) -> Corner? {
  if not is_suspect(@job, before, after) { return none }
  next = @all.partition_point(corner => corner.at < vertex)
  nearest = @all[max(next - 1, 0)..min(next + 1, @all.size)]
  corner = try nearest.first_where(each => @answers_for(each, vertex))
  is_plain = vertex == corner.at
    and @suits_side(before.final_piece(), corner.from, corner.at)
    and @suits_side(after.head, corner.at, corner.to)
  if is_plain { none } else { corner }
}

// A corner answers for the nearer half of each side, and for all of one that ends the stretch.
fn Corners.answers_for(self, corner: Corner, vertex: Size) -> Bool {
  require corner.from < corner.at < corner.to <= @last

  if not (corner.from < vertex < corner.to) { return false }
  end = if vertex < corner.at { corner.from } else { corner.to }
  end == @first or end == @last or 2.0 * @distance(corner.at, vertex) <= @distance(corner.at, end)
}

// Whether a piece may meet a sharp corner, along the side between these two vertices.
pub fn Corners.suits_side(self, piece: Piece, from: Size, to: Size) -> Bool {
  require from <= @last and to <= @last

  piece.shape is :line or @distance(from, to) <= long_side * @job.tolerance
}

// The corner at the far end of a side that leaves this vertex.
pub fn Corners.one_side_after(self, vertex: Size) -> Corner? {
  require vertex <= @last
  claim if result is some(corner) {
    vertex < corner.at and corner.from < corner.at < corner.to <= @last
  }

  corner = try @all.get(@all.partition_point(each => each.at <= vertex))
  if @is_at_far_end(vertex, corner.at, corner.from) { corner } else { none }
}

// The corner at the far end of a side that arrives at this vertex.
pub fn Corners.one_side_before(self, vertex: Size) -> Corner? {
  require vertex <= @last
  claim if result is some(corner) {
    corner.at < vertex and corner.from < corner.at < corner.to <= @last
  }

  corner = try @all.get(@all.partition_point(each => each.at < vertex) - 1)
  if @is_at_far_end(vertex, corner.at, corner.to) { corner } else { none }
}

// The end that was found for a side may be a little way round the next corner, so near will do.
fn Corners.is_at_far_end(self, vertex: Size, corner: Size, far_end: Size) -> Bool {
  require vertex <= @last and corner <= @last and far_end <= @last

  4.0 * @distance(vertex, far_end) < @distance(vertex, corner)
}

fn Corners.distance(self, from: Size, to: Size) -> F64 {
  require from <= @last and to <= @last

  @job.chord(from, to).length()
}
