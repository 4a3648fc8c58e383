// Proposes the one arc that best covers a run.
//
// The arc has to join the run's two ends, which leaves one number to choose: the offset of its
// center from the middle of the chord. Each vertex and midpoint allows one range of offsets, so one
// pass finds all the arcs that fit, with no search.

import math { tau }
import ../geometry/piece { Arc, Direction, Heading, Piece, Point, distance, heading_from, midpoint }
import ../geometry/run { Run }
import ./promises { spans }
import ./rules { Job }

// The arc aims a little inside the tolerance, so that rounding doesn't put it outside.
const aim = 0.999

// At this offset, a circle's two arcs are each just under 45 degrees from half a turn.
const max_halving_offset = 0.414

// Coordinates in which the chord runs from (-1, 0) to (1, 0), and the arc bulges toward positive y.
// The arc's center is then at (0, -offset).
type Frame { origin: Point, x_axis: Heading, y_axis: Heading, unit: F64 }

fn Frame.local(self, point: Point) -> Point {
  relative = point - @origin
  Point { x: relative.dot(@x_axis), y: relative.dot(@y_axis) } / @unit
}

type Offsets { low: F64, high: F64 }

// Returns none if it finds no arc within the limits that passes near every sample.
pub fn propose(job: Job, first: Size, last: Size) -> Run? {
  require first < last < job.points.size
  claim if result is some(run) { spans(run, job.chord(first, last)) and run.tail is none }

  points = job.points[first..last + 1]
  frame = try frame_of(points)
  var fitting = try offsets_near(points, frame, job.tolerance * aim / frame.unit)
  var wanted = least_squares_offset(points, frame)

  // If the best arc turns too far, a flatter one may still be near enough.
  if job.limits_sweep() {
    fitting.low = max(fitting.low, offset_turning(job.widest_sweep()))
    wanted = max(wanted, offset_turning(job.max_sweep))
  }

  offset = try nearest_allowed(job, frame, fitting, wanted)
  Run { head: Piece { ..job.chord(first, last), shape: :arc(arc_at(job, frame, offset)) } }
}

// Proposes a circle that the chord cuts roughly in half, and that passes near each of the `needed`
// points on either side of it. Of those, it's the one that best fits the `wanted` points.
pub fn halved_circle(
  job: Job,
  chord: Piece,
  direction: Direction,
  needed: [Point],
  wanted: [Point],
) -> Arc? {
  x_axis = try heading_from(chord.start, chord.end)
  frame = Frame {
    origin: midpoint(chord.start, chord.end),
    x_axis,
    y_axis: x_axis.perpendicular() * -direction.sign,
    unit: chord.length() / 2.0,
  }

  tolerance = job.tolerance * aim / frame.unit
  widest = halving_offset(job)
  var fitting = Offsets { low: -widest, high: widest }
  for point in needed {
    local = frame.local(point)
    fitting = if local.y >= 0.0 {
      try fitting.passing(local, tolerance)
    } else {
      (try fitting.mirrored().passing(Point { ..local, y: -local.y }, tolerance)).mirrored()
    }
  }

  offset = nearest_allowed(job, frame, fitting, least_squares_offset(wanted, frame))

  // Near a half circle, a radius that misses a limit only by rounding seems to need a larger offset
  // than the sweep allows. If it's more than that, the rules will find the ends off the circle.
  arc_at(job, frame, try (offset else if job.limits_sweep() { fitting.nearest(0.0) } else { none }))
}

// How far a halved circle's center may be from the chord, before its longer arc turns too far.
fn halving_offset(job: Job) -> F64 {
  if not job.limits_sweep() { return max_halving_offset }
  min(max(-offset_turning(job.max_sweep), 0.0), max_halving_offset)
}

fn arc_at(job: Job, frame: Frame, offset: F64) -> Arc {
  Arc {
    center: frame.origin - frame.y_axis * (offset * frame.unit),
    // The offset already respects the limits, so this only undoes rounding.
    radius: (offset.hypot(1.0) * frame.unit).clamp(job.min_radius, job.max_radius),
    direction: if frame.x_axis.cross(frame.y_axis) > 0.0 { :clockwise } else { :counterclockwise },
  }
}

// The arc bulges toward the point that's farthest from the chord.
fn frame_of(points: [Point]) -> Frame? {
  require not points.is_empty()

  (start, end) = (points[0], points[points.size - 1])
  x_axis = try heading_from(start, end)
  farthest = try points.max_by(point => x_axis.cross(point - start).abs())
  side = if x_axis.cross(farthest - start) > 0.0 { 1.0 } else { -1.0 }
  y_axis = x_axis.perpendicular() * side
  Frame { origin: midpoint(start, end), x_axis, y_axis, unit: distance(start, end) / 2.0 }
}

fn offsets_near(points: [Point], frame: Frame, tolerance: F64) -> Offsets? {
  require not points.is_empty()

  var offsets = Offsets { low: -F64.infinity(), high: F64.infinity() }
  var before = frame.local(points[0])
  for point in points[1..] {
    vertex = frame.local(point)
    offsets = try offsets.passing(midpoint(before, vertex), tolerance)
    offsets = try offsets.passing(vertex, tolerance)
    before = vertex
  }

  offsets
}

// Keeps the offsets whose arcs pass within the tolerance of a point.
//
// An arc that leaves the chord at the angle a has the offset cot(a). It's near enough to (x, y)
// when
// |v.x sin(a) - v.y cos(a)| <= 2 tolerance, where v is `ideal` below. So the angles that work are
// those within asin(2 tolerance / |v|) of v's own.
fn Offsets.passing(self, point: Point, tolerance: F64) -> Offsets? {
  ideal = Point { x: 1.0 + tolerance * tolerance - point.length_squared(), y: 2.0 * point.y }
  sine = 2.0 * tolerance
  cosine_squared = ideal.length_squared() - sine * sine
  if cosine_squared <= 0.0 { return self }  // The point is near an end, which every arc reaches.

  cosine = cosine_squared.sqrt()
  flattest = ideal.rotate(Point { x: cosine, y: -sine })
  roundest = ideal.rotate(Point { x: cosine, y: sine })
  if flattest.y <= 0.0 and roundest.y <= 0.0 { return none }  // It's on the chord's other side.

  low = if roundest.y > 0.0 { max(@low, roundest.x / roundest.y) } else { @low }
  high = if flattest.y > 0.0 { min(@high, flattest.x / flattest.y) } else { @high }
  if low <= high { Offsets { low, high } } else { none }
}

// The offsets of the same circles, as seen from the chord's other side.
fn Offsets.mirrored(self) -> Offsets { Offsets { low: -@high, high: -@low } }

// The offset that best fits the vertices. If they lie on a circle, it gives that very circle.
fn least_squares_offset(points: [Point], frame: Frame) -> F64 {
  var moment = 0.0, weight = 0.0
  for point in points {
    local = frame.local(point)
    moment += local.y * (1.0 - local.length_squared())
    weight += 2.0 * local.y * local.y
  }

  moment / weight
}

// The offset that's nearest to `wanted`, of those that fit and whose radius is within the limits.
fn nearest_allowed(job: Job, frame: Frame, fitting: Offsets, wanted: F64) -> F64? {
  least = offset_for(job.min_radius / frame.unit)
  most = offset_for(job.max_radius / frame.unit)

  // Each radius has two arcs, one on each side of a half turn.
  shorter = Offsets { low: max(fitting.low, least), high: min(fitting.high, most) }
  longer = Offsets { low: max(fitting.low, -most), high: min(fitting.high, -least) }
  (preferred, other) = if wanted >= 0.0 { (shorter, longer) } else { (longer, shorter) }
  preferred.nearest(wanted) else other.nearest(wanted)
}

// A radius that's too small to span the chord gives the half circle, since it may be so only by
// rounding. If it's more than that, the rules will find the arc's ends off its circle.
fn offset_for(radius: F64) -> F64 { (max(radius - 1.0, 0.0) * (radius + 1.0)).sqrt() }

// The offset of the arc that turns this far. A greater one turns less. Past a full turn the tangent
// would start over, as if the sweep were tiny.
fn offset_turning(sweep: F64) -> F64 {
  if sweep < tau { 1.0 / (sweep / 2.0).tan() } else { -F64.infinity() }
}

fn Offsets.nearest(self, wanted: F64) -> F64? {
  if @low <= @high { wanted.clamp(@low, @high) } else { none }
}
