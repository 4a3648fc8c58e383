// Moves the stops that divide a round bend, so that the biarcs between them keep a radius limit.
//
// A biarc has to pass through its stops, so rounding them changes its radii. Where the bend's own
// radius is the limit, it takes stops that happen to be rounded the right way.

import ../geometry/biarc { Family }
import ../geometry/piece { Heading, Piece }
import ./rules { Job }
import ./tangents

// In each round, every stop is tried on about this many vertices to either side.
const tries = 32

// A round aims this many tolerances inside the limits. One stop can't make room for the others, so
// some rounds move them all to the safe side.
const margins = [0.0, 0.1, 0.03, 0.01, 0.0, 0.0]

// A part may get longer by `spare` times its even length. The first and last stops stay.
pub fn within_limits(job: Job, even: [Size], spare: F64) -> List<Size> {
  proved require every stop in even { stop < job.points.size }
  claim result.size == even.size and every stop in result { stop < job.points.size }
  claim result.first() == even.first() and result.last() == even.last()

  var stops: List<Size> = copy even
  for round, margin in margins {
    if excess(job, stops, 0, stops.size) == 0.0 { break }
    room = margin * job.tolerance
    tighter = Job { ..job, min_radius: job.min_radius + room, max_radius: job.max_radius - room }
    for at in 1..stops.size - 1 {
      edges = F64(even[at + 1] - even[at - 1]) / 2.0
      reach = (edges * min(spare, 0.5)).to_int_clamped(0, job.points.size)
      stride = reach / tries + 1
      shift(tighter, edit stops, at, even[at] - reach + round % stride, even[at] + reach, stride)
    }
  }

  stops
}

// Moves one stop to the best vertex that's tried from `first` to `last`.
fn shift(job: Job, edit stops: [Size], at: Size, first: Int, last: Int, stride: Size) {
  require 0 < at < stops.size - 1 and stride > 0
  proved require every stop in stops { stop < job.points.size }
  claim every stop in stops { stop < job.points.size }
  claim every other in 0..stops.size { other == at or stops[other] == (old stops)[other] }

  (from, to) = (max(first, stops[at - 1] + 1), min(last, stops[at + 1] - 1))

  // A stop has a bearing on the headings next to it, and so on two parts to either side.
  var best = stops[at], least = excess(job, stops, at - 2, 4)
  for vertex in from..to + 1 by stride {
    if least == 0.0 { break }
    stops[at] = vertex
    total = excess(job, stops, at - 2, 4)
    if total < least { (best, least) = (vertex, total) }
  }

  stops[at] = best
}

// The heading of the circle through a stop and the two that are nearest to it.
pub fn heading_at(job: Job, stops: [Size], at: Size) -> Heading? {
  require at < stops.size
  proved require every stop in stops { stop < job.points.size }

  last = stops.size - 1
  if last < 2 { return none }
  is_loop = job.points[stops[0]] == job.points[stops[last]]
  var before = stops[if at > 0 { at - 1 } else if is_loop { last - 1 } else { 2 }]
  var after = stops[if at < last { at + 1 } else if is_loop { 1 } else { last - 2 }]

  // A loop in two parts has no third stop, so a vertex in its first part stands in.
  if is_loop and last == 2 {
    if at == 1 { before = (stops[0] + stops[1]) / 2 } else { after = (stops[0] + stops[1]) / 2 }
  }

  tangents.tangent_of_circle(job.points[before], job.points[stops[at]], job.points[after])
}

// How far outside the limits the biarcs of up to `count` parts are, going round from `first`.
fn excess(job: Job, stops: [Size], first: Int, count: Size) -> F64 {
  require -1 <= first <= stops.size
  proved require every stop in stops { stop < job.points.size }

  parts = stops.size - 1
  var total = 0.0
  for step in 0..min(parts, count) {
    total += (excess_of_part(job, stops, (first + step).floor_mod(parts)) else F64.infinity())
  }

  total
}

// Returns none if the part has no biarc, or one that turns too far.
fn excess_of_part(job: Job, stops: [Size], part: Size) -> F64? {
  require part + 1 < stops.size
  proved require every stop in stops { stop < job.points.size }

  (start, end) = (try heading_at(job, stops, part), try heading_at(job, stops, part + 1))
  family = try Family.of(job.chord(stops[part], stops[part + 1]), start, end)
  run = try family.biarc_at(0.5)
  (try excess_of_arc(job, run.head)) + try excess_of_arc(job, run.final_piece())
}

fn excess_of_arc(job: Job, piece: Piece) -> F64? {
  :arc(arc) = piece.shape else return none
  if piece.sweep().abs() > job.widest_sweep() { return none }
  max(max(job.min_radius - arc.radius, arc.radius - job.max_radius), 0.0).powi(2)
}
