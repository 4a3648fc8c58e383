// Builds arcs and biarcs that leave and arrive in given directions.

import ./piece {
  Arc, Heading, Piece, Point, distance, heading_from, max_kink, midpoint, turn_between,
}
import ./run { Run }

// A piece's ends may be turned by this angle, to make it a line or to bring its radius within the
// limits. It's well under max_kink, so that the piece's joins are still smooth.
const slack_angle = max_kink / 4.0

// Bends a chord into the arc that starts in the given direction.
pub fn leaving(chord: Piece, heading: Heading) -> Piece? {
  bend(chord, chord.start, chord.end, heading)
}

// Bends a chord into the arc that ends in the given direction.
fn arriving(chord: Piece, heading: Heading) -> Piece? {
  bend(chord, chord.end, chord.start, heading)
}

fn bend(chord: Piece, pinned_end: Point, other_end: Point, heading: Heading) -> Piece? {
  sine = heading.cross(try heading_from(pinned_end, other_end))
  if sine.abs() <= slack_angle {
    return if heading.dot(chord.end - chord.start) > 0.0 { chord } else { none }
  }

  // It's positive if the center is on the left.
  radius = distance(pinned_end, other_end) / (2.0 * sine)
  Piece { ..chord, shape: :arc(Arc.about(pinned_end + heading.perpendicular() * radius, radius)) }
}

// Gives an arc the nearest radius within the limits, if that barely turns its ends. A drawing's own
// radius is often the limit, and rounding would put half of its arcs on the wrong side.
pub fn rounded_to_limits(piece: Piece, min_radius: F64, max_radius: F64) -> Piece {
  :arc(arc) = piece.shape else return piece
  radius = min(max(arc.radius, min_radius), max_radius)
  if radius == arc.radius { return piece }

  middle = midpoint(piece.start, piece.end)
  across = (heading_from(piece.start, piece.end) else return piece).perpendicular()
  sine = min(distance(piece.start, middle) / radius, 1.0)
  offset = (radius * (1.0 - sine * sine).sqrt()).copysign(across.dot(arc.center - middle))
  center = middle + across * offset
  turn = distance((piece.start - center) / radius, (piece.start - arc.center) / arc.radius)
  if not (turn <= slack_angle) { return piece }
  Piece { ..piece, shape: :arc(Arc { ..arc, center, radius }) }
}

// The biarc that starts in the given direction with an arc of the given radius, and then goes
// straight on to the chord's end. The radius is positive for a turn to the left.
pub fn arc_then_line(chord: Piece, heading: Heading, radius: F64) -> Run? {
  arc = Arc.about(chord.start + heading.perpendicular() * radius, radius)
  joint = arc.point_at(try common_tangent(arc, Arc.about(chord.end, 0.0)))
  Run {
    head: Piece { ..chord, end: joint, shape: :arc(arc) },
    tail: Piece { ..chord, start: joint },
  }
}

// The same, but it starts with the line. Its arc turns by up to half a turn.
pub fn line_then_arc(chord: Piece, heading: Heading, radius: F64) -> Run? {
  span = chord.end - chord.start
  rise = heading.cross(span) / radius
  length = heading.dot(span) - radius.abs() * (rise * (2.0 - rise)).sqrt()
  if not (length > 0.0) { return none }
  joint = chord.start + heading * length
  arc = Arc.about(joint + heading.perpendicular() * radius, radius)
  Run {
    head: Piece { ..chord, end: joint },
    tail: Piece { ..chord, start: joint, shape: :arc(arc) },
  }
}

// The direction of the line that leaves one circle and joins another, with no kink at either.
pub fn common_tangent(from: Arc, to: Arc) -> Heading? {
  sine = (from.signed_radius() - to.signed_radius()) / distance(from.center, to.center)
  if not (sine.abs() < 1.0) { return none }
  (try heading_from(from.center, to.center)).rotate(Point {
    x: (1.0 - sine * sine).sqrt(),
    y: sine,
  })
}

// All the biarcs that join a chord's ends in two given directions.
//
// Their joints lie on one arc between those ends, which turns as far as the two directions differ.
// So a fraction of the way along that arc picks one biarc.
pub type Family {
  chord: Piece,
  start_heading: Heading,
  end_heading: Heading,

  // The headings' angles from the chord.
  start_angle: F64,
  end_angle: F64,
}

pub fn Family.of(chord: Piece, start_heading: Heading, end_heading: Heading) -> Family? {
  along = try heading_from(chord.start, chord.end)
  (start_angle, end_angle) = (turn_between(along, start_heading), turn_between(along, end_heading))
  Family { chord, start_heading, end_heading, start_angle, end_angle }
}

// The angle at which the arc of joints leaves the chord.
fn Family.joint_angle(self) -> F64 { (@start_angle - @end_angle) / 2.0 }

// The fractions at which the head is a line, and at which the tail is. They may be out of range.
pub fn Family.straight_fractions(self) -> [F64; 2] {
  [1.0 - @start_angle / @joint_angle(), -@end_angle / @joint_angle()]
}

// Returns none unless the fraction is strictly between 0 and 1.
pub fn Family.biarc_at(self, fraction: F64) -> Run? {
  if not (0.0 < fraction < 1.0) { return none }
  angle = @joint_angle()
  reach = if angle == 0.0 { fraction } else { (angle * fraction).sin() / angle.sin() }
  bearing = angle * (1.0 - fraction)
  toward_joint = (@chord.end - @chord.start).rotate(Point { x: bearing.cos(), y: bearing.sin() })
  joint = @chord.start + toward_joint * reach
  Run {
    head: try leaving(Piece { ..@chord, end: joint }, @start_heading),
    tail: try arriving(Piece { ..@chord, start: joint }, @end_heading),
  }
}
