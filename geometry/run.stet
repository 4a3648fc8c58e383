// What replaces one range of the polyline: a line, an arc or a biarc.

import ./piece { Heading, Piece, Point, kink_between }

// Only a biarc has a tail. Either of its pieces may be a line, which is an arc with no curvature.
pub data Run { head: Piece, tail: Piece? = none }

pub fn Run.first(self) -> Size { @head.first }
pub fn Run.last(self) -> Size { @head.last }

pub fn Run.final_piece(self) -> Piece { @tail else @head }

pub fn Run.pieces(self) -> List<Piece> {
  if @tail is some(tail) { [@head, tail] } else { [@head] }
}

// The same run, with its range ending at `last`, where the polyline's point is `end`.
pub fn Run.ending_on(self, end: Point, last: Size) -> Run {
  tail = @tail else return Run { head: Piece { ..@head, end, last } }
  Run { head: Piece { ..@head, last }, tail: Piece { ..tail, end, last } }
}

pub fn Run.with_range(self, first: Size, last: Size) -> Run {
  Run {
    head: Piece { ..@head, first, last },
    tail: @tail.map(tail => Piece { ..tail, first, last }),
  }
}

// The same run, with the chord's ends and range.
pub fn Run.spanning(self, chord: Piece) -> Run {
  tail = @tail else return Run { head: Piece { ..chord, shape: @head.shape } }
  Run {
    head: Piece { ..chord, end: tail.start, shape: @head.shape },
    tail: Piece { ..chord, start: tail.start, shape: tail.shape },
  }
}

// The same run, drawn from its other end. Its range stays as it is.
pub fn Run.reversed(self) -> Run {
  tail = @tail else return Run { head: @head.reversed() }
  Run { head: tail.reversed(), tail: @head.reversed() }
}

pub fn Run.is_line(self) -> Bool { @head.shape is :line and @tail is none }

pub fn Run.start_heading(self) -> Heading? { @head.start_heading() }
pub fn Run.end_heading(self) -> Heading? { @final_piece().end_heading() }

pub fn Run.flows_into(self, next: Run) -> Bool { @final_piece().flows_into(next.head) }

// Returns none if a line of no length is at the join.
pub fn Run.kink_into(self, next: Run) -> F64? { kink_between(@end_heading(), next.start_heading()) }

pub fn Run.length(self) -> F64 { @head.length() + (@tail?.length() else 0.0) }

// How far along the run its nearest point to `point` is. It's inline, as the piece's is, so
// that a walk along the run needn't repeat the work that's the same for every point.
pub inline fn Run.position_of(self, point: Point) -> F64 {
  if @tail is some(tail) and tail.distance_to(point) < @head.distance_to(point) {
    @head.length() + tail.position_of(point)
  } else {
    @head.position_of(point)
  }
}
