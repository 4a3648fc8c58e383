import vectors { vec2 }

const chord = Piece { start: vec2(1.0, 2.0), end: vec2(11.0, 7.0), shape: :line, first: 3, last: 9 }

fn heading(degrees: F64) -> Heading { vec2(degrees.to_radians().cos(), degrees.to_radians().sin()) }

fn is_along(actual: Heading?, expected: Heading) -> Bool {
  actual is some(found) and (found - expected).length() < 1e-9
}

test "every biarc leaves and arrives as asked, and its pieces share a tangent" {
  (start, end) = (heading(30.0 * F64(each(0..12))), heading(30.0 * F64(each(0..12))))
  family = Family.of(chord, start, end) else panic("the chord has a length")
  run = family.biarc_at(each(0.1, 0.5, 0.75)) else panic("no such biarc doubles back")
  tail = run.final_piece()
  expect run.head.start == chord.start and run.head.end == tail.start and tail.end == chord.end
  expect is_along(run.start_heading(), start) and is_along(run.end_heading(), end)
  expect tail.start_heading() is some(shared) and is_along(run.head.end_heading(), shared)
  expect run.pieces().all(piece => piece.first == 3 and piece.last == 9)
}

test "a straight fraction gives a line and an arc" {
  family = Family.of(chord, heading(0.0), heading(90.0)) else panic("the chord has a length")
  [straight_head, straight_tail] = family.straight_fractions()
  expect family.biarc_at(straight_tail) is none
  run = family.biarc_at(straight_head) else panic("it's a line of 5 and a quarter circle")
  expect run.head.shape is :line and run.head.length().is_near(5.0, 1e-9)
  expect run.final_piece().shape is :arc(arc) and (arc.center - vec2(6.0, 7.0)).length() < 1e-9
}

test "no arc leaves straight away from its end" {
  along = heading_from(chord.start, chord.end) else panic("the chord has a length")
  expect leaving(chord, along) == chord and leaving(chord, -along) is none
}

test "a radius is rounded to a limit only if the arc's joins stay smooth" {
  piece = leaving(chord, heading(each(0.0, 100.0, 170.0))) else panic("it isn't along the chord")
  :arc(arc) = piece.shape else panic("it isn't along the chord")
  miss = each(1e-9, -1e-9, 1e-5, -1e-5)
  limit = arc.radius * (1.0 + miss)
  rounded = rounded_to_limits(piece, limit, limit)
  expect (rounded.shape is :arc(changed) and changed.radius == limit) == (miss.abs() < 1e-6)
  expect rounded.start_heading() is some(after)
    and piece.start_heading() is some(before)
    and distance(before, after) <= slack_angle
}

test "a biarc of a line and a given radius leaves as asked, and its pieces share a tangent" {
  (start, radius) = each((heading(-20.0), 4.0), (heading(60.0), -4.0))
  proposed = each(arc_then_line(chord, start, radius), line_then_arc(chord, start, radius * 1.5))
  run = proposed else panic("the chord's end is in reach")
  expect is_along(run.start_heading(), start) and run.head.flows_into(run.final_piece())
  for piece in run.pieces() {
    :arc(arc) = piece.shape else continue
    expect arc.signed_radius() == if piece == run.head { radius } else { radius * 1.5 }
    expect [piece.start, piece.end].all(end => distance(arc.center, end).is_near(arc.radius, 1e-9))
  }
}

test "no line and arc reach a point that's inside the arc's circle" {
  expect arc_then_line(chord, heading(0.0), 20.0) is none
  expect line_then_arc(chord, heading(0.0), 20.0) is none
}
