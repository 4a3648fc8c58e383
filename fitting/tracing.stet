// Follows a drawing's own sides and round bends, where that's all it has, as a plate does.
//
// The smooth search grows each run as far as the tolerance allows, so it runs on past the start of
// a bend. Getting round from there takes extra arcs, and tighter ones than were drawn, which a
// limit may not allow.

import ../geometry/biarc
import ../geometry/piece { Heading, Point, distance, max_kink, turn_between }
import ../geometry/run { Run }
import ./bends { Bend, Side, overrun }
import ./plain
import ./rules { Job }
import ./two_laps { TwoLaps }

// The slacks that are tried, in tolerances. The first is for exact points.
const slacks = [1e-7, 0.25, 0.5]

// How many times a loop is walked, to find the heading that it comes back with.
const max_laps = 6

// How the sides and bends are divided into runs, with the best first.
type Style =
  // Each is a run of its own. Those only flow into each other if the points are exact.
  | as_drawn
  // A bend and the side after it are one biarc, whose joint needn't be a vertex.
  | paired
  // Each half of a bend is paired with the side next to it. That takes twice the pieces, so it's
  // only for a bend at a radius limit, where the search does badly.
  | halved

// One run, which carries on from the one before to the vertex at `last`. Radii are signed.
type Leg { last: Int, form: Form }
type Form = line | arc | arc_then_line(F64) | line_then_arc(F64)

// A side, and the bends that it joins. There's none where it starts or ends an open polyline.
type Link { from: Bend?, side: Side, to: Bend? }

// A drawing and its bends. A loop's points go round twice, and its first two bends come again.
type Outline { job: Job, bends: [Bend], slack: F64, is_closed: Bool }
  where not job.points.is_empty()
  claim every bend in @bends { bend.first <= bend.last < @job.points.size }

spec fn Outline.has_ranges(self, runs: [Run]) -> Bool {
  every run in runs { run.first() < run.last() < @job.points.size }
}

spec fn Outline.has_bends_of(self, link: Link) -> Bool {
  (if link.from is some(bend) { bend.first <= bend.last < @job.points.size })
    and if link.to is some(bend) { bend.first <= bend.last < @job.points.size }
}

// Proposes runs from `first` to `last`. Returns none if the stretch is better left to the search.
pub fn propose(job: Job, first: Size, last: Size) -> List<Run>? {
  require first < last < job.points.size

  stretch = Job { ..job, points: job.points[first..last + 1] }
  for share in slacks {
    slack = share * job.tolerance
    found = bends.find(stretch, slack) else continue

    // One arc may cover a bend and short sides as well, and the search will find that.
    if found.size == 1 and plain.arc(job, first, last) is not none { return none }
    runs = Outline { job: stretch, bends: found, slack, is_closed: false }.traced() else continue
    return runs.map(run => run.with_range(first + run.first(), first + run.last()))
  }

  none
}

// The runs go once round, from any vertex.
pub fn fit_loop(laps: TwoLaps) -> List<Run>? {
  for share in slacks {
    slack = share * laps.job.tolerance

    // The first curve may only be a side, if the list begins on a bend's last edge.
    curve = bends.next_curve(laps.job, 0, slack) else continue
    second = bends.next_curve(laps.job, curve.last(), slack) else continue
    start = laps.on_first_lap(second.last())
    runs = trace_lap(laps, start, slack) else continue
    return runs.map(run => {
      first = laps.on_first_lap(start + run.first())
      run.with_range(first, first + run.last() - run.first())
    })
  }

  none
}

// The vertex at `start` is just after a bend. The runs' ranges count edges from there.
fn trace_lap(laps: TwoLaps, start: Size, slack: F64) -> List<Run>? {
  require start < laps.count

  lap = laps.lap_from(start)
  found = try bends.find(Job { ..laps.job, points: lap }, slack)
  again = found.first_items(2)
    .map(bend => Bend { ..bend, first: bend.first + laps.count, last: bend.last + laps.count })
  (points, all) = (lap + lap[1..], found + again)
  Outline { job: Job { ..laps.job, points }, bends: all, slack, is_closed: true }.traced()
}

// A paired bend needs a side after it, so a drawing that ends in a bend may have to be traced from
// that end.
fn Outline.traced(self) -> List<Run>? {
  claim if result is some(runs) { @has_ranges(runs) }

  end = @job.points.size - 1
  points = @job.points.reversed()
  mirrored = @bends.reversed().map(bend => Bend {
    first: end - bend.last,
    last: end - bend.first,
    circle: bend.circle.reversed(),
  })

  backward = Outline { ..self, job: Job { ..@job, points }, bends: mirrored }
  for style in Style.all {
    if style is :halved and not @bends.any(bend => @job.is_at_limit(bend.circle.radius)) { break }
    if @in_style(style) is some(runs) { return runs }
    if backward.in_style(style) is some(runs) {
      return runs.reversed()
        .map(run => run.reversed().with_range(end - run.last(), end - run.first()))
    }
  }

  none
}

// Returns none unless the runs keep every rule, and have no kink.
fn Outline.in_style(self, style: Style) -> List<Run>? {
  claim if result is some(runs) { @has_ranges(runs) }

  runs = try if @is_closed { @closed(style) } else { @open(style) }
  for at, run in runs {
    if at > 0 and not runs[at - 1].flows_into(run) { return none }
    _ = try @job.accepted(run)
  }

  runs
}

fn Outline.open(self, style: Style) -> List<Run>? {
  claim if result is some(runs) { @has_ranges(runs) }

  end = @job.points.size - 1
  (head, tail) = (try @bends.first(), try @bends.last())
  (start, finish) = (@job.points[0], @job.points[end])
  var links = try @links_between_bends()
  if @is_outside(head, start) {
    links.insert(0, Link { from: none, side: try Side.from_point(start, head.circle), to: head })
  }

  ends_on_side = @is_outside(tail, finish)
  if ends_on_side {
    links.push(Link { from: tail, side: try Side.to_point(tail.circle, finish), to: none })
  }

  // The search does as well on a lone bend, and on one with a single side unless it's at a limit.
  if links.size < if @job.is_at_limit(head.circle.radius) { 1 } else { 2 } { return none }
  var legs = @legs(links, style)
  if not ends_on_side {
    legs.push(Leg {
      last: end,
      form: if style is :halved { :line_then_arc(@radius_of(tail)) } else { :arc },
    })
  }

  @walk(0, try head.circle.heading_beside(start), legs)
}

// An end of the polyline that's outside the nearest bend's circle has a side leading to that bend.
fn Outline.is_outside(self, bend: Bend, point: Point) -> Bool {
  not (distance(bend.circle.center, point) <= bend.circle.radius + @slack)
}

fn Outline.links_between_bends(self) -> List<Link>? {
  claim if result is some(links) {
    every link in links { @has_bends_of(link) }
  }

  var links = List<Link>()
  for at in 1..@bends.size {
    (from, to) = (@bends[at - 1], @bends[at])
    links.push(Link { from, side: try Side.between(from.circle, to.circle), to })
  }

  links
}

// With every radius fixed, the first heading decides the whole path. Each lap's last heading misses
// it by an angle that's all but linear in it, so the secant method soon closes the gap.
fn Outline.closed(self, style: Style) -> List<Run>? {
  claim if result is some(runs) { @has_ranges(runs) }

  links = try @links_between_bends()
  lead_in = try links.first()
  first = @stop_on(lead_in, style)

  // The first bend is left for the end of the lap, where it comes again.
  legs = @legs(links, style).filter(leg => leg.last > first)
  var turn = 0.0, tried: (F64, F64)? = none
  for _ in 0..max_laps {
    heading = lead_in.side.heading.rotate(Point { x: turn.cos(), y: turn.sin() })
    runs = try @walk(first, heading, legs)
    miss = turn_between(heading, try (try runs.last()).end_heading())
    if miss.abs() <= max_kink / 4.0 { return runs }
    step = if tried is some((earlier, missed)) {
      miss * (turn - earlier) / (missed - miss)
    } else {
      miss
    }

    tried = (turn, miss)
    turn += step
  }

  none
}

// The legs round each link's first bend, if it has one, and along its side.
fn Outline.legs(self, links: [Link], style: Style) -> List<Leg> {
  proved require every link in links { @has_bends_of(link) }

  var legs = List<Leg>()
  for at, link in links {
    last = @stop_on(link, style)
    match link.from {
      none => legs.push(Leg { last, form: :line })
      some(bend) if style is :as_drawn => {
        limit = link.to?.first else (@job.points.size - 1)
        end_of_bend = @nearest(link.side.start, bend.first, limit)
        legs.extend([Leg { last: end_of_bend, form: :arc }, Leg { last, form: :line }])
      }
      some(bend) => {
        // The first link's bend has no side before it.
        if style is :halved and at > 0 {
          legs.push(Leg { last: @middle_of(bend), form: :line_then_arc(@radius_of(bend)) })
        }

        legs.push(Leg { last, form: :arc_then_line(@radius_of(bend)) })
      }
    }
  }

  legs
}

// The vertex at which the run along a side leaves off. A halved bend after it has to have room for
// its own line.
fn Outline.stop_on(self, link: Link, style: Style) -> Size {
  proved require @has_bends_of(link)

  next = link.to else return @job.points.size - 1
  room = if style is :halved { overrun(next.circle, @slack) } else { 0.0 }
  @nearest(link.side.end - link.side.heading * room, link.from?.last else 0, next.first)
}

fn Outline.nearest(self, point: Point, first: Size, last: Size) -> Size {
  require last < @job.points.size

  var best = last
  for at in reverse first..last {
    if distance(@job.points[at], point) < distance(@job.points[best], point) { best = at }
  }

  best
}

// A line and then an arc can't reach a vertex that's inside the arc that starts at once. So this
// takes the outermost one in the bend's middle third.
fn Outline.middle_of(self, bend: Bend) -> Size {
  require bend.first <= bend.last < @job.points.size

  third = (bend.last - bend.first) / 3
  middle = @job.points[bend.first + third..bend.last - third + 1]
  bend.first + third + (middle.find_max_by(each => distance(each, bend.circle.center)) else 0)
}

// A drawing's own radius is often a limit, and rounding would put half its bends on the wrong side.
fn Outline.radius_of(self, bend: Bend) -> F64 {
  min(max(bend.circle.radius, @job.min_radius), @job.max_radius) * bend.circle.direction.sign
}

fn Outline.walk(self, first: Size, start: Heading, legs: [Leg]) -> List<Run>? {
  claim if result is some(runs) { @has_ranges(runs) }

  var runs = List<Run>(), at = first, heading = start
  for leg in legs {
    if not (at < leg.last < @job.points.size) { return none }
    chord = @job.chord(at, leg.last)
    run = match leg.form {
      :line => Run { head: chord }
      :arc => {
        arc = try biarc.leaving(chord, heading)
        Run { head: biarc.rounded_to_limits(arc, @job.min_radius, @job.max_radius) }
      }
      :arc_then_line(radius) => try biarc.arc_then_line(chord, heading, radius)
      :line_then_arc(radius) => try biarc.line_then_arc(chord, heading, radius)
    }

    runs.push(run)
    (at, heading) = (leg.last, try run.end_heading())
  }

  runs
}
