// Follows a drawing's own sides and round bends, where that's all it has, as a plate does.
//
// The smooth search grows each run as far as the tolerance allows, so it runs on past the start of
// a bend. Getting round from there takes extra arcs, and tighter ones than were drawn, which a
// limit may not allow.

import ../geometry/biarc
import ../geometry/piece { Arc, Heading, Point, distance }
import ../geometry/run { Run }
import ./bends { Bend, Side }
import ./plain
import ./rules { Job }

// The slacks that are tried, in tolerances. The first is for exact points.
const slacks = [1e-7, 0.25, 0.5]

// One run, which carries on from the one before to the vertex at `last`.
type Leg { last: Int, form: Form }
type Form = line | arc

// A drawing and its bends. A loop's points go round twice, and its first two bends come again.
type Outline { job: Job, bends: [Bend], slack: F64, is_closed: Bool }
  claim every bend in @bends { bend.first <= bend.last < @job.points.size }

spec fn Outline.has_ranges(self, runs: [Run]) -> Bool {
  every run in runs { run.first() < run.last() < @job.points.size }
}

// Proposes runs from `first` to `last`, or none at all.
pub fn propose(job: Job, first: Size, last: Size) -> List<Run> {
  require first < last < job.points.size

  stretch = Job { ..job, points: job.points[first..last + 1] }
  for share in slacks {
    slack = share * job.tolerance
    found = bends.find(stretch, slack) else continue

    // One arc may cover a bend and short sides as well, and the search will find that.
    if found.size == 1 and plain.arc(job, first, last) is not none { break }
    runs = Outline { job: stretch, bends: found, slack, is_closed: false }.traced() else continue
    return runs.map(run => run.with_range(first + run.first(), first + run.last()))
  }

  []
}

// The job's points go twice round a loop of `count` edges. The runs go once round.
pub fn fit_loop(job: Job, count: Size) -> List<Run>? {
  require count > 0 and job.points.size == 2 * count + 1

  for share in slacks {
    slack = share * job.tolerance

    // The first curve may only be a side, if the list begins on a bend's last edge.
    curve = bends.next_curve(job, 0, slack) else continue
    start = (bends.next_curve(job, curve.last(), slack) else continue).last() % count
    runs = lap_from(job, start, count, slack) else continue
    return runs.map(
      run => run.with_range((start + run.first()) % count, (start + run.last()) % count)
    )
  }

  none
}

// The vertex at `start` is just after a bend. The runs' ranges count edges from there.
fn lap_from(job: Job, start: Size, count: Size, slack: F64) -> List<Run>? {
  require start < count and job.points.size == 2 * count + 1

  lap = job.points[start..start + count + 1]
  found = try bends.find(Job { ..job, points: lap }, slack)
  again = found.first_items(2)
    .map(bend => Bend { ..bend, first: bend.first + count, last: bend.last + count })
  (points, all) = (lap + lap[1..], found + again)
  Outline { job: Job { ..job, points }, bends: all, slack, is_closed: true }.traced()
}

// Returns none unless the runs keep every rule, and have no kink.
fn Outline.traced(self) -> List<Run>? {
  claim if result is some(runs) { @has_ranges(runs) }

  runs = try if @is_closed { @closed() } else { @open() }
  for at, run in runs {
    if at > 0 and not runs[at - 1].flows_into(run) { return none }
    _ = try @job.accepted(run)
  }

  runs
}

fn Outline.open(self) -> List<Run>? {
  claim if result is some(runs) { @has_ranges(runs) }

  end = @job.points.size - 1
  (head, tail) = (try @bends.first(), try @bends.last())
  (lead_in, lead_out) = (@end_beside(head, 0), @end_beside(tail, end))
  var all: List<Bend> = copy @bends
  if lead_in is some(bend) { all.insert(0, bend) }
  if lead_out is some(bend) { all.push(bend) }

  // The search does as well on a lone bend, and on one with a single side.
  if all.size < 3 { return none }
  var legs = try @legs(all)
  if lead_out is none { legs.push(Leg { last: end, form: :arc }) }
  @walk(0, try head.circle.heading_beside(@job.points[0]), legs)
}

// An end of the polyline as a bend of no radius, unless it's on the bend that's next to it.
fn Outline.end_beside(self, bend: Bend, at: Size) -> Bend? {
  require at < @job.points.size

  point = @job.points[at]
  if distance(bend.circle.center, point) <= bend.circle.radius + @slack { return none }
  Bend { first: at, last: at, circle: Arc.about(point, 0.0) }
}

fn Outline.closed(self) -> List<Run>? {
  claim if result is some(runs) { @has_ranges(runs) }

  [before, bend, ..] = @bends else return none
  side = try Side.between(before.circle, bend.circle)
  first = @stop_before(bend, before, side)

  // The first bend is left for the end of the lap, where it comes again.
  legs = (try @legs(@bends)).filter(leg => leg.last > first)
  runs = try @walk(first, side.heading, legs)
  if (try runs.last()).flows_into(runs[0]) { runs } else { none }
}

// The legs from within the first bend to just before the last.
fn Outline.legs(self, all: [Bend]) -> List<Leg>? {
  proved require every bend in all { bend.first <= bend.last < @job.points.size }

  var legs = List<Leg>()
  for at in 1..all.size {
    (bend, next) = (all[at - 1], all[at])
    side = try Side.between(bend.circle, next.circle)
    last = @stop_before(next, bend, side)
    if bend.circle.radius == 0.0 {
      legs.push(Leg { last, form: :line })
    } else {
      legs.extend([
        Leg { last: @nearest(side.start, bend.first, next.first), form: :arc },
        Leg { last, form: :line },
      ])
    }
  }

  legs
}

// The vertex at which a run leaves off before a bend.
fn Outline.stop_before(self, bend: Bend, before: Bend, side: Side) -> Size {
  require bend.first < @job.points.size

  if bend.circle.radius == 0.0 { return bend.first }
  @nearest(side.end, before.last, bend.first)
}

fn Outline.nearest(self, point: Point, first: Size, last: Size) -> Size {
  require last < @job.points.size

  var best = last
  for at in reverse first..last {
    if distance(@job.points[at], point) < distance(@job.points[best], point) { best = at }
  }

  best
}

fn Outline.walk(self, first: Size, start: Heading, legs: [Leg]) -> List<Run>? {
  claim if result is some(runs) { @has_ranges(runs) }

  var runs = List<Run>(), at = first, heading = start
  for leg in legs {
    if not (at < leg.last < @job.points.size) { return none }
    chord = @job.chord(at, leg.last)
    run = match leg.form {
      :line => Run { head: chord }
      :arc => {
        arc = try biarc.leaving(chord, heading)
        Run { head: biarc.rounded_to_limits(arc, @job.min_radius, @job.max_radius) }
      }
    }

    runs.push(run)
    (at, heading) = (leg.last, try run.end_heading())
  }

  runs
}
