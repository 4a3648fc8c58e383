// Polylines for the tests. The plates are in plate_shapes.tests.

import arcs { Point, point }
import math { pi, tau }
import random

pub fn polyline(pairs: [(F64, F64)]) -> List<Point> { pairs.map(((x, y)) => point(x, y)) }

// Cuts a curve into `edges` edges, as its parameter goes from 0 to 1.
pub fn chopped(edges: Size, curve: fn(F64) -> Point) -> List<Point> {
  List.filled_by(edges + 1, at => curve(F64(at) / F64(edges)))
}

pub fn polar(radius: F64, angle: F64) -> Point { point(angle.cos(), angle.sin()) * radius }

// Part of a circle around the origin. It's clockwise if `turns` is negative.
pub fn circle(radius: F64, turns: F64, edges: Size) -> List<Point> {
  chopped(edges, t => polar(radius, tau * turns * t))
}

// A whole ellipse of 80 by 30 around the origin.
pub fn ellipse(edges: Size) -> List<Point> {
  chopped(edges, t => point(40.0 * (tau * t).cos(), 15.0 * (tau * t).sin()))
}

// This has more places than rounding keeps, so a rounded hole isn't symmetric about it.
pub const hole_center = point(20.1234, 20.5678)

// The vertices of a hole of radius 5, with one at every degree.
pub fn fine_hole() -> List<Point> { circle(5.0, 1.0, 360)[..360].map(each => hole_center + each) }

// Cuts each edge of a polyline into this many.
pub fn divided(points: [Point], edges: Size) -> List<Point> {
  var fine = copy points[..1]
  for at in 1..points.size {
    fine.extend(chopped(edges, t => points[at - 1].mix(points[at], t))[1..])
  }

  fine
}

// A square from (0, 0) to (20, 20) with a point every 0.5, which starts and ends on (10, 0).
pub fn square() -> List<Point> {
  outline = polyline([(0.0, 0.0), (20.0, 0.0), (20.0, 20.0), (0.0, 20.0), (0.0, 0.0)])
  points = divided(outline, 40).map(each => point(each.x.round_to(1), each.y.round_to(1)))
  points[20..] + points[1..21]
}

// The vertices of a slot of any size and angle, whose edges are all about as long.
pub fn slot(seed: Int) -> List<Point> {
  var rng = random.new(seed)
  (radius, length, tilt) = (1.0 + 9.0 * rng.float(), 5.0 + 50.0 * rng.float(), tau * rng.float())
  edges = rng.between(60, 180)
  end = chopped(edges, t => polar(length / 2.0, tilt) + polar(radius, tilt + pi * (t - 0.5)))
  side_edges = (F64(edges) * length / (pi * radius)).to_int() else panic("it's small")
  with_sides([end, end.map(each => -each)], _ => side_edges)
}

// The vertices of a loop with a straight side after each of the bends.
pub fn with_sides(bends: [List<Point>], side_edges: fn(Int) -> Size) -> List<Point> {
  var vertices = List<Point>()
  for at, bend in bends {
    (end, next, edges) = (bend[bend.size - 1], bends[(at + 1) % bends.size][0], side_edges(at))
    vertices.extend(bend)
    vertices.extend(chopped(edges, t => end.mix(next, t))[1..edges])
  }

  vertices
}

// A smooth path of bends with a straight side between each two. A bend turns either way by 30 to
// 180 degrees, with a point at each degree. A side is one edge, or is chopped.
pub fn bends_and_sides(seed: Int, sides: Size) -> List<Point> {
  var rng = random.new(seed), angle = tau * rng.float()
  var points: List<Point> = [polar(100.0 * rng.float(), tau * rng.float())]
  for at in 0..=sides {
    if at > 0 {
      (start, length) = (points[points.size - 1], 3.0 + 60.0 * rng.float() * rng.float())
      edges = if rng.chance(0.5) { 1 } else { rng.between(2, 100) }
      points.extend(chopped(edges, t => start + polar(length * t, angle))[1..])
    }

    (degrees, sign) = (rng.between(30, 180), if rng.chance(0.5) { 1.0 } else { -1.0 })
    (radius, turn) = (sign * (2.0 + 58.0 * rng.float()), sign * F64(degrees).to_radians())
    center = points[points.size - 1] + polar(radius, angle + pi / 2.0)
    points.extend(chopped(degrees, t => center + polar(radius, angle - pi / 2.0 + t * turn))[1..])
    angle += turn
  }

  points
}

// The vertices of a polygon, not always convex, whose corners are rounded. A bend turns by at least
// 30 degrees, with a point at about each degree. A side is one edge, or is chopped.
pub fn rounded_polygon(seed: Int) -> List<Point> {
  var rng = random.new(seed)
  loop {
    sides = rng.between(3, 8)
    corners = List.filled_by(sides, at => {
      polar(20.0 + 80.0 * rng.float(), tau * (F64(at) + 0.8 * rng.float()) / F64(sides))
    })

    bends = List.filled_by(sides, at => at).filter_map(at => {
      bend_at(
        corners[(at + sides - 1) % sides],
        corners[at],
        corners[(at + 1) % sides],
        rng.float(),
      )
    })

    if bends.size < sides { continue }
    return with_sides(bends, _ => if rng.chance(0.5) { 1 } else { rng.between(2, 100) })
  }
}

// Its radius is from 2 to as much as there's room for, as `size` goes from 0 to 1.
fn bend_at(before: Point, corner: Point, after: Point, size: F64) -> List<Point>? {
  (arriving, leaving) = (corner - before, after - corner)
  turn = arriving.cross(leaving).atan2(arriving.dot(leaving))
  setback = (turn.abs() / 2.0).tan()
  room = 0.45 * min(arriving.length(), leaving.length()) / setback
  if turn.abs() < pi / 6.0 or room < 2.0 { return none }

  (radius, heading) = (2.0 + (min(room, 60.0) - 2.0) * size, arriving / arriving.length())
  spoke = heading.perpendicular() * -radius.copysign(turn)
  center = corner - heading * (radius * setback) - spoke
  chopped(try turn.abs().to_degrees().to_int(), t => center + spoke.rotate(polar(1.0, turn * t)))
}

// A random path of straights, bends and sharp turns, chopped unevenly.
pub fn wandering(seed: Int, legs: Size) -> List<Point> {
  var rng = random.new(seed), points = [point(0.0, 0.0)] + List<Point>(), angle = 0.0
  for _ in 0..legs {
    if rng.chance(0.2) { angle += tau * rng.float() }
    bend = if rng.chance(0.3) { 0.0 } else { 0.4 * (rng.float() - 0.5) }
    step = 0.02 + rng.float()
    for _ in 0..rng.between(1, 40) {
      angle += bend
      points.push(points[points.size - 1] + polar(step, angle))
    }
  }

  points
}

// Moves each point by up to `amount` along each axis.
pub fn shaken(points: [Point], amount: F64, seed: Int) -> List<Point> {
  var rng = random.new(seed)
  points.map(each => each + point(rng.float() - 0.5, rng.float() - 0.5) * (2.0 * amount))
}

// Turns the points about the origin.
pub fn turned(points: [Point], degrees: F64) -> List<Point> {
  points.map(each => each.rotate(polar(1.0, degrees.to_radians())))
}

// Rounds each coordinate to this many decimal places, as an export does.
pub fn rounded(points: [Point], places: Int = 3) -> List<Point> {
  points.map(each => point(each.x.round_to(places), each.y.round_to(places)))
}

// Points on a small grid, so that ties, repeats and reversals are common.
pub fn on_grid(cells: [(u8, u8)]) -> List<Point> {
  cells.map(((x, y)) => point(F64(x % 6), F64(y % 6)))
}

// A closed outline with no noise and no corners: a circle of radius 30, with up to four ripples.
pub fn wavy_outline(seed: Int) -> List<Point> {
  var rng = random.new(seed)
  edges = rng.between(600, 4000)
  ripples = List.filled_by(rng.between(1, 4), _ => {
    Ripple { lobes: F64(rng.between(2, 12)), height: 3.0 * rng.float(), phase: tau * rng.float() }
  })

  chopped(edges, t => {
    var radius = 30.0
    for each in ripples {
      radius += each.height * (each.lobes * tau * t + each.phase).sin()
    }

    polar(radius, tau * t)
  })
}

type Ripple { lobes: F64, height: F64, phase: F64 }
