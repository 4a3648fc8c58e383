// Puts a loop's vertices in an order that doesn't depend on where their list starts.
//
// The searches count points, so even a repeat can change what they find. A list that starts between
// two repeats has one vertex fewer than it would otherwise, so a ring leaves repeats out.

import ../geometry/piece { Point, distance, heading_from, kink_between }

// A kink of this size is a turn of 60 degrees, which makes a corner.
pub const sharp_turn = 1.0

// A finely chopped stretch's direction is taken over this many tolerances, to even out its noise.
const reach = 4.0

// A long edge is this many times as long as that.
const long_edge = 16.0

// The indexes of the vertices, once round from `start`. Of each vertex and its repeats, this keeps
// one, which is marked if any of them is. So `start` has to be marked if any vertex is.
pub fn distinct(vertices: [Point], is_marked: [Bool], start: Size) -> List<Size> {
  require start < vertices.size and is_marked.size == vertices.size
  claim not result.is_empty() and every at in result { at < vertices.size }

  var kept: List<Size> = [start]
  for edges in 1..vertices.size {
    (before, at) = (kept[kept.size - 1], index_at(start, edges, vertices.size))
    if vertices[at] != vertices[before] {
      kept.push(at)
    } else if is_marked[at] and not is_marked[before] {
      kept[kept.size - 1] = at
    }
  }

  last = kept[kept.size - 1]
  if kept.size > 1 and vertices[last] == vertices[start] { kept.pop() }
  kept
}

// The index of the vertex that's this many edges on from `start`, in a loop of `count` edges.
pub fn index_at(start: Size, edges: Size, count: Size) -> Size {
  require start < count and edges <= count

  if start + edges < count { start + edges } else { start + edges - count }
}

// The vertex at which to begin the search. It's the one with the greatest key, and ties go by the
// keys that follow. Vertices that tie all the way round begin the very same list.
pub fn origin(vertices: [Point]) -> Size {
  require not vertices.is_empty()
  claim result < vertices.size

  count = vertices.size
  keys = List.filled_by(count, at => (abruptness(vertices, at), vertices[at].x, vertices[at].y))

  // If one vertex loses after some ties, so does each vertex that was tied on the way.
  var best = 0, rival = 1, tied = 0
  while rival < count and tied < count {
    decreases (count - best, count - rival, count - tied)

    (ours, theirs) = (keys[index_at(best, tied, count)], keys[index_at(rival, tied, count)])
    if ours == theirs {
      tied += 1
      continue
    }

    if ours > theirs {
      rival += tied + 1
    } else {
      // Some vertex has to win, so this never passes the last one. The `min` only spares a proof.
      best = min(max(best + tied + 1, rival), count - 1)
      rival = best + 1
    }

    tied = 0
  }

  best
}

// How much farther the edge that leaves a vertex goes than the one before it, in its own direction.
// That's large at a corner, and where an unchopped side begins, so a run is likely to start there.
fn abruptness(vertices: [Point], at: Size) -> F64 {
  require at < vertices.size

  count = vertices.size
  (before, after) = (vertices[index_at(at, count - 1, count)], vertices[index_at(at, 1, count)])
  heading = heading_from(vertices[at], after) else return 0.0
  gain = heading.dot((after - vertices[at]) - (vertices[at] - before))

  // A NaN would have no place in the order.
  if gain > 0.0 { gain } else { 0.0 }
}

// Whether a long edge meets a finely chopped stretch here, at a sharp turn that's not beside a
// mark.
//
// The edge that closes a loop often does. A run gets to a known corner in a few tries, where
// finding one takes dozens, so a loop of one arc and that edge would take many times as long as the
// arc.
pub fn is_evident_corner(vertices: [Point], is_marked: [Bool], at: Size, tolerance: F64) -> Bool {
  require at < vertices.size and is_marked.size == vertices.size

  (count, here) = (vertices.size, vertices[at])
  (before, after) = (vertices[index_at(at, count - 1, count)], vertices[index_at(at, 1, count)])
  is_leaving = distance(here, after) > distance(here, before)
  (far, near) = if is_leaving { (after, before) } else { (before, after) }
  longest_step = distance(here, far) / long_edge
  if not (longest_step > max(distance(here, near), reach * tolerance)) { return false }

  // A tight bend starts gently, and noise doesn't last, so the turn has to show both near and far.
  if not is_sharp(far, here, near) { return false }
  for edges in 1..count {
    other = index_at(at, if is_leaving { count - edges } else { edges }, count)
    step = distance(here, vertices[other])
    if step > reach * tolerance {
      return step <= longest_step and is_sharp(far, here, vertices[other])
    }

    if is_marked[other] { return false }
  }

  false
}

fn is_sharp(before: Point, here: Point, after: Point) -> Bool {
  kink_between(heading_from(before, here), heading_from(here, after)) is some(kink)
    and kink >= sharp_turn
}
