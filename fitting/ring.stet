// Puts a loop's vertices in an order that doesn't depend on where their list starts.
//
// The searches count points, so even a repeat can change what they find. A list that starts between
// two repeats has one vertex fewer than it would otherwise, so a ring leaves repeats out.

import ../geometry/piece { Point, heading_from }

// The indexes of the vertices, once round from `start`. Of each vertex and its repeats, this keeps
// those that are marked, or else one.
pub fn distinct(vertices: [Point], is_marked: [Bool], start: Size) -> List<Size> {
  require start < vertices.size and is_marked.size == vertices.size
  claim not result.is_empty() and every at in result { at < vertices.size }

  var kept: List<Size> = [start]
  for edges in 1..vertices.size {
    (before, at) = (kept[kept.size - 1], index_at(start, edges, vertices.size))
    if vertices[at] != vertices[before] or (is_marked[at] and is_marked[before]) {
      kept.push(at)
    } else if is_marked[at] {
      kept[kept.size - 1] = at
    }
  }

  last = kept[kept.size - 1]
  if kept.size > 1 and vertices[last] == vertices[start] and not is_marked[last] { kept.pop() }
  kept
}

// The index of the vertex that's this many edges on from `start`, in a loop of `count` edges.
pub fn index_at(start: Size, edges: Size, count: Size) -> Size {
  require start < count and edges <= count

  if start + edges < count { start + edges } else { start + edges - count }
}

// The vertex at which to begin the search. It's the one with the greatest key, and ties go by the
// keys that follow. Vertices that tie all the way round begin the very same list.
pub fn origin(vertices: [Point]) -> Size {
  require not vertices.is_empty()
  claim result < vertices.size

  count = vertices.size
  keys = List.filled_by(count, at => (abruptness(vertices, at), vertices[at].x, vertices[at].y))

  // If one vertex loses after some ties, so does each vertex that was tied on the way.
  var best = 0, rival = 1, tied = 0
  while rival < count and tied < count {
    decreases (count - best, count - rival, count - tied)
    invariant 0 <= best < rival and best < count

    (ours, theirs) = (keys[index_at(best, tied, count)], keys[index_at(rival, tied, count)])
    if ours == theirs {
      tied += 1
      continue
    }

    if ours > theirs {
      rival += tied + 1
    } else {
      // Some vertex has to win, so this never passes the last one. The `min` only spares a proof.
      best = min(max(best + tied + 1, rival), count - 1)
      rival = best + 1
    }

    tied = 0
  }

  best
}

// How much farther the edge that leaves a vertex goes than the one before it, in its own direction.
// That's large at a corner, and where an unchopped side begins, so a run is likely to start there.
fn abruptness(vertices: [Point], at: Size) -> F64 {
  require at < vertices.size

  count = vertices.size
  (before, after) = (vertices[index_at(at, count - 1, count)], vertices[index_at(at, 1, count)])
  heading = heading_from(vertices[at], after) else return 0.0
  gain = heading.dot((after - vertices[at]) - (vertices[at] - before))

  // A NaN would have no place in the order.
  if gain > 0.0 { gain } else { 0.0 }
}
