// Compares what's cut from a loop when its list is written in different ways.

import arcs { Options, Piece, Point }
import ./oracle { checked_fit }

// Checks that the list gives the same pieces, in the same order round the loop, if it's begun at
// each of these vertices.
pub fn expect_same_cuts(vertices: [Point], options: Options, starts: [Int]) {
  expected = without_ranges(checked_fit(vertices, options))
  for start in starts {
    corners = options.corners.map(corner => (corner - start).floor_mod(vertices.size))
    begun = vertices[start..] + vertices[..start]
    cuts = without_ranges(arcs.fit(begun, Options { ..options, corners }))
    if corners.is_empty() or cuts.is_empty() {
      expect cuts == expected
    } else {
      expect every_index(cuts.size).any(at => cuts[at..] + cuts[..at] == expected)
    }
  }
}

pub fn without_ranges(pieces: [Piece]) -> List<Piece> {
  pieces.map(piece => Piece { ..piece, first: 0, last: 0 })
}

pub fn every_index(size: Size) -> List<Int> { List.filled_by(size, at => at) }
