// Rewrites a finely chopped polyline as a short chain of straight lines and circular arcs.

pub module

import ./geometry/piece

pub type Point = piece.Point
pub type Heading = piece.Heading
pub type Direction = piece.Direction
pub type Arc = piece.Arc
pub type Shape = piece.Shape
pub type Piece = piece.Piece
