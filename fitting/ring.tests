import vectors { vec2 }

// Few values, so that most keys tie.
fn on_line(cells: [u8]) -> List<Point> { cells.map(cell => vec2(F64(cell % 3), 0.0)) }

fn begun_at(vertices: [Point], at: Size) -> List<Point> { vertices[at..] + vertices[..at] }

// Every start is tried, so the work is quadratic.
type Cells = List<u8> where it.size <= 40

test "a loop has the same origin wherever its list starts" (cells: Cells, copies: u8) {
  vertices =
    on_line(List.filled(1 + copies % 3, cells).flat_map(each => each[..]) + each(List<u8>(), [1]))
  for at in 0..vertices.size {
    other = begun_at(vertices, at)
    expect begun_at(other, origin(other)) == begun_at(vertices, origin(vertices))
  }
}

test "only one of a vertex's repeats is kept, and a marked one if there is one" {
  vertices = on_line([0, 0, 1, 1, 1, 2, 2, 0])
  marked = List.filled_by(8, at => at is 1 | 3 | 4 | 6)
  expect distinct(vertices, List.filled(8, false), 0) == [0, 2, 5]
  expect distinct(vertices, marked, 1) == [1, 3, 6]
  expect distinct(on_line([1, 1, 1]), List.filled(3, false), 0) == [0]
}

// A stretch that's chopped every 0.01 and turns by this angle from a long edge, which ends at 0.
fn after_long_edge(degrees: F64) -> List<Point> {
  heading = vec2(degrees.to_radians().cos(), degrees.to_radians().sin())
  List.filled_by(100, at => heading * (0.01 * F64(at))) + [vec2(-10.0, 0.0)]
}

test "a sharp turn at either end of a long edge is an evident corner, unless a mark is beside it" {
  (vertices, unmarked) = (after_long_edge(90.0), List.filled(101, false))
  expect is_evident_corner(vertices, unmarked, 0, 0.01)
  expect is_evident_corner(vertices.reversed(), unmarked, 100, 0.01)
  expect not is_evident_corner(vertices, unmarked, each(1..99), 0.01)
  expect not is_evident_corner(vertices, List.filled_by(101, at => at == 1), 0, 0.01)
  expect not is_evident_corner(after_long_edge(50.0), unmarked, 0, 0.01)
}

test "a tight bend after a long edge isn't a corner" {
  bend =
    List.filled_by(31, at => vec2((F64(at) / 10.0).sin(), 1.0 - (F64(at) / 10.0).cos()) * 0.022)
  expect not is_evident_corner(bend + [vec2(-10.0, 0.0)], List.filled(32, false), 0, 0.01)
}

// Comparing each start with every other would take billions of steps.
test "an origin is found quickly among many ties" {
  vertices = on_line(List.filled_by(100_001, at => if at == 50_000 { 2 } else { u8(at % 2) }))
  expect origin(vertices) is 49_999 | 50_000
}
