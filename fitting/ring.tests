import vectors { vec2 }

// Few values, so that most keys tie.
fn on_line(cells: [u8]) -> List<Point> { cells.map(cell => vec2(F64(cell % 3), 0.0)) }

fn begun_at(vertices: [Point], at: Size) -> List<Point> { vertices[at..] + vertices[..at] }

// Every start is tried, so the work is quadratic.
type Cells = List<u8> where it.size <= 40

test "a loop has the same origin wherever its list starts" (cells: Cells, copies: u8) {
  vertices =
    on_line(List.filled(1 + copies % 3, cells).flat_map(each => each[..]) + each(List<u8>(), [1]))
  for at in 0..vertices.size {
    other = begun_at(vertices, at)
    expect begun_at(other, origin(other)) == begun_at(vertices, origin(vertices))
  }
}

test "a repeat is only kept if it's marked" {
  vertices = on_line([0, 0, 1, 1, 1, 2, 2, 0])
  marked = List.filled_by(8, at => at is 1 | 3 | 4 | 6)
  expect distinct(vertices, List.filled(8, false), 0) == [0, 2, 5]
  expect distinct(vertices, marked, 1) == [1, 3, 4, 6]
  expect distinct(on_line([1, 1, 1]), List.filled(3, false), 0) == [0]
}
