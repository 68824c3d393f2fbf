import ./geometry { vector }
import ./model

type Cell = Int where 0 <= it <= 4

fn outline(corners: [(Int, Int)]) -> List<Vector> { corners.map(((x, y)) => vector(x, y, 0)) }

test "a bend, or a corner in a straight side, is no clash" {
  expect clashing_sides(outline([(0, 0), (2, 0), (4, 0), (4, 2), (2, 2), (2, 4), (0, 4)])) is none
}

test "sides clash if they cross, touch, double back or have no length" {
  expect clashing_sides(outline([(0, 0), (4, 4), (4, 0), (0, 4)])) == (0, 2)
  expect clashing_sides(outline([(0, 0), (4, 0), (4, 4), (2, 0), (0, 4)])) == (0, 2)
  expect clashing_sides(outline([(0, 0), (4, 0), (2, 0), (2, 4)])) == (0, 1)
  expect clashing_sides(outline([(0, 0), (4, 0), (4, 0), (2, 4)])) == (0, 1)
  expect clashing_sides(outline([(0, 0), (2, 0), (4, 0)])) == (0, 2)
}

// Inserts each cell wherever it first fits, which makes bent outlines with many corners in line.
fn grown_outline(cells: [(Cell, Cell)]) -> List<(Int, Int)> {
  var corners: List<(Int, Int)> = [(1, 1), (3, 1), (2, 3)]
  for (x, y) in cells {
    for at in 0..corners.size {
      corners.insert(at, (x, y))
      if clashing_sides(outline(corners)) is none { break }
      _ = corners.remove(at)
    }
  }

  corners
}

test "the triangles cover the outline once, and nothing else" (
  cells: [(Cell, Cell); 10],
  is_clockwise: Bool,
) {
  var corners = grown_outline(cells)
  if is_clockwise { corners.reverse() }
  triangles = triangulate(outline(corners)).map(ear => [0, 1, 2].map(i => corners[ear[i]]))

  // These spots are on no line between two cells.
  for column in 0..16 {
    for row in 0..16 {
      (x, y) = (F64(column) / 4.0 + 0.1031, F64(row) / 4.0 + 0.0573)
      covers = triangles.count(triangle => model.contains(triangle, x, y))
      expect covers == if model.contains(corners, x, y) { 1 } else { 0 }
    }
  }
}

test "an outline contains what's inside it or on it" (cells: [(Cell, Cell); 6], x: Cell, y: Cell) {
  corners = grown_outline(cells)
  is_on = corners.has((x, y)) or List.filled_by(corners.size, i => i).any(i => {
    ((x0, y0), (x1, y1)) = (corners[i], corners[(i + 1) % corners.size])
    (x1 - x0) * (y - y0) == (y1 - y0) * (x - x0)
      and min(x0, x1) <= x <= max(x0, x1)
      and min(y0, y1) <= y <= max(y0, y1)
  })

  expect contains(outline(corners), vector(x, y, 0))
    == (is_on or model.contains(corners, F64(x), F64(y)))
}
