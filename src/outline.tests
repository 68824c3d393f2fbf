import random
import ./geometry { vector }
import ./model

type Cell = Int where 0 <= it <= 4

fn outline(corners: [(Int, Int)]) -> List<Vector> { corners.map(((x, y)) => vector(x, y, 0)) }

test "a bend, or a corner in a straight side, is no clash" {
  expect clashing_sides(outline([(0, 0), (2, 0), (4, 0), (4, 2), (2, 2), (2, 4), (0, 4)])) is none
}

test "sides clash if they cross, touch, double back or have no length" {
  expect clashing_sides(outline([(0, 0), (4, 4), (4, 0), (0, 4)])) == (0, 2)
  expect clashing_sides(outline([(0, 0), (4, 0), (4, 4), (2, 0), (0, 4)])) == (0, 2)
  expect clashing_sides(outline([(0, 0), (4, 0), (2, 0), (2, 4)])) == (0, 1)
  expect clashing_sides(outline([(0, 0), (4, 0), (4, 0), (2, 4)])) == (0, 1)
  expect clashing_sides(outline([(0, 0), (2, 0), (4, 0)])) == (0, 2)
}

// Two sides share a point only if they share one of these, since a crossing of two sides that are
// at most 2 by 2 is a whole number of 840ths along each.
fn points_on(corners: [(Int, Int)], side: Size) -> Set<(Int, Int)> {
  ((x0, y0), (x1, y1)) = (corners[side], corners[(side + 1) % corners.size])
  Set.of(List.filled_by(841, i => (840 * x0 + i * (x1 - x0), 840 * y0 + i * (y1 - y0))))
}

test "two sides clash exactly when they share more than a corner that joins them" (seed: u64) {
  set_time_limit(120s)
  var rng = random.new(seed)
  corners = List.filled_by(3 + rng.below(4), _ => (rng.below(3), rng.below(3)))
  sides = List.filled_by(corners.size, side => points_on(corners, side))
  for second in 1..corners.size {
    for first in 0..second {
      shared_points = sides[first].intersection(sides[second]).size
      are_joined = second - first == 1 or second - first == corners.size - 1
      has_no_length = sides[first].size == 1 or sides[second].size == 1
      expect sides_clash(outline(corners), first, second)
        == if are_joined { shared_points > 1 or has_no_length } else { shared_points > 0 }
    }
  }
}

// Inserts each cell wherever it first fits, which makes bent outlines with many corners in line.
fn grown_outline(cells: [(Cell, Cell)]) -> List<(Int, Int)> {
  var corners: List<(Int, Int)> = [(1, 1), (3, 1), (2, 3)]
  for (x, y) in cells {
    for at in 0..corners.size {
      corners.insert(at, (x, y))
      if clashing_sides(outline(corners)) is none { break }
      _ = corners.remove(at)
    }
  }

  corners
}

test "the triangles cover the outline once, and nothing else" (
  cells: [(Cell, Cell); 10],
  is_clockwise: Bool,
) {
  var corners = grown_outline(cells)
  if is_clockwise { corners.reverse() }
  triangles = triangulate(outline(corners)).map(ear => [0, 1, 2].map(i => corners[ear[i]]))

  // These spots are on no line between two cells.
  for column in 0..16 {
    for row in 0..16 {
      (x, y) = (F64(column) / 4.0 + 0.1031, F64(row) / 4.0 + 0.0573)
      covers = triangles.count(triangle => model.contains(triangle, x, y))
      expect covers == if model.contains(corners, x, y) { 1 } else { 0 }
    }
  }
}

test "an outline contains what's inside it or on it" (cells: [(Cell, Cell); 6], x: Cell, y: Cell) {
  corners = grown_outline(cells)
  is_on = corners.has((x, y)) or List.filled_by(corners.size, i => i).any(i => {
    ((x0, y0), (x1, y1)) = (corners[i], corners[(i + 1) % corners.size])
    (x1 - x0) * (y - y0) == (y1 - y0) * (x - x0)
      and min(x0, x1) <= x <= max(x0, x1)
      and min(y0, y1) <= y <= max(y0, y1)
  })

  expect contains(outline(corners), vector(x, y, 0))
    == (is_on or model.contains(corners, F64(x), F64(y)))
}
