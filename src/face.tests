import ./model

fn cut(corners: [(Int, Int, Int)]) -> List<Triangle> {
  Face(corners.map(((x, y, z)) => vector(x, y, z)), Integer.from_int(10_000), 1).triangles()
}

fn area(pieces: [Triangle]) -> F64 {
  var total = 0.0
  for piece in pieces {
    total += model.spot(piece.b.minus(piece.a).cross(piece.c.minus(piece.a))).length() / 2.0
  }

  total
}

test "an L-shaped face leaves its notch empty, whichever way it faces and wherever it starts" {
  shape = [(0, 0), (4, 0), (4, 1), (1, 1), (1, 4), (0, 4)]
  (axis, first) = (each(0..3), each(0..6))
  corners = List.filled_by(6, i => {
    (u, v) = shape[(first + i) % 6]
    [(u, v, 7), (7, u, v), (u, 7, v)][axis]
  })

  expect area(cut(corners)) == 7.0
}

test "repeated corners are harmless" {
  expect area(cut([(0, 0, 0), (2, 0, 0), (2, 0, 0), (2, 2, 0), (0, 2, 0), (0, 0, 0)])) == 4.0
}

test "a face with no area keeps all its corners" {
  pieces = cut([(0, 0, 1), (0, 0, 2), (0, 0, 9), (0, 0, 3)])
  expect pieces.any(piece => piece.b == vector(0, 0, 9))
  expect cut([(1, 1, 1), (1, 1, 1), (1, 1, 1), (1, 1, 1)]).size == 2
}

test "a face may be out of flat by 0.001, and no more" {
  expect cut([(0, 0, 0), (90_000, 0, 10), (90_000, 90_000, 0), (0, 90_000, 10)]).size == 2
  expect cut([(0, 0, 0), (90_000, 0, 11), (90_000, 90_000, 0), (0, 90_000, 11)]) fails Flaw.warped
}

test "a bow tie is refused, even if its halves cancel out" {
  expect cut([(0, 0, 0), (4, 4, 0), (4, 0, 0), (0, each(4, 9), 0)]) fails Flaw.tangled
}
