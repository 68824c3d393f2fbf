import random { Rng }
import ./model
import ./sketch { Ring }
import ./warped

fn cut(corners: [(Int, Int, Int)]) -> List<Triangle> {
  Face(corners.map(((x, y, z)) => vector(x, y, z)), Integer.from_int(10_000), 1).triangles()
}

fn area(pieces: [Triangle]) -> F64 {
  var total = 0.0
  for piece in pieces {
    total += model.spot(piece.b.minus(piece.a).cross(piece.c.minus(piece.a))).length() / 2.0
  }

  total
}

test "an L-shaped face leaves its notch empty, whichever way it faces and wherever it starts" {
  shape = [(0, 0), (4, 0), (4, 1), (1, 1), (1, 4), (0, 4)]
  (axis, first) = (each(0..3), each(0..6))
  corners = List.filled_by(6, i => {
    (u, v) = shape[(first + i) % 6]
    [(u, v, 7), (7, u, v), (u, 7, v)][axis]
  })

  expect area(cut(corners)) == 7.0
}

test "repeated corners are harmless" {
  expect area(cut([(0, 0, 0), (2, 0, 0), (2, 0, 0), (2, 2, 0), (0, 2, 0), (0, 0, 0)])) == 4.0
}

test "a face with no area keeps all its corners" {
  pieces = cut([(0, 0, 1), (0, 0, 2), (0, 0, 9), (0, 0, 3)])
  expect pieces.any(piece => piece.b == vector(0, 0, 9))
  expect cut([(1, 1, 1), (1, 1, 1), (1, 1, 1), (1, 1, 1)]).size == 2
}

test "a face may be out of flat by 0.001, and no more" {
  expect cut([(0, 0, 0), (90_000, 0, 10), (90_000, 90_000, 0), (0, 90_000, 10)]).size == 2
  expect cut([(0, 0, 0), (90_000, 0, 11), (90_000, 90_000, 0), (0, 90_000, 11)]) fails Flaw.warped
}

test "a bow tie is refused, even if its halves cancel out" {
  expect cut([(0, 0, 0), (4, 4, 0), (4, 0, 0), (0, each(4, 9), 0)]) fails Flaw.tangled
}

// A zigzag band, whose arms are from 1 to 1,000 wide and at least 10,000 long.
fn draw_band(edit rng: Rng) -> Ring {
  width = [1, 10, 100, 1000][rng.below(4)]
  side = List.filled_by(3 + rng.below(2), i => (i * 10_000, i % 2 * (5000 + rng.below(20_000))))
  side + side.reversed().map(((u, v)) => (u, v + width))
}

// A band or a plump outline, which is turned, tilted and dented, and faces most nearly along
// `axis`.
fn draw_dented(edit rng: Rng, axis: Axis) -> List<Vector> {
  ring = if rng.below(3) > 0 {
    draw_band(edit rng)
  } else {
    sketch.draw_ring(edit rng, 1 + rng.below(5)).map(((u, v)) => (u * 5000, v * 5000))
  }

  (along, across) = (1 + rng.below(2), rng.below(5) - 2)
  (u_tilt, v_tilt) = (rng.below(21) - 10, rng.below(21) - 10)
  dent = [1, 2, 6, 12, 40][rng.below(5)]
  ring.map(((u, v)) => {
    (a, b) = (u * along - v * across, u * across + v * along)
    warped.facing(axis, a, b, (a * u_tilt + b * v_tilt) / 12 + rng.below(dent))
  })
}

// The least distance between parallel planes that hold the corners, square to them and along
// `axis`. Either pair of planes is parallel to two lines between corners, so this tries them all.
fn least_gaps(corners: [Vector], axis: Axis) -> (F64, F64) {
  var lines = List<Vector>(), square = F64.infinity(), along = F64.infinity()
  for i, from in corners {
    for to in corners[..i] { lines.push(to.minus(from)) }
  }

  for i, first in lines {
    for second in lines[..i] {
      normal = first.cross(second)
      if normal == vector(0, 0, 0) { continue }
      offsets = corners.map(corner => normal.dot(corner).to_int() else panic("it's small")).sorted()
      spread = F64(offsets[offsets.size - 1] - offsets[0])
      square = min(square, spread / model.spot(normal).length())
      if not normal.seen_along(axis).z.is_zero() {
        along = min(along, spread / model.float(normal.seen_along(axis).z).abs())
      }
    }
  }

  (square, along)
}

test "a face of any outline is as flat as the closest two planes that hold it" (seed: u64) {
  set_time_limit(120s)
  var rng = random.new(seed)
  axis = Axis.all[rng.below(3)]
  corners = draw_dented(edit rng, axis)
  (gap, depth) = least_gaps(corners, axis)

  // Here, 0.001 is 10 units.
  face = Face(corners, Integer.from_int(10_000), 1) catch flaw {
    expect flaw == :warped and gap > 5.0
    return
  }

  expect gap <= 10.0
  expect face.warp.map(warp => (warp.axis, model.float(warp.depth)))
    == if gap == 0.0 { none } else { (axis, depth.ceil()) }
}
