// Draws faces that are out of flat, and lists their cuts by brute force.
import random { Rng }
import ./exact { Axis }
import ./geometry { Vector, vector }
import ./limit { Limit }
import ./model
import ./sketch { Ring }

// Every way to join a ring's corners into triangles, even ones that leave it or overlap.
fn every_joining(ring: [(Int, Int)]) -> List<List<Ring>> {
  if ring.size == 2 { return [[]] }
  var found = List<List<Ring>>()
  for tip in 1..ring.size - 1 {
    triangle: Ring = [ring[0], ring[tip], ring[ring.size - 1]]
    for before in every_joining(ring[..tip + 1]) {
      for after in every_joining(ring[tip..]) { found.push(before + after + [triangle]) }
    }
  }

  found
}

// The pieces of a cut add up to the whole, though some may have no area.
pub fn every_cut(ring: Ring) -> List<List<Ring>> {
  every_joining(ring).filter(pieces => {
    pieces.sum(piece => sketch.twice_area(piece).abs()) == sketch.twice_area(ring).abs()
  })
}

expect every_cut([(0, 0), (2, 0), (2, 2), (0, 2)]).size == 2
expect every_cut([(0, 0), (2, 1), (4, 0), (2, 4)]).size == 1
expect every_cut([(0, 0), (2, 0), (4, 0), (2, 4)]).size == 2

// The position that's (a, b, depth), seen along the axis.
pub fn facing(axis: Axis, a: Int, b: Int, depth: Int) -> Vector {
  match axis {
    :x => vector(depth, a, b)
    :y => vector(b, depth, a)
    :z => vector(a, b, depth)
  }
}

// A nearly flat face with its middle at the origin, which is 10,000 units to each step of `ring`.
pub fn draw_corners(edit rng: Rng, ring: Ring, axis: Axis) -> Map<(Int, Int), Vector> {
  (u_tilt, v_tilt) = (rng.below(3) * 1000, rng.below(3) * 1000)
  var corners = Map<(Int, Int), Vector>()
  for (u, v) in ring {
    (a, b) = ((u - 4) * 10_000, (v - 4) * 10_000)
    depth = (u - 4) * u_tilt + (v - 4) * v_tilt + rng.below(41) - 20
    corners[(u, v)] = facing(axis, a, b, depth)
  }

  corners
}

// A limit whose low end is at or beside the face's middle, so its diagonals are what matter.
pub fn draw_limit(edit rng: Rng, axis: Axis) -> Limit {
  from = vector(rng.below(201) - 100, rng.below(201) - 100, 0)
  away = vector(10_000, (rng.below(3) - 1) * 10_000, rng.below(4) * 10_000)
  to = from.plus(if axis == :y { Vector { ..away, x: away.y, y: away.x } } else { away })
  Limit { from, to, slope: model.slope(rng.below(30), 1 + rng.below(3)) }
}

// Its slope may be all but upright, and its ground may be a step. It starts within `reach` of the
// origin.
pub fn draw_steep_limit(edit rng: Rng, reach: Int) -> Limit {
  from = vector(rng.below(2 * reach) - reach, rng.below(2 * reach) - reach, 0)
  length = [1, 30, 100_000][rng.below(3)]
  climb = [0, 500, -1_000_000][rng.below(3)]
  (x, y) = [(1, 0), (0, 1), (-1, 1), (-2, -1)][rng.below(4)]
  slope = model.slope([0, 1, 60, 1_000_000][rng.below(4)], 1)
  Limit { from, to: from.plus(vector(x * length, y * length, climb)), slope }
}
