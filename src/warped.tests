// Draws faces that are out of flat, with limits near them, and lists their cuts by brute force.
import big { Integer }
import random { Rng }
import ./exact { Axis }
import ./face { Face }
import ./geometry { Triangle, Vector, vector }
import ./limit { Limit }
import ./model
import ./sketch { Ring }
import ./worst

// Every way to join a ring's corners into triangles, even ones that leave it or overlap.
fn every_joining(ring: [(Int, Int)]) -> List<List<Ring>> {
  if ring.size == 2 { return [[]] }
  var found = List<List<Ring>>()
  for tip in 1..ring.size - 1 {
    triangle: Ring = [ring[0], ring[tip], ring[ring.size - 1]]
    for before in every_joining(ring[..tip + 1]) {
      for after in every_joining(ring[tip..]) { found.push(before + after + [triangle]) }
    }
  }

  found
}

// The pieces of a cut add up to the whole, though some may have no area.
fn cuts_of(ring: Ring) -> List<List<Ring>> {
  every_joining(ring).filter(pieces => {
    pieces.sum(piece => sketch.twice_area(piece).abs()) == sketch.twice_area(ring).abs()
  })
}

expect cuts_of([(0, 0), (2, 0), (2, 2), (0, 2)]).size == 2
expect cuts_of([(0, 0), (2, 1), (4, 0), (2, 4)]).size == 1
expect cuts_of([(0, 0), (2, 0), (4, 0), (2, 4)]).size == 2

// The position that's (a, b, depth), seen along the axis.
pub fn facing(axis: Axis, a: Int, b: Int, depth: Int) -> Vector {
  match axis {
    :x => vector(depth, a, b)
    :y => vector(b, depth, a)
    :z => vector(a, b, depth)
  }
}

// The number of units in a length of 1. A face may then be 1,000 units out of flat, and none that's
// drawn here is more than 40 out, so none is refused.
const one = 1_000_000

// It's written on line 1.
pub fn face_of(corners: [Vector]) -> Face { Face(corners, Integer.from_int(one), 1) }

// The face most nearly faces along `axis`, and `every_cut` has the triangles of each of its cuts.
pub data Warped { axis: Axis, face: Face, corners: List<Vector>, every_cut: List<List<Triangle>> }

// A nearly flat face with up to 3 + `extra_corners` corners, which are within 40,000 units of the
// origin on each axis.
pub fn draw_warped(edit rng: Rng, extra_corners: Int) -> Warped {
  axis = Axis.all[rng.below(3)]
  ring = sketch.draw_ring(edit rng, extra_corners)
  (u_tilt, v_tilt) = (rng.below(3) * 1000, rng.below(3) * 1000)
  var placed = Map<(Int, Int), Vector>()
  for (u, v) in ring {
    (a, b) = ((u - 4) * 10_000, (v - 4) * 10_000)
    depth = (u - 4) * u_tilt + (v - 4) * v_tilt + rng.below(41) - 20
    placed[(u, v)] = facing(axis, a, b, depth)
  }

  corners = ring.map(at => placed[at])
  every_cut = cuts_of(ring).map(cut => {
    cut.map(piece => Triangle { a: placed[piece[0]], b: placed[piece[1]], c: placed[piece[2]] })
  })

  Warped { axis, face: face_of(corners), corners, every_cut }
}

// A limit whose low end is at or beside the face's middle, so its diagonals are what matter.
pub fn draw_limit(edit rng: Rng, axis: Axis) -> Limit {
  from = vector(rng.below(201) - 100, rng.below(201) - 100, 0)
  away = vector(10_000, (rng.below(3) - 1) * 10_000, rng.below(4) * 10_000)
  to = from.plus(if axis == :y { Vector { ..away, x: away.y, y: away.x } } else { away })
  Limit { from, to, slope: model.slope(rng.below(30), 1 + rng.below(3)) }
}

// Its slope may be all but upright, and its ground may be a step. It starts within `reach` of the
// origin.
pub fn draw_steep_limit(edit rng: Rng, reach: Int) -> Limit {
  from = vector(rng.below(2 * reach) - reach, rng.below(2 * reach) - reach, 0)
  length = [1, 30, 100_000][rng.below(3)]
  climb = [0, 500, -1_000_000][rng.below(3)]
  (x, y) = [(1, 0), (0, 1), (-1, 1), (-2, -1)][rng.below(4)]
  slope = model.slope([0, 1, 60, 1_000_000][rng.below(4)], 1)
  Limit { from, to: from.plus(vector(x * length, y * length, climb)), slope }
}

// The triangles' greatest penetration, rounded up to a whole number of units.
pub fn depth_of(limit: Limit, triangles: [Triangle]) -> Integer {
  worst.find([limit], triangles, Integer.from_int(1)).depth.steps
}

// Raises or lowers the limit until the triangles' greatest penetration rounds up to `depth`.
pub fn at_depth(limit: Limit, triangles: [Triangle], depth: Int) -> Limit {
  limit.raised(depth_of(limit, triangles).sub_int(depth))
}
