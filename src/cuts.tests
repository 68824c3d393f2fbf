import random { Rng }
import ./exact { Axis }
import ./geometry { vector }
import ./model
import ./sketch { Ring }
import ./worst

// Every way to join a ring's corners into triangles, even ones that leave it or overlap.
fn every_joining(ring: [(Int, Int)]) -> List<List<Ring>> {
  if ring.size == 2 { return [[]] }
  var found = List<List<Ring>>()
  for tip in 1..ring.size - 1 {
    triangle: Ring = [ring[0], ring[tip], ring[ring.size - 1]]
    for before in every_joining(ring[..tip + 1]) {
      for after in every_joining(ring[tip..]) { found.push(before + after + [triangle]) }
    }
  }

  found
}

// The pieces of a cut add up to the whole, though some may have no area.
fn every_cut(ring: Ring) -> List<List<Ring>> {
  every_joining(ring).filter(pieces => {
    pieces.sum(piece => sketch.twice_area(piece).abs()) == sketch.twice_area(ring).abs()
  })
}

expect every_cut([(0, 0), (2, 0), (2, 2), (0, 2)]).size == 2
expect every_cut([(0, 0), (2, 1), (4, 0), (2, 4)]).size == 1
expect every_cut([(0, 0), (2, 0), (4, 0), (2, 4)]).size == 2

// A nearly flat face with its middle at the origin, which is 10,000 units to each step of `ring`.
fn draw_corners(edit rng: Rng, ring: Ring, axis: Axis) -> Map<(Int, Int), Vector> {
  (u_tilt, v_tilt) = (rng.below(3) * 1000, rng.below(3) * 1000)
  var corners = Map<(Int, Int), Vector>()
  for (u, v) in ring {
    (a, b) = ((u - 4) * 10_000, (v - 4) * 10_000)
    depth = (u - 4) * u_tilt + (v - 4) * v_tilt + rng.below(41) - 20
    corners[(u, v)] = match axis {
      :x => vector(depth, a, b)
      :y => vector(b, depth, a)
      :z => vector(a, b, depth)
    }
  }

  corners
}

// A limit whose low end is at or beside the face's middle, so its diagonals are what matter.
fn draw_limit(edit rng: Rng, axis: Axis) -> Limit {
  from = vector(rng.below(201) - 100, rng.below(201) - 100, 0)
  away = vector(10_000, (rng.below(3) - 1) * 10_000, rng.below(4) * 10_000)
  to = from.plus(if axis == :y { Vector { ..away, x: away.y, y: away.x } } else { away })
  Limit { from, to, slope: model.slope(rng.below(30), 1 + rng.below(3)) }
}

test "a face is deciding exactly when two of its cuts disagree" (seed: u64) {
  set_time_limit(120s)
  var rng = random.new(seed)
  (axis, step) = (Axis.all[rng.below(3)], Integer.from_int(1))
  coarse_step = Integer.from_int([1, 7, 1000][rng.below(3)])
  ring = sketch.draw_ring(edit rng, 2 + rng.below(3))
  corners = draw_corners(edit rng, ring, axis)
  drawn = draw_limit(edit rng, axis)
  face = Face(ring.map(at => corners[at]), Integer.from_int(1_000_000), 1)

  own = worst.find([drawn], face.triangles(), step).depth.steps
  figures = every_cut(ring).map(cut => {
    triangles = cut.map(piece => {
      Triangle { a: corners[piece[0]], b: corners[piece[1]], c: corners[piece[2]] }
    })

    worst.find([drawn], triangles, step).depth.steps
  })

  expect figures.has(own)
  expect figures.all(figure => figure.sub(own).abs().compare(leeway([drawn], [face])) <= 0)

  // Raise the limit until each cut just fails, and just passes.
  for lift in figures.flat_map(figure => [figure.sub_int(1), figure]) {
    up = Vector { ..vector(0, 0, 0), z: lift }
    limit = Limit { ..drawn, from: drawn.from.plus(up), to: drawn.to.plus(up) }
    passes = figures.count(figure => figure.compare(lift) <= 0)
    steps = worst.find([limit], face.triangles(), coarse_step).depth.steps
    expect (deciding_face([limit], [face], steps, coarse_step) == 0) == (0 < passes < figures.size)
  }
}

test "a wall's leeway grows with the slopes of the limit and of the ground" {
  saddle = [vector(-900, -900, 0), vector(900, -900, 8), vector(900, 900, 0), vector(-900, 900, 8)]
  roof = Face(saddle, Integer.from_int(10_000), 1)
  wall = Face(saddle.map(corner => corner.seen_along(:x)), Integer.from_int(10_000), 2)
  gentle = Limit { from: vector(0, 0, 0), to: vector(0, 10, 0), slope: model.slope(1, 2) }
  steep = Limit { from: vector(0, 0, 0), to: vector(0, -10, -25), slope: model.slope(9, 2) }

  flatter = Face([vector(-900, -900, 4)] + saddle[1..], Integer.from_int(10_000), 3)
  expect leeway([steep], [flatter, roof, flatter]) == Integer.from_int(8)
  expect leeway([gentle, steep, gentle], [wall, roof]) == Integer.from_int(8 * (3 + 5))
}
