import random
import ./exact { Axis }
import ./geometry { vector }
import ./model
import ./sketch
import ./warped { draw_corners, draw_limit, every_cut }

test "a face is deciding exactly when two of its cuts disagree" (seed: u64) {
  set_time_limit(120s)
  var rng = random.new(seed)
  (axis, step) = (Axis.all[rng.below(3)], Integer.from_int(1))
  coarse_step = Integer.from_int([1, 7, 1000][rng.below(3)])
  ring = sketch.draw_ring(edit rng, 2 + rng.below(3))
  corners = draw_corners(edit rng, ring, axis)
  drawn = draw_limit(edit rng, axis)
  face = Face(ring.map(at => corners[at]), Integer.from_int(1_000_000), 1)

  own = worst.find([drawn], face.triangles(), step).depth.steps
  figures = every_cut(ring).map(cut => {
    triangles = cut.map(piece => {
      Triangle { a: corners[piece[0]], b: corners[piece[1]], c: corners[piece[2]] }
    })

    worst.find([drawn], triangles, step).depth.steps
  })

  expect figures.has(own)
  expect figures.all(figure => figure.sub(own).abs().compare(leeway_under(drawn, face)) <= 0)

  // Raise the limit until each cut just fails, and just passes.
  for lift in figures.flat_map(figure => [figure.sub_int(1), figure]) {
    up = Vector { ..vector(0, 0, 0), z: lift }
    limit = Limit { ..drawn, from: drawn.from.plus(up), to: drawn.to.plus(up) }
    passes = figures.count(figure => figure.compare(lift) <= 0)
    found = worst.find([limit], face.triangles(), coarse_step)
    slack = leeway([limit], [face], found, coarse_step)
    expect (deciding_face([limit], [face], found.depth.steps, coarse_step, slack) == 0)
      == (0 < passes < figures.size)
  }
}

fn leeway_of(limits: [Limit], faces: [Face]) -> Integer {
  step = Integer.from_int(1)
  leeway(limits, faces, worst.find(limits, faces.flat_map(face => face.triangles()), step), step)
}

test "a wall's leeway grows with the slopes of the limit and of the ground" {
  saddle = [vector(-900, -900, 0), vector(900, -900, 8), vector(900, 900, 0), vector(-900, 900, 8)]
  roof = Face(saddle, Integer.from_int(10_000), 1)
  wall = Face(saddle.map(corner => corner.seen_along(:x)), Integer.from_int(10_000), 2)
  gentle = Limit { from: vector(0, 0, 0), to: vector(0, 10, 0), slope: model.slope(1, 2) }
  steep = Limit { from: vector(0, 0, 0), to: vector(0, -10, -25), slope: model.slope(9, 2) }

  flatter = Face([vector(-900, -900, 4)] + saddle[1..], Integer.from_int(10_000), 3)
  expect leeway_of([steep], [flatter, roof, flatter]) == Integer.from_int(8)
  expect leeway_of([gentle, steep, gentle], [wall, roof]) == Integer.from_int(8 * (3 + 5))
}
