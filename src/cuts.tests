import random
import ./geometry { vector }
import ./model
import ./warped { Warped, depth_of, draw_limit, draw_warped }

test "a face is deciding exactly when two of its cuts disagree" (seed: u64) {
  set_time_limit(120s)
  var rng = random.new(seed)
  Warped { axis, face, every_cut, .. } = draw_warped(edit rng, 2 + rng.below(3))
  step = Integer.from_int([1, 7, 1000][rng.below(3)])
  drawn = draw_limit(edit rng, axis)

  own = depth_of(drawn, face.triangles())
  figures = every_cut.map(cut => depth_of(drawn, cut))
  expect figures.has(own)
  expect figures.all(figure => figure.sub(own).abs().compare(leeway_under(drawn, face)) <= 0)

  // Raise the limit until each cut just fails, and just passes.
  solid = Solid { name: "solid", faces: [face] }
  for lift in figures.flat_map(figure => [figure.sub_int(1), figure]) {
    limit = drawn.raised(lift)
    passes = figures.count(figure => figure.compare(lift) <= 0)
    if 0 < passes < figures.size {
      expect search([limit], solid, step) fails Mistake { line: 1, .. }
    } else {
      expect search([limit], solid, step) succeeds
    }
  }
}

fn leeway_of(limits: [Limit], faces: [Face]) -> Integer {
  step = Integer.from_int(1)
  found = worst.find(limits, faces.flat_map(face => face.triangles()), step)
  greatest_leeway(limits, faces, found, step)
}

test "a wall's leeway grows with the slopes of the limit and of the ground" {
  saddle = [vector(-900, -900, 0), vector(900, -900, 8), vector(900, 900, 0), vector(-900, 900, 8)]
  roof = Face(saddle, Integer.from_int(10_000), 1)
  wall = Face(saddle.map(corner => corner.seen_along(:x)), Integer.from_int(10_000), 2)
  gentle = Limit { from: vector(0, 0, 0), to: vector(0, 10, 0), slope: model.slope(1, 2) }
  steep = Limit { from: vector(0, 0, 0), to: vector(0, -10, -25), slope: model.slope(9, 2) }

  flatter = Face([vector(-900, -900, 4)] + saddle[1..], Integer.from_int(10_000), 3)
  expect leeway_of([steep], [flatter, roof, flatter]) == Integer.from_int(8)
  expect leeway_of([gentle, steep, gentle], [wall, roof]) == Integer.from_int(8 * (3 + 5))
}
