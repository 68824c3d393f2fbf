import random
import ./exact { Axis }
import ./model
import ./sketch
import ./warped { draw_corners, draw_steep_limit, every_cut }
import ./worst

test "neither shape is clear of a limit that some cut is through" (seed: u64) {
  set_time_limit(120s)
  var rng = random.new(seed)
  ring = sketch.draw_ring(edit rng, 1 + rng.below(3))
  corners = draw_corners(edit rng, ring, Axis.all[rng.below(3)])
  face = Face(ring.map(at => corners[at]), Integer.from_int(1_000_000), 1)
  limit = draw_steep_limit(edit rng, [30, 30_000, 1_000_000][rng.below(3)])
  pieces = every_cut(ring)
    .flat_map(cut => cut)
    .map(piece => Triangle { a: corners[piece[0]], b: corners[piece[1]], c: corners[piece[2]] })

  margin = worst.find([limit], pieces, Integer.from_int(1)).depth.steps.sub_int(1)
  expect not Drum(face).is_clear_of(limit, margin)
  if face.warp is some(warp) { expect worst.exceeds(limit, surface(face, warp), margin) }
}

test "a drum is clear of a limit that its rim only touches" {
  drum = Drum { top: vector(50, each(12, -12), 25), radius: Integer.from_int(2) }
  limit = Limit { from: vector(0, 0, 5), to: vector(100, 0, 5), slope: model.slope(2, 1) }
  expect drum.is_clear_of(limit, Integer.from_int(0))
  expect not drum.is_clear_of(limit, Integer.from_int(-1))
}
