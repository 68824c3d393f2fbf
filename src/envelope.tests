import random
import ./model
import ./warped { Warped, depth_of, draw_steep_limit, draw_warped }
import ./worst

test "neither shape is clear of a limit that some cut is through" (seed: u64) {
  set_time_limit(120s)
  var rng = random.new(seed)
  Warped { face, every_cut, .. } = draw_warped(edit rng, 1 + rng.below(3))
  limit = draw_steep_limit(edit rng, [30, 30_000, 1_000_000][rng.below(3)])
  margin = depth_of(limit, every_cut.flat_map(cut => cut)).sub_int(1)
  expect not Drum(face).is_clear_of(limit, margin)
  if face.warp is some(warp) { expect worst.exceeds(limit, surface(face, warp), margin) }
}

test "a drum is clear of a limit that its rim only touches" {
  drum = Drum { top: vector(50, each(12, -12), 25), radius: Integer.from_int(2) }
  limit = Limit { from: vector(0, 0, 5), to: vector(100, 0, 5), slope: model.slope(2, 1) }
  expect drum.is_clear_of(limit, Integer.from_int(0))
  expect not drum.is_clear_of(limit, Integer.from_int(-1))
}
