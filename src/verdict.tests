import random
import ./geometry { vector }
import ./warped { Warped, at_depth, draw_limit, draw_steep_limit, draw_warped, face_of }

// Returns none if a face is refused.
fn judged(faces: [Face], limits: [Limit], step: Integer) -> Verdict? {
  boundary = [vector(0, 0, 0), vector(1, 0, 0), vector(0, 1, 0)]
  judge(Solid { name: "solid", faces }, limits, boundary, step) catch _ { none }
}

test "a limit that's well above a solid changes nothing in its verdict, however steep" (seed: u64) {
  set_time_limit(120s)
  var rng = random.new(seed)
  Warped { axis, face, .. } = draw_warped(edit rng, 1 + rng.below(4))
  (step, depth) = (Integer.from_int(1), rng.below(2000) - 1000)
  lowest = at_depth(draw_limit(edit rng, axis), face.triangles(), depth)

  // This is above the face and wider than it, and is further under the new limit than the face is
  // under the lowest.
  lid = face_of(
    [(-1, -1), (1, -1), (1, 1), (-1, 1)].map(((x, y)) => vector(x * 41_000, y * 41_000, 41_000))
  )
  far = at_depth(draw_steep_limit(edit rng, 100_000), lid.triangles(), depth - 1)

  alone = judged([face], [lowest], step)
  expect judged([face], [lowest, far], step) == alone
  expect judged([face], [far, lowest], step) == alone.map(found => Verdict { ..found, line: 1 })
}

test "among steep limits, no cut changes a verdict, or moves the figure by more than the warning" (
  seed: u64,
) {
  set_time_limit(120s)
  var rng = random.new(seed)
  Warped { axis, face, every_cut, .. } = draw_warped(edit rng, 1 + rng.below(3))
  step = Integer.from_int([1, 7, 1000][rng.below(3)])

  // Each limit is about as low as the others, so that another cut may be governed by any of them.
  base = [-3000, 0, 3000][rng.below(3)]
  limits = List.filled_by(2 + rng.below(2), _ => {
    drawn = if rng.below(3) == 0 {
      draw_limit(edit rng, axis)
    } else {
      draw_steep_limit(edit rng, 30)
    }

    at_depth(drawn, face.triangles(), base - rng.below([5, 500][rng.below(2)]))
  })

  whole = judged([face], limits, step)
  splits = every_cut.map(cut => {
    pieces = cut.map(piece => face_of([piece.a, piece.b, piece.c]))
    judged(pieces, limits, step) else panic("triangles are flat")
  })

  expect (whole is none) == splits.any(split => split.passes != splits[0].passes)
  found = whole else return
  most = found.leeway_steps else Integer.from_int(1)
  expect splits.all(split => split.penetration.sub(found.penetration).abs().compare(most) <= 0)
}
