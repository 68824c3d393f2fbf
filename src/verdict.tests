import random
import ./exact { Axis }
import ./geometry { vector }
import ./sketch
import ./warped { draw_corners, draw_limit, draw_steep_limit, every_cut }

fn face_of(corners: [Vector]) -> Face { Face(corners, Integer.from_int(1_000_000), 1) }

// Returns none if a face is refused.
fn judged(faces: [Face], limits: [Limit], step: Integer) -> Verdict? {
  boundary = [vector(0, 0, 0), vector(1, 0, 0), vector(0, 1, 0)]
  judge(Solid { name: "solid", faces }, limits, boundary, step) catch _ { none }
}

// Raises or lowers the limit until the triangles' greatest penetration rounds up to `depth`.
fn at_depth(limit: Limit, triangles: [Triangle], depth: Integer) -> Limit {
  lift = worst.find([limit], triangles, Integer.from_int(1)).depth.steps.sub(depth)
  Limit { ..limit, from: limit.from.lifted(lift), to: limit.to.lifted(lift) }
}

test "a limit that's well above a solid changes nothing in its verdict, however steep" (seed: u64) {
  set_time_limit(120s)
  var rng = random.new(seed)
  (axis, step) = (Axis.all[rng.below(3)], Integer.from_int(1))
  ring = sketch.draw_ring(edit rng, 1 + rng.below(4))
  corners = draw_corners(edit rng, ring, axis)
  face = face_of(ring.map(at => corners[at]))
  depth = Integer.from_int(rng.below(2000) - 1000)
  lowest = at_depth(draw_limit(edit rng, axis), face.triangles(), depth)

  // This is above the face and wider than it, and is further under the new limit than the face is
  // under the lowest.
  lid = face_of(
    [(-1, -1), (1, -1), (1, 1), (-1, 1)].map(((x, y)) => vector(x * 41_000, y * 41_000, 41_000))
  )
  far = at_depth(draw_steep_limit(edit rng, 100_000), lid.triangles(), depth.sub_int(1))

  alone = judged([face], [lowest], step)
  expect judged([face], [lowest, far], step) == alone
  expect judged([face], [far, lowest], step) == alone.map(found => Verdict { ..found, line: 1 })
}

test "among steep limits, no cut changes a verdict, or moves the figure by more than the warning" (
  seed: u64,
) {
  set_time_limit(120s)
  var rng = random.new(seed)
  (axis, step) = (Axis.all[rng.below(3)], Integer.from_int([1, 7, 1000][rng.below(3)]))
  ring = sketch.draw_ring(edit rng, 1 + rng.below(3))
  corners = draw_corners(edit rng, ring, axis)
  face = face_of(ring.map(at => corners[at]))

  // Each limit is about as low as the others, so that another cut may be governed by any of them.
  base = [-3000, 0, 3000][rng.below(3)]
  limits = List.filled_by(2 + rng.below(2), _ => {
    drawn = if rng.below(3) == 0 {
      draw_limit(edit rng, axis)
    } else {
      draw_steep_limit(edit rng, 30)
    }

    at_depth(drawn, face.triangles(), Integer.from_int(base - rng.below([5, 500][rng.below(2)])))
  })

  whole = judged([face], limits, step)
  splits = every_cut(ring).map(cut => {
    pieces = cut.map(piece => face_of(piece.map(at => corners[at])))
    judged(pieces, limits, step) else panic("triangles are flat")
  })

  expect (whole is none) == splits.any(split => split.passes != splits[0].passes)
  found = whole else return
  most = found.leeway else Integer.from_int(1)
  expect splits.all(split => split.penetration.sub(found.penetration).abs().compare(most) <= 0)
}
