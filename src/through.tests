import ./geometry { vector }
import ./model { SmallLimit, SmallTriangle }

type SomeTriangles = List<SmallTriangle> where 1 <= it.size <= 3
type Share = Int where 0 <= it <= 5

test "agrees with the model" (small_limit: SmallLimit, small_triangles: SomeTriangles) {
  limit = small_limit.scaled(1000)
  triangles = small_triangles.map(small => small.scaled(1000))
  found = find(limit, triangles, Integer.from_int(1))
  model.expect_stretches(limit, triangles, found?.stretches else [])
  expect (found is none) == worst.find([limit], triangles, Integer.from_int(1)).passes()
}

test "splitting a triangle changes no stretch" (
  small_limit: SmallLimit,
  small: SmallTriangle,
  shares: (Share, Share, Share),
  is_coarse: Bool,
) {
  weights = vector(shares.0, shares.1, shares.2)
  if not weights.are_weights() { return }
  unit = 1000 * (shares.0 + shares.1 + shares.2)
  middle = small.scaled(1000).at(weights).scaled
  whole = small.scaled(unit)
  pieces = [
    Triangle { ..whole, c: middle },
    Triangle { ..whole, a: middle },
    Triangle { ..whole, b: middle },
  ]

  // With coarse steps, an end is often right on one.
  (limit, step) = (small_limit.scaled(unit), Integer.from_int(if is_coarse { unit / 2 } else { 1 }))
  expect find(limit, pieces, step) == find(limit, [whole], step)
}
