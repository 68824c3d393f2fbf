import ./model { Shares, SmallLimit, SmallTriangle, SomeTriangles, Split }

test "agrees with the model" (small_limit: SmallLimit, small_triangles: SomeTriangles) {
  limit = small_limit.scaled(1000)
  triangles = small_triangles.map(small => small.scaled(1000))
  found = find(limit, triangles, Integer.from_int(1))
  model.expect_stretches(limit, triangles, found?.stretches else [])
  expect (found is none) == worst.find([limit], triangles, Integer.from_int(1)).passes()
}

test "splitting a triangle changes no stretch" (
  small_limit: SmallLimit,
  small: SmallTriangle,
  shares: Shares,
  is_coarse: Bool,
) {
  Split { unit, whole, pieces } = small.split(shares) else return

  // With coarse steps, an end is often right on one.
  (limit, step) = (small_limit.scaled(unit), Integer.from_int(if is_coarse { unit / 2 } else { 1 }))
  expect find(limit, pieces, step) == find(limit, [whole], step)
}
