import ./model { SmallLimit, SmallTriangle, steps }

// Starts 10 above the x axis, between x = 0 and x = 20, and rises by 1 for each 1.
fn level_limit() -> Limit {
  Limit { from: vector(0, 0, 10), to: vector(20, 0, 10), slope: model.slope(1, 1) }
}

// Checks that the triangle is exactly `depth` through: any less of a margin finds a point.
fn expect_depth(limit: Limit, a: Vector, b: Vector, c: Vector, depth: Int) {
  expect find(limit, Triangle { a, b, c }, Integer.from_int(depth)) is none

  unit = Integer.from_int(10).pow(30)
  finer_limit = Limit { ..limit, from: limit.from.times(unit), to: limit.to.times(unit) }
  finer = Triangle { a: a.times(unit), b: b.times(unit), c: c.times(unit) }
  expect find(finer_limit, finer, unit.mul_int(depth).sub_int(1)) is not none
}

test "a corner pokes through the ramp" {
  expect_depth(level_limit(), vector(5, 2, 15), vector(5, 9, 15), vector(9, 9, 15), 3)
}

test "a roof that lies in the ramp only touches it" {
  expect_depth(level_limit(), vector(1, 1, 11), vector(19, 2, 12), vector(7, 9, 19), 0)
}

test "an edge grazes the cone between two clear corners" {
  // The edge passes 5 from the line's end, at (23, 4).
  expect_depth(level_limit(), vector(31, -2, 16), vector(15, 10, 16), vector(40, 40, 16), 1)
}

test "a sloping edge is deepest away from its nearest point" {
  // At y = 3, the edge is 5 from the line's start, and at a height of 17.
  expect_depth(level_limit(), vector(-4, -7, 11), vector(-4, 13, 23), vector(-30, 0, 0), 2)
}

test "an edge is deepest where it crosses the line" {
  expect_depth(level_limit(), vector(9, -5, 12), vector(9, 5, 12), vector(9, 5, 0), 2)
}

test "a face is deepest above the higher or the lower end of the line" {
  (from, to) = each((10, 14), (14, 10))
  limit = Limit { ..level_limit(), from: vector(0, 0, from), to: vector(20, 0, to) }
  expect_depth(limit, vector(-90, -50, 11), vector(90, -50, 11), vector(0, 90, 11), 1)
}

test "an edge is deepest where the ground stops falling" {
  limit = Limit { ..level_limit(), to: vector(20, 0, 0) }
  expect_depth(limit, vector(10, 3, 8), vector(30, 3, 4), vector(30, 30, 0), 3)
}

test "agrees with the model" (small_limit: SmallLimit, small: SmallTriangle) {
  (limit, triangle) = (small_limit.scaled(1000), small.scaled(1000))

  // The model has seen a point above this margin, so one has to be found.
  sampled = model.sampled_penetration(limit, triangle)
  margin = (sampled - 1e-6).floor()
  weights = find(limit, triangle, Integer.from_float(margin) else panic("it's finite"))
    else panic("a breach was missed")

  expect weights.are_weights()
  expect model.penetration(limit, model.spot_at(triangle.at(weights))) > margin - 1e-6
}

fn joined_stretches(limit: Limit, a: Vector, b: Vector, c: Vector) -> List<Stretch> {
  stretch.joined(stretches(limit, Triangle { a, b, c }, Integer.from_int(0), Integer.from_int(1)))
}

test "a stretch can end inside a face, past the end of the line" {
  // A level roof is through wherever it's less than 5 from the line, whose length may be a root.
  (to, last) = each((vector(20, 0, 10), 25), (vector(20, 20, 10), 34))
  limit = Limit { ..level_limit(), to }
  expect joined_stretches(limit, vector(-90, -50, 15), vector(90, -50, 15), vector(0, 90, 15))
    == [steps(-5, last)]
}

test "one face can poke through on both sides of the line's high end" {
  limit = Limit { ..level_limit(), to: vector(20, 0, 30), slope: model.slope(0, 1) }
  expect joined_stretches(limit, vector(0, 1, 15), vector(40, 1, 35), vector(40, 2, 35))
    == [steps(0, 10), steps(30, 40)]
}

test "a wall that's square to the line has a stretch with no length, unless it only touches" {
  expect joined_stretches(level_limit(), vector(7, 1, 0), vector(7, 9, 0), vector(7, 2, 13))
    == [steps(7, 7)]
  expect joined_stretches(level_limit(), vector(7, 1, 0), vector(7, 9, 0), vector(7, 2, 12)) == []
}

test "stretches agree with the model" (small_limit: SmallLimit, small: SmallTriangle) {
  (limit, triangle) = (small_limit.scaled(10), small.scaled(10))
  found = joined_stretches(limit, triangle.a, triangle.b, triangle.c)
  expect found.is_empty() == (find(limit, triangle, Integer.from_int(0)) is none)
  model.expect_stretches(limit, [triangle], found)
}

test "stretches of a tilted roof over a whole line agree with the model" (small_limit: SmallLimit) {
  limit = small_limit.scaled(10)
  roof = Triangle { a: vector(-900, -500, -250), b: vector(900, -500, 90), c: vector(0, 900, 500) }
  model.expect_stretches(limit, [roof], joined_stretches(limit, roof.a, roof.b, roof.c))
}

test "a corner's depth is good to a unit or so" (small_limit: SmallLimit, small: SmallTriangle) {
  (limit, triangle) = (small_limit.scaled(1000), small.scaled(1000))
  depths =
    [triangle.a, triangle.b, triangle.c].map(corner => model.penetration(limit, model.spot(corner)))
  deepest = max(depths[0], max(depths[1], depths[2]))
  expect deepest - 0.001 < model.float(corner_depth(limit, triangle)) < deepest + 1.001
}
