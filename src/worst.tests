import ./geometry { vector }
import ./model { Shares, SmallLimit, SmallTriangle, SomeTriangles, Split }

type SomeLimits = List<SmallLimit> where 1 <= it.size <= 3

fn flat_limit(y: Int, height: Int) -> Limit {
  Limit { from: vector(0, y, height), to: vector(9, y, height), slope: model.slope(0, 1) }
}

fn flat_roof(height: Int) -> Triangle {
  Triangle { a: vector(1, 1, height), b: vector(2, 1, height), c: vector(1, 2, height) }
}

test "a penetration is rounded up, so the least of one is still a step" {
  (height, steps) = each((80, -2), (81, -1), (99, 0), (100, 0), (101, 1), (110, 1), (9001, 891))
  worst = find([flat_limit(0, 100)], [flat_roof(height)], Integer.from_int(10))
  expect worst.depth.steps == Integer.from_int(steps)
}

test "the lowest limit governs, and a tie goes to the first" {
  limits = [flat_limit(0, 9), flat_limit(50, 7), flat_limit(3, 7)]
  worst = find(limits, [flat_roof(8), flat_roof(12), flat_roof(12)], Integer.from_int(1))
  expect (worst.depth.steps, worst.limit, worst.triangle) == (Integer.from_int(5), 1, 1)
}

test "agrees with the model" (small_limits: SomeLimits, small_triangles: SomeTriangles) {
  limits = small_limits.map(small => small.scaled(10_000))
  triangles = small_triangles.map(small => small.scaled(10_000))
  worst = find(limits, triangles, Integer.from_int(1))
  reported = model.float(worst.depth.steps)

  for limit in limits {
    for triangle in triangles {
      expect model.sampled_penetration(limit, triangle) < reported + 1e-6
    }
  }

  expect worst.depth.weights.are_weights()
  place = model.spot_at(triangles[worst.triangle].at(worst.depth.weights))
  expect model.penetration(limits[worst.limit], place) > reported - 1.0 - 1e-6
}

test "splitting a triangle changes neither the figure nor the line" (
  small_limits: SomeLimits,
  small: SmallTriangle,
  shares: Shares,
) {
  Split { unit, whole, pieces } = small.split(shares) else return
  limits = small_limits.map(limit => limit.scaled(unit))
  before = find(limits, [whole], Integer.from_int(1))
  after = find(limits, pieces, Integer.from_int(1))
  expect (after.depth.steps, after.limit) == (before.depth.steps, before.limit)
}
