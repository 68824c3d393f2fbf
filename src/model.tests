// A plain model of the spec in floats, which shares no arithmetic with the program, and small
// generated shapes to compare the two on.
import big { Integer }
import vectors { Vec3, vec3 }
import ./geometry { Point, Triangle, Vector, vector }
import ./limit { Limit, Slope }
import ./stretch { Stretch }

pub type Spot = Vec3<F64>

pub fn spot(position: Vector) -> Spot {
  vec3(float(position.x), float(position.y), float(position.z))
}

pub fn spot_at(point: Point) -> Spot { spot(point.scaled) / float(point.scale) }

pub fn float(number: Integer) -> F64 { number.to_float() else panic("tests use small numbers") }

// How far a spot is above a limit.
pub fn penetration(limit: Limit, at: Spot) -> F64 {
  from = spot(limit.from)
  line = spot(limit.to) - from
  part = ((at - from).xy().dot(line.xy()) / line.xy().length_squared()).clamp(0.0, 1.0)
  nearest = from + line * part
  slope = float(limit.slope.rise) / float(limit.slope.run)
  at.z - (nearest.z + slope * (at - nearest).xy().length())
}

// The greatest penetration at many spots: close together on the edges, and on a grid inside.
pub fn sampled_penetration(limit: Limit, triangle: Triangle) -> F64 {
  (a, b, c) = (spot(triangle.a), spot(triangle.b), spot(triangle.c))
  var greatest = -F64.infinity()
  for (from, to) in [(a, b), (b, c), (c, a)] {
    for i in 0..240 {
      greatest = max(greatest, penetration(limit, from.mix(to, F64(i) / 240.0)))
    }
  }

  for i in 1..24 {
    for j in 1..24 - i {
      inside = a + (b - a) * (F64(i) / 24.0) + (c - a) * (F64(j) / 24.0)
      greatest = max(greatest, penetration(limit, inside))
    }
  }

  greatest
}

// Counts the sides that a ray to the east crosses.
pub fn contains(corners: [(Int, Int)], x: F64, y: F64) -> Bool {
  var is_inside = false
  for i, (x0, y0) in corners {
    (x1, y1) = corners[(i + 1) % corners.size]
    if (F64(y0) > y) == (F64(y1) > y) { continue }
    if x < F64(x0) + (y - F64(y0)) * F64(x1 - x0) / F64(y1 - y0) { is_inside = not is_inside }
  }

  is_inside
}

// With so few values, shapes often touch, line up or collapse.
pub type Small = Int where -6 <= it <= 6
pub type Rise = Int where 0 <= it <= 4
pub type Run = Int where 1 <= it <= 3
pub data Corner { x: Small, y: Small, z: Small }
pub data SmallTriangle { a: Corner, b: Corner, c: Corner }
pub type SomeTriangles = List<SmallTriangle> where 1 <= it.size <= 3

pub data SmallLimit { from: Corner, to: Corner, rise: Rise, run: Run }
  where from.x != to.x or from.y != to.y

// `unit` is how many of the program's units there are to one of the corner's.
pub fn Corner.scaled(self, unit: Int) -> Vector { vector(@x * unit, @y * unit, @z * unit) }

pub fn SmallTriangle.scaled(self, unit: Int) -> Triangle {
  Triangle { a: @a.scaled(unit), b: @b.scaled(unit), c: @c.scaled(unit) }
}

pub fn SmallLimit.scaled(self, unit: Int) -> Limit {
  Limit { from: @from.scaled(unit), to: @to.scaled(unit), slope: slope(@rise, @run) }
}

// They weigh a triangle's corners, to pick a point inside it, on an edge or at a corner.
pub type Share = Int where 0 <= it <= 5
pub data Shares { a: Share, b: Share, c: Share }

// `whole` is scaled by `unit`, which makes the point where the pieces meet a whole number of units.
pub data Split { unit: Int, whole: Triangle, pieces: List<Triangle> }

// Returns none if the shares are all zero.
pub fn SmallTriangle.split(self, shares: Shares) -> Split? {
  weights = vector(shares.a, shares.b, shares.c)
  if not weights.are_weights() { return none }

  unit = 1000 * (shares.a + shares.b + shares.c)
  middle = @scaled(1000).at(weights).scaled
  whole = @scaled(unit)
  pieces: List<Triangle> = [
    Triangle { ..whole, a: middle },
    Triangle { ..whole, b: middle },
    Triangle { ..whole, c: middle },
  ]

  Split { unit, whole, pieces }
}

pub fn slope(rise: Int, run: Int) -> Slope {
  Slope { rise: Integer.from_int(rise), run: Integer.from_int(run) }
}

pub fn steps(from: Int, to: Int) -> Stretch {
  Stretch { from: Integer.from_int(from), to: Integer.from_int(to) }
}

pub fn position(limit: Limit, at: Spot) -> F64 {
  line = (spot(limit.to) - spot(limit.from)).xy()
  (at - spot(limit.from)).xy().dot(line) / line.length()
}

// The greatest value of a function that has one peak between `from` and `to`.
fn peak(from: F64, to: F64, value: fn(F64) -> F64) -> F64 {
  var low = from, high = to
  for _ in 0..48 {
    (left, right) = (low + (high - low) * 0.49, low + (high - low) * 0.51)
    if value(left) < value(right) { low = left } else { high = right }
  }

  value(low)
}

// The greatest penetration among the triangle's points at one position, which it has to reach.
fn penetration_across(limit: Limit, corners: [Spot], at: F64) -> F64 {
  var ends = List<Spot>()
  for i, from in corners {
    to = corners[(i + 1) % corners.size]
    (a, b) = (position(limit, from), position(limit, to))
    if (a - at).abs() < 1e-9 {
      ends.push(from)
    } else if min(a, b) < at < max(a, b) {
      ends.push(from.mix(to, (at - a) / (b - a)))
    }
  }

  var greatest = -F64.infinity()
  for i, from in ends {
    for to in ends[i + 1..] {
      greatest = max(greatest, peak(0.0, 1.0, part => penetration(limit, from.mix(to, part))))
    }

    greatest = max(greatest, penetration(limit, from))
  }

  greatest
}

// The greatest penetration between two positions. It has one peak over each part of the limit.
fn penetration_between(limit: Limit, triangles: [Triangle], from: F64, to: F64) -> F64 {
  length = position(limit, spot(limit.to))
  var greatest = -F64.infinity()
  for triangle in triangles {
    corners = [spot(triangle.a), spot(triangle.b), spot(triangle.c)]
    [a, b, c] = corners.map(corner => position(limit, corner)) else panic("there are three")
    (first, last) = (max(from, min(a, min(b, c))), min(to, max(a, max(b, c))))
    for (low, high) in [
      (first, min(last, 0.0)),
      (max(first, 0.0), min(last, length)),
      (max(first, length), last),
    ] {
      if low > high { continue }
      greatest = max(greatest, peak(low, high, at => penetration_across(limit, corners, at)))
    }
  }

  greatest
}

// Checks that nothing pokes through outside the stretches, and that something does, or all but
// does, in the first, middle and last steps of each. A step is one unit.
pub fn expect_stretches(limit: Limit, triangles: [Triangle], stretches: [Stretch]) {
  var clear_from = -F64.infinity()
  for stretch in stretches {
    (from, to) = (float(stretch.from), float(stretch.to))
    expect penetration_between(limit, triangles, clear_from, from - 1e-6) < 1e-6
    for at in [from, ((from + to) / 2.0).floor(), max(from, to - 1.0)] {
      (low, high) = if from == to { (at - 1e-6, at + 1e-6) } else { (at + 1e-6, at + 1.0 - 1e-6) }
      expect penetration_between(limit, triangles, low, high) > -1e-8
    }

    clear_from = to + 1e-6
  }

  expect penetration_between(limit, triangles, clear_from, F64.infinity()) < 1e-6
}
