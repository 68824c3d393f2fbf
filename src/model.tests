// A plain model of the spec in floats, which shares no arithmetic with the program, and small
// generated shapes to compare the two on.
import big { Integer }
import vectors { Vec3, vec3 }
import ./geometry { Point, Triangle, Vector, vector }
import ./limit { Limit, Slope }
import ./stretch { Stretch }

pub type Spot = Vec3<F64>

pub fn spot(position: Vector) -> Spot {
  vec3(float(position.x), float(position.y), float(position.z))
}

pub fn spot_at(point: Point) -> Spot { spot(point.scaled) / float(point.scale) }

pub fn float(number: Integer) -> F64 { number.to_float() else panic("tests use small numbers") }

// How far a spot is above a limit.
pub fn penetration(limit: Limit, at: Spot) -> F64 {
  from = spot(limit.from)
  line = spot(limit.to) - from
  part = ((at - from).xy().dot(line.xy()) / line.xy().length_squared()).clamp(0.0, 1.0)
  nearest = from + line * part
  slope = float(limit.slope.rise) / float(limit.slope.run)
  at.z - (nearest.z + slope * (at - nearest).xy().length())
}

// The greatest penetration at many spots: close together on the edges, and on a grid inside.
pub fn sampled_penetration(limit: Limit, triangle: Triangle) -> F64 {
  (a, b, c) = (spot(triangle.a), spot(triangle.b), spot(triangle.c))
  var greatest = -F64.infinity()
  for (from, to) in [(a, b), (b, c), (c, a)] {
    for i in 0..240 {
      greatest = max(greatest, penetration(limit, from.mix(to, F64(i) / 240.0)))
    }
  }

  for i in 1..24 {
    for j in 1..24 - i {
      inside = a + (b - a) * (F64(i) / 24.0) + (c - a) * (F64(j) / 24.0)
      greatest = max(greatest, penetration(limit, inside))
    }
  }

  greatest
}

// Counts the sides that a ray to the east crosses.
pub fn contains(corners: [(Int, Int)], x: F64, y: F64) -> Bool {
  var is_inside = false
  for i, (x0, y0) in corners {
    (x1, y1) = corners[(i + 1) % corners.size]
    if (F64(y0) > y) == (F64(y1) > y) { continue }
    if x < F64(x0) + (y - F64(y0)) * F64(x1 - x0) / F64(y1 - y0) { is_inside = not is_inside }
  }

  is_inside
}

// With so few values, shapes often touch, line up or collapse.
pub type Small = Int where -6 <= it <= 6
pub type Rise = Int where 0 <= it <= 4
pub type Run = Int where 1 <= it <= 3
pub data Corner { x: Small, y: Small, z: Small }
pub data SmallTriangle { a: Corner, b: Corner, c: Corner }

pub data SmallLimit { from: Corner, to: Corner, rise: Rise, run: Run }
  where from.x != to.x or from.y != to.y

// `unit` is how many of the program's units there are to one of the corner's.
pub fn Corner.scaled(self, unit: Int) -> Vector { vector(@x * unit, @y * unit, @z * unit) }

pub fn SmallTriangle.scaled(self, unit: Int) -> Triangle {
  Triangle { a: @a.scaled(unit), b: @b.scaled(unit), c: @c.scaled(unit) }
}

pub fn SmallLimit.scaled(self, unit: Int) -> Limit {
  Limit { from: @from.scaled(unit), to: @to.scaled(unit), slope: slope(@rise, @run) }
}

pub fn slope(rise: Int, run: Int) -> Slope {
  Slope { rise: Integer.from_int(rise), run: Integer.from_int(run) }
}

pub fn steps(from: Int, to: Int) -> Stretch {
  Stretch { from: Integer.from_int(from), to: Integer.from_int(to) }
}
