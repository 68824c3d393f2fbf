// Exact geometry. Lengths are whole numbers of a unit that's fine enough to hold all the input.
import big { Integer }
import ./exact { Axis, Place, Triple }

// A position or a direction. x and y are in plan, and z is up.
pub data Vector { x: Integer, y: Integer, z: Integer }

pub spec fn Vector.value(self) -> Triple { Triple { x: @x.value(), y: @y.value(), z: @z.value() } }

pub fn vector(x: Int, y: Int, z: Int) -> Vector {
  claim result.value() == Triple { x, y, z }

  Vector { x: Integer.from_int(x), y: Integer.from_int(y), z: Integer.from_int(z) }
}

pub fn Vector.plus(self, other: Vector) -> Vector {
  claim result.value() == @value().plus(other.value())

  Vector { x: @x.add(other.x), y: @y.add(other.y), z: @z.add(other.z) }
}

pub fn Vector.minus(self, other: Vector) -> Vector {
  claim result.value() == @value().minus(other.value())

  Vector { x: @x.sub(other.x), y: @y.sub(other.y), z: @z.sub(other.z) }
}

pub fn Vector.times(self, factor: Integer) -> Vector {
  claim result.value() == @value().times(factor.value())

  Vector { x: @x.mul(factor), y: @y.mul(factor), z: @z.mul(factor) }
}

pub fn Vector.lifted(self, height: Integer) -> Vector { Vector { ..self, z: @z.add(height) } }

pub fn Vector.sum(self) -> Integer {
  claim result.value() == @value().sum()

  @x.add(@y).add(@z)
}

pub fn Vector.plan_dot(self, other: Vector) -> Integer {
  claim result.value() == @value().plan_dot(other.value())

  @x.mul(other.x).add(@y.mul(other.y))
}

// This is positive if `other` points to the left of this vector, seen from above.
pub fn Vector.plan_cross(self, other: Vector) -> Integer {
  claim result.value() == @value().plan_cross(other.value())

  @x.mul(other.y).sub(@y.mul(other.x))
}

pub fn Vector.dot(self, other: Vector) -> Integer {
  claim result.value() == @value().dot(other.value())

  @plan_dot(other).add(@z.mul(other.z))
}

pub fn Vector.cross(self, other: Vector) -> Vector {
  claim result.value() == @value().cross(other.value())

  Vector {
    x: @y.mul(other.z).sub(@z.mul(other.y)),
    y: @z.mul(other.x).sub(@x.mul(other.z)),
    z: @plan_cross(other),
  }
}

// Turns the vector so that `axis` is its z.
pub fn Vector.seen_along(self, axis: Axis) -> Vector {
  claim result.value() == @value().seen_along(axis)

  match axis {
    :x => Vector { x: @y, y: @z, z: @x }
    :y => Vector { x: @z, y: @x, z: @y }
    :z => self
  }
}

// The position `scaled` / `scale`, which needn't be a whole number of units.
pub data Point { scaled: Vector, scale: Integer }

pub spec fn Point.value(self) -> Place { Place { scaled: @scaled.value(), scale: @scale.value() } }

// Its corners may be in line, or even the same.
pub data Triangle { a: Vector, b: Vector, c: Vector }

// Each point of a triangle is a weighted average of its corners. x, y and z weigh a, b and c.
pub spec fn Triangle.place(self, weights: Triple) -> Place {
  Place {
    scaled: @a.value()
      .times(weights.x)
      .plus(@b.value().times(weights.y))
      .plus(@c.value().times(weights.z)),
    scale: weights.sum(),
  }
}

pub spec fn has_place(triangles: [Triangle], place: Place) -> Bool {
  any triangle in triangles {
    any weights: Triple {
      weights.are_weights() and triangle.place(weights).is_at(place)
    }
  }
}

pub fn Triangle.at(self, weights: Vector) -> Point {
  claim result.value() == @place(weights.value())

  Point {
    scaled: @a.times(weights.x).plus(@b.times(weights.y)).plus(@c.times(weights.z)),
    scale: weights.sum(),
  }
}

// Returns true if these weights give a point of the triangle, and not one outside it.
pub fn Vector.are_weights(self) -> Bool {
  claim result == @value().are_weights()

  signs = [@x.sign(), @y.sign(), @z.sign()]
  signs[0] >= 0 and signs[1] >= 0 and signs[2] >= 0 and signs[0] + signs[1] + signs[2] > 0
}

expect vector(1, 2, 3).cross(vector(4, 5, 6)) == vector(-3, 6, -3)
expect vector(1, 2, 3).dot(vector(4, 5, 6)) == Integer.from_int(32)
expect vector(0, 2, 1).are_weights()
expect not vector(0, 0, 0).are_weights() and not vector(3, -1, 3).are_weights()
