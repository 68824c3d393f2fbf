// Vectors and points as claims speak of them, with whole numbers that have no limit.

pub type Axis = x | y | z

pub spec data Triple { x: Int, y: Int, z: Int }

// The position `scaled` / `scale`.
pub spec data Place { scaled: Triple, scale: Int }

pub spec fn Place.is_at(self, other: Place) -> Bool {
  @scaled.times(other.scale) == other.scaled.times(@scale)
}

pub spec fn Triple.plus(self, other: Triple) -> Triple {
  Triple { x: @x + other.x, y: @y + other.y, z: @z + other.z }
}

pub spec fn Triple.minus(self, other: Triple) -> Triple {
  Triple { x: @x - other.x, y: @y - other.y, z: @z - other.z }
}

pub spec fn Triple.times(self, factor: Int) -> Triple {
  Triple { x: @x * factor, y: @y * factor, z: @z * factor }
}

pub spec fn Triple.sum(self) -> Int { @x + @y + @z }
pub spec fn Triple.plan_dot(self, other: Triple) -> Int { @x * other.x + @y * other.y }
pub spec fn Triple.plan_cross(self, other: Triple) -> Int { @x * other.y - @y * other.x }
pub spec fn Triple.dot(self, other: Triple) -> Int { @x * other.x + @y * other.y + @z * other.z }

pub spec fn Triple.cross(self, other: Triple) -> Triple {
  Triple { x: @y * other.z - @z * other.y, y: @z * other.x - @x * other.z, z: @plan_cross(other) }
}

// Turns it so that `axis` is its z.
pub spec fn Triple.seen_along(self, axis: Axis) -> Triple {
  match axis {
    :x => Triple { x: @y, y: @z, z: @x }
    :y => Triple { x: @z, y: @x, z: @y }
    :z => self
  }
}

pub spec fn Triple.are_weights(self) -> Bool { @x >= 0 and @y >= 0 and @z >= 0 and @sum() > 0 }
