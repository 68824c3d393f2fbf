// How finely lengths are measured. Each is a whole number of the grid's units.
import big { Integer }
import ./exact { Triple }
import ./geometry { Vector }
import ./number { Number, power_of_ten }
import ./source { Position }

pub type Parts = Int where it >= 1

// Its unit is 10^-`places` of the lot's, divided into `parts`. That lets it hold a length that no
// decimal does, such as an inch in feet.
pub data Grid { places: Size, parts: Parts = 1 }

// The number of units in a length of 1.
pub fn Grid.one(self) -> Integer {
  claim result.value() == @in_one() and result.value() > 0

  power_of_ten(@places).mul_int(@parts)
}

pub spec fn Grid.in_one(self) -> Int { Int(10).power(@places) * @parts }

// The number of units in a length, which can't have more places than the grid.
pub fn Grid.units(self, length: Number) -> Integer {
  require @places >= length.places
  claim result.value() == @in_units(length)

  length.units(@places).mul_int(@parts)
}

pub spec fn Grid.in_units(self, length: Number) -> Int {
  opaque
  length.in_units(@places) * @parts
}

// A grid holds a length exactly: the two fractions are equal.
pub proof fn Grid.units_are_exact(self, length: Number) {
  require @places >= length.places

  claim @in_units(length) * Int(10).power(length.places) == length.digits.value() * @in_one()

  length.units_are_exact(@places)
}

pub fn Grid.vector(self, position: Position) -> Vector {
  claim result.value() == @triple(position)

  Vector { x: @units(position.x), y: @units(position.y), z: @units(position.z) }
}

pub spec fn Grid.triple(self, position: Position) -> Triple {
  Triple { x: @in_units(position.x), y: @in_units(position.y), z: @in_units(position.z) }
}

expect Grid { places: 2, parts: 3 }.one() == Integer.from_int(300)
