// Converts a building's vertices to its lot's unit, without rounding.
part proofs/conversions

import big { Integer }
import ./exact { Triple }
import ./geometry { Vector }
import ./grid { Grid, Parts }
import ./number { Number, power_of_ten }
import ./source { Position }

// A size is in tenths of a millimeter.
pub table Unit | symbol: Str | size: Parts {
  millimeter   | "mm"        | 10
  centimeter   | "cm"        | 100
  meter        | "m"         | 10_000
  inch         | "in"        | 254
  foot         | "ft"        | 12 * 254
}

// Dividing by a unit's size adds at most this many places, unless the quotient never ends.
const max_added_places = 4

// The sizes of the building's unit and of the lot's.
pub data Conversion { from: Parts = 1, to: Parts = 1 }

// The length that's written is exactly `units` / `one` of the lot's unit.
pub spec fn Conversion.gives(self, written: Number, units: Int, one: Int) -> Bool {
  opaque
  units * @to * Int(10).power(written.places) == written.digits.value() * @from * one
}

pub spec fn Conversion.puts_at(self, written: Position, units: Triple, grid: Grid) -> Bool {
  @gives(written.x, units.x, grid.in_one())
    and @gives(written.y, units.y, grid.in_one())
    and @gives(written.z, units.z, grid.in_one())
}

pub data Measured { grid: Grid, vertices: List<Vector> }

pub fn Conversion.measure(self, written: [Position], min_places: Size) -> Measured {
  claim result.grid.places >= min_places and result.vertices.size == written.size
  claim every i, vertex in result.vertices { @puts_at(written[i], vertex.value(), result.grid) }

  // With one unit for both, nothing is converted.
  claim if @from == @to { result == on_grid(written, min_places, 1) }

  if @from == @to {
    proof @grid_is_exact(written, written, on_grid(written, min_places, 1))
    return on_grid(written, min_places, 1)
  }

  // A face's leeway is rounded up to the grid, which can show in the report. So a building that
  // could be written in the lot's unit has to get the grid that it would have had then.
  if @positions(written) is some(converted) { return on_grid(converted, min_places, 1) }

  // Otherwise, the grid's parts do the dividing.
  multiplied = Conversion { from: @from }.positions(written) else panic("1 divides any number")
  proof @parts_divide(written, multiplied)
  on_grid(multiplied, min_places, @to)
}

// The positions are written in parts of the lot's unit.
fn on_grid(positions: [Position], min_places: Size, parts: Parts) -> Measured {
  claim result.grid.places >= min_places and result.grid.parts == parts and result.holds(positions)

  var places = min_places
  for position in positions { places = max(places, position.places()) }

  vertices = positions.map(position => position.units(places))
  Measured { grid: Grid { places, parts }, vertices }
}

// Returns none if any coordinate's decimal never ends.
fn Conversion.positions(self, written: [Position]) -> List<Position>? {
  claim if result is some(found) { @are_positions(written, found, 1) }

  var converted = List<Position>()
  for position in written {
    Position { x, y, z, written_on } = position
    converted.push(Position { x: try @length(x), y: try @length(y), z: try @length(z), written_on })
  }

  converted
}

// Returns the shortest decimal for the length, or none if it never ends.
fn Conversion.length(self, written: Number) -> Number? {
  claim if result is some(found) { @is_length(written, found, 1) }

  dividend = written.digits.mul_int(@from).mul(power_of_ten(max_added_places))
  digits = try exact_quotient(dividend, @to)
  places = written.places + max_added_places
  proof power_of_sum(10, written.places, max_added_places)
  converted = shortest(Number { digits, places })
  proof @places_change_nothing(written, converted, places, 1)
  converted
}

fn shortest(take number: Number) -> Number {
  claim result.places <= (old number).places
    and result.in_units((old number).places) == (old number).digits.value()

  var short = number
  while short.places > 0 and exact_quotient(short.digits, 10) is some(digits) {
    invariant short.places <= (old number).places
      and short.in_units((old number).places) == (old number).digits.value()

    short = Number { digits, places: short.places - 1 }
  }

  short
}

fn exact_quotient(dividend: Integer, divisor: Parts) -> Integer? {
  claim if result is some(quotient) { quotient.value() * divisor == dividend.value() }

  division = dividend.div_rem_floor(Integer.from_int(divisor)) else panic("the divisor isn't zero")
  if division.remainder.is_zero() { division.quotient } else { none }
}
