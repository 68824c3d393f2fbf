// Why a converted decimal is still the written length once it's on a grid.
part of conversion

// `converted` counts parts of the lot's unit.
spec fn Conversion.is_length(self, written: Number, converted: Number, parts: Int) -> Bool {
  @gives(written, converted.digits.value(), Int(10).power(converted.places) * parts)
}

spec fn Conversion.is_position(self, written: Position, converted: Position, parts: Int) -> Bool {
  @is_length(written.x, converted.x, parts)
    and @is_length(written.y, converted.y, parts)
    and @is_length(written.z, converted.z, parts)
}

spec fn Conversion.are_positions(
  self,
  written: [Position],
  converted: [Position],
  parts: Int,
) -> Bool {
  converted.size == written.size
    and every i, position in converted { @is_position(written[i], position, parts) }
}

spec fn Measured.holds(self, positions: [Position]) -> Bool {
  @vertices.size == positions.size and every i, position in positions {
    position.places() <= @grid.places and @vertices[i].value() == position.in_units(@grid.places)
  }
}

proof fn Conversion.places_change_nothing(
  self,
  written: Number,
  converted: Number,
  places: Size,
  parts: Int,
) {
  require converted.places <= places

  claim @is_length(written, converted, parts)
    == @gives(written, converted.in_units(places), Int(10).power(places) * parts)

  power_of_sum(10, places - converted.places, converted.places)
}

proof fn Conversion.grid_is_exact(
  self,
  written: [Position],
  converted: [Position],
  measured: Measured,
) {
  require @are_positions(written, converted, measured.grid.parts), measured.holds(converted)

  claim every i, vertex in measured.vertices {
    @puts_at(written[i], vertex.value(), measured.grid)
  } by {
    // The argument is the same on each axis.
    @places_change_nothing(written[i].x, converted[i].x, measured.grid.places, measured.grid.parts)
    @places_change_nothing(written[i].y, converted[i].y, measured.grid.places, measured.grid.parts)
    @places_change_nothing(written[i].z, converted[i].z, measured.grid.places, measured.grid.parts)
  }
}

proof fn Conversion.parts_divide(self, written: [Position], multiplied: [Position]) {
  require Conversion { from: @from }.are_positions(written, multiplied, 1)

  claim @are_positions(written, multiplied, @to)

  // The argument is the same on each axis.
  prove every i, position in multiplied { @is_position(written[i], position, @to) } by {
    @parts_divide_length(written[i].x, position.x)
    @parts_divide_length(written[i].y, position.y)
    @parts_divide_length(written[i].z, position.z)
  }
}

proof fn Conversion.parts_divide_length(self, written: Number, multiplied: Number) {
  require Conversion { from: @from }.is_length(written, multiplied, 1)

  claim @is_length(written, multiplied, @to)
}
