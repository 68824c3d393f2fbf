import ./geometry { vector }

fn decimal(text: Str) -> Number { Number.parse(text) else panic("it's a number") }

fn between(from: Unit, to: Unit) -> Conversion { Conversion { from: from.size, to: to.size } }

fn position(x: Str, y: Str, z: Str) -> Position {
  Position { x: decimal(x), y: decimal(y), z: decimal(z), written_on: 1 }
}

fn converted(text: Str, from: Unit, to: Unit) -> Text? {
  between(from, to).length(decimal(text))?.text()
}

test "a length becomes its shortest decimal, if it has one" {
  expect converted("1", :inch, :millimeter) == "25.4"
  expect converted("1", :foot, :inch) == "12"
  expect converted("1", :meter, :centimeter) == "100"
  expect converted("1", :millimeter, :meter) == "0.001"
  expect converted("0.001", :inch, :meter) == "0.0000254"
  expect converted("-66.000000", :inch, :foot) == "-5.5"
  expect converted("0.381", :meter, :foot) == "1.25"
  expect converted("0e-400", :meter, :foot) == "0"
  expect converted(each("1", "-1"), each(Unit.inch, Unit.meter), :foot) is none
}

test "no decimal that ends is missed, for any two units" (digits: i32, places: u8) {
  written = Number { digits: Integer.from_int(digits), places }
  for from in Unit.all {
    for to in Unit.all {
      // A fraction in its lowest terms ends just when its denominator divides a power of ten.
      denominator = to.size / (Int(digits) * from.size).gcd(to.size)
      expect (between(from, to).length(written) is not none) == (Int(10).pow(18) % denominator == 0)
    }
  }
}

test "a grid has only the places that the converted vertices need" {
  expect between(:inch, :foot).measure([position("66.000000", "-3", "0")], 1)
    == Measured { grid: Grid { places: 2 }, vertices: [vector(550, -25, 0)] }
}

test "one coordinate that never ends divides the grid for all the vertices" {
  expect between(:inch, :foot).measure([position("12", "-6", "0"), position("0", "0", "1")], 1)
    == Measured {
      grid: Grid { places: 1, parts: 3048 },
      vertices: [vector(30_480, -15_240, 0), vector(0, 0, 2540)],
    }
}

test "with one unit for both, trailing zeros still count as places" {
  unit = each(Unit.all)
  expect between(unit, unit).measure([position("1.500", "2", "3")], 1)
    == Measured { grid: Grid { places: 3 }, vertices: [vector(1500, 2000, 3000)] }
}
