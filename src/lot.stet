// Reads a lot file, in which corners alternate with the lot lines that lead from them:
//
//     corner 0 0 ground 100.5
//     line south side start 10 slope 45deg
import big { Integer }
import ./geometry { Vector }
import ./limit { Limit, Slope }
import ./number { Number, power_of_ten }
import ./outline
import ./source { Mistake, Position, Statement }

// It runs from `corner`, whose z is the height of the ground, to the next line's corner.
type LotLine { name: Text, corner: Position, start: Number, slope: Slope, written_on: Int }

// Its lines enclose one area.
pub type Lot { lines: List<LotLine> } where lines.size >= 3

const max_degrees = 89

pub fn parse(file: Str) -> Lot {
  var lines = List<LotLine>(), corner: Position? = none, last_line = 0
  for statement in source.statements(file) {
    last_line = statement.line
    if corner.take() is some(from) {
      line = parse_line(statement, from)
      if lines.any(other => other.name == line.name) {
        fail statement.mistake("there's already a line named \"{line.name}\"")
      }

      lines.push(line)
    } else {
      corner = parse_corner(statement)
    }
  }

  if corner is not none {
    fail Mistake { line: last_line, message: "this corner needs a line" }
  }

  if lines.size < 3 {
    fail Mistake { line: none, message: "a lot needs at least three corners" }
  }

  lot = Lot { lines }
  if outline.clashing_sides(lot.corners(lot.places())) is some((first, second)) {
    fail Mistake {
      line: lot.lines[second].written_on,
      message: "\"{lot.name(first)}\" and \"{lot.name(second)}\" cross or overlap, or a corner is repeated",
    }
  }

  lot
}

fn parse_corner(statement: Statement) -> Position {
  ["corner", x, y, "ground", z] =
    statement.words else fail statement.mistake("expected `corner X Y ground HEIGHT`")
  statement.position(x, y, z)
}

fn parse_line(statement: Statement, take corner: Position) -> LotLine {
  words = statement.words
  if words.size < 6 or words[0] != "line" { fail expected_line(statement) }
  ["start", start_text, "slope", slope_text] =
    words.last_items(4) else fail expected_line(statement)

  start = statement.number(start_text)
  if start.digits.negative {
    fail statement.mistake("a limit can't start below the ground")
  }

  // A bare number is refused, since 45 could mean either.
  slope = parse_ratio(slope_text)
    else parse_angle(slope_text)
    else fail statement.mistake(
      "expected a slope as RISE:RUN, such as 6:12, or as an angle from 0deg to {max_degrees}deg"
    )

  name = words[1..words.size - 4].join(" ")
  LotLine { name, corner, start, slope, written_on: statement.line }
}

fn expected_line(statement: Statement) -> Mistake {
  statement.mistake("expected `line NAME start HEIGHT slope SLOPE`")
}

fn parse_ratio(text: Str) -> Slope? {
  (rise_text, run_text) = text.cut(':')
  rise = try Number.parse(rise_text)
  run = try Number.parse(try run_text)
  if rise.digits.negative or run.digits.sign() <= 0 { return none }

  places = max(rise.places, run.places)
  Slope { rise: rise.units(places), run: run.units(places) }
}

// Only 0 and 45 degrees have exact ratios. Any other is lowered by more than a float's error, so
// that rounding never lets a roof pass.
fn parse_angle(text: Str) -> Slope? {
  angle = try Number.parse(try text.strip_suffix("deg"))
  one_degree = power_of_ten(angle.places)
  if angle.digits.negative or angle.digits.compare(one_degree.mul_int(max_degrees)) > 0 {
    return none
  }

  if angle.digits.is_zero() { return parse_ratio("0:1") }
  if angle.digits == one_degree.mul_int(45) { return parse_ratio("1:1") }

  degrees = angle.digits.divide_to_float(one_degree) else panic("the angle is in range")
  rise = (degrees.to_radians().tan() * (1.0 - 1e-13) * 1e15).floor()
  Slope { rise: Integer.from_float(rise) else panic("it's finite"), run: power_of_ten(15) }
}

pub fn Lot.name(self, line: Size) -> Str { @lines[line].name }

// The number of decimal places that it takes to hold every length.
pub fn Lot.places(self) -> Size {
  @lines.map(line => max(line.corner.places(), line.start.places)).max()
    else panic("a lot has lines")
}

// Here and in `limits`, the unit is 10^-`places`.
pub fn Lot.corners(self, places: Size) -> List<Vector> {
  @lines.map(line => line.corner.units(places))
}

pub fn Lot.limits(self, places: Size) -> List<Limit> {
  corners = @corners(places)
  List.filled_by(corners.size, index => {
    line = @lines[index]
    start = line.start.units(places)
    Limit {
      from: lifted(corners[index], start),
      to: lifted(corners[(index + 1) % corners.size], start),
      slope: line.slope,
    }
  })
}

fn lifted(corner: Vector, height: Integer) -> Vector {
  Vector { ..corner, z: corner.z.add(height) }
}
