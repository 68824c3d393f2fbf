// Reads a lot file, in which corners alternate with the lot lines that lead from them:
//
//     corner 0 0 ground 100.5
//     line south side start 10 slope 45deg
//
// Any allowances follow them.
import big { Integer }
import ./allowance { Allowances }
import ./exact { Triple }
import ./geometry { Vector }
import ./grid { Grid }
import ./limit { Limit, Slope }
import ./number { Number, power_of_ten }
import ./outline
import ./source { Mistake, Position, Statement }

// It runs from `corner`, whose z is the height of the ground, to the next line's corner.
type LotLine { name: Text, corner: Position, start: Number, slope: Slope, written_on: Int }

// Its lines enclose one area.
pub type Lot { lines: List<LotLine>, pub readonly allowances: Allowances } where lines.size >= 3

const max_degrees = 89

pub fn parse(file: Str) -> Lot {
  claim if succeeds {
    source.statements(file) returns written
      and result.is_written_as(written)
      and result.allowances.is_written_as(
        allowance.sections(written[2 * result.line_names().size..]),
        result.line_names(),
      )
  }

  statements = source.statements(file)
  end = statements.find_where(statement => is_about_allowances(statement)) else statements.size
  lines = parse_lines(statements[..end])

  // A misplaced statement cuts the outline short, so it's reported before what the outline lacks.
  check_placement(statements[end..])
  if end > 2 * lines.size { fail statements[end - 1].mistake("this corner needs a line") }
  if lines.size < 3 {
    fail Mistake { line: none, message: "a lot needs at least three corners" }
  }

  allowances = allowance.parse(allowance.sections(statements[end..]), lines.map(line => line.name))
  lot = Lot { lines, allowances }
  if outline.clashing_sides(lot.corners(Grid { places: lot.places() })) is some((first, second)) {
    fail Mistake {
      line: lot.lines[second].written_on,
      message: "\"{lot.name(first)}\" and \"{lot.name(second)}\" cross or overlap, or a corner is repeated",
    }
  }

  lot
}

fn is_about_allowances(statement: Statement) -> Bool {
  statement.is_a("allowance") or statement.is_a("solid") or statement.is_a("on")
}

// Reads each corner with the line after it. A last corner that has no line is read, but left out.
fn parse_lines(statements: [Statement]) -> List<LotLine> {
  claim if succeeds {
    result.size == statements.size / 2 and every i, line in result {
      is_corner(statements[2 * i], line.corner) and is_line(statements[2 * i + 1], line)
    }
  }

  var lines = List<LotLine>()
  for at in 0..statements.size by 2 {
    invariant at == 2 * lines.size

    corner = parse_corner(statements[at])
    statement = statements.get(at + 1) else break
    line = parse_line(statement, corner)
    if lines.any(other => other.name == line.name) {
      fail statement.mistake("there's already a line named \"{line.name}\"")
    }

    lines.push(line)
  }

  lines
}

// What follows the outline has to begin with an allowance, and have no more of the outline.
fn check_placement(rest: [Statement]) {
  claim if succeeds { rest.is_empty() or rest[0].is_a("allowance") }
  claim if succeeds {
    every late in rest { not late.is_a("corner") and not late.is_a("line") }
  }

  if rest.first() is some(first) and not first.is_a("allowance") {
    fail first.mistake("`{first.words[0]}` needs an allowance above it")
  }

  if rest.first_where(late => late.is_a("corner") or late.is_a("line")) is some(late) {
    fail late.mistake("the lot's corners and lines have to come before its allowances")
  }
}

// The lot has each corner that's written, with the line that's written after it, and no others.
pub spec fn Lot.is_written_as(self, statements: [Statement]) -> Bool {
  statements.size >= 2 * @lines.size
    and (every i, line in @lines {
      is_corner(statements[2 * i], line.corner) and is_line(statements[2 * i + 1], line)
    })
    and every later in statements[2 * @lines.size..] {
      not later.is_a("corner") and not later.is_a("line")
    }
}

spec fn is_corner(statement: Statement, corner: Position) -> Bool {
  opaque
  words = statement.words
  words.size == 5 and words[0] == "corner" and corner.is_spelled(words[1], words[2], words[4])
}

spec fn is_line(statement: Statement, line: LotLine) -> Bool {
  opaque
  (words, size) = (statement.words, statement.words.size)
  size >= 6
    and words[0] == "line"
    and line.name == words[1..size - 4].join(" ")
    and Number.parse(words[size - 3]) == line.start
    and (parse_ratio(words[size - 1]) else parse_angle(words[size - 1])) == line.slope
}

fn parse_corner(statement: Statement) -> Position {
  claim if succeeds { is_corner(statement, result) }

  ["corner", x, y, "ground", z] =
    statement.words else fail statement.mistake("expected `corner X Y ground HEIGHT`")
  statement.position(x, y, z)
}

fn parse_line(statement: Statement, take corner: Position) -> LotLine {
  claim if succeeds { is_line(statement, result) and result.corner == old corner }

  words = statement.words
  if words.size < 6 or words[0] != "line" { fail expected_line(statement) }
  ["start", start_text, "slope", slope_text] =
    words.last_items(4) else fail expected_line(statement)

  start = statement.number(start_text)
  if start.digits.negative {
    fail statement.mistake("a limit can't start below the ground")
  }

  // A bare number is refused, since 45 could mean either.
  slope = parse_ratio(slope_text)
    else parse_angle(slope_text)
    else fail statement.mistake(
      "expected a slope as RISE:RUN, such as 6:12, or as an angle from 0deg to {max_degrees}deg"
    )

  name = words[1..words.size - 4].join(" ")
  LotLine { name, corner, start, slope, written_on: statement.line }
}

fn expected_line(statement: Statement) -> Mistake {
  statement.mistake("expected `line NAME start HEIGHT slope SLOPE`")
}

spec fn is_ratio(text: Str, slope: Slope) -> Bool {
  (rise_text, some(run_text)) = text.cut(':') else return false
  (some(rise), some(run)) = (Number.parse(rise_text), Number.parse(run_text)) else return false
  places = max(rise.places, run.places)
  slope.rise.value() == rise.in_units(places) and slope.run.value() == run.in_units(places)
}

fn parse_ratio(text: Str) -> Slope? {
  claim if result is some(slope) { is_ratio(text, slope) }

  (rise_text, run_text) = text.cut(':')
  rise = try Number.parse(rise_text)
  run = try Number.parse(try run_text)
  if rise.digits.negative or run.digits.sign() <= 0 { return none }

  places = max(rise.places, run.places)
  Slope { rise: rise.units(places), run: run.units(places) }
}

// Only 0 and 45 degrees have exact ratios. Any other is lowered by more than a float's error, so
// that rounding never lets a roof pass.
fn parse_angle(text: Str) -> Slope? {
  angle = try Number.parse(try text.strip_suffix("deg"))
  one_degree = power_of_ten(angle.places)
  if angle.digits.negative or angle.digits.compare(one_degree.mul_int(max_degrees)) > 0 {
    return none
  }

  if angle.digits.is_zero() { return parse_ratio("0:1") }
  if angle.digits == one_degree.mul_int(45) { return parse_ratio("1:1") }

  degrees = angle.digits.divide_to_float(one_degree) else panic("the angle is in range")
  rise = (degrees.to_radians().tan() * (1.0 - 1e-13) * 1e15).floor()
  Slope { rise: Integer.from_float(rise) else panic("it's finite"), run: power_of_ten(15) }
}

pub spec fn Lot.has_line(self, index: Size, name: Text) -> Bool {
  index < @lines.size and @lines[index].name == name
}

pub spec fn Lot.line_names(self) -> [Text] { @lines.map(line => line.name) }

pub fn Lot.name(self, line: Size) -> Str { @lines[line].name }

// The number of decimal places that it takes to hold every length.
pub fn Lot.places(self) -> Size {
  for_lines = @lines.map(line => max(line.corner.places(), line.start.places)).max()
    else panic("a lot has lines")
  max(for_lines, @allowances.places())
}

pub fn Lot.corners(self, grid: Grid) -> List<Vector> {
  claim result.size == @lines.size
  claim every i, line in @lines { result[i].value() == grid.triple(line.corner) }

  @lines.map(line => grid.vector(line.corner))
}

// Each line has a limit with its slope, which begins its `start` above the ground at its own corner
// and at the next. The last line leads back to the first corner.
pub spec fn Lot.has_limits(self, limits: [Limit], grid: Grid) -> Bool {
  limits.size == @lines.size and every i, line in @lines {
    next = if i + 1 < @lines.size { @lines[i + 1] } else { @lines[0] }
    up = Triple { x: 0, y: 0, z: grid.in_units(line.start) }
    limits[i].from.value() == grid.triple(line.corner).plus(up)
      and limits[i].to.value() == grid.triple(next.corner).plus(up)
      and limits[i].slope == line.slope
  }
}

pub fn Lot.limits(self, grid: Grid) -> List<Limit> {
  claim @has_limits(result, grid)

  corners = @corners(grid)
  List.filled_by(corners.size, index => {
    line = @lines[index]
    start = grid.units(line.start)
    Limit {
      from: corners[index].lifted(start),
      to: corners[(index + 1) % corners.size].lifted(start),
      slope: line.slope,
    }
  })
}
