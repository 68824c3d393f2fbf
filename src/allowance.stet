// Reads the allowances at the end of a lot file, which let named solids poke through some limits:
//
//     allowance side dormers height 1.5 length 4.5
//     solid front dormer
//     on west
import big { Integer }
import ./building { Building }
import ./number { Number, power_of_ten }
import ./source { Mistake, Statement }

// A number is none for `any`.
pub data Allowance { name: Text, height: Number?, length: Number? }

// An allowance's height in units, and its length in whole steps, rounded down. A length used is a
// whole number of steps, so that rounding changes no verdict.
pub data Terms { height: Integer?, length: Integer? }

// That many steps are no longer than the allowance's length. A step is `step` / 10^`places`.
pub spec fn Allowance.permits_length(self, steps: Int, places: Size, step: Int) -> Bool {
  opaque
  length = @length else return true
  steps * (step * Int(10).power(length.places)) <= length.digits.value() * Int(10).power(places)
}

pub spec fn Terms.are_for(self, allowance: Allowance, places: Size, step: Int) -> Bool {
  (match (@height, allowance.height) {
    (some(units), some(height)) =>
      height.places <= places and units.value() == height.in_units(places)
    (none, none) => true
    else => false
  }) and is_longest(@length, allowance, places, step)
}

// It's the most steps that the allowance permits, or none if that's any.
pub spec fn is_longest(steps: Integer?, allowance: Allowance, places: Size, step: Int) -> Bool {
  most = steps else return allowance.length is none
  allowance.permits_length(most.value(), places, step)
    and not allowance.permits_length(most.value() + 1, places, step)
}

// The unit is 10^-`places`, and has to hold the height.
pub fn Allowance.terms(self, places: Size, step: Integer) -> Terms {
  require step.sign() > 0
  claim result.are_for(self, places, step.value())

  Terms {
    height: @height.map(height => height.units(places)),
    length: @length.map(length => whole_steps(length, places, step)),
  }
}

fn whole_steps(length: Number, places: Size, step: Integer) -> Integer {
  divisor = step.mul(power_of_ten(length.places))
  division =
    length.digits.mul(power_of_ten(places)).div_rem_floor(divisor) else panic("a step isn't zero")
  division.quotient
}

pub fn Terms.is_too_long(self, used: Integer) -> Bool {
  @length is some(permitted) and used.compare(permitted) > 0
}

pub proof fn Terms.too_long_is_exact(
  self,
  allowance: Allowance,
  places: Size,
  step: Int,
  used: Integer,
) {
  require step > 0, @are_for(allowance, places, step)

  claim @is_too_long(used) != allowance.permits_length(used.value(), places, step)
}

// For one solid: where it's first named, and which allowance covers it on each lot line, if any.
type Coverage { written_on: Int, by_line: List<Size?> }

pub type Allowances { pub readonly list: List<Allowance>, solids: Map<Text, Coverage> }

pub fn Allowances.names(self, solid: Str) -> Bool { @solids.has(solid) }

// Returns an index in `list`.
pub fn Allowances.covering(self, solid: Str, line: Size) -> Size? {
  coverage = try @solids.get(solid)
  try coverage.by_line.get(line)
}

// The number of decimal places that it takes to hold every height.
pub fn Allowances.places(self) -> Size {
  @list.filter_map(allowance => allowance.height?.places).max() else 0
}

// Fails if a name matches no solid.
pub fn Allowances.check_names(self, proposal: Building) {
  if @solids.is_empty() { return }
  known = Set.of(proposal.solids.map(solid => solid.name))
  for name, coverage in @solids {
    if not known.has(name) {
      fail Mistake {
        line: coverage.written_on,
        message: "the building has no solid named \"{name}\"",
      }
    }
  }
}

// The statements run from the first `allowance` to the end of the file. `lines` has the names of
// the lot's lines.
pub fn parse(statements: [Statement], lines: [Text]) -> Allowances {
  var allowances = Allowances { list: [], solids: Map() }, names = Set<Text>(), at = 0
  while at < statements.size {
    (heading, rest) = (statements[at], statements[at + 1..])
    body = rest[..rest.find_where(statement => statement.is_a("allowance")) else rest.size]
    allowance = parse_heading(heading)
    if names.has(allowance.name) {
      fail heading.mistake("there's already an allowance named \"{allowance.name}\"")
    }

    covered = covered_lines(body, lines)
    solids = body.filter(statement => statement.is_a("solid"))
    if solids.is_empty() { fail heading.mistake("this allowance needs a `solid`") }
    for solid in solids { allowances.cover(solid, covered, lines) }

    names.add(allowance.name)
    allowances.list.push(allowance)
    at += 1 + body.size
  }

  allowances
}

fn parse_heading(statement: Statement) -> Allowance {
  words = statement.words
  if words.size < 6 { fail expected_heading(statement) }
  ["height", height, "length", length] = words.last_items(4) else fail expected_heading(statement)
  Allowance {
    name: words[1..words.size - 4].join(" "),
    height: parse_amount(statement, height),
    length: parse_amount(statement, length),
  }
}

fn expected_heading(statement: Statement) -> Mistake {
  statement.mistake("expected `allowance NAME height HEIGHT length LENGTH`")
}

fn parse_amount(statement: Statement, word: Str) -> Number? {
  if word == "any" { return none }
  amount = Number.parse(word)
    else fail statement.mistake("expected a number or `any`, but found \"{word}\"")
  if amount.digits.negative { fail statement.mistake("an allowance can't be negative") }
  amount
}

// Returns the indexes of the lines that the statements under an `allowance` cover.
fn covered_lines(body: [Statement], lines: [Text]) -> List<Size> {
  var covered = List<Size>()
  for statement in body {
    if statement.is_a("solid") { continue }
    if not statement.is_a("on") {
      fail statement.mistake("expected `solid NAME`, `on LINE` or another allowance")
    }

    name = statement.words[1..].join(" ")
    covered.push_unique(
      lines.find(name) else fail statement.mistake("the lot has no line named \"{name}\"")
    )
  }

  if covered.is_empty() { List.filled_by(lines.size, line => Size(line)) } else { covered }
}

// Covers a solid by the allowance that's about to be added.
fn Allowances.cover(edit self, statement: Statement, covered: [Size], lines: [Text]) {
  // As in the building file, the name is the rest of the line, even past a #.
  name = statement.text.trim()["solid".size..].trim()
  next = @list.size
  edit coverage = @solids.get_or_insert_by(name, () => Coverage {
    written_on: statement.line,
    by_line: List.filled(lines.size, none),
  })

  for line in covered {
    if coverage.by_line[line] is not none {
      fail statement.mistake("\"{name}\" is already covered on \"{lines[line]}\"")
    }

    coverage.by_line[line] = next
  }
}
