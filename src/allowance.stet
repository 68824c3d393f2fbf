// Reads the allowances at the end of a lot file, which let named solids poke through some limits:
//
//     allowance side dormers height 1.5 length 4.5
//     solid front dormer
//     on west
import big { Integer }
import ./building { Building }
import ./grid { Grid }
import ./number { Number, power_of_ten }
import ./source { Mistake, Statement }

// A number is none for `any`.
pub data Allowance { name: Text, height: Number?, length: Number? }

// An allowance's height in units, and its length in whole steps, rounded down. A length used is a
// whole number of steps, so that rounding changes no verdict.
pub data Terms { height: Integer?, length: Integer? }

// That many steps are no longer than the allowance's length. A step is `step` units.
pub spec fn Allowance.permits_length(self, steps: Int, grid: Grid, step: Int) -> Bool {
  opaque
  length = @length else return true
  steps * (step * Int(10).power(length.places)) <= length.digits.value() * grid.in_one()
}

pub spec fn Terms.are_for(self, allowance: Allowance, grid: Grid, step: Int) -> Bool {
  (match (@height, allowance.height) {
    (some(units), some(height)) =>
      height.places <= grid.places and units.value() == grid.in_units(height)
    (none, none) => true
    else => false
  }) and is_longest(@length, allowance, grid, step)
}

// It's the most steps that the allowance permits, or none if that's any.
pub spec fn is_longest(steps: Integer?, allowance: Allowance, grid: Grid, step: Int) -> Bool {
  most = steps else return allowance.length is none
  allowance.permits_length(most.value(), grid, step)
    and not allowance.permits_length(most.value() + 1, grid, step)
}

// The grid has to hold the height.
pub fn Allowance.terms(self, grid: Grid, step: Integer) -> Terms {
  require step.sign() > 0
  claim result.are_for(self, grid, step.value())

  Terms {
    height: @height.map(height => grid.units(height)),
    length: @length.map(length => whole_steps(length, grid, step)),
  }
}

fn whole_steps(length: Number, grid: Grid, step: Integer) -> Integer {
  divisor = step.mul(power_of_ten(length.places))
  division = length.digits.mul(grid.one()).div_rem_floor(divisor) else panic("a step isn't zero")
  division.quotient
}

pub fn Terms.is_too_long(self, used: Integer) -> Bool {
  @length is some(permitted) and used.compare(permitted) > 0
}

pub proof fn Terms.too_long_is_exact(
  self,
  allowance: Allowance,
  grid: Grid,
  step: Int,
  used: Integer,
) {
  require step > 0, @are_for(allowance, grid, step)

  claim @is_too_long(used) != allowance.permits_length(used.value(), grid, step)
}

// For one solid: where it's first named, and which allowance covers it on each lot line, if any.
type Coverage { written_on: Int, by_line: List<Size?> }

pub type Allowances { pub readonly list: List<Allowance>, solids: Map<Text, Coverage> }

pub fn Allowances.names(self, solid: Str) -> Bool { @solids.has(solid) }

// Returns an index in `list`.
pub fn Allowances.covering(self, solid: Str, line: Size) -> Size? {
  coverage = try @solids.get(solid)
  try coverage.by_line.get(line)
}

// The number of decimal places that it takes to hold every height.
pub fn Allowances.places(self) -> Size {
  @list.filter_map(allowance => allowance.height?.places).max() else 0
}

// Fails if a name matches no solid.
pub fn Allowances.check_names(self, proposal: Building) {
  if @solids.is_empty() { return }
  known = Set.of(proposal.solids.map(solid => solid.name))
  for name, coverage in @solids {
    if not known.has(name) {
      fail Mistake {
        line: coverage.written_on,
        message: "the building has no solid named \"{name}\"",
      }
    }
  }
}

// An `allowance` statement, and those under it.
pub data Section { heading: Statement, body: [Statement] }

// The statements run from the first `allowance` to the end of the file.
pub fn sections(statements: [Statement]) -> List<Section> {
  require statements.is_empty() or statements[0].is_a("allowance")
  claim result.flat_map(section => [section.heading] + section.body) == statements
  claim every section in result {
    section.heading.is_a("allowance")
      and not section.body.any(statement => statement.is_a("allowance"))
  }

  var found = List<Section>(), at = 0
  while at < statements.size {
    invariant 0 <= at <= statements.size
      and (at == statements.size or statements[at].is_a("allowance"))

    rest = statements[at + 1..]
    body = rest[..rest.find_where(statement => statement.is_a("allowance")) else rest.size]
    found.push(Section { heading: statements[at], body })
    at += 1 + body.size
  }

  found
}

// There's an allowance for each section, which covers just the solids and the lines that it names.
pub spec fn Allowances.is_written_as(self, written: [Section], lines: [Text]) -> Bool {
  opaque
  @list.size == written.size
    and (every i, section in written { is_heading(section.heading, @list[i]) })
    and (every solid: Text {
      @names(solid) == any section in written { has_solid(section.body, solid) }
    })
    and every solid: Text {
      every line in 0..lines.size {
        (if @covering(solid, line) is some(index) { index < written.size })
          and every i, section in written {
            (@covering(solid, line) == i)
              == (has_solid(section.body, solid) and has_line(section.body, lines, line))
          }
      }
    }
}

spec fn is_heading(statement: Statement, allowance: Allowance) -> Bool {
  opaque
  (words, size) = (statement.words, statement.words.size)
  size >= 6
    and allowance.name == words[1..size - 4].join(" ")
    and words[size - 4] == "height"
    and is_amount(words[size - 3], allowance.height)
    and words[size - 2] == "length"
    and is_amount(words[size - 1], allowance.length)
}

spec fn is_amount(word: Str, amount: Number?) -> Bool {
  if amount is some(number) {
    Number.parse(word) == number and not number.digits.negative
  } else {
    word == "any"
  }
}

spec fn has_solid(body: [Statement], solid: Text) -> Bool {
  any statement in body { statement.is_a("solid") and solid == written_name(statement) }
}

// As in the building file, it's the rest of the line, even past a #.
spec fn written_name(statement: Statement) -> [u8] {
  opaque
  line = statement.text.trim()
  line[min(5, line.size)..].trim()
}

spec fn has_line(body: [Statement], lines: [Text], line: Int) -> Bool {
  opaque
  (not any statement in body { statement.is_a("on") })
    or any statement in body { is_on(statement, lines, line) }
}

spec fn is_on(statement: Statement, lines: [Text], line: Int) -> Bool {
  statement.is_a("on") and line_named(statement, lines) is some(named) and named == line
}

fn line_named(statement: Statement, lines: [Text]) -> Size? { lines.find(line_name(statement)) }

fn line_name(statement: Statement) -> Text {
  statement.words[min(1, statement.words.size)..].join(" ")
}

// `lines` has the names of the lot's lines.
pub fn parse(written: [Section], lines: [Text]) -> Allowances {
  claim if succeeds { result.is_written_as(written, lines) }

  var allowances = Allowances { list: [], solids: Map() }, names = Set<Text>()
  for at, section in written {
    invariant allowances.is_written_as(written[..at], lines)

    allowance = parse_heading(section.heading)
    if names.has(allowance.name) {
      fail section.heading.mistake("there's already an allowance named \"{allowance.name}\"")
    }

    names.add(allowance.name)
    allowances.add(allowance, section, lines)
  }

  allowances
}

fn Allowances.add(edit self, take allowance: Allowance, section: Section, lines: [Text]) {
  claim if succeeds { @list == old @list + [old allowance] }
  claim if succeeds {
    every solid: Text {
      @names(solid) == ((old self).names(solid) or has_solid(section.body, solid))
    }
  }

  claim if succeeds {
    every solid: Text {
      every line in 0..lines.size {
        if has_solid(section.body, solid) and has_line(section.body, lines, line) {
          (old self).covering(solid, line) is none and @covering(solid, line) == (old @list).size
        } else {
          @covering(solid, line) == (old self).covering(solid, line)
        }
      }
    }
  }

  covered = covered_lines(section.body, lines)
  if not section.body.any(statement => statement.is_a("solid")) {
    fail section.heading.mistake("this allowance needs a `solid`")
  }

  for at, statement in section.body {
    invariant every solid: Text {
      @names(solid) == ((old self).names(solid) or has_solid(section.body[..at], solid))
    }

    invariant every solid: Text {
      every line in 0..lines.size {
        if has_solid(section.body[..at], solid) and covered.has(line) {
          (old self).covering(solid, line) is none and @covering(solid, line) == @list.size
        } else {
          @covering(solid, line) == (old self).covering(solid, line)
        }
      }
    }

    if statement.is_a("solid") { @cover(statement, covered, lines) }
  }

  @list.push(allowance)
}

fn parse_heading(statement: Statement) -> Allowance {
  claim if succeeds { is_heading(statement, result) }

  words = statement.words
  if words.size < 6 { fail expected_heading(statement) }
  ["height", height, "length", length] = words.last_items(4) else fail expected_heading(statement)
  Allowance {
    name: words[1..words.size - 4].join(" "),
    height: parse_amount(statement, height),
    length: parse_amount(statement, length),
  }
}

fn expected_heading(statement: Statement) -> Mistake {
  statement.mistake("expected `allowance NAME height HEIGHT length LENGTH`")
}

fn parse_amount(statement: Statement, word: Str) -> Number? {
  if word == "any" { return none }
  amount = Number.parse(word)
    else fail statement.mistake("expected a number or `any`, but found \"{word}\"")
  if amount.digits.negative { fail statement.mistake("an allowance can't be negative") }
  amount
}

// Returns the indexes of the lines that the statements under an `allowance` cover.
fn covered_lines(body: [Statement], lines: [Text]) -> List<Size> {
  claim if succeeds {
    every line in 0..lines.size { result.has(line) == has_line(body, lines, line) }
  }

  var covered = List<Size>()
  for at, statement in body {
    invariant covered.is_empty() != any done in body[..at] { done.is_a("on") }
    invariant every line in 0..lines.size {
      covered.has(line) == any done in body[..at] { is_on(done, lines, line) }
    }

    if statement.is_a("solid") { continue }
    if not statement.is_a("on") {
      fail statement.mistake("expected `solid NAME`, `on LINE` or another allowance")
    }

    line = line_named(statement, lines)
      else fail statement.mistake("the lot has no line named \"{line_name(statement)}\"")
    covered.push_unique(line)
  }

  if covered.is_empty() { List.filled_by(lines.size, line => Size(line)) } else { covered }
}

// Covers a solid by the allowance that's about to be added.
fn Allowances.cover(edit self, statement: Statement, covered: [Size], lines: [Text]) {
  claim @list == old @list
  claim if succeeds {
    every solid: Text {
      @names(solid) == ((old self).names(solid) or solid == written_name(statement))
    }
  }

  claim if succeeds {
    every solid: Text {
      every line in 0..lines.size {
        if solid == written_name(statement) and covered.has(line) {
          (old self).covering(solid, line) is none and @covering(solid, line) == @list.size
        } else {
          @covering(solid, line) == (old self).covering(solid, line)
        }
      }
    }
  }

  name = statement.text.trim()["solid".size..].trim()
  prove name == written_name(statement)
  next = @list.size
  edit coverage = @solids.get_or_insert_by(name, () => Coverage {
    written_on: statement.line,
    by_line: List.filled(lines.size, none),
  })

  spec before = coverage.by_line
  for at, line in covered {
    invariant coverage.by_line.size == before.size
      and every done in covered[..at] { done < before.size }
    invariant every i, slot in coverage.by_line {
      if covered[..at].has(i) { before[i] is none and slot == next } else { slot == before[i] }
    }

    if coverage.by_line[line] is not none {
      fail statement.mistake("\"{name}\" is already covered on \"{lines[line]}\"")
    }

    coverage.by_line[line] = next
  }
}
