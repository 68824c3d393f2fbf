// Finds the solids that poke through one lot line's limit, and rules on them by the allowances.
import big { Integer }
import ./allowance { Allowances, Terms }
import ./building { Solid }
import ./limit { Limit }
import ./stretch { Stretch }
import ./through { Through }
import ./worst

// A solid is `unnamed` if no allowance names it on any line.
pub table Ruling    | reasons: Str {
  allowed           | ""
  too_high          | " (too high)"
  too_long          | " (too long)"
  too_high_and_long | " (too high, too long)"
  not_allowed_here  | " (not allowed here)"
  unnamed           | ""
}

table ruling_for(is_too_high: Bool, is_too_long: Bool) -> Ruling {
  false | false => :allowed
  true  | false => :too_high
  false | true  => :too_long
  true  | true  => :too_high_and_long
}

// `line` is the lot line's name.
pub data Finding { line: Text, through: Through, ruling: Ruling }

// What one allowance's solids use of the line. It's empty if none is covered there and pokes
// through.
pub data Usage { stretches: List<Stretch>, length: Integer }

pub data Survey {
  findings: List<Finding?>,  // by solid, and none unless it's listed and pokes through
  usages: List<Usage>,       // by allowance
}

// What every line is surveyed for. `terms` are those of each allowance, in the solids' unit.
pub data Brief {
  solids: [Solid],
  limits: [Limit],
  step: Integer,
  allowances: read Allowances,
  terms: List<Terms>,
  lists_all: Bool,  // whether to list the solids that no allowance names
} where step.sign() > 0

pub fn Brief.survey(self, line: Size, name: Str) -> Survey {
  throughs = @solids.map(solid => {
    if not (@lists_all or @allowances.names(solid.name)) { return none }
    through.find(@limits[line], solid.triangles(), @step)
  })

  usages = @usages(line, throughs)
  var findings = List<Finding?>()
  for at, found in take throughs {
    findings.push(
      if take found is some(poked) {
        Finding { line: name, through: poked, ruling: @ruling(@solids[at], line, usages) }
      } else {
        none
      }
    )
  }

  Survey { findings, usages }
}

fn Brief.usages(self, line: Size, throughs: [Through?]) -> List<Usage> {
  var gathered = List.filled(@terms.size, List<Stretch>())
  for at, solid in @solids {
    index = @allowances.covering(solid.name, line) else continue
    if throughs[at] is some(found) { gathered[index].extend(found.stretches) }
  }

  gathered.map(pieces => {
    stretches = stretch.joined(pieces)
    Usage { length: stretch.total(stretches), stretches }
  })
}

// The solid has to poke through the line's limit.
fn Brief.ruling(self, solid: Solid, line: Size, usages: [Usage]) -> Ruling {
  if not @allowances.names(solid.name) { return :unnamed }
  index = @allowances.covering(solid.name, line) else return :not_allowed_here
  terms = @terms[index]
  is_too_high =
    terms.height is some(height) and worst.exceeds(@limits[line], solid.triangles(), height)
  ruling_for(is_too_high, terms.is_too_long(usages[index].length))
}
