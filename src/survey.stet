// Finds the solids that poke through one lot line's limit, and rules on them by the allowances.
part proofs/surveys

import big { Integer }
import ./allowance { Allowance, Allowances, Terms }
import ./building { Solid }
import ./grid { Grid }
import ./limit { Limit }
import ./stretch { Half, Stretch, are_apart, are_within, have, length_of }
import ./through { Through }
import ./worst { clears_all }

// A solid is `unnamed` if no allowance names it on any line.
pub table Ruling    | reasons: Str {
  allowed           | ""
  too_high          | " (too high)"
  too_long          | " (too long)"
  too_high_and_long | " (too high, too long)"
  not_allowed_here  | " (not allowed here)"
  unnamed           | ""
}

table ruling_for(is_too_high: Bool, is_too_long: Bool) -> Ruling {
  false | false => :allowed
  true  | false => :too_high
  false | true  => :too_long
  true  | true  => :too_high_and_long
}

// `line` is the lot line's name.
pub data Finding { line: Text, through: Through, ruling: Ruling }

// What one allowance's solids use of the line. It's empty if none is covered there and pokes
// through.
pub data Usage { stretches: List<Stretch>, length: Integer }

pub data Survey {
  line: Text,
  findings: List<Finding?>,  // by solid, and none unless it's listed and pokes through
  usages: List<Usage>,       // by allowance
}

// What every line is surveyed for.
pub data Brief {
  solids: [Solid],
  limits: [Limit],
  allowances: read Allowances,
  grid: Grid,
  step: Integer,
  lists_all: Bool,  // whether to list the solids that no allowance names
} where step.sign() > 0

// A Brief for one line, as claims speak of it.
pub spec data Scope {
  solids: [Solid],
  limit: Limit,
  line: Size,
  allowances: Allowances,
  grid: Grid,
  step: Int,
  lists_all: Bool,
}

pub spec fn Brief.scope(self, line: Size) -> Scope {
  require line < @limits.size

  Scope {
    solids: @solids,
    limit: @limits[line],
    line,
    allowances: @allowances,
    grid: @grid,
    step: @step.value(),
    lists_all: @lists_all,
  }
}

pub spec fn Scope.covers(self, solid: Solid, allowance: Int) -> Bool {
  @allowances.covering(solid.name, @line) is some(index) and index == allowance
}

// The solid is listed by line, and pokes through this one.
pub spec fn Scope.lists(self, solid: Solid) -> Bool {
  (@lists_all or @allowances.names(solid.name)) and not clears_all(@limit, solid.surface(), 0)
}

pub spec fn Scope.is_too_high(self, solid: Solid, allowance: Allowance) -> Bool {
  allowance.height is some(height)
    and not clears_all(@limit, solid.surface(), @grid.in_units(height))
}

pub spec fn Scope.is_ruling(self, ruling: Ruling, solid: Solid, usages: [Usage]) -> Bool {
  opaque
  index = @allowances.covering(solid.name, @line)
    else return ruling == if @allowances.names(solid.name) { :not_allowed_here } else { :unnamed }
  (some(allowance), some(usage)) =
    (@allowances.list.get(index), usages.get(index)) else return false
  ruling is not :not_allowed_here | :unnamed
    and (ruling is :too_high | :too_high_and_long) == @is_too_high(solid, allowance)
    and (ruling is :too_long | :too_high_and_long)
      != allowance.permits_length(usage.length.value(), @grid, @step)
}

// The usage has the stretches of each solid that the allowance covers, and nothing else.
pub spec fn Scope.is_usage(self, usage: Usage, allowance: Int, throughs: [Through?]) -> Bool {
  opaque
  are_apart(usage.stretches)
    and usage.length.value() == length_of(usage.stretches)
    and @gathers(usage.stretches, allowance, throughs)
}

pub spec fn Scope.gathers(
  self,
  stretches: [Stretch],
  allowance: Int,
  throughs: [Through?],
) -> Bool {
  opaque
  throughs.size <= @solids.size
    and (every at, found in throughs {
      if found is some(poked) and @covers(@solids[at], allowance) {
        are_within(poked.stretches, stretches)
      }
    })
    and every half: Half {
      if have(stretches, half) {
        any at, found in throughs {
          found is some(poked) and @covers(@solids[at], allowance) and have(poked.stretches, half)
        }
      }
    }
}

pub spec fn Scope.is_finding(
  self,
  finding: Finding?,
  solid: Solid,
  name: Text,
  usages: [Usage],
) -> Bool {
  opaque
  found = finding else return not @lists(solid)
  @lists(solid)
    and found.line == name
    and found.through.is_true_of(@limit, solid.surface(), @step)
    and @is_ruling(found.ruling, solid, usages)
}

pub spec fn Survey.throughs(self) -> [Through?] { @findings.map(finding => finding?.through) }

pub spec fn Survey.is_true_of(self, scope: Scope) -> Bool {
  opaque
  @findings.size == scope.solids.size
    and @usages.size == scope.allowances.list.size
    and (every at, solid in scope.solids { scope.is_finding(@findings[at], solid, @line, @usages) })
    and every index, usage in @usages { scope.is_usage(usage, index, @throughs()) }
}

pub fn Brief.terms(self, allowance: Size) -> Terms {
  @allowances.list[allowance].terms(@grid, @step)
}

pub fn Brief.survey(self, line: Size, name: Text) -> Survey {
  require line < @limits.size
  claim result.line == name and result.is_true_of(@scope(line))

  throughs = @solids.map(solid => @through(solid, line))
  usages = @usages(line, throughs)
  var findings = List<Finding?>()
  for at, found in throughs {
    invariant findings.size == at
    invariant every i, done in findings {
      done?.through == throughs[i] and @scope(line).is_finding(done, @solids[i], name, usages)
    }

    findings.push(
      if found is some(poked) {
        Finding { line: name, through: poked, ruling: @ruling(@solids[at], line, usages) }
      } else {
        none
      }
    )
  }

  prove findings.map(finding => finding?.through) == throughs
  Survey { line: name, findings, usages }
}

fn Brief.through(self, solid: Solid, line: Size) -> Through? {
  require line < @limits.size
  claim (result is not none) == @scope(line).lists(solid)
  claim if result is some(found) {
    found.is_true_of(@limits[line], solid.surface(), @step.value())
  }

  if not (@lists_all or @allowances.names(solid.name)) { return none }
  through.find(@limits[line], solid.triangles(), @step)
}

fn Brief.usages(self, line: Size, throughs: [Through?]) -> List<Usage> {
  require line < @limits.size, throughs.size == @solids.size
  claim result.size == @allowances.list.size
  claim every index, usage in result { @scope(line).is_usage(usage, index, throughs) }

  var gathered = List.filled(@allowances.list.size, List<Stretch>())
  for at, solid in @solids {
    invariant every index, pieces in gathered {
      @scope(line).gathers(pieces, index, throughs[..at])
    }

    if throughs[at] is some(found) and @allowances.covering(solid.name, line) is some(index) {
      gathered[index].extend(found.stretches)
    }
  }

  var usages = List<Usage>()
  for index, pieces in gathered {
    invariant usages.size == index

    stretches = stretch.joined(pieces)
    proof @scope(line).joined_gathers(pieces, stretches, index, throughs)
    usages.push(Usage { length: stretch.total(stretches), stretches })
  }

  usages
}

// The solid has to poke through the line's limit.
fn Brief.ruling(self, solid: Solid, line: Size, usages: [Usage]) -> Ruling {
  require line < @limits.size
  claim @scope(line).is_ruling(result, solid, usages)

  if not @allowances.names(solid.name) { return :unnamed }
  index = @allowances.covering(solid.name, line) else return :not_allowed_here
  terms = @terms(index)
  is_too_high =
    terms.height is some(height) and worst.exceeds(@limits[line], solid.triangles(), height)
  used = usages[index].length
  proof terms.too_long_is_exact(@allowances.list[index], @grid, @step.value(), used)
  ruling_for(is_too_high, terms.is_too_long(used))
}
