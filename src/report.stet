// What a report holds, and what makes it true. src/inspection.stet makes one, and
// src/wording.stet prints it.
part wording, proofs/figures, proofs/reports

import big { Integer }
import ./allowance { is_longest }
import ./building { Building, Solid }
import ./limit { Limit }
import ./lot { Lot }
import ./stretch { Stretch }
import ./survey { Finding, Scope, Survey }
import ./through { hold_surface }
import ./verdict { Verdict }
import ./worst { clears_all }

// Figures have this many decimal places, so the tolerance is 0.0001.
pub const places = 4

// `findings` are for the lines that it pokes through, in the lot's order, if it's listed by line.
pub data Entry { solid: Text, line: Text, verdict: Verdict, findings: List<Finding> }

// The length that an allowance's solids use of one line that they poke through.
pub data Use { line: Text, length: Integer }

// One allowance's part of the report. Its lengths are in steps, and `permitted` is none for any.
pub data Block { allowance: Text, permitted: Integer?, used: List<Use> }

pub data Report {
  entries: List<Entry>,
  blocks: List<Block>,
  surveys: ProofOnly<List<Survey>>,  // by lot line
}

// It pokes through, but only where and as far as allowances let it.
pub fn Entry.is_allowed(self) -> Bool {
  not @findings.is_empty() and @findings.all(finding => finding.ruling == :allowed)
}

pub fn Entry.is_failing(self) -> Bool { not @verdict.passes and not @is_allowed() }

pub fn Report.failures(self) -> Size { @entries.count(entry => entry.is_failing()) }

// It has an entry for each solid, in order, with the solid's name and that of the line responsible.
// Their findings, and each allowance's block, are those of a true survey of each line.
pub spec fn Report.is_true_of(
  self,
  site: Lot,
  limits: [Limit],
  proposal: Building,
  lists_all: Bool,
) -> Bool {
  step = step_of(proposal)
  @entries.size == proposal.solids.size
    and (every i, entry in @entries {
      entry.is_true_of(proposal.solids[i], site, limits, step)
        and entry.findings == findings_of(i, @surveys)
    })
    and are_surveys_of(@surveys, site, limits, proposal, lists_all)
    and @blocks.size == site.allowances.list.size
    and every i, block in @blocks {
      allowance = site.allowances.list[i]
      block.allowance == allowance.name
        and is_longest(block.permitted, allowance, proposal.grid, step)
        and block.used == uses_of(i, @surveys)
    }
}

pub spec fn step_of(proposal: Building) -> Int {
  Int(10).power(max(proposal.grid.places - 4, 0)) * proposal.grid.parts
}

// Whatever the building's unit, a step is 0.0001 of the lot's.
pub proof fn step_is_in_lot_unit(proposal: Building) {
  require proposal.grid.places >= 4

  claim 10_000 * step_of(proposal) == proposal.grid.in_one()
}

pub spec fn scope_of(
  site: Lot,
  limit: Limit,
  line: Size,
  proposal: Building,
  lists_all: Bool,
) -> Scope {
  Scope {
    solids: proposal.solids,
    limit,
    line,
    allowances: site.allowances,
    grid: proposal.grid,
    step: step_of(proposal),
    lists_all,
  }
}

pub spec fn are_surveys_of(
  surveys: [Survey],
  site: Lot,
  limits: [Limit],
  proposal: Building,
  lists_all: Bool,
) -> Bool {
  surveys.size == limits.size and every line, along in surveys {
    site.has_line(line, along.line)
      and along.is_true_of(scope_of(site, limits[line], line, proposal, lists_all))
  }
}

pub spec fn findings_of(solid: Int, surveys: [Survey]) -> [Finding] {
  surveys.filter_map(along => try along.findings.get(solid))
}

// A line has a row if the allowance's solids have any stretch on it.
pub spec fn uses_of(allowance: Int, surveys: [Survey]) -> [Use] {
  surveys.filter_map(along => {
    usage = try along.usages.get(allowance)
    if usage.stretches.size == 0 { none } else { Use { line: along.line, length: usage.length } }
  })
}

// The harm that must never happen: a solid is let through a limit with no allowance there, or by
// more than its height, or though that allowance's solids poke through along more than its length.
pub proof fn Report.allows_no_more(
  self,
  site: Lot,
  limits: [Limit],
  proposal: Building,
  lists_all: Bool,
  at: Size,
  line: Size,
) {
  require @is_true_of(site, limits, proposal, lists_all), at < @entries.size, line < limits.size
  require not @entries[at].is_failing(),
    not clears_all(limits[line], proposal.solids[at].surface(), 0)

  spec (solid, limit, step) = (proposal.solids[at], limits[line], step_of(proposal))
  claim not @entries[at].verdict.passes
  claim site.allowances.covering(solid.name, line) is some(index)
    and site.allowances.list.get(index) is some(allowance)
    and (if allowance.height is some(height) {
      clears_all(limit, solid.surface(), proposal.grid.in_units(height))
    })
    and @surveys[line].usages.get(index) is some(usage)
    and allowance.permits_length(stretch.length_of(usage.stretches), proposal.grid, step)
    and every other in proposal.solids {
      if site.allowances.covering(other.name, line) == index {
        hold_surface(usage.stretches, limit, other.surface(), step)
      }
    }

  @is_ruled_allowed(site, limits, proposal, lists_all, at, line)
  @surveys[line].allows_no_more(scope_of(site, limit, line, proposal, lists_all), at)
}

pub spec fn Entry.is_true_of(self, solid: Solid, site: Lot, limits: [Limit], step: Int) -> Bool {
  @solid == solid.name
    and site.has_line(@verdict.line, @line)
    and @verdict.is_true_of(solid, limits, step)
}
