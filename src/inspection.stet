// Runs the whole check: surveys each lot line, judges each solid, and gathers what's found.
import parallel
import ./building { Building }
import ./doubt
import ./lot { Lot }
import ./number { power_of_ten }
import ./report { Block, Entry, Report, Use, are_surveys_of, findings_of, uses_of }
import ./survey { Brief, Finding, Survey }
import ./verdict

// The building's grid has to be fine enough for the lot and for the report.
pub fn check(site: Lot, proposal: Building, lists_all: Bool = false) -> Report {
  require proposal.grid.places >= max(report.places, site.places())
  claim if succeeds {
    result.is_true_of(site, site.limits(proposal.grid), proposal, lists_all)
  }

  limits = site.limits(proposal.grid)
  boundary = site.corners(proposal.grid)
  step = power_of_ten(proposal.grid.places - report.places).mul_int(proposal.grid.parts)
  brief = Brief {
    solids: proposal.solids,
    limits,
    allowances: site.allowances,
    grid: proposal.grid,
    step,
    lists_all,
  }

  surveys = parallel.filled_by(limits.size, line => brief.survey(line, site.name(line)))
  prove are_surveys_of(surveys, site, limits, proposal, lists_all)
  var entries = List<Entry>()
  for at, solid in proposal.solids {
    invariant entries.size == at
    invariant every i, entry in entries {
      entry.is_true_of(proposal.solids[i], site, limits, step.value())
        and entry.findings == findings_of(i, surveys)
    }

    found = verdict.judge(solid, limits, boundary, step)
    findings = findings_for(at, surveys)
    entries.push(Entry { solid: solid.name, line: site.name(found.line), verdict: found, findings })
  }

  doubt.check(brief, surveys)
  blocks = List.filled_by(site.allowances.list.size, index => Block {
    allowance: site.allowances.list[index].name,
    permitted: brief.terms(index).length,
    used: lengths_used(index, surveys),
  })

  Report { entries, blocks, surveys: proof_only(surveys) }
}

fn findings_for(solid: Size, surveys: [Survey]) -> List<Finding> {
  claim result == findings_of(solid, surveys)

  var findings = List<Finding>()
  for along in surveys {
    if along.findings[solid] is some(finding) { findings.push(finding) }
  }

  findings
}

fn lengths_used(allowance: Size, surveys: [Survey]) -> List<Use> {
  claim result == uses_of(allowance, surveys)

  var used = List<Use>()
  for along in surveys {
    usage = along.usages[allowance]
    if not usage.stretches.is_empty() { used.push(Use { line: along.line, length: usage.length }) }
  }

  used
}
