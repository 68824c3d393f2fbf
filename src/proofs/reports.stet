// Why an entry that doesn't fail is allowed on each line that it pokes through.
part of report

proof fn Report.is_ruled_allowed(
  self,
  site: Lot,
  limits: [Limit],
  proposal: Building,
  lists_all: Bool,
  at: Size,
  line: Size,
) {
  require @is_true_of(site, limits, proposal, lists_all), at < @entries.size, line < limits.size
  require not @entries[at].is_failing(),
    not clears_all(limits[line], proposal.solids[at].surface(), 0)

  claim not @entries[at].verdict.passes
  claim @surveys[line].findings.get(at) is some(some(finding)) and finding.ruling == :allowed

  entry = @entries[at]
  prove entry.is_true_of(proposal.solids[at], site, limits, step_of(proposal))

  // Any line that it's allowed on shows that it's named, so it's listed on every line.
  prove every other, along in @surveys {
    if along.findings.get(at) is some(some(finding)) and finding.ruling == :allowed {
      site.allowances.names(proposal.solids[at].name)
    }
  } by {
    along.has_finding(scope_of(site, limits[other], other, proposal, lists_all), at)
  }

  findings_are_surveyed(at, @surveys, entry.findings[0])
  @surveys[line].has_finding(scope_of(site, limits[line], line, proposal, lists_all), at)
}

proof fn findings_are_surveyed(solid: Int, surveys: [Survey], finding: Finding) {
  claim findings_of(solid, surveys).has(finding) == any along in surveys {
    along.findings.get(solid) is some(some(found)) and found == finding
  }

  if surveys.size > 0 {
    findings_are_surveyed(solid, surveys[..surveys.size - 1], finding)
  }
}
