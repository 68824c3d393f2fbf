// What a report holds, and what makes it true.
part proofs/figures, proofs/reports

import big { Integer }
import error
import ./allowance { is_longest }
import ./building { Building, Solid }
import ./limit { Limit }
import ./lot { Lot }
import ./number { Number }
import ./stretch { Stretch }
import ./survey { Finding, Scope, Survey }
import ./through { hold_surface }
import ./verdict { Verdict }
import ./worst { clears_all }

// Figures have this many decimal places, so the tolerance is 0.0001.
pub const places = 4

// `findings` are for the lines that it pokes through, in the lot's order, if it's listed by line.
pub data Entry { solid: Text, line: Text, verdict: Verdict, findings: List<Finding> }

// The length that an allowance's solids use of one line that they poke through.
pub data Use { line: Text, length: Integer }

// One allowance's part of the report. Its lengths are in steps, and `permitted` is none for any.
pub data Block { allowance: Text, permitted: Integer?, used: List<Use> }

pub data Report {
  entries: List<Entry>,
  blocks: List<Block>,
  surveys: ProofOnly<List<Survey>>,  // by lot line
}

// It pokes through, but only where and as far as allowances let it.
pub fn Entry.is_allowed(self) -> Bool {
  not @findings.is_empty() and @findings.all(finding => finding.ruling == :allowed)
}

pub fn Entry.is_failing(self) -> Bool { not @verdict.passes and not @is_allowed() }

// It has an entry for each solid, in order, with the solid's name and that of the line responsible.
// Their findings, and each allowance's block, are those of a true survey of each line.
pub spec fn Report.is_true_of(
  self,
  site: Lot,
  limits: [Limit],
  proposal: Building,
  lists_all: Bool,
) -> Bool {
  step = step_of(proposal)
  @entries.size == proposal.solids.size
    and (every i, entry in @entries {
      entry.is_true_of(proposal.solids[i], site, limits, step)
        and entry.findings == findings_of(i, @surveys)
    })
    and are_surveys_of(@surveys, site, limits, proposal, lists_all)
    and @blocks.size == site.allowances.list.size
    and every i, block in @blocks {
      allowance = site.allowances.list[i]
      block.allowance == allowance.name
        and is_longest(block.permitted, allowance, proposal.grid, step)
        and block.used == uses_of(i, @surveys)
    }
}

pub spec fn step_of(proposal: Building) -> Int {
  Int(10).power(max(proposal.grid.places - 4, 0)) * proposal.grid.parts
}

// Whatever the building's unit, a step is 0.0001 of the lot's.
pub proof fn step_is_in_lot_unit(proposal: Building) {
  require proposal.grid.places >= 4

  claim 10_000 * step_of(proposal) == proposal.grid.in_one()
}

pub spec fn scope_of(
  site: Lot,
  limit: Limit,
  line: Size,
  proposal: Building,
  lists_all: Bool,
) -> Scope {
  Scope {
    solids: proposal.solids,
    limit,
    line,
    allowances: site.allowances,
    grid: proposal.grid,
    step: step_of(proposal),
    lists_all,
  }
}

pub spec fn are_surveys_of(
  surveys: [Survey],
  site: Lot,
  limits: [Limit],
  proposal: Building,
  lists_all: Bool,
) -> Bool {
  surveys.size == limits.size and every line, along in surveys {
    site.has_line(line, along.line)
      and along.is_true_of(scope_of(site, limits[line], line, proposal, lists_all))
  }
}

pub spec fn findings_of(solid: Int, surveys: [Survey]) -> [Finding] {
  surveys.filter_map(along => try along.findings.get(solid))
}

// A line has a row if the allowance's solids have any stretch on it.
pub spec fn uses_of(allowance: Int, surveys: [Survey]) -> [Use] {
  surveys.filter_map(along => {
    usage = try along.usages.get(allowance)
    if usage.stretches.size == 0 { none } else { Use { line: along.line, length: usage.length } }
  })
}

// The harm that must never happen: a solid is let through a limit with no allowance there, or by
// more than its height, or though that allowance's solids poke through along more than its length.
pub proof fn Report.allows_no_more(
  self,
  site: Lot,
  limits: [Limit],
  proposal: Building,
  lists_all: Bool,
  at: Size,
  line: Size,
) {
  require @is_true_of(site, limits, proposal, lists_all), at < @entries.size, line < limits.size
  require not @entries[at].is_failing(),
    not clears_all(limits[line], proposal.solids[at].surface(), 0)

  spec (solid, limit, step) = (proposal.solids[at], limits[line], step_of(proposal))
  claim not @entries[at].verdict.passes
  claim site.allowances.covering(solid.name, line) is some(index)
    and site.allowances.list.get(index) is some(allowance)
    and (if allowance.height is some(height) {
      clears_all(limit, solid.surface(), proposal.grid.in_units(height))
    })
    and @surveys[line].usages.get(index) is some(usage)
    and allowance.permits_length(stretch.length_of(usage.stretches), proposal.grid, step)
    and every other in proposal.solids {
      if site.allowances.covering(other.name, line) == index {
        hold_surface(usage.stretches, limit, other.surface(), step)
      }
    }

  @is_ruled_allowed(site, limits, proposal, lists_all, at, line)
  @surveys[line].allows_no_more(scope_of(site, limit, line, proposal, lists_all), at)
}

pub spec fn Entry.is_true_of(self, solid: Solid, site: Lot, limits: [Limit], step: Int) -> Bool {
  @solid == solid.name
    and site.has_line(@verdict.line, @line)
    and @verdict.is_true_of(solid, limits, step)
}

pub fn Report.failures(self) -> Size { @entries.count(entry => entry.is_failing()) }

// The report, as README.md shows it.
pub spec fn Report.wording(self) -> [u8] {
  failing = @entries.count(entry => entry.is_failing())
  @entries.flat_map(entry => entry.wording())
    + @blocks.flat_map(block => block.wording())
    + "Solids that fail: "
    + signed_decimal(failing)
    + " of "
    + signed_decimal(@entries.size)
    + ".\n"
    + "Figures are within "
    + shown(1)
    + " of the true ones, on the safe side.\n"
    + if @blocks.is_empty() { "" } else { about_lengths }
}

const about_lengths = "A length used is a sum of stretches whose ends are rounded outward.\n"

pub spec fn Block.wording(self) -> [u8] {
  opaque
  rows = if @used.is_empty() {
    row_wording("length used", "none")
  } else {
    @used.flat_map(one => one.wording(@permitted))
  }

  "ALLOWANCE " + printable(@allowance) + "\n" + rows + "\n"
}

pub spec fn Use.wording(self, permitted: Integer?) -> [u8] {
  opaque
  most = if permitted is some(length) { shown(length.value()) } else { "any".bytes }
  row_wording("length used", printable(@line) + ": " + shown(@length.value()) + " of " + most)
}

pub spec fn Entry.wording(self) -> [u8] {
  opaque
  (steps, place) = (@verdict.penetration.value(), @verdict.place.value())
  name = printable(@solid)
  heading = if @verdict.passes {
    "PASS " + name + "\n" + row_wording("least clearance", shown(steps.abs()))
  } else if @is_allowed() {
    "ALLOWED " + name + "\n" + row_wording("greatest penetration", shown(steps.abs()))
  } else {
    "FAIL " + name + "\n" + row_wording("greatest penetration", shown(steps.abs()))
  }

  heading
    + row_wording("at", "x " + shown(place.x) + ", y " + shown(place.y) + ", z " + shown(place.z))
    + row_wording("lot line", printable(@line))
    + @findings.flat_map(finding => finding_wording(finding))
    + @warnings()
    + "\n"
}

pub spec fn finding_wording(finding: Finding) -> [u8] {
  opaque
  row_wording(
    "through",
    printable(finding.line)
      + " by "
      + shown(finding.through.penetration.value())
      + ": "
      + stretches_wording(finding.through.stretches)
      + finding.ruling.reasons,
  )
}

pub spec fn stretches_wording(stretches: [Stretch]) -> [u8] {
  last = stretches.last() else return []
  ends = shown(last.from.value()) + " to " + shown(last.to.value())
  if stretches.size == 1 {
    ends
  } else {
    stretches_wording(stretches[..stretches.size - 1]) + ", " + ends
  }
}

pub spec fn Entry.warnings(self) -> [u8] {
  var rows: [u8] = []
  if @verdict.has_corner_outside {
    rows += row_wording("warning", "has a corner outside the lot")
  }

  most = @verdict.leeway_steps else return rows
  rows + row_wording(
    "warning",
    "has a face that isn't flat, so the figure may be " + shown(most.value()) + " further off",
  )
}

// A number of steps, as a length.
pub spec fn shown(steps: Int) -> [u8] {
  opaque
  size = steps.abs()
  (if steps < 0 { "-" } else { "" })
    + signed_decimal(size / 10_000)
    + "."
    + [digit(size / 1000), digit(size / 100), digit(size / 10), digit(size)]
}

pub spec fn digit(whole: Int) -> u8 { u8('0' + whole.floor_mod(10)) }

pub spec fn row_wording(label: [u8], value: [u8]) -> [u8] {
  opaque
  "  " + label.pad_end(22, ' ') + value + "\n"
}

pub fn Report.text(self) -> Text {
  claim result == @wording()

  var text = ""
  for at, entry in @entries {
    invariant text == @entries[..at].flat_map(done => done.wording())

    text.add(entry.text())
  }

  spec solids = text
  for at, block in @blocks {
    invariant text == solids + @blocks[..at].flat_map(done => done.wording())

    text.add(block.text())
  }

  text.add("Solids that fail: {@failures()} of {@entries.size}.\n")
  text.add("Figures are within {figure(Integer.from_int(1))} of the true ones, on the safe side.\n")
  text.add(if @blocks.is_empty() { "" } else { about_lengths })
  text
}

fn Block.text(self) -> Text {
  claim result == @wording()

  var text = "ALLOWANCE {printable(@allowance)}\n"
  if @used.is_empty() { text.add(row("length used", "none")) }
  for one in @used { text.add(one.text(@permitted)) }
  text + "\n"
}

fn Use.text(self, permitted: Integer?) -> Text {
  claim result == @wording(permitted)

  most: Text = if permitted is some(length) { figure(length) } else { "any" }
  row("length used", "{printable(@line)}: {figure(@length)} of {most}")
}

fn Entry.text(self) -> Text {
  claim result == @wording()

  Verdict { passes, penetration, place, has_corner_outside, leeway_steps, .. } = @verdict
  (word, label) = if passes {
    ("PASS", "least clearance")
  } else if @is_allowed() {
    ("ALLOWED", "greatest penetration")
  } else {
    ("FAIL", "greatest penetration")
  }

  var text = "{word} {printable(@solid)}\n"
  text.add(row(label, figure(penetration.abs())))
  text.add(row("at", "x {figure(place.x)}, y {figure(place.y)}, z {figure(place.z)}"))
  text.add(row("lot line", printable(@line)))
  text.add(findings_text(@findings))
  if has_corner_outside { text.add(row("warning", "has a corner outside the lot")) }
  if leeway_steps is some(most) {
    text.add(
      row("warning", "has a face that isn't flat, so the figure may be {figure(most)} further off")
    )
  }

  text + "\n"
}

fn findings_text(findings: [Finding]) -> Text {
  claim result == findings.flat_map(finding => finding_wording(finding))

  var text = ""
  for finding in findings { text.add(finding_text(finding)) }

  text
}

fn finding_text(finding: Finding) -> Text {
  claim result == finding_wording(finding)

  depth = figure(finding.through.penetration)
  along = stretches_text(finding.through.stretches)
  row("through", "{printable(finding.line)} by {depth}: {along}{finding.ruling.reasons}")
}

fn stretches_text(stretches: [Stretch]) -> Text {
  claim result == stretches_wording(stretches)

  var text = ""
  for at, one in stretches {
    if at > 0 { text.add(", ") }
    text.add("{figure(one.from)} to {figure(one.to)}")
  }

  text
}

// Escapes what a terminal can't safely show, so that different names still look different.
fn printable(name: Str) -> Text { error.printable(name, Int.max_value()) }

fn row(label: Str, value: Str) -> Text {
  claim result == row_wording(label, value)

  "  {label.pad_end(22)}{value}\n"
}

fn figure(steps: Integer) -> Text {
  claim result == shown(steps.value())

  proof four_places(steps.value())
  Number { digits: steps, places }.text()
}
