// Words a report. Each piece is a spec function, which says what's printed, and then the code that
// prints it, which is proved to agree. So to change a row, change both.
part of report

import error
import ./number { Number }

// The report, as README.md shows it.
pub spec fn Report.wording(self) -> [u8] {
  failing = @entries.count(entry => entry.is_failing())
  @entries.flat_map(entry => entry.wording())
    + @blocks.flat_map(block => block.wording())
    + "Solids that fail: "
    + signed_decimal(failing)
    + " of "
    + signed_decimal(@entries.size)
    + ".\n"
    + "Figures are within "
    + shown(1)
    + " of the true ones, on the safe side.\n"
    + if @blocks.is_empty() { "" } else { about_lengths }
}

pub fn Report.text(self) -> Text {
  claim result == @wording()

  var text = ""
  for at, entry in @entries {
    invariant text == @entries[..at].flat_map(done => done.wording())

    text.add(entry.text())
  }

  spec solids = text
  for at, block in @blocks {
    invariant text == solids + @blocks[..at].flat_map(done => done.wording())

    text.add(block.text())
  }

  text.add("Solids that fail: {@failures()} of {@entries.size}.\n")
  text.add("Figures are within {figure(Integer.from_int(1))} of the true ones, on the safe side.\n")
  text.add(if @blocks.is_empty() { "" } else { about_lengths })
  text
}

const about_lengths = "A length used is a sum of stretches whose ends are rounded outward.\n"

pub spec fn Entry.wording(self) -> [u8] {
  opaque
  (steps, place) = (@verdict.penetration.value(), @verdict.place.value())
  name = printable(@solid)
  heading = if @verdict.passes {
    "PASS " + name + "\n" + row_wording("least clearance", shown(steps.abs()))
  } else if @is_allowed() {
    "ALLOWED " + name + "\n" + row_wording("greatest penetration", shown(steps.abs()))
  } else {
    "FAIL " + name + "\n" + row_wording("greatest penetration", shown(steps.abs()))
  }

  heading
    + row_wording("at", "x " + shown(place.x) + ", y " + shown(place.y) + ", z " + shown(place.z))
    + row_wording("lot line", printable(@line))
    + @findings.flat_map(finding => finding_wording(finding))
    + @warnings()
    + "\n"
}

pub spec fn Entry.warnings(self) -> [u8] {
  var rows: [u8] = []
  if @verdict.has_corner_outside {
    rows += row_wording("warning", "has a corner outside the lot")
  }

  most = @verdict.leeway_steps else return rows
  rows + row_wording(
    "warning",
    "has a face that isn't flat, so the figure may be " + shown(most.value()) + " further off",
  )
}

fn Entry.text(self) -> Text {
  claim result == @wording()

  Verdict { passes, penetration, place, has_corner_outside, leeway_steps, .. } = @verdict
  (word, label) = if passes {
    ("PASS", "least clearance")
  } else if @is_allowed() {
    ("ALLOWED", "greatest penetration")
  } else {
    ("FAIL", "greatest penetration")
  }

  var text = "{word} {printable(@solid)}\n"
  text.add(row(label, figure(penetration.abs())))
  text.add(row("at", "x {figure(place.x)}, y {figure(place.y)}, z {figure(place.z)}"))
  text.add(row("lot line", printable(@line)))
  text.add(findings_text(@findings))
  if has_corner_outside { text.add(row("warning", "has a corner outside the lot")) }
  if leeway_steps is some(most) {
    text.add(
      row("warning", "has a face that isn't flat, so the figure may be {figure(most)} further off")
    )
  }

  text + "\n"
}

fn findings_text(findings: [Finding]) -> Text {
  claim result == findings.flat_map(finding => finding_wording(finding))

  var text = ""
  for finding in findings { text.add(finding_text(finding)) }

  text
}

pub spec fn finding_wording(finding: Finding) -> [u8] {
  opaque
  row_wording(
    "through",
    printable(finding.line)
      + " by "
      + shown(finding.through.penetration.value())
      + ": "
      + stretches_wording(finding.through.stretches)
      + finding.ruling.reasons,
  )
}

fn finding_text(finding: Finding) -> Text {
  claim result == finding_wording(finding)

  depth = figure(finding.through.penetration)
  along = stretches_text(finding.through.stretches)
  row("through", "{printable(finding.line)} by {depth}: {along}{finding.ruling.reasons}")
}

pub spec fn stretches_wording(stretches: [Stretch]) -> [u8] {
  last = stretches.last() else return []
  ends = shown(last.from.value()) + " to " + shown(last.to.value())
  if stretches.size == 1 {
    ends
  } else {
    stretches_wording(stretches[..stretches.size - 1]) + ", " + ends
  }
}

fn stretches_text(stretches: [Stretch]) -> Text {
  claim result == stretches_wording(stretches)

  var text = ""
  for at, one in stretches {
    if at > 0 { text.add(", ") }
    text.add("{figure(one.from)} to {figure(one.to)}")
  }

  text
}

pub spec fn Block.wording(self) -> [u8] {
  opaque
  rows = if @used.is_empty() {
    row_wording("length used", "none")
  } else {
    @used.flat_map(one => one.wording(@permitted))
  }

  "ALLOWANCE " + printable(@allowance) + "\n" + rows + "\n"
}

fn Block.text(self) -> Text {
  claim result == @wording()

  var text = "ALLOWANCE {printable(@allowance)}\n"
  if @used.is_empty() { text.add(row("length used", "none")) }
  for one in @used { text.add(one.text(@permitted)) }
  text + "\n"
}

pub spec fn Use.wording(self, permitted: Integer?) -> [u8] {
  opaque
  most = if permitted is some(length) { shown(length.value()) } else { "any".bytes }
  row_wording("length used", printable(@line) + ": " + shown(@length.value()) + " of " + most)
}

fn Use.text(self, permitted: Integer?) -> Text {
  claim result == @wording(permitted)

  most: Text = if permitted is some(length) { figure(length) } else { "any" }
  row("length used", "{printable(@line)}: {figure(@length)} of {most}")
}

pub spec fn row_wording(label: [u8], value: [u8]) -> [u8] {
  opaque
  "  " + label.pad_end(22, ' ') + value + "\n"
}

fn row(label: Str, value: Str) -> Text {
  claim result == row_wording(label, value)

  "  {label.pad_end(22)}{value}\n"
}

// A number of steps, as a length.
pub spec fn shown(steps: Int) -> [u8] {
  opaque
  size = steps.abs()
  (if steps < 0 { "-" } else { "" })
    + signed_decimal(size / 10_000)
    + "."
    + [digit(size / 1000), digit(size / 100), digit(size / 10), digit(size)]
}

pub spec fn digit(whole: Int) -> u8 { u8('0' + whole.floor_mod(10)) }

fn figure(steps: Integer) -> Text {
  claim result == shown(steps.value())

  proof four_places(steps.value())
  Number { digits: steps, places }.text()
}

// Escapes what a terminal can't safely show, so that different names still look different.
fn printable(name: Str) -> Text { error.printable(name, Int.max_value()) }
