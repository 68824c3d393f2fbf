// Drawn lots, allowances and buildings. Each report is compared with a model, or with the report on
// the same faces in pieces.
import random
import server/scenarios
import ../main { checked, with_tool }
import ../sketch { Line, Panel, Permit, Project }
import ../sketch_files
import ../sketch_model { distance, greatest_penetration, penetration, positions_through }
import ./printed { Entry, Row, parts_of, read_entry, read_row }

with scenarios

// Runs the program, and checks that its total and its exit code agree with its entries.
fn entries_for(lines: [Line], building_file: Str, is_y_up: Bool = false) -> List<Entry> {
  result = checked(sketch_files.lot_file(lines), building_file, if is_y_up { "--up y" } else { "" })
  expect result.stderr == ""

  blocks = result.stdout.split_text("\n\n").list()
  entries = blocks[..blocks.size - 1].map(block => read_entry(block) else panic("it's unreadable"))
  failures = entries.count(entry => not entry.passes)
  expect blocks[entries.size].starts_with("Solids that fail: {failures} of {entries.size}.\n")
  expect result.exit_code == min(failures, 1)
  entries
}

fn expect_true_of(entry: Entry, lines: [Line], panels: [Panel]) {
  by_line = List.filled_by(lines.size, index => {
    panels.map(panel => greatest_penetration(panel, lines, index)).max()
      else panic("a solid has faces")
  })

  // The floats are good to about 1e-8.
  greatest = by_line.max() else panic("a lot has lines")
  expect greatest - 1e-7 < entry.penetration < greatest + 0.0001 + 1e-7
  expect by_line[entry.line] > entry.penetration - 0.0001 - 1e-7
  expect by_line[..entry.line].all(other => other < entry.penetration - 0.0001 + 1e-7)

  // Rounding moves the place by up to 0.00005 on each axis, and no limit here is steeper than 5.
  expect panels.any(panel => distance(panel, entry.at) < 0.00009)
  expect (penetration(lines, entry.line, entry.at) - entry.penetration).abs() < 0.0005
}

// Returns none if the permit's solids have no rows on the line.
fn length_used(permit: Permit, line: Size, rows: [Row]) -> Int? {
  stretches = rows
    .filter(row => row.line == line and permit.covers(row.solid, line))
    .flat_map(row => row.stretches)
    .sorted()
  var reached = (try stretches.first()).0, used = 0
  for (from, to) in stretches {
    used += max(to - max(from, reached), 0)
    reached = max(reached, to)
  }

  used
}

// Returns none if the penetration is too near the height for floats to tell.
fn expected_reasons(permits: [Permit], row: Row, greatest: F64, rows: [Row]) -> Text? {
  if not permits.any(permit => permit.solids.has(row.solid)) { return "" }
  permit =
    permits.first_where(one => one.covers(row.solid, row.line)) else return "not allowed here"
  var reasons = List<Text>()
  if permit.height is some(height) {
    over = greatest - F64(height) / F64(sketch.one)
    if over.abs() < 1e-7 { return none }
    if over > 0.0 { reasons.push("too high") }
  }

  if permit.length is some(length) and (length_used(permit, row.line, rows) else 0) > length {
    reasons.push("too long")
  }

  reasons.join(", ")
}

fn expected_block(permits: [Permit], index: Size, line_count: Size, rows: [Row]) -> Text {
  permit = permits[index]
  most = permit.length.map(length => (F64(length / 10) / 1e4).to_fixed(4)) else "any"
  var text = ""
  for line in 0..line_count {
    used = length_used(permit, line, rows) else continue
    text.add(
      "\n  length used           side {line}: {(F64(used) / F64(sketch.one)).to_fixed(4)} of {most}"
    )
  }

  "ALLOWANCE permit {index}" + if text.is_empty() { "\n  length used           none" } else { text }
}

fn expect_rows_of(solid: Text, lines: [Line], panels: [Panel], permits: [Permit], rows: [Row]) {
  own = panels.filter(panel => panel.solid == solid)
  for line in 0..lines.size {
    greatest = own.map(panel => greatest_penetration(panel, lines, line)).max()
      else panic("a solid has faces")
    row = rows.first_where(one => one.solid == solid and one.line == line) else {
      expect greatest < 1e-7
      continue
    }

    expect greatest > -1e-7 and greatest - 1e-7 < row.penetration < greatest + 0.0001 + 1e-7
    if expected_reasons(permits, row, greatest, rows) is some(reasons) {
      expect row.reasons == reasons
    }

    for position in own.flat_map(panel => positions_through(panel, lines, line)) {
      at = position * F64(sketch.one)
      expect row.stretches.any(((from, to)) => F64(from) - 0.01 < at < F64(to) + 0.01)
    }
  }
}

test "the report on drawn files agrees with the model" (seed: u64, is_y_up: Bool) {
  set_time_limit(120s)
  var rng = random.new(seed)
  Project { lines, panels, .. } = sketch.draw_project(edit rng, most_panels: 4)
  file = sketch_files.building_file(edit rng, panels, is_y_up)
  with_tool(() => {
    entries = entries_for(lines, file, is_y_up)
    expect entries.map(entry => entry.name) == sketch.solids_of(panels)
    for entry in entries {
      expect_true_of(entry, lines, panels.filter(panel => panel.solid == entry.name))
    }
  })
}

test "the report on drawn allowances agrees with the model" (seed: u64) {
  set_time_limit(120s)
  var rng = random.new(seed)
  Project { lines, panels, permits } = sketch.draw_project(edit rng, most_panels: 4)
  solids = sketch.solids_of(panels)
  file = sketch_files.building_file(edit rng, panels, false)
  with_tool(() => {
    result = checked(sketch_files.lot_file(lines, permits), file, "--lines")

    blocks = result.stdout.split_text("\n\n").list()
    var rows = List<Row>(), failures = 0
    for at, solid in solids {
      own = blocks[at].lines().filter_map(text => read_row(solid, text))
      is_allowed =
        permits.any(permit => permit.solids.has(solid)) and own.all(row => row.reasons == "")
      word = if own.is_empty() { "PASS" } else if is_allowed { "ALLOWED" } else { "FAIL" }
      expect blocks[at].starts_with("{word} {solid}\n") and own.map(row => row.line).is_sorted()
      if word == "FAIL" { failures += 1 }
      rows.append(own)
    }

    for solid in solids { expect_rows_of(solid, lines, panels, permits, rows) }
    for index in 0..permits.size {
      expect blocks[solids.size + index] == expected_block(permits, index, lines.size, rows)
    }

    expect blocks[solids.size + permits.size].starts_with("Solids that fail: {failures} of ")
    expect result.exit_code == min(failures, 1)
  })
}

test "splitting a drawn face changes no verdict, figure or line" (seed: u64) {
  set_time_limit(120s)
  var rng = random.new(seed), panel = sketch.draw_panel(edit rng)
  lines = sketch.draw_lot(edit rng)

  // Bring the face to within 0.00002 of the limits, where the verdict is the easiest to change.
  greatest = List.filled_by(lines.size, index => greatest_penetration(panel, lines, index)).max()
  lift = (greatest else panic("a lot has lines")) * F64(sketch.one)
  panel.origin.z += rng.below(3) - 1 - (lift.round().to_int() else panic("it's small"))

  pieces = panel.pieces(edit rng)
  whole_file = sketch_files.building_file(edit rng, [panel], false)
  split_file = sketch_files.building_file(edit rng, pieces, false)
  with_tool(() => {
    (whole, split) = (entries_for(lines, whole_file), entries_for(lines, split_file))
    expect_true_of(whole[0], lines, [panel])
    expect split == [Entry { ..whole[0], at: split[0].at }]
  })
}

test "splitting faces and reordering solids changes no verdict, stretch or length" (seed: u64) {
  set_time_limit(120s)
  var rng = random.new(seed)
  Project { lines, panels, permits } = sketch.draw_project(edit rng, most_panels: 3)
  pieces = panels.reversed().flat_map(panel => panel.pieces(edit rng))
  lot_file = sketch_files.lot_file(lines, permits)
  with_tool(() => {
    whole = checked(lot_file, sketch_files.building_file(edit rng, panels, false))
    split = checked(lot_file, sketch_files.building_file(edit rng, pieces, false))
    expect whole.exit_code < 2 and split.exit_code == whole.exit_code
    expect parts_of(split.stdout) == parts_of(whole.stdout)
  })
}
