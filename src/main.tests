// Runs the real main on a simulated machine. The tests are in src/command/, a file for each
// subject, and they all use these helpers.
import random
import vectors { vec3 }
import server/scenarios { CommandResult, run_command, write_file }
import ./command/samples { bent_lot, dormer, house, lot_in_feet, plain_lot, sloping_lot }
import ./model { Spot }
import ./number { Number }
import ./sketch { Line, Panel, Permit }

// Runs a command line on a machine that has the files `lot` and `building`.
pub fn run_on(arguments: Str, lot_file: [u8], building_file: [u8]) -> CommandResult {
  var result = CommandResult {}
  scenarios.run(main, autostart: false, () => {
    write_file("lot", lot_file)
    write_file("building", building_file)
    result = run_command(arguments)
  })

  result
}

pub fn checked(lot_file: [u8], building_file: [u8], options: Str = "") -> CommandResult {
  run_on("lot building {options}", lot_file, building_file)
}

// A whole run that gives a report: the blocks of its solids and allowances, and the closing lines.
pub fn reported(blocks: Str, failing: Int, solids: Int) -> CommandResult {
  var stdout = "{blocks}\n\nSolids that fail: {failing} of {solids}.\n"
  stdout.add("Figures are within 0.0001 of the true ones, on the safe side.\n")
  if blocks.contains("\nALLOWANCE ") {
    stdout.add("A length used is a sum of stretches whose ends are rounded outward.\n")
  }

  CommandResult { exit_code: if failing == 0 { 0 } else { 1 }, stdout }
}

// A whole run that gives no verdict.
pub fn refused(message: Str) -> CommandResult {
  CommandResult { exit_code: 2, stderr: "daylight: {message}\n" }
}

fn with_tool(scene: fn()) {
  scenarios.run(main, autostart: false, () => {
    write_file("lot", bent_lot)
    write_file("house", house)
    scene()
  })
}

fn check_building(file: Str) -> CommandResult {
  write_file("building", file)
  run_command("lot building")
}

// One solid's part of a report. `penetration` is negative for a clearance.
data Entry { name: Text, passes: Bool, penetration: F64, at: Spot, line: Size }

fn read_entry(text: Str) -> Entry? {
  rows = text.lines()
  passes = rows[0].starts_with("PASS ")
  label = if passes { "  least clearance" } else { "  greatest penetration" }
  figure = try (try rows[1].strip_prefix(label)).trim().to_float()
  ["at", "x", x, "y", y, "z", z] = rows[2].replace(",", "").words().list() else return none
  ["lot", "line", "side", line] = rows[3].words().list() else return none
  if figure < 0.0 or (figure == 0.0 and not passes) { return none }
  Entry {
    name: try rows[0].strip_prefix(if passes { "PASS " } else { "FAIL " }),
    passes,
    penetration: if passes { -figure } else { figure },
    at: vec3(try x.to_float(), try y.to_float(), try z.to_float()),
    line: try line.to_int(),
  }
}

// Runs the program, and checks that its total and its exit code agree with its entries.
fn entries_for(lines: [Line], building_file: Str, is_y_up: Bool = false) -> List<Entry> {
  write_file("drawn", sketch.lot_file(lines))
  write_file("building", building_file)
  result = run_command(if is_y_up { "--up y drawn building" } else { "drawn building" })
  expect result.stderr == ""

  blocks = result.stdout.split_text("\n\n").list()
  entries = blocks[..blocks.size - 1].map(block => read_entry(block) else panic("it's unreadable"))
  failures = entries.count(entry => not entry.passes)
  expect blocks[entries.size].starts_with("Solids that fail: {failures} of {entries.size}.\n")
  expect result.exit_code == min(failures, 1)
  entries
}

fn expect_true_of(entry: Entry, lines: [Line], panels: [Panel]) {
  by_line = List.filled_by(lines.size, index => {
    panels.map(panel => panel.greatest(lines, index)).max() else panic("a solid has faces")
  })

  // The floats are good to about 1e-8.
  greatest = by_line.max() else panic("a lot has lines")
  expect greatest - 1e-7 < entry.penetration < greatest + 0.0001 + 1e-7
  expect by_line[entry.line] > entry.penetration - 0.0001 - 1e-7
  expect by_line[..entry.line].all(other => other < entry.penetration - 0.0001 + 1e-7)

  // Rounding moves the place by up to 0.00005 on each axis, and no limit here is steeper than 5.
  expect panels.any(panel => panel.distance(entry.at) < 0.00009)
  expect (sketch.penetration(lines, entry.line, entry.at) - entry.penetration).abs() < 0.0005
}

test "the report on drawn files agrees with the model" (seed: u64, is_y_up: Bool) with scenarios {
  set_time_limit(120s)
  var rng = random.new(seed)
  lines = sketch.draw_lot(edit rng)
  panels = List.filled_by(1 + rng.below(4), _ => sketch.draw_panel(edit rng))
  file = sketch.building_file(edit rng, panels, is_y_up)
  with_tool(() => {
    entries = entries_for(lines, file, is_y_up)
    expect entries.map(entry => entry.name) == Set.of(panels.map(panel => panel.solid)).keys()
    for entry in entries {
      expect_true_of(entry, lines, panels.filter(panel => panel.solid == entry.name))
    }
  })
}

test "splitting a drawn face changes no verdict, figure or line" (seed: u64) with scenarios {
  set_time_limit(120s)
  var rng = random.new(seed), panel = sketch.draw_panel(edit rng)
  lines = sketch.draw_lot(edit rng)

  // Bring the face to within 0.00002 of the limits, where the verdict is the easiest to change.
  greatest = List.filled_by(lines.size, index => panel.greatest(lines, index)).max()
  lift = (greatest else panic("a lot has lines")) * F64(sketch.one)
  panel.origin.z += rng.below(3) - 1 - (lift.round().to_int() else panic("it's small"))

  pieces = panel.pieces(edit rng)
  whole_file = sketch.building_file(edit rng, [panel], false)
  split_file = sketch.building_file(edit rng, pieces, false)
  with_tool(() => {
    (whole, split) = (entries_for(lines, whole_file), entries_for(lines, split_file))
    expect_true_of(whole[0], lines, [panel])
    expect split == [Entry { ..whole[0], at: split[0].at }]
  })
}

// One `through` row. Its stretches are in the units of src/sketch.tests.
data Row { solid: Text, line: Size, penetration: F64, stretches: List<(Int, Int)>, reasons: Text }

fn read_length(text: Str) -> Int? { 10 * (try text.replace(".", "").to_int()) }

fn read_row(solid: Str, text: Str) -> Row? {
  (figures, reasons) = text.cut('(')
  plain = figures.replace(",", "").replace(":", "").replace(" to ", " ")
  words = plain.words().list()
  ["through", "side", line, "by", penetration, ..] = words else return none
  var stretches = List<(Int, Int)>()
  for ends in words[5..].chunks(2) {
    stretches.push((try read_length(ends[0]), try read_length(ends[1])))
  }

  Row {
    solid,
    line: try line.to_int(),
    penetration: try penetration.to_float(),
    stretches,
    reasons: (reasons else "").trim_suffix(")"),
  }
}

// Returns none if the permit's solids have no rows on the line.
fn length_used(permit: Permit, line: Size, rows: [Row]) -> Int? {
  stretches = rows
    .filter(row => row.line == line and permit.covers(row.solid, line))
    .flat_map(row => row.stretches)
    .sorted()
  var reached = (try stretches.first()).0, used = 0
  for (from, to) in stretches {
    used += max(to - max(from, reached), 0)
    reached = max(reached, to)
  }

  used
}

// Returns none if the penetration is too near the height for floats to tell.
fn expected_reasons(permits: [Permit], row: Row, greatest: F64, rows: [Row]) -> Text? {
  if not permits.any(permit => permit.solids.has(row.solid)) { return "" }
  permit =
    permits.first_where(one => one.covers(row.solid, row.line)) else return "not allowed here"
  var reasons = List<Text>()
  if permit.height is some(height) {
    over = greatest - F64(height) / F64(sketch.one)
    if over.abs() < 1e-7 { return none }
    if over > 0.0 { reasons.push("too high") }
  }

  if permit.length is some(length) and (length_used(permit, row.line, rows) else 0) > length {
    reasons.push("too long")
  }

  reasons.join(", ")
}

fn expected_block(permits: [Permit], index: Size, line_count: Size, rows: [Row]) -> Text {
  permit = permits[index]
  most = permit.length.map(length => (F64(length / 10) / 1e4).to_fixed(4)) else "any"
  var text = ""
  for line in 0..line_count {
    used = length_used(permit, line, rows) else continue
    text.add(
      "\n  length used           side {line}: {(F64(used) / F64(sketch.one)).to_fixed(4)} of {most}"
    )
  }

  "ALLOWANCE permit {index}" + if text.is_empty() { "\n  length used           none" } else { text }
}

fn expect_rows_of(solid: Text, lines: [Line], panels: [Panel], permits: [Permit], rows: [Row]) {
  own = panels.filter(panel => panel.solid == solid)
  for line in 0..lines.size {
    greatest = own.map(panel => panel.greatest(lines, line)).max() else panic("a solid has faces")
    row = rows.first_where(one => one.solid == solid and one.line == line) else {
      expect greatest < 1e-7
      continue
    }

    expect greatest > -1e-7 and greatest - 1e-7 < row.penetration < greatest + 0.0001 + 1e-7
    if expected_reasons(permits, row, greatest, rows) is some(reasons) {
      expect row.reasons == reasons
    }

    for position in own.flat_map(panel => panel.positions_through(lines, line)) {
      at = position * F64(sketch.one)
      expect row.stretches.any(((from, to)) => F64(from) - 0.01 < at < F64(to) + 0.01)
    }
  }
}

test "the report on drawn allowances agrees with the model" (seed: u64) with scenarios {
  set_time_limit(120s)
  var rng = random.new(seed)
  lines = sketch.draw_lot(edit rng)
  panels = List.filled_by(1 + rng.below(4), _ => sketch.draw_panel(edit rng))
  solids = Set.of(panels.map(panel => panel.solid)).keys()
  permits = sketch.draw_permits(edit rng, solids, lines.size)
  file = sketch.building_file(edit rng, panels, false)
  with_tool(() => {
    write_file("lot", sketch.lot_file(lines) + sketch.permits_text(permits))
    write_file("building", file)
    result = run_command("lot building --lines")
    blocks = result.stdout.split_text("\n\n").list()
    var rows = List<Row>(), failures = 0
    for at, solid in solids {
      own = blocks[at].lines().filter_map(text => read_row(solid, text))
      is_allowed =
        permits.any(permit => permit.solids.has(solid)) and own.all(row => row.reasons == "")
      word = if own.is_empty() { "PASS" } else if is_allowed { "ALLOWED" } else { "FAIL" }
      expect blocks[at].starts_with("{word} {solid}\n") and own.map(row => row.line).is_sorted()
      if word == "FAIL" { failures += 1 }
      rows.append(own)
    }

    for solid in solids { expect_rows_of(solid, lines, panels, permits, rows) }
    for index in 0..permits.size {
      expect blocks[solids.size + index] == expected_block(permits, index, lines.size, rows)
    }

    expect blocks[solids.size + permits.size].starts_with("Solids that fail: {failures} of ")
    expect result.exit_code == min(failures, 1)
  })
}

// The parts of a report in sorted order, without their places or warnings.
fn parts_of(printed: Str) -> List<Text> {
  printed.split_text("\n\n")
    .map(part => {
      part.lines()
        .filter(row => not row.starts_with("  at ") and not row.starts_with("  warning "))
        .join("\n")
    })
    .sorted()
}

test "splitting faces and reordering solids changes no verdict, stretch or length" (seed: u64)
    with scenarios {
  set_time_limit(120s)
  var rng = random.new(seed)
  lines = sketch.draw_lot(edit rng)
  panels = List.filled_by(1 + rng.below(3), _ => sketch.draw_panel(edit rng))
  permits =
    sketch.draw_permits(edit rng, Set.of(panels.map(panel => panel.solid)).keys(), lines.size)
  pieces = panels.reversed().flat_map(panel => panel.pieces(edit rng))
  whole_file = sketch.building_file(edit rng, panels, false)
  split_file = sketch.building_file(edit rng, pieces, false)
  with_tool(() => {
    write_file("lot", sketch.lot_file(lines) + sketch.permits_text(permits))
    (whole, split) = (check_building(whole_file), check_building(split_file))
    expect whole.exit_code < 2 and split.exit_code == whole.exit_code
    expect parts_of(split.stdout) == parts_of(whole.stdout)
  })
}

const house_in_inches = """
  o roof
  v 66 300 195
  v 300 240 240
  v 300 720 240
  f 1 2 3
  o shed
  v 540 960 147
  v 420 900 96
  v 420 1020 96
  f 4 5 6
  """

fn check_files(lot_file: Str, building_file: Str, options: Str = "") -> CommandResult {
  write_file("lot", lot_file)
  write_file("building", building_file)
  run_command("lot building {options}")
}

test "a building in inches is reported in its lot's feet" with scenarios {
  expected = """
    FAIL roof
      greatest penetration  0.7500
      at                    x 5.5000, y 25.0000, z 16.2500
      lot line              west

    PASS shed
      least clearance       2.7500
      at                    x 45.0000, y 80.0000, z 12.2500
      lot line              east

    Solids that fail: 1 of 2.
    Figures are within 0.0001 of the true ones, on the safe side.

    """

  with_tool(() => {
    expect check_files(lot_in_feet, house_in_inches, "--lot-unit ft --building-unit in")
      == CommandResult { exit_code: 1, stdout: expected }
  })
}

test "an allowance is in the lot's unit" with scenarios {
  lot_text = plain_lot.replace("ground 0", "ground 100")
    + "allowance dormers height 1.5 length 4.5\nsolid dormer\n"
  file = """
    o dormer
    v 2000 8000 104000
    v 2000 12000 104000
    v 2000 10000 106000
    v 4000 10000 106000
    f 1 2 3
    f 1 3 4
    f 2 4 3
    """

  expected = """
    ALLOWED dormer
      greatest penetration  1.0000
      at                    x 2.0000, y 10.0000, z 106.0000
      lot line              west
      through               west by 1.0000: 19.0000 to 21.0000

    ALLOWANCE dormers
      length used           west: 2.0000 of 4.5000

    Solids that fail: 0 of 1.
    Figures are within 0.0001 of the true ones, on the safe side.
    A length used is a sum of stretches whose ends are rounded outward.

    """

  with_tool(() => {
    expect check_files(lot_text, file, "--lot-unit m --building-unit mm")
      == CommandResult { exit_code: 0, stdout: expected }
  })
}

test "units work with --up y and --lines" with scenarios {
  file = """
    o gable
    v 1.524 3.048 -9.144
    v 1.524 3.048 -15.24
    v 1.524 6.096 -12.192
    f 1 2 3
    """

  expected = """
    FAIL gable
      greatest penetration  5.0000
      at                    x 5.0000, y 40.0000, z 20.0000
      lot line              west
      through               west by 5.0000: 55.0000 to 65.0000

    Solids that fail: 1 of 1.
    Figures are within 0.0001 of the true ones, on the safe side.

    """

  with_tool(() => {
    expect check_files(lot_in_feet, file, "--lot-unit ft --building-unit m --up y --lines")
      == CommandResult { exit_code: 1, stdout: expected }
  })
}

test "a building in feet is reported in its lot's meters" with scenarios {
  file = "o roof\nv 10 20 18\nv 20 20 22\nv 20 60 22\nf 1 2 3\n"
  expected = """
    PASS roof
      least clearance       0.5616
      at                    x 3.0480, y 6.0960, z 5.4864
      lot line              west

    Solids that fail: 0 of 1.
    Figures are within 0.0001 of the true ones, on the safe side.

    """

  with_tool(() => {
    expect check_files(plain_lot, file, "--lot-unit m --building-unit ft")
      == CommandResult { exit_code: 0, stdout: expected }
  })
}

test "a building in centimeters is reported in its lot's meters" with scenarios {
  file = "o roof\nv 950 1200 562.5\nv 600 800 700\nv 600 2000 700\nf 1 2 3\n"
  expected = """
    FAIL roof
      greatest penetration  0.1250
      at                    x 9.5000, y 12.0000, z 5.6250
      lot line              east

    Solids that fail: 1 of 1.
    Figures are within 0.0001 of the true ones, on the safe side.

    """

  with_tool(() => {
    expect check_files(plain_lot, file, "--lot-unit m --building-unit cm")
      == CommandResult { exit_code: 1, stdout: expected }
  })
}

test "the same unit for both converts nothing" with scenarios {
  lot_text = """
    corner 0 0 ground 0
    line street start 360 slope 45deg
    corner 600 0 ground 0
    line east start 120 slope 45deg
    corner 600 1200 ground 0
    line rear start 120 slope 45deg
    corner 0 1200 ground 0
    line west start 120 slope 45deg
    """

  expected = """
    FAIL roof
      greatest penetration  9.0000
      at                    x 66.0000, y 300.0000, z 195.0000
      lot line              west

    PASS shed
      least clearance       33.0000
      at                    x 540.0000, y 960.0000, z 147.0000
      lot line              east

    Solids that fail: 1 of 2.
    Figures are within 0.0001 of the true ones, on the safe side.

    """

  with_tool(() => {
    expect check_files(lot_text, house_in_inches, "--lot-unit in --building-unit in")
      == CommandResult { exit_code: 1, stdout: expected }
  })
}

test "one unit without the other is refused, and so is an unknown one" with scenarios {
  unknown = "has to be one of mm, cm, m, in, ft, but found"
  (options, message): (Str, Text) = each(
    ("--building-unit in", "--lot-unit is missing: give both units or neither"),
    ("--lot-unit ft", "--building-unit is missing: give both units or neither"),
    ("--lot-unit ft --building-unit yards", "--building-unit {unknown} \"yards\""),
    ("--lot-unit M --building-unit in", "--lot-unit {unknown} \"M\""),
    ("--lot-unit yd --building-unit yd", "--lot-unit {unknown} \"yd\""),
    ("--lot-unit= --building-unit=", "--lot-unit {unknown} \"\""),
  )

  with_tool(() => {
    expect check_files(lot_in_feet, house_in_inches, options)
      == CommandResult { exit_code: 2, stderr: "daylight: {message}\n" }
  })
}

test "the help describes both options, and lists every unit" with scenarios {
  with_tool(() => {
    help = run_command("--help").stdout
    expect help.contains("--lot-unit UNIT") and help.contains("--building-unit UNIT")
    expect Unit.all.all(unit => help.replace(",", "").words().has(unit.symbol))
  })
}

const inches_to_feet = "--lot-unit ft --building-unit in"

test "the verdict is exact, though a converted length never ends" with scenarios {
  // The west limit is 10 feet plus x.
  (unit, x, z) = each(("in", "61", "181."), ("in", "62", "182."), ("m", "1", "4.048"))
  options = "--lot-unit ft --building-unit {unit}"
  with_tool(() => {
    touching = check_files(lot_in_feet, "v {x} 20 {z}\nf 1 1 1", options)
    expect touching.exit_code == 0 and touching.stdout.contains("least clearance       0.0000")
    above = check_files(lot_in_feet, "v {x} 20 {z}{"0".repeat(60)}1\nf 1 1 1", options)
    expect above.exit_code == 1 and above.stdout.contains("greatest penetration  0.0001")
  })
}

test "a converted roof that's right on a limit passes, whole or split" with scenarios {
  // Rounding x and z to any number of places would take them off this slope.
  lot_text = lot_in_feet.replace("west start 10 slope 45deg", "west start 10 slope 1:2")
  vertices = "v 4 200 122\nv 8 200 124\nv 8 400 124\nv 4 400 122\n"
  faces = each("f 1 2 3 4", "v 7 301 123.5\nf 1 2 5\nf 2 3 5\nf 3 4 1 5")
  with_tool(() => {
    result = check_files(lot_text, vertices + faces, inches_to_feet)
    expect result.exit_code == 0 and result.stdout.contains("least clearance       0.0000")
  })
}

test "a converted solid can just fill its allowance" with scenarios {
  // The gable is through by a foot, from 73 feet 11 inches along the line, for two feet.
  gable = "v 61 277 169\nv 61 325 169\nv 61 301 193\nf 1 2 3"
  (terms, reasons) = each(
    ("height 1 length 2.0001", ""),
    ("height 0.999999999 length 2.0001", " (too high)"),
    ("height 1 length 2.00009", " (too long)"),
  )

  with_tool(() => {
    expect check_files(
      "{lot_in_feet}allowance a {terms}\nsolid building",
      gable,
      inches_to_feet,
    ).stdout.contains("west by 1.0000: 73.9166 to 75.9167{reasons}\n")
  })
}

// Multiplies each number in the statements with these keywords. A name's number has to be spared.
fn magnified(file: Str, keywords: [Str], factor: Int) -> Text {
  var text = ""
  for line in file.lines() {
    words = line.words().list()
    for at, word in words {
      if keywords.has(words[0])
          and Number.parse(word) is some(length)
          and words[at - 1] is not "side" | "permit" {
        product = Number { ..length, digits: length.digits.mul_int(factor) }
        text.add("{product.text().without_trailing_zeros()} ")
      } else {
        text.add("{word} ")
      }
    }

    text.add("\n")
  }

  text
}

// Raises some vertices a little, which leaves their faces out of flat.
fn dented(edit rng: random.Rng, file: Str) -> Text {
  var text = ""
  for line in file.lines() {
    if line.words().list() is ["v", x, y, z] {
      height = Number.parse(z)?.units(5) else panic("it's a number")
      text.add("v {x} {y} {height.add_int(10 * rng.below(3))}e-5\n")
    } else {
      text.add("{line}\n")
    }
  }

  text
}

data Drawn { lot: Text, building: Text, options: Text }

fn draw_files(edit rng: random.Rng) -> Drawn {
  lines = sketch.draw_lot(edit rng)
  panels = List.filled_by(1 + rng.below(3), _ => sketch.draw_panel(edit rng))
  solids = Set.of(panels.map(panel => panel.solid)).keys()
  is_y_up = rng.below(2) == 0
  Drawn {
    lot: sketch.lot_file(lines)
      + sketch.permits_text(sketch.draw_permits(edit rng, solids, lines.size)),
    building: sketch.building_file(edit rng, panels, is_y_up),
    options: if is_y_up { "--lines --up y" } else { "--lines" },
  }
}

test "a drawn building gets the very report that it would in the lot's unit" (seed: u64)
    with scenarios {
  set_time_limit(120s)
  var rng = random.new(seed)
  (from, to) = (Unit.all[rng.below(Unit.all.size)], Unit.all[rng.below(Unit.all.size)])
  drawn = draw_files(edit rng)
  file = if rng.below(2) == 0 { dented(edit rng, drawn.building) } else { copy drawn.building }

  // The drawing's 1 stands for the shortest length that's whole in both units.
  common = from.size.gcd(to.size)
  (in_from, in_to) = (to.size / common, from.size / common)
  lot_text = magnified(drawn.lot, ["corner", "line", "allowance"], in_to)
  units = "--lot-unit {to.symbol} --building-unit {from.symbol}"
  with_tool(() => {
    expected = check_files(lot_text, magnified(file, ["v"], in_to), drawn.options)
    expect expected.exit_code < 2 or expected.stderr.contains("this face")
    expect check_files(lot_text, magnified(file, ["v"], in_from), "{drawn.options} {units}")
      == expected
  })
}

test "a drawn building whose lengths never end in feet agrees with its report in inches" (seed: u64)
    with scenarios {
  set_time_limit(120s)
  var rng = random.new(seed)
  lot_text = sketch.lot_file(sketch.draw_lot(edit rng))
  panel = sketch.draw_panel(edit rng)
  file = magnified(sketch.building_file(edit rng, [panel], false), ["v"], 13)
  with_tool(() => {
    feet =
      read_entry(check_files(lot_text, file, inches_to_feet).stdout) else panic("it's unreadable")
    inches = read_entry(check_files(magnified(lot_text, ["corner", "line"], 12), file).stdout)
      else panic("it's unreadable")

    // Rounding up to a step in inches, and then to one in feet, is the same as rounding once.
    expect feet.passes == inches.passes
    expect (feet.penetration * 1e4).round() == ((inches.penetration * 1e4).round() / 12.0).ceil()
  })
}
