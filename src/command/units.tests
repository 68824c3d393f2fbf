// Buildings that are drawn in another unit than their lot.
import random
import server/scenarios
import ../conversion { Unit }
import ../main { checked, refused, reported, run_on, with_tool }
import ../number { Number }
import ../sketch { Project }
import ../sketch_files
import ./printed { read_entry }
import ./samples { lot_in_feet, plain_lot }

with scenarios

const inches_to_feet = "--lot-unit ft --building-unit in"

const house_in_inches = """
  o roof
  v 66 300 195
  v 300 240 240
  v 300 720 240
  f 1 2 3
  o shed
  v 540 960 147
  v 420 900 96
  v 420 1020 96
  f 4 5 6
  """

// Multiplies each number in the statements with these keywords. A name's number has to be spared.
fn magnified(file: Str, keywords: [Str], factor: Int) -> Text {
  var text = ""
  for line in file.lines() {
    words = line.words().list()
    for at, word in words {
      if keywords.has(words[0])
          and Number.parse(word) is some(length)
          and words[at - 1] is not "side" | "permit" {
        product = Number { ..length, digits: length.digits.mul_int(factor) }
        text.add("{product.text().without_trailing_zeros()} ")
      } else {
        text.add("{word} ")
      }
    }

    text.add("\n")
  }

  text
}

// Raises some vertices a little, which leaves their faces out of flat.
fn dented(edit rng: random.Rng, file: Str) -> Text {
  var text = ""
  for line in file.lines() {
    if line.words().list() is ["v", x, y, z] {
      height = Number.parse(z)?.units(5) else panic("it's a number")
      text.add("v {x} {y} {height.add_int(10 * rng.below(3))}e-5\n")
    } else {
      text.add("{line}\n")
    }
  }

  text
}

test "the help describes both options, and lists every unit" {
  with_tool(() => {
    help = run_on("--help", "", "").stdout
    expect help.contains("--lot-unit UNIT") and help.contains("--building-unit UNIT")
    expect Unit.all.all(unit => help.replace(",", "").words().has(unit.symbol))
  })
}

test "one unit without the other is refused, and so is an unknown one" {
  unknown = "has to be one of mm, cm, m, in, ft, but found"
  (options, message): (Str, Text) = each(
    ("--building-unit in", "--lot-unit is missing: give both units or neither"),
    ("--lot-unit ft", "--building-unit is missing: give both units or neither"),
    ("--lot-unit ft --building-unit yards", "--building-unit {unknown} \"yards\""),
    ("--lot-unit M --building-unit in", "--lot-unit {unknown} \"M\""),
    ("--lot-unit yd --building-unit yd", "--lot-unit {unknown} \"yd\""),
    ("--lot-unit= --building-unit=", "--lot-unit {unknown} \"\""),
  )

  with_tool(() => {
    expect checked(lot_in_feet, house_in_inches, options) == refused(message)
  })
}

test "a building in inches is reported in its lot's feet" {
  blocks = """
    FAIL roof
      greatest penetration  0.7500
      at                    x 5.5000, y 25.0000, z 16.2500
      lot line              west

    PASS shed
      least clearance       2.7500
      at                    x 45.0000, y 80.0000, z 12.2500
      lot line              east
    """

  with_tool(() => {
    expect checked(lot_in_feet, house_in_inches, inches_to_feet)
      == reported(blocks, failing: 1, solids: 2)
  })
}

test "a building in feet is reported in its lot's meters" {
  file = "o roof\nv 10 20 18\nv 20 20 22\nv 20 60 22\nf 1 2 3\n"
  blocks = """
    PASS roof
      least clearance       0.5616
      at                    x 3.0480, y 6.0960, z 5.4864
      lot line              west
    """

  with_tool(() => {
    expect checked(plain_lot, file, "--lot-unit m --building-unit ft")
      == reported(blocks, failing: 0, solids: 1)
  })
}

test "a building in centimeters is reported in its lot's meters" {
  file = "o roof\nv 950 1200 562.5\nv 600 800 700\nv 600 2000 700\nf 1 2 3\n"
  blocks = """
    FAIL roof
      greatest penetration  0.1250
      at                    x 9.5000, y 12.0000, z 5.6250
      lot line              east
    """

  with_tool(() => {
    expect checked(plain_lot, file, "--lot-unit m --building-unit cm")
      == reported(blocks, failing: 1, solids: 1)
  })
}

test "the same unit for both converts nothing" {
  lot_file = """
    corner 0 0 ground 0
    line street start 360 slope 45deg
    corner 600 0 ground 0
    line east start 120 slope 45deg
    corner 600 1200 ground 0
    line rear start 120 slope 45deg
    corner 0 1200 ground 0
    line west start 120 slope 45deg
    """

  blocks = """
    FAIL roof
      greatest penetration  9.0000
      at                    x 66.0000, y 300.0000, z 195.0000
      lot line              west

    PASS shed
      least clearance       33.0000
      at                    x 540.0000, y 960.0000, z 147.0000
      lot line              east
    """

  with_tool(() => {
    expect checked(lot_file, house_in_inches, "--lot-unit in --building-unit in")
      == reported(blocks, failing: 1, solids: 2)
  })
}

test "units work with --up y and --lines" {
  file = """
    o gable
    v 1.524 3.048 -9.144
    v 1.524 3.048 -15.24
    v 1.524 6.096 -12.192
    f 1 2 3
    """

  blocks = """
    FAIL gable
      greatest penetration  5.0000
      at                    x 5.0000, y 40.0000, z 20.0000
      lot line              west
      through               west by 5.0000: 55.0000 to 65.0000
    """

  with_tool(() => {
    expect checked(lot_in_feet, file, "--lot-unit ft --building-unit m --up y --lines")
      == reported(blocks, failing: 1, solids: 1)
  })
}

test "an allowance is in the lot's unit" {
  lot_file = plain_lot.replace("ground 0", "ground 100")
    + "allowance dormers height 1.5 length 4.5\nsolid dormer\n"
  file = """
    o dormer
    v 2000 8000 104000
    v 2000 12000 104000
    v 2000 10000 106000
    v 4000 10000 106000
    f 1 2 3
    f 1 3 4
    f 2 4 3
    """

  blocks = """
    ALLOWED dormer
      greatest penetration  1.0000
      at                    x 2.0000, y 10.0000, z 106.0000
      lot line              west
      through               west by 1.0000: 19.0000 to 21.0000

    ALLOWANCE dormers
      length used           west: 2.0000 of 4.5000
    """

  with_tool(() => {
    expect checked(lot_file, file, "--lot-unit m --building-unit mm")
      == reported(blocks, failing: 0, solids: 1)
  })
}

test "the verdict is exact, though a converted length never ends" {
  // The west limit is 10 feet plus x.
  (unit, x, z) = each(("in", "61", "181."), ("in", "62", "182."), ("m", "1", "4.048"))
  options = "--lot-unit ft --building-unit {unit}"
  with_tool(() => {
    touching = checked(lot_in_feet, "v {x} 20 {z}\nf 1 1 1", options)
    expect touching.exit_code == 0 and touching.stdout.contains("least clearance       0.0000")
    above = checked(lot_in_feet, "v {x} 20 {z}{"0".repeat(60)}1\nf 1 1 1", options)
    expect above.exit_code == 1 and above.stdout.contains("greatest penetration  0.0001")
  })
}

test "a converted roof that's right on a limit passes, whole or split" {
  // Rounding x and z to any number of places would take them off this slope.
  lot_file = lot_in_feet.replace("west start 10 slope 45deg", "west start 10 slope 1:2")
  vertices = "v 4 200 122\nv 8 200 124\nv 8 400 124\nv 4 400 122\n"
  faces = each("f 1 2 3 4", "v 7 301 123.5\nf 1 2 5\nf 2 3 5\nf 3 4 1 5")
  with_tool(() => {
    result = checked(lot_file, vertices + faces, inches_to_feet)
    expect result.exit_code == 0 and result.stdout.contains("least clearance       0.0000")
  })
}

test "a converted solid can just fill its allowance" {
  // The gable is through by a foot, from 73 feet 11 inches along the line, for two feet.
  gable = "v 61 277 169\nv 61 325 169\nv 61 301 193\nf 1 2 3"
  (terms, reasons) = each(
    ("height 1 length 2.0001", ""),
    ("height 0.999999999 length 2.0001", " (too high)"),
    ("height 1 length 2.00009", " (too long)"),
  )

  lot_file = lot_in_feet + "allowance a {terms}\nsolid building"
  with_tool(() => {
    expect checked(lot_file, gable, inches_to_feet).stdout
      .contains("west by 1.0000: 73.9166 to 75.9167{reasons}\n")
  })
}

test "a drawn building gets the very report that it would in the lot's unit" (seed: u64) {
  set_time_limit(120s)
  var rng = random.new(seed)
  (from, to) = (Unit.all[rng.below(Unit.all.size)], Unit.all[rng.below(Unit.all.size)])
  Project { lines, panels, permits } = sketch.draw_project(edit rng, most_panels: 3)
  is_y_up = rng.below(2) == 0
  options = if is_y_up { "--lines --up y" } else { "--lines" }
  flat = sketch_files.building_file(edit rng, panels, is_y_up)
  file = if rng.below(2) == 0 { dented(edit rng, flat) } else { flat }

  // The drawing's 1 stands for the shortest length that's whole in both units.
  common = from.size.gcd(to.size)
  (in_from, in_to) = (to.size / common, from.size / common)
  lot_file =
    magnified(sketch_files.lot_file(lines, permits), ["corner", "line", "allowance"], in_to)
  units = "--lot-unit {to.symbol} --building-unit {from.symbol}"
  with_tool(() => {
    expected = checked(lot_file, magnified(file, ["v"], in_to), options)
    expect expected.exit_code < 2 or expected.stderr.contains("this face")
    expect checked(lot_file, magnified(file, ["v"], in_from), "{options} {units}") == expected
  })
}

test "a drawn building whose lengths never end in feet agrees with its report in inches" (
  seed: u64,
) {
  set_time_limit(120s)
  var rng = random.new(seed)
  lot_file = sketch_files.lot_file(sketch.draw_lot(edit rng))
  panel = sketch.draw_panel(edit rng)
  file = magnified(sketch_files.building_file(edit rng, [panel], false), ["v"], 13)
  with_tool(() => {
    feet = read_entry(checked(lot_file, file, inches_to_feet).stdout) else panic("it's unreadable")
    inches = read_entry(checked(magnified(lot_file, ["corner", "line"], 12), file).stdout)
      else panic("it's unreadable")

    // Rounding up to a step in inches, and then to one in feet, is the same as rounding once.
    expect feet.passes == inches.passes
    expect (feet.penetration * 1e4).round() == ((inches.penetration * 1e4).round() / 12.0).ceil()
  })
}
