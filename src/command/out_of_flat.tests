// Faces that are slightly out of flat: how flat they have to be, their warnings, and when their cut
// decides a verdict.
import server/scenarios
import ../main { checked, refused, reported, with_tool }
import ./samples { bent_lot, dormer, lot_in_feet, plain_lot, sloping_lot }

with scenarios

const undecided =
  "this face isn't flat, and passes or fails by how it's cut, so split it into triangles"

const unmeasured = "this face isn't flat, and may exceed an allowance's length by how it's cut, "
  + "so split it into triangles"

// Four vertices around the bend of `sloping_lot`. The diagonal from 1 to 3 is at the height `high`,
// and the other is at `low`.
fn saddle(high: Str, low: Str) -> Text {
  "v 19 19 {high}\nv 21 19 {low}\nv 21 21 {high}\nv 19 21 {low}\n"
}

// A saddle's two cuts.
const along_high = "f 1 2 3\nf 1 3 4"
const along_low = "f 2 3 4\nf 2 4 1"

// It uses 1.5004 of each of the bend's lines with one cut, and 1.4998 with the other.
const long_saddle = "o saddle\n" + saddle("3.5004", "3.4996")

// The top of a parapet, which runs from (5, 5) to 25 each way. It's at the height `outer` along
// x = 5, `inner` along x = `inside`, and `far` along x = 25.
fn parapet(inside: Str, outer: Str, inner: Str, far: Str) -> Text {
  "v 5 5 {outer}\nv 25 5 {far}\nv 25 {inside} {far}\nv {inside} {inside} {inner}\n"
    + "v {inside} 25 {inner}\nv 5 25 {outer}\nf 1 2 3 4 5 6\n"
}

// Its second corner is 0.00001 higher than the rest.
fn level_parapet(height: Str) -> Text {
  parapet("5.2", height, height, height).replace("v 25 5 {height}", "v 25 5 {height}0001")
}

// It's turned 20 degrees in plan and rounded to six places, and is 18 from the street.
const turned_gable = """
  v 5 18 100
  v 8.75877 19.368081 100
  v 8.75877 19.368081 103
  v 6.409539 18.51303 104.5
  v 5 18 103
  f 1 2 3 4 5
  """

// How flat a face has to be.

test "a face may be out of flat by 0.001 of the lot's unit" {
  // In feet or inches, the corners' x and y never end.
  (lot_unit, unit, most) = each(
    ("m", "mm", "1.0"),
    ("ft", "in", "0.012"),
    ("in", "m", "0.0000254"),
    ("mm", "m", "0.000001"),
  )
  (high, is_refused) = each(("{most}", false), ("{most}00001", true))
  file = "v 1 1 {high}\nv 5 1 0\nv 5 5 {high}\nv 1 5 0\nf 1 2 3 4"
  with_tool(() => {
    result = checked(lot_in_feet, file, "--lot-unit {lot_unit} --building-unit {unit}")
    expect result.stderr.contains("building:5: this face isn't flat to within 0.001") == is_refused
    expect result.stdout.contains("may be 0.0010 further off") != is_refused
  })
}

test "a narrow L-shaped face that's flat but for rounding is accepted" {
  blocks = """
    PASS building
      least clearance       3.7749
      at                    x 25.0000, y 5.0000, z 104.6667
      lot line              east
    """

  with_tool(() => {
    expect checked(bent_lot, parapet("5.2", "103", "103.0167", "104.6667")).stdout
      .starts_with("PASS building\n  least clearance       3.7749\n")
    expect checked(bent_lot, parapet("5.02", "103", "103.00167", "104.66667"))
      == reported(blocks, failing: 0, solids: 1)
  })
}

// Warnings and leeways.

test "a warning says how much another cut could change the figure, if that's a step or more" {
  warning = "  warning               has a face that isn't flat, so the figure may be"
  (high, low, face, figure) = each(
    ("4.0004", "3.9996", "f 2 3 4 1", "0.0008"),
    ("4.00011", "4", "f 1 2 3 4", "0.0002"),
    ("4.0001", "4", "f 1 2 3 4", "0.0001"),
  )

  with_tool(() => {
    expect checked(sloping_lot, saddle(high, low) + face).stdout
      .contains("{warning} {figure} further off\n")
    expect not checked(sloping_lot, saddle("4.00009", "4") + "f 1 2 3 4").stdout.contains(warning)
  })
}

test "the warning about a face that isn't flat comes last" {
  file = """
    o roof
    v 2 10 6
    v 4 8 5
    v 6 10 4.0008
    v 4 12 5
    f 1 2 3 4
    v 13 10 0
    v 11 9 0
    v 11 11 0
    f 5 6 7
    """

  blocks = """
    FAIL roof
      greatest penetration  1.0000
      at                    x 2.0000, y 10.0000, z 6.0000
      lot line              west
      through               west by 1.0000: 19.3333 to 20.6667
      warning               has a corner outside the lot
      warning               has a face that isn't flat, so the figure may be 0.0004 further off
    """

  with_tool(() => {
    expect checked(plain_lot, file, "--lines") == reported(blocks, failing: 1, solids: 1)
  })
}

test "a narrow L-shaped face gets no more leeway than it's out of flat" {
  blocks = """
    ALLOWED building
      greatest penetration  0.8584
      at                    x 25.0000, y 5.0000, z 109.3000
      lot line              east
      through               east by 0.8584: 5.0000 to 5.2000
      through               rear by 0.5334: 6.8000 to 7.0000
      through               west by 0.2000: 15.0000 to 25.0000

    ALLOWANCE parapets
      length used           east: 0.2000 of 10.0050
      length used           rear: 0.2000 of 10.0050
      length used           west: 10.0000 of 10.0050
    """

  with_tool(() => {
    low = checked(bent_lot, level_parapet("103.0"))
    expect low.exit_code == 0 and not low.stdout.contains("warning")

    lot_file = bent_lot + "allowance parapets height any length 10.005\nsolid building"
    expect checked(lot_file, level_parapet("109.3")) == reported(blocks, failing: 0, solids: 1)
  })
}

test "a steep limit, or a step in the ground, adds nothing to a distant wall's warning" {
  street = each(
    "slope 1000000:1",
    "slope 60deg\ncorner 15 0 ground 100\nline step start 9 slope 60deg\n"
      + "corner 15.0001 0 ground 190\nline upper street start 9 slope 60deg",
  )

  blocks = """
    PASS building
      least clearance       3.9458
      at                    x 8.7588, y 19.3681, z 103.0000
      lot line              neighbor west
    """

  steep_lot = bent_lot.replace("slope 60deg", street)
  with_tool(() => {
    expect checked(steep_lot, turned_gable) == reported(blocks, failing: 0, solids: 1)

    rounded = turned_gable
      .replace("8.75877 19.368081", "8.7588 19.3681")
      .replace("6.409539 18.51303", "6.4095 18.513")
    usual = checked(bent_lot, rounded)
    expect checked(steep_lot, rounded) == usual
      and usual.stdout.contains("may be 0.0002 further off")
  })
}

// When the cut decides whether a solid passes.

test "a face gets no verdict if that depends on how it's cut" {
  whole = each("f 1 2 3 4", "f 2 3 4 1", "f 4 3 2 1", "f 3 2 1 4")
  vertices = saddle("3.0004", "2.9996")
  with_tool(() => {
    expect checked(sloping_lot, vertices + along_high).exit_code == 1
    expect checked(sloping_lot, vertices + along_low).exit_code == 0
    expect checked(sloping_lot, vertices + whole) == refused("building:5: {undecided}")
  })
}

test "a face gets no verdict if its diagonals are 0.0003 either side of a limit" {
  with_tool(() => {
    expect checked(sloping_lot, saddle("3.0003", "2.9997") + "f 1 2 3 4\n")
      == refused("building:5: {undecided}")
  })
}

test "a cut along a straight side counts too" {
  // In plan, corner 2 is halfway from 1 to 3, and 5 from the bend, where the limit is 8.
  vertices = "v 13 19 8.0003\nv 17 16 7.9997\nv 21 13 8.0003\nv 14 12 8\n"
  with_tool(() => {
    expect checked(sloping_lot, vertices + "f 1 2 3\nf 1 3 4").exit_code == 1
    expect checked(sloping_lot, vertices + "f 1 2 4\nf 2 3 4").exit_code == 0
    expect checked(sloping_lot, vertices + "f 1 2 3 4") == refused("building:5: {undecided}")
  })
}

test "a face that's out of flat gets the verdict that all its cuts have" {
  whole = each("f 1 2 3 4", "f 2 3 4 1")
  with_tool(() => {
    expect checked(sloping_lot, saddle("3", "2.9992") + whole).exit_code == 0
    expect checked(sloping_lot, saddle("3.0008", "3.000000001") + whole).exit_code == 1

    // Of two faces that could each decide it, the first is named.
    vertices = saddle("3.0004", "2.9996")
    expect checked(sloping_lot, "{vertices}f 2 3 4\n{whole}\n{whole}")
      == refused("building:6: {undecided}")

    // Another face settles it, but only for its own solid.
    spike = "v 20 20 3.0001\nf 5 5 5"
    expect checked(sloping_lot, "{vertices}{whole}\n{spike}").exit_code == 1
    expect checked(sloping_lot, "{vertices}{whole}\no other\n{spike}").exit_code == 2
  })
}

test "a cut fails if it's through any one of the limits that it's near" {
  // The second limit at the bend is higher, and neither cut reaches it.
  lot_file = sloping_lot.replace("bend west start 3", "bend west start 3.0004")
  whole = each("f 1 2 3 4", "f 2 3 4 1")
  with_tool(() => {
    expect checked(lot_file, saddle("3.0004", "2.9999") + whole)
      == refused("building:5: {undecided}")
  })
}

// When the cut decides whether a solid is allowed.

test "a face gets no verdict if its cut decides whether it's too high" {
  whole = each("f 1 2 3 4", "f 2 3 4 1")
  vertices = saddle("4.0004", "3.9996")
  tight = sloping_lot + "allowance a height 1 length any\nsolid building"
  with_tool(() => {
    expect checked(tight, vertices + along_high).exit_code == 1
    expect checked(tight, vertices + along_low).exit_code == 0
    expect checked(tight, vertices + whole) == refused("building:5: {undecided}")

    expect checked(tight.replace("height 1", "height 1.0004"), vertices + whole).exit_code == 0
    expect checked(tight.replace("height 1", "height 0.9995"), vertices + whole).exit_code == 1

    // It fails for another reason anyway.
    expect checked(tight.replace("length any", "length 0.5"), vertices + whole).exit_code == 1
    expect checked("{tight}\non bend west", vertices + whole).exit_code == 1
  })
}

test "a face gets no verdict if its cut decides whether it's through a line that isn't covered" {
  (start, exit_code) = each(("3.9995", 1), ("4", 2), ("4.0004", 0))
  whole = each("f 1 2 3 4", "f 2 3 4 1")
  lot_file = sloping_lot.replace("bend west start 3", "bend west start {start}")
    + "allowance a height any length any\nsolid building\non bend south"
  with_tool(() => {
    expect checked(lot_file, saddle("4.0004", "3.9996") + whole).exit_code == exit_code
  })
}

test "a face gets no verdict if its cut decides whether its own solid is too long" {
  lot_file = sloping_lot + "allowance lantern height any length 1.5\nsolid lantern\n"
  with_tool(() => {
    expect checked(lot_file, "o lantern\n" + saddle("3.5004", "3.4996") + "f 1 2 3 4\n")
      == refused("building:6: {unmeasured}")
  })
}

test "a face gets no verdict if its cut decides a length, even for another solid" {
  whole = each("f 1 2 3 4", "f 2 3 4 1")

  // The saddle is too high however it's cut. The post is flat, and adds no length.
  tight = sloping_lot + "allowance a height 0.1 length 1.5\nsolid saddle\nsolid post"
  post = "\no post\nv 20 20 3.05\nf 5 5 5"
  with_tool(() => {
    expect checked(tight, long_saddle + along_high + post).stdout.contains("FAIL post")
    expect checked(tight, long_saddle + along_low + post).stdout.contains("ALLOWED post")
    expect checked(tight, long_saddle + whole + post) == refused("building:6: {unmeasured}")

    // No verdict is in doubt if the post is clear, or is too high as well.
    expect checked(tight, long_saddle + whole + post.replace("3.05", "3")).exit_code == 1
    expect checked(tight, long_saddle + whole + post.replace("3.05", "4")).exit_code == 1

    for (length, word) in [("1.498", "FAIL"), ("1.502", "ALLOWED")] {
      lot_file = tight.replace("length 1.5", "length {length}")
      expect checked(lot_file, long_saddle + whole + post).stdout.contains("{word} post")
    }
  })
}

test "a long roof that's just under a limit uses no length, though it's out of flat" {
  roof = "v 1 5 4\nv 1 25 3.9995\nv 2 25 5\nv 2 5 5\nf -4 -3 -2 -1\n"
  with_tool(() => {
    result = checked(plain_lot + "allowance a height 1 length 2\nsolid d", dormer("d", 10) + roof)
    expect result.exit_code == 0 and result.stdout.contains("west: 2.0000 of 2.0000")
  })
}

test "a long roof that's barely through is too long, though it's out of flat" {
  roof = "o roof\nv 1 5 4.0001\nv 1 25 4.0001\nv 2 25 4.9995\nv 2 5 5\nf 1 2 3 4\n"
  with_tool(() => {
    expect checked(plain_lot + "allowance a height 1 length 19.9\nsolid roof", roof).exit_code == 1
    expect checked(plain_lot + "allowance a height 1 length 20\nsolid roof", roof).exit_code == 0
  })
}

test "of several faces that are out of flat, the one that decides a length is named" {
  small = "v 5 5 1\nv 6 5 1\nv 6 6 1\nv 5 6 1.0001\nf -4 -3 -2 -1\n"
  lot_file = sloping_lot + "allowance a height any length 1.5\nsolid saddle"
  with_tool(() => {
    expect checked(lot_file, long_saddle + small + "f 1 2 3 4\n" + small)
      == refused("building:11: {unmeasured}")
  })
}
