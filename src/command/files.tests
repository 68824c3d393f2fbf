// How the files are read, and which are refused.
import server/scenarios
import ../building
import ../inspection
import ../lot
import ../main { checked, refused, reported, run_on, with_tool }
import ../report
import ./samples { bent_lot, house, plain_lot }

with scenarios

const unused_vertex =
  "no face uses this vertex, so the file may have been joined to another or cut short"

// Changes one byte of a valid file, or cuts the file short there.
fn damaged(file: [u8], position: u16, new_byte: u8?) -> Text {
  var bytes = copy file
  index = Int(position) % bytes.size
  if new_byte is some(byte) { bytes[index] = byte } else { bytes.truncate(index) }
  bytes.utf8_lossy()
}

test "with no objects, groups are the solids, and those with one name are one" {
  file = """
    v 3 10 4
    v 5 8 4
    v 5 12 4
    f 1 2 3
    g wing
    v 3 20 5
    v 5 18 5
    v 5 22 5
    f 4 5 6
    g porch
    v 6 1 3
    v 7 4 3
    v 6 27 4.5
    f 7 8 9
    g wing
    v 10 20 5.25
    v 7 18 5
    v 7 22 5
    f -3 -2 -1
    """

  blocks = """
    PASS building
      least clearance       2.0000
      at                    x 3.0000, y 10.0000, z 4.0000
      lot line              west

    FAIL wing
      greatest penetration  0.2500
      at                    x 10.0000, y 20.0000, z 5.2500
      lot line              east

    PASS porch
      least clearance       1.5000
      at                    x 6.0000, y 27.0000, z 4.5000
      lot line              rear
    """

  with_tool(() => {
    expect checked(plain_lot, file) == reported(blocks, failing: 1, solids: 3)
  })
}

test "a file with y up gives the same report" {
  with_tool(() => {
    upright = checked(bent_lot, "v 4 4 107\nv 16 4 107\nv 5 16 108\nf 1 2 3")
    turned = "v 4 107 -4\nv 16 107 -4\nv 5 108 -16\nf 1 2 3"
    expect upright.exit_code == 1
    expect run_on("--up y lot building", bent_lot, turned) == upright
  })
}

test "a file that can't be used gets no verdict" {
  with_tool(() => {
    expect run_on("lot x", bent_lot, house) == refused("x: no such file or folder")
    expect run_on("building lot", bent_lot, house)
      == refused("building:3: expected `corner X Y ground HEIGHT`")
    expect checked(bent_lot, "") == refused("building: the building has no faces")
    expect run_on("lot", bent_lot, house).exit_code == 2
  })
}

test "a face that crosses itself is refused" {
  with_tool(() => {
    expect checked(plain_lot, "o roof\nv 4 10 4\nv 8 10 4\nv 8 20 4\nv 4 20 4\nf 1 3 2 4\n")
      == refused("building:6: this face crosses or touches itself, so split it into simpler ones")
  })
}

test "a lot whose lines cross is refused" {
  crossed = """
    corner 0 0 ground 0
    line street start 9 slope 45deg
    corner 12 0 ground 0
    line east start 3 slope 45deg
    corner 0 30 ground 0
    line rear start 3 slope 45deg
    corner 12 30 ground 0
    line west start 3 slope 45deg
    """

  with_tool(() => {
    expect checked(crossed, "v 4 10 4\nv 8 10 4\nv 8 20 4\nf 1 2 3\n")
      == refused("lot:8: \"east\" and \"west\" cross or overlap, or a corner is repeated")
  })
}

test "damaged files don't crash or hang the program" (is_lot: Bool, at: u16, new_byte: u8?) {
  lot_text = if is_lot { damaged(bent_lot, at, new_byte) } else { copy bent_lot }
  building_text = if is_lot { copy house } else { damaged(house, at, new_byte) }
  site = lot.parse(lot_text) catch _ { return }
  proposal = building.parse(building_text, max(report.places, site.places())) catch _ { return }
  outcome = inspection.check(site, proposal) catch _ { return }
  expect outcome.text().contains("Solids that fail")
}

test "two files that are joined end to end get no verdict" {
  shed = "o shed\nv 22 4 100\nv 26 4 100\nv 26 8 103\nf 1 2 3\n"
  tower = "o tower\nv 5 5 100\nv 8 5 100\nv 8 8 160\nf 1 2 3\n"
  with_tool(() => {
    expect checked(bent_lot, shed + tower) == refused("building:7: {unused_vertex}")
  })
}

test "a file that's cut short among its faces gets no verdict" {
  vertices = "v 4 4 100\nv 16 4 100\nv 4 16 100\nv 4 4 107\nv 16 4 107\nv 4 16 107\n"
  with_tool(() => {
    expect checked(bent_lot, "o house\n{vertices}f 3 2 1\n")
      == refused("building:5: {unused_vertex}")
  })
}

test "in a file that's cut short among an object's vertices, the first of them is blamed" {
  file = "o house\nv 4 10 4\nv 8 10 4\nv 8 20 4\nf 1 2 3\no tower\nv 5 5 0\nv 5 5 60\n"
  with_tool(() => {
    expect checked(plain_lot, file) == refused("building:7: {unused_vertex}")
  })
}

test "a vertex may be used by a face of another solid" {
  shed = "o shed\nv 22 4 100\nv 26 4 100\nv 26 8 103\nv 5 5 100\nf 1 2 3\n"
  tower = "o tower\nv 8 5 100\nv 8 8 160\nf 4 -2 -1\n"
  blocks = """
    PASS shed
      least clearance       4.4666
      at                    x 26.0000, y 8.0000, z 103.0000
      lot line              east

    FAIL tower
      greatest penetration  50.8432
      at                    x 8.0000, y 8.0000, z 160.0000
      lot line              neighbor south
    """

  with_tool(() => {
    expect checked(bent_lot, shed + tower) == reported(blocks, failing: 1, solids: 2)
  })
}
