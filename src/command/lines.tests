// The `through` rows that --lines adds.
import server/scenarios
import ../main { checked, reported, run_on, with_tool }
import ./samples { dormer, plain_lot, sloping_lot }

with scenarios

test "--lines lists each line that a solid pokes through, and where along it" {
  lot_file = """
    corner 0 0 ground 0
    line street start 9 slope 45deg
    corner 20 0 ground 0
    line east start 3 slope 45deg
    corner 20 10 ground 0
    line neighbor south start 3 slope 45deg
    corner 10 10 ground 0
    line neighbor west start 3 slope 45deg
    corner 10 20 ground 0
    line rear start 3 slope 45deg
    corner 0 20 ground 0
    line west start 3 slope 45deg
    """

  blocks = """
    FAIL house
      greatest penetration  0.1716
      at                    x 8.0000, y 8.0000, z 6.0000
      lot line              neighbor south
      through               neighbor south by 0.1716: 11.2928 to 12.7072
      through               neighbor west by 0.1716: -2.7072 to -1.2928
    """

  file = "o house\nv 5 11 6\nv 11 5 6\nv 4 4 6\nf 1 2 3\n"
  with_tool(() => {
    expect checked(lot_file, file, "--lines") == reported(blocks, failing: 1, solids: 1)
  })
}

test "a line's row comes before any warning, and a solid that passes has none" {
  file = "v 22 22 7\nv 5 5 0\no outside\nf 1 1 1\no low\nf 2 2 2"
  with_tool(() => {
    rows = run_on("--lines lot building", sloping_lot, file).stdout
    expect rows.contains("bend south by 1.5000: 18.0000 to 18.0000\n  through ")
    expect rows.contains("bend west by 1.5000: 2.0000 to 2.0000\n  warning ")
    expect rows.count("through") == 2
  })
}

test "--lines gives no reasons for a solid that no allowance names" {
  lot_file = plain_lot + "allowance a height 1 length 2\nsolid named\non east"
  with_tool(() => {
    printed = checked(lot_file, dormer("named", 10) + dormer("other", 18), "--lines").stdout
    expect printed.contains("west by 1.0000: 19.0000 to 21.0000 (not allowed here)\n\nFAIL other")
    expect printed.contains("west by 1.0000: 11.0000 to 13.0000\n")
  })
}
