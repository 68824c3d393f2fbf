// Allowances, for solids whose faces are flat.
import server/scenarios
import ../main { checked, refused, reported, with_tool }
import ./samples { dormer, plain_lot }

with scenarios

fn roof_with_dormers() -> Text {
  "o roof\nv 2.5 5 4\nv 9 5 4\nv 6 24 7\nf 1 2 3\n"
    + dormer("front dormer", 10)
    + dormer("back dormer", 18)
}

test "dormers that just fill their allowance are allowed" {
  allowances = """
    allowance side dormers height 1 length 4
    solid front dormer
    solid back dormer
    """

  blocks = """
    PASS roof
      least clearance       1.5000
      at                    x 2.5000, y 5.0000, z 4.0000
      lot line              west

    ALLOWED front dormer
      greatest penetration  1.0000
      at                    x 2.0000, y 10.0000, z 6.0000
      lot line              west
      through               west by 1.0000: 19.0000 to 21.0000

    ALLOWED back dormer
      greatest penetration  1.0000
      at                    x 2.0000, y 18.0000, z 6.0000
      lot line              west
      through               west by 1.0000: 11.0000 to 13.0000

    ALLOWANCE side dormers
      length used           west: 4.0000 of 4.0000
    """

  with_tool(() => {
    expect checked(plain_lot + allowances, roof_with_dormers())
      == reported(blocks, failing: 0, solids: 3)
  })
}

test "dormers that are too long together both fail" {
  allowances = """
    allowance side dormers height 1 length 3.99999
    solid front dormer
    solid back dormer
    on east
    on west
    allowance eaves height 0.6 length any
    solid roof
    """

  blocks = """
    PASS roof
      least clearance       1.5000
      at                    x 2.5000, y 5.0000, z 4.0000
      lot line              west

    FAIL front dormer
      greatest penetration  1.0000
      at                    x 2.0000, y 10.0000, z 6.0000
      lot line              west
      through               west by 1.0000: 19.0000 to 21.0000 (too long)

    FAIL back dormer
      greatest penetration  1.0000
      at                    x 2.0000, y 18.0000, z 6.0000
      lot line              west
      through               west by 1.0000: 11.0000 to 13.0000 (too long)

    ALLOWANCE side dormers
      length used           west: 4.0000 of 3.9999

    ALLOWANCE eaves
      length used           none
    """

  with_tool(() => {
    expect checked(plain_lot + allowances, roof_with_dormers())
      == reported(blocks, failing: 2, solids: 3)
  })
}

test "a height is compared with the true penetration, and a length with the rounded stretches" {
  // The gable is through by `peak` - 5, and for 2 or just over.
  (terms, peak, ending) = each(
    ("height 1 length 2", "6", "19.0000 to 21.0000"),
    ("height 0.99999999 length 2", "6", "19.0000 to 21.0000 (too high)"),
    ("height 1 length 1.99999999", "6", "19.0000 to 21.0000 (too long)"),
    ("height 0 length 0", "6", "19.0000 to 21.0000 (too high, too long)"),
    ("height 1.00001 length any", "6.00001", "18.9999 to 21.0001"),
    ("height 1.00001 length any", "6.000010001", "18.9999 to 21.0001 (too high)"),
    ("height any length 2.00019", "6.00001", "18.9999 to 21.0001 (too long)"),
  )

  with_tool(() => {
    result = checked(plain_lot + "allowance a {terms}\nsolid d", dormer("d", 10, peak))
    is_failing = ending.ends_with(")")
    expect result.stdout.contains(": {ending}\n")
    expect result.stdout.starts_with(if is_failing { "FAIL d\n" } else { "ALLOWED d\n" })
    expect result.exit_code == if is_failing { 1 } else { 0 }
  })
}

test "a solid that fails still uses up the length, in either order" {
  (low, high) = (dormer("low", 10), dormer("high", 18, "8"))
  file = each(low + high, high + low)
  (length, word) = each(("5", "ALLOWED"), ("4.9999", "FAIL"))
  allowance = "allowance a height 1 length {length}\nsolid low\nsolid high"
  with_tool(() => {
    printed = checked(plain_lot + allowance, file).stdout
    expect printed.contains("{word} low\n") and printed.contains("FAIL high\n")
  })
}

test "stretches that overlap count once, and an unnamed solid's don't count" {
  allowances = """
    allowance dormers height 1.5 length 4
    solid Dormer #1
    solid Dormer #2
    """

  file = dormer("Dormer #1", 10) + dormer("Dormer #2", 11, "8") + dormer("vent", 20)
  blocks = """
    ALLOWED Dormer #1
      greatest penetration  1.0000
      at                    x 2.0000, y 10.0000, z 6.0000
      lot line              west
      through               west by 1.0000: 19.0000 to 21.0000

    FAIL Dormer #2
      greatest penetration  3.0000
      at                    x 2.0000, y 11.0000, z 8.0000
      lot line              west
      through               west by 3.0000: 17.5000 to 20.5000 (too high)

    FAIL vent
      greatest penetration  1.0000
      at                    x 2.0000, y 20.0000, z 6.0000
      lot line              west

    ALLOWANCE dormers
      length used           west: 3.5000 of 4.0000
    """

  with_tool(() => {
    expect checked(plain_lot + allowances, file) == reported(blocks, failing: 2, solids: 3)
  })
}

test "a solid needs an allowance on each line that it pokes through" {
  allowances = """
    allowance side chimneys height any length 1
    solid west chimney
    solid east chimney
    on east
    on west
    allowance rear chimneys height 2 length any
    solid east chimney
    on rear
    """

  file = """
    o west chimney
    v 2 27 4
    v 2 27 8
    v 4 25 4
    f 1 2 3
    o east chimney
    v 10 27 4
    v 10 27 8
    v 8 25 4
    f 4 5 6
    """

  blocks = """
    FAIL west chimney
      greatest penetration  3.0000
      at                    x 2.0000, y 27.0000, z 8.0000
      lot line              west
      through               rear by 2.0000: 9.3333 to 10.0000 (not allowed here)
      through               west by 3.0000: 3.0000 to 4.0000

    ALLOWED east chimney
      greatest penetration  3.0000
      at                    x 10.0000, y 27.0000, z 8.0000
      lot line              east
      through               east by 3.0000: 26.0000 to 27.0000
      through               rear by 2.0000: 2.0000 to 2.6667

    ALLOWANCE side chimneys
      length used           east: 1.0000 of 1.0000
      length used           west: 1.0000 of 1.0000

    ALLOWANCE rear chimneys
      length used           rear: 0.6667 of any
    """

  with_tool(() => {
    expect checked(plain_lot + allowances, file) == reported(blocks, failing: 1, solids: 2)
  })
}

test "stretches are measured along a line that slants and climbs" {
  lot_file = """
    corner 0 0 ground 100
    line south side start 3 slope 6:12
    corner 20 10 ground 102
    line rear start 9 slope 45deg
    corner 10 30 ground 102
    line north side start 9 slope 45deg
    corner -10 20 ground 100
    line street start 9 slope 45deg
    allowance gables height 2 length 4.5
    solid gables
    """

  file = """
    o gables
    v 1 103 -3
    v 5 103 -5
    v 3 107 -4
    v 9 103 -7
    v 13 103 -9
    v 11 107 -8
    f 1 2 3
    f 4 5 6
    """

  blocks = """
    FAIL gables
      greatest penetration  2.4820
      at                    x 3.0000, y 4.0000, z 107.0000
      lot line              south side
      through               south side by 2.4820: 3.0116 to 5.7936, 12.4266 to 14.3119 (too high, too long)

    ALLOWANCE gables
      length used           south side: 4.6673 of 4.5000
    """

  with_tool(() => {
    expect checked(lot_file, file, "--up y") == reported(blocks, failing: 1, solids: 1)
  })
}

test "a mistake in an allowance is blamed on the lot file" {
  (rest, message) = each(
    ("solid back dormer", "lot:11: the building has no solid named \"back dormer\""),
    (
      "allowance gables height 2 length any\nsolid front dormer\non west",
      "lot:12: \"front dormer\" is already covered on \"west\"",
    ),
  )

  allowances = "allowance dormers height 1 length 4\nsolid front dormer\n{rest}\n"
  with_tool(() => {
    expect checked(plain_lot + allowances, dormer("front dormer", 10)) == refused(message)
  })
}
