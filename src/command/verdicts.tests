// The verdict, the figure, the place and the line that a solid with flat faces gets.
import server/scenarios
import ../main { checked, reported, with_tool }
import ./samples { bent_lot, house, plain_lot }

with scenarios

test "a roof fails beside an inward bend" {
  // The wall's top is 6.5 above the ground at the bend, and the limit there is 3 + sqrt(8).
  blocks = """
    FAIL house
      greatest penetration  0.6716
      at                    x 10.0000, y 10.0000, z 107.0000
      lot line              neighbor south

    PASS shed
      least clearance       3.4666
      at                    x 26.0000, y 8.0000, z 104.0000
      lot line              east
    """

  with_tool(() => {
    expect checked(bent_lot, house) == reported(blocks, failing: 1, solids: 2)
  })
}

test "each corner of that roof passes by itself" {
  corners = "v 4 4 107\nv 16 4 107\nv 4 16 107\nf 1 1 1\nf 2 2 2\nf 3 3 3"
  with_tool(() => { expect checked(bent_lot, corners).exit_code == 0 })
}

test "the verdict is exact, far below the tolerance" {
  // 103.5 + sqrt(8) = 106.32842712474619009760337...
  (height, exit_code, line) = each(
    ("106.32842712474619009760", 0, "least clearance       0.0000"),
    ("106.32842712474619009761", 1, "greatest penetration  0.0001"),
  )

  with_tool(() => {
    result = checked(bent_lot, "v 4 4 {height}\nv 16 4 {height}\nv 4 16 {height}\nf 1 2 3")
    expect result.exit_code == exit_code and result.stdout.contains(line)
  })
}

test "a roof that's built right on a limit passes, whole or split" {
  vertices = "v 14 11.9 103.6\nv 20 11.9 103.6\nv 20 9.3 106.2\nv 14 9.3 106.2\n"
  faces = each("f 1 2 3 4", "f 1 2 4\nf 2 3 4", "v 17.1 10.7 104.8\nf 1 2 5\nf 2 3 5\nf 3 4 1 5")
  with_tool(() => {
    result = checked(bent_lot, vertices + faces)
    expect result.exit_code == 0 and result.stdout.contains("least clearance       0.0000")
  })
}

test "a solid outside the lot is checked, with a warning" {
  (corner, is_outside) = each(("20 20", true), ("20 12", false))
  faces = each("f 1 1 2", "f 1 2 1", "f 2 1 1", "f 1 1 1\nf 2 2 2")
  with_tool(() => {
    result = checked(bent_lot, "v 5 5 101\nv {corner} 101\n{faces}")
    expect result.exit_code == 0
    expect result.stdout.contains("has a corner outside the lot") == is_outside
  })
}

test "an eave that overhangs the lot passes, with a warning" {
  file = """
    o eave
    v -0.5 10 2
    v 3 8 2
    v 3 12 2
    v 0 10 2.75
    f 1 2 4
    f 1 4 3
    """

  blocks = """
    PASS eave
      least clearance       0.2500
      at                    x 0.0000, y 10.0000, z 2.7500
      lot line              west
      warning               has a corner outside the lot
    """

  with_tool(() => {
    expect checked(plain_lot, file) == reported(blocks, failing: 0, solids: 1)
  })
}
