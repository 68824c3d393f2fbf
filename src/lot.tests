import ./geometry { vector }
import ./model

const sample = """
  # A comment.
  corner 0 0 ground 100
  line south side start 10 slope 45deg  # Another.

  corner 20 0 ground 101.5
  line east start 8.25 slope 1.5:12
  corner 0 30 ground -2
  line west start 0 slope 0deg
  """

test "each limit starts above the ground at both its ends" {
  lot = parse(sample)
  expect (lot.places(), lot.name(0)) == (2, "south side")
  expect lot.limits(2) == [
    Limit { from: vector(0, 0, 11_000), to: vector(2000, 0, 11_150), slope: model.slope(1, 1) },
    Limit { from: vector(2000, 0, 10_975), to: vector(0, 3000, 625), slope: model.slope(15, 120) },
    Limit { from: vector(0, 3000, -200), to: vector(0, 0, 10_000), slope: model.slope(0, 1) },
  ]
}

test "an angle's ratio is just below the true one" {
  // These are the tangents to 15 places, rounded down.
  (angle, exact) = each(
    ("30deg", 577_350_269_189_625),
    ("60deg", 1_732_050_807_568_877),
    ("22.5deg", 414_213_562_373_095),
    ("89deg", 57_289_961_630_759_424),
  )

  slope = parse_angle(angle) else panic("it's valid")
  expect slope.run == power_of_ten(15)
  expect slope.rise.to_int() is some(rise) and exact - exact / 1_000_000_000_000 < rise <= exact
}

test "a slope is refused if it's unclear, falls or is upright" {
  slope = each("45", "1", "-1:1", "1:0", "1:-1", "1:", "1:2:3", "-1deg", "89.01deg", "deg", "50%")
  expect parse(sample.replace("1.5:12", slope)) fails Mistake { line: 6, .. }
}

test "a mistake says where it is" {
  (good, bad, line, message) = each(
    ("20 0 ground", "20 ground", 5, "expected `corner X Y ground HEIGHT`"),
    ("101.5", "101,5", 5, "expected a number, but found \"101,5\""),
    ("line east", "line", 6, "expected `line NAME start HEIGHT slope SLOPE`"),
    ("8.25", "-1", 6, "a limit can't start below the ground"),
    ("west", "east", 8, "there's already a line named \"east\""),
    ("line west", "# line west", 7, "this corner needs a line"),
    ("0 30", "20 0", 6, "\"south side\" and \"east\" cross or overlap, or a corner is repeated"),
  )

  _ = parse(sample.replace(good, bad)) catch mistake {
    expect mistake == Mistake { line, message }
    return
  }

  panic("the lot was accepted")
}

expect parse("") fails Mistake { line: none, message: "a lot needs at least three corners" }
