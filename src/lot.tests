import ./geometry { vector }
import ./model

const sample = """
  # A comment.
  corner 0 0 ground 100
  line south side start 10 slope 45deg  # Another.

  corner 20 0 ground 101.5
  line east start 8.25 slope 1.5:12
  corner 0 30 ground -2
  line west start 0 slope 0deg
  """

test "each limit starts above the ground at both its ends" {
  lot = parse(sample)
  expect (lot.places(), lot.name(0)) == (2, "south side")
  expect lot.limits(Grid { places: 2 }) == [
    Limit { from: vector(0, 0, 11_000), to: vector(2000, 0, 11_150), slope: model.slope(1, 1) },
    Limit { from: vector(2000, 0, 10_975), to: vector(0, 3000, 625), slope: model.slope(15, 120) },
    Limit { from: vector(0, 3000, -200), to: vector(0, 0, 10_000), slope: model.slope(0, 1) },
  ]
}

test "an angle's ratio is just below the true one" {
  // These are the tangents to 15 places, rounded down.
  (angle, exact) = each(
    ("30deg", 577_350_269_189_625),
    ("60deg", 1_732_050_807_568_877),
    ("22.5deg", 414_213_562_373_095),
    ("89deg", 57_289_961_630_759_424),
  )

  slope = parse_angle(angle) else panic("it's valid")
  expect slope.run == power_of_ten(15)
  expect slope.rise.to_int() is some(rise) and exact - exact / 1_000_000_000_000 < rise <= exact
}

// The sine and the cosine, times 10^30, by their series.
fn sine_and_cosine(half_degrees: Int) -> (Integer, Integer) {
  pi = Integer.parse_decimal("3141592653589793238462643383280") else panic("it's a number")
  var term = power_of_ten(30), sums = [Integer.from_int(0), Integer.from_int(0)]
  for n in 0..40 {
    sums[n % 2] = if n % 4 < 2 { sums[n % 2].add(term) } else { sums[n % 2].sub(term) }
    divisor = power_of_ten(30).mul_int(360 * (n + 1))
    term = number.quotient_rounded_up(term.mul(pi).mul_int(half_degrees), divisor)
  }

  (sums[1], sums[0])
}

test "no angle's ratio is above the true one, or far below it" {
  for half_degrees in 1..=2 * max_degrees {
    slope = parse_angle("{5 * half_degrees}e-1deg") else panic("it's valid")
    if half_degrees == 90 {
      expect slope.rise == slope.run
      continue
    }

    (sine, cosine) = sine_and_cosine(half_degrees)
    shortfall = sine.mul(slope.run).sub(cosine.mul(slope.rise))
    expect shortfall.sign() > 0
    expect shortfall.mul(power_of_ten(13)).compare(sine.mul(slope.run).mul_int(3)) < 0
  }
}

test "a slope is refused if it's unclear, falls or is upright" {
  slope = each("45", "1", "-1:1", "1:0", "1:-1", "1:", "1:2:3", "-1deg", "89.01deg", "deg", "50%")
  expect parse(sample.replace("1.5:12", slope)) fails Mistake { line: 6, .. }
}

test "a mistake says where it is" {
  (good, bad, line, message) = each(
    ("20 0 ground", "20 ground", 5, "expected `corner X Y ground HEIGHT`"),
    ("101.5", "101,5", 5, "expected a number, but found \"101,5\""),
    ("line east", "line", 6, "expected `line NAME start HEIGHT slope SLOPE`"),
    ("8.25", "-1", 6, "a limit can't start below the ground"),
    ("west", "east", 8, "there's already a line named \"east\""),
    ("line west", "# line west", 7, "this corner needs a line"),
    ("0 30", "20 0", 6, "\"south side\" and \"east\" cross or overlap, or a corner is repeated"),
  )

  _ = parse(sample.replace(good, bad)) catch mistake {
    expect mistake == Mistake { line, message }
    return
  }

  panic("the lot was accepted")
}

expect parse("") fails Mistake { line: none, message: "a lot needs at least three corners" }

test "a grid's parts divide every length of a limit, but not its slope" {
  (lot, three) = (parse(sample), Integer.from_int(3))
  expect lot.limits(Grid { places: 2, parts: 3 })
    == lot.limits(Grid { places: 2 })
      .map(whole => Limit { ..whole, from: whole.from.times(three), to: whole.to.times(three) })
}
