import ./lot

const sample = """
  corner 0 0 ground 0
  line south side start 3 slope 45deg
  corner 20 0 ground 0
  line east start 3 slope 45deg
  corner 0 30 ground 0
  line west start 3 slope 45deg
  allowance side dormers height 1.50001 length any  # A comment.
  on south   side  # Another.
  solid Dormer  #1
  solid chimney
  on west
  on west

  allowance eaves height any length 0
  solid roof
  allowance flues height 2 length 1
  solid chimney
  on east
  """

test "an allowance covers its solids on its lines, or on all if it names none" {
  site = lot.parse(sample)
  expect site.places() == 5
  expect site.allowances.list == [
    Allowance { name: "side dormers", height: Number.parse("1.50001"), length: none },
    Allowance { name: "eaves", height: none, length: Number.parse("0") },
    Allowance { name: "flues", height: Number.parse("2"), length: Number.parse("1") },
  ]

  (solid, by_line): (Str, [Size?; 3]) = each(
    ("Dormer  #1", [0, none, 0]),
    ("Dormer", [none, none, none]),
    ("chimney", [0, 2, 0]),
    ("roof", [1, 1, 1]),
  )

  expect site.allowances.names(solid) == (solid != "Dormer")
  for line in 0..3 {
    expect site.allowances.covering(solid, line) == by_line[line]
  }
}

test "a mistake in an allowance says where it is" {
  heading = "expected `allowance NAME height HEIGHT length LENGTH`"
  too_late = "the lot's corners and lines have to come before its allowances"
  (good, bad, line, message) = each(
    ("eaves ", "", 14, heading),
    ("height any length 0", "length 0 height any", 14, heading),
    ("height any", "height all", 14, "expected a number or `any`, but found \"all\""),
    ("height 2", "height -2", 16, "an allowance can't be negative"),
    ("length 0", "length -1e-9", 14, "an allowance can't be negative"),
    ("flues", "side  dormers", 16, "there's already an allowance named \"side dormers\""),
    ("solid roof", "on east", 14, "this allowance needs a `solid`"),
    ("solid chimney\non east", "", 16, "this allowance needs a `solid`"),
    ("solid roof", "solids roof", 15, "expected `solid NAME`, `on LINE` or another allowance"),
    ("on east", "on north", 18, "the lot has no line named \"north\""),
    ("on east", "on", 18, "the lot has no line named \"\""),
    ("on east", "on west", 17, "\"chimney\" is already covered on \"west\""),
    ("on east", "", 17, "\"chimney\" is already covered on \"south side\""),
    ("solid roof", "solid roof\nsolid roof", 16, "\"roof\" is already covered on \"south side\""),
    ("allowance side", "solid a\nallowance side", 7, "`solid` needs an allowance above it"),
    ("line east", "on west\nline east", 4, "`on` needs an allowance above it"),
    ("corner 0 30 ground 0", "corner 0\nsolid a", 5, "expected `corner X Y ground HEIGHT`"),
    ("on east", "corner 1 1 ground 0", 18, too_late),
    ("line west", "allowance a height 1 length 1\nsolid b\nline west", 8, too_late),
    ("corner 0 0", "allowance a height 1 length 1\nsolid b\ncorner 0 0", 3, too_late),
    ("line west", "# line west", 5, "this corner needs a line"),
  )

  _ = lot.parse(sample.replace(good, bad)) catch mistake {
    expect mistake == Mistake { line, message }
    return
  }

  panic("the lot was accepted")
}

test "a name has to match a solid, and is reported where it first appears" {
  allowances = lot.parse(sample).allowances
  file = "v 0 0 0\no roof\nf 1 1 1\no chimney\nf 1 1 1\no  Dormer  #1 \nf 1 1 1"
  expect allowances.check_names(building.parse(file, 4)) succeeds

  (good, bad, line) = each(("chimney", "Chimney", 10), ("  #1", " #1", 9), ("  #1", "", 9))
  proposal = building.parse(file.replace(good, bad), 4)
  allowances.check_names(proposal) catch mistake {
    expect mistake.line == line
    return
  }

  panic("the name was accepted")
}

test "an allowance's terms are measured on the grid, parts and all" {
  allowance = Allowance { name: "a", height: Number.parse("1.5"), length: Number.parse("2.079") }
  expect allowance.terms(Grid { places: 2, parts: 3 }, Integer.from_int(3))
    == Terms { height: Integer.from_int(450), length: Integer.from_int(207) }
}
