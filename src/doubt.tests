import random
import ./geometry { vector }
import ./inspection
import ./lot
import ./model
import ./report { Report }
import ./warped { Warped, at_depth, draw_limit, draw_warped, face_of }

fn holds_all(outer: List<Stretch>, inner: List<Stretch>) -> Bool {
  stretch.joined(outer + inner) == stretch.joined(outer)
}

test "every cut's stretches are between the two estimates" (seed: u64) {
  set_time_limit(120s)
  var rng = random.new(seed)
  Warped { axis, face, every_cut, .. } = draw_warped(edit rng, 1 + rng.below(4))
  step = Integer.from_int([1, 7][rng.below(2)])

  // Put the limit anywhere from just above the face to well below its deepest point.
  depth = rng.below([80, 2000, 40_000][rng.below(3)]) - 40
  limit = at_depth(draw_limit(edit rng, axis), face.triangles(), depth)

  (low, high) = (fewest(limit, face, step), most(limit, face, step))
  for triangles in every_cut {
    found = through.stretches(limit, triangles, Integer.from_int(0), step)
    expect holds_all(found, low) and holds_all(high, found)
  }
}

test "a wall's other cut may be further along the line" {
  // The wall is square to the line, and only pokes through right above it.
  corners = [vector(0, -900, 900), vector(40, 900, 900), vector(0, 900, 0), vector(40, -900, 0)]
  wall = face_of(corners)
  limit = Limit { from: vector(-100, 0, 0), to: vector(100, 0, 0), slope: model.slope(50, 1) }
  step = Integer.from_int(1)
  expect stretch.joined(most(limit, wall, step)) == [model.steps(100, 140)]
  expect stretch.joined(fewest(limit, wall, step)) == [model.steps(119, 121)]
}

fn face_line(corners: [Vector], piece: [Vector]) -> Text {
  numbers = piece.map(corner => "{1 + (corners.find(corner) else panic("it's a corner"))}")
  "f {numbers.join(" ")}\n"
}

// The limits of two lines meet 1 above their common corner, which is at the origin.
const corner_lot = """
  corner 0 0 ground 0
  line a start 1 slope 2:1
  corner 9 0 ground 3
  line b start 99 slope 1:1
  corner 3 9 ground 0
  line c start 1 slope 1:2

  """

// Returns none if the building is refused.
fn checked(terms: Str, file: Str) -> Report? {
  {
    site = lot.parse("{corner_lot}allowance x {terms}\nsolid face\nsolid post")
    inspection.check(site, building.parse(file, 5))
  } catch _ {
    none
  }
}

fn verdicts(outcome: Report) -> List<(Bool, Bool)> {
  outcome.entries.map(entry => (entry.verdict.passes, entry.is_failing()))
}

test "a building gets verdicts only if every cut gets the same, and does if there's room to spare" (
  seed: u64,
) {
  set_time_limit(120s)
  var rng = random.new(seed)
  Warped { corners, every_cut, .. } = draw_warped(edit rng, 1 + rng.below(3))

  // The face is well through the limits, and a flat post is just through.
  var start = ""
  for corner in corners {
    start.add("v {corner.x}e-5 {corner.y}e-5 {corner.z.add_int(190_000)}e-5\n")
  }

  start.add("v 0 0 1.1\no post\nf -1 -1 -1\no face\n")
  whole = start + face_line(corners, corners)

  free = checked("height any length any", whole) else panic("any cut is allowed")
  height = free.entries[1].verdict.penetration
  length = free.blocks[0].used.map(one => one.length).max_by(used => model.float(used))
    else panic("the post is through")
  roomy = "height {height.add_int(200)}e-4 length {length.add_int(200)}e-4"
  expect checked(roomy, whole)?.failures() == 0

  near_height = height.add_int([0, -1, -2, 200][rng.below(4)])
  near_length = length.add_int([0, 1, -1, 200][rng.below(4)]).abs()
  terms = "height {near_height}e-4 length {near_length}e-4"
  outcome = checked(terms, whole) else return
  for cut in every_cut {
    faces = cut.map(piece => face_line(corners, [piece.a, piece.b, piece.c]))
    split = checked(terms, start + faces.join("")) else panic("triangles are flat")
    expect verdicts(split) == verdicts(outcome)
  }
}
