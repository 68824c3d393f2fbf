// Turns a flat face, which may have inward bends, into triangles between its own corners.
import big { Integer }
import ./geometry { Triangle, Vector, vector }
import ./outline { Ear }

pub table Flaw | message: Str {
  warped       | "this face isn't flat to within 0.001, so split it into triangles"
  tangled      | "this face crosses or touches itself, so split it into simpler ones"
}

// Written corners are rounded, so a face may be out of flat by one part in this many of a length
// of 1.
const flatness = 1000

// `written_on` is its line in the file, and `ears` are the triangles that it's cut into.
pub type Face { pub readonly written_on: Int, pub readonly corners: List<Vector>, ears: List<Ear> }

// `one` is the number of units in a length of 1.
pub fn Face.new(written: [Vector], one: Integer, written_on: Int) -> Face {
  require written.size >= 3

  if written.size == 3 { return fan(written, written_on) }

  var corners = copy written
  corners.dedup()
  if corners.last() == corners.first() { _ = corners.pop() }
  if is_in_line(corners) { return fan(written, written_on) }

  normal = normal_of(corners)
  if normal == vector(0, 0, 0) { fail Flaw.tangled }
  if not is_flat(corners, normal, one) { fail Flaw.warped }

  facing = corners.map(corner => seen_along(normal, corner))
  if outline.clashing_sides(facing) is not none { fail Flaw.tangled }
  Face { written_on, corners, ears: outline.triangulate(facing) }
}

pub fn Face.triangles(self) -> List<Triangle> {
  @ears.map(ear => Triangle { a: @corners[ear[0]], b: @corners[ear[1]], c: @corners[ear[2]] })
}

// A face with no area is kept, since its edges can still poke through.
fn fan(corners: [Vector], written_on: Int) -> Face {
  Face { written_on, corners, ears: List.filled_by(corners.size - 2, i => [0, i + 1, i + 2]) }
}

// The first two corners have to differ.
fn is_in_line(corners: [Vector]) -> Bool {
  if corners.size < 3 { return true }
  direction = corners[1].minus(corners[0])
  corners.all(corner => direction.cross(corner.minus(corners[0])) == vector(0, 0, 0))
}

// Newell's method, which suits an outline with bends.
fn normal_of(corners: [Vector]) -> Vector {
  var normal = corners[corners.size - 1].cross(corners[0])
  for i in 1..corners.size { normal = normal.plus(corners[i - 1].cross(corners[i])) }
  normal
}

fn is_flat(corners: [Vector], normal: Vector, one: Integer) -> Bool {
  var lowest = normal.dot(corners[0]), highest = normal.dot(corners[0])
  for corner in corners {
    offset = normal.dot(corner)
    if offset.compare(lowest) < 0 { lowest = offset }
    if offset.compare(highest) > 0 { highest = offset }
  }

  // The offsets are multiplied by the normal's length, so compare squares.
  spread = highest.sub(lowest).mul_int(flatness)
  spread.mul(spread).compare(normal.dot(normal).mul(one).mul(one)) <= 0
}

// Turns a corner so that the axis which the face most nearly faces is z.
fn seen_along(normal: Vector, corner: Vector) -> Vector {
  (x, y, z) = (normal.x.abs(), normal.y.abs(), normal.z.abs())
  if z.compare(x) >= 0 and z.compare(y) >= 0 {
    corner
  } else if x.compare(y) >= 0 {
    Vector { x: corner.y, y: corner.z, z: corner.x }
  } else {
    Vector { x: corner.z, y: corner.x, z: corner.y }
  }
}
