// Turns a flat face, which may have inward bends, into triangles between its own corners.
import big { Integer }
import ./exact { Axis }
import ./geometry { Triangle, Vector, vector }
import ./number { quotient_rounded_up }
import ./outline { Ear }

pub table Flaw | message: Str {
  warped       | "this face isn't flat to within 0.001, so split it into triangles"
  tangled      | "this face crosses or touches itself, so split it into simpler ones"
  undecided    | "this face isn't flat, and passes or fails by how it's cut, so split it into triangles"
}

// Written corners are rounded, so a face may be out of flat by one part in this many of a length
// of 1.
const flatness = 1000

// A face that's out of flat has no one surface. Seen along `axis`, which it most nearly faces, any
// two ways of cutting it into triangles are at most `depth` apart.
pub data Warp { axis: Axis, depth: Integer }

// `written_on` is its line in the file, and `ears` are the triangles that it's cut into.
pub type Face {
  pub readonly written_on: Int,
  pub readonly corners: List<Vector>,
  pub readonly warp: Warp?,
  ears: List<Ear>,
}

// `one` is the number of units in a length of 1.
pub fn Face.new(written: [Vector], one: Integer, written_on: Int) -> Face {
  require written.size >= 3

  if written.size == 3 { return fan(written, written_on) }

  var corners = copy written
  corners.dedup()
  if corners.last() == corners.first() { _ = corners.pop() }
  if is_in_line(corners) { return fan(written, written_on) }

  normal = normal_of(corners)
  if normal == vector(0, 0, 0) { fail Flaw.tangled }
  axis = nearest_axis(normal)
  warp = warp_of(corners, normal, axis, one)

  facing = corners.map(corner => corner.seen_along(axis))
  if outline.clashing_sides(facing) is not none { fail Flaw.tangled }
  Face { written_on, corners, warp, ears: outline.triangulate(facing) }
}

pub fn Face.triangles(self) -> List<Triangle> {
  @ears.map(ear => Triangle { a: @corners[ear[0]], b: @corners[ear[1]], c: @corners[ear[2]] })
}

// A face with no area is kept, since its edges can still poke through.
fn fan(corners: [Vector], written_on: Int) -> Face {
  Face {
    written_on,
    corners,
    warp: none,
    ears: List.filled_by(corners.size - 2, i => [0, i + 1, i + 2]),
  }
}

// The first two corners have to differ.
fn is_in_line(corners: [Vector]) -> Bool {
  if corners.size < 3 { return true }
  direction = corners[1].minus(corners[0])
  corners.all(corner => direction.cross(corner.minus(corners[0])) == vector(0, 0, 0))
}

// Newell's method, which suits an outline with bends.
fn normal_of(corners: [Vector]) -> Vector {
  var normal = corners[corners.size - 1].cross(corners[0])
  for i in 1..corners.size { normal = normal.plus(corners[i - 1].cross(corners[i])) }
  normal
}

// Returns none if the corners are exactly in one plane.
fn warp_of(corners: [Vector], normal: Vector, axis: Axis, one: Integer) -> Warp? {
  var lowest = normal.dot(corners[0]), highest = normal.dot(corners[0])
  for corner in corners {
    offset = normal.dot(corner)
    if offset.compare(lowest) < 0 { lowest = offset }
    if offset.compare(highest) > 0 { highest = offset }
  }

  spread = highest.sub(lowest)
  if spread.is_zero() { return none }

  // The offsets are multiplied by the normal's length, so compare squares.
  magnified = spread.mul_int(flatness)
  if magnified.mul(magnified).compare(normal.dot(normal).mul(one).mul(one)) > 0 { fail Flaw.warped }
  Warp { axis, depth: quotient_rounded_up(spread, normal.seen_along(axis).z.abs()) }
}

fn nearest_axis(normal: Vector) -> Axis {
  (x, y, z) = (normal.x.abs(), normal.y.abs(), normal.z.abs())
  if z.compare(x) >= 0 and z.compare(y) >= 0 { :z } else if x.compare(y) >= 0 { :x } else { :y }
}
