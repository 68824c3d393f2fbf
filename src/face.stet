// Turns a flat face, which may have inward bends, into triangles between its own corners.
import big { Integer }
import ./exact { Axis }
import ./geometry { Triangle, Vector, vector }
import ./outline { Ear }
import ./region { is_cut_into, is_partly_cut, turn_alike }
import ./slab { Slab }

pub table Flaw | message: Str {
  warped       | "this face isn't flat to within 0.001, so split it into triangles"
  tangled      | "this face crosses or touches itself, so split it into simpler ones"
}

// Written corners are rounded, so a face may be out of flat by one part in this many of a length
// of 1.
const flatness = 1000

// A face that's out of flat has no one surface. Seen along `axis`, which it most nearly faces, any
// two ways of cutting it into triangles are at most `depth` apart.
pub data Warp { axis: Axis, depth: Integer }

// A wall faces more nearly along x or y than up, so its cuts are side by side. Any other face is a
// roof, whose cuts are above one another.
pub fn Warp.is_wall(self) -> Bool { @axis != :z }

// `written_on` is its line in the file, and `ears` are the triangles that it's cut into.
pub type Face {
  pub readonly written_on: Int,
  pub readonly written: ProofOnly<List<Vector>>,  // its corners, with any repeats
  pub readonly corners: List<Vector>,
  pub readonly warp: Warp?,
  ears: List<Ear>,
}
  claim @ears.size > 0 and outline.are_within(@ears, @corners.size)
  claim is_cut_into(@written, outline.triangles_of(@corners, @ears))

pub spec fn Face.surface(self) -> [Triangle] { outline.triangles_of(@corners, @ears) }

// `one` is the number of units in a length of 1.
pub fn Face.new(written: [Vector], one: Integer, written_on: Int) -> Face {
  require written.size >= 3
  claim if succeeds {
    result.written_on == written_on and result.written == written
  }

  // The triangles add nothing to a face that has any area. See `region.cut_stays_inside`.
  claim if succeeds and written.size == 3 {
    result.surface() == [Triangle { a: written[0], b: written[1], c: written[2] }]
  }

  claim if succeeds and written.size > 3 and not is_in_line(without_repeats(written)) {
    any axis: Axis { turn_alike(result.surface(), axis) }
  }

  if written.size == 3 { return fan(written, written_on) }

  corners = without_repeats(written)
  if is_in_line(corners) { return fan(written, written_on) }

  normal = normal_of(corners)
  if normal == vector(0, 0, 0) { fail Flaw.tangled }
  warp = warp_of(corners, normal, one)
  axis = warp?.axis else nearest_axis(normal)

  facing = corners.map(corner => corner.seen_along(axis))
  if outline.clashing_sides(facing) is not none { fail Flaw.tangled }
  ears = outline.triangulate(corners, axis)
  proof region.cut_what_is_left(written, corners, outline.triangles_of(corners, ears))
  Face { written_on, written: proof_only(written), corners, warp, ears }
}

pub fn Face.triangles(self) -> List<Triangle> {
  claim result == @surface()

  @ears.map(ear => Triangle { a: @corners[ear[0]], b: @corners[ear[1]], c: @corners[ear[2]] })
}

// Leaves out each corner that's the same as the next.
fn without_repeats(written: [Vector]) -> List<Vector> {
  claim is_partly_cut(written, [], result)

  var corners = copy written
  for i in reverse 0..written.size {
    // The outline stays the same.
    invariant i <= corners.size and is_partly_cut(written, [], corners)

    if corners.size > 1 and corners[i] == corners[if i + 1 == corners.size { 0 } else { i + 1 }] {
      proof region.drop_repeat(written, corners, i)
      _ = corners.remove(i)
    }
  }

  corners
}

// Joins the first corner to each of the other sides, with no checks. That's enough for any
// triangle, and for a face with no area, which is kept since its edges can still poke through.
fn fan(corners: [Vector], written_on: Int) -> Face {
  require corners.size >= 3
  claim result.written_on == written_on and result.written == corners
  claim region.is_fan(corners, result.surface())

  ears: List<Ear> = List.filled_by(corners.size - 2, i => [0, i + 1, i + 2])
  proof region.fan_is_cut(corners, outline.triangles_of(corners, ears))
  Face { written_on, written: proof_only(corners), corners, warp: none, ears }
}

// The first two corners have to differ.
fn is_in_line(corners: [Vector]) -> Bool {
  if corners.size < 3 { return true }
  direction = corners[1].minus(corners[0])
  corners.all(corner => direction.cross(corner.minus(corners[0])) == vector(0, 0, 0))
}

// Newell's method, which suits an outline with bends. It's only exact if the face is flat.
fn normal_of(corners: [Vector]) -> Vector {
  var normal = corners[corners.size - 1].cross(corners[0])
  for i in 1..corners.size { normal = normal.plus(corners[i - 1].cross(corners[i])) }
  normal
}

// Returns none if the corners are exactly in one plane.
fn warp_of(corners: [Vector], normal: Vector, one: Integer) -> Warp? {
  by_outline = Slab(corners, normal)
  if by_outline.spread.is_zero() { return none }
  if by_outline.is_within(one, flatness) {
    axis = nearest_axis(normal)
    return Warp { axis, depth: shallowest_along(corners, axis).depth() }
  }

  // A dent can tip a narrow outline's normal far from its plane's, so try every axis. The closest
  // planes are at most √3 times as far apart along one of them, which bounds this slab's gap too.
  var axis = Axis.z, best = shallowest_along(corners, :z)
  for other in [Axis.x, :y] {
    found = shallowest_along(corners, other)
    if found.is_shallower_than(best) { (axis, best) = (other, found) }
  }

  if not best.is_within(one, flatness) { fail Flaw.warped }
  Warp { axis, depth: best.depth() }
}

fn shallowest_along(corners: [Vector], axis: Axis) -> Slab {
  slab.shallowest(corners.map(corner => corner.seen_along(axis)))
}

fn nearest_axis(normal: Vector) -> Axis {
  (x, y, z) = (normal.x.abs(), normal.y.abs(), normal.z.abs())
  if z.compare(x) >= 0 and z.compare(y) >= 0 { :z } else if x.compare(y) >= 0 { :x } else { :y }
}
