// Pairs of parallel planes that hold a face's corners between them.
import big { Integer }
import ./geometry { Vector, vector }
import ./number { quotient_rounded_up }
import ./outline { crossing, turn }

// `span` leads from a corner on one plane to a corner on the other. `spread` is the gap between the
// planes, multiplied by the length of `normal`.
pub data Slab { normal: Vector, span: Vector, spread: Integer }

// The closest two that are square to `normal`.
pub fn Slab.new(corners: [Vector], normal: Vector) -> Slab {
  require corners.size > 0

  offsets = corners.map(corner => normal.dot(corner))
  var lowest = 0, highest = 0
  for at, offset in offsets {
    if offset.compare(offsets[lowest]) < 0 { lowest = at }
    if offset.compare(offsets[highest]) > 0 { highest = at }
  }

  span = corners[highest].minus(corners[lowest])
  Slab { normal, span, spread: offsets[highest].sub(offsets[lowest]) }
}

// Whether the gap is at most `length` / `parts`.
pub fn Slab.is_within(self, length: Integer, parts: Int) -> Bool {
  magnified = @spread.mul_int(parts)
  magnified.mul(magnified).compare(@normal.dot(@normal).mul(length).mul(length)) <= 0
}

// The distance between the planes along z, rounded up. The normal has to point upward.
pub fn Slab.depth(self) -> Integer { quotient_rounded_up(@spread, @normal.z) }

pub fn Slab.is_shallower_than(self, other: Slab) -> Bool {
  @spread.mul(other.normal.z).compare(other.spread.mul(@normal.z)) < 0
}

// The two that are closest along z. The corners can't all be in line, seen from above.
//
// Take three spans between corners, whose tips surround the origin in plan. Some average of them is
// straight up, and no slab is shallower than that. So if no span reaches past the plane through
// their tips, the slab that's parallel to it is the shallowest. Otherwise, trade one for the span
// that reaches furthest, which raises that average.
pub fn shallowest(corners: [Vector]) -> Slab {
  require corners.size >= 3

  var spans = sides_of_any_triangle(corners)
  loop {
    normal = spans[1].minus(spans[0]).cross(spans[2].minus(spans[0]))
    slab = Slab(corners, normal)
    if slab.spread == normal.dot(spans[0]) { return slab }

    // As `crossing` sees it, the origin is never on a side, so a tie can't stall this.
    at = [0, 1, 2].first_where(i => surround_origin(spans[i], spans[(i + 1) % 3], slab.span))
      else panic("the origin is between the new tip and one of the sides")
    spans[(at + 2) % 3] = slab.span
  }
}

// They run counterclockwise, and so do their tips when they start from the origin.
fn sides_of_any_triangle(corners: [Vector]) -> [Vector; 3] {
  a = corners[0]
  b = corners.first_where(corner => corner.x != a.x or corner.y != a.y)
    else panic("the corners aren't in line")
  c = corners.first_where(corner => turn(a, b, corner) != 0)
    else panic("the corners aren't in line")
  if turn(a, b, c) > 0 {
    [b.minus(a), c.minus(b), a.minus(c)]
  } else {
    [c.minus(a), b.minus(c), a.minus(b)]
  }
}

fn surround_origin(a: Vector, b: Vector, c: Vector) -> Bool {
  origin = vector(0, 0, 0)
  crossing(a, b, origin) + crossing(b, c, origin) + crossing(c, a, origin) != 0
}
