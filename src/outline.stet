// Closed outlines, seen from above, so z is ignored. The last corner joins the first.
import big { Integer }
import ./exact { Axis }
import ./geometry { Triangle, Vector }
import ./region { is_cut_into, is_partly_cut, turn_alike }

// A triangle between three of an outline's corners, given by their indexes.
pub type Ear = [Size; 3]

pub spec fn are_within(ears: [Ear], size: Int) -> Bool {
  every ear in ears { ear[0] < size and ear[1] < size and ear[2] < size }
}

pub spec fn triangles_of(corners: [Vector], ears: [Ear]) -> [Triangle] {
  require are_within(ears, corners.size)

  ears.map(ear => Triangle { a: corners[ear[0]], b: corners[ear[1]], c: corners[ear[2]] })
}

// Returns 1 if c is to the left of the line from a to b, -1 if it's to the right, and 0 if it's on.
pub fn turn(a: Vector, b: Vector, c: Vector) -> Int {
  claim result == region.plan_area(a.value(), b.value(), c.value()).sign()

  b.minus(a).plan_cross(c.minus(a)).sign()
}

fn is_on_side(from: Vector, to: Vector, point: Vector) -> Bool {
  turn(from, to, point) == 0 and from.minus(point).plan_dot(to.minus(point)).sign() <= 0
}

// Side i runs from corner i to the next. Returns two sides that cross or touch anywhere but at a
// corner that joins them. An outline with none encloses one area.
pub fn clashing_sides(corners: [Vector]) -> (Size, Size)? {
  require corners.size >= 3

  for second in 1..corners.size {
    for first in 0..second {
      if sides_clash(corners, first, second) { return (first, second) }
    }
  }

  none
}

fn sides_clash(corners: [Vector], first: Size, second: Size) -> Bool {
  a = corners[first]
  b = corners[first + 1]
  c = corners[second]
  d = corners[(second + 1) % corners.size]
  if second == first + 1 { return doubles_back(a, b, d) }
  if first == 0 and second == corners.size - 1 { return doubles_back(c, a, b) }

  if are_apart(a.x, b.x, c.x, d.x) or are_apart(a.y, b.y, c.y, d.y) { return false }
  sides_of_ab = turn(a, b, c) * turn(a, b, d)
  if sides_of_ab > 0 { return false }
  if sides_of_ab < 0 and turn(c, d, a) * turn(c, d, b) < 0 { return true }
  is_on_side(a, b, c) or is_on_side(a, b, d) or is_on_side(c, d, a) or is_on_side(c, d, b)
}

// The range between a and b has nothing in common with that between c and d. Unlike a turn, this
// takes no arithmetic.
fn are_apart(a: Integer, b: Integer, c: Integer, d: Integer) -> Bool {
  (a.compare(c) + a.compare(d) + b.compare(c) + b.compare(d)).abs() == 4
}

fn doubles_back(before: Vector, corner: Vector, after: Vector) -> Bool {
  is_on_side(before, corner, after) or is_on_side(corner, after, before)
}

// Returns true if the point is inside the outline or on it.
pub fn contains(corners: [Vector], point: Vector) -> Bool {
  var crossings = 0
  for i, from in corners {
    to = corners[(i + 1) % corners.size]
    if from.y.compare(point.y) * to.y.compare(point.y) > 0 { continue }
    if is_on_side(from, to, point) { return true }
    crossings += crossing(from, to, point)
  }

  crossings != 0
}

// Returns 1 if a side rises across a ray to the east of the point, -1 if it falls across it, and
// otherwise 0. For an outline that goes around the point, they don't add up to 0.
pub fn crossing(from: Vector, to: Vector, point: Vector) -> Int {
  is_rising = to.y.compare(point.y) > 0
  if (from.y.compare(point.y) > 0) == is_rising { return 0 }
  direction = if is_rising { 1 } else { -1 }
  if turn(from, to, point) == direction { direction } else { 0 }
}

// Cuts an outline into triangles. Seen along `axis`, it mustn't have clashing sides.
pub fn triangulate(corners: [Vector], axis: Axis = :z) -> List<Ear> {
  require corners.size >= 3
  claim result.size > 0 and are_within(result, corners.size)
  claim is_cut_into(corners, triangles_of(corners, result))
  claim turn_alike(triangles_of(corners, result), axis)

  facing = corners.map(corner => corner.seen_along(axis))
  winding = winding_of(facing)
  var left = List.filled_by(corners.size, index => Size(index)), triangles = List<Ear>()
  var at = 0, misses = 0

  // A corner that's no ear's tip stays so until one beside it is cut off. If any corner is in its
  // triangle, so is one that doesn't turn inward, and cutting off ears elsewhere won't change that.
  var is_ruled_out = List.filled(corners.size, false)
  spec var ring = corners
  proof region.start_cutting(corners)
  while left.size > 3 {
    invariant 0 <= at < left.size and ring.size == left.size >= 3
    invariant every i, index in left { index < corners.size and ring[i] == corners[index] }
    invariant are_within(triangles, corners.size)
    invariant is_partly_cut(corners, triangles_of(corners, triangles), ring)
    invariant every done in triangles_of(corners, triangles) {
      region.area(done, axis).sign() == winding
    }

    tip = (at + 1) % left.size
    ear = [left[at], left[tip], left[(tip + 1) % left.size]]
    if not is_ruled_out[ear[1]] and is_ear(facing, left, ear, winding) {
      prove region.before(tip, left.size) == at
        and region.after(tip, left.size) == (tip + 1) % left.size
      proof region.cut_ear(corners, triangles_of(corners, triangles), ring, tip)
      proof one_more_ear(corners, triangles, ear)
      spec ring = ring.without(tip)
      triangles.push(ear)
      _ = left.remove(tip)
      is_ruled_out[ear[0]] = false
      is_ruled_out[ear[2]] = false
      misses = 0
    } else {
      is_ruled_out[ear[1]] = true
      misses += 1
      if misses > left.size {
        panic("an outline that doesn't touch itself always has an ear")
      }
    }

    at = (at + 1) % left.size
  }

  last = [left[0], left[1], left[2]]
  if winding == 0 or turn(facing[last[0]], facing[last[1]], facing[last[2]]) != winding {
    panic("what's left after the ears turns the same way as they do")
  }

  proof region.cut_last(corners, triangles_of(corners, triangles), ring)
  proof one_more_ear(corners, triangles, last)
  spec final = Triangle { a: corners[last[0]], b: corners[last[1]], c: corners[last[2]] }
  prove region.area(final, axis)
    == region.plan_area(facing[last[0]].value(), facing[last[1]].value(), facing[last[2]].value())
  prove region.area(final, axis).sign() == winding
  prove every done in triangles_of(corners, triangles + [last]) {
    region.area(done, axis).sign() == winding
  }

  triangles + [last]
}

pub proof fn one_more_ear(corners: [Vector], ears: [Ear], ear: Ear) {
  require are_within(ears, corners.size), are_within([ear], corners.size)

  claim are_within(ears + [ear], corners.size)
  claim triangles_of(corners, ears + [ear])
    == triangles_of(corners, ears)
      + [Triangle { a: corners[ear[0]], b: corners[ear[1]], c: corners[ear[2]] }]
}

// Returns 1 if the corners run counterclockwise, and -1 if they run clockwise.
pub fn winding_of(corners: [Vector]) -> Int {
  var twice_area = corners[corners.size - 1].plan_cross(corners[0])
  for i in 1..corners.size {
    twice_area = twice_area.add(corners[i - 1].plan_cross(corners[i]))
  }

  twice_area.sign()
}

// An ear is three corners in a row that turn inward, with no other corner in or on their triangle.
fn is_ear(corners: [Vector], left: [Size], ear: Ear, winding: Int) -> Bool {
  claim if result {
    turn(corners[ear[0]], corners[ear[1]], corners[ear[2]]) == winding
  }

  a = corners[ear[0]]
  b = corners[ear[1]]
  c = corners[ear[2]]
  turn(a, b, c) == winding and left.all(index => {
    point = corners[index]
    ear.has(index)
      or is_beyond(point.x, a.x, b.x, c.x)
      or is_beyond(point.y, a.y, b.y, c.y)
      or turn(c, a, point) == -winding
      or turn(a, b, point) == -winding
      or turn(b, c, point) == -winding
  })
}

// The value is less than all of the others, or more than all of them.
fn is_beyond(value: Integer, a: Integer, b: Integer, c: Integer) -> Bool {
  (value.compare(a) + value.compare(b) + value.compare(c)).abs() == 3
}
