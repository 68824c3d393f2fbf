// Which points a face has, as claims speak of them, and what it means to cut one into triangles.
// A face is given by its corners in order, and the last joins the first.
part proofs/windings, proofs/triangles

import ./exact { Axis, Place, Triple }
import ./geometry { Triangle, Vector, has_place }

// A place is on a face if it's on a side, or else in the face's plane and inside its outline.
pub spec fn is_on_face(corners: [Vector], place: Place) -> Bool {
  place.scale > 0
    and (is_on_outline(corners, place)
      or (is_in_plane(corners, place)
        and any axis: Axis { Sight { axis, place }.winding(corners) != 0 }))
}

pub spec fn is_on_outline(corners: [Vector], place: Place) -> Bool {
  opaque
  any i in 0..corners.size {
    is_on_side(corners[i], corners[after(i, corners.size)], place)
  }
}

pub spec fn after(i: Int, size: Int) -> Int {
  if i + 1 == size { 0 } else { i + 1 }
}

pub spec fn before(i: Int, size: Int) -> Int {
  if i == 0 { size - 1 } else { i - 1 }
}

pub spec fn is_on_side(from: Vector, to: Vector, place: Place) -> Bool {
  opaque
  has_place([Triangle { a: from, b: to, c: to }], place)
}

// No three corners enclose any volume with the place.
pub spec fn is_in_plane(corners: [Vector], place: Place) -> Bool {
  every a in corners {
    every b in corners {
      every c in corners {
        volume(offset(a, place), offset(b, place), offset(c, place)) == 0
      }
    }
  }
}

pub spec fn volume(a: Triple, b: Triple, c: Triple) -> Int {
  opaque
  a.dot(b.cross(c))
}

// The way from a place to a corner, multiplied by the place's scale.
pub spec fn offset(corner: Vector, place: Place) -> Triple {
  opaque
  corner.value().times(place.scale).minus(place.scaled)
}

// A look at a place along one axis.
pub spec data Sight { axis: Axis, place: Place }

// How many times an outline goes counterclockwise around the place. It's 0 for one that's outside.
pub spec fn Sight.winding(self, corners: [Vector]) -> Int {
  opaque
  if corners.size == 0 { return 0 }
  @crossings(corners) + @crossing(corners[corners.size - 1], corners[0])
}

pub spec fn Sight.crossings(self, path: [Vector]) -> Int {
  last = path.size - 1
  if last < 1 {
    0
  } else {
    @crossings(path[..last]) + @crossing(path[last - 1], path[last])
  }
}

pub spec fn Sight.crossing(self, from: Vector, to: Vector) -> Int {
  opaque
  ray_crossing(@seen(from), @seen(to))
}

pub spec fn Sight.seen(self, corner: Vector) -> Triple { offset(corner, @place).seen_along(@axis) }

// This is 1 if the side rises across a ray from the origin along x, and -1 if it falls across it.
pub spec fn ray_crossing(from: Triple, to: Triple) -> Int {
  if from.y <= 0 < to.y and from.plan_cross(to) > 0 { return 1 }
  if to.y <= 0 < from.y and from.plan_cross(to) < 0 { -1 } else { 0 }
}

pub spec fn Sight.around(self, triangle: Triangle) -> Int {
  @crossing(triangle.a, triangle.b)
    + @crossing(triangle.b, triangle.c)
    + @crossing(triangle.c, triangle.a)
}

pub spec fn is_cut_into(corners: [Vector], triangles: [Triangle]) -> Bool {
  is_partly_cut(corners, triangles, [])
}

// The triangles and the outline that's `left` have only the face's corners. Between them, they have
// all its sides, and go around each place just as it does.
pub spec fn is_partly_cut(corners: [Vector], triangles: [Triangle], left: [Vector]) -> Bool {
  opaque
  has_corners(corners, triangles, left)
    and has_sides(corners, triangles, left)
    and has_windings(corners, triangles, left)
}

pub spec fn has_corners(corners: [Vector], triangles: [Triangle], left: [Vector]) -> Bool {
  (every corner in left { corners.has(corner) }) and every triangle in triangles {
    corners.has(triangle.a) and corners.has(triangle.b) and corners.has(triangle.c)
  }
}

pub spec fn has_sides(corners: [Vector], triangles: [Triangle], left: [Vector]) -> Bool {
  every place: Place {
    if is_on_outline(corners, place) { has_place(triangles, place) or is_on_outline(left, place) }
  }
}

pub spec fn has_windings(corners: [Vector], triangles: [Triangle], left: [Vector]) -> Bool {
  every sight: Sight {
    sight.winding(corners) == sight.around_all(triangles) + sight.winding(left)
  }
}

pub spec fn Sight.around_all(self, triangles: [Triangle]) -> Int {
  triangles.sum(triangle => @around(triangle))
}

// A cut leaves out no point of its face.
pub proof fn cut_covers_face(corners: [Vector], triangles: [Triangle], place: Place) {
  require is_cut_into(corners, triangles), is_on_face(corners, place)

  claim has_place(triangles, place)

  prove has_corners(corners, triangles, []) and has_windings(corners, triangles, [])

  if is_on_outline(corners, place) { return }
  prove every axis: Axis {
    if Sight { axis, place }.winding(corners) != 0 { has_place(triangles, place) }
  } by {
    sight = Sight { axis, place }
    at = sight.first_around(triangles)
    sight.inside_is_on(triangles[at])
  }
}

// Twice a triangle's area, seen along an axis. It's negative if the corners run clockwise.
pub spec fn area(triangle: Triangle, axis: Axis) -> Int {
  Triangle { a, b, c } = triangle
  plan_area(a.value().seen_along(axis), b.value().seen_along(axis), c.value().seen_along(axis))
}

pub spec fn plan_area(a: Triple, b: Triple, c: Triple) -> Int {
  opaque
  b.minus(a).plan_cross(c.minus(a))
}

pub spec fn turn_alike(triangles: [Triangle], axis: Axis) -> Bool {
  (every triangle in triangles { area(triangle, axis) > 0 })
    or every triangle in triangles { area(triangle, axis) < 0 }
}

// If a cut's triangles all turn the same way, the inside of each is inside the face's outline.
pub proof fn cut_stays_inside(
  corners: [Vector],
  triangles: [Triangle],
  axis: Axis,
  index: Size,
  weights: Triple,
) {
  require is_cut_into(corners, triangles), turn_alike(triangles, axis), index < triangles.size
  require weights.x > 0, weights.y > 0, weights.z > 0

  spec sight = Sight { axis, place: triangles[index].place(weights) }
  claim sight.winding(corners) != 0

  prove has_windings(corners, triangles, [])
  goes_around_its_inside(triangles[index], axis, weights)
  sight.windings_add_up(triangles, index)
}
