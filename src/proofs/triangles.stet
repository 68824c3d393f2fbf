// Why a triangle has the places that it goes around.
part of region

spec fn Sight.first_around(self, triangles: [Triangle]) -> Int {
  claim if @around_all(triangles) != 0 {
    0 <= result < triangles.size and @around(triangles[result]) != 0
  }

  if triangles.size == 0 or @around(triangles[0]) != 0 {
    0
  } else {
    1 + @first_around(triangles[1..])
  }
}

// These weights of a, b and c give a point that's right above or below the origin.
spec fn balance(a: Triple, b: Triple, c: Triple) -> Triple {
  Triple { x: b.plan_cross(c), y: c.plan_cross(a), z: a.plan_cross(b) }
}

spec fn blend(weights: Triple, a: Triple, b: Triple, c: Triple) -> Triple {
  a.times(weights.x).plus(b.times(weights.y)).plus(c.times(weights.z))
}

proof fn balance_cancels(a: Triple, b: Triple, c: Triple) {
  claim blend(balance(a, b, c), a, b, c) == Triple { x: 0, y: 0, z: volume(a, b, c) }
}

proof fn winding_gives_weights(a: Triple, b: Triple, c: Triple) {
  spec winding = ray_crossing(a, b) + ray_crossing(b, c) + ray_crossing(c, a)
  claim if winding > 0 { balance(a, b, c).are_weights() }
  claim if winding < 0 { balance(a, b, c).times(-1).are_weights() }

  balance_cancels(a, b, c)
  signs_give_weights(Triple { x: a.y, y: b.y, z: c.y }, balance(a, b, c))
}

spec fn signed_crossing(from_y: Int, to_y: Int, cross: Int) -> Int {
  if from_y <= 0 < to_y and cross > 0 {
    1
  } else if to_y <= 0 < from_y and cross < 0 {
    -1
  } else {
    0
  }
}

proof fn signs_give_weights(ys: Triple, weights: Triple) {
  require ys.dot(weights) == 0

  spec winding = signed_crossing(ys.x, ys.y, weights.z)
    + signed_crossing(ys.y, ys.z, weights.x)
    + signed_crossing(ys.z, ys.x, weights.y)
  claim if winding > 0 { weights.are_weights() }
  claim if winding < 0 { weights.times(-1).are_weights() }
}

proof fn turning_keeps_volume(a: Triple, b: Triple, c: Triple, axis: Axis) {
  claim volume(a.seen_along(axis), b.seen_along(axis), c.seen_along(axis)) == volume(a, b, c)
}

proof fn balanced_is_at(triangle: Triangle, place: Place, weights: Triple) {
  require blend(
    weights,
    offset(triangle.a, place),
    offset(triangle.b, place),
    offset(triangle.c, place),
  ) == Triple { x: 0, y: 0, z: 0 }

  claim triangle.place(weights).is_at(place)
}

proof fn Sight.inside_is_on(self, triangle: Triangle) {
  spec a = offset(triangle.a, @place)
  spec b = offset(triangle.b, @place)
  spec c = offset(triangle.c, @place)

  require @around(triangle) != 0, volume(a, b, c) == 0

  claim any weights: Triple {
    weights.are_weights() and triangle.place(weights).is_at(@place)
  }

  (p, q, r) = (@seen(triangle.a), @seen(triangle.b), @seen(triangle.c))
  winding_gives_weights(p, q, r)
  balance_cancels(p, q, r)
  turning_keeps_volume(a, b, c, @axis)
  found = if @around(triangle) > 0 { balance(p, q, r) } else { balance(p, q, r).times(-1) }
  prove blend(found, p, q, r) == Triple { x: 0, y: 0, z: 0 }
  balanced_is_at(triangle, @place, found)
  prove found.are_weights() and triangle.place(found).is_at(@place)
}
