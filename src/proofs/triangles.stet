// Why a triangle has the places that it goes around.
part of region

spec fn Sight.first_around(self, triangles: [Triangle]) -> Int {
  claim if @around_all(triangles) != 0 {
    0 <= result < triangles.size and @around(triangles[result]) != 0
  }

  if triangles.size == 0 or @around(triangles[0]) != 0 {
    0
  } else {
    1 + @first_around(triangles[1..])
  }
}

// These weights of a, b and c give a point that's right above or below the origin.
spec fn balance(a: Triple, b: Triple, c: Triple) -> Triple {
  Triple { x: b.plan_cross(c), y: c.plan_cross(a), z: a.plan_cross(b) }
}

spec fn blend(weights: Triple, a: Triple, b: Triple, c: Triple) -> Triple {
  a.times(weights.x).plus(b.times(weights.y)).plus(c.times(weights.z))
}

proof fn balance_cancels(a: Triple, b: Triple, c: Triple) {
  claim blend(balance(a, b, c), a, b, c) == Triple { x: 0, y: 0, z: volume(a, b, c) }
}

proof fn winding_gives_weights(a: Triple, b: Triple, c: Triple) {
  spec winding = ray_crossing(a, b) + ray_crossing(b, c) + ray_crossing(c, a)
  claim if winding > 0 { balance(a, b, c).are_weights() }
  claim if winding < 0 { balance(a, b, c).times(-1).are_weights() }

  signs_give_weights(Triple { x: a.y, y: b.y, z: c.y }, balance(a, b, c))
}

spec fn signed_crossing(from_y: Int, to_y: Int, cross: Int) -> Int {
  if from_y <= 0 < to_y and cross > 0 {
    1
  } else if to_y <= 0 < from_y and cross < 0 {
    -1
  } else {
    0
  }
}

proof fn signs_give_weights(ys: Triple, weights: Triple) {
  require ys.dot(weights) == 0

  spec winding = signed_crossing(ys.x, ys.y, weights.z)
    + signed_crossing(ys.y, ys.z, weights.x)
    + signed_crossing(ys.z, ys.x, weights.y)
  claim if winding > 0 { weights.are_weights() }
  claim if winding < 0 { weights.times(-1).are_weights() }
}

proof fn turning_keeps_volume(a: Triple, b: Triple, c: Triple, axis: Axis) {
  claim volume(a.seen_along(axis), b.seen_along(axis), c.seen_along(axis)) == volume(a, b, c)
}

proof fn balanced_is_at(triangle: Triangle, place: Place, weights: Triple) {
  require blend(
    weights,
    offset(triangle.a, place),
    offset(triangle.b, place),
    offset(triangle.c, place),
  ) == Triple { x: 0, y: 0, z: 0 }

  claim triangle.place(weights).is_at(place)
}

proof fn Sight.inside_is_on(self, triangle: Triangle) {
  spec a = offset(triangle.a, @place)
  spec b = offset(triangle.b, @place)
  spec c = offset(triangle.c, @place)

  require @around(triangle) != 0, volume(a, b, c) == 0

  claim any weights: Triple {
    weights.are_weights() and triangle.place(weights).is_at(@place)
  }

  (p, q, r) = (@seen(triangle.a), @seen(triangle.b), @seen(triangle.c))
  winding_gives_weights(p, q, r)
  balance_cancels(p, q, r)
  turning_keeps_volume(a, b, c, @axis)
  found = if @around(triangle) > 0 { balance(p, q, r) } else { balance(p, q, r).times(-1) }
  prove blend(found, p, q, r) == Triple { x: 0, y: 0, z: 0 }
  balanced_is_at(triangle, @place, found)
}

proof fn Sight.sees_corner(self, corner: Vector) {
  claim @seen(corner)
    == corner.value().seen_along(@axis).times(@place.scale).minus(@place.scaled.seen_along(@axis))
}

proof fn balance_is_area(a: Triple, b: Triple, c: Triple, scale: Int, middle: Triple) {
  claim balance(
    a.times(scale).minus(middle),
    b.times(scale).minus(middle),
    c.times(scale).minus(middle),
  ).sum() == scale * scale * plan_area(a, b, c)
}

proof fn Sight.winds_as_it_turns(self, triangle: Triangle) {
  claim if area(triangle, @axis) >= 0 { @around(triangle) >= 0 }
  claim if area(triangle, @axis) <= 0 { @around(triangle) <= 0 }

  winding_gives_weights(@seen(triangle.a), @seen(triangle.b), @seen(triangle.c))
  Triangle { a, b, c } = triangle
  @sees_corner(a)
  @sees_corner(b)
  @sees_corner(c)
  balance_is_area(
    a.value().seen_along(@axis),
    b.value().seen_along(@axis),
    c.value().seen_along(@axis),
    @place.scale,
    @place.scaled.seen_along(@axis),
  )
  prove balance(@seen(a), @seen(b), @seen(c)).sum()
    == @place.scale * @place.scale * area(triangle, @axis)
}

// No triangle can cancel another.
proof fn Sight.windings_add_up(self, triangles: [Triangle], index: Size) {
  require turn_alike(triangles, @axis), index < triangles.size, @around(triangles[index]) != 0

  claim @around_all(triangles) != 0

  if area(triangles[index], @axis) > 0 {
    prove every triangle in triangles { @around(triangle) >= 0 } by { @winds_as_it_turns(triangle) }
  } else {
    prove every triangle in triangles { @around(triangle) <= 0 } by { @winds_as_it_turns(triangle) }
  }
}

proof fn goes_around_its_inside(triangle: Triangle, axis: Axis, weights: Triple) {
  require area(triangle, axis) != 0, weights.x > 0, weights.y > 0, weights.z > 0

  spec sight = Sight { axis, place: triangle.place(weights) }
  claim sight.around(triangle) != 0

  (a, b, c) = (sight.seen(triangle.a), sight.seen(triangle.b), sight.seen(triangle.c))
  balance_is_weights(triangle, axis, weights)
  one_sign_winds(a, b, c, weights, weights.sum() * area(triangle, axis))
}

proof fn balance_is_weights(triangle: Triangle, axis: Axis, weights: Triple) {
  spec sight = Sight { axis, place: triangle.place(weights) }
  claim balance(sight.seen(triangle.a), sight.seen(triangle.b), sight.seen(triangle.c))
    == weights.times(weights.sum() * area(triangle, axis))

  a = triangle.a.value().seen_along(axis)
  b = triangle.b.value().seen_along(axis)
  c = triangle.c.value().seen_along(axis)
  middle = blend(weights, a, b, c)
  prove sight.seen(triangle.a) == a.times(weights.sum()).minus(middle)
  prove sight.seen(triangle.b) == b.times(weights.sum()).minus(middle)
  prove sight.seen(triangle.c) == c.times(weights.sum()).minus(middle)
  balance_from_inside(a, b, c, weights)
}

proof fn balance_from_inside(a: Triple, b: Triple, c: Triple, weights: Triple) {
  spec middle = blend(weights, a, b, c)
  spec scale = weights.sum()
  claim balance(
    a.times(scale).minus(middle),
    b.times(scale).minus(middle),
    c.times(scale).minus(middle),
  ) == weights.times(scale * plan_area(a, b, c))
}

proof fn one_sign_winds(a: Triple, b: Triple, c: Triple, weights: Triple, factor: Int) {
  require weights.x > 0, weights.y > 0, weights.z > 0, factor != 0
  require balance(a, b, c) == weights.times(factor)

  claim ray_crossing(a, b) + ray_crossing(b, c) + ray_crossing(c, a) != 0

  signs_wind(Triple { x: a.y, y: b.y, z: c.y }, balance(a, b, c))
}

proof fn signs_wind(ys: Triple, weights: Triple) {
  require ys.dot(weights) == 0, ys.x != 0 or ys.y != 0
  require (weights.x > 0 and weights.y > 0 and weights.z > 0)
    or (weights.x < 0 and weights.y < 0 and weights.z < 0)

  claim signed_crossing(ys.x, ys.y, weights.z)
      + signed_crossing(ys.y, ys.z, weights.x)
      + signed_crossing(ys.z, ys.x, weights.y)
    != 0
}
