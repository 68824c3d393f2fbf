// What happens to an outline when one of its corners is taken out.
part of region

// The triangle between a corner and its neighbors.
pub spec fn ear_at(corners: [Vector], i: Int) -> Triangle {
  require 0 <= i < corners.size

  Triangle {
    a: corners[before(i, corners.size)],
    b: corners[i],
    c: corners[after(i, corners.size)],
  }
}

proof fn Sight.crossing_reverses(self, from: Vector, to: Vector) {
  claim @crossing(from, to) == -@crossing(to, from)
}

proof fn Sight.crossings_without(self, path: [Vector], i: Int) {
  require 0 <= i < path.size

  spec into = if i > 0 { @crossing(path[i - 1], path[i]) } else { 0 }
  spec out_of = if i + 1 < path.size { @crossing(path[i], path[i + 1]) } else { 0 }
  spec past = if 0 < i < path.size - 1 { @crossing(path[i - 1], path[i + 1]) } else { 0 }
  claim @crossings(path.without(i)) == @crossings(path) - into - out_of + past

  last = path.size - 1
  if i < last { @crossings_without(path[..last], i) }
}

proof fn Sight.winding_without(self, corners: [Vector], i: Int) {
  require 0 <= i < corners.size, corners.size >= 2

  claim @winding(corners) == @winding(corners.without(i)) + @around(ear_at(corners, i))

  @crossings_without(corners, i)
  @crossing_reverses(ear_at(corners, i).a, ear_at(corners, i).c)
}

proof fn outline_without(corners: [Vector], i: Int, place: Place) {
  require 0 <= i < corners.size, corners.size >= 2

  spec ear = ear_at(corners, i)
  spec left = corners.without(i)
  claim if is_on_outline(corners, place) {
    is_on_outline(left, place) or is_on_side(ear.a, ear.b, place) or is_on_side(ear.b, ear.c, place)
  }

  claim if is_on_side(ear.a, ear.c, place) { is_on_outline(left, place) }
}

proof fn sides_are_on_triangle(triangle: Triangle, place: Place) {
  claim if is_on_side(triangle.a, triangle.b, place) { has_place([triangle], place) }
  claim if is_on_side(triangle.b, triangle.c, place) { has_place([triangle], place) }
  claim if is_on_side(triangle.c, triangle.a, place) { has_place([triangle], place) }

  Triangle { a, b, c } = triangle
  prove every w: Triple {
    if w.are_weights() and Triangle { a, b, c: b }.place(w).is_at(place) {
      has_place([triangle], place)
    }
  } by {
    weights_give_place(
      triangle,
      Triple { x: w.x, y: w.y + w.z, z: 0 },
      Triangle { a, b, c: b }.place(w),
      place,
    )
  }

  prove every w: Triple {
    if w.are_weights() and Triangle { a: b, b: c, c }.place(w).is_at(place) {
      has_place([triangle], place)
    }
  } by {
    weights_give_place(
      triangle,
      Triple { x: 0, y: w.x, z: w.y + w.z },
      Triangle { a: b, b: c, c }.place(w),
      place,
    )
  }

  prove every w: Triple {
    if w.are_weights() and Triangle { a: c, b: a, c: a }.place(w).is_at(place) {
      has_place([triangle], place)
    }
  } by {
    weights_give_place(
      triangle,
      Triple { x: w.y + w.z, y: 0, z: w.x },
      Triangle { a: c, b: a, c: a }.place(w),
      place,
    )
  }
}

proof fn weights_give_place(triangle: Triangle, weights: Triple, found: Place, place: Place) {
  require weights.are_weights(), triangle.place(weights) == found, found.is_at(place)

  claim has_place([triangle], place)
}

proof fn corner_is_on_side(from: Vector, to: Vector, place: Place) {
  claim if is_on_side(to, to, place) { is_on_side(from, to, place) }

  point = Triangle { a: to, b: to, c: to }
  side = Triangle { a: from, b: to, c: to }
  prove every w: Triple {
    if w.are_weights() and point.place(w).is_at(place) { has_place([side], place) }
  } by {
    weights_give_place(side, Triple { x: 0, y: w.sum(), z: 0 }, point.place(w), place)
  }
}

pub proof fn start_cutting(corners: [Vector]) { claim is_partly_cut(corners, [], corners) }

pub proof fn cut_ear(corners: [Vector], triangles: [Triangle], left: [Vector], i: Int) {
  require is_partly_cut(corners, triangles, left), 0 <= i < left.size, left.size >= 2

  spec ear = ear_at(left, i)
  claim is_partly_cut(corners, triangles + [ear], left.without(i))

  prove every place: Place {
    if is_on_outline(corners, place) {
      has_place(triangles + [ear], place) or is_on_outline(left.without(i), place)
    }
  } by {
    outline_without(left, i, place)
    sides_are_on_triangle(ear, place)
  }

  prove every sight: Sight {
    sight.winding(corners) == sight.around_all(triangles + [ear]) + sight.winding(left.without(i))
  } by {
    sight.winding_without(left, i)
  }
}

pub proof fn cut_last(corners: [Vector], triangles: [Triangle], left: [Vector]) {
  require is_partly_cut(corners, triangles, left), left.size == 3

  spec ear = Triangle { a: left[0], b: left[1], c: left[2] }
  claim is_cut_into(corners, triangles + [ear])

  prove has_corners(corners, triangles, left)
    and has_sides(corners, triangles, left)
    and has_windings(corners, triangles, left)
  prove every place: Place {
    if is_on_outline(corners, place) { has_place(triangles + [ear], place) }
  } by {
    sides_are_on_triangle(ear, place)
  }

  prove every sight: Sight {
    sight.winding(corners) == sight.around_all(triangles + [ear]) + sight.winding([])
  } by {
    prove sight.crossings(left) == sight.crossing(ear.a, ear.b) + sight.crossing(ear.b, ear.c) by {
      unfold sight.crossings(left) 3
    }
  }
}

pub proof fn drop_repeat(corners: [Vector], left: [Vector], i: Int) {
  require is_partly_cut(corners, [], left), 0 <= i < left.size, left.size >= 2
  require left[i] == left[after(i, left.size)]

  claim is_partly_cut(corners, [], left.without(i))

  ear = ear_at(left, i)
  prove every place: Place {
    if is_on_outline(corners, place) { is_on_outline(left.without(i), place) }
  } by {
    outline_without(left, i, place)
    corner_is_on_side(ear.a, ear.c, place)
  }

  prove every sight: Sight { sight.winding(corners) == sight.winding(left.without(i)) } by {
    sight.winding_without(left, i)
  }
}

pub proof fn cut_what_is_left(corners: [Vector], left: [Vector], triangles: [Triangle]) {
  require is_partly_cut(corners, [], left), is_cut_into(left, triangles)

  claim is_cut_into(corners, triangles)
}

pub spec fn is_fan(corners: [Vector], triangles: [Triangle]) -> Bool {
  triangles.size == corners.size - 2 and every i, triangle in triangles {
    triangle == Triangle { a: corners[0], b: corners[i + 1], c: corners[i + 2] }
  }
}

pub proof fn fan_is_cut(corners: [Vector], triangles: [Triangle]) {
  require corners.size >= 3, is_fan(corners, triangles)

  claim is_cut_into(corners, triangles)

  last = triangles.size - 1
  fan_is_partly_cut(corners, triangles, last)
  cut_last(corners, triangles[..last], [corners[0]] + corners[last + 1..])
}

proof fn fan_is_partly_cut(corners: [Vector], triangles: [Triangle], count: Int) {
  require is_fan(corners, triangles), 0 <= count < triangles.size

  spec left = [corners[0]] + corners[count + 1..]
  claim is_partly_cut(corners, triangles[..count], left)

  if count > 0 {
    wider = [corners[0]] + corners[count..]
    fan_is_partly_cut(corners, triangles, count - 1)
    cut_ear(corners, triangles[..count - 1], wider, 1)
  }
}
