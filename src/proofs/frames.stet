// Why a Frame's test of a point is the spec's rule.
part of breach

spec fn all_minus(measures: Triple, amount: Int) -> Triple {
  Triple { x: measures.x - amount, y: measures.y - amount, z: measures.z - amount }
}

spec fn Frame.describes(self, limit: Limit, triangle: Triangle, margin: Int) -> Bool {
  from = limit.from.value()
  line = limit.to.value().minus(from)
  @has_line(limit.slope, line)
    and @has_corners(
      line,
      triangle.a.value().minus(from),
      triangle.b.value().minus(from),
      triangle.c.value().minus(from),
      margin,
    )
}

spec fn Frame.has_line(self, slope: Slope, line: Triple) -> Bool {
  @climb.value() == line.z
    and @height_factor.value() == slope.run.value() * slope.run.value()
    and @distance_factor.value() == slope.rise.value() * slope.rise.value() * line.plan_dot(line)
}

spec fn Frame.has_corners(
  self,
  line: Triple,
  a: Triple,
  b: Triple,
  c: Triple,
  margin: Int,
) -> Bool {
  @along.value() == Triple { x: line.plan_dot(a), y: line.plan_dot(b), z: line.plan_dot(c) }
    and @past_end.value() == all_minus(@along.value(), line.plan_dot(line))
    and @across.value()
      == Triple { x: line.plan_cross(a), y: line.plan_cross(b), z: line.plan_cross(c) }
    and @height.value()
      == all_minus(Triple { x: a.z, y: b.z, z: c.z }, margin).times(line.plan_dot(line))
}

// The point has the measures of `offset` / `point.sum()`, taken from the start of the line.
spec fn Frame.locates(self, point: Triple, line: Triple, offset: Triple, margin: Int) -> Bool {
  length_squared = line.plan_dot(line)
  @along_at(point) == line.plan_dot(offset)
    and @past_end_at(point) == line.plan_dot(offset) - length_squared * point.sum()
    and @across_at(point) == line.plan_cross(offset)
    and measure(@height, point)
      == offset.z * length_squared - margin * (length_squared * point.sum())
}

spec fn weighted(point: Triple, a: Triple, b: Triple, c: Triple) -> Triple {
  a.times(point.x).plus(b.times(point.y)).plus(c.times(point.z))
}

proof fn Frame.locates_every_point(
  self,
  point: Triple,
  line: Triple,
  a: Triple,
  b: Triple,
  c: Triple,
  margin: Int,
) {
  require @has_corners(line, a, b, c, margin)

  claim @locates(point, line, weighted(point, a, b, c), margin)

  offset = weighted(point, a, b, c)
  plan_measures_are_linear(point, line, a, b, c)
  shift_is_linear(@along.value(), line.plan_dot(line), point)
  height_is_linear(Triple { x: a.z, y: b.z, z: c.z }, margin, line.plan_dot(line), point)
}

proof fn plan_measures_are_linear(point: Triple, line: Triple, a: Triple, b: Triple, c: Triple) {
  claim Triple { x: line.plan_dot(a), y: line.plan_dot(b), z: line.plan_dot(c) }.dot(point)
    == line.plan_dot(weighted(point, a, b, c))
  claim Triple { x: line.plan_cross(a), y: line.plan_cross(b), z: line.plan_cross(c) }.dot(point)
    == line.plan_cross(weighted(point, a, b, c))
}

proof fn shift_is_linear(measures: Triple, amount: Int, point: Triple) {
  claim all_minus(measures, amount).dot(point) == measures.dot(point) - amount * point.sum()
}

proof fn height_is_linear(heights: Triple, margin: Int, factor: Int, point: Triple) {
  claim all_minus(heights, margin).times(factor).dot(point)
    == heights.dot(point) * factor - margin * (factor * point.sum())
}

// Pythagoras: a distance in plan has a part across the line, and a part along it.
proof fn gap_has_two_parts(line: Triple, offset: Triple, part: Int) {
  spec across = line.plan_cross(offset)
  spec beyond = line.plan_dot(offset) - part
  claim gap_squared(line, offset, line.plan_dot(line), part)
    == line.plan_dot(line) * (across * across + beyond * beyond)
}

proof fn Frame.cone_is_slope(self, slope: Slope, length_squared: Int, view: Triple) {
  require @height_factor.value() == slope.run.value() * slope.run.value()
  require @distance_factor.value() == slope.rise.value() * slope.rise.value() * length_squared

  claim @is_in_cone(view)
    == slope.is_exceeded_by(view.z, length_squared * (view.x * view.x + view.y * view.y))
}

proof fn Frame.pokes_where_exceeded(
  self,
  slope: Slope,
  point: Triple,
  line: Triple,
  offset: Triple,
  margin: Int,
) {
  require @has_line(slope, line), @locates(point, line, offset, margin), point.sum() > 0

  claim @pokes_at(point) == slope.is_exceeded_over(line, offset, point.sum(), margin)

  length_squared = line.plan_dot(line)
  whole = length_squared * point.sum()
  part = nearest_part(line.plan_dot(offset), whole)
  mul_nonnegative(length_squared, point.sum())
  prove @beyond_at(point) == line.plan_dot(offset) - part
  prove @height_at(point) == offset.z * length_squared - line.z * part - margin * whole
  gap_has_two_parts(line, offset, part)
  @cone_is_slope(slope, length_squared, @view(point))
  view = @view(point)
  gap = gap_squared(line, offset, length_squared, part)
  prove gap == length_squared * (view.x * view.x + view.y * view.y)
}

proof fn Frame.follows_the_rule(self, limit: Limit, triangle: Triangle, margin: Int) {
  require @describes(limit, triangle, margin)

  claim every point: Triple {
    @is_breach(point) == limit.is_poked_at(triangle, point, margin)
  }

  from = limit.from.value()
  line = limit.to.value().minus(from)
  a = triangle.a.value().minus(from)
  b = triangle.b.value().minus(from)
  c = triangle.c.value().minus(from)
  prove every point: Triple {
    if point.are_weights() {
      @pokes_at(point) == limit.is_exceeded_at(triangle.place(point), margin)
    }
  } by {
    prove triangle.place(point).scaled.minus(from.times(point.sum())) == weighted(point, a, b, c)
    @locates_every_point(point, line, a, b, c, margin)
    @pokes_where_exceeded(limit.slope, point, line, weighted(point, a, b, c), margin)
  }
}
