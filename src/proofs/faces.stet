// Why a face is clear if its edges are, and the points above the line's ends. From a point that
// pokes through, we slide across the face in a direction that takes us no less far through, until
// we reach one of those.
part of breach

spec fn Frame.has_clear_edges(self) -> Bool {
  a = Triple { x: 1, y: 0, z: 0 }
  b = Triple { x: 0, y: 1, z: 0 }
  c = Triple { x: 0, y: 0, z: 1 }
  @is_clear_between(a, b) and @is_clear_between(b, c) and @is_clear_between(c, a)
}

spec fn Frame.is_clear_over(self, from_end: Vector) -> Bool {
  weights = from_end.value().cross(@across.value())
  not @is_breach(weights) and not @is_breach(weights.times(-1))
}

spec fn has_negative(weights: Triple) -> Bool { weights.x < 0 or weights.y < 0 or weights.z < 0 }
spec fn is_zero(weights: Triple) -> Bool { weights.x == 0 and weights.y == 0 and weights.z == 0 }

spec fn is_on_edge(point: Triple) -> Bool {
  not has_negative(point) and (point.x == 0 or point.y == 0 or point.z == 0)
}

proof fn Frame.edge_is_clear(self, point: Triple) {
  require @has_clear_edges(), is_on_edge(point)

  claim not @pokes_at(point)

  a = Triple { x: 1, y: 0, z: 0 }
  b = Triple { x: 0, y: 1, z: 0 }
  c = Triple { x: 0, y: 0, z: 1 }
  if point.z == 0 {
    prove not @pokes_between(a, b, Shares { of_p: point.x, of_q: point.y })
  } else if point.x == 0 {
    prove point == mix(point.y, b, point.z, c)
    prove not @pokes_between(b, c, Shares { of_p: point.y, of_q: point.z })
  } else {
    prove point == mix(point.z, c, point.x, a)
    prove not @pokes_between(c, a, Shares { of_p: point.z, of_q: point.x })
  }
}

// A direction that changes neither measure. If the two are parallel there are many, and this is
// one whose weights add up to zero.
spec fn direction_keeping(f: Triple, g: Triple) -> Triple {
  opaque

  claim f.dot(result) == 0 and g.dot(result) == 0 and not is_zero(result)
  claim result == f.cross(g) or result.sum() == 0

  ones = Triple { x: 1, y: 1, z: 1 }
  prove g.dot(f.cross(ones)) == -f.cross(g).sum() and f.dot(g.cross(ones)) == f.cross(g).sum()
  if not is_zero(f.cross(g)) { return f.cross(g) }
  if not is_zero(f.cross(ones)) { return f.cross(ones) }
  if not is_zero(g.cross(ones)) { return g.cross(ones) }
  Triple { x: 1, y: -1, z: 0 }
}

// How much a step in this direction adds to a point's height, if `beyond` stays the same.
spec fn Frame.gain(self, direction: Triple) -> Int {
  opaque
  measure(@height, direction) - @climb.value() * @along_at(direction)
}

spec fn Frame.is_way_out(self, from_end: Vector, direction: Triple) -> Bool {
  measure(from_end, direction) == 0
    and @across_at(direction) == 0
    and @gain(direction) >= 0
    and has_negative(direction)
}

spec fn Frame.way_out(self, from_end: Vector) -> Triple {
  direction = direction_keeping(from_end.value(), @across.value())
  if @is_way_out(from_end, direction) { direction } else { direction.times(-1) }
}

spec fn Frame.is_end(self, from_end: Vector) -> Bool {
  from_end.value() == @along.value() or from_end.value() == @past_end.value()
}

// If sliding uphill never left the triangle, the point above the line's end would poke through.
proof fn Frame.has_way_out(self, from_end: Vector) {
  require @is_end(from_end), @is_clear_over(from_end)

  claim @is_way_out(from_end, @way_out(from_end))

  direction = direction_keeping(from_end.value(), @across.value())
  back = direction.times(-1)
  prove measure(from_end, back) == 0 and @across_at(back) == 0
  prove measure(@height, back) == -measure(@height, direction)
    and @along_at(back) == -@along_at(direction)
  if direction.are_weights() and @gain(direction) > 0 { @pokes_over_end(from_end, direction) }
  if back.are_weights() and @gain(back) > 0 { @pokes_over_end(from_end, back) }
}

proof fn Frame.pokes_over_end(self, from_end: Vector, point: Triple) {
  require @is_end(from_end), point.are_weights()
  require measure(from_end, point) == 0, @across_at(point) == 0, @gain(point) > 0

  claim @is_breach(point)

  @along_is_ahead(point)
}

// The shares of a point and of a direction that lead to the edge of the triangle.
spec fn exit(point: Triple, direction: Triple) -> Shares {
  by_x = Shares { of_p: -direction.x, of_q: point.x }
  by_y = Shares { of_p: -direction.y, of_q: point.y }
  by_z = Shares { of_p: -direction.z, of_q: point.z }
  if is_sooner(by_x, by_y) and is_sooner(by_x, by_z) {
    by_x
  } else if is_sooner(by_y, by_z) {
    by_y
  } else {
    by_z
  }
}

spec fn is_sooner(first: Shares, second: Shares) -> Bool {
  first.of_p > 0 and first.of_p * second.of_q >= first.of_q * second.of_p
}

proof fn exit_is_on_edge(point: Triple, direction: Triple) {
  require point.x > 0, point.y > 0, point.z > 0, has_negative(direction)

  spec shares = exit(point, direction)
  claim shares.of_p > 0 and shares.of_q > 0
  claim is_on_edge(mix(shares.of_p, point, shares.of_q, direction))
}

// A slide that keeps a point's distance from the line, and doesn't lower it, leaves it poking
// through.
proof fn Frame.slide_still_pokes(self, a: Int, point: Triple, b: Int, direction: Triple) {
  require a > 0, b >= 0, @pokes_at(point), @across_at(direction) == 0, @gain(direction) >= 0
  require @beyond_at(mix(a, point, b, direction)) == a * @beyond_at(point)

  claim @pokes_at(mix(a, point, b, direction))

  moved = mix(a, point, b, direction)
  measure_is_linear(@along, a, point, b, direction)
  prove @height_at(moved) == a * @height_at(point) + b * @gain(direction)
  @higher_is_in_cone(a, @view(point), @view(moved))
}

proof fn Frame.higher_is_in_cone(self, factor: Int, view: Triple, higher: Triple) {
  require factor > 0, @is_in_cone(view)
  require higher.x == factor * view.x, higher.y == factor * view.y, higher.z >= factor * view.z

  claim @is_in_cone(higher)

  scaled = view.times(factor)
  prove scaled.z > 0
  prove @form(scaled, scaled) == factor * factor * @form(view, view)
  prove @form(scaled, scaled) > 0
}

proof fn Frame.along_is_ahead_within(self, point: Triple) {
  require not has_negative(point)

  claim @along_at(point) >= @past_end_at(point)
}

// Beyond either end of the line, a slide keeps its place relative to that end.
proof fn Frame.cone_is_clear(self, from_end: Vector, point: Triple) {
  require @has_clear_edges(), @is_clear_over(from_end), not has_negative(point)
  require (from_end.value() == @along.value() and @along_at(point) <= 0)
    or (from_end.value() == @past_end.value() and @past_end_at(point) >= 0)

  claim not @pokes_at(point)

  // Only a point that's strictly inside needs to slide.
  if is_on_edge(point) { @edge_is_clear(point) }
  if not @pokes_at(point) { return }

  direction = @way_out(from_end)
  @has_way_out(from_end)
  shares = exit(point, direction)
  exit_is_on_edge(point, direction)  // The slide ends where a weight first reaches zero.
  moved = mix(shares.of_p, point, shares.of_q, direction)
  @cone_keeps_beyond(from_end, shares.of_p, point, shares.of_q, direction)
  @slide_still_pokes(shares.of_p, point, shares.of_q, direction)
  @edge_is_clear(moved)
}

proof fn Frame.cone_keeps_beyond(
  self,
  from_end: Vector,
  a: Int,
  point: Triple,
  b: Int,
  direction: Triple,
) {
  require a > 0,
    measure(from_end, direction) == 0,
    not has_negative(point),
    not has_negative(mix(a, point, b, direction))
  require (from_end.value() == @along.value() and @along_at(point) <= 0)
    or (from_end.value() == @past_end.value() and @past_end_at(point) >= 0)

  claim @beyond_at(mix(a, point, b, direction)) == a * @beyond_at(point)

  measure_is_linear(from_end, a, point, b, direction)
  @along_is_ahead_within(point)
}

// Beside the line, a slide reaches an edge, or else the cone around the line's far end.
proof fn Frame.ramp_is_clear(self, point: Triple) {
  require @has_clear_edges(), @is_clear_over(@along), @is_clear_over(@past_end)
  require not has_negative(point), @along_at(point) > 0, @past_end_at(point) < 0

  claim not @pokes_at(point)

  // Only a point that's strictly inside needs to slide.
  if is_on_edge(point) { @edge_is_clear(point) }
  if not @pokes_at(point) { return }

  direction = @way_out(@along)
  @has_way_out(@along)
  shares = exit(point, direction)
  exit_is_on_edge(point, direction)  // The slide ends where a weight first reaches zero.
  moved = mix(shares.of_p, point, shares.of_q, direction)
  if @past_end_at(moved) <= 0 {
    @ramp_slide_still_pokes(shares.of_p, point, shares.of_q, direction)
    @edge_is_clear(moved)
  } else {
    stop = Shares { of_p: @past_end_at(direction), of_q: -@past_end_at(point) }
    @stops_within(shares.of_p, point, shares.of_q, direction)
    @ramp_slide_still_pokes(stop.of_p, point, stop.of_q, direction)
    @cone_is_clear(@past_end, mix(stop.of_p, point, stop.of_q, direction))
  }
}

proof fn Frame.ramp_slide_still_pokes(self, a: Int, point: Triple, b: Int, direction: Triple) {
  require a > 0, b >= 0, @pokes_at(point), @along_at(point) > 0, @past_end_at(point) < 0
  require @is_way_out(@along, direction), @past_end_at(mix(a, point, b, direction)) <= 0

  claim @pokes_at(mix(a, point, b, direction))

  measure_is_linear(@along, a, point, b, direction)
  @slide_still_pokes(a, point, b, direction)
}

// A slide that would pass the line's end can stop level with it, still in the triangle.
proof fn Frame.stops_within(self, a: Int, point: Triple, b: Int, direction: Triple) {
  require a > 0, b > 0, not has_negative(point), not has_negative(mix(a, point, b, direction))
  require @past_end_at(point) < 0, @past_end_at(mix(a, point, b, direction)) > 0

  spec stop = mix(@past_end_at(direction), point, -@past_end_at(point), direction)
  claim @past_end_at(direction) > 0 and @past_end_at(stop) == 0 and not has_negative(stop)

  rate = @past_end_at(direction)
  short = -@past_end_at(point)
  stays_positive(a, point.x, b, direction.x, rate, short)
  stays_positive(a, point.y, b, direction.y, rate, short)
  stays_positive(a, point.z, b, direction.z, rate, short)
}

proof fn stays_positive(a: Int, weight: Int, b: Int, change: Int, rate: Int, short: Int) {
  require b > 0, short > 0, weight >= 0, a * weight + b * change >= 0, b * rate > a * short

  claim rate * weight + short * change >= 0
}

proof fn Frame.edges_and_ends_are_enough(self) {
  claim if @has_clear_edges() and @is_clear_over(@along) and @is_clear_over(@past_end) {
    every point: Triple { not @is_breach(point) }
  }

  if not (@has_clear_edges() and @is_clear_over(@along) and @is_clear_over(@past_end)) { return }
  prove every point: Triple {
    if point.are_weights() { not @pokes_at(point) }
  } by {
    if @along_at(point) <= 0 {
      @cone_is_clear(@along, point)
    } else if @past_end_at(point) >= 0 {
      @cone_is_clear(@past_end, point)
    } else {
      @ramp_is_clear(point)
    }
  }
}
