// Why a face's edges and ridges have every position at which it pokes through. From a point that
// does, we slide along its slice in the direction that raises its quadratic, until we reach one.
part of breach

spec fn Frame.is_all_held(self, n: Int, stretches: [Stretch]) -> Bool {
  every point: Triple {
    if @is_breach(point) { @is_held(point, n, stretches) }
  }
}

spec fn Frame.is_held_on_edges(self, n: Int, stretches: [Stretch]) -> Bool {
  every point: Triple {
    if is_on_edge(point) and @pokes_at(point) { @is_held(point, n, stretches) }
  }
}

spec fn is_inside(point: Triple) -> Bool { point.x > 0 and point.y > 0 and point.z > 0 }

spec fn Frame.is_held_at_zero(self, ridge: Vector, n: Int, stretches: [Stretch]) -> Bool {
  opaque
  is_zero(ridge.value()) or every point: Triple {
    if is_inside(point) and measure(ridge, point) == 0 and @pokes_at(point) {
      @is_held(point, n, stretches)
    }
  }
}

spec fn Frame.slide(self) -> Triple {
  opaque
  @along.value().cross(Triple { x: 1, y: 1, z: 1 })
}

// What a slide adds to a point's view.
spec fn Frame.drift(self, direction: Triple) -> Triple {
  Triple { x: @across_at(direction), y: 0, z: measure(@height, direction) }
}

// How fast a slide raises a point's quadratic.
spec fn Frame.rate(self, point: Triple, direction: Triple) -> Int {
  @form(@view(point), @drift(direction))
}

// This is negative if a slice's quadratic has a peak.
spec fn Frame.bend(self, direction: Triple) -> Int { @form(@drift(direction), @drift(direction)) }

// Each point at the peak of its slice is on one of these.
spec fn Frame.are_ridges(self, ridges: [Vector]) -> Bool {
  opaque
  @bend(@slide()) >= 0 or every point: Triple {
    if is_inside(point) and @rate(point, @slide()) == 0 {
      any ridge in ridges { measure(ridge, point) == 0 and not is_zero(ridge.value()) }
    }
  }
}

// How fast a slide raises the quadratic for each 1 of height, and lowers it for each 1 across.
spec fn Frame.height_rate(self) -> Int {
  opaque
  @height_factor.value() * measure(@height, @slide())
}

spec fn Frame.across_rate(self) -> Int {
  opaque
  @distance_factor.value() * @across_at(@slide())
}

proof fn Frame.rates_give_form(self, view: Triple) {
  claim @form(view, @drift(@slide())) == view.z * @height_rate() - view.x * @across_rate()
}

// `part` counts the ends of the line that have been passed.
spec fn Frame.ridge(self, part: Int) -> Triple { @ridge_by(@height_rate(), @across_rate(), part) }

spec fn Frame.ridge_by(self, height_rate: Int, across_rate: Int, part: Int) -> Triple {
  before = @height.value().times(height_rate).minus(@across.value().times(across_rate))
  beside = before.minus(@along.value().times(@climb.value() * height_rate))
  if part == 0 {
    before
  } else if part == 1 {
    beside
  } else {
    beside.plus(@past_end.value().times(@climb.value() * height_rate))
  }
}

spec fn Frame.part_of(self, point: Triple) -> Int {
  if @along_at(point) <= 0 { 0 } else if @past_end_at(point) <= 0 { 1 } else { 2 }
}

spec fn Frame.stays_in_slice(self, direction: Triple) -> Bool {
  @along_at(direction) == 0 and @past_end_at(direction) == 0 and direction.sum() == 0
}

proof fn Frame.slide_stays_in_slice(self) {
  claim @stays_in_slice(@slide()) and @stays_in_slice(@slide().times(-1))
}

proof fn Frame.ridge_is_rate(self, point: Triple) {
  require is_inside(point)

  spec ridge = @ridge(@part_of(point))
  claim ridge.dot(point) == @rate(point, @slide()) and ridge.dot(@slide()) == @bend(@slide())

  @along_is_ahead(point)
  @slide_stays_in_slice()
  @ridge_measures(@height_rate(), @across_rate(), @part_of(point), point)
  @ridge_measures(@height_rate(), @across_rate(), @part_of(point), @slide())
  prove @along_at(point) - @beyond_at(point) == @passed(@part_of(point), point)
  @rates_give_form(@view(point))
  @rates_give_form(@drift(@slide()))
}

// How far along the line a point's nearest point is, if it's in that part.
spec fn Frame.passed(self, part: Int, point: Triple) -> Int {
  if part == 0 {
    0
  } else if part == 1 {
    @along_at(point)
  } else {
    @along_at(point) - @past_end_at(point)
  }
}

proof fn Frame.ridge_measures(self, height_rate: Int, across_rate: Int, part: Int, point: Triple) {
  claim @ridge_by(height_rate, across_rate, part).dot(point)
    == (measure(@height, point) - @climb.value() * @passed(part, point)) * height_rate
      - @across_at(point) * across_rate

  prove measure(@height, point) == @height.value().dot(point)
    and @along_at(point) == @along.value().dot(point)
  prove @past_end_at(point) == @past_end.value().dot(point)
    and @across_at(point) == @across.value().dot(point)
}

proof fn Frame.ridges_are_enough(self, ridges: [Vector]) {
  require every part in 0..3 {
    any ridge in ridges { ridge.value() == @ridge(part) }
  }

  claim @are_ridges(ridges)

  if @bend(@slide()) >= 0 { return }
  prove every point: Triple {
    if is_inside(point) and @rate(point, @slide()) == 0 {
      any ridge in ridges { measure(ridge, point) == 0 and not is_zero(ridge.value()) }
    }
  } by {
    @ridge_is_rate(point)
    prove any ridge in ridges { ridge.value() == @ridge(@part_of(point)) }
  }
}

// Each point inside the triangle at which the measure is zero lies between `from` and `to`.
spec fn is_chord(measures: Triple, from: Triple, to: Triple) -> Bool {
  opaque
  every point: Triple {
    if is_inside(point) and measures.dot(point) == 0 { lies_between(point, from, to) }
  }
}

spec data Way { factor: Int, shares: Shares }

spec fn Way.leads_to(self, point: Triple, from: Triple, to: Triple) -> Bool {
  @factor > 0
    and @shares.of_p >= 0
    and @shares.of_q >= 0
    and point.times(@factor) == mix(@shares.of_p, from, @shares.of_q, to)
}

spec fn lies_between(point: Triple, from: Triple, to: Triple) -> Bool {
  opaque
  any way: Way { way.leads_to(point, from, to) }
}

proof fn Way.is_a_way(self, point: Triple, from: Triple, to: Triple) {
  require @leads_to(point, from, to)

  claim lies_between(point, from, to)
}

spec fn has_no_chord(measures: Triple) -> Bool {
  opaque
  is_zero(measures) or every point: Triple { not is_inside(point) or measures.dot(point) != 0 }
}

spec fn stands_alone(a: Int, b: Int, c: Int) -> Bool {
  a != 0 and b.sign() != a.sign() and c.sign() != a.sign()
}

proof fn chords_at_zero(measures: Triple) {
  spec (x, y, z) = (measures.x, measures.y, measures.z)
  spec on_ab = Triple { x: y.abs(), y: x.abs(), z: 0 }
  spec on_bc = Triple { x: 0, y: z.abs(), z: y.abs() }
  spec on_ca = Triple { x: z.abs(), y: 0, z: x.abs() }
  claim if stands_alone(x, y, z) { is_chord(measures, on_ab, on_ca) }
  claim if stands_alone(y, z, x) { is_chord(measures, on_ab, on_bc) }
  claim if stands_alone(z, x, y) { is_chord(measures, on_ca, on_bc) }
  claim stands_alone(x, y, z)
    or stands_alone(y, z, x)
    or stands_alone(z, x, y)
    or has_no_chord(measures)

  prove every point: Triple {
    if stands_alone(x, y, z) and is_inside(point) and measures.dot(point) == 0 {
      lies_between(point, on_ab, on_ca)
    }
  } by {
    Way { factor: x.abs(), shares: Shares { of_p: point.y, of_q: point.z } }.is_a_way(
      point, on_ab, on_ca,
    )
  }

  prove every point: Triple {
    if stands_alone(y, z, x) and is_inside(point) and measures.dot(point) == 0 {
      lies_between(point, on_ab, on_bc)
    }
  } by {
    Way { factor: y.abs(), shares: Shares { of_p: point.x, of_q: point.z } }.is_a_way(
      point, on_ab, on_bc,
    )
  }

  prove every point: Triple {
    if stands_alone(z, x, y) and is_inside(point) and measures.dot(point) == 0 {
      lies_between(point, on_ca, on_bc)
    }
  } by {
    Way { factor: z.abs(), shares: Shares { of_p: point.x, of_q: point.y } }.is_a_way(
      point, on_ca, on_bc,
    )
  }
}

proof fn Frame.chord_is_enough(
  self,
  ridge: Vector,
  from: Triple,
  to: Triple,
  n: Int,
  stretches: [Stretch],
) {
  require is_chord(ridge.value(), from, to), @is_held_between(from, to, n, stretches)

  claim @is_held_at_zero(ridge, n, stretches)

  prove every point: Triple {
    if is_inside(point) and measure(ridge, point) == 0 and @pokes_at(point) {
      @is_held(point, n, stretches)
    }
  } by {
    prove every way: Way {
      if way.leads_to(point, from, to) { @is_held(point, n, stretches) }
    } by {
      @held_on_path(point, way.factor, from, to, way.shares, n, stretches)
    }
  }
}

proof fn Frame.edges_are_held(self, n: Int, ab: [Stretch], bc: [Stretch], ca: [Stretch]) {
  spec (a, b, c) =
    (Triple { x: 1, y: 0, z: 0 }, Triple { x: 0, y: 1, z: 0 }, Triple { x: 0, y: 0, z: 1 })

  require @is_held_between(a, b, n, ab),
    @is_held_between(b, c, n, bc),
    @is_held_between(c, a, n, ca)

  claim @is_held_on_edges(n, ab + bc + ca)

  prove every point: Triple {
    if is_on_edge(point) and @pokes_at(point) { @is_held(point, n, ab + bc + ca) }
  } by {
    if point.z == 0 {
      @held_on_path(point, 1, a, b, Shares { of_p: point.x, of_q: point.y }, n, ab)
    } else if point.x == 0 {
      @held_on_path(point, 1, b, c, Shares { of_p: point.y, of_q: point.z }, n, bc)
    } else {
      @held_on_path(point, 1, c, a, Shares { of_p: point.z, of_q: point.x }, n, ca)
    }
  }
}

proof fn Frame.corners_are_enough(self, n: Int, one: Stretch) {
  require n > 0,
    one.spans(@along.x.value(), 1, n),
    one.spans(@along.y.value(), 1, n),
    one.spans(@along.z.value(), 1, n)

  claim @is_all_held(n, [one])

  (a, b, c) =
    (Triple { x: 1, y: 0, z: 0 }, Triple { x: 0, y: 1, z: 0 }, Triple { x: 0, y: 0, z: 1 })
  prove every point: Triple {
    if @is_breach(point) { @is_held(point, n, [one]) }
  } by {
    @spans_mix(point.x, a, point.y, b, n, one)
    @spans_mix(1, mix(point.x, a, point.y, b), point.z, c, n, one)
  }
}

// A slide keeps a point's position, and its view moves in a straight line.
proof fn Frame.slide_is_linear(self, a: Int, point: Triple, b: Int, direction: Triple) {
  require a > 0, @stays_in_slice(direction)

  spec moved = mix(a, point, b, direction)
  claim @along_at(moved) == @along_at(point) * a and moved.sum() == point.sum() * a
  claim @view(moved) == mix(a, @view(point), b, @drift(direction))
  claim @rate(moved, direction) == a * @rate(point, direction) + b * @bend(direction)

  measure_is_linear(@along, a, point, b, direction)
  measure_is_linear(@across, a, point, b, direction)
  measure_is_linear(@height, a, point, b, direction)
  prove @beyond_at(moved) == a * @beyond_at(point)
  @form_is_linear(a, @view(point), b, @drift(direction), @drift(direction))
}

proof fn Frame.form_is_linear(self, a: Int, p: Triple, b: Int, q: Triple, other: Triple) {
  claim @form(mix(a, p, b, q), other) == a * @form(p, other) + b * @form(q, other)
}

// Up to the peak, the quadratic stays positive, so the height can't pass through zero.
proof fn Frame.rising_stays_in_cone(self, a: Int, view: Triple, b: Int, drift: Triple) {
  require a > 0, b >= 0, @is_in_cone(view), @form(view, drift) >= 0
  require a * @form(view, drift) + b * @form(drift, drift) >= 0

  claim @is_in_cone(mix(a, view, b, drift))

  @rising_is_positive(a, view, b, drift)
  if a * view.z + b * drift.z > 0 { return }

  // Otherwise the slide passed a point with no height, whose quadratic can't be positive.
  level = mix(-drift.z, view, view.z, drift)
  prove drift.z < 0
  prove -drift.z * @form(view, drift) + view.z * @form(drift, drift) >= 0 by {
    stays_positive_sooner(a, @form(view, drift), b, @form(drift, drift), -drift.z, view.z)
  }

  @rising_is_positive(-drift.z, view, view.z, drift)
  prove level.z == 0
  prove @form(level, level) <= 0
}

proof fn stays_positive_sooner(a: Int, weight: Int, b: Int, change: Int, rate: Int, short: Int) {
  require b > 0, short >= 0, weight >= 0, a * weight + b * change >= 0, b * rate >= a * short

  claim rate * weight + short * change >= 0
}

proof fn Frame.rising_is_positive(self, a: Int, view: Triple, b: Int, drift: Triple) {
  require a > 0, b >= 0, @form(view, view) > 0, @form(view, drift) >= 0
  require a * @form(view, drift) + b * @form(drift, drift) >= 0

  spec moved = mix(a, view, b, drift)
  claim @form(moved, moved) > 0 and moved.z == a * view.z + b * drift.z

  @form_is_quadratic(a, view, b, drift)
  quadratic_rises(@form(view, view), @form(view, drift), @form(drift, drift), a, b)
}

proof fn quadratic_rises(pp: Int, pq: Int, qq: Int, a: Int, b: Int) {
  require a > 0, b >= 0, pp > 0, pq >= 0, a * pq + b * qq >= 0

  claim quadratic(pp, pq, qq, a, b) > 0
}

// The shares of a point and of a direction that lead to an edge or a peak, whichever comes first.
spec fn Frame.stop(self, point: Triple, direction: Triple) -> Shares {
  opaque
  shares = exit(point, direction)
  (rate, bend) = (@rate(point, direction), @bend(direction))
  if shares.of_p * rate + shares.of_q * bend >= 0 {
    shares
  } else {
    Shares { of_p: -bend, of_q: rate }
  }
}

proof fn Frame.stop_still_pokes(self, point: Triple, direction: Triple) {
  require is_inside(point), @pokes_at(point), @stays_in_slice(direction), has_negative(direction)
  require @rate(point, direction) >= 0

  spec stop = @stop(point, direction)
  spec moved = mix(stop.of_p, point, stop.of_q, direction)
  claim stop.of_p > 0 and @pokes_at(moved) and not has_negative(moved)
  claim is_on_edge(moved) or (@bend(direction) < 0 and @rate(moved, direction) == 0)

  shares = exit(point, direction)
  (rate, bend) = (@rate(point, direction), @bend(direction))
  if shares.of_p * rate + shares.of_q * bend < 0 { stops_sooner(shares, stop, point, direction) }

  @slide_is_linear(stop.of_p, point, stop.of_q, direction)
  @rising_stays_in_cone(stop.of_p, @view(point), stop.of_q, @drift(direction))
}

proof fn stops_sooner(far: Shares, near: Shares, point: Triple, direction: Triple) {
  require far.of_q > 0, near.of_q >= 0, far.of_q * near.of_p >= far.of_p * near.of_q
  require is_inside(point), not has_negative(mix(far.of_p, point, far.of_q, direction))

  claim not has_negative(mix(near.of_p, point, near.of_q, direction))

  stays_positive_sooner(far.of_p, point.x, far.of_q, direction.x, near.of_p, near.of_q)
  stays_positive_sooner(far.of_p, point.y, far.of_q, direction.y, near.of_p, near.of_q)
  stays_positive_sooner(far.of_p, point.z, far.of_q, direction.z, near.of_p, near.of_q)
}

proof fn Frame.reverse_slide(self, point: Triple) {
  claim @rate(point, @slide().times(-1)) == -@rate(point, @slide())
  claim @bend(@slide().times(-1)) == @bend(@slide())

  prove @drift(@slide().times(-1)) == @drift(@slide()).times(-1)
}

proof fn Frame.edges_and_ridges_are_enough(
  self,
  ridges: [Vector],
  n: Int,
  edges: [Stretch],
  found: [Stretch],
) {
  require not is_zero(@slide()), @are_ridges(ridges), @is_held_on_edges(n, edges)
  require every ridge in ridges { @is_held_at_zero(ridge, n, found) }

  claim @is_all_held(n, edges + found)

  @slide_stays_in_slice()
  prove every point: Triple {
    if @is_breach(point) { @is_held(point, n, edges + found) }
  } by {
    if not is_on_edge(point) {
      direction = if @rate(point, @slide()) >= 0 { @slide() } else { @slide().times(-1) }
      stop = @stop(point, direction)
      moved = mix(stop.of_p, point, stop.of_q, direction)
      @stop_still_pokes(point, direction)
      @reverse_slide(moved)
      if not is_on_edge(moved) { @peak_is_held(moved, ridges, n, found) }
      @held_by_either(moved, n, edges, found)
      @slide_is_linear(stop.of_p, point, stop.of_q, direction)
      @held_alike(point, moved, stop.of_p, n, edges + found)
    }
  }
}

proof fn Frame.peak_is_held(self, point: Triple, ridges: [Vector], n: Int, found: [Stretch]) {
  require is_inside(point), @pokes_at(point), @bend(@slide()) < 0, @rate(point, @slide()) == 0
  require @are_ridges(ridges), every ridge in ridges { @is_held_at_zero(ridge, n, found) }

  claim @is_held(point, n, found)
}

proof fn Frame.holds_by_the_rule(
  self,
  limit: Limit,
  triangle: Triangle,
  margin: Int,
  step: Int,
  found: [Stretch],
) {
  spec n = step * step * limit.line().plan_dot(limit.line())

  require @describes(limit, triangle, margin), @is_all_held(n, found)

  claim stretch.hold_all(found, limit, triangle, margin, step)
  claim found.size > 0 or limit.clears(triangle, margin)

  @follows_the_rule(limit, triangle, margin)
  from = limit.from.value()
  (a, b, c) =
    (triangle.a.value().minus(from), triangle.b.value().minus(from), triangle.c.value().minus(from))
  prove every point: Triple {
    if limit.is_poked_at(triangle, point, margin) {
      any one in found { one.holds(limit, triangle.place(point), step) }
    }
  } by {
    prove @is_held(point, n, found)
    prove triangle.place(point).scaled.minus(from.times(point.sum())) == weighted(point, a, b, c)
    @locates_every_point(point, limit.line(), a, b, c, margin)
  }
}
