// Why the search of an edge misses nothing. Points are named by their weights.
part of breach

spec fn Frame.along_at(self, point: Triple) -> Int { measure(@along, point) }
spec fn Frame.past_end_at(self, point: Triple) -> Int { measure(@past_end, point) }
spec fn Frame.across_at(self, point: Triple) -> Int { measure(@across, point) }

spec fn measure(corners: Vector, point: Triple) -> Int {
  opaque
  corners.value().dot(point)
}

spec fn Frame.beyond_at(self, point: Triple) -> Int {
  opaque
  min(@along_at(point), 0) + max(@past_end_at(point), 0)
}

spec fn Frame.height_at(self, point: Triple) -> Int {
  opaque
  measure(@height, point) - @climb.value() * (@along_at(point) - @beyond_at(point))
}

// The measures that decide whether a point pokes through.
spec fn Frame.view(self, point: Triple) -> Triple {
  Triple { x: @across_at(point), y: @beyond_at(point), z: @height_at(point) }
}

spec fn Frame.form(self, p: Triple, q: Triple) -> Int {
  opaque
  @height_factor.value() * (p.z * q.z) - @distance_factor.value() * (p.x * q.x + p.y * q.y)
}

spec fn Frame.is_in_cone(self, view: Triple) -> Bool { view.z > 0 and @form(view, view) > 0 }
spec fn Frame.excess_at(self, p: Triple, q: Triple) -> Int { @form(@view(p), @view(q)) }
spec fn Frame.pokes_at(self, point: Triple) -> Bool { @is_in_cone(@view(point)) }
spec fn Frame.is_breach(self, point: Triple) -> Bool { point.are_weights() and @pokes_at(point) }

spec fn Frame.measures(self, probe: Probe) -> Bool {
  point = probe.weights.value()
  point.are_weights()
    and probe.along.value() == @along_at(point)
    and probe.past_end.value() == @past_end_at(point)
    and probe.across.value() == @across_at(point)
    and probe.beyond.value() == @beyond_at(point)
    and probe.height.value() == @height_at(point)
}

spec fn mix(a: Int, p: Triple, b: Int, q: Triple) -> Triple {
  opaque
  p.times(a).plus(q.times(b))
}

spec fn Frame.pokes_between(self, p: Triple, q: Triple, shares: Shares) -> Bool {
  opaque
  shares.of_p >= 0 and shares.of_q >= 0 and @pokes_at(mix(shares.of_p, p, shares.of_q, q))
}

spec fn Frame.is_clear_between(self, p: Triple, q: Triple) -> Bool {
  every shares: Shares { not @pokes_between(p, q, shares) }
}

spec fn have_one_sign(a: Int, b: Int) -> Bool { (a >= 0 and b >= 0) or (a <= 0 and b <= 0) }

spec fn Frame.is_in_one_part(self, p: Triple, q: Triple) -> Bool {
  have_one_sign(@along_at(p), @along_at(q)) and have_one_sign(@past_end_at(p), @past_end_at(q))
}

spec fn Frame.is_piece(self, p: Triple, q: Triple) -> Bool {
  @is_in_one_part(p, q) and have_one_sign(@height_at(p), @height_at(q))
}

spec fn Frame.peak(self, p: Triple, q: Triple) -> Triple {
  shared = @excess_at(p, q)
  mix(
    shared * q.sum() - @excess_at(q, q) * p.sum(),
    p,
    shared * p.sum() - @excess_at(p, p) * q.sum(),
    q,
  )
}

proof fn Frame.along_is_ahead(self, point: Triple) {
  require point.are_weights()

  claim @along_at(point) >= @past_end_at(point)
}

proof fn measure_is_linear(corners: Vector, a: Int, p: Triple, b: Int, q: Triple) {
  claim measure(corners, mix(a, p, b, q)) == a * measure(corners, p) + b * measure(corners, q)
}

// Within one part of the limit, a mix of two points has the same mix of their views.
proof fn Frame.view_is_linear(self, a: Int, p: Triple, b: Int, q: Triple) {
  require a >= 0, b >= 0, @is_in_one_part(p, q)

  claim @view(mix(a, p, b, q)) == mix(a, @view(p), b, @view(q))

  measure_is_linear(@along, a, p, b, q)
  measure_is_linear(@across, a, p, b, q)
  prove @beyond_at(mix(a, p, b, q)) == a * @beyond_at(p) + b * @beyond_at(q)
}

proof fn Frame.form_is_quadratic(self, a: Int, p: Triple, b: Int, q: Triple) {
  claim @form(mix(a, p, b, q), mix(a, p, b, q))
    == quadratic(@form(p, p), @form(p, q), @form(q, q), a, b)
  claim mix(a, p, b, q).z == a * p.z + b * q.z
}

// Multiplying all of a point's weights by the same number doesn't move it.
proof fn Frame.scale_is_ignored(self, factor: Int, point: Triple) {
  require factor > 0

  claim @pokes_at(point.times(factor)) == @pokes_at(point)

  view = @view(point)
  prove point.times(factor) == mix(factor, point, 0, point)
  @view_is_linear(factor, point, 0, point)
  @form_is_quadratic(factor, view, 0, view)
  prove (quadratic(@form(view, view), @form(view, view), @form(view, view), factor, 0) > 0)
    == (@form(view, view) > 0)
}

proof fn Frame.halves_are_enough(self, a: Int, p: Triple, b: Int, q: Triple) {
  require a > 0, b > 0

  claim if @is_clear_between(p, mix(a, p, b, q)) and @is_clear_between(mix(a, p, b, q), q) {
    @is_clear_between(p, q)
  }

  middle = mix(a, p, b, q)
  if not (@is_clear_between(p, middle) and @is_clear_between(middle, q)) { return }
  prove every shares: Shares { not @pokes_between(p, q, shares) } by {
    point = mix(shares.of_p, p, shares.of_q, q)
    lean = shares.of_p * b - shares.of_q * a
    if lean >= 0 {
      prove point.times(b) == mix(lean, p, shares.of_q, middle)
      prove not @pokes_between(p, middle, Shares { of_p: lean, of_q: shares.of_q })
      @scale_is_ignored(b, point)
    } else {
      prove point.times(a) == mix(shares.of_p, middle, -lean, q)
      prove not @pokes_between(middle, q, Shares { of_p: shares.of_p, of_q: -lean })
      @scale_is_ignored(a, point)
    }
  }
}

// A quadratic that isn't positive at either end can be positive between them only if it has roots.
proof fn has_roots(pp: Int, pq: Int, qq: Int, a: Int, b: Int) {
  require pp <= 0, qq <= 0, a >= 0, b >= 0, quadratic(pp, pq, qq, a, b) > 0

  claim pq > 0 and pq * pq > pp * qq

  if qq == 0 { return }
  prove -qq * quadratic(pp, pq, qq, a, b) > 0
}

proof fn peak_is_positive(pp: Int, pq: Int, qq: Int, p_total: Int, q_total: Int) {
  require pp <= 0, qq <= 0, pq > 0, pq * pq > pp * qq, p_total > 0, q_total > 0

  spec a = pq * q_total - qq * p_total
  spec b = pq * p_total - pp * q_total
  claim a > 0 and b > 0
  claim quadratic(pp, pq, qq, a, b) > 0
}

// Some point of a piece pokes through only if an end does, or the peak does.
spec fn Frame.has_witness(self, p: Triple, q: Triple) -> Bool {
  (@height_at(p) > 0 or @height_at(q) > 0)
    and (@pokes_at(p) or @pokes_at(q) or (@excess_at(p, q) > 0 and @is_breach(@peak(p, q))))
}

proof fn Frame.piece_is_settled(self, p: Triple, q: Triple) {
  require p.are_weights(), q.are_weights(), @is_piece(p, q)

  claim @has_witness(p, q) or @is_clear_between(p, q)

  prove every shares: Shares {
    if @pokes_between(p, q, shares) { @has_witness(p, q) }
  } by {
    @breach_has_witness(shares.of_p, p, shares.of_q, q)
  }
}

proof fn Frame.breach_has_witness(self, a: Int, p: Triple, b: Int, q: Triple) {
  require p.are_weights(), q.are_weights(), @is_piece(p, q)
  require a >= 0, b >= 0, @pokes_at(mix(a, p, b, q))

  claim @has_witness(p, q)

  @view_is_linear(a, p, b, q)
  @form_is_quadratic(a, @view(p), b, @view(q))
  prove @height_at(p) > 0 or @height_at(q) > 0
  if @pokes_at(p) or @pokes_at(q) { return }

  pp = @excess_at(p, p)
  pq = @excess_at(p, q)
  qq = @excess_at(q, q)
  has_roots(pp, pq, qq, a, b)
  peak_is_positive(pp, pq, qq, p.sum(), q.sum())
  @positive_mix_pokes(pq * q.sum() - qq * p.sum(), p, pq * p.sum() - pp * q.sum(), q)
}

proof fn Frame.positive_mix_pokes(self, a: Int, p: Triple, b: Int, q: Triple) {
  require p.are_weights(), q.are_weights(), @is_piece(p, q), @height_at(p) > 0 or @height_at(q) > 0
  require a > 0, b > 0, quadratic(@excess_at(p, p), @excess_at(p, q), @excess_at(q, q), a, b) > 0

  claim @is_breach(mix(a, p, b, q))

  @view_is_linear(a, p, b, q)
  @form_is_quadratic(a, @view(p), b, @view(q))
}
