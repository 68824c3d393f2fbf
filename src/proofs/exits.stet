// Why a path pokes through nowhere beyond a step at which it's clear.
part of ruler

spec fn Station.is_by(self, steps: Int, n: Int) -> Bool {
  is_at_most(@along.value(), @scale.value(), steps, n)
}

spec fn Exit.ends_by(self, steps: Int, n: Int) -> Bool {
  every shares: Shares {
    if @pokes_at(shares) { is_at_most(@along_at(shares), @scale_at(shares), steps, n) }
  }
}

spec fn Exit.form_of(self, a: Int, b: Int, c: Int, d: Int) -> Int {
  opaque
  @inner.value() * (a * c) + @shared.value() * (a * d + b * c) + @outer.value() * (b * d)
}

// The quadratic, for the path's point at a whole number of steps.
spec fn Exit.test_at(self, steps: Int, n: Int) -> Surd {
  (a, b) = (@outside.along.value(), -@inside.along.value())
  (c, d) = (@outside.scale.value(), -@inside.scale.value())
  Surd {
    whole: @form_of(a, b, a, b) + @form_of(c, d, c, d) * n * (steps * steps),
    roots: @form_of(a, b, c, d) * -2 * steps,
  }
}

proof fn between_roots(along: Int, scale: Int, near: Int, far: Int, n: Int) {
  require along >= 0, scale > 0, near >= 0, far >= 0
  require near * near * (scale * scale * n) <= along * along <= far * far * (scale * scale * n)

  claim is_at_most(along, scale, far, n) and is_at_most(-along, scale, -near, n)
}

proof fn Exit.ends_by_both_ends(self, inside: Int, outside: Int, n: Int) {
  require n > 0, @inside.is_by(inside, n), @outside.is_by(outside, n)

  spec steps = max(inside, outside)
  claim @ends_by(steps, n)

  p = (@inside.along.value(), @inside.scale.value())
  q = (@outside.along.value(), @outside.scale.value())
  stretch.at_most_more(p.0, p.1, inside, steps, n)
  prove every shares: Shares {
    if @pokes_at(shares) { is_at_most(@along_at(shares), @scale_at(shares), steps, n) }
  } by {
    stretch.mix_is_at_most(shares.of_p, p, shares.of_q, q, steps, n)
  }
}

proof fn Exit.ends_by_clear_step(self, inside: Int, steps: Int, n: Int) {
  require n > 0, @inside.is_by(inside, n), inside <= steps, @test_at(steps, n).sign(n) <= 0

  claim @ends_by(steps, n)

  stretch.at_most_more(@inside.along.value(), @inside.scale.value(), inside, steps, n)
  prove every shares: Shares {
    if @pokes_at(shares) { is_at_most(@along_at(shares), @scale_at(shares), steps, n) }
  } by {
    if not is_at_most(@along_at(shares), @scale_at(shares), steps, n) {
      @pokes_on_the_way(shares, steps, n)
    }
  }
}

// A step that's between two points which poke through does so too. Its point is a mix of them, by
// how far it's `short` of the second and `past` the first.
proof fn Exit.pokes_on_the_way(self, shares: Shares, steps: Int, n: Int) {
  require n > 0, @inside.is_by(steps, n), @pokes_at(shares)
  require not is_at_most(@along_at(shares), @scale_at(shares), steps, n)

  claim @test_at(steps, n).sign(n) > 0

  (a, b) = (shares.of_p, shares.of_q)
  (inner, shared, outer) = (@inner.value(), @shared.value(), @outer.value())
  past = Surd { whole: -@inside.along.value(), roots: steps * @inside.scale.value() }
  over = Surd { whole: -@along_at(shares), roots: steps * @scale_at(shares) }
  short = over.times(-1)
  middle_is_positive(inner, shared, outer, a, b)
  positive_terms(
    inner,
    2 * (inner * a + shared * b),
    quadratic(inner, shared, outer, a, b),
    short,
    past,
    n,
  )
  @test_is_terms(shares, steps, n, short, past)
  @test_at(steps, n).sign_of_multiple(b * b, n)
}

proof fn middle_is_positive(inner: Int, shared: Int, outer: Int, a: Int, b: Int) {
  require inner > 0, outer <= 0, a >= 0, b >= 0, quadratic(inner, shared, outer, a, b) > 0

  claim inner * a + shared * b > 0
}

spec fn terms(xx: Int, xy: Int, yy: Int, x: Surd, y: Surd, n: Int) -> Surd {
  opaque
  x.product(x, n).times(xx).plus(x.product(y, n).times(xy)).plus(y.product(y, n).times(yy))
}

proof fn positive_terms(xx: Int, xy: Int, yy: Int, x: Surd, y: Surd, n: Int) {
  require n > 0, xx > 0, xy > 0, yy > 0, x.sign(n) > 0, y.sign(n) >= 0

  claim terms(xx, xy, yy, x, y, n).sign(n) > 0

  // No term is negative, and the first is positive.
  surd.product_is_positive(x, x, n)
  surd.product_is_positive(x, y, n)
  surd.product_is_positive(y, y, n)
  surd.sign_of_mix(xx, x.product(x, n), xy, x.product(y, n), n)
  y.product(y, n).sign_of_multiple(yy, n)
  surd.sign_of_sum(
    x.product(x, n).times(xx).plus(x.product(y, n).times(xy)),
    y.product(y, n).times(yy),
    n,
  )
}

proof fn Exit.test_is_terms(self, shares: Shares, steps: Int, n: Int, short: Surd, past: Surd) {
  require past == Surd { whole: -@inside.along.value(), roots: steps * @inside.scale.value() }
  require short == Surd { whole: @along_at(shares), roots: -steps * @scale_at(shares) }

  spec (a, b) = (shares.of_p, shares.of_q)
  spec (inner, shared, outer) = (@inner.value(), @shared.value(), @outer.value())
  claim @test_at(steps, n).times(b * b) == terms(
    inner,
    2 * (inner * a + shared * b),
    quadratic(inner, shared, outer, a, b),
    short,
    past,
    n,
  )

  left = Surd { whole: @outside.along.value(), roots: -steps * @outside.scale.value() }
  @test_has_terms(steps, n)
  terms_of_mix(inner, shared, outer, a, b, left, past, n)
}

proof fn Exit.test_has_terms(self, steps: Int, n: Int) {
  spec left = Surd { whole: @outside.along.value(), roots: -steps * @outside.scale.value() }
  spec past = Surd { whole: -@inside.along.value(), roots: steps * @inside.scale.value() }
  claim @test_at(steps, n)
    == terms(@inner.value(), 2 * @shared.value(), @outer.value(), left, past, n)
}

proof fn terms_of_mix(xx: Int, xy: Int, yy: Int, a: Int, b: Int, x: Surd, y: Surd, n: Int) {
  spec whole = terms(xx, 2 * xy, yy, x, y, n)
  spec mixed = terms(
    xx,
    2 * (xx * a + xy * b),
    quadratic(xx, xy, yy, a, b),
    x.times(b).plus(y.times(-a)),
    y,
    n,
  )
  claim whole.times(b * b) == mixed
}
