// Why the stretches of an edge or a chord hold all its points that poke through. A step is √`n`.
part of breach

spec fn Frame.is_held(self, point: Triple, n: Int, stretches: [Stretch]) -> Bool {
  opaque
  any one in stretches { one.spans(@along_at(point), point.sum(), n) }
}

spec fn Frame.is_held_between(self, p: Triple, q: Triple, n: Int, stretches: [Stretch]) -> Bool {
  every shares: Shares {
    if @pokes_between(p, q, shares) { @is_held(mix(shares.of_p, p, shares.of_q, q), n, stretches) }
  }
}

proof fn Frame.held_by_either(self, point: Triple, n: Int, first: [Stretch], second: [Stretch]) {
  claim if @is_held(point, n, first) or @is_held(point, n, second) {
    @is_held(point, n, first + second)
  }
}

// `moved` is at the same position as `point`.
proof fn Frame.held_alike(
  self,
  point: Triple,
  moved: Triple,
  factor: Int,
  n: Int,
  stretches: [Stretch],
) {
  require factor > 0,
    @along_at(moved) == @along_at(point) * factor,
    moved.sum() == point.sum() * factor

  claim if @is_held(moved, n, stretches) { @is_held(point, n, stretches) }

  prove every one in stretches {
    one.spans(@along_at(moved), moved.sum(), n) == one.spans(@along_at(point), point.sum(), n)
  } by {
    one.ignores_factor(@along_at(point), point.sum(), factor, n)
  }
}

// A multiple of the point lies between p and q.
proof fn Frame.held_on_path(
  self,
  point: Triple,
  factor: Int,
  p: Triple,
  q: Triple,
  shares: Shares,
  n: Int,
  stretches: [Stretch],
) {
  require factor > 0, shares.of_p >= 0, shares.of_q >= 0, @pokes_at(point)
  require point.times(factor) == mix(shares.of_p, p, shares.of_q, q),
    @is_held_between(p, q, n, stretches)

  claim @is_held(point, n, stretches)

  @scale_is_ignored(factor, point)
  @held_alike(point, point.times(factor), factor, n, stretches)
}

proof fn Frame.held_either_way(self, p: Triple, q: Triple, n: Int, stretches: [Stretch]) {
  require @is_held_between(p, q, n, stretches)

  claim @is_held_between(q, p, n, stretches)

  prove every shares: Shares {
    if @pokes_between(q, p, shares) { @is_held(mix(shares.of_p, q, shares.of_q, p), n, stretches) }
  } by {
    prove mix(shares.of_p, q, shares.of_q, p) == mix(shares.of_q, p, shares.of_p, q)
  }
}

proof fn Frame.halves_are_held(
  self,
  a: Int,
  p: Triple,
  b: Int,
  q: Triple,
  n: Int,
  first: [Stretch],
  second: [Stretch],
) {
  require a > 0, b > 0
  require @is_held_between(p, mix(a, p, b, q), n, first),
    @is_held_between(mix(a, p, b, q), q, n, second)

  claim @is_held_between(p, q, n, first + second)

  middle = mix(a, p, b, q)
  prove every shares: Shares {
    if @pokes_between(p, q, shares) {
      @is_held(mix(shares.of_p, p, shares.of_q, q), n, first + second)
    }
  } by {
    point = mix(shares.of_p, p, shares.of_q, q)
    lean = shares.of_p * b - shares.of_q * a
    if lean >= 0 {
      @held_on_path(point, b, p, middle, Shares { of_p: lean, of_q: shares.of_q }, n, first)
    } else {
      @held_on_path(point, a, middle, q, Shares { of_p: shares.of_p, of_q: -lean }, n, second)
    }
  }
}

proof fn Frame.spans_mix(self, a: Int, p: Triple, b: Int, q: Triple, n: Int, one: Stretch) {
  require n > 0,
    a >= 0,
    b >= 0,
    one.spans(@along_at(p), p.sum(), n),
    one.spans(@along_at(q), q.sum(), n)

  spec point = mix(a, p, b, q)
  claim one.spans(@along_at(point), point.sum(), n)

  measure_is_linear(@along, a, p, b, q)
  stretch.mix_is_at_most(a, (@along_at(p), p.sum()), b, (@along_at(q), q.sum()), one.to.value(), n)
  stretch.mix_is_at_most(
    a,
    (-@along_at(p), p.sum()),
    b,
    (-@along_at(q), q.sum()),
    -one.from.value(),
    n,
  )
}

proof fn Frame.ends_are_enough(self, p: Triple, q: Triple, n: Int, one: Stretch) {
  require n > 0, one.spans(@along_at(p), p.sum(), n), one.spans(@along_at(q), q.sum(), n)

  claim @is_held_between(p, q, n, [one])

  prove every shares: Shares {
    if @pokes_between(p, q, shares) { @is_held(mix(shares.of_p, p, shares.of_q, q), n, [one]) }
  } by {
    @spans_mix(shares.of_p, p, shares.of_q, q, n, one)
  }
}

proof fn Frame.exit_is_enough(self, p: Triple, q: Triple, exit: Exit, n: Int, one: Stretch) {
  require @is_in_one_part(p, q)
  require exit.inside.along.value() == @along_at(p), exit.inside.scale.value() == p.sum()
  require exit.outside.along.value() == @along_at(q), exit.outside.scale.value() == q.sum()
  require exit.inner.value() == @excess_at(p, p),
    exit.shared.value() == @excess_at(p, q),
    exit.outer.value() == @excess_at(q, q)
  require every shares: Shares {
    if exit.pokes_at(shares) { one.spans(exit.along_at(shares), exit.scale_at(shares), n) }
  }

  claim @is_held_between(p, q, n, [one])

  prove every shares: Shares {
    if @pokes_between(p, q, shares) { @is_held(mix(shares.of_p, p, shares.of_q, q), n, [one]) }
  } by {
    @view_is_linear(shares.of_p, p, shares.of_q, q)
    @form_is_quadratic(shares.of_p, @view(p), shares.of_q, @view(q))
    measure_is_linear(@along, shares.of_p, p, shares.of_q, q)
    prove exit.pokes_at(shares)
    prove mix(shares.of_p, p, shares.of_q, q).sum() == exit.scale_at(shares)
  }
}

spec fn Frame.has_peak(self, p: Triple, q: Triple) -> Bool {
  (@height_at(p) > 0 or @height_at(q) > 0) and @excess_at(p, q) > 0
}

spec fn Frame.peak_shares(self, p: Triple, q: Triple) -> Shares {
  shared = @excess_at(p, q)
  Shares {
    of_p: shared * q.sum() - @excess_at(q, q) * p.sum(),
    of_q: shared * p.sum() - @excess_at(p, p) * q.sum(),
  }
}

proof fn Frame.peak_is_between(self, p: Triple, q: Triple) {
  require p.are_weights(),
    q.are_weights(),
    @is_piece(p, q),
    @has_peak(p, q),
    not @pokes_at(p),
    not @pokes_at(q)

  spec shares = @peak_shares(p, q)
  claim shares.of_p > 0 and shares.of_q > 0
  claim @is_piece(@peak(p, q), p) and @is_piece(@peak(p, q), q)

  prove @excess_at(p, p) <= 0 and @excess_at(q, q) <= 0
  @mix_is_in_piece(shares.of_p, p, shares.of_q, q)
}

proof fn Frame.mix_is_in_piece(self, a: Int, p: Triple, b: Int, q: Triple) {
  require a > 0, b > 0, @is_piece(p, q)

  claim @is_piece(mix(a, p, b, q), p) and @is_piece(mix(a, p, b, q), q)

  @view_is_linear(a, p, b, q)
  measure_is_linear(@along, a, p, b, q)
  measure_is_linear(@past_end, a, p, b, q)
}
