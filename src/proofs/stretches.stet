// Facts about the positions that a stretch spans.
part of stretch

pub proof fn at_most_more(along: Int, scale: Int, steps: Int, more: Int, n: Int) {
  require n > 0, scale >= 0, steps <= more, is_at_most(along, scale, steps, n)

  claim is_at_most(along, scale, more, n)

  extra = Surd { whole: 0, roots: (more - steps) * scale }
  surd.sign_of_sum(Surd { whole: -along, roots: steps * scale }, extra, n)
}

pub proof fn Stretch.wider_spans(self, wider: Stretch, along: Int, scale: Int, n: Int) {
  require n > 0, scale >= 0, @is_within(wider), @spans(along, scale, n)

  claim wider.spans(along, scale, n)

  at_most_more(along, scale, @to.value(), wider.to.value(), n)
}

pub proof fn mix_is_at_most(a: Int, p: (Int, Int), b: Int, q: (Int, Int), steps: Int, n: Int) {
  require n > 0, a >= 0, b >= 0, is_at_most(p.0, p.1, steps, n), is_at_most(q.0, q.1, steps, n)

  claim is_at_most(a * p.0 + b * q.0, a * p.1 + b * q.1, steps, n)

  (x, y) = (Surd { whole: -p.0, roots: steps * p.1 }, Surd { whole: -q.0, roots: steps * q.1 })
  surd.sign_of_mix(a, x, b, y, n)
}

pub proof fn Stretch.ignores_factor(self, along: Int, scale: Int, factor: Int, n: Int) {
  require factor > 0

  claim @spans(along * factor, scale * factor, n) == @spans(along, scale, n)

  at_most_ignores_factor(-along, scale, -@from.value(), factor, n)
}

proof fn at_most_ignores_factor(along: Int, scale: Int, steps: Int, factor: Int, n: Int) {
  require factor > 0

  claim is_at_most(along * factor, scale * factor, steps, n) == is_at_most(along, scale, steps, n)

  Surd { whole: -along, roots: steps * scale }.sign_of_multiple(factor, n)
}

pub proof fn wider_hold_all(
  inner: [Stretch],
  outer: [Stretch],
  limit: Limit,
  triangle: Triangle,
  margin: Int,
  step: Int,
) {
  require step > 0, are_within(inner, outer), hold_all(inner, limit, triangle, margin, step)

  claim hold_all(outer, limit, triangle, margin, step)

  prove every weights: Triple {
    if limit.is_poked_at(triangle, weights, margin) {
      any one in outer { one.holds(limit, triangle.place(weights), step) }
    }
  } by {
    wider_hold(inner, outer, limit, triangle.place(weights), step)
  }
}

proof fn wider_hold(inner: [Stretch], outer: [Stretch], limit: Limit, place: Place, step: Int) {
  require step > 0,
    place.scale > 0,
    are_within(inner, outer),
    any one in inner { one.holds(limit, place, step) }

  claim any one in outer { one.holds(limit, place, step) }

  limit.has_length()
  line = limit.line()
  along = line.plan_dot(place.scaled.minus(limit.from.value().times(place.scale)))
  prove every one in inner {
    every wider in outer {
      if one.holds(limit, place, step) and one.is_within(wider) { wider.holds(limit, place, step) }
    }
  } by {
    one.wider_spans(wider, along, place.scale, step * step * line.plan_dot(line))
  }
}
