// Rounds positions along a lot line outward to whole steps, exactly.
part proofs/exits

import big { Integer }
import ./limit { Limit }
import ./stretch { Stretch, is_at_most }
import ./surd { Surd }

// The position `along` / `scale`, which is multiplied by the line's length to avoid a root.
pub data Station { along: Integer, scale: Integer } where scale.sign() > 0

// One step is √`step_squared` in a Station's measure.
pub data Ruler { step_squared: Integer } where step_squared.sign() > 0

// A straight path from a point that pokes through to one that doesn't. With a share a of the first
// and b of the second, a point pokes through if a² `inner` + 2ab `shared` + b² `outer` is positive.
pub data Exit { inside: Station, outside: Station, inner: Integer, shared: Integer, outer: Integer }
  where inner.sign() > 0, outer.sign() <= 0

pub spec data Shares { of_p: Int, of_q: Int }

pub spec fn quadratic(pp: Int, pq: Int, qq: Int, a: Int, b: Int) -> Int {
  opaque
  a * a * pp + 2 * a * b * pq + b * b * qq
}

pub spec fn Exit.pokes_at(self, shares: Shares) -> Bool {
  shares.of_p >= 0
    and shares.of_q >= 0
    and quadratic(@inner.value(), @shared.value(), @outer.value(), shares.of_p, shares.of_q) > 0
}

pub spec fn Exit.along_at(self, shares: Shares) -> Int {
  shares.of_p * @inside.along.value() + shares.of_q * @outside.along.value()
}

pub spec fn Exit.scale_at(self, shares: Shares) -> Int {
  shares.of_p * @inside.scale.value() + shares.of_q * @outside.scale.value()
}

pub fn Ruler.new(limit: Limit, step: Integer) -> Ruler {
  require step.sign() > 0
  claim result.step_squared.value()
    == step.value() * step.value() * limit.line().plan_dot(limit.line())

  Ruler { step_squared: step.mul(step).mul(limit.length_squared()) }
}

// The shortest stretch that holds a station.
pub fn Ruler.around(self, station: Station) -> Stretch {
  claim result.spans(station.along.value(), station.scale.value(), @step_squared.value())

  // The size of the position is the root of a fraction.
  divisor = station.scale.mul(station.scale).mul(@step_squared)
  square = station.along.mul(station.along)
  division = square.div_rem_floor(divisor) else panic("the divisor isn't zero")
  near = root(division.quotient)
  far = if near.mul(near).mul(divisor).compare(square) == 0 { copy near } else { near.add_int(1) }
  proof mul_monotonic(near.value() * near.value(), division.quotient.value(), divisor.value())
  proof between_roots(
    station.along.value().abs(),
    station.scale.value(),
    near.value(),
    far.value(),
    @step_squared.value(),
  )
  if station.along.negative {
    Stretch { from: far.neg(), to: near.neg() }
  } else {
    Stretch { from: near, to: far }
  }
}

// The library's root isn't proved, so it's checked.
fn root(square: Integer) -> Integer {
  claim result.value() >= 0
  claim result.value() * result.value()
    <= square.value()
    < (result.value() + 1) * (result.value() + 1)

  found = square.magnitude.sqrt().to_integer()
  next = found.add_int(1)
  if found.mul(found).compare(square) > 0 or next.mul(next).compare(square) <= 0 {
    panic("a root is rounded down")
  }

  found
}

// The shortest stretch that holds every point of the path that pokes through.
pub fn Ruler.around_exit(self, exit: Exit) -> Stretch {
  claim every shares: Shares {
    if exit.pokes_at(shares) {
      result.spans(exit.along_at(shares), exit.scale_at(shares), @step_squared.value())
    }
  }

  (inside, outside) = (@around(exit.inside), @around(exit.outside))
  Stretch {
    from: @reach(exit.mirrored(), inside.from.neg(), outside.from.neg()).neg(),
    to: @reach(exit, inside.to, outside.to),
  }
}

// Returns the first step that nothing pokes through beyond. `inside` and `outside` are the path's
// ends, rounded up.
fn Ruler.reach(self, exit: Exit, inside: Integer, outside: Integer) -> Integer {
  proved require exit.inside.is_by(inside.value(), @step_squared.value())
  proved require exit.outside.is_by(outside.value(), @step_squared.value())
  claim exit.ends_by(result.value(), @step_squared.value())
  claim result.value() >= inside.value()

  proof exit.ends_by_both_ends(inside.value(), outside.value(), @step_squared.value())
  if outside.compare(inside) <= 0 { return inside }

  // At the position t, the shares are `alongs` - t * `scales`, so the test is a quadratic in t.
  alongs = (copy exit.outside.along, exit.inside.along.neg())
  scales = (copy exit.outside.scale, exit.inside.scale.neg())
  constant = exit.form(alongs, alongs)
  linear = exit.form(alongs, scales).mul_int(-2)
  square = exit.form(scales, scales).mul(@step_squared)

  var low = copy inside, high = copy outside
  while low.compare(high) < 0 {
    invariant inside.value() <= low.value() <= high.value()

    // Nothing pokes through beyond `high`.
    invariant exit.ends_by(high.value(), @step_squared.value())

    middle = low.add(high).shr(1)
    whole = constant.add(square.mul(middle.mul(middle)))
    if surd.sign(whole, linear.mul(middle), @step_squared) > 0 {
      low = middle.add_int(1)
    } else {
      prove Surd { whole: whole.value(), roots: linear.value() * middle.value() }
        == exit.test_at(middle.value(), @step_squared.value())
      proof exit.ends_by_clear_step(inside.value(), middle.value(), @step_squared.value())
      high = middle
    }
  }

  high
}

// For a pair of shares and itself, this is the quadratic that tests their point.
fn Exit.form(self, p: (Integer, Integer), q: (Integer, Integer)) -> Integer {
  claim result.value() == @form_of(p.0.value(), p.1.value(), q.0.value(), q.1.value())

  @inner.mul(p.0.mul(q.0))
    .add(@shared.mul(p.0.mul(q.1).add(p.1.mul(q.0))))
    .add(@outer.mul(p.1.mul(q.1)))
}

fn Exit.mirrored(self) -> Exit {
  Exit { ..self, inside: @inside.mirrored(), outside: @outside.mirrored() }
}

fn Station.mirrored(self) -> Station { Station { ..self, along: @along.neg() } }
