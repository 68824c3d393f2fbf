// Rounds positions along a lot line outward to whole steps, exactly.
import big { Integer }
import ./limit { Limit }
import ./stretch { Stretch }
import ./surd

// The position `along` / `scale`, which is multiplied by the line's length to avoid a root.
pub data Station { along: Integer, scale: Integer } where scale.sign() > 0

// One step is √`step_squared` in a Station's measure.
pub data Ruler { step_squared: Integer } where step_squared.sign() > 0

// A straight path from a point that pokes through to one that doesn't. With a share a of the first
// and b of the second, a point pokes through if a² `inner` + 2ab `shared` + b² `outer` is positive.
pub data Exit { inside: Station, outside: Station, inner: Integer, shared: Integer, outer: Integer }

pub fn Ruler.new(limit: Limit, step: Integer) -> Ruler {
  require step.sign() > 0

  Ruler { step_squared: step.mul(step).mul(limit.length_squared()) }
}

// The shortest stretch that holds a station.
pub fn Ruler.around(self, station: Station) -> Stretch {
  // The size of the position is the root of a fraction.
  divisor = station.scale.mul(station.scale).mul(@step_squared)
  square = station.along.mul(station.along)
  whole = square.div_rounded(divisor, :floor) else panic("the divisor isn't zero")
  near = whole.magnitude.sqrt().to_integer()
  far = if near.mul(near).mul(divisor) == square { copy near } else { near.add_int(1) }
  if station.along.negative {
    Stretch { from: far.neg(), to: near.neg() }
  } else {
    Stretch { from: near, to: far }
  }
}

// The shortest stretch that holds every point of the path that pokes through.
pub fn Ruler.around_exit(self, exit: Exit) -> Stretch {
  (inside, outside) = (@around(exit.inside), @around(exit.outside))
  Stretch {
    from: @reach(exit.mirrored(), inside.from.neg(), outside.from.neg()).neg(),
    to: @reach(exit, inside.to, outside.to),
  }
}

// Returns the first step that nothing pokes through beyond. `inside` and `outside` are the path's
// ends, rounded up.
fn Ruler.reach(self, exit: Exit, inside: Integer, outside: Integer) -> Integer {
  if outside.compare(inside) <= 0 { return inside }

  // At the position t, the shares are `alongs` - t * `scales`, so the test is a quadratic in t.
  alongs = (copy exit.outside.along, exit.inside.along.neg())
  scales = (copy exit.outside.scale, exit.inside.scale.neg())
  constant = exit.form(alongs, alongs)
  linear = exit.form(alongs, scales).mul_int(-2)
  square = exit.form(scales, scales).mul(@step_squared)

  var low = copy inside, high = copy outside
  while low.compare(high) < 0 {
    middle = low.add(high).shr(1)
    whole = constant.add(square.mul(middle.mul(middle)))
    if surd.sign(whole, linear.mul(middle), @step_squared) > 0 {
      low = middle.add_int(1)
    } else {
      high = middle
    }
  }

  high
}

// For a pair of shares and itself, this is the quadratic that tests their point.
fn Exit.form(self, p: (Integer, Integer), q: (Integer, Integer)) -> Integer {
  @inner.mul(p.0.mul(q.0))
    .add(@shared.mul(p.0.mul(q.1).add(p.1.mul(q.0))))
    .add(@outer.mul(p.1.mul(q.1)))
}

fn Exit.mirrored(self) -> Exit {
  Exit { ..self, inside: @inside.mirrored(), outside: @outside.mirrored() }
}

fn Station.mirrored(self) -> Station { Station { ..self, along: @along.neg() } }
