// How far a surface pokes through one limit, and where along its line.
import big { Integer }
import ./breach
import ./geometry { Triangle }
import ./limit { Limit }
import ./stretch { Stretch, are_apart, are_within, hold_all }
import ./worst { clears_all }

// Its lengths are in steps.
pub data Through { penetration: Integer, stretches: List<Stretch> }

// The penetration is rounded up, and the stretches hold every point that's above the limit.
pub spec fn Through.is_true_of(self, limit: Limit, triangles: [Triangle], step: Int) -> Bool {
  opaque
  clears_all(limit, triangles, @penetration.value() * step)
    and not clears_all(limit, triangles, (@penetration.value() - 1) * step)
    and @stretches.size > 0
    and are_apart(@stretches)
    and hold_surface(@stretches, limit, triangles, step)
}

pub spec fn hold_surface(
  stretches: [Stretch],
  limit: Limit,
  triangles: [Triangle],
  step: Int,
) -> Bool {
  every triangle in triangles { hold_all(stretches, limit, triangle, 0, step) }
}

// Returns none if it pokes through nowhere.
pub fn find(limit: Limit, triangles: [Triangle], step: Integer) -> Through? {
  require step.sign() > 0
  claim (result is none) == clears_all(limit, triangles, 0)
  claim if result is some(found) { found.is_true_of(limit, triangles, step.value()) }

  pieces = stretches(limit, triangles, Integer.from_int(0), step)
  if pieces.is_empty() { return none }

  spec before = pieces
  apart = stretch.joined(pieces)
  proof wider_hold_surface(before, apart, limit, triangles, step.value())
  Through { penetration: worst.find([limit], triangles, step).depth.steps, stretches: apart }
}

// The stretches of each triangle, which aren't yet joined.
pub fn stretches(
  limit: Limit,
  triangles: [Triangle],
  margin: Integer,
  step: Integer,
) -> List<Stretch> {
  require step.sign() > 0
  claim result.is_empty() == clears_all(limit, triangles, margin.value())
  claim if margin.value() == 0 { hold_surface(result, limit, triangles, step.value()) }

  var found = List<Stretch>()
  for at, triangle in triangles {
    invariant found.is_empty() == clears_all(limit, triangles[..at], margin.value())

    more = breach.stretches(limit, triangle, margin, step)
    proof wider_hold_surface(found, found + more, limit, triangles[..at], step.value())
    proof wider_hold_surface(more, found + more, limit, [triangle], step.value())
    found.append(more)
  }

  found
}

pub proof fn wider_hold_surface(
  inner: [Stretch],
  outer: [Stretch],
  limit: Limit,
  triangles: [Triangle],
  step: Int,
) {
  require step > 0, are_within(inner, outer)

  claim if hold_surface(inner, limit, triangles, step) {
    hold_surface(outer, limit, triangles, step)
  }

  if not hold_surface(inner, limit, triangles, step) { return }
  prove every triangle in triangles { hold_all(outer, limit, triangle, 0, step) } by {
    stretch.wider_hold_all(inner, outer, limit, triangle, 0, step)
  }
}
