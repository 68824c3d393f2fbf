// Finds a surface's greatest penetration of any limit, rounded up to a whole number of steps.
//
// The lowest limit is the one that a point is furthest above, so each limit is searched by itself.
part proofs/surfaces

import big { Integer }
import ./breach
import ./exact { Place, Triple }
import ./geometry { Triangle, Vector, has_place }
import ./limit { Limit }
import ./number { quotient_rounded_up }

// The point at `weights` is more than `steps` - 1 steps above a limit. If it's below, `steps` is
// zero or negative.
pub data Depth { steps: Integer, weights: Vector }

// `limit` and `triangle` are indexes. Among equals, they're the first.
pub data Worst { depth: Depth, limit: Size, triangle: Size }

// Touching a limit is allowed.
pub fn Worst.passes(self) -> Bool { @depth.steps.sign() <= 0 }

// No point of any triangle is more than `margin` above any limit.
pub spec fn is_clear(limits: [Limit], triangles: [Triangle], margin: Int) -> Bool {
  every limit in limits { clears_all(limit, triangles, margin) }
}

pub spec fn clears_all(limit: Limit, triangles: [Triangle], margin: Int) -> Bool {
  every triangle in triangles { limit.clears(triangle, margin) }
}

pub spec fn Depth.is_reached(self, limit: Limit, triangle: Triangle, step: Int) -> Bool {
  limit.is_poked_at(triangle, @weights.value(), (@steps.value() - 1) * step)
}

pub spec fn Worst.is_reached(self, limits: [Limit], triangles: [Triangle], step: Int) -> Bool {
  @limit < limits.size
    and @triangle < triangles.size
    and @depth.is_reached(limits[@limit], triangles[@triangle], step)
}

pub fn find(limits: [Limit], triangles: [Triangle], step: Integer) -> Worst {
  require limits.size > 0, triangles.size > 0, step.sign() > 0

  // The figure is never less than the true penetration, and is less than a step more.
  claim is_clear(limits, triangles, result.depth.steps.value() * step.value())
  claim result.is_reached(limits, triangles, step.value())

  // A surface fails if it pokes through anywhere, however slightly, and only then.
  claim result.passes() == is_clear(limits, triangles, 0)

  var worst = Worst { depth: any_depth(limits[0], triangles[0], step), limit: 0, triangle: 0 }
  for limit_index, limit in limits {
    for index, triangle in triangles {
      invariant worst.is_reached(limits, triangles, step.value())
      invariant is_clear(limits[..limit_index], triangles, worst.depth.steps.value() * step.value())
      invariant clears_all(limit, triangles[..index], worst.depth.steps.value() * step.value())

      deeper = deeper_than(limit, triangle, step, worst.depth.steps) else continue
      start = any_depth(limit, triangle, step)
      known = if start.steps.compare(deeper.steps) > 0 { start } else { deeper }
      depth = deepest(limit, triangle, step, known)

      // The figure only grows, so whatever was clear before still is.
      proof mul_monotonic(worst.depth.steps.value(), depth.steps.value(), step.value())
      proof still_clears_all(
        limit,
        triangles[..index],
        worst.depth.steps.value() * step.value(),
        depth.steps.value() * step.value(),
      )
      worst = Worst { depth, limit: limit_index, triangle: index }
    }
  }

  proof sign_is_verdict(limits, triangles, step.value(), worst)
  worst
}

// Whether any point is more than `margin` above the limit. Unlike a figure, this isn't rounded.
pub fn exceeds(limit: Limit, triangles: [Triangle], margin: Integer) -> Bool {
  claim result != clears_all(limit, triangles, margin.value())

  for triangle in triangles {
    if breach.find(limit, triangle, margin) is not none { return true }
  }

  false
}

// Two sets of triangles with the same points, such as a face and its pieces, get the same answer.
pub proof fn splitting_changes_nothing(
  limits: [Limit],
  whole: [Triangle],
  pieces: [Triangle],
  step: Integer,
) {
  require limits.size > 0, whole.size > 0, pieces.size > 0, step.sign() > 0
  require covers(whole, pieces), covers(pieces, whole)

  spec before = find(limits, whole, step)
  spec after = find(limits, pieces, step)
  claim after.passes() == before.passes()
    and after.depth.steps.value() == before.depth.steps.value()

  // Each is clear at the other's figure, so neither figure is the larger.
  covered_is_clear(limits, whole, pieces, before.depth.steps.value() * step.value())
  covered_is_clear(limits, pieces, whole, after.depth.steps.value() * step.value())
  reaches_at_most(limits, pieces, step.value(), after, before.depth.steps.value())
  reaches_at_most(limits, whole, step.value(), before, after.depth.steps.value())
}

// Every point of `others` is a point of `triangles`.
pub spec fn covers(triangles: [Triangle], others: [Triangle]) -> Bool {
  every other in others {
    every weights: Triple {
      if weights.are_weights() { has_place(triangles, other.place(weights)) }
    }
  }
}

fn deeper_than(limit: Limit, triangle: Triangle, step: Integer, steps: Integer) -> Depth? {
  claim if result is some(depth) {
    depth.is_reached(limit, triangle, step.value()) and depth.steps.value() == steps.value() + 1
  }

  claim if result is none { limit.clears(triangle, steps.value() * step.value()) }

  weights = try breach.find(limit, triangle, steps.mul(step))
  Depth { steps: steps.add_int(1), weights }
}

// Returns some depth that the triangle reaches, to start the search from.
fn any_depth(limit: Limit, triangle: Triangle, step: Integer) -> Depth {
  claim result.is_reached(limit, triangle, step.value())

  // A triangle is often deepest at a corner.
  guess = quotient_rounded_up(breach.corner_depth(limit, triangle), step)
  var shortfall = Integer.from_int(1)
  loop {
    if deeper_than(limit, triangle, step, guess.sub(shortfall)) is some(depth) { return depth }
    shortfall = shortfall.mul_int(2)
  }
}

// Doubles its stride from a known depth until the triangle is clear, and then bisects.
fn deepest(limit: Limit, triangle: Triangle, step: Integer, take known: Depth) -> Depth {
  proved require known.is_reached(limit, triangle, step.value())
  claim result.is_reached(limit, triangle, step.value())
  claim limit.clears(triangle, result.steps.value() * step.value())
  claim result.steps.value() >= (old known).steps.value()

  var reached = known, stride = Integer.from_int(1)
  var clear = copy reached.steps
  while deeper_than(limit, triangle, step, clear) is some(depth) {
    invariant (old known).steps.value() <= reached.steps.value() <= clear.value()
    invariant stride.value() >= 1

    reached = depth
    clear = clear.add(stride)
    stride = stride.mul_int(2)
  }

  while reached.steps.compare(clear) < 0 {
    invariant (old known).steps.value() <= reached.steps.value() <= clear.value()
    invariant limit.clears(triangle, clear.value() * step.value())

    middle = reached.steps.add(clear).shr(1)
    if deeper_than(limit, triangle, step, middle) is some(depth) {
      reached = depth
    } else {
      clear = middle
    }
  }

  reached
}
