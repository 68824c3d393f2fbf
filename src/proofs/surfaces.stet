// Facts about whole surfaces.
part of worst

proof fn still_clears_all(limit: Limit, triangles: [Triangle], margin: Int, larger: Int) {
  require clears_all(limit, triangles, margin), margin <= larger

  claim clears_all(limit, triangles, larger)

  prove every triangle in triangles { limit.clears(triangle, larger) } by {
    limit.clears_larger_margin(triangle, margin, larger)
  }
}

proof fn stays_clear(limits: [Limit], triangles: [Triangle], margin: Int, larger: Int) {
  require is_clear(limits, triangles, margin), margin <= larger

  claim is_clear(limits, triangles, larger)

  prove every limit in limits { clears_all(limit, triangles, larger) } by {
    still_clears_all(limit, triangles, margin, larger)
  }
}

// A surface that's clear at some number of steps reaches no more than that.
proof fn reaches_at_most(
  limits: [Limit],
  triangles: [Triangle],
  step: Int,
  worst: Worst,
  steps: Int,
) {
  require step > 0,
    worst.is_reached(limits, triangles, step),
    is_clear(limits, triangles, steps * step)

  claim worst.depth.steps.value() <= steps

  if worst.depth.steps.value() <= steps { return }
  limits[worst.limit].clears_larger_margin(
    triangles[worst.triangle],
    steps * step,
    (worst.depth.steps.value() - 1) * step,
  )
}

proof fn sign_is_verdict(limits: [Limit], triangles: [Triangle], step: Int, worst: Worst) {
  require step > 0, worst.is_reached(limits, triangles, step)
  require is_clear(limits, triangles, worst.depth.steps.value() * step)

  claim (worst.depth.steps.value() <= 0) == is_clear(limits, triangles, 0)

  if worst.depth.steps.value() <= 0 {
    stays_clear(limits, triangles, worst.depth.steps.value() * step, 0)
  }
}

pub proof fn place_is_clear(limit: Limit, triangles: [Triangle], place: Place, margin: Int) {
  require clears_all(limit, triangles, margin), has_place(triangles, place), place.scale > 0

  claim not limit.is_exceeded_at(place, margin)

  prove every triangle in triangles {
    every weights: Triple {
      if weights.are_weights() and triangle.place(weights).is_at(place) {
        not limit.is_exceeded_at(place, margin)
      }
    }
  } by {
    limit.ignores_spelling(triangle.place(weights), place, margin)
  }
}

proof fn covered_is_clear(limits: [Limit], triangles: [Triangle], others: [Triangle], margin: Int) {
  require is_clear(limits, triangles, margin), covers(triangles, others)

  claim is_clear(limits, others, margin)

  prove every limit in limits {
    every other in others { limit.clears(other, margin) }
  } by {
    prove every weights: Triple {
      if weights.are_weights() { not limit.is_poked_at(other, weights, margin) }
    } by {
      place_is_clear(limit, triangles, other.place(weights), margin)
    }
  }
}
