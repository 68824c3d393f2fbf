// Stretches of a lot line, measured in the report's steps from the corner that it leads from.
part proofs/stretches

import big { Integer }
import ./exact { Place, Triple }
import ./geometry { Triangle }
import ./limit { Limit }
import ./number
import ./surd { Surd }

// It has both its ends, which may be the same.
pub data Stretch { from: Integer, to: Integer } where from.compare(to) <= 0

// It has the place's position: its distance in plan along the limit's line, from `limit.from`.
// That's a dot product over the line's length, so the step is multiplied by that length instead.
pub spec fn Stretch.holds(self, limit: Limit, place: Place, step: Int) -> Bool {
  line = limit.line()
  along = line.plan_dot(place.scaled.minus(limit.from.value().times(place.scale)))
  @spans(along, place.scale, step * step * line.plan_dot(line))
}

// They hold every point of the triangle that's more than `margin` above the limit.
pub spec fn hold_all(
  stretches: [Stretch],
  limit: Limit,
  triangle: Triangle,
  margin: Int,
  step: Int,
) -> Bool {
  opaque
  every weights: Triple {
    if limit.is_poked_at(triangle, weights, margin) {
      any one in stretches { one.holds(limit, triangle.place(weights), step) }
    }
  }
}

// It has the position `along` / `scale`, in a measure where a step is √`n`.
pub spec fn Stretch.spans(self, along: Int, scale: Int, n: Int) -> Bool {
  is_at_most(along, scale, @to.value(), n) and is_at_most(-along, scale, -@from.value(), n)
}

pub spec fn is_at_most(along: Int, scale: Int, steps: Int, n: Int) -> Bool {
  opaque
  Surd { whole: -along, roots: steps * scale }.sign(n) >= 0
}

pub spec fn Stretch.is_within(self, other: Stretch) -> Bool {
  other.from.value() <= @from.value() and @to.value() <= other.to.value()
}

// The shortest stretch that has both.
pub fn Stretch.hull(self, other: Stretch) -> Stretch {
  claim result.from.value() == min(@from.value(), other.from.value())
  claim result.to.value() == max(@to.value(), other.to.value())

  Stretch { from: number.smaller(@from, other.from), to: number.larger(@to, other.to) }
}

// They ascend, and none touches the next.
pub spec fn are_apart(stretches: [Stretch]) -> Bool {
  every i in 1..stretches.size { stretches[i - 1].to.value() < stretches[i].from.value() }
}

pub spec fn are_within(inner: [Stretch], outer: [Stretch]) -> Bool {
  every one in inner {
    any wider in outer { one.is_within(wider) }
  }
}

// A position in half steps, so that it can be between two whole ones.
pub spec data Half { count: Int }

pub spec fn have(stretches: [Stretch], half: Half) -> Bool {
  any one in stretches { 2 * one.from.value() <= half.count <= 2 * one.to.value() }
}

// Returns them in ascending order, with any that touch or overlap made into one.
pub fn joined(take stretches: List<Stretch>) -> List<Stretch> {
  claim are_apart(result) and are_within(old stretches, result)

  // Joining fills no gap.
  claim every half: Half {
    if have(result, half) { have(old stretches, half) }
  }

  stretches.sort_with((a, b) => a.from.compare(b.from) < 0)
  var apart = List<Stretch>()
  for at, next in stretches {
    invariant are_apart(apart) and are_within(stretches[..at], apart)

    invariant if apart.last() is some(last) {
      every later in stretches[at..] { last.from.value() <= later.from.value() }
    }

    if edit apart.last() is some(last) and next.from.compare(last.to) <= 0 {
      last = last.hull(next)
    } else {
      apart.push(next)
    }
  }

  apart
}

pub spec fn length_of(stretches: [Stretch]) -> Int {
  stretches.sum(one => one.to.value() - one.from.value())
}

pub fn total(stretches: [Stretch]) -> Integer {
  claim result.value() == length_of(stretches)

  var length = Integer.from_int(0)
  for stretch in stretches { length = length.add(stretch.to.sub(stretch.from)) }

  length
}
