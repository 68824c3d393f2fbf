// The height limit that rises from one lot line.
part proofs/rule

import big { Integer }
import ./exact { Place, Triple }
import ./geometry { Triangle, Vector }

pub data Slope { rise: Integer, run: Integer } where not rise.negative, run.sign() > 0

// `from` and `to` are the ends of the lot line, lifted to the height at which the limit starts.
pub data Limit { from: Vector, to: Vector, slope: Slope } where from.x != to.x or from.y != to.y

// The square of the line's length in plan.
pub fn Limit.length_squared(self) -> Integer {
  claim result.value() == @line().plan_dot(@line()) and result.value() > 0

  proof @has_length()
  line = @to.minus(@from)
  line.plan_dot(line)
}

pub fn Limit.raised(self, height: Integer) -> Limit {
  Limit { ..self, from: @from.lifted(height), to: @to.lifted(height) }
}

pub spec fn Limit.line(self) -> Triple { @to.value().minus(@from.value()) }

// The spec's rule: the place is more than `margin` above the limit, which starts over the nearest
// point of the line and rises with the distance in plan from there.
pub spec fn Limit.is_exceeded_at(self, place: Place, margin: Int) -> Bool {
  opaque

  line = @to.value().minus(@from.value())
  offset = place.scaled.minus(@from.value().times(place.scale))
  @slope.is_exceeded_over(line, offset, place.scale, margin)
}

// The same, for the place `offset` / `scale` and a limit whose start runs from the origin to
// `line`.
pub spec fn Slope.is_exceeded_over(
  self,
  line: Triple,
  offset: Triple,
  scale: Int,
  margin: Int,
) -> Bool {
  opaque

  // The nearest point is `part` / `whole` of the way along. Lengths are multiplied by `whole`.
  length_squared = line.plan_dot(line)
  whole = length_squared * scale
  part = nearest_part(line.plan_dot(offset), whole)
  height = offset.z * length_squared - line.z * part - margin * whole
  @is_exceeded_by(height, gap_squared(line, offset, length_squared, part))
}

pub spec fn nearest_part(along: Int, whole: Int) -> Int { min(max(along, 0), whole) }

pub spec fn Slope.is_exceeded_by(self, height: Int, distance_squared: Int) -> Bool {
  opaque

  rise = @rise.value()
  run = @run.value()
  height > 0 and run * run * (height * height) > rise * rise * distance_squared
}

// The weights give a point of the triangle, and it's more than `margin` above the limit.
pub spec fn Limit.is_poked_at(self, triangle: Triangle, weights: Triple, margin: Int) -> Bool {
  weights.are_weights() and @is_exceeded_at(triangle.place(weights), margin)
}

// No point of the triangle is more than `margin` above the limit.
pub spec fn Limit.clears(self, triangle: Triangle, margin: Int) -> Bool {
  every weights: Triple { not @is_poked_at(triangle, weights, margin) }
}

// The square of the distance in plan from `offset` * `factor` to `line` * `part`.
pub spec fn gap_squared(line: Triple, offset: Triple, factor: Int, part: Int) -> Int {
  opaque

  claim result
    == factor * factor * offset.plan_dot(offset)
      - 2 * factor * part * line.plan_dot(offset)
      + part * part * line.plan_dot(line)

  gap = offset.times(factor).minus(line.times(part))
  gap.plan_dot(gap)
}
