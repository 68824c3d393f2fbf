// The height limit that rises from one lot line.
import big { Integer }
import ./exact { Place, Triple }
import ./geometry { Triangle, Vector }

pub data Slope { rise: Integer, run: Integer } where not rise.negative, run.sign() > 0

// `from` and `to` are the ends of the lot line, lifted to the height at which the limit starts.
pub data Limit { from: Vector, to: Vector, slope: Slope } where from.x != to.x or from.y != to.y

// The spec's rule: the place is more than `margin` above the limit, which starts over the nearest
// point of the line and rises with the distance in plan from there.
pub spec fn Limit.is_exceeded_at(self, place: Place, margin: Int) -> Bool {
  opaque

  line = @to.value().minus(@from.value())
  offset = place.scaled.minus(@from.value().times(place.scale))
  @slope.is_exceeded_over(line, offset, place.scale, margin)
}

// The same, for the place `offset` / `scale` and a limit whose start runs from the origin to
// `line`.
pub spec fn Slope.is_exceeded_over(
  self,
  line: Triple,
  offset: Triple,
  scale: Int,
  margin: Int,
) -> Bool {
  opaque

  // The nearest point is `part` / `whole` of the way along. Lengths are multiplied by `whole`.
  length_squared = line.plan_dot(line)
  whole = length_squared * scale
  part = nearest_part(line.plan_dot(offset), whole)
  height = offset.z * length_squared - line.z * part - margin * whole
  @is_exceeded_by(height, gap_squared(line, offset, length_squared, part))
}

pub spec fn nearest_part(along: Int, whole: Int) -> Int { min(max(along, 0), whole) }

pub spec fn Slope.is_exceeded_by(self, height: Int, distance_squared: Int) -> Bool {
  opaque

  rise = @rise.value()
  run = @run.value()
  height > 0 and run * run * (height * height) > rise * rise * distance_squared
}

// The weights give a point of the triangle, and it's more than `margin` above the limit.
pub spec fn Limit.is_poked_at(self, triangle: Triangle, weights: Triple, margin: Int) -> Bool {
  weights.are_weights() and @is_exceeded_at(triangle.place(weights), margin)
}

// No point of the triangle is more than `margin` above the limit.
pub spec fn Limit.clears(self, triangle: Triangle, margin: Int) -> Bool {
  every weights: Triple { not @is_poked_at(triangle, weights, margin) }
}

// The square of the distance in plan from `offset` * `factor` to `line` * `part`.
pub spec fn gap_squared(line: Triple, offset: Triple, factor: Int, part: Int) -> Int {
  opaque

  claim result
    == factor * factor * offset.plan_dot(offset)
      - 2 * factor * part * line.plan_dot(offset)
      + part * part * line.plan_dot(line)

  gap = offset.times(factor).minus(line.times(part))
  gap.plan_dot(gap)
}

// No point of a line is nearer to a place than the one that the rule picks. The line runs from the
// origin, and the rival point is `rival` / (`whole` * `finer`) of the way along it.
pub proof fn nearest_is_nearest(line: Triple, offset: Triple, whole: Int, rival: Int, finer: Int) {
  require finer > 0, 0 <= rival <= whole * finer

  spec factor = line.plan_dot(line) * finer
  spec part = nearest_part(line.plan_dot(offset), whole) * finer
  claim gap_squared(line, offset, factor, part) <= gap_squared(line, offset, factor, rival)

  along = line.plan_dot(offset)
  clamped_is_nearest(along * finer, whole * finer, part, rival)
  gap_grows(line.plan_dot(line), along, finer, part, rival)
}

proof fn clamped_is_nearest(along: Int, whole: Int, part: Int, rival: Int) {
  require 0 <= rival <= whole, part == nearest_part(along, whole)

  claim (part - along) * (part - along) <= (rival - along) * (rival - along)

  product_grows(-along, -along, rival - along, rival - along)
  product_grows(along - whole, along - whole, along - rival, along - rival)
}

proof fn gap_grows(line: Int, along: Int, finer: Int, near: Int, far: Int) {
  require line >= 0
  require (near - along * finer) * (near - along * finer)
    <= (far - along * finer) * (far - along * finer)

  claim near * near * line - 2 * (line * finer) * near * along
    <= far * far * line - 2 * (line * finer) * far * along

  mul_monotonic(
    (near - along * finer) * (near - along * finer),
    (far - along * finer) * (far - along * finer),
    line,
  )
}

pub proof fn Limit.clears_larger_margin(self, triangle: Triangle, margin: Int, larger: Int) {
  require @clears(triangle, margin), margin <= larger

  claim @clears(triangle, larger)

  prove every weights: Triple { not @is_poked_at(triangle, weights, larger) } by {
    prove not @is_poked_at(triangle, weights, margin)
    @exceeds_smaller_margin(triangle.place(weights), margin, larger)
  }
}

proof fn Limit.exceeds_smaller_margin(self, place: Place, margin: Int, larger: Int) {
  claim if place.scale > 0 and margin <= larger and @is_exceeded_at(place, larger) {
    @is_exceeded_at(place, margin)
  }

  if place.scale <= 0 or margin > larger { return }
  offset = place.scaled.minus(@from.value().times(place.scale))
  @slope.exceeds_smaller_margin(
    @to.value().minus(@from.value()),
    offset,
    place.scale,
    margin,
    larger,
  )
}

proof fn Slope.exceeds_smaller_margin(
  self,
  line: Triple,
  offset: Triple,
  scale: Int,
  margin: Int,
  larger: Int,
) {
  require scale > 0, margin <= larger

  claim if @is_exceeded_over(line, offset, scale, larger) {
    @is_exceeded_over(line, offset, scale, margin)
  }

  length_squared = line.plan_dot(line)
  whole = length_squared * scale
  part = nearest_part(line.plan_dot(offset), whole)
  height = offset.z * length_squared - line.z * part
  prove length_squared >= 0
  mul_nonnegative(length_squared, scale)
  mul_monotonic(margin, larger, whole)
  @exceeded_by_higher(
    height - larger * whole,
    height - margin * whole,
    gap_squared(line, offset, length_squared, part),
  )
}

proof fn Slope.exceeded_by_higher(self, height: Int, higher: Int, distance_squared: Int) {
  require height <= higher

  claim if @is_exceeded_by(height, distance_squared) { @is_exceeded_by(higher, distance_squared) }

  product_grows(height, height, higher, higher)
  product_grows(
    @run.value() * @run.value(),
    height * height,
    @run.value() * @run.value(),
    higher * higher,
  )
}
