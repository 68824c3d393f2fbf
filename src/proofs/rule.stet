// Facts about the spec's rule.
part of limit

// No point of a line is nearer to a place than the one that the rule picks. The line runs from the
// origin, and the rival point is `rival` / (`whole` * `finer`) of the way along it.
pub proof fn nearest_is_nearest(line: Triple, offset: Triple, whole: Int, rival: Int, finer: Int) {
  require finer > 0, 0 <= rival <= whole * finer

  spec factor = line.plan_dot(line) * finer
  spec part = nearest_part(line.plan_dot(offset), whole) * finer
  claim gap_squared(line, offset, factor, part) <= gap_squared(line, offset, factor, rival)

  along = line.plan_dot(offset)
  clamped_is_nearest(along * finer, whole * finer, part, rival)
}

proof fn clamped_is_nearest(along: Int, whole: Int, part: Int, rival: Int) {
  require 0 <= rival <= whole, part == nearest_part(along, whole)

  claim (part - along) * (part - along) <= (rival - along) * (rival - along)
}

pub proof fn Limit.clears_larger_margin(self, triangle: Triangle, margin: Int, larger: Int) {
  require @clears(triangle, margin), margin <= larger

  claim @clears(triangle, larger)

  prove every weights: Triple { not @is_poked_at(triangle, weights, larger) } by {
    @exceeds_smaller_margin(triangle.place(weights), margin, larger)
  }
}

proof fn Limit.exceeds_smaller_margin(self, place: Place, margin: Int, larger: Int) {
  claim if place.scale > 0 and margin <= larger and @is_exceeded_at(place, larger) {
    @is_exceeded_at(place, margin)
  }

  if place.scale <= 0 or margin > larger { return }
  offset = place.scaled.minus(@from.value().times(place.scale))
  @slope.exceeds_smaller_margin(
    @to.value().minus(@from.value()),
    offset,
    place.scale,
    margin,
    larger,
  )
}

proof fn Slope.exceeds_smaller_margin(
  self,
  line: Triple,
  offset: Triple,
  scale: Int,
  margin: Int,
  larger: Int,
) {
  require scale > 0, margin <= larger

  claim if @is_exceeded_over(line, offset, scale, larger) {
    @is_exceeded_over(line, offset, scale, margin)
  }

  length_squared = line.plan_dot(line)
  whole = length_squared * scale
  part = nearest_part(line.plan_dot(offset), whole)
  height = offset.z * length_squared - line.z * part
  @exceeded_by_higher(
    height - larger * whole,
    height - margin * whole,
    gap_squared(line, offset, length_squared, part),
  )
}

proof fn Slope.exceeded_by_higher(self, height: Int, higher: Int, distance_squared: Int) {
  require height <= higher

  claim if @is_exceeded_by(height, distance_squared) { @is_exceeded_by(higher, distance_squared) }
}

// The rule depends on where a place is, and not on the fraction that spells it.
pub proof fn Limit.ignores_spelling(self, place: Place, other: Place, margin: Int) {
  require place.scale > 0, other.scale > 0, place.is_at(other)

  claim @is_exceeded_at(place, margin) == @is_exceeded_at(other, margin)

  line = @to.value().minus(@from.value())
  offset = place.scaled.minus(@from.value().times(place.scale))
  other_offset = other.scaled.minus(@from.value().times(other.scale))
  @slope.ignores_factor(line, offset, place.scale, margin, other.scale)
  @slope.ignores_factor(line, other_offset, other.scale, margin, place.scale)
}

proof fn Slope.ignores_factor(
  self,
  line: Triple,
  offset: Triple,
  scale: Int,
  margin: Int,
  factor: Int,
) {
  require factor > 0

  claim @is_exceeded_over(line, offset.times(factor), scale * factor, margin)
    == @is_exceeded_over(line, offset, scale, margin)

  length_squared = line.plan_dot(line)
  whole = length_squared * scale
  part = nearest_part(line.plan_dot(offset), whole)
  height = offset.z * length_squared - line.z * part - margin * whole
  gap = gap_squared(line, offset, length_squared, part)

  scaled = offset.times(factor)
  scaled_whole = length_squared * (scale * factor)
  scaled_part = nearest_part(line.plan_dot(scaled), scaled_whole)

  prove line.plan_dot(scaled) == line.plan_dot(offset) * factor and scaled_whole == whole * factor
  prove scaled_part == part * factor
  gap_scales(line, offset, length_squared, part, factor)
  @comparison_scales(height, gap, factor)
}

proof fn gap_scales(line: Triple, offset: Triple, length_squared: Int, part: Int, factor: Int) {
  claim gap_squared(line, offset.times(factor), length_squared, part * factor)
    == gap_squared(line, offset, length_squared, part) * (factor * factor)
}

proof fn Slope.comparison_scales(self, height: Int, gap: Int, factor: Int) {
  require factor > 0

  claim @is_exceeded_by(height * factor, gap * (factor * factor)) == @is_exceeded_by(height, gap)
}

pub proof fn Limit.has_length(self) {
  claim @line().plan_dot(@line()) > 0

  @from.x.equals_by_value(@to.x)
  @from.y.equals_by_value(@to.y)
}
