// Checks one solid against a lot's limits, and rounds what's found to the report's steps.
import big { Integer }
import ./building { Solid }
import ./cuts { Searched }
import ./exact { Place, Triple }
import ./face { Face }
import ./geometry { Point, Triangle, Vector, has_place }
import ./limit { Limit }
import ./number { quotient_rounded_up }
import ./outline
import ./region { is_on_face }
import ./worst { is_clear }

// Its lengths are in steps.
pub data Verdict {
  passes: Bool,
  penetration: Integer,  // which is zero or negative for a clearance
  place: Vector,
  line: Size,
  has_corner_outside: Bool,
  leeway_steps: Integer?,  // the solid's leeway, rounded up, if it's a step or more
}

pub spec fn Verdict.is_true_of(self, solid: Solid, limits: [Limit], step: Int) -> Bool {
  opaque
  steps = @penetration.value()
  @passes == is_clear(limits, solid.surface(), 0)
    and @passes == (steps <= 0)
    and is_clear(limits, solid.surface(), steps * step)
    and @line < limits.size
    and any triangle in solid.surface() {
      any weights: Triple {
        limits[@line].is_poked_at(triangle, weights, (steps - 1) * step)
          and rounds_to(triangle.place(weights), @place.value(), step)
      }
    }
}

pub spec fn rounds_to(place: Place, steps: Triple, step: Int) -> Bool {
  opaque
  divisor = place.scale * step
  is_nearest(steps.x, place.scaled.x, divisor)
    and is_nearest(steps.y, place.scaled.y, divisor)
    and is_nearest(steps.z, place.scaled.z, divisor)
}

pub spec fn is_nearest(quotient: Int, dividend: Int, divisor: Int) -> Bool {
  -divisor <= 2 * (quotient * divisor - dividend) <= divisor
}

// The harm that must never happen, in terms of faces and not triangles: a point of a face is above
// a limit though its solid passes, or is further above than the figure.
pub proof fn Verdict.hides_nothing(
  self,
  solid: Solid,
  limits: [Limit],
  step: Int,
  face: Face,
  limit: Limit,
  place: Place,
) {
  require @is_true_of(solid, limits, step), solid.faces.has(face), limits.has(limit)
  require is_on_face(face.written, place)

  claim if limit.is_exceeded_at(place, 0) { not @passes }
  claim not limit.is_exceeded_at(place, @penetration.value() * step)

  region.cut_covers_face(face.written, face.surface(), place)
  solid_has_place(solid, face, place)
  worst.place_is_clear(limit, solid.surface(), place, @penetration.value() * step)
}

// Fails if the cut of a face that's out of flat decides whether the solid passes.
pub fn judge(solid: Solid, limits: [Limit], boundary: [Vector], step: Integer) -> Verdict {
  claim if succeeds { result.is_true_of(solid, limits, step.value()) }
  claim if every face in solid.faces { face.warp is none } { succeeds }

  Searched { triangles, found, leeway } = cuts.search(limits, solid, step)
  place = rounded(triangles[found.triangle].at(found.depth.weights), step)
  Verdict {
    passes: found.passes(),
    penetration: found.depth.steps,
    place,
    line: found.limit,
    has_corner_outside: has_corner_outside(solid, boundary),
    leeway_steps: if leeway.compare(step) >= 0 { quotient_rounded_up(leeway, step) } else { none },
  }
}

// A building that's drawn from the wrong origin is far from every line, and so it passes easily.
fn has_corner_outside(solid: Solid, boundary: [Vector]) -> Bool {
  solid.faces.any(face => face.corners.any(corner => not outline.contains(boundary, corner)))
}

fn rounded(point: Point, step: Integer) -> Vector {
  proved require point.scale.value() > 0 and step.value() > 0
  claim rounds_to(point.value(), result.value(), step.value())

  divisor = point.scale.mul(step)
  Vector {
    x: nearest(point.scaled.x, divisor),
    y: nearest(point.scaled.y, divisor),
    z: nearest(point.scaled.z, divisor),
  }
}

fn nearest(dividend: Integer, divisor: Integer) -> Integer {
  proved require divisor.value() > 0
  claim is_nearest(result.value(), dividend.value(), divisor.value())

  dividend.div_rounded(divisor, :half_even) else panic("the divisor isn't zero")
}

proof fn solid_has_place(solid: Solid, face: Face, place: Place) {
  require solid.faces.has(face), has_place(face.surface(), place)

  claim has_place(solid.surface(), place)
}
