// Checks each solid against the lot, and words the result.
import big { Integer }
import printf
import ./building { Building, Solid }
import ./cuts
import ./face { Flaw }
import ./geometry { Point, Vector }
import ./lot { Lot }
import ./number { Number, power_of_ten, quotient_rounded_up }
import ./outline
import ./source { Mistake }
import ./worst

// Figures have this many decimal places, so the tolerance is 0.0001.
pub const places = 4

pub data Report { text: Text, passes: Bool }

// The building's unit has to be fine enough for the lot and for the report.
pub fn check(site: Lot, proposal: Building) -> Report {
  require proposal.places >= max(places, site.places())

  limits = site.limits(proposal.places)
  boundary = site.corners(proposal.places)
  step = power_of_ten(proposal.places - places)
  var text = "", failures = 0
  for solid in proposal.solids {
    triangles = solid.triangles()
    found = worst.find(limits, triangles, step)
    if cuts.deciding_face(limits, solid.faces, found.depth.steps, step) is some(index) {
      fail Mistake { line: solid.faces[index].written_on, message: Flaw.undecided.message }
    }

    if not found.passes() { failures += 1 }

    (verdict, label) = if found.passes() {
      ("PASS", "least clearance")
    } else {
      ("FAIL", "greatest penetration")
    }

    text.add("{verdict} {printf.replace_control_chars(solid.name)}\n")
    text.add(row(label, figure(found.depth.steps.abs())))
    text.add(row("at", location(triangles[found.triangle].at(found.depth.weights), step)))
    text.add(row("lot line", printf.replace_control_chars(site.name(found.limit))))
    if has_corner_outside(solid, boundary) {
      text.add(row("warning", "has a corner outside the lot"))
    }

    leeway = cuts.leeway(limits, solid.faces)
    if leeway.compare(step) >= 0 {
      most = figure(quotient_rounded_up(leeway, step))
      text.add(
        row("warning", "has a face that isn't flat, so the figure may be {most} further off")
      )
    }

    text.add("\n")
  }

  text.add("Solids that fail: {failures} of {proposal.solids.size}.\n")
  text.add("Figures are within {figure(Integer.from_int(1))} of the true ones, on the safe side.\n")
  Report { text, passes: failures == 0 }
}

// A building that's drawn from the wrong origin is far from every line, and so it passes easily.
fn has_corner_outside(solid: Solid, boundary: [Vector]) -> Bool {
  solid.faces.any(face => face.corners.any(corner => not outline.contains(boundary, corner)))
}

fn row(label: Str, value: Str) -> Text { "  {label.pad_end(22)}{value}\n" }

fn figure(steps: Integer) -> Text { Number { digits: steps, places }.text() }

fn location(point: Point, step: Integer) -> Text {
  divisor = point.scale.mul(step)
  "x {rounded(point.scaled.x, divisor)}, y {rounded(point.scaled.y, divisor)}, "
    + "z {rounded(point.scaled.z, divisor)}"
}

fn rounded(dividend: Integer, divisor: Integer) -> Text {
  figure(dividend.div_rounded(divisor, :half_even) else panic("a point's weights aren't all zero"))
}
