// Writes what src/sketch.tests draws as a lot file and a building file.
import random { Rng }
import ./sketch { Line, Mark, Panel, Permit, one }

fn decimal_text(length: Int) -> Text {
  var text = (F64(length) / F64(one)).to_fixed(5)
  while text.ends_with("0") { _ = text.pop() }
  text.trim_suffix(".")
}

pub fn lot_file(lines: [Line], permits: [Permit] = []) -> Text {
  var file = ""
  for index, line in lines {
    Mark { x, y, z } = line.corner
    file.add("corner {decimal_text(x)} {decimal_text(y)} ground {decimal_text(z)}\n")
    file.add("line side {index} start {decimal_text(line.start)} slope {line.slope_text}\n")
  }

  file + permits_text(permits)
}

fn permits_text(permits: [Permit]) -> Text {
  var file = ""
  for index, permit in permits {
    height = permit.height.map(amount => decimal_text(amount)) else "any"
    length = permit.length.map(amount => decimal_text(amount)) else "any"
    file.add("allowance permit {index} height {height} length {length}\n")
    for solid in permit.solids { file.add("solid {solid}\n") }
    for line in permit.on { file.add("on side {line}\n") }
  }

  file
}

// Each face starts at any of its corners, may repeat one, and numbers them in any of OBJ's ways.
pub fn building_file(edit rng: Rng, panels: [Panel], is_y_up: Bool) -> Text {
  has_objects = rng.below(2) == 0
  var file = "", vertex_count = 0
  for panel in panels {
    file.add(
      if has_objects { "o {panel.solid}\ng part {rng.below(2)}\n" } else { "g {panel.solid}\n" }
    )
    corners = panel.corners()
    for corner in corners {
      (y, z) = if is_y_up { (corner.z, -corner.y) } else { (corner.y, corner.z) }
      file.add("v {decimal_text(corner.x)} {decimal_text(y)} {decimal_text(z)}\nvn 0 0 1\n")
    }

    first = rng.below(corners.size)
    file.add("f")
    for i in 0..corners.size + rng.below(2) {
      at = (first + i) % corners.size
      word = [" {vertex_count + at + 1}", " {at - corners.size}//1"][rng.below(2)]
      file.add(word.repeat(if rng.below(8) == 0 { 2 } else { 1 }))
    }

    file.add("\n")
    vertex_count += corners.size
  }

  file
}
