// Reads back the report on a drawn lot, whose lines are named "side 0", "side 1" and so on.
import vectors { vec3 }
import ../model { Spot }

// One solid's part of a report. `penetration` is negative for a clearance.
pub data Entry { name: Text, passes: Bool, penetration: F64, at: Spot, line: Size }

pub fn read_entry(text: Str) -> Entry? {
  rows = text.lines()
  passes = rows[0].starts_with("PASS ")
  label = if passes { "  least clearance" } else { "  greatest penetration" }
  figure = try (try rows[1].strip_prefix(label)).trim().to_float()
  ["at", "x", x, "y", y, "z", z] = rows[2].replace(",", "").words().list() else return none
  ["lot", "line", "side", line] = rows[3].words().list() else return none
  if figure < 0.0 or (figure == 0.0 and not passes) { return none }
  Entry {
    name: try rows[0].strip_prefix(if passes { "PASS " } else { "FAIL " }),
    passes,
    penetration: if passes { -figure } else { figure },
    at: vec3(try x.to_float(), try y.to_float(), try z.to_float()),
    line: try line.to_int(),
  }
}

// One `through` row. Its stretches are in the units of src/sketch.tests.
pub data Row {
  solid: Text,
  line: Size,
  penetration: F64,
  stretches: List<(Int, Int)>,
  reasons: Text,
}

fn read_length(text: Str) -> Int? { 10 * (try text.replace(".", "").to_int()) }

pub fn read_row(solid: Str, text: Str) -> Row? {
  (figures, reasons) = text.cut('(')
  plain = figures.replace(",", "").replace(":", "").replace(" to ", " ")
  words = plain.words().list()
  ["through", "side", line, "by", penetration, ..] = words else return none
  var stretches = List<(Int, Int)>()
  for ends in words[5..].chunks(2) {
    stretches.push((try read_length(ends[0]), try read_length(ends[1])))
  }

  Row {
    solid,
    line: try line.to_int(),
    penetration: try penetration.to_float(),
    stretches,
    reasons: (reasons else "").trim_suffix(")"),
  }
}

// The parts of a report in sorted order, without their places or warnings.
pub fn parts_of(printed: Str) -> List<Text> {
  printed.split_text("\n\n")
    .map(part => {
      part.lines()
        .filter(row => not row.starts_with("  at ") and not row.starts_with("  warning "))
        .join("\n")
    })
    .sorted()
}
