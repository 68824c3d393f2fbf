// daylight [--up y] [--lines] [--lot-unit UNIT --building-unit UNIT] LOT BUILDING
import cli
import io
import system
import ./building { Drawing }
import ./conversion { Conversion, Unit }
import ./inspection
import ./lot
import ./report { Report }
import ./source { Mistake }

// Checks a building against the daylight planes that rise from its lot's lines.
// Exits with 0 if every solid passes or is allowed, 1 if any fails, and 2 if a file can't be used.
data Options {
  lot: cli.File,         // the lot's corners, lines and allowances
  building: cli.File,    // the solids, as a Wavefront OBJ file
  up: building.Up = :z,  // the axis that points up in BUILDING
  lines: Bool,           // list every line that each solid pokes through, and where along it
  lot_unit: Text?,       // the unit of LOT and the report: mm, cm, m, in or ft
  building_unit: Text?,  // the unit of BUILDING, which is converted to LOT's (give both or neither)
}

Options is cli.Cli {
  lot as "LOT",
  building as "BUILDING",
  up as "--up",
  lines as "--lines",
  lot_unit as "--lot-unit UNIT",
  building_unit as "--building-unit UNIT"
}

type Refusal { message: Text }

// The units are read as text, since cli's message for a wrong choice wouldn't quote it.
fn Options.conversion(self) -> Conversion {
  claim match (@building_unit, @lot_unit) {
    (none, none) => succeeds and result.from == result.to
    (some(drawn), some(surveyed)) => if succeeds {
      (any unit in Unit.all { unit.symbol == drawn and unit.size == result.from })
        and any unit in Unit.all { unit.symbol == surveyed and unit.size == result.to }
    }
    else => fails
  }

  match (@building_unit, @lot_unit) {
    (none, none) => Conversion {}
    (some(drawn), some(surveyed)) => Conversion {
      to: unit_named("--lot-unit", surveyed).size,
      from: unit_named("--building-unit", drawn).size,
    }
    (some(_), none) => fail Refusal { message: "--lot-unit is missing: give both units or neither" }
    (none, some(_)) => fail Refusal {
      message: "--building-unit is missing: give both units or neither",
    }
  }
}

fn unit_named(option: Str, symbol: Str) -> Unit {
  Unit.all.first_where(unit => unit.symbol == symbol) else {
    known = Unit.all.map(unit => unit.symbol).join(", ")
    fail Refusal { message: "{option} has to be one of {known}, but found \"{symbol}\"" }
  }
}

fn read(file: cli.File) -> Text {
  // The text loses none of the file's bytes.
  claim if succeeds {
    any io.read(path, _) returned bytes {
      path == file.path() and system.encode_file_name(result) == bytes
    }
  }

  bytes = io.read(file.path()) catch e { fail Refusal { message: "{e.unquoted()}" } }

  // Exporters write names in various encodings. This escapes any byte that isn't UTF-8, so that
  // different names stay different.
  system.decode_file_name(bytes)
}

fn located(file: cli.File, mistake: Mistake) -> Refusal {
  place = if mistake.line is some(line) { "{file.text()}:{line}" } else { "{file.text()}" }
  Refusal { message: "{place}: {mistake.message}" }
}

fn check(options: Options) -> Report {
  claim if succeeds {
    any read(lot_file) returned lot_text {
      lot_file == options.lot and any read(building_file) returned building_text {
        building_file == options.building
          and lot.parse(lot_text) returns site
          and options.conversion() returns converting
          and building.parse(building_text, max(4, site.places()), Drawing {
            up: options.up,
            conversion: converting,
          }) returns proposal
          and result.is_true_of(site, site.limits(proposal.grid), proposal, options.lines)
      }
    }
  }

  drawing = Drawing { up: options.up, conversion: options.conversion() }
  site = lot.parse(read(options.lot)) catch Mistake(mistake) { fail located(options.lot, mistake) }
  places = max(report.places, site.places())
  proposal = building.parse(read(options.building), places, drawing) catch Mistake(mistake) {
    fail located(options.building, mistake)
  }

  site.allowances.check_names(proposal) catch mistake { fail located(options.lot, mistake) }
  inspection.check(site, proposal, options.lines) catch mistake {
    fail located(options.building, mistake)
  }
}

fn main() -> u8 {
  claim before check(checked) {
    any cli.read<Options>(_, _, _, _, _) returned asked { checked == asked }
  }

  claim if cli.read<Options> returned _ { check.calls.size == 1 }

  // Unless output is lost, it prints the report, and exits with 0 exactly when no solid fails.
  claim every check(_) returned outcome {
    result == 3
      or (io.printed() == outcome.wording()
        and result == if outcome.entries.any(entry => entry.is_failing()) { 1 } else { 0 })
  }

  claim if check returned _ { (result == 3) == (io.write_stdout failed _) }

  // A file or a unit that can't be used gets no verdict.
  claim if check failed _ { result == 2 and io.write_stdout never called }

  options = cli.read<Options>("daylight") catch e { return cli.report(e) }
  outcome = check(options) catch bad {
    return io.report(2, "daylight: {system.unquoted_line(bad.message)}")
  }

  io.write_stdout(outcome.text()) catch e { return io.report(3, "daylight: output was lost: {e}") }
  if outcome.failures() == 0 { 0 } else { 1 }
}
