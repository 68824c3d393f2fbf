// daylight [--up y] LOT BUILDING
import cli
import io
import system
import ./building
import ./lot
import ./report { Report }
import ./source { Mistake }

// Checks a building against the daylight planes that rise from its lot's lines.
// Exits with 0 if every solid passes, 1 if any fails, and 2 if a file can't be used.
data Options {
  lot: cli.File,         // the lot's corners and lines
  building: cli.File,    // the solids, as a Wavefront OBJ file
  up: building.Up = :z,  // the axis that points up in BUILDING
}

Options is cli.Cli { lot as "LOT", building as "BUILDING", up as "--up" }

type BadFile { message: Text }

fn read(file: cli.File) -> Text {
  bytes = io.read(file.path()) catch e { fail BadFile { message: "{e.unquoted()}" } }

  // Exporters write names and comments in various encodings, which can't affect a verdict.
  bytes.utf8_lossy()
}

fn located(file: cli.File, mistake: Mistake) -> BadFile {
  place = if mistake.line is some(line) { "{file.text()}:{line}" } else { "{file.text()}" }
  BadFile { message: "{place}: {mistake.message}" }
}

fn check(options: Options) -> Report {
  site = lot.parse(read(options.lot)) catch Mistake(mistake) { fail located(options.lot, mistake) }
  places = max(report.places, site.places())
  {
    proposal = building.parse(read(options.building), places, options.up)
    report.check(site, proposal)
  } catch Mistake(mistake) {
    fail located(options.building, mistake)
  }
}

fn main() -> u8 {
  options = cli.read<Options>("daylight") catch e { return cli.report(e) }
  outcome = check(options) catch bad {
    return io.report(2, "daylight: {system.unquoted_line(bad.message)}")
  }

  io.write_stdout(outcome.text()) catch e { return io.report(3, "daylight: output was lost: {e}") }
  if outcome.failures() == 0 { 0 } else { 1 }
}
