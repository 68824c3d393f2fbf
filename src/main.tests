// Runs the real main on a simulated machine. The tests are in src/command/, a file for each
// subject, and they all use these helpers.
import server/scenarios { CommandResult, run_command, write_file }

// A test makes all its runs inside one call of this, since `stet test --thorough` only damages the
// files and arguments on the first machine that a test starts.
pub fn with_tool(scene: fn()) { scenarios.run(main, autostart: false, scene) }

// Writes the files `lot` and `building`, and runs a command line.
pub fn run_on(arguments: Str, lot_file: [u8], building_file: [u8]) -> CommandResult {
  write_file("lot", lot_file)
  write_file("building", building_file)
  run_command(arguments)
}

pub fn checked(lot_file: [u8], building_file: [u8], options: Str = "") -> CommandResult {
  run_on("lot building {options}", lot_file, building_file)
}

// A whole run that gives a report: the blocks of its solids and allowances, and the closing lines.
pub fn reported(blocks: Str, failing: Int, solids: Int) -> CommandResult {
  var stdout = "{blocks}\n\nSolids that fail: {failing} of {solids}.\n"
  stdout.add("Figures are within 0.0001 of the true ones, on the safe side.\n")
  if blocks.contains("\nALLOWANCE ") {
    stdout.add("A length used is a sum of stretches whose ends are rounded outward.\n")
  }

  CommandResult { exit_code: if failing == 0 { 0 } else { 1 }, stdout }
}

// A whole run that gives no verdict.
pub fn refused(message: Str) -> CommandResult {
  CommandResult { exit_code: 2, stderr: "daylight: {message}\n" }
}
