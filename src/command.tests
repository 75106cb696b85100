// The harness for tests of the whole command, which runs the real main on a simulated machine.
import server/scenarios { CommandResult, run_command }
import ./main

pub const example_stages: [u8] = embed "../examples/stages.csv"
pub const example_log: [u8] = embed "../examples/log.csv"

pub const in_utc = "log.csv --stages stages.csv --max-gap 1h --zone UTC"
pub const in_chicago = "log.csv --stages stages.csv --max-gap 1h --zone America/Chicago"

pub fn with_files(log: [u8], stages: [u8], scene: fn()) {
  files = [("log.csv", log), ("stages.csv", stages)]
  scenarios.run(main.main, autostart: false, files: files, scene)
}

// Runs the command once, on a machine that has just log.csv and stages.csv.
pub fn run(arguments: Str, log: [u8], stages: [u8] = example_stages) -> CommandResult {
  var outcome: CommandResult? = none
  with_files(log, stages, () => { outcome = run_command(arguments) })
  outcome else panic("the scene always runs")
}

pub fn refused(message: Str) -> CommandResult {
  CommandResult { exit_code: 2, stderr: "cooling-audit: {message}\n" }
}

pub fn reported(exit_code: Int, report: Str) -> CommandResult {
  CommandResult { exit_code, stdout: report }
}
