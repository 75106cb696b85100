// Runs the real main on logs that have no reading for a while, above the highest start.
import server/scenarios { CommandResult, run_command, write_file }
import ./main

const stages: [u8] = embed "../examples/stages.csv"
const usual = "log.csv --stages stages.csv --max-gap 1h --zone UTC"

// The first day's logger stopped while its pot was hot.
const two_pots = """
  batch,time,temperature
  rice,2027-01-05 14:00,170
  rice,2027-01-05 14:30,150
  rice,2027-01-06 14:00,170
  rice,2027-01-06 14:30,135
  rice,2027-01-06 15:30,70
  rice,2027-01-06 16:30,41

  """

fn with_log(log: Str, scene: fn()) {
  files = [("stages.csv", stages), ("log.csv", log.bytes)]
  scenarios.run(main.main, autostart: false, files: files, scene)
}

fn refused(batch: Str, width: Str, start: Str, lines: (Int, Int), limit: Str) -> CommandResult {
  CommandResult {
    exit_code: 2,
    stderr: "cooling-audit: log.csv, line {lines.1}: \"{batch}\" has no reading for {width} "
      + "while above {start}, from line {lines.0} to line {lines.1}: "
      + "that's longer than --max-hot-gap, which is {limit}\n",
  }
}

test "a pot that was never logged cooling doesn't pass when its name is reused" with scenarios {
  with_log(two_pots, () => {
    expect run_command(usual) == refused("rice", "23h 30m", "135", (3, 4), "4h")
  })
}
