// The command line: reads the two files, audits each batch and prints the report.
import cli
import io
import system
import tzdata
import zone { Zone }
import ./audit { Limits, Verdict, audit }
import ./log_file { Batch }
import ./report
import ./sheet { BadInput }
import ./stages_file

const all_passed: u8 = 0
const some_failed: u8 = 1
const bad_input: u8 = 2
const output_lost: u8 = 3

type MaxGap = Duration where it > 0s, "has to be longer than zero"

// Checks cooked-food temperature logs against staged cooling limits. Exits with 0 if every batch
// passes, with 1 if any fails, and with 2 if the input can't be used.
data Options {
  log: cli.File,     // CSV with the columns batch, time and temperature
  stages: cli.File,  // CSV with the columns start, target and allowed
  max_gap: MaxGap,   // the longest acceptable time between readings, such as 30m
  zone: Text?,       // the time zone of times with no UTC offset, such as America/Chicago
}

Options is cli.Cli {
  log as "LOG", stages as "--stages FILE", zone as "--zone NAME"
}

type Refusal { message: Text }

fn load_zone(name: Str) -> Zone {
  tzdata.load(name) else fail Refusal {
    message: "--zone isn't the name of a time zone, such as America/Chicago or UTC",
  }
}

fn load<T: Owned>(file: cli.File, parse: fn(Str) -> T fails BadInput) -> T {
  text = io.read_text(file.path()) catch e { fail Refusal { message: e.unquoted() } }
  parse(text) catch e {
    place = if e.line is some(line) { "{file.text()}, line {line}" } else { "{file.text()}" }
    fail Refusal { message: "{place}: {e.message}" }
  }
}

fn load_inputs(options: Options) -> (Limits, List<Batch>) {
  kitchen = if options.zone is some(name) { some(load_zone(name)) } else { none }
  stages = load(options.stages, stages_file.parse)
  batches = load(options.log, text => log_file.parse(text, kitchen))
  (Limits { stages, max_gap: options.max_gap }, batches)
}

fn print_audits(batches: [Batch], limits: Limits) -> List<Verdict> {
  var verdicts = List<Verdict>()
  io.with_stdout(print => {
    print(report.heading(limits.max_gap))
    for batch in batches {
      checked = audit(batch.entries.map(entry => entry.reading), limits)
      print(report.section(batch, checked))
      verdicts.push(checked.verdict)
    }

    print(report.summary(verdicts))
  })

  verdicts
}

fn main() -> u8 {
  options = cli.read<Options>("cooling-audit", reject_repeats: true) catch e {
    return cli.report(e)
  }

  (limits, batches) = load_inputs(options) catch e {
    return io.report(bad_input, "cooling-audit: {system.unquoted_line(e.message)}")
  }

  verdicts = print_audits(batches, limits) catch e {
    return io.report(output_lost, "cooling-audit: the report is incomplete: {e}")
  }

  if verdicts.all(verdict => verdict is :pass) { all_passed } else { some_failed }
}
