// The command line: reads the two files, audits each batch and prints the report.
must only panic explicitly

import cli
import io
import system
import tzdata
import zone { Zone }
import ./batch { Batch }
import ./batch_names { has_distinct_names }
import ./cooling { Verdict }
import ./heating { Cooking, Reheats }
import ./history { History, follow }
import ./hot_gaps { has_no_hot_gap }
import ./limits { Limits }
import ./log_file { LogRules }
import ./probe { ProbeRange }
import ./report { Form }
import ./sheet { BadInput }
import ./stages_file
import ./units { Temperature }
import ./wording { degrees }

const all_passed: u8 = 0
const some_failed: u8 = 1
const bad_input: u8 = 2
const output_lost: u8 = 3

type TimeLimit = Duration where it > 0s, "has to be longer than zero"

// Checks cooked-food temperature logs against staged cooling limits. Exits with 0 if every batch
// passes, with 1 if any fails, and with 2 if the input can't be used.
data Options {
  log: cli.File,  // CSV with the columns batch, time and temperature
  stages: cli.File,  // CSV with the columns start, target and allowed
  max_gap: TimeLimit,  // the longest acceptable time between readings, such as 30m
  max_hot_gap: TimeLimit = 4h,  // the longest time between readings above the highest start
  zone: Text?,  // the time zone of times with no UTC offset, such as America/Chicago
  coldest: Temperature = -100,  // the lowest reading to believe, in the log's own scale
  hottest: Temperature = 500,  // the highest reading to believe, in the log's own scale
  cooked: Temperature?,  // the temperature at which food is hot, to follow it through its cook
  max_heating: TimeLimit?,  // the longest acceptable time to get food up to --cooked
  reheats: Reheats?,  // how many reheats may restart a batch's clocks, which is 0 if left out
  brief: Bool,  // leave out the readings, and round each time taken up to a whole minute
}

Options is cli.Cli {
  log as "LOG",
  stages as "--stages FILE",
  zone as "--zone NAME",
  coldest as "--coldest TEMP",
  hottest as "--hottest TEMP",
  cooked as "--cooked TEMP",
  reheats as "--reheats N"
}

type Refusal { message: Text }

fn load_zone(name: Str) -> Zone {
  // These are zones too, but not the ones that people mean. EST never changes its clocks.
  if name is "CET" | "EET" | "EST" | "GMT" | "HST" | "MST" {
    fail Refusal {
      message: "places that use {name} change their clocks differently, "
        + "so give --zone a place, such as America/Chicago, or UTC",
    }
  }

  tzdata.load(name) else fail Refusal {
    message: "--zone isn't the name of a time zone, such as America/Chicago or UTC",
  }
}

fn load<T: Owned>(file: cli.File, parse: fn(Str) -> T fails BadInput) -> T {
  text = io.read_text(file.path()) catch e { fail Refusal { message: e.unquoted() } }
  parse(text) catch e {
    place = if e.line is some(line) { "{file.text()}, line {line}" } else { "{file.text()}" }
    fail Refusal { message: "{place}: {e.message}" }
  }
}

fn read_cooking(options: Options) -> Cooking? {
  match (options.cooked, options.max_heating) {
    (some(cooked), some(max_heating)) => {
      Cooking { cooked, max_heating, reheats: options.reheats else 0 }
    }
    (some(_), none) => fail Refusal { message: "--cooked needs --max-heating" }
    (none, some(_)) => fail Refusal { message: "--max-heating needs --cooked" }
    (none, none) if options.reheats is not none => {
      fail Refusal { message: "--reheats needs --cooked and --max-heating" }
    }
    (none, none) => none
  }
}

fn load_inputs(options: Options) -> (Limits, List<Batch>) {
  cooking = read_cooking(options)
  local_zone = if options.zone is some(name) { some(load_zone(name)) } else { none }
  stages = load(options.stages, stages_file.parse)
  if cooking is some(rules)
      and stages.first_where(stage => stage.start >= rules.cooked) is some(stage) {
    fail Refusal {
      message: "--cooked has to be above every stage's start, and one starts at {degrees(stage.start)}",
    }
  }

  limits = Limits { stages, max_gap: options.max_gap, cooking }
  log_rules = LogRules {
    local_zone,
    believed: ProbeRange { coldest: options.coldest, hottest: options.hottest },
    max_hot_gap: options.max_hot_gap,
  }

  (limits, load(options.log, text => log_file.parse(text, log_rules, limits)))
}

fn audit_batch(batch: Batch, limits: Limits) -> History {
  // The claims below use this function, so this one says that it leaves out no reading.
  claim result == follow(batch.entries.map(entry => entry.reading), limits)

  follow(batch.entries.map(entry => entry.reading), limits)
}

fn print_audits(batches: [Batch], limits: Limits, form: Form) -> List<Verdict> {
  claim if succeeds {
    result == batches.map(batch => audit_batch(batch, limits).verdict)
  }

  // Each batch is reported once and in order, with its own audit, and then they're all counted.
  claim if succeeds {
    io.printed()
      == report.heading(limits).bytes
        + batches.flat_map(batch => report.section(batch, audit_batch(batch, limits), form).bytes)
        + report.summary(result).bytes
  }

  io.with_stdout(print => print(report.heading(limits)))
  verdicts = print_sections(batches, limits, form)
  io.with_stdout(print => print(report.summary(verdicts)))
  verdicts
}

// This is split from `print_audits` for the proof. A loop inside `with_stdout` can't have an
// invariant about the output, so it needs a function of its own to claim what it prints.
fn print_sections(batches: [Batch], limits: Limits, form: Form) -> List<Verdict> {
  claim if succeeds {
    result == batches.map(batch => audit_batch(batch, limits).verdict)
  }

  claim if succeeds {
    io.printed()
      == batches.flat_map(batch => report.section(batch, audit_batch(batch, limits), form).bytes)
  }

  var verdicts = List<Verdict>()
  io.with_stdout(print => {
    for batch in batches {
      checked = audit_batch(batch, limits)
      print(report.section(batch, checked, form))
      verdicts.push(checked.verdict)
    }
  })

  verdicts
}

fn main() -> u8 {
  // Given a good command line, all that was read is audited, unless the files can't be used.
  claim cli.read<Options> failed _ or load_inputs failed _ or print_audits called
  claim before print_audits(batches, limits, _) {
    any load_inputs(_) returned inputs { inputs == (limits, batches) }
  }

  // No verdict rests on a reading that's colder or hotter than the user said to believe.
  claim before print_audits(batches, _, _) {
    any cli.read<Options> returned options {
      every batch in batches {
        every entry in batch.entries {
          options.coldest <= entry.reading.temperature <= options.hottest
        }
      }
    }
  }

  // No batch in a report goes unlogged for longer than the user allowed, above every stage's start.
  claim before print_audits(batches, limits, _) {
    any cli.read<Options> returned options {
      every batch in batches { has_no_hot_gap(batch, limits.stages, options.max_hot_gap) }
    }
  }

  // No two batches in a report have names that differ only in case, spaces or an accent's encoding.
  claim before print_audits(batches, _, _) { has_distinct_names(batches) }

  // The report is brief just when that was asked for.
  claim before print_audits(_, _, form) {
    any cli.read<Options> returned options { (form is :brief) == options.brief }
  }

  // The exit codes are written out, since scripts rely on these numbers.
  claim if load_inputs failed _ { result == 2 and print_audits never called }
  claim if print_audits failed _ { result == 3 }
  claim every print_audits(batches, limits, _) returned _ {
    result == if batches.all(batch => audit_batch(batch, limits).verdict is :pass) { 0 } else { 1 }
  }

  options = cli.read<Options>("cooling-audit", reject_repeats: true) catch e {
    return cli.report(e)
  }

  (limits, batches) = load_inputs(options) catch e {
    return io.report(bad_input, "cooling-audit: {system.unquoted_line(e.message)}")
  }

  form: Form = if options.brief { :brief } else { :full }
  verdicts = print_audits(batches, limits, form) catch e {
    return io.report(output_lost, "cooling-audit: the report is incomplete: {e}")
  }

  if verdicts.all(verdict => verdict is :pass) { all_passed } else { some_failed }
}
