// Writes drawn limits and logs as files, and says what the command should print for them. That's
// worked out from the model and the drawn values, with none of the program's reading or wording.
import random { Rng }
import server/scenarios { CommandResult }
import ./command
import ./cooling { Verdict }
import ./curve { Reading }
import ./drawn { draw_cooking_limits, draw_limits, draw_pot, draw_readings }
import ./heating { Cooking }
import ./helpers { pick }
import ./history_model { Rise, Story, modeled_story }
import ./limits { Limits, Stage }
import ./model { StageOutcome }

// In `report`, the words of a line have one space between them.
pub data Case {
  arguments: Text,
  limits: Limits,
  stages_csv: Text,
  log_csv: Text,
  rows: List<LogRow>,
  report: Text,
  exit_code: Int,
}

pub fn Case.run(self, more_options: Str = "") -> CommandResult {
  command.run("{@arguments} {more_options}", @log_csv, @stages_csv)
}

// A row of the log, whose time is written `offset` ahead of UTC.
pub data LogRow { batch: Text, reading: Reading, offset: Duration = 0s, line: Int = 0 }

// Every log is within minutes of 08:00 UTC on 2027-03-14, when Chicago's clocks go forward.
fn midnight() -> Moment { Moment.from_seconds(1_804_982_400) }

fn chicago_offset(moment: Moment) -> Duration {
  if moment < midnight() + 8h { -6h } else { -5h }
}

pub fn draw_case(edit rng: Rng, is_cooked: Bool = false, is_brief: Bool = false) -> Case {
  limits = if is_cooked { draw_cooking_limits(edit rng) } else { draw_limits(edit rng) }
  origin = midnight() + 8h - 10s
  var rows = List<LogRow>()
  for batch in rng.sample(["soup", "Rice", "beans, red", "phở", "pho", "7"], rng.between(1, 6)) {
    readings = if is_cooked {
      draw_pot(edit rng, origin, limits)
    } else {
      draw_readings(edit rng, origin)
    }

    for reading in readings { rows.push(LogRow { batch, reading }) }
  }

  rng.shuffle(edit rows)
  log_csv = write_log(edit rng, edit rows)
  stage_lines = limits.stages.map(stage => {
    "{number(stage.start.units)},{number(stage.target.units)},{seconds(stage.allowed)}\n"
  })

  (report, exit_code) = expected_report(rows, limits, is_brief)
  max_gap = seconds(limits.max_gap)
  var arguments = "log.csv --stages stages.csv --max-gap {max_gap} --zone America/Chicago"
  if limits.cooking is some(cooking) {
    arguments.add(
      " --cooked {number(cooking.cooked.units)} --max-heating {seconds(cooking.max_heating)}"
    )
    if cooking.reheats > 0 or rng.chance(0.5) { arguments.add(" --reheats {cooking.reheats}") }
  }

  if is_brief { arguments.add(" --brief") }

  Case {
    arguments,
    limits,
    stages_csv: "start,target,allowed\n{stage_lines.join("")}",
    log_csv,
    rows,
    report,
    exit_code,
  }
}

// Spells the rows in various ways, and records the line and the offset that each was given.
fn write_log(edit rng: Rng, edit rows: List<LogRow>) -> Text {
  var order = [0, 1, 2, 3]
  rng.shuffle(edit order)
  ending = if rng.chance(0.5) { "\n" } else { "\r\n" }
  headings = ["Batch", "time", " TEMPERATURE", "note"]
  var text = order.map(at => headings[at]).join(",")
  for edit row in rows {
    text.add(ending)
    if rng.chance(0.1) { text.add(pick(edit rng, ["", ",,,"]) + ending) }

    suffix = pick(edit rng, ["", "Z", "+05:30"])
    row.offset = match suffix[..] {
      "" => chicago_offset(row.reading.time)
      "Z" => 0s
      else => 330m
    }

    row.line = text.count("\n") + 1
    cells = [
      "\"{pick(edit rng, ["", " "])}{row.batch}\"",
      "2027-03-14{pick(edit rng, [" ", "T"])}{time_of_day(row.reading.time, row.offset)}{suffix}",
      number(row.reading.temperature.units),
      pick(edit rng, ["", "70", "\"pans 1, 2\"", "\"the 2\"\" pans\""]),
    ]
    text.add(order.map(at => cells[at]).join(","))
  }

  text + pick(edit rng, ["", ending])
}

fn expected_report(rows: [LogRow], limits: Limits, is_brief: Bool) -> (Text, Int) {
  var names = List<Text>(), verdicts = List<Verdict>()
  for row in rows { names.push_unique(row.batch) }

  var text = "Cooling audit, allowing up to {seconds(limits.max_gap)} between readings\n"
  if limits.cooking is some(cooking) {
    text.add(
      "Cooked at {number(cooking.cooked.units)}, allowing up to {seconds(cooking.max_heating)} "
    )
    text.add(
      "of heating and {cooking.reheats} reheat{if cooking.reheats == 1 { "" } else { "s" }}\n"
    )
  }

  text.add("\n")
  for name in names {
    own = rows.filter(row => row.batch == name)
    story = modeled_story(own.map(row => row.reading), limits)
    verdicts.push(story.verdict)
    label = match story.verdict {
      :pass => "PASS"
      :too_slow => "FAIL (too slow)"
      :unproven => "FAIL (unproven)"
    }

    text.add("Batch {name}: {label}\nStage Start Target Took Allowed Result\n")
    text.add(rise_line("cook", story.cook, limits.cooking, is_brief))
    for cooling in story.coolings {
      for i, stage in limits.stages {
        outcome = cooling.stages[i] else continue
        text.add("{i + 1} {stage_line(stage, outcome, cooling.reheat is not none, is_brief)}\n")
      }

      text.add(rise_line("reheat", cooling.rise, limits.cooking, is_brief))
    }

    text.add("\n")
    if not is_brief {
      text.add("Line Time Temperature Note\n{timeline(own, limits.stages, story)}\n")
    }
  }

  passed = verdicts.count(verdict => verdict is :pass)
  text.add("{names.size} {if names.size == 1 { "batch" } else { "batches" }}: {passed} passed, ")
  text.add("{verdicts.count(verdict => verdict is :too_slow)} failed as too slow, ")
  text.add("{verdicts.count(verdict => verdict is :unproven)} failed as unproven\n")
  (text, if passed == names.size { 0 } else { 1 })
}

fn rise_line(name: Str, rise: Rise?, cooking: Cooking?, is_brief: Bool) -> Text {
  (some(timed), some(rules)) = (rise, cooking) else return ""
  taken = timed.until - timed.since
  "{name} {number(timed.start.units)} {number(rules.cooked.units)} {took(taken, is_brief)} "
    + "{seconds(rules.max_heating)} {if taken > rules.max_heating { "too slow" } else { "in time" }}\n"
}

fn stage_line(stage: Stage, outcome: StageOutcome, is_earlier: Bool, is_brief: Bool) -> Text {
  start = number(stage.start.units)
  target = number(stage.target.units)
  var findings = List<Text>()
  if outcome.has_wide_gap { findings.push("gap too wide") }
  if outcome.taken > stage.allowed { findings.push("too slow") }
  if outcome.start is :before_log { findings.push("log begins below {start}") }
  if outcome.start is :after_log {
    findings.push("log never gets down to {start}")
  } else if outcome.finish is :after_log and not is_earlier {
    findings.push("log ends above {target}")
  }

  is_finished = outcome.finish is :at(_)
  if findings.is_empty() {
    findings.push(if is_finished { "in time" } else { "reheated in time" })
  }

  logged = if outcome.start is :at(_) and (is_finished or is_earlier) { "" } else { " logged" }
  "{start} {target} {took(outcome.taken, is_brief)}{logged} {seconds(stage.allowed)} "
    + findings.join(", ")
}

// Counts minutes until they cover the time.
fn took(taken: Duration, is_brief: Bool) -> Text {
  if not is_brief { return seconds(taken) }
  var minutes = 0
  while minutes * 1m < taken { minutes += 1 }
  "{minutes}m"
}

// Goes through the moments at which anything happens. A crossing is shown in the offset of the
// reading above it, or else in that of the one below.
fn timeline(rows: [LogRow], stages: [Stage], story: Story) -> Text {
  var moments = List<Moment>()
  for row in rows { moments.push_unique(row.reading.time) }
  for timed in story.coolings.flat_map(cooling => cooling.stages.filter_map(stage => stage)) {
    for mark in [timed.start, timed.finish] {
      if mark is :at(moment) { moments.push_unique(moment) }
    }
  }

  began = rows.map(row => row.reading.time).min() else panic("a batch has a row")
  var text = "", previous: LogRow? = none
  for moment in moments.sorted() {
    for row in rows_at(rows, moment) {
      note = if previous is some(before) { note_on(row, before, stages, story) } else { "" }
      line = "{row.line} {stamp(moment, row.offset)} {number(row.reading.temperature.units)} {note}"
      text.add("{line.trim()}\n")
      previous = row
    }

    when = stamp(moment, (previous else rows_at(rows, began)[0]).offset)
    for cooling in story.coolings {
      for i, stage in stages {
        timed = cooling.stages[i] else continue
        if timed.start == :at(moment) {
          text.add("{when} {number(stage.start.units)} stage {i + 1} starts\n")
        }

        if timed.finish == :at(moment) {
          text.add("{when} {number(stage.target.units)} stage {i + 1} finishes\n")
        }
      }
    }

    for gap in story.coolings.flat_map(cooling => cooling.gaps).filter(gap => gap.since == moment) {
      text.add("gap too wide: no reading for {seconds(gap.until - moment)}\n")
    }
  }

  text
}

// The warmest comes first, and equal ones stay in the file's order.
fn rows_at(rows: [LogRow], moment: Moment) -> List<LogRow> {
  rows.filter(row => row.reading.time == moment).sorted_by(row => -row.reading.temperature.units)
}

fn note_on(row: LogRow, before: LogRow, stages: [Stage], story: Story) -> Text {
  if before.reading.time == row.reading.time { return "same time as line {before.line}" }
  if story.cook?.until == row.reading.time { return "cooked" }
  if story.cook is some(cook) and row.reading.time < cook.until { return "" }
  if story.coolings.any(cooling => cooling.reheat == row.reading.time) { return "reheated" }
  var passed = List<Int>()
  for stage in stages {
    if before.reading.temperature <= stage.target and row.reading.temperature > stage.target {
      passed.push_unique(stage.target.units)
    }
  }

  passed.map(units => "back above {number(units)}").join(", ")
}

pub fn number(millionths: Int) -> Text {
  size = millionths.abs()
  var text =
    "{if millionths < 0 { "-" } else { "" }}{size / 1_000_000}.{(size % 1_000_000).zero_pad(6)}"
  while text.ends_with("0") { text.truncate(text.size - 1) }
  text.trim_suffix(".")
}

// Nothing that's drawn lasts an hour.
pub fn seconds(duration: Duration) -> Text {
  rest = "{number((duration % 1m).micros())}s"
  if duration < 1m { rest } else { "{duration / 1m}m {rest}".trim_suffix(" 0s") }
}

fn time_of_day(moment: Moment, offset: Duration) -> Text {
  since = moment + offset - midnight()
  micros = (since % 1s).micros()
  fraction = if micros == 0 {
    ""
  } else if micros % 1000 == 0 {
    ".{(micros / 1000).zero_pad(3)}"
  } else {
    ".{micros.zero_pad(6)}"
  }

  [since / 1h, since % 1h / 1m, since % 1m / 1s].map(part => part.zero_pad(2)).join(":") + fraction
}

fn stamp(moment: Moment, offset: Duration) -> Text {
  minutes = (offset / 1m).abs()
  sign = if offset < 0s { "-" } else { "+" }
  from_utc = "{sign}{(minutes / 60).zero_pad(2)}:{(minutes % 60).zero_pad(2)}"
  "2027-03-14 {time_of_day(moment, offset)} {from_utc}"
}
