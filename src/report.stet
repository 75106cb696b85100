// Lays out the results for a person to read.
import printf
import unicode
import ./audit { Audit, StageResult, Verdict }
import ./log_file { Batch }
import ./timeline
import ./wording { degrees, length }

pub fn heading(max_gap: Duration) -> Text {
  require max_gap >= 0s

  "Cooling audit, allowing up to {length(max_gap)} between readings\n\n"
}

pub fn section(batch: Batch, checked: Audit) -> Text {
  name = printf.replace_control_chars(batch.name)
  stages = indented(stage_table(checked.stages))
  readings = indented(timeline.table_of(batch.entries, checked))
  "Batch {name}: {label(checked.verdict)}\n{stages}\n{readings}\n"
}

pub fn summary(verdicts: [Verdict]) -> Text {
  passed = verdicts.count(verdict => verdict is :pass)
  too_slow = verdicts.count(verdict => verdict is :too_slow)
  unproven = verdicts.count(verdict => verdict is :unproven)
  "{verdicts.size.with_noun("batch", "batches")}: "
    + "{passed} passed, {too_slow} failed as too slow, {unproven} failed as unproven\n"
}

table label(verdict: Verdict) -> Str {
  :pass     => "PASS"
  :too_slow => "FAIL (too slow)"
  :unproven => "FAIL (unproven)"
}

fn stage_table(stages: [StageResult]) -> Text {
  var rows: List<List<Text>> = [["Stage", "Start", "Target", "Took", "Allowed", "Result"]]
  for index, checked in stages {
    took = length(checked.timing.elapsed)
    rows.push([
      "{index + 1}",
      degrees(checked.stage.start),
      degrees(checked.stage.target),
      if checked.timing.is_complete() { took } else { "{took} logged" },
      length(checked.stage.allowed),
      findings(checked),
    ])
  }

  unicode.format_table(rows, [:right, :right, :right])
}

fn findings(checked: StageResult) -> Text {
  start = degrees(checked.stage.start)
  var found = List<Text>()
  if checked.has_wide_gap { found.push("gap too wide") }
  if checked.is_too_slow() { found.push("too slow") }
  match (checked.timing.start, checked.timing.finish) {
    (:after_log, _) => found.push("log never gets down to {start}")
    (began, ended) => {
      if began is :before_log { found.push("log begins below {start}") }
      if ended is :after_log { found.push("log ends above {degrees(checked.stage.target)}") }
    }
  }

  if found.is_empty() { "in time" } else { found.join(", ") }
}

fn indented(text: Str) -> Text { text.lines().map(line => "  {line}\n").join("") }
