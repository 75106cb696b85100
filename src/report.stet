// Lays out the results for a person to read.
import printf
import unicode
import ./batch { Batch }
import ./cooling { StageResult, Verdict }
import ./heating { Heating }
import ./history { History }
import ./limits { Limits }
import ./timeline
import ./units { Temperature }
import ./wording { degrees, length, whole_minutes }

// A brief report has no readings, and gives Took in whole minutes.
pub type Form = full | brief

pub fn heading(limits: Limits) -> Text {
  var text = "Cooling audit, allowing up to {length(limits.max_gap)} between readings\n"
  if limits.cooking is some(cooking) {
    text.add("Cooked at {degrees(cooking.cooked)}, allowing up to {length(cooking.max_heating)} ")
    text.add("of heating and {cooking.reheats.with_noun("reheat", "reheats")}\n")
  }

  text + "\n"
}

pub fn section(batch: Batch, checked: History, form: Form) -> Text {
  name = printf.replace_control_chars(batch.name)
  stages = indented(stage_table(checked, form))
  top = "Batch {name}: {label(checked.verdict)}\n{stages}\n"
  match form {
    :full => "{top}{indented(timeline.table_of(batch.entries, checked))}\n"
    :brief => top
  }
}

pub fn summary(verdicts: [Verdict]) -> Text {
  passed = verdicts.count(verdict => verdict is :pass)
  too_slow = verdicts.count(verdict => verdict is :too_slow)
  unproven = verdicts.count(verdict => verdict is :unproven)
  "{verdicts.size.with_noun("batch", "batches")}: "
    + "{passed} passed, {too_slow} failed as too slow, {unproven} failed as unproven\n"
}

table label(verdict: Verdict) -> Str {
  :pass     => "PASS"
  :too_slow => "FAIL (too slow)"
  :unproven => "FAIL (unproven)"
}

// A row of a stage table, which is the same in either form until it's written.
type StageRow {
  name: Text,
  start: Temperature,
  target: Temperature,
  elapsed: Duration,
  has_both_ends: Bool,
  allowed: Duration,
  findings: Text,
} where elapsed >= 0s, allowed >= 0s

fn stage_table(history: History, form: Form) -> Text {
  unicode.format_table(stage_cells(history, form), [:right, :right, :right])
}

fn stage_cells(history: History, form: Form) -> List<List<Text>> {
  headings: List<Text> = ["Stage", "Start", "Target", "Took", "Allowed", "Result"]
  [headings] + stage_rows(history).map(row => row.cells(form))
}

// The two forms have the same rows, in the same order, and differ only under Took.
pub proof fn brief_changes_only_took(history: History) {
  spec full = stage_cells(history, :full)
  spec brief = stage_cells(history, :brief)
  claim brief.size == full.size
  claim every i, row in full {
    brief[i].size == row.size
      and every column, cell in row { full[0][column] == "Took" or brief[i][column] == cell }
  }
}

fn stage_rows(history: History) -> List<StageRow> {
  var rows = List<StageRow>()
  if history.cook is some(cook) { rows.push(heating_row("cook", cook)) }
  for cooling in history.coolings {
    for checked in cooling.stages { rows.push(stage_row(checked)) }
    if cooling.heating is some(heating) { rows.push(heating_row("reheat", heating)) }
  }

  rows
}

fn heating_row(name: Str, heating: Heating) -> StageRow {
  StageRow {
    name,
    start: heating.start,
    target: heating.target,
    elapsed: heating.elapsed(),
    has_both_ends: true,
    allowed: heating.allowed,
    findings: if heating.is_too_slow() { "too slow" } else { "in time" },
  }
}

fn stage_row(checked: StageResult) -> StageRow {
  StageRow {
    name: "{checked.number}",
    start: checked.stage.start,
    target: checked.stage.target,
    elapsed: checked.timing.elapsed,
    has_both_ends: checked.timing.is_complete(),
    allowed: checked.stage.allowed,
    findings: findings(checked),
  }
}

fn StageRow.cells(self, form: Form) -> List<Text> {
  took = match form {
    :full => length(@elapsed)
    :brief => whole_minutes(@elapsed)
  }

  [
    @name,
    degrees(@start),
    degrees(@target),
    if @has_both_ends { took } else { "{took} logged" },
    length(@allowed),
    @findings,
  ]
}

fn findings(checked: StageResult) -> Text {
  start = degrees(checked.stage.start)
  var found = List<Text>()
  if checked.has_wide_gap { found.push("gap too wide") }
  if checked.is_too_slow() { found.push("too slow") }
  match (checked.timing.start, checked.timing.finish) {
    (:after_log, _) => found.push("log never gets down to {start}")
    (began, ended) => {
      if began is :before_log { found.push("log begins below {start}") }
      if ended is :after_log { found.push("log ends above {degrees(checked.stage.target)}") }
    }
  }

  if not found.is_empty() { return found.join(", ") }
  if checked.timing.finish is :at_reheat { "reheated in time" } else { "in time" }
}

fn indented(text: Str) -> Text { text.lines().map(line => "  {line}\n").join("") }
