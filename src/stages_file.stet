// Reads the cooling stages, from a CSV file with the columns start, target and allowed.
import time
import ./limits { Stage }
import ./sheet { BadInput, Row }

pub fn parse(text: Str) -> List<Stage> {
  claim if succeeds { result.size > 0 }

  var stages = List<Stage>()
  sheet.each_row(
    text,
    ["start", "target", "allowed"],
    _ => {},
    row => stages.push(parse_stage(row)),
  )
  if stages.is_empty() { fail BadInput { line: none, message: "there are no stages" } }
  stages
}

fn parse_stage(row: Row) -> Stage {
  [start_cell, target_cell, allowed_cell] = row.cells else panic("three columns were asked for")
  start = row.temperature(start_cell)
  target = row.temperature(target_cell)
  if target >= start {
    fail row.bad_cell(target_cell, "isn't below the starting temperature")
  }

  allowed = time.parse_duration(allowed_cell)
    else fail row.bad_cell(allowed_cell, "isn't a length of time, such as 2h, 90m or 1h30m")
  if allowed <= 0s { fail row.bad_cell(allowed_cell, "allows no time") }

  Stage { start, target, allowed }
}
