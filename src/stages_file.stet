// Reads the cooling stages, from a CSV file with the columns start, target and allowed.
import time
import ./limits { Stage }
import ./sheet { BadInput, Cell, Sheet }

pub fn parse(text: Str) -> List<Stage> {
  claim if succeeds { result.size > 0 }

  var stages = List<Stage>()
  Sheet(text).each_row(["start", "target", "allowed"], row => stages.push(parse_stage(row)))
  if stages.is_empty() { fail BadInput { line: none, message: "there are no stages" } }
  stages
}

fn parse_stage(row: [Cell; 3]) -> Stage {
  [start_cell, target_cell, allowed_cell] = row
  start = start_cell.temperature()
  target = target_cell.temperature()
  if target >= start {
    fail target_cell.refusal("isn't below the starting temperature")
  }

  allowed = time.parse_duration(allowed_cell.text)
    else fail allowed_cell.refusal("isn't a length of time, such as 2h, 90m or 1h30m")
  if allowed <= 0s { fail allowed_cell.refusal("allows no time") }

  Stage { start, target, allowed }
}
