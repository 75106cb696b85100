import random
import server/scenarios
import ./command { example_log, in_chicago, refused, run }
import ./drawn_files { draw_case, number }
import ./helpers { log_of }

fn too_cold(line: Int, reading: Str, coldest: Str) -> Text {
  "log.csv, line {line}: \"{reading}\" isn't a possible temperature: "
    + "it's below --coldest, which is {coldest}"
}

fn too_hot(line: Int, reading: Str, hottest: Str) -> Text {
  "log.csv, line {line}: \"{reading}\" isn't a possible temperature: "
    + "it's above --hottest, which is {hottest}"
}

// A logger writes this when its probe is unplugged.
test "a failed probe doesn't count as cold food" with scenarios {
  log = log_of([
    "soup,2027-01-05 14:00,140",
    "soup,2027-01-05 15:00,110",
    "soup,2027-01-05 16:00,-196.6",
  ])
  expect run(in_chicago, log) == refused(too_cold(4, "-196.6", "-100"))
}

test "a failed probe doesn't count as a reheat" with scenarios {
  rows = [
    "stew,2027-01-05 08:00,135",
    "stew,2027-01-05 09:00,120",
    "stew,2027-01-05 09:58,110",
    "stew,2027-01-05 09:59,999.9",
    "stew,2027-01-05 10:00,110",
    "stew,2027-01-05 10:59,90",
    "stew,2027-01-05 11:50,70",
    "stew,2027-01-05 12:50,40",
  ]
  expect run("{in_chicago} --cooked 165 --max-heating 2h --reheats 1", log_of(rows))
    == refused(too_hot(5, "999.9", "500"))
}

test "a last line that was cut short is refused if it's below --coldest" with scenarios {
  log = "batch,time,temperature\n"
    + "soup,2027-01-05 14:00,140\nsoup,2027-01-05 15:00,100\nsoup,2027-01-05 16:00,7"
  expect run("{in_chicago} --coldest 25", log) == refused(too_cold(4, "7", "25"))
}

test "a reading exactly at --coldest is believed, and that's -100 if left out" with scenarios {
  (option, coldest) = each(("", "-100"), ("--coldest -10", "-10"), ("--coldest=-0.5", "-0.5"))
  cooled = ["soup,2027-01-05 14:00,140", "soup,2027-01-05 15:00,65", "soup,2027-01-05 16:00,35"]
  below = if coldest.has('.') { "{coldest}00001" } else { "{coldest}.000001" }
  arguments = "{in_chicago} {option}"
  expect run(arguments, log_of(cooled + ["soup,2027-01-05 20:00,{coldest}"])).exit_code == 0
  expect run(arguments, log_of(cooled + ["soup,2027-01-05 20:00,{below}"]))
    == refused(too_cold(5, below, coldest))
}

test "a reading exactly at --hottest is believed, and that's 500 if left out" with scenarios {
  (option, hottest, above) = each(
    ("", "500", "500.000001"),
    ("--hottest 212", "212", "212.5"),
    ("--hottest=1000000", "1000000", "1000000.000001"),
  )
  cooled = ["stock,2027-01-05 15:00,70", "stock,2027-01-05 16:00,41"]
  arguments = "{in_chicago} {option}"
  expect run(arguments, log_of(cooled + ["stock,2027-01-05 14:00,{hottest}"])).exit_code == 0
  expect run(arguments, log_of(cooled + ["stock,2027-01-05 14:00,{above}"]))
    == refused(too_hot(4, above, hottest))
}

test "--coldest and --hottest each have to be one temperature" with scenarios {
  option = each("--coldest", "--hottest")
  value = each("", "cold", "25F", "NaN", "25.0000001", "-459.670001", "1000001", "1 {option} 2")
  result = run("{in_chicago} {option} {value}", example_log)
  expect result.exit_code == 2 and result.stdout == ""
  expect result.stderr.contains(option) and not result.stderr.contains("log.csv")
}

test "a stage's start and --cooked may be above --hottest" with scenarios {
  rows = ["soup,2027-01-05 14:00,120", "soup,2027-01-05 15:00,41"]
  cooking = "--cooked 165 --max-heating 2h"
  result = run("{in_chicago} {cooking} --hottest 120", log_of(rows))
  expect result.exit_code == 1 and result == run("{in_chicago} {cooking}", log_of(rows))
}

test "a reading beyond any temperature is told of --coldest or --hottest too" with scenarios {
  expect run(in_chicago, log_of(["soup,2027-01-05 14:00,135", "soup,2027-01-05 15:00,-999"]))
    == refused(too_cold(3, "-999", "-100"))
  expect run(in_chicago, log_of(["soup,2027-01-05 14:00,1000001"]))
    == refused(too_hot(2, "1000001", "500"))
}

type Bound = coldest | hottest

// The limit is at one of the readings, often the most extreme, or the least step away. So a stage's
// start or target, or --cooked, often lies beyond it.
fn try_drawn_limit(bound: Bound, seed: u64, is_cooked: Bool) {
  var rng = random.new(seed)
  drawn = draw_case(edit rng, is_cooked)
  var levels = drawn.rows.map(row => row.reading.temperature.units).sorted()
  if bound is :hottest { levels.reverse() }
  limit = levels[if rng.chance(0.7) { 0 } else { rng.below(levels.size) }] + rng.between(-1, 1)

  problems = drawn.rows.filter_map(row => {
    level = row.reading.temperature.units
    match bound {
      :coldest if level < limit => some(too_cold(row.line, number(level), number(limit)))
      :hottest if level > limit => some(too_hot(row.line, number(level), number(limit)))
      else => none
    }
  })

  expect drawn.run("--{bound.name} {number(limit)}")
    == if problems.first() is some(message) { refused(message) } else { drawn.run() }
}

test "a log is refused just when a reading is below --coldest" (seed: u64) with scenarios {
  try_drawn_limit(:coldest, seed, is_cooked: false)
}

test "a log is refused just when a reading is above --hottest" (seed: u64, is_cooked: Bool)
    with scenarios {
  try_drawn_limit(:hottest, seed, is_cooked)
}
