import random { Rng }
import server/scenarios
import ./command { in_chicago, in_utc, refused, reported, run }
import ./helpers { log_of, parse_log, problem_with }

const heading = "batch,time,temperature\n"

test "rows are gathered by the name of their batch, which is kept as typed" {
  rows = ["purée", "Rice 1", " purée ", "puree"].map(name => "{name},2027-01-05T14:00Z,70")
  batches = parse_log(heading + rows.join("\n"))
  expect batches.map(batch => "{batch.name} {batch.entries.map(entry => entry.line)}")
    == ["purée [2, 4]", "Rice 1 [3]", "puree [5]"]
}

test "honest notes, spaces around a name and names that differ by an accent are accepted"
    with scenarios {
  log = """
    batch,time,temperature,note
    purée,2027-01-05 14:00,140,"pans 1, 2"
     purée ,2027-01-05 15:00,65,"the 2"" pans"
    puree,2027-01-05 15:30,90,
    purée,2027-01-05 16:00,35,

    """
  report = """
    Cooling audit, allowing up to 1h between readings

    Batch purée: PASS
      Stage  Start  Target  Took  Allowed  Result
          1    135      70  52m   2h       in time
          2     70      41  52m   4h       in time

      Line  Time                        Temperature  Note
         2  2027-01-05 14:00:00 +00:00          140
            2027-01-05 14:04:00 +00:00          135  stage 1 starts
            2027-01-05 14:56:00 +00:00           70  stage 1 finishes
            2027-01-05 14:56:00 +00:00           70  stage 2 starts
         3  2027-01-05 15:00:00 +00:00           65
            2027-01-05 15:48:00 +00:00           41  stage 2 finishes
         5  2027-01-05 16:00:00 +00:00           35

    Batch puree: FAIL (unproven)
      Stage  Start  Target  Took       Allowed  Result
          1    135      70  0s logged  2h       log begins below 135, log ends above 70
          2     70      41  0s logged  4h       log never gets down to 70

      Line  Time                        Temperature  Note
         4  2027-01-05 15:30:00 +00:00           90

    2 batches: 1 passed, 0 failed as too slow, 1 failed as unproven

    """
  expect run(in_utc, log) == reported(1, report)
}

test "a second probe's warm readings aren't passed over" with scenarios {
  log = """
    batch,time,temperature,Temperature 2
    soup,2027-01-05 14:00,140,150
    soup,2027-01-05 15:00,68,120
    soup,2027-01-05 16:00,40,100

    """
  expect run(in_chicago, log) == refused(
    `log.csv, line 1: "Temperature 2" looks like a second column of temperatures, `
      + "so give each reading its own row"
  )
}

fn in_any_case(edit rng: Rng, word: Str) -> Text {
  var typed = ""
  for char in word.chars {
    typed.add(if rng.chance(0.3) { "{char}".upper_ascii() } else { "{char}" })
  }

  typed
}

const probe_endings: List<Text> = ["", "s", "2", " 2", "_core", " (°C)", ", middle"]
const other_columns: List<Text> = ["cooler temperature", "temp", "temperatur", "time 2", "batch id"]

// `is_probe` says that its heading begins with "temperature".
data Column { heading: Text, cell: Text, is_probe: Bool }

fn draw_columns(edit rng: Rng) -> List<Column> {
  var columns: List<Column> = [
    Column { heading: "batch", cell: "soup", is_probe: false },
    Column { heading: "time", cell: "2027-01-05T14:00Z", is_probe: false },
    Column { heading: "temperature", cell: "70", is_probe: true },
  ]
  for other in rng.sample(other_columns, rng.between(0, 3)) {
    columns.push(Column { heading: other, cell: "90", is_probe: false })
  }

  for ending in rng.sample(probe_endings, rng.between(0, 2)) {
    cell = if rng.chance(0.5) { "90" } else { "" }
    columns.push(Column { heading: "temperature{ending}", cell, is_probe: true })
  }

  for edit column in columns { column.heading = in_any_case(edit rng, column.heading) }
  rng.shuffle(edit columns)
  columns
}

test "a log is refused just when a second heading begins with temperature" {
  var rng = random.new(1), refused = 0
  for _ in 0..3000 {
    columns = draw_columns(edit rng)
    padding = ["", " ", "\t", "\u{a0}"][rng.below(4)]
    log = columns.map(column => "\"{padding}{column.heading}{padding}\"").join(",")
      + "\n{columns.map(column => column.cell).join(",")}\n"

    var probes = columns.filter(column => column.is_probe).map(column => column.heading)
    own = probes.find_where(name => name.size == "temperature".size) else panic("it's always there")
    probes.remove(own)
    if probes.first() is some(second) {
      message = "\"{second}\" looks like a second column of temperatures, "
        + "so give each reading its own row"
      expect (log, problem_with(log)) == (log, message)
      refused += 1
    } else {
      expect parse_log(log)[0].entries.map(entry => entry.reading.temperature) == [70]
    }
  }

  expect 1000 <= refused <= 2500
}

test "a log with numbered probes alone is told that it lacks the heading" {
  expect problem_with("batch,time,temperature 1,temperature 2\nsoup,2027-01-05T14:00Z,70,90\n")
    == "the first row has no heading called temperature"
}

test "a bad row is refused, and not skipped" {
  expect parse_log("{heading},2027-01-05T14:00Z,70\n") fails BadInput {
    line: some(2),
    message: "the batch has no name",
  }

  expect parse_log("{heading}\nsoup,2027-01-05T14:00Z,\n") fails BadInput { line: some(3), .. }
}

test "a log without readings is refused" {
  expect problem_with(",,\n \n") == "the first row has no heading called batch"
  expect parse_log(heading) fails BadInput { line: none, message: "there are no readings" }
}

test "a bad row is refused before look-alike names, and those before a hot gap" with scenarios {
  rows = [
    "rice,2027-01-05 08:00,170",
    "rice,2027-01-05 14:00,150",
    "rice,2027-01-05 15:00,70",
    "rice,2027-01-05 16:00,41",
    "Rice,2027-01-05 16:30,40",
    "rice,2027-01-05 17:00,-999",
  ]
  expect run(in_utc, log_of(rows)).stderr.contains("below --coldest")
  expect run(in_utc, log_of(rows[..5])) == refused(
    `log.csv, line 6: "Rice" on line 6 and "rice" on line 2 `
      + "differ only in case, spaces or how an accent is encoded"
  )
  expect run(in_utc, log_of(rows[..4])).stderr.contains("longer than --max-hot-gap")
}
