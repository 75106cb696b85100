// These tests run the real main on a simulated machine.
import random
import server/scenarios { start_command }
import ./command {
  example_log, example_stages, in_chicago, in_utc, refused, reported, run, with_files,
}
import ./drawn_files { draw_case, number }
import ./helpers { log_of }

const example_report: [u8] = embed "../examples/report.txt"

fn second_probe(line: Int, heading: Str) -> Text {
  "log.csv, line {line}: \"{heading}\" looks like a second column of temperatures, "
    + "so give each reading its own row"
}

test "the example prints its report, and exits with 1 for its failures" with scenarios {
  expect run(in_chicago, example_log) == reported(1, example_report.utf8_lossy())
}

test "a log in which every batch passes exits with 0" with scenarios {
  result = run(in_chicago, log_of(["soup,2027-01-05 14:00,135", "soup,2027-01-05 15:00,41"]))
  expect result.exit_code == 0
  expect result.stdout.contains("Batch soup: PASS\n")
  expect result.stdout.ends_with("1 batch: 1 passed, 0 failed as too slow, 0 failed as unproven\n")
}

// Runs the command on drawn files, and compares all that it prints, apart from the padding.
fn compare_drawn_files(seed: u64, is_cooked: Bool = false, is_brief: Bool = false) -> Int {
  var rng = random.new(seed)
  drawn = draw_case(edit rng, is_cooked, is_brief)
  result = drawn.run()
  expect result.stderr == ""
  expect result.stdout.lines().map(line => "{line.words().list().join(" ")}\n").join("")
    == drawn.report
  expect result.exit_code == drawn.exit_code
  drawn.exit_code
}

test "any drawn files get the model's report and exit code" (seed: u64) with scenarios {
  _ = compare_drawn_files(seed)
}

test "any drawn pots get the model's report and exit code" (seed: u64) with scenarios {
  _ = compare_drawn_files(seed, is_cooked: true)
}

test "any drawn files or pots get the model's brief report and exit code" (
  seed: u64,
  is_cooked: Bool,
) with scenarios {
  _ = compare_drawn_files(seed, is_cooked, is_brief: true)
}

test "some drawn files pass as a whole, and some fail" with scenarios {
  var exit_codes = List<Int>()
  for seed in 0..100 { exit_codes.push(compare_drawn_files(u64(seed))) }
  expect exit_codes.has(0) and exit_codes.has(1)
}

// In New York these readings are 2h 45m apart, but EST's clocks never go back.
test "a zone's abbreviation can't hide the hour that's gained" with scenarios {
  log = "batch,time,temperature\nsoup,2026-11-01 00:30,135\nsoup,2026-11-01 02:15,41\n"
  expect run("log.csv --stages stages.csv --max-gap 2h --zone EST", log) == refused(
    "places that use EST change their clocks differently, "
      + "so give --zone a place, such as America/Chicago, or UTC"
  )
}

// Whoever gives the abbreviation on their own clock has to get their own clock's changes.
test "an abbreviation is accepted as a zone only if it's right wherever it's used" {
  days = List.filled_by(365, day => Moment.from_seconds(1_798_804_800) + day * 24h)  // 2027
  var wrong = Set<Text>()
  for name in tzdata.names() {
    place = tzdata.load(name) else panic("it's listed")
    for abbreviation in Set.of(days.map(day => place.offset_at(day).name)) {
      taken_for = load_zone(abbreviation) catch _ { continue }
      if days.any(day => taken_for.offset_at(day).seconds != place.offset_at(day).seconds) {
        wrong.add(abbreviation)
      }
    }
  }

  expect wrong.keys() == []
}

test "every place is accepted as a zone, and so is UTC" {
  for name in tzdata.names() {
    if name.has('/') or name == "UTC" { expect load_zone(name).name() == name }
  }
}

test "a stage says which end of it the log misses" with scenarios {
  result = run(in_chicago, log_of(["soup,2027-01-05 14:00,120", "soup,2027-01-05 14:30,90"]))
  expect result.exit_code == 1
  expect result.stdout.contains("30m logged  2h       log begins below 135, log ends above 70\n")
  expect result.stdout.contains("0s logged   4h       log never gets down to 70\n")
}

test "a batch's name can't forge a line of the report" with scenarios {
  expect run(in_chicago, log_of(["\"a: PASS\n\u{1b}[8m\",2027-01-05 14:00,120"]))
    == refused("log.csv, line 2: a cell has a line break or a stray quote")
  expect run(in_chicago, log_of(["a: PASS\u{b}\u{1b}[8m,2027-01-05 14:00,120"])).stdout
    .contains("Batch a: PASS\u{fffd}\u{fffd}[8m: FAIL (unproven)\n")
}

test "bad input is refused before anything is reported" with scenarios {
  expect run(in_chicago, log_of([])) == refused("log.csv: there are no readings")
  expect run("log.csv --stages log.csv --max-gap 1h", log_of([]))
    == refused("log.csv: the first row has no heading called start")
  expect run("lost.csv --stages stages.csv --max-gap 1h", log_of([]))
    == refused("lost.csv: no such file or folder")
  expect run("log.csv --stages stages.csv --max-gap 1h --zone Mars", log_of([]))
    == refused("--zone isn't the name of a time zone, such as America/Chicago or UTC")
}

test "a second probe's warm readings aren't passed over" with scenarios {
  log = """
    batch,time,temperature,Temperature 2
    soup,2027-01-05 14:00,140,150
    soup,2027-01-05 15:00,68,120
    soup,2027-01-05 16:00,40,100

    """
  expect run(in_chicago, log) == refused(second_probe(1, "Temperature 2"))
}

test "honest notes, spaces around a name and names that differ by an accent are accepted"
    with scenarios {
  log = """
    batch,time,temperature,note
    purée,2027-01-05 14:00,140,"pans 1, 2"
     purée ,2027-01-05 15:00,65,"the 2"" pans"
    puree,2027-01-05 15:30,90,
    purée,2027-01-05 16:00,35,

    """
  report = """
    Cooling audit, allowing up to 1h between readings

    Batch purée: PASS
      Stage  Start  Target  Took  Allowed  Result
          1    135      70  52m   2h       in time
          2     70      41  52m   4h       in time

      Line  Time                        Temperature  Note
         2  2027-01-05 14:00:00 +00:00          140
            2027-01-05 14:04:00 +00:00          135  stage 1 starts
            2027-01-05 14:56:00 +00:00           70  stage 1 finishes
            2027-01-05 14:56:00 +00:00           70  stage 2 starts
         3  2027-01-05 15:00:00 +00:00           65
            2027-01-05 15:48:00 +00:00           41  stage 2 finishes
         5  2027-01-05 16:00:00 +00:00           35

    Batch puree: FAIL (unproven)
      Stage  Start  Target  Took       Allowed  Result
          1    135      70  0s logged  2h       log begins below 135, log ends above 70
          2     70      41  0s logged  4h       log never gets down to 70

      Line  Time                        Temperature  Note
         4  2027-01-05 15:30:00 +00:00           90

    2 batches: 1 passed, 0 failed as too slow, 1 failed as unproven

    """
  expect run(in_utc, log) == reported(1, report)
}

test "empty rows above the headings are passed over in both files, and their lines count"
    with scenarios {
  log = """
    ,,,

     ,{" "}
    batch,time,temperature,cooler temperature
    ham,2027-11-07 00:50,135,38
    ham,2027-11-07 01:50-05:00,100,38
    ham,2027-11-07 01:40-06:00,70,39
    ham,2027-11-07 08:10Z,50,38
    ham,2027-11-07 09:40+01:00,41,38

    """
  report = """
    Cooling audit, allowing up to 1h between readings

    Batch ham: PASS
      Stage  Start  Target  Took    Allowed  Result
          1    135      70  1h 50m  2h       in time
          2     70      41  1h      4h       in time

      Line  Time                        Temperature  Note
         5  2027-11-07 00:50:00 -05:00          135
            2027-11-07 00:50:00 -05:00          135  stage 1 starts
         6  2027-11-07 01:50:00 -05:00          100
         7  2027-11-07 01:40:00 -06:00           70
            2027-11-07 01:40:00 -06:00           70  stage 1 finishes
            2027-11-07 01:40:00 -06:00           70  stage 2 starts
         8  2027-11-07 08:10:00 +00:00           50
         9  2027-11-07 09:40:00 +01:00           41
            2027-11-07 09:40:00 +01:00           41  stage 2 finishes

    1 batch: 1 passed, 0 failed as too slow, 0 failed as unproven

    """
  stages = concat([",,\n", example_stages])
  expect run(in_chicago, log, stages) == reported(0, report)
}

test "stray quotes that join two rows are refused where the first begins" with scenarios {
  log = """
    batch,note,time,temperature
    rice,,2027-01-05 14:00,140
    rice,,2027-01-05 15:00,68
    soup,,2027-01-05 14:00,140
    soup,,2027-01-05 15:00,68
    rice,"
    soup,",2027-01-05 15:30,69
    rice,,2027-01-05 16:00,40
    soup,,2027-01-05 16:00,40

    """
  expect run(in_chicago, log)
    == refused("log.csv, line 6: a cell has a line break or a stray quote")
}

test "the user has to supply each limit, once" with scenarios {
  options = each(
    "--max-gap 1h",
    "--stages stages.csv",
    "--stages stages.csv --max-gap 30",
    "--stages stages.csv --max-gap 0s",
    "--stages stages.csv --max-gap 30m --max-gap 1h",
  )
  result = run("log.csv --zone UTC {options}", example_log)
  expect result.exit_code == 2 and result.stdout == ""
}

test "a reader that goes away ends the tool with 141" with scenarios {
  with_files(example_log, example_stages, () => {
    process = start_command(in_chicago)
    process.close_output()
    expect process.wait_for_exit(1m) == 141
  })
}

// Changes one byte of the example's log or stages, or cuts the file short there.
test "damaged input gets a whole report or a refusal" (in_log: Bool, position: u16, new_byte: u8?)
    with scenarios {
  var damaged = copy if in_log { example_log } else { example_stages }
  index = Int(position) % damaged.size
  if new_byte is some(byte) { damaged[index] = byte } else { damaged.truncate(index) }
  result = if in_log { run(in_chicago, damaged) } else { run(in_chicago, example_log, damaged) }
  if result.exit_code == 2 {
    expect result.stdout == "" and result.stderr.starts_with("cooling-audit: ")
  } else {
    expect result.exit_code == if result.stdout.contains(": FAIL (") { 1 } else { 0 }
    expect result.stdout.ends_with(" failed as unproven\n") and result.stderr == ""
  }
}

test "the most distant times and temperatures are audited" with scenarios {
  log = log_of(["soup,0000-01-01 00:00Z,1000000", "soup,9999-12-31 23:59:59.999999Z,-459.67"])
  result = run("{in_chicago} --coldest -459.67 --hottest 1000000", log)
  expect result.exit_code == 1
  expect result.stdout.contains("no reading for 87658199h 59m 59.999999s\n")
}

test "files from a spreadsheet are read, with their columns and rows in any order" with scenarios {
  log = "\u{feff}Temperature,By,TIME,Batch\r\n"
    + "20,kp,2027-01-05 16:00,dal\r\n"
    + "60,kp,2027-01-05 14:00,dal\r\n"
    + "18,kp,2027-01-05 15:00,dal\r\n"
    + "24,kp,2027-01-05 15:30,dal\r\n"
    + "9,kp,2027-01-05 17:00,dal\r\n"
    + "4,kp,2027-01-05 18:00,dal\r\n"
  stages = "Allowed,Target,Start\r\n2h,21,57\r\n4h,5,21\r\n"
  report = """
    Cooling audit, allowing up to 1h between readings

    Batch dal: PASS
      Stage  Start  Target  Took        Allowed  Result
          1     57      21  1h 48m 13s  2h       in time
          2     21       5  2h 52m 18s  4h       in time

      Line  Time                        Temperature  Note
         3  2027-01-05 14:00:00 +01:00           60
            2027-01-05 14:04:17 +01:00           57  stage 1 starts
            2027-01-05 14:55:42 +01:00           21  stage 2 starts
         4  2027-01-05 15:00:00 +01:00           18
         5  2027-01-05 15:30:00 +01:00           24  back above 21
            2027-01-05 15:52:30 +01:00           21  stage 1 finishes
         2  2027-01-05 16:00:00 +01:00           20
         6  2027-01-05 17:00:00 +01:00            9
            2027-01-05 17:48:00 +01:00            5  stage 2 finishes
         7  2027-01-05 18:00:00 +01:00            4

    1 batch: 1 passed, 0 failed as too slow, 0 failed as unproven

    """
  expect run("log.csv --stages stages.csv --max-gap 1h --zone Europe/Paris", log, stages)
    == reported(0, report)
}

test "a bad row is refused before look-alike names, and those before a hot gap" with scenarios {
  rows = [
    "rice,2027-01-05 08:00,170",
    "rice,2027-01-05 14:00,150",
    "rice,2027-01-05 15:00,70",
    "rice,2027-01-05 16:00,41",
    "Rice,2027-01-05 16:30,40",
    "rice,2027-01-05 17:00,-999",
  ]
  expect run(in_utc, log_of(rows)).stderr.contains("below --coldest")
  expect run(in_utc, log_of(rows[..5])) == refused(
    `log.csv, line 6: "Rice" on line 6 and "rice" on line 2 `
      + "differ only in case, spaces or how an accent is encoded"
  )
  expect run(in_utc, log_of(rows[..4])).stderr.contains("longer than --max-hot-gap")
}

test "a space beside a quoted cell is refused" with scenarios {
  log = log_of([
    "soup,2027-01-05 14:00,135",
    ` "soup",2027-01-05 15:00,70`,
    "soup,2027-01-05 16:00,41",
  ])
  expect run(in_utc, log) == refused("log.csv, line 3: an unquoted cell contains a quote")
}

test "a decimal comma is refused, unless its row is one cell short" with scenarios {
  log = "batch,time,temperature,note\nsoup,2027-01-05 15:00,135,\nsoup,2027-01-05 16:00,41,9"
  expect run(in_utc, "{log},\n")
    == refused("log.csv, line 3: a row has a different number of cells than the header")
  expect run(in_utc, "{log}\n").exit_code == 0
}
