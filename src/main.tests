// Tests the command line and the exit codes, and compares whole reports with the model's.
import random
import server/scenarios { start_command }
import ./command { example_log, example_stages, in_chicago, refused, reported, run, with_files }
import ./drawn_files { draw_case }
import ./helpers { log_of }

const example_report: [u8] = embed "../examples/report.txt"

test "the example prints its report, and exits with 1 for its failures" with scenarios {
  expect run(in_chicago, example_log) == reported(1, example_report.utf8_lossy())
}

test "a log in which every batch passes exits with 0" with scenarios {
  result = run(in_chicago, log_of(["soup,2027-01-05 14:00,135", "soup,2027-01-05 15:00,41"]))
  expect result.exit_code == 0
  expect result.stdout.contains("Batch soup: PASS\n")
  expect result.stdout.ends_with("1 batch: 1 passed, 0 failed as too slow, 0 failed as unproven\n")
}

// Runs the command on drawn files, and compares all that it prints, apart from the padding.
fn compare_drawn_files(seed: u64, is_cooked: Bool = false, is_brief: Bool = false) -> Int {
  var rng = random.new(seed)
  drawn = draw_case(edit rng, is_cooked, is_brief)
  result = drawn.run()
  expect result.stderr == ""
  expect result.stdout.lines().map(line => "{line.words().list().join(" ")}\n").join("")
    == drawn.report
  expect result.exit_code == drawn.exit_code
  drawn.exit_code
}

test "any drawn files get the model's report and exit code" (seed: u64) with scenarios {
  _ = compare_drawn_files(seed)
}

test "any drawn pots get the model's report and exit code" (seed: u64) with scenarios {
  _ = compare_drawn_files(seed, is_cooked: true)
}

test "any drawn files or pots get the model's brief report and exit code" (
  seed: u64,
  is_cooked: Bool,
) with scenarios {
  _ = compare_drawn_files(seed, is_cooked, is_brief: true)
}

test "some drawn files pass as a whole, and some fail" with scenarios {
  var exit_codes = List<Int>()
  for seed in 0..100 { exit_codes.push(compare_drawn_files(u64(seed))) }
  expect exit_codes.has(0) and exit_codes.has(1)
}

// In New York these readings are 2h 45m apart, but EST's clocks never go back.
test "a zone's abbreviation can't hide the hour that's gained" with scenarios {
  log = "batch,time,temperature\nsoup,2026-11-01 00:30,135\nsoup,2026-11-01 02:15,41\n"
  expect run("log.csv --stages stages.csv --max-gap 2h --zone EST", log) == refused(
    "places that use EST change their clocks differently, "
      + "so give --zone a place, such as America/Chicago, or UTC"
  )
}

// Whoever gives the abbreviation on their own clock has to get their own clock's changes.
test "an abbreviation is accepted as a zone only if it's right wherever it's used" {
  days = List.filled_by(365, day => Moment.from_seconds(1_798_804_800) + day * 24h)  // 2027
  var wrong = Set<Text>()
  for name in tzdata.names() {
    place = tzdata.load(name) else panic("it's listed")
    for abbreviation in Set.of(days.map(day => place.offset_at(day).name)) {
      taken_for = load_zone(abbreviation) catch _ { continue }
      if days.any(day => taken_for.offset_at(day).seconds != place.offset_at(day).seconds) {
        wrong.add(abbreviation)
      }
    }
  }

  expect wrong.keys() == []
}

test "every place is accepted as a zone, and so is UTC" {
  for name in tzdata.names() {
    if name.has('/') or name == "UTC" { expect load_zone(name).name() == name }
  }
}

test "bad input is refused before anything is reported" with scenarios {
  expect run(in_chicago, log_of([])) == refused("log.csv: there are no readings")
  expect run("log.csv --stages log.csv --max-gap 1h", log_of([]))
    == refused("log.csv: the first row has no heading called start")
  expect run("lost.csv --stages stages.csv --max-gap 1h", log_of([]))
    == refused("lost.csv: no such file or folder")
  expect run("log.csv --stages stages.csv --max-gap 1h --zone Mars", log_of([]))
    == refused("--zone isn't the name of a time zone, such as America/Chicago or UTC")
}

test "the user has to supply each limit, once" with scenarios {
  options = each(
    "--max-gap 1h",
    "--stages stages.csv",
    "--stages stages.csv --max-gap 30",
    "--stages stages.csv --max-gap 0s",
    "--stages stages.csv --max-gap 30m --max-gap 1h",
  )
  result = run("log.csv --zone UTC {options}", example_log)
  expect result.exit_code == 2 and result.stdout == ""
}

test "a reader that goes away ends the tool with 141" with scenarios {
  with_files(example_log, example_stages, () => {
    process = start_command(in_chicago)
    process.close_output()
    expect process.wait_for_exit(1m) == 141
  })
}

// Changes one byte of the example's log or stages, or cuts the file short there.
test "damaged input gets a whole report or a refusal" (in_log: Bool, position: u16, new_byte: u8?)
    with scenarios {
  var damaged = copy if in_log { example_log } else { example_stages }
  index = Int(position) % damaged.size
  if new_byte is some(byte) { damaged[index] = byte } else { damaged.truncate(index) }
  result = if in_log { run(in_chicago, damaged) } else { run(in_chicago, example_log, damaged) }
  if result.exit_code == 2 {
    expect result.stdout == "" and result.stderr.starts_with("cooling-audit: ")
  } else {
    expect result.exit_code == if result.stdout.contains(": FAIL (") { 1 } else { 0 }
    expect result.stdout.ends_with(" failed as unproven\n") and result.stderr == ""
  }
}

test "the most distant times and temperatures are audited" with scenarios {
  log = log_of(["soup,0000-01-01 00:00Z,1000000", "soup,9999-12-31 23:59:59.999999Z,-459.67"])
  result = run("{in_chicago} --coldest -459.67 --hottest 1000000", log)
  expect result.exit_code == 1
  expect result.stdout.contains("no reading for 87658199h 59m 59.999999s\n")
}
