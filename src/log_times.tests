import time
import tzdata
import server/scenarios
import ./command { in_chicago, refused, run }
import ./helpers { log_of, parse_log }

fn chicago() -> Zone { tzdata.load("America/Chicago") else panic("that's a zone") }

// The time in UTC and its offset in minutes, or else what's wrong with it.
fn time_of(cell: Str, local_zone: Zone? = none) -> Text {
  batches = parse_log(log_of(["soup,{cell},70"]), local_zone) catch e { return e.message }
  entry = batches[0].entries[0]
  "{time.format(entry.reading.time)} {entry.utc_offset / 60}"
}

test "Z or an offset with a plus sign is used, whatever the zone" {
  local_zone = if each(true, false) { some(chicago()) } else { none }
  expect time_of("2027-01-05T14:00:05.25+05:30", local_zone) == "2027-01-05T08:30:05.250Z 330"
  expect time_of("2027-01-05 14:00:00.000001Z", local_zone) == "2027-01-05T14:00:00.000001Z 0"
}

// A zone's offset in minutes, before and after its clocks change.
data Change { zone: Text, at: Text, before: Int, after: Int }

const changes: List<Change> = [
  Change { zone: "America/Chicago", at: "2027-03-14T08:00:00Z", before: -360, after: -300 },
  Change { zone: "America/Chicago", at: "2027-11-07T07:00:00Z", before: -300, after: -360 },
  Change { zone: "America/St_Johns", at: "2027-11-07T04:30:00Z", before: -150, after: -210 },
  Change { zone: "Europe/London", at: "2027-10-31T01:00:00Z", before: 60, after: 0 },
  Change { zone: "Australia/Sydney", at: "2027-04-03T16:00:00Z", before: 660, after: 600 },
]

// The ways to write an offset's size. A tag may follow, and its hyphens aren't signs.
fn spellings(minutes: Int) -> List<Text> {
  hours = (minutes / 60).zero_pad(2)
  rest = (minutes % 60).zero_pad(2)
  var all: List<Text> = ["{hours}:{rest}", "{hours}{rest}", "{hours}:{rest}[u-ca=iso8601]"]
  if minutes % 60 == 0 { all.push(hours) }
  all
}

// That includes -00:00, as in the range 23:30-00:00.
test "an offset is refused just when it has a minus sign and --zone had another at that moment" {
  change = changes[each(0..changes.size)]
  since_change = each(-1h, -1us, 0s, 1h)
  sign = each("-", " -", "+")
  local_zone = tzdata.load(change.zone) else panic("that's a zone")
  moment = (time.parse(change.at) else panic("that's a time")) + since_change
  real = if since_change < 0s { change.before } else { change.after }
  for size in 0..24 * 60 by 30 {
    minutes = if sign == "+" { size } else { -size }
    for spelling in spellings(size) {
      cell = "{zone.format("%F %T%.f", moment + minutes * 1m)}{sign}{spelling}"
      as_written = "{time.format(moment)} {minutes}"
      expect time_of(cell) == as_written
      expect time_of(cell, local_zone)
        == if sign == "+" or minutes == real {
          as_written
        } else {
          "\"{cell}\" has a UTC offset that --zone didn't have then: if it's a range, give one time"
        }
    }
  }
}

test "a local time needs a zone" {
  expect time_of("2027-01-05 14:00", chicago()) == "2027-01-05T20:00:00.000Z -360"
  expect time_of("2027-07-05 14:00:00.000001", chicago()) == "2027-07-05T19:00:00.000001Z -300"
  expect time_of("2027-01-05 14:00").ends_with("as in --zone America/Chicago")
}

test "a local time that the clocks repeated or skipped is refused" {
  expect time_of("2026-11-01 01:30", chicago())
    == `"2026-11-01 01:30" came twice as the clocks went back, so add -05:00 or -06:00 to it`
  expect time_of("2026-11-01 01:30-06:00", chicago()) == "2026-11-01T07:30:00.000Z -360"
  expect time_of("2027-03-14 02:30", chicago())
    == `"2027-03-14 02:30" was skipped as the clocks went forward`
}

test "a time needs a real date, an hour and minutes" {
  cell = each(
    "",
    "14:30",
    "2027-01-05",
    "2027-01-05T14",
    "2027-01-05T14+01:00",
    "2027-01-05+01:00",
    "2027-02-30 14:00",
    "2027-01-05 2:30",
    "2027-01-05 02:30 PM",
    "2027-01-05 02:30 EST",
    "1/5/2027 14:30",
  )
  expect time_of(cell, chicago()) == "\"{cell}\" isn't a date and time, such as 2027-01-05 14:30"
}

test "a time that can't be kept exactly is refused" {
  expect time_of("2027-01-05T14:00:00.0000001Z").ends_with("is finer than a microsecond")
  expect time_of("0000-01-01T00:00+01:00").ends_with("is outside the years 0 to 9999")
}

test "the hour that's gained when the clocks go back counts" with scenarios {
  result = run(in_chicago, log_of(["soup,2026-11-01 00:59,135", "soup,2026-11-01 02:00,41"]))
  expect result.exit_code == 1

  // The readings are 121 minutes apart, and the first stage is 65 of their 94 degrees.
  expect result.stdout.contains("70  1h 23m 41s  2h       gap too wide\n")
}

test "a local time that came twice stops the audit" with scenarios {
  log = log_of([
    "rice,2027-11-07 00:30,135",
    "rice,2027-11-07 01:30,100",
    "rice,2027-11-07 02:00,41",
  ])
  expect run(in_chicago, log) == refused(
    `log.csv, line 3: "2027-11-07 01:30" came twice as the clocks went back, `
      + "so add -05:00 or -06:00 to it"
  )
}

// From either 07:00 or 07:30, the first stage is too slow.
test "a range of times isn't read as a UTC offset" with scenarios {
  log = log_of([
    "rice,2027-01-05 07:00-07:30,135",
    "rice,2027-01-05 08:45,100",
    "rice,2027-01-05 09:45,70",
    "rice,2027-01-05 10:45,40",
  ])
  expect run(in_chicago, log) == refused(
    `log.csv, line 2: "2027-01-05 07:00-07:30" has a UTC offset that --zone didn't have then: `
      + "if it's a range, give one time"
  )
}

// Some loggers write this date when they have none.
test "a local time that's past the year 9999 in UTC is refused" with scenarios {
  expect run(in_chicago, log_of(["soup,9999-12-31 23:59,70"]))
    == refused(`log.csv, line 2: "9999-12-31 23:59" is outside the years 0 to 9999`)
}
