import random
import tzdata
import ./drawn { draw_limits, draw_readings }
import ./helpers { parse_log }
import ./history { follow }
import ./limits { Limits, Stage }

fn timeline_of(rows: [Str]) -> Text {
  log = "batch,time,temperature\n" + rows.map(row => "soup,{row}\n").join("")
  entries = parse_log(log)[0].entries
  limits = Limits { stages: [Stage { start: 135, target: 70, allowed: 2h }], max_gap: 30m }
  table_of(entries, follow(entries.map(entry => entry.reading), limits))
}

test "readings are listed in order of time, with duplicates and rewarming noted" {
  expect timeline_of([
    "2027-01-05 14:40Z,75",
    "2027-01-05 14:00Z,135",
    "2027-01-05 14:20Z,69.5",
    "2027-01-05 14:20Z,68",
    "2027-01-05 15:00Z,65",
  ]) == """
    Line  Time                        Temperature  Note
       3  2027-01-05 14:00:00 +00:00          135
          2027-01-05 14:00:00 +00:00          135  stage 1 starts
       4  2027-01-05 14:20:00 +00:00         69.5
       5  2027-01-05 14:20:00 +00:00           68  same time as line 4
       2  2027-01-05 14:40:00 +00:00           75  back above 70
          2027-01-05 14:50:00 +00:00           70  stage 1 finishes
       6  2027-01-05 15:00:00 +00:00           65

    """
}

test "each reading keeps its own offset, and a gap shows its exact width" {
  expect timeline_of(["2026-11-01 01:45-05:00,200", "2026-11-01 01:15:00.5-06:00,70"]) == """
    Line  Time                            Temperature  Note
       2  2026-11-01 01:45:00 -05:00              200
                                                       gap too wide: no reading for 30m 0.5s
          2026-11-01 02:00:00 -05:00              135  stage 1 starts
       3  2026-11-01 01:15:00.500 -06:00           70
          2026-11-01 01:15:01 -06:00               70  stage 1 finishes

    """
}

test "rewarming is noted whichever of two readings at one time was written first" {
  (first, second) = each((68, 75), (75, 68))
  expect timeline_of([
    "2027-01-05 14:00Z,135",
    "2027-01-05 14:20Z,65",
    "2027-01-05 14:40Z,{first}",
    "2027-01-05 14:40Z,{second}",
    "2027-01-05 15:00Z,60",
  ]).contains("75  back above 70\n")
}

// Each entry keeps its line number, so the tables have to be exactly the same.
test "the order of the rows changes nothing in the table" (seed: u64) {
  var rng = random.new(seed)
  limits = draw_limits(edit rng)
  readings = draw_readings(edit rng, Moment.epoch())
  var entries = List<Entry>()
  for line, reading in readings {
    entries.push(Entry { reading, line, utc_offset: rng.between(-1, 1) * 3600 })
  }

  checked = follow(readings, limits)
  in_file_order = table_of(entries, checked)
  rng.shuffle(edit entries)
  expect table_of(entries, checked) == in_file_order
}

test "a target is noted at just the times when a reading is back above it" (seed: u64) {
  var rng = random.new(seed)
  limits = draw_limits(edit rng)
  readings = draw_readings(edit rng, Moment.epoch())
  entries = readings.map(reading => Entry { reading, line: 1, utc_offset: 0 })
  lines = table_of(entries, follow(readings, limits)).lines().map(line => "{line},")
  for stage in limits.stages {
    for now in readings {
      earlier = readings.map(reading => reading.time).filter(time => time < now.time).max()
      is_back = readings.any(
        reading => reading.time == earlier and reading.temperature <= stage.target
      ) and readings.any(reading => reading.time == now.time and reading.temperature > stage.target)
      note = "back above {degrees(stage.target)},"
      expect lines.any(line => line.contains(clock(now.time, 0)) and line.contains(note)) == is_back
    }
  }
}

test "a reading is listed at the time that was written, or else refused for its year" {
  date = each("0000-01-01", "0000-01-02", "1800-01-01", "2027-01-05", "9999-12-30", "9999-12-31")
  written = "{date} {each("00:00:00", "12:00:00", "23:59:59")}"
  offset = each("", "Z", "-06:00", "+09:00")
  place = each("America/Chicago", "Asia/Tokyo", "UTC")

  // A zone that didn't have -06:00 refuses it, and Chicago first had it in 1883.
  is_foreign = offset == "-06:00" and (place != "America/Chicago" or date < "1883")
  local_zone = if is_foreign { none } else { tzdata.load(place) }
  log = "batch,time,temperature\nsoup,{written}{offset},70\n"
  batches = parse_log(log, local_zone) catch e {
    expect date is "0000-01-01" | "9999-12-31"
    expect e.message.ends_with("is outside the years 0 to 9999")
    return
  }

  entry = batches[0].entries[0]
  expect clock(entry.reading.time, entry.utc_offset).starts_with(written)
}
