import ./audit { Limits, Stage, audit }
import ./log_file

fn timeline_of(rows: [Str]) -> Text {
  log = "batch,time,temperature\n" + rows.map(row => "soup,{row}\n").join("")
  entries = log_file.parse(log, none)[0].entries
  limits = Limits { stages: [Stage { start: 135, target: 70, allowed: 2h }], max_gap: 30m }
  table_of(entries, audit(entries.map(entry => entry.reading), limits))
}

test "readings are listed in order of time, with duplicates and rewarming noted" {
  expect timeline_of([
    "2027-01-05 14:40Z,75",
    "2027-01-05 14:00Z,135",
    "2027-01-05 14:20Z,69.5",
    "2027-01-05 14:20Z,68",
    "2027-01-05 15:00Z,65",
  ]) == """
    Line  Time                        Temperature  Note
       3  2027-01-05 14:00:00 +00:00          135
          2027-01-05 14:00:00 +00:00          135  stage 1 starts
       4  2027-01-05 14:20:00 +00:00         69.5
       5  2027-01-05 14:20:00 +00:00           68  same time as line 4
       2  2027-01-05 14:40:00 +00:00           75  back above 70
          2027-01-05 14:50:00 +00:00           70  stage 1 finishes
       6  2027-01-05 15:00:00 +00:00           65

    """
}

test "each reading keeps its own offset, and a gap shows its exact width" {
  expect timeline_of(["2026-11-01 01:45-05:00,200", "2026-11-01 01:15:00.5-06:00,70"]) == """
    Line  Time                            Temperature  Note
       2  2026-11-01 01:45:00 -05:00              200
                                                       gap too wide: no reading for 30m 0.5s
          2026-11-01 02:00:00 -05:00              135  stage 1 starts
       3  2026-11-01 01:15:00.500 -06:00           70
          2026-11-01 01:15:01 -06:00               70  stage 1 finishes

    """
}

test "rewarming is noted whichever of two readings at one time was written first" {
  (first, second) = each((68, 75), (75, 68))
  expect timeline_of([
    "2027-01-05 14:00Z,135",
    "2027-01-05 14:20Z,65",
    "2027-01-05 14:40Z,{first}",
    "2027-01-05 14:40Z,{second}",
    "2027-01-05 15:00Z,60",
  ]).contains("75  back above 70\n")
}
