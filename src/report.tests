import server/scenarios
import ./command { in_chicago, in_utc, refused, reported, run }
import ./helpers { log_of }

test "the last line counts each verdict in its own place" {
  expect summary([:unproven, :too_slow, :unproven, :pass, :too_slow, :unproven])
    == "6 batches: 1 passed, 2 failed as too slow, 3 failed as unproven\n"
  expect summary([:too_slow]) == "1 batch: 0 passed, 1 failed as too slow, 0 failed as unproven\n"
}

test "a gap between stages that lie apart shows only among the readings" with scenarios {
  log = """
    batch,time,temperature
    stock,2027-01-05 12:00,140
    stock,2027-01-05 13:00,78
    stock,2027-01-05 16:00,72
    stock,2027-01-05 17:00,40

    """
  stages = "start,target,allowed\n135,80,2h\n70,41,4h\n"
  report = """
    Cooling audit, allowing up to 1h between readings

    Batch stock: FAIL (unproven)
      Stage  Start  Target  Took     Allowed  Result
          1    135      80  53m 14s  2h       in time
          2     70      41  54m 23s  4h       in time

      Line  Time                        Temperature  Note
         2  2027-01-05 12:00:00 +00:00          140
            2027-01-05 12:04:50 +00:00          135  stage 1 starts
            2027-01-05 12:58:04 +00:00           80  stage 1 finishes
         3  2027-01-05 13:00:00 +00:00           78
                                                     gap too wide: no reading for 3h
         4  2027-01-05 16:00:00 +00:00           72
            2027-01-05 16:03:45 +00:00           70  stage 2 starts
            2027-01-05 16:58:08 +00:00           41  stage 2 finishes
         5  2027-01-05 17:00:00 +00:00           40

    1 batch: 0 passed, 0 failed as too slow, 1 failed as unproven

    """
  expect run(in_utc, log, stages) == reported(1, report)
}

test "rounding each crossing outward can fail a stage that was just in time" with scenarios {
  log = """
    batch,time,temperature
    ham,2027-01-05 14:00:00.5Z,135
    ham,2027-01-05 10:00:00.5-05:00,100
    ham,2027-01-05 17:00:00.5+01:00,70
    ham,2027-01-05 17:00:00.5Z,41

    """
  report = """
    Cooling audit, allowing up to 1h between readings

    Batch ham: FAIL (too slow)
      Stage  Start  Target  Took   Allowed  Result
          1    135      70  2h 1s  2h       too slow
          2     70      41  1h 1s  4h       in time

      Line  Time                            Temperature  Note
            2027-01-05 14:00:00 +00:00              135  stage 1 starts
         2  2027-01-05 14:00:00.500 +00:00          135
         3  2027-01-05 10:00:00.500 -05:00          100
            2027-01-05 11:00:00 -05:00               70  stage 2 starts
         4  2027-01-05 17:00:00.500 +01:00           70
            2027-01-05 17:00:01 +01:00               70  stage 1 finishes
         5  2027-01-05 17:00:00.500 +00:00           41
            2027-01-05 17:00:01 +00:00               41  stage 2 finishes

    1 batch: 0 passed, 1 failed as too slow, 0 failed as unproven

    """
  expect run("log.csv --stages stages.csv --max-gap 1h", log) == reported(1, report)
}

test "a crossing is shown in the offset of the reading before it" with scenarios {
  log = """
    batch,time,temperature
    rice,2027-11-07 00:50,140
    rice,2027-11-07 01:50-05:00,100
    rice,2027-11-07 01:40-06:00,60
    rice,2027-11-07 02:30,40

    """
  report = """
    Cooling audit, allowing up to 1h between readings

    Batch rice: PASS
      Stage  Start  Target  Took    Allowed  Result
          1    135      70  1h 30m  2h       in time
          2     70      41  1h      4h       in time

      Line  Time                        Temperature  Note
         2  2027-11-07 00:50:00 -05:00          140
            2027-11-07 00:57:30 -05:00          135  stage 1 starts
         3  2027-11-07 01:50:00 -05:00          100
            2027-11-07 02:27:30 -05:00           70  stage 1 finishes
            2027-11-07 02:27:30 -05:00           70  stage 2 starts
         4  2027-11-07 01:40:00 -06:00           60
            2027-11-07 02:27:30 -06:00           41  stage 2 finishes
         5  2027-11-07 02:30:00 -06:00           40

    1 batch: 1 passed, 0 failed as too slow, 0 failed as unproven

    """
  expect run(in_chicago, log) == reported(0, report)
}

test "a stage says which end of it the log misses" with scenarios {
  result = run(in_chicago, log_of(["soup,2027-01-05 14:00,120", "soup,2027-01-05 14:30,90"]))
  expect result.exit_code == 1
  expect result.stdout.contains("30m logged  2h       log begins below 135, log ends above 70\n")
  expect result.stdout.contains("0s logged   4h       log never gets down to 70\n")
}

test "a batch's name can't forge a line of the report" with scenarios {
  expect run(in_chicago, log_of(["\"a: PASS\n\u{1b}[8m\",2027-01-05 14:00,120"]))
    == refused("log.csv, line 2: a cell has a line break or a stray quote")
  expect run(in_chicago, log_of(["a: PASS\u{b}\u{1b}[8m,2027-01-05 14:00,120"])).stdout
    .contains("Batch a: PASS\u{fffd}\u{fffd}[8m: FAIL (unproven)\n")
}
