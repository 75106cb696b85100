// Runs the real main with --brief.
import server/scenarios
import ./command { in_utc, reported, run }

test "the readings are left out and Took is rounded, but only with --brief" with scenarios {
  log = """
    batch,time,temperature
    rice,2027-01-05 14:00,135
    rice,2027-01-05 15:00,100
    rice,2027-01-05 16:00,75
    rice,2027-01-05 16:07:42,70
    rice,2027-01-05 17:00,55
    rice,2027-01-05 18:00,48
    rice,2027-01-05 19:00,43
    rice,2027-01-05 19:05:42,41
    soup,2027-01-05 14:00,135
    soup,2027-01-05 14:59:45,70
    soup,2027-01-05 15:50,50
    soup,2027-01-05 16:30:45,41

    """
  brief = """
    Cooling audit, allowing up to 1h between readings

    Batch rice: FAIL (too slow)
      Stage  Start  Target  Took    Allowed  Result
          1    135      70  2h 8m   2h       too slow
          2     70      41  2h 58m  4h       in time

    Batch soup: PASS
      Stage  Start  Target  Took    Allowed  Result
          1    135      70  1h      2h       in time
          2     70      41  1h 31m  4h       in time

    2 batches: 1 passed, 1 failed as too slow, 0 failed as unproven

    """
  full = """
    Cooling audit, allowing up to 1h between readings

    Batch rice: FAIL (too slow)
      Stage  Start  Target  Took       Allowed  Result
          1    135      70  2h 7m 42s  2h       too slow
          2     70      41  2h 58m     4h       in time

      Line  Time                        Temperature  Note
         2  2027-01-05 14:00:00 +00:00          135
            2027-01-05 14:00:00 +00:00          135  stage 1 starts
         3  2027-01-05 15:00:00 +00:00          100
         4  2027-01-05 16:00:00 +00:00           75
         5  2027-01-05 16:07:42 +00:00           70
            2027-01-05 16:07:42 +00:00           70  stage 1 finishes
            2027-01-05 16:07:42 +00:00           70  stage 2 starts
         6  2027-01-05 17:00:00 +00:00           55
         7  2027-01-05 18:00:00 +00:00           48
         8  2027-01-05 19:00:00 +00:00           43
         9  2027-01-05 19:05:42 +00:00           41
            2027-01-05 19:05:42 +00:00           41  stage 2 finishes

    Batch soup: PASS
      Stage  Start  Target  Took     Allowed  Result
          1    135      70  59m 45s  2h       in time
          2     70      41  1h 31m   4h       in time

      Line  Time                        Temperature  Note
        10  2027-01-05 14:00:00 +00:00          135
            2027-01-05 14:00:00 +00:00          135  stage 1 starts
        11  2027-01-05 14:59:45 +00:00           70
            2027-01-05 14:59:45 +00:00           70  stage 1 finishes
            2027-01-05 14:59:45 +00:00           70  stage 2 starts
        12  2027-01-05 15:50:00 +00:00           50
        13  2027-01-05 16:30:45 +00:00           41
            2027-01-05 16:30:45 +00:00           41  stage 2 finishes

    2 batches: 1 passed, 1 failed as too slow, 0 failed as unproven

    """
  expect run("{in_utc} --brief", log) == reported(1, brief)
  expect run(in_utc, log) == reported(1, full)
}

test "a time between estimated crossings is rounded" with scenarios {
  log = """
    batch,time,temperature
    beans,2027-01-05 09:00,140
    beans,2027-01-05 09:10,130
    beans,2027-01-05 10:00,90
    beans,2027-01-05 11:00,72
    beans,2027-01-05 11:07,67
    beans,2027-01-05 12:00,55
    beans,2027-01-05 13:00,46
    beans,2027-01-05 13:32,40

    """
  report = """
    Cooling audit, allowing up to 1h between readings

    Batch beans: PASS
      Stage  Start  Target  Took    Allowed  Result
          1    135      70  1h 58m  2h       in time
          2     70      41  2h 24m  4h       in time

    1 batch: 1 passed, 0 failed as too slow, 0 failed as unproven

    """
  expect run("{in_utc} --brief", log) == reported(0, report)
}

test "an unproven batch keeps its findings, and a logged time is rounded" with scenarios {
  log = """
    batch,time,temperature
    chili,2027-01-05 14:00,135
    chili,2027-01-05 15:30,70
    chili,2027-01-05 16:30,41
    gravy,2027-01-05 14:00,120
    gravy,2027-01-05 14:40:50,70
    gravy,2027-01-05 15:30:30,55
    stock,2027-01-05 14:00,180
    stock,2027-01-05 14:30,150

    """
  report = """
    Cooling audit, allowing up to 1h between readings

    Batch chili: FAIL (unproven)
      Stage  Start  Target  Took    Allowed  Result
          1    135      70  1h 30m  2h       gap too wide
          2     70      41  1h      4h       gap too wide

    Batch gravy: FAIL (unproven)
      Stage  Start  Target  Took        Allowed  Result
          1    135      70  41m logged  2h       log begins below 135
          2     70      41  50m logged  4h       log ends above 41

    Batch stock: FAIL (unproven)
      Stage  Start  Target  Took       Allowed  Result
          1    135      70  0m logged  2h       log never gets down to 135
          2     70      41  0m logged  4h       log never gets down to 70

    3 batches: 0 passed, 0 failed as too slow, 3 failed as unproven

    """
  expect run("{in_utc} --brief", log) == reported(1, report)
}

test "a cook and a reheat are rounded too" with scenarios {
  log = """
    batch,time,temperature
    stew,2027-01-05 12:00,40
    stew,2027-01-05 12:40,120
    stew,2027-01-05 13:19:40,185
    stew,2027-01-05 14:00,135
    stew,2027-01-05 15:00,70
    stew,2027-01-05 15:20,70
    stew,2027-01-05 16:04:50,170
    stew,2027-01-05 16:30,135
    stew,2027-01-05 17:29:35,70
    stew,2027-01-05 18:20:25,41

    """
  report = """
    Cooling audit, allowing up to 1h between readings
    Cooked at 165, allowing up to 2h of heating and 1 reheat

    Batch stew: PASS
       Stage  Start  Target  Took    Allowed  Result
        cook     40     165  1h 20m  2h       in time
           1    135      70  1h      2h       in time
           2     70      41  1h 5m   4h       reheated in time
      reheat     70     165  45m     2h       in time
           1    135      70  1h      2h       in time
           2     70      41  51m     4h       in time

    1 batch: 1 passed, 0 failed as too slow, 0 failed as unproven

    """
  expect run("{in_utc} --cooked 165 --max-heating 2h --reheats 1 --brief", log)
    == reported(0, report)
}

test "the limits keep their seconds, and Result goes by the time before it's rounded"
    with scenarios {
  log = """
    batch,time,temperature
    ham,2027-01-05 14:00,135
    ham,2027-01-05 14:45,100
    ham,2027-01-05 15:30:40,70

    """
  report = """
    Cooling audit, allowing up to 50m 30s between readings

    Batch ham: PASS
      Stage  Start  Target  Took    Allowed     Result
          1    135      70  1h 31m  1h 30m 45s  in time

    1 batch: 1 passed, 0 failed as too slow, 0 failed as unproven

    """
  stages = "start,target,allowed\n135,70,1h30m45s\n"
  expect run("log.csv --stages stages.csv --max-gap 50m30s --zone UTC --brief", log, stages)
    == reported(0, report)
}

test "bad input is refused as it is without --brief" with scenarios {
  log = """
    batch,time,temperature
    soup,2027-01-05 14:00,135
    soup,2027-01-05 14:30,-196.6
    soup,2027-01-05 15:00,70
    soup,2027-01-05 16:00,41

    """
  result = run("{in_utc} --brief", log)
  expect result.exit_code == 2 and result.stdout == "" and result.stderr.contains("-196.6")
  expect result == run(in_utc, log)
}

// To the nearest minute, each of these would read as if it were just in time.
test "a time that's barely over its limit still reads as over it" with scenarios {
  log = """
    batch,time,temperature
    stew,2027-01-05 10:00,40
    stew,2027-01-05 12:00:00.000001,170
    stew,2027-01-05 13:00,135
    stew,2027-01-05 14:00,100
    stew,2027-01-05 15:00,71
    stew,2027-01-05 15:00:01,70
    stew,2027-01-05 15:30,41
    stew,2027-01-05 17:30:10,170
    stew,2027-01-05 18:00,135
    stew,2027-01-05 19:00,100
    stew,2027-01-05 20:00,90
    stew,2027-01-05 20:00:29,89

    """
  report = """
    Cooling audit, allowing up to 1h between readings
    Cooked at 165, allowing up to 2h of heating and 1 reheat

    Batch stew: FAIL (too slow)
       Stage  Start  Target  Took          Allowed  Result
        cook     40     165  2h 1m         2h       too slow
           1    135      70  2h 1m         2h       too slow
           2     70      41  30m           4h       in time
      reheat     41     165  2h 1m         2h       too slow
           1    135      70  2h 1m logged  2h       too slow, log ends above 70
           2     70      41  0m logged     4h       log never gets down to 70

    1 batch: 0 passed, 1 failed as too slow, 0 failed as unproven

    """
  expect run("{in_utc} --brief --cooked 165 --max-heating 2h --reheats 1", log)
    == reported(1, report)
}

test "the longest time that a log can cover is rounded" with scenarios {
  log = "batch,time,temperature\nsoup,0000-01-01 00:00,135\nsoup,9999-12-31 23:59:59.999999,71\n"
  result = run("{in_utc} --brief", log)
  expect result.exit_code == 1 and result.stdout.contains("  87658200h logged  ")
}

test "--brief takes no value, and may come first or twice" with scenarios {
  log = "batch,time,temperature\nsoup,2027-01-05 14:00,135\nsoup,2027-01-05 15:00,41\n"
  expect run("--brief {in_utc}", log) == run("{in_utc} --brief", log)
  expect run("{in_utc} --brief --brief", log) == run("{in_utc} --brief", log)

  result = run("{in_utc} {each("--brief yes", "--brief=yes")}", log)
  expect result.exit_code == 2 and result.stdout == ""
}
