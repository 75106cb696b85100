// Runs the real main on logs that begin on the stove, or that are reheated.
import server/scenarios
import ./command { in_utc, refused, reported, run }
import ./helpers { log_of }

const with_cooking = "{in_utc} --cooked 165 --max-heating 2h"
const lowest_first = "start,target,allowed\n70,41,4h\n135,70,2h\n"

const cooled = "batch,time,temperature\n"
  + "soup,2027-01-05 14:00,135\nsoup,2027-01-05 15:00,70\nsoup,2027-01-05 16:00,41\n"

test "an option that's missing is named" with scenarios {
  (options, message) = each(
    ("--cooked 165", "--cooked needs --max-heating"),
    ("--max-heating 2h", "--max-heating needs --cooked"),
    ("--cooked 165 --reheats 1", "--cooked needs --max-heating"),
    ("--max-heating 2h --reheats 1", "--max-heating needs --cooked"),
    ("--reheats {each(0, 1)}", "--reheats needs --cooked and --max-heating"),
  )
  expect run("{in_utc} {options}", cooled) == refused(message)
}

test "an option that's wrong is named" with scenarios {
  (others, wrong, value) = each(
    ("--max-heating 2h", "--cooked", each("135", "100", "hot", "1000001", "165 --cooked 165")),
    ("--cooked 165", "--max-heating", each("0s", "-1h", "2", "2h --max-heating 2h")),
    ("--cooked 165 --max-heating 2h", "--reheats", each("-1", "10", "1.5", "", "1 --reheats 1")),
  )
  result = run("{in_utc} {others} {wrong} {value}", cooled)
  expect result.exit_code == 2 and result.stdout == "" and result.stderr.contains(wrong)
}

test "--cooked has to be above the highest start, wherever that's listed" with scenarios {
  expect run("{in_utc} --cooked 135.000001 --max-heating 1s", cooled, lowest_first).exit_code == 0
  expect run("{in_utc} --cooked 135 --max-heating 1s", cooled, lowest_first)
    == refused("--cooked has to be above every stage's start, and one starts at 135")
}

test "a cook is timed to its first hot reading, and a batch that's never hot has none"
    with scenarios {
  log = """
    batch,time,temperature
    soup,2027-01-05 12:00,40
    soup,2027-01-05 12:30,120
    soup,2027-01-05 14:00,165
    soup,2027-01-05 14:30,145
    soup,2027-01-05 15:00,95
    soup,2027-01-05 15:30,70
    soup,2027-01-05 16:30,50
    soup,2027-01-05 17:30,41
    roast,2027-01-05 11:00,40
    roast,2027-01-05 12:00,110
    roast,2027-01-05 13:00,164.9
    roast,2027-01-05 13:01,170
    roast,2027-01-05 14:00,135
    roast,2027-01-05 15:00,70
    roast,2027-01-05 16:00,41
    fish,2027-01-05 12:00,40
    fish,2027-01-05 12:30,150
    fish,2027-01-05 13:00,135
    fish,2027-01-05 13:30,70
    fish,2027-01-05 14:30,41

    """
  report = """
    Cooling audit, allowing up to 1h between readings
    Cooked at 165, allowing up to 2h of heating and 0 reheats

    Batch soup: PASS
      Stage  Start  Target  Took  Allowed  Result
       cook     40     165  2h    2h       in time
          1    135      70  54m   2h       in time
          2     70      41  2h    4h       in time

      Line  Time                        Temperature  Note
         2  2027-01-05 12:00:00 +00:00           40
         3  2027-01-05 12:30:00 +00:00          120
         4  2027-01-05 14:00:00 +00:00          165  cooked
         5  2027-01-05 14:30:00 +00:00          145
            2027-01-05 14:36:00 +00:00          135  stage 1 starts
         6  2027-01-05 15:00:00 +00:00           95
         7  2027-01-05 15:30:00 +00:00           70
            2027-01-05 15:30:00 +00:00           70  stage 1 finishes
            2027-01-05 15:30:00 +00:00           70  stage 2 starts
         8  2027-01-05 16:30:00 +00:00           50
         9  2027-01-05 17:30:00 +00:00           41
            2027-01-05 17:30:00 +00:00           41  stage 2 finishes

    Batch roast: FAIL (too slow)
      Stage  Start  Target  Took   Allowed  Result
       cook     40     165  2h 1m  2h       too slow
          1    135      70  1h     2h       in time
          2     70      41  1h     4h       in time

      Line  Time                        Temperature  Note
        10  2027-01-05 11:00:00 +00:00           40
        11  2027-01-05 12:00:00 +00:00          110
        12  2027-01-05 13:00:00 +00:00        164.9
        13  2027-01-05 13:01:00 +00:00          170  cooked
        14  2027-01-05 14:00:00 +00:00          135
            2027-01-05 14:00:00 +00:00          135  stage 1 starts
        15  2027-01-05 15:00:00 +00:00           70
            2027-01-05 15:00:00 +00:00           70  stage 1 finishes
            2027-01-05 15:00:00 +00:00           70  stage 2 starts
        16  2027-01-05 16:00:00 +00:00           41
            2027-01-05 16:00:00 +00:00           41  stage 2 finishes

    Batch fish: FAIL (unproven)
      Stage  Start  Target  Took           Allowed  Result
          1    135      70  1h 30m logged  2h       log begins below 135
          2     70      41  2h 30m logged  4h       log begins below 70

      Line  Time                        Temperature  Note
        17  2027-01-05 12:00:00 +00:00           40
        18  2027-01-05 12:30:00 +00:00          150  back above 70, back above 41
        19  2027-01-05 13:00:00 +00:00          135
        20  2027-01-05 13:30:00 +00:00           70
            2027-01-05 13:30:00 +00:00           70  stage 1 finishes
        21  2027-01-05 14:30:00 +00:00           41
            2027-01-05 14:30:00 +00:00           41  stage 2 finishes

    3 batches: 1 passed, 1 failed as too slow, 1 failed as unproven

    """
  expect run(with_cooking, log) == reported(1, report)
}

test "a slow pot that's reheated in time passes" with scenarios {
  log = """
    batch,time,temperature
    rice,2027-01-05 14:00,135
    rice,2027-01-05 15:00,105
    rice,2027-01-05 15:30,98
    rice,2027-01-05 16:00,165
    rice,2027-01-05 16:30,135
    rice,2027-01-05 17:30,70
    rice,2027-01-05 18:30,41

    """
  report = """
    Cooling audit, allowing up to 1h between readings
    Cooked at 165, allowing up to 2h of heating and 1 reheat

    Batch rice: PASS
      Stage  Start  Target  Took  Allowed  Result
          1    135      70  2h    2h       reheated in time
          1    135      70  1h    2h       in time
          2     70      41  1h    4h       in time

      Line  Time                        Temperature  Note
         2  2027-01-05 14:00:00 +00:00          135
            2027-01-05 14:00:00 +00:00          135  stage 1 starts
         3  2027-01-05 15:00:00 +00:00          105
         4  2027-01-05 15:30:00 +00:00           98
         5  2027-01-05 16:00:00 +00:00          165  reheated
         6  2027-01-05 16:30:00 +00:00          135
            2027-01-05 16:30:00 +00:00          135  stage 1 starts
         7  2027-01-05 17:30:00 +00:00           70
            2027-01-05 17:30:00 +00:00           70  stage 1 finishes
            2027-01-05 17:30:00 +00:00           70  stage 2 starts
         8  2027-01-05 18:30:00 +00:00           41
            2027-01-05 18:30:00 +00:00           41  stage 2 finishes

    1 batch: 1 passed, 0 failed as too slow, 0 failed as unproven

    """
  expect run("{with_cooking} --reheats 1", log) == reported(0, report)
}

test "a reheat that's late, or whose readings disagree, saves nothing" with scenarios {
  log = """
    batch,time,temperature
    rice,2027-01-05 14:00,135
    rice,2027-01-05 15:00,105
    rice,2027-01-05 15:30,98
    rice,2027-01-05 16:01,170
    rice,2027-01-05 16:30,135
    rice,2027-01-05 17:30,70
    rice,2027-01-05 18:30,41
    beans,2027-01-05 14:00,135
    beans,2027-01-05 15:00,105
    beans,2027-01-05 15:30,170
    beans,2027-01-05 15:30,164
    beans,2027-01-05 16:00,135
    beans,2027-01-05 17:00,70
    beans,2027-01-05 18:00,41

    """
  report = """
    Cooling audit, allowing up to 1h between readings
    Cooked at 165, allowing up to 2h of heating and 1 reheat

    Batch rice: FAIL (too slow)
      Stage  Start  Target  Took   Allowed  Result
          1    135      70  2h 1m  2h       too slow
          1    135      70  1h     2h       in time
          2     70      41  1h     4h       in time

      Line  Time                        Temperature  Note
         2  2027-01-05 14:00:00 +00:00          135
            2027-01-05 14:00:00 +00:00          135  stage 1 starts
         3  2027-01-05 15:00:00 +00:00          105
         4  2027-01-05 15:30:00 +00:00           98
         5  2027-01-05 16:01:00 +00:00          170  reheated
         6  2027-01-05 16:30:00 +00:00          135
            2027-01-05 16:30:00 +00:00          135  stage 1 starts
         7  2027-01-05 17:30:00 +00:00           70
            2027-01-05 17:30:00 +00:00           70  stage 1 finishes
            2027-01-05 17:30:00 +00:00           70  stage 2 starts
         8  2027-01-05 18:30:00 +00:00           41
            2027-01-05 18:30:00 +00:00           41  stage 2 finishes

    Batch beans: FAIL (too slow)
      Stage  Start  Target  Took  Allowed  Result
          1    135      70  3h    2h       too slow
          2     70      41  1h    4h       in time

      Line  Time                        Temperature  Note
         9  2027-01-05 14:00:00 +00:00          135
            2027-01-05 14:00:00 +00:00          135  stage 1 starts
        10  2027-01-05 15:00:00 +00:00          105
        11  2027-01-05 15:30:00 +00:00          170
        12  2027-01-05 15:30:00 +00:00          164  same time as line 11
        13  2027-01-05 16:00:00 +00:00          135
        14  2027-01-05 17:00:00 +00:00           70
            2027-01-05 17:00:00 +00:00           70  stage 1 finishes
            2027-01-05 17:00:00 +00:00           70  stage 2 starts
        15  2027-01-05 18:00:00 +00:00           41
            2027-01-05 18:00:00 +00:00           41  stage 2 finishes

    2 batches: 0 passed, 2 failed as too slow, 0 failed as unproven

    """
  expect run("{with_cooking} --reheats 1", log) == reported(1, report)
}

test "a reheat past the last that counts restarts nothing" with scenarios {
  log = """
    batch,time,temperature
    rice,2027-01-05 12:00,135
    rice,2027-01-05 13:00,100
    rice,2027-01-05 13:30,170
    rice,2027-01-05 14:00,135
    rice,2027-01-05 15:00,100
    rice,2027-01-05 15:30,170
    rice,2027-01-05 16:00,135
    rice,2027-01-05 17:00,70
    rice,2027-01-05 18:00,41

    """
  report = """
    Cooling audit, allowing up to 1h between readings
    Cooked at 165, allowing up to 2h of heating and 1 reheat

    Batch rice: FAIL (too slow)
      Stage  Start  Target  Took    Allowed  Result
          1    135      70  1h 30m  2h       reheated in time
          1    135      70  3h      2h       too slow
          2     70      41  1h      4h       in time

      Line  Time                        Temperature  Note
         2  2027-01-05 12:00:00 +00:00          135
            2027-01-05 12:00:00 +00:00          135  stage 1 starts
         3  2027-01-05 13:00:00 +00:00          100
         4  2027-01-05 13:30:00 +00:00          170  reheated
         5  2027-01-05 14:00:00 +00:00          135
            2027-01-05 14:00:00 +00:00          135  stage 1 starts
         6  2027-01-05 15:00:00 +00:00          100
         7  2027-01-05 15:30:00 +00:00          170
         8  2027-01-05 16:00:00 +00:00          135
         9  2027-01-05 17:00:00 +00:00           70
            2027-01-05 17:00:00 +00:00           70  stage 1 finishes
            2027-01-05 17:00:00 +00:00           70  stage 2 starts
        10  2027-01-05 18:00:00 +00:00           41
            2027-01-05 18:00:00 +00:00           41  stage 2 finishes

    1 batch: 0 passed, 1 failed as too slow, 0 failed as unproven

    """
  expect run("{with_cooking} --reheats 1", log) == reported(1, report)
}

test "heating from cold storage is timed from the last cold reading" with scenarios {
  log = """
    batch,time,temperature
    stew,2027-01-05 12:00,60
    stew,2027-01-05 13:00,180
    stew,2027-01-05 14:00,135
    stew,2027-01-05 15:00,70
    stew,2027-01-05 16:00,40
    stew,2027-01-06 09:00,38
    stew,2027-01-06 10:30,120
    stew,2027-01-06 11:00,168
    stew,2027-01-06 12:00,135
    stew,2027-01-06 13:00,70
    stew,2027-01-06 14:00,41
    chili,2027-01-05 14:00,135
    chili,2027-01-05 15:00,70
    chili,2027-01-05 16:00,40
    chili,2027-01-06 10:00,168
    chili,2027-01-06 11:00,135
    chili,2027-01-06 12:00,70
    chili,2027-01-06 13:00,41

    """
  report = """
    Cooling audit, allowing up to 1h between readings
    Cooked at 165, allowing up to 2h of heating and 1 reheat

    Batch stew: PASS
       Stage  Start  Target  Took  Allowed  Result
        cook     60     165  1h    2h       in time
           1    135      70  1h    2h       in time
           2     70      41  58m   4h       in time
      reheat     38     165  2h    2h       in time
           1    135      70  1h    2h       in time
           2     70      41  1h    4h       in time

      Line  Time                        Temperature  Note
         2  2027-01-05 12:00:00 +00:00           60
         3  2027-01-05 13:00:00 +00:00          180  cooked
         4  2027-01-05 14:00:00 +00:00          135
            2027-01-05 14:00:00 +00:00          135  stage 1 starts
         5  2027-01-05 15:00:00 +00:00           70
            2027-01-05 15:00:00 +00:00           70  stage 1 finishes
            2027-01-05 15:00:00 +00:00           70  stage 2 starts
            2027-01-05 15:58:00 +00:00           41  stage 2 finishes
         6  2027-01-05 16:00:00 +00:00           40
         7  2027-01-06 09:00:00 +00:00           38
         8  2027-01-06 10:30:00 +00:00          120  back above 70, back above 41
         9  2027-01-06 11:00:00 +00:00          168  reheated
        10  2027-01-06 12:00:00 +00:00          135
            2027-01-06 12:00:00 +00:00          135  stage 1 starts
        11  2027-01-06 13:00:00 +00:00           70
            2027-01-06 13:00:00 +00:00           70  stage 1 finishes
            2027-01-06 13:00:00 +00:00           70  stage 2 starts
        12  2027-01-06 14:00:00 +00:00           41
            2027-01-06 14:00:00 +00:00           41  stage 2 finishes

    Batch chili: FAIL (too slow)
       Stage  Start  Target  Took  Allowed  Result
           1    135      70  1h    2h       in time
           2     70      41  58m   4h       in time
      reheat     40     165  18h   2h       too slow
           1    135      70  1h    2h       in time
           2     70      41  1h    4h       in time

      Line  Time                        Temperature  Note
        13  2027-01-05 14:00:00 +00:00          135
            2027-01-05 14:00:00 +00:00          135  stage 1 starts
        14  2027-01-05 15:00:00 +00:00           70
            2027-01-05 15:00:00 +00:00           70  stage 1 finishes
            2027-01-05 15:00:00 +00:00           70  stage 2 starts
            2027-01-05 15:58:00 +00:00           41  stage 2 finishes
        15  2027-01-05 16:00:00 +00:00           40
        16  2027-01-06 10:00:00 +00:00          168  reheated
        17  2027-01-06 11:00:00 +00:00          135
            2027-01-06 11:00:00 +00:00          135  stage 1 starts
        18  2027-01-06 12:00:00 +00:00           70
            2027-01-06 12:00:00 +00:00           70  stage 1 finishes
            2027-01-06 12:00:00 +00:00           70  stage 2 starts
        19  2027-01-06 13:00:00 +00:00           41
            2027-01-06 13:00:00 +00:00           41  stage 2 finishes

    2 batches: 1 passed, 1 failed as too slow, 0 failed as unproven

    """
  expect run("{with_cooking} --reheats 1", log) == reported(1, report)
}

test "a reheat excuses neither a gap before it nor an unfinished last cooling" with scenarios {
  log = """
    batch,time,temperature
    gravy,2027-01-05 14:00,135
    gravy,2027-01-05 15:00,70
    gravy,2027-01-05 16:00,58
    gravy,2027-01-05 17:00,55
    gravy,2027-01-05 17:30,120
    gravy,2027-01-05 18:00,170
    gravy,2027-01-05 18:30,135
    gravy,2027-01-05 19:30,70
    gravy,2027-01-05 20:30,41
    stock,2027-01-05 14:00,135
    stock,2027-01-05 14:30,110
    stock,2027-01-05 15:45,170
    stock,2027-01-05 16:00,135
    stock,2027-01-05 17:00,70
    stock,2027-01-05 18:00,41
    curry,2027-01-05 14:00,135
    curry,2027-01-05 15:00,100
    curry,2027-01-05 15:30,170
    curry,2027-01-05 16:00,150

    """
  report = """
    Cooling audit, allowing up to 1h between readings
    Cooked at 165, allowing up to 2h of heating and 2 reheats

    Batch gravy: PASS
       Stage  Start  Target  Took  Allowed  Result
           1    135      70  1h    2h       in time
           2     70      41  3h    4h       reheated in time
      reheat     55     165  1h    2h       in time
           1    135      70  1h    2h       in time
           2     70      41  1h    4h       in time

      Line  Time                        Temperature  Note
         2  2027-01-05 14:00:00 +00:00          135
            2027-01-05 14:00:00 +00:00          135  stage 1 starts
         3  2027-01-05 15:00:00 +00:00           70
            2027-01-05 15:00:00 +00:00           70  stage 1 finishes
            2027-01-05 15:00:00 +00:00           70  stage 2 starts
         4  2027-01-05 16:00:00 +00:00           58
         5  2027-01-05 17:00:00 +00:00           55
         6  2027-01-05 17:30:00 +00:00          120  back above 70
         7  2027-01-05 18:00:00 +00:00          170  reheated
         8  2027-01-05 18:30:00 +00:00          135
            2027-01-05 18:30:00 +00:00          135  stage 1 starts
         9  2027-01-05 19:30:00 +00:00           70
            2027-01-05 19:30:00 +00:00           70  stage 1 finishes
            2027-01-05 19:30:00 +00:00           70  stage 2 starts
        10  2027-01-05 20:30:00 +00:00           41
            2027-01-05 20:30:00 +00:00           41  stage 2 finishes

    Batch stock: FAIL (unproven)
      Stage  Start  Target  Took    Allowed  Result
          1    135      70  1h 45m  2h       gap too wide
          1    135      70  1h      2h       in time
          2     70      41  1h      4h       in time

      Line  Time                        Temperature  Note
        11  2027-01-05 14:00:00 +00:00          135
            2027-01-05 14:00:00 +00:00          135  stage 1 starts
        12  2027-01-05 14:30:00 +00:00          110
                                                     gap too wide: no reading for 1h 15m
        13  2027-01-05 15:45:00 +00:00          170  reheated
        14  2027-01-05 16:00:00 +00:00          135
            2027-01-05 16:00:00 +00:00          135  stage 1 starts
        15  2027-01-05 17:00:00 +00:00           70
            2027-01-05 17:00:00 +00:00           70  stage 1 finishes
            2027-01-05 17:00:00 +00:00           70  stage 2 starts
        16  2027-01-05 18:00:00 +00:00           41
            2027-01-05 18:00:00 +00:00           41  stage 2 finishes

    Batch curry: FAIL (unproven)
      Stage  Start  Target  Took       Allowed  Result
          1    135      70  1h 30m     2h       reheated in time
          1    135      70  0s logged  2h       log never gets down to 135
          2     70      41  0s logged  4h       log never gets down to 70

      Line  Time                        Temperature  Note
        17  2027-01-05 14:00:00 +00:00          135
            2027-01-05 14:00:00 +00:00          135  stage 1 starts
        18  2027-01-05 15:00:00 +00:00          100
        19  2027-01-05 15:30:00 +00:00          170  reheated
        20  2027-01-05 16:00:00 +00:00          150

    3 batches: 1 passed, 0 failed as too slow, 2 failed as unproven

    """
  expect run("{with_cooking} --reheats 2", log) == reported(1, report)
}

test "an earlier stage keeps its number, and says if the log misses its start" with scenarios {
  log = """
    batch,time,temperature
    soup,2027-01-05 14:00,130
    soup,2027-01-05 14:00,140
    soup,2027-01-05 14:30,170
    soup,2027-01-05 14:30,180

    """
  report = run("{with_cooking} --reheats 1", log, lowest_first).stdout
  expect report.contains(
    "Result\n      2    135      70  30m logged  2h       log begins below 135\n"
  )
  expect report.contains("180  reheated\n") and report.contains("170  same time as line 5\n")
}

// The fish is never hot, the stew's log ends at its reheat, and the soup is hot again after one.
test "a missing cook and an extra reheat fail nothing, but a served pot is unproven"
    with scenarios {
  log = """
    batch,time,temperature
    fish,2027-01-05 12:00,140
    fish,2027-01-05 13:00,68
    fish,2027-01-05 14:00,40
    stew,2027-01-05 12:00,170
    stew,2027-01-05 13:00,68
    stew,2027-01-05 14:00,40
    stew,2027-01-05 14:25,170
    soup,2027-01-05 11:00,135
    soup,2027-01-05 11:30,170
    soup,2027-01-05 12:00,135
    soup,2027-01-05 12:20,69
    soup,2027-01-05 13:20,170
    soup,2027-01-05 13:50,60
    soup,2027-01-05 14:20,40

    """
  report = """
    Cooling audit, allowing up to 1h between readings
    Cooked at 165, allowing up to 30m of heating and 1 reheat

    Batch fish: PASS
      Stage  Start  Target  Took  Allowed  Result
          1    135      70  55m   2h       in time
          2     70      41  1h    4h       in time

    Batch stew: FAIL (unproven)
       Stage  Start  Target  Took       Allowed  Result
           1    135      70  39m        2h       in time
           2     70      41  1h         4h       in time
      reheat     40     165  25m        30m      in time
           1    135      70  0m logged  2h       log never gets down to 135
           2     70      41  0m logged  4h       log never gets down to 70

    Batch soup: PASS
      Stage  Start  Target  Took    Allowed  Result
          1    135      70  30m     2h       reheated in time
          1    135      70  1h 48m  2h       in time
          2     70      41  1h 59m  4h       in time

    3 batches: 2 passed, 0 failed as too slow, 1 failed as unproven

    """
  expect run("{in_utc} --cooked 165 --max-heating 30m --reheats 1 --brief", log)
    == reported(1, report)
}

test "readings that disagree about being hot can hide a slow reheat" with scenarios {
  arguments = "{in_utc} --cooked 165 --max-heating 30m --reheats 1"
  rows = [
    "soup,2027-01-05 12:00,140",
    "soup,2027-01-05 12:20,69",
    "soup,2027-01-05 13:20,170",
    "soup,2027-01-05 13:50,60",
    "soup,2027-01-05 14:20,40",
  ]
  expect run(arguments, log_of(rows)).stdout.contains("Batch soup: FAIL (too slow)\n")
  expect run(arguments, log_of(rows + ["soup,2027-01-05 13:20,164"])).exit_code == 0
}
