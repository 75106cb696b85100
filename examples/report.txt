Cooling audit, allowing up to 1h between readings

Batch chili: PASS
  Stage  Start  Target  Took        Allowed  Result
      1    135      70  1h 30m 20s  2h       in time
      2     70      41  1h 10m 16s  4h       in time

  Line  Time                        Temperature  Note
     2  2027-01-05 14:00:00 -06:00          150
        2027-01-05 14:14:40 -06:00          135  stage 1 starts
     4  2027-01-05 14:45:00 -06:00          104
     6  2027-01-05 15:30:00 -06:00           76
        2027-01-05 15:45:00 -06:00           70  stage 1 finishes
        2027-01-05 15:45:00 -06:00           70  stage 2 starts
     9  2027-01-05 16:15:00 -06:00           58
        2027-01-05 16:55:16 -06:00           41  stage 2 finishes
    11  2027-01-05 17:00:00 -06:00           39

Batch rice: FAIL (too slow)
  Stage  Start  Target  Took       Allowed  Result
      1    135      70  2h 7m 42s  2h       too slow
      2     70      41  2h 58m     4h       in time

  Line  Time                        Temperature  Note
     3  2027-01-05 14:10:00 -06:00          140
        2027-01-05 14:14:48 -06:00          135  stage 1 starts
     5  2027-01-05 15:00:00 -06:00           88
        2027-01-05 15:27:00 -06:00           70  stage 2 starts
     7  2027-01-05 15:30:00 -06:00           68
     8  2027-01-05 16:00:00 -06:00           74  back above 70
        2027-01-05 16:22:30 -06:00           70  stage 1 finishes
    10  2027-01-05 16:45:00 -06:00           66
    12  2027-01-05 17:40:00 -06:00           50
        2027-01-05 18:25:00 -06:00           41  stage 2 finishes
    13  2027-01-05 18:30:00 -06:00           40

Batch stock: FAIL (unproven)
  Stage  Start  Target  Took        Allowed  Result
      1    135      70  56m 32s     2h       in time
      2     70      41  2h 17m 25s  4h       gap too wide

  Line  Time                        Temperature  Note
    14  2027-01-05 21:00:00 -06:00          135
        2027-01-05 21:00:00 -06:00          135  stage 1 starts
        2027-01-05 21:56:31 -06:00           70  stage 2 starts
        2027-01-05 21:56:32 -06:00           70  stage 1 finishes
    15  2027-01-05 22:00:00 -06:00           66
                                                 gap too wide: no reading for 2h 30m
        2027-01-06 00:13:56 -06:00           41  stage 2 finishes
    16  2027-01-06 00:30:00 -06:00           38

3 batches: 1 passed, 1 failed as too slow, 1 failed as unproven
