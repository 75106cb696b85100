Cooling audit, allowing up to 1h between readings
Cooked at 165, allowing up to 2h of heating and 1 reheat

Batch stew: PASS
  Stage  Start  Target  Took    Allowed  Result
   cook     40     165  1h 20m  2h       in time
      1    135      70  1h 50m  2h       reheated in time
      1    135      70  1h      2h       in time
      2     70      41  1h      4h       in time

  Line  Time                        Temperature  Note
     2  2027-01-05 12:00:00 -06:00           40
     3  2027-01-05 12:40:00 -06:00          120
     4  2027-01-05 13:20:00 -06:00          185  cooked
     5  2027-01-05 14:00:00 -06:00          135
        2027-01-05 14:00:00 -06:00          135  stage 1 starts
     6  2027-01-05 15:00:00 -06:00          105
     7  2027-01-05 15:20:00 -06:00           98
     8  2027-01-05 15:50:00 -06:00          170  reheated
     9  2027-01-05 16:30:00 -06:00          135
        2027-01-05 16:30:00 -06:00          135  stage 1 starts
    10  2027-01-05 17:30:00 -06:00           70
        2027-01-05 17:30:00 -06:00           70  stage 1 finishes
        2027-01-05 17:30:00 -06:00           70  stage 2 starts
    11  2027-01-05 18:30:00 -06:00           41
        2027-01-05 18:30:00 -06:00           41  stage 2 finishes

1 batch: 1 passed, 0 failed as too slow, 0 failed as unproven
