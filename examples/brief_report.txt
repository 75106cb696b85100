Cooling audit, allowing up to 1h between readings

Batch chili: PASS
  Stage  Start  Target  Took    Allowed  Result
      1    135      70  1h 31m  2h       in time
      2     70      41  1h 11m  4h       in time

Batch rice: FAIL (too slow)
  Stage  Start  Target  Took    Allowed  Result
      1    135      70  2h 8m   2h       too slow
      2     70      41  2h 58m  4h       in time

Batch stock: FAIL (unproven)
  Stage  Start  Target  Took    Allowed  Result
      1    135      70  57m     2h       in time
      2     70      41  2h 18m  4h       gap too wide

3 batches: 1 passed, 1 failed as too slow, 1 failed as unproven
