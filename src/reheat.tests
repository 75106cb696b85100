import ./helpers { cooking_limits, gap, minute, readings }

fn judge(pairs: [(Int, Temperature)]) -> Cooling {
  limits = cooking_limits()
  audit_until_reheat(readings(pairs), limits, limits.cooking else panic("these limits have it"))
}

// These two have an item for each of the two stages, even if it never started.
fn Cooling.times(self) -> List<Duration?> {
  [1, 2].map(number => @stages.first_where(checked => checked.number == number)?.timing.elapsed)
}

fn Cooling.marks(self) -> List<Bool> {
  [1, 2].map(number => @stages.any(checked => checked.number == number and checked.has_wide_gap))
}

test "an unfinished stage is timed until the reheat, and one that never started is left out" {
  cooling = judge([(0, 135), (60, 100), (120, 212)])
  expect cooling.times() == [2h, none] and cooling.heating is none and not cooling.is_too_slow()
  expect judge([(0, 135), (60, 100), (100, 164), (121, 165)]).is_too_slow()
}

test "a stage ends at its last reading at or below the target, and not its first" {
  expect judge([(0, 135), (30, 65), (60, 75), (90, 65), (120, 100), (150, 170)]).times()
    == [75m, 150m - 27m - 51s]
}

test "heating is timed from the last reading at or below the lowest target that was reached" {
  expect judge([(0, 135), (60, 70), (90, 50), (120, 70), (150, 170)]).heating
    == Heating { start: 70, target: 165, since: minute(120), until: minute(150), allowed: 2h }
  expect judge([(0, 135), (60, 70), (90, 41), (120, 70), (150, 170)]).heating?.since == minute(90)
  expect not judge([(0, 135), (60, 41), (170, 60), (180, 170)]).is_too_slow()
  expect judge([(0, 135), (60, 41), (170, 60), (181, 170)]).is_too_slow()
}

test "of readings at one time, the coldest starts a stage and the warmest has to reach its target" {
  cooling = judge([(0, 135), (60, 70), (60, 71), (100, 170)])
  expect cooling.times() == [100m, 40m] and cooling.heating is none
  expect judge([(0, 135), (60, 60), (60, 65), (100, 170)]).heating?.start == 65
}

test "gaps count until the reheat, unless the lowest target was reached" {
  unfinished = judge([(0, 135), (60, 70), (121, 170)])
  expect unfinished.gaps == [gap(60, 121)] and unfinished.marks() == [false, true]
  expect judge([(0, 135), (60, 41), (900, 38), (990, 170)]).gaps == []
  expect judge([(0, 135), (60, 41), (900, 42), (910, 38), (990, 170)]).gaps == [gap(60, 900)]
}

test "a stage that runs on past the lowest target is marked only with gaps that count" {
  uncounted = judge([(0, 135), (10, 40), (80, 80), (90, 60), (100, 170)])
  expect uncounted.gaps == [] and uncounted.marks() == [false, false]
  expect uncounted.times()[0] == 85m

  counted = judge([(0, 135), (10, 60), (80, 40), (85, 80), (90, 60), (100, 170)])
  expect counted.gaps == [gap(10, 80)] and counted.marks() == [true, true]
}

test "a reheat doesn't make up for a start that the log misses" {
  expect judge([(0, 134), (0, 140), (30, 170)]).misses_an_end()
  expect not judge([(0, 135), (30, 170)]).misses_an_end()
}
