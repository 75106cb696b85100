import ./cooling { Verdict }
import ./helpers { readings, two_stages }

fn verdict(pairs: [(Int, Temperature)], max_gap: Duration = 10h) -> Verdict {
  audit(readings(pairs), two_stages(max_gap)).verdict()
}

test "a stage may take exactly the time allowed" {
  expect verdict([(0, 135), (120, 70), (360, 41)]) == :pass
  expect verdict([(0, 135), (121, 70), (360, 41)]) == :too_slow
  expect verdict([(0, 135), (120, 70), (361, 41)]) == :too_slow
}

test "a fraction of a second over the limit fails" {
  expect verdict([(0, 135), (120, 70.000001), (121, 60), (300, 41)]) == :too_slow
}

test "a wide gap leaves a batch unproven, whether it looks quick or slow" {
  expect verdict([(0, 135), (31, 70), (40, 41)], max_gap: 30m) == :unproven
  expect verdict([(0, 135), (300, 70), (310, 41)], max_gap: 30m) == :unproven
}

test "a wide gap between two stages counts" {
  limits = Limits {
    stages: [
      Stage { start: 70, target: 41, allowed: 4h },
      Stage { start: 135, target: 100, allowed: 1h },
    ],
    max_gap: 30m,
  }

  checked = audit(readings([(0, 135), (20, 95), (80, 75), (100, 41)]), limits)
  expect checked.verdict() == :unproven
  expect checked.stages.all(stage => not stage.has_wide_gap)
}

test "a dip below the target doesn't finish a stage, but it starts the next" {
  checked =
    audit(readings([(0, 135), (60, 70), (90, 65), (120, 75), (150, 65), (240, 41)]), two_stages(2h))
  expect checked.verdict() == :too_slow
  expect checked.stages.map(stage => stage.timing.elapsed) == [135m, 180m]
}

test "a log that misses an end is unproven, unless it already shows too long a time" {
  expect verdict([(0, 134), (60, 70), (120, 41)]) == :unproven
  expect verdict([(0, 135), (60, 70), (120, 42)]) == :unproven
  expect verdict([(0, 134), (121, 70), (180, 41)]) == :too_slow
  expect verdict([(0, 135), (60, 70), (301, 42)]) == :too_slow
}

test "one reading proves nothing" {
  expect verdict([(0, each(200, 135, 70, 41, 0))]) == :unproven
}
