import ./helpers { minute, readings }

fn timed(pairs: [(Int, Temperature)]) -> Timing { measure(Curve(readings(pairs)), 135, 70) }

fn between(start: Int, finish: Int) -> Timing {
  Timing { start: :at(minute(start)), finish: :at(minute(finish)), elapsed: (finish - start) * 1m }
}

test "both crossings are estimated between readings" {
  expect timed([(0, 150), (30, 120), (60, 80), (90, 50)]) == between(15, 70)
  expect timed([(0, 170), (100, 70)]) == between(35, 100)
}

test "the start is rounded down and the finish up" {
  expect timed([(0, 136), (1, 129), (2, 71), (3, 64)])
    == Timing { start: :at(minute(0) + 8s), finish: :at(minute(2) + 9s), elapsed: 121s }
}

test "time spent exactly at the start counts, and time spent exactly at the target doesn't" {
  expect timed([(0, 135), (30, 135), (60, 70), (90, 70)]) == between(0, 60)
  expect timed([(0, 140), (10, 135), (30, 135), (60, 70)]) == between(10, 60)
}

test "food that warms back above the target finishes when it comes down again" {
  expect timed([(0, 135), (30, 65), (60, 75), (90, 65)]) == between(0, 75)
  expect timed([(0, 135), (30, 65), (60, 70.1)])
    == Timing { start: :at(minute(0)), finish: :after_log, elapsed: 60m }
}

test "reheating doesn't restart the clock" {
  expect timed([(0, 140), (10, 130), (20, 165), (60, 70)]) == between(5, 60)
}

test "of two readings at one moment, the colder starts the clock and the warmer stops it" {
  expect timed([(0, 140), (10, 140), (10, 130), (50, 60), (50, 80), (60, 60)]) == between(5, 55)
}

test "a log can miss either end" {
  expect timed([(0, 134), (10, 150), (30, 70)])
    == Timing { start: :before_log, finish: :at(minute(30)), elapsed: 30m }
  expect timed([(0, 160), (30, 150)])
    == Timing { start: :after_log, finish: :after_log, elapsed: 0s }
  expect timed([(0, 60), (30, 50)])
    == Timing { start: :before_log, finish: :before_log, elapsed: 0s }
  expect timed([(0, 100)]) == Timing { start: :before_log, finish: :after_log, elapsed: 0s }
}
