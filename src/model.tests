// Compares the audit with a slow model, which walks through the log one second at a time.
import ./audit { Limits, Stage, Verdict, audit }
import ./crossing { Degrees }
import ./curve { Reading }

// The ranges are small, so that duplicates, ties and exact hits are common.
type Second = Int where 0 <= it <= 24
type Level = Int where 0 <= it <= 9
type Drop = Int where 1 <= it <= 4

data Sample { second: Second, level: Level }
data Rule { target: Level, drop: Drop, allowed: Second }
data Outcome { verdict: Verdict, seconds_taken: List<Int> }

fn Rule.start(self) -> Int { @target + @drop }

type Side = coldest | warmest

fn level_at(log: [Sample], side: Side, second: Int) -> Int {
  levels = log.filter(sample => sample.second == second).map(sample => sample.level)
  (if side is :coldest { levels.min() } else { levels.max() }) else panic("no sample then")
}

// The sign says whether the line through the samples is above, at or below `level`.
fn compare_line(log: [Sample], side: Side, second: Int, level: Int) -> Int {
  times = log.map(sample => sample.second)
  before = times.filter(time => time <= second).max() else panic("before the log")
  after = times.filter(time => time >= second).min() else panic("after the log")
  if before == after { return level_at(log, side, second) - level }

  level_at(log, side, before) * (after - second)
    + level_at(log, side, after) * (second - before)
    - level * (after - before)
}

fn modeled(log: [Sample], rules: [Rule], max_gap: Int) -> Outcome {
  times = log.map(sample => sample.second).sorted()
  first = times[0]
  last = times[times.size - 1]
  var seconds_taken = List<Int>(), is_slow = false, misses_an_end = false
  var cooling_since = last + 1, cooling_until = first - 1
  for rule in rules {
    var down_at = last + 1, warm_at = first - 1
    for second in first..=last {
      if compare_line(log, :coldest, second, rule.start()) <= 0 { down_at = min(down_at, second) }
      if compare_line(log, :warmest, second, rule.target) > 0 { warm_at = second }
    }

    is_exact = down_at <= last and compare_line(log, :coldest, down_at, rule.start()) == 0
    started = if is_exact { down_at } else { down_at - 1 }
    finished = warm_at + 1
    if started < first or down_at > last or finished > last { misses_an_end = true }

    taken = min(finished, last) - max(started, first)
    seconds_taken.push(taken)
    if taken > rule.allowed { is_slow = true }
    cooling_since = min(cooling_since, down_at)
    cooling_until = max(cooling_until, warm_at)
  }

  var verdict: Verdict = if is_slow { :too_slow } else if misses_an_end { :unproven } else { :pass }
  for i in 1..times.size {
    is_cooling = times[i] >= cooling_since and times[i - 1] <= cooling_until
    if is_cooling and times[i] - times[i - 1] > max_gap { verdict = :unproven }
  }

  Outcome { verdict, seconds_taken }
}

fn audited(log: [Sample], rules: [Rule], max_gap: Int) -> Outcome {
  readings = log.map(sample => Reading {
    time: Moment.from_seconds(sample.second),
    temperature: Degrees(sample.level),
  })

  stages = rules.map(rule => Stage {
    start: Degrees(rule.start()),
    target: Degrees(rule.target),
    allowed: rule.allowed * 1s,
  })

  checked = audit(readings, Limits { stages, max_gap: max_gap * 1s })
  Outcome {
    verdict: checked.verdict,
    seconds_taken: checked.stages.map(stage => stage.timing.elapsed.seconds()),
  }
}

test "any log agrees with the model" (log: List<Sample>, rules: List<Rule>, max_gap: Second) {
  if log.is_empty() or rules.is_empty() { return }  // Input like this is refused as it's read.
  expect audited(log, rules, max_gap) == modeled(log, rules, max_gap)
}

// Few generated logs pass, so this starts each one hot and ends it cold.
test "every short log agrees with the model" {
  rules = [Rule { target: 4, drop: 3, allowed: 8 }, Rule { target: 2, drop: 2, allowed: 9 }]
  var verdicts = Set<Verdict>()
  for middle in [4, 5, 9, 10] {
    for levels in 0..1000 {
      log = [
        Sample { second: 0, level: 9 },
        Sample { second: 4, level: levels % 10 },
        Sample { second: middle, level: levels / 10 % 10 },
        Sample { second: 10, level: levels / 100 },
        Sample { second: 15, level: 1 },
      ]
      expected = modeled(log, rules, max_gap: 5)
      expect audited(log, rules, max_gap: 5) == expected
      verdicts.add(expected.verdict)
    }
  }

  expect verdicts.size == Verdict.all.size
}
