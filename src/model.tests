// Compares the audit with a slow model, which walks through the log one second at a time, and also
// stops at each reading. It shares the audit's types, but none of its code.
import random
import ./audit { audit }
import ./cooling { Verdict }
import ./curve { Reading }
import ./drawn { draw_limits, draw_readings }
import ./gaps { Gap }
import ./limits { Limits, Stage }
import ./timing { Mark }
import ./units { Degrees, Temperature }

pub data StageOutcome { start: Mark, finish: Mark, taken: Duration, has_wide_gap: Bool }
pub data Outcome { verdict: Verdict, stages: List<StageOutcome>, gaps: List<Gap> }

type Side = coldest | warmest

fn units_at(log: [Reading], side: Side, time: Moment) -> Int {
  units = log.filter(reading => reading.time == time).map(reading => reading.temperature.units)
  (if side is :coldest { units.min() } else { units.max() }) else panic("no reading then")
}

// The sign says whether the line through the readings is above, at or below `level`.
fn compare_line(log: [Reading], side: Side, moment: Moment, level: Temperature) -> Int {
  times = log.map(reading => reading.time)
  before = times.filter(time => time <= moment).max() else panic("before the log")
  after = times.filter(time => time >= moment).min() else panic("after the log")
  if before == after { return units_at(log, side, moment) - level.units }

  units_at(log, side, before) * (after - moment).micros()
    + units_at(log, side, after) * (moment - before).micros()
    - level.units * (after - before).micros()
}

fn whole_second(moment: Moment) -> Moment { moment - moment.micros().floor_mod(1_000_000) * 1us }

// Between one stop and the next, the line is straight and no whole second passes.
fn stops_in(times: [Moment]) -> List<Moment> {
  var stops = copy times, second = whole_second(times[0]) + 1s
  while second < times[times.size - 1] {
    stops.push_unique(second)
    second += 1s
  }

  stops.sorted()
}

fn gaps_between(
  times: [Moment],
  down_at: Moment?,
  warm_at: Moment?,
  max_gap: Duration,
) -> List<Gap> {
  since = down_at else return []
  until = warm_at else return []
  var gaps = List<Gap>()
  for i in 1..times.size {
    is_cooling = times[i] >= since and times[i - 1] <= until
    if is_cooling and times[i] - times[i - 1] > max_gap {
      gaps.push(Gap { since: times[i - 1], until: times[i] })
    }
  }

  gaps
}

pub fn modeled(log: [Reading], limits: Limits) -> Outcome {
  var times = List<Moment>()
  for reading in log { times.push_unique(reading.time) }
  times.sort()
  stops = stops_in(times)

  var stages = List<StageOutcome>(), all_down = List<Moment>(), all_warm = List<Moment>()
  var is_slow = false, misses_an_end = false
  for stage in limits.stages {
    down = stops.filter(stop => compare_line(log, :coldest, stop, stage.start) <= 0)
    warm = stops.filter(stop => compare_line(log, :warmest, stop, stage.target) > 0)
    start = start_mark(log, stops, down.min(), stage.start)
    finish = finish_mark(stops, warm.max())
    taken = moment_of(finish, times) - moment_of(start, times)
    has_wide_gap = gaps_between(times, down.min(), warm.max(), limits.max_gap) != []
    stages.push(StageOutcome { start, finish, taken, has_wide_gap })

    if taken > stage.allowed { is_slow = true }
    if start is not :at(_) or finish is not :at(_) { misses_an_end = true }
    all_down.extend(down)
    all_warm.extend(warm)
  }

  gaps = gaps_between(times, all_down.min(), all_warm.max(), limits.max_gap)
  var verdict: Verdict = if is_slow { :too_slow } else if misses_an_end { :unproven } else { :pass }
  if gaps != [] { verdict = :unproven }
  Outcome { verdict, stages, gaps }
}

fn start_mark(log: [Reading], stops: [Moment], down_at: Moment?, start: Temperature) -> Mark {
  down = down_at else return :after_log
  if compare_line(log, :coldest, down, start) == 0 { return :at(whole_second(down)) }
  previous = stops.filter(stop => stop < down).max() else return :before_log
  :at(whole_second(previous))
}

fn finish_mark(stops: [Moment], warm_at: Moment?) -> Mark {
  warm = warm_at else return :before_log
  if stops.any(stop => stop > warm) { :at(whole_second(warm) + 1s) } else { :after_log }
}

fn moment_of(mark: Mark, times: [Moment]) -> Moment {
  match mark {
    :at(moment) => moment
    :before_log => times[0]
    :after_log | :at_reheat => times[times.size - 1]
  }
}

fn audited(log: [Reading], limits: Limits) -> Outcome {
  checked = audit(log, limits)
  stages = checked.stages.map(stage => StageOutcome {
    start: stage.timing.start,
    finish: stage.timing.finish,
    taken: stage.timing.elapsed,
    has_wide_gap: stage.has_wide_gap,
  })

  Outcome { verdict: checked.verdict(), stages, gaps: checked.gaps }
}

// The ranges are small, so that duplicates, ties and exact hits are common.
type Second = Int where 0 <= it <= 24
type Level = Int where 0 <= it <= 9
type Drop = Int where 1 <= it <= 4

data Sample { second: Second, level: Level }
data Rule { target: Level, drop: Drop, allowed: Second }

fn readings_of(samples: [Sample]) -> List<Reading> {
  samples.map(sample => Reading {
    time: Moment.from_seconds(sample.second),
    temperature: Degrees(sample.level),
  })
}

fn limits_of(rules: [Rule], max_gap: Second) -> Limits {
  stages = rules.map(rule => Stage {
    start: Degrees(rule.target + rule.drop),
    target: Degrees(rule.target),
    allowed: rule.allowed * 1s,
  })

  Limits { stages, max_gap: max_gap * 1s }
}

test "any log agrees with the model" (samples: List<Sample>, rules: List<Rule>, max_gap: Second) {
  if samples.is_empty() or rules.is_empty() { return }  // Input like this is refused as it's read.
  log = readings_of(samples)
  limits = limits_of(rules, max_gap)
  expect audited(log, limits) == modeled(log, limits)
}

// Few generated logs pass, so this starts each one hot and ends it cold.
test "every short log agrees with the model" {
  rules = [Rule { target: 4, drop: 3, allowed: 8 }, Rule { target: 2, drop: 2, allowed: 9 }]
  limits = limits_of(rules, max_gap: 5)
  var verdicts = Set<Verdict>()
  for middle in [4, 5, 9, 10] {
    for levels in 0..1000 {
      log = readings_of([
        Sample { second: 0, level: 9 },
        Sample { second: 4, level: levels % 10 },
        Sample { second: middle, level: levels / 10 % 10 },
        Sample { second: 10, level: levels / 100 },
        Sample { second: 15, level: 1 },
      ])
      expected = modeled(log, limits)
      expect audited(log, limits) == expected
      verdicts.add(expected.verdict)
    }
  }

  expect verdicts.size == Verdict.all.size
}

// These logs go below zero degrees, and begin before 1970, where rounding down is away from zero.
fn compare_drawn_log(seed: u64) -> Verdict {
  var rng = random.new(seed)
  limits = draw_limits(edit rng)
  log = draw_readings(edit rng, Moment.epoch() - 10s)
  expected = modeled(log, limits)
  expect audited(log, limits) == expected
  expected.verdict
}

test "a log with fractions of seconds and degrees agrees with the model" (seed: u64) {
  _ = compare_drawn_log(seed)
}

test "each verdict is common among the logs with fractions" {
  verdicts = List.filled_by(1000, seed => compare_drawn_log(u64(seed)))
  for verdict in Verdict.all { expect verdicts.count(found => found == verdict) >= 150 }
}
