// Compares a batch's history with a slow model, which goes through the log one time at a time. It
// leaves each stage to the model of one cooling, and shares none of the program's code.
import random
import ./cooling { StageResult, Verdict }
import ./curve { Reading }
import ./drawn { draw_cooking_limits, draw_pot }
import ./gaps { Gap }
import ./heating { Cooking, Heating }
import ./history { follow }
import ./limits { Limits, Stage }
import ./model { StageOutcome, modeled }
import ./timing { Mark }
import ./units { Degrees, Temperature }

pub data Rise { start: Temperature, since: Moment, until: Moment }

// The last cooling has no reheat.
pub data ModeledCooling {
  stages: List<StageOutcome?>,
  gaps: List<Gap>,
  rise: Rise?,
  reheat: Moment?,
}

pub data Story { verdict: Verdict, cook: Rise?, coolings: List<ModeledCooling> }

fn times_of(log: [Reading]) -> List<Moment> {
  Set.of(log.map(reading => reading.time)).keys().sorted()
}

fn levels_at(log: [Reading], time: Moment) -> List<Temperature> {
  log.filter(reading => reading.time == time).map(reading => reading.temperature)
}

fn rise_of(log: [Reading], since: Moment, until: Moment) -> Rise {
  Rise { start: levels_at(log, since).max() else panic("no reading then"), since, until }
}

fn up_to(log: [Reading], end: Moment) -> List<Reading> {
  log.filter(reading => reading.time <= end)
}

fn last_reached(log: [Reading], stage: Stage) -> Moment? {
  times_of(log).filter(time => levels_at(log, time).all(level => level <= stage.target)).max()
}

fn earlier_cooling(log: [Reading], reheat: Moment, limits: Limits) -> ModeledCooling {
  coldest_first = limits.stages.sorted_by(stage => stage.target)
  gaps = modeled(up_to(log, last_reached(log, coldest_first[0]) else reheat), limits).gaps
  var stages = List<StageOutcome?>()
  for stage in limits.stages {
    alone = modeled(up_to(log, last_reached(log, stage) else reheat), Limits {
      ..limits,
      stages: [stage],
    })

    finish = if last_reached(log, stage) is none { Mark.at_reheat } else { alone.stages[0].finish }
    stages.push(
      if log.any(reading => reading.temperature <= stage.start) {
        StageOutcome {
          ..alone.stages[0],
          finish,
          has_wide_gap: alone.gaps.any(gap => gaps.has(gap)),
        }
      } else {
        none
      }
    )
  }

  reached = coldest_first.filter_map(stage => last_reached(log, stage))
  ModeledCooling {
    stages,
    gaps,
    rise: reached.first().map(time => rise_of(log, time, reheat)),
    reheat,
  }
}

pub fn modeled_story(log: [Reading], limits: Limits) -> Story {
  var cook: Rise? = none, coolings = List<ModeledCooling>(), rest = copy log
  if limits.cooking is some(cooking) {
    times = times_of(log)
    var has_started = false
    var is_cooking =
      limits.stages.any(stage => levels_at(log, times[0]).all(level => level < stage.start))
    for time in times {
      levels = levels_at(log, time)
      if levels.all(level => level >= cooking.cooked) {
        if is_cooking {
          cook = rise_of(log, times[0], time)
        } else if has_started and coolings.size < cooking.reheats {
          coolings.push(earlier_cooling(up_to(rest, time), time, limits))
        } else {
          continue
        }

        rest.retain(reading => reading.time >= time)
        is_cooking = false
        has_started = false
      } else if limits.stages.any(stage => levels.any(level => level <= stage.start)) {
        has_started = true
      }
    }
  }

  last = modeled(rest, limits)
  coolings.push(ModeledCooling {
    stages: last.stages.map(stage => some(stage)),
    gaps: last.gaps,
    rise: none,
    reheat: none,
  })

  Story { verdict: verdict_on(cook, coolings, limits), cook, coolings }
}

fn verdict_on(cook: Rise?, coolings: [ModeledCooling], limits: Limits) -> Verdict {
  if coolings.any(cooling => cooling.gaps != []) { return :unproven }
  for rise in [cook] + coolings.map(cooling => cooling.rise) {
    if rise is some(timed) and limits.cooking is some(cooking) {
      if timed.until - timed.since > cooking.max_heating { return :too_slow }
    }
  }

  var verdict: Verdict = :pass
  for cooling in coolings {
    for i, stage in cooling.stages {
      timed = stage else continue
      if timed.taken > limits.stages[i].allowed { return :too_slow }
      if timed.start is not :at(_) { verdict = :unproven }
      if timed.finish is not :at(_) and cooling.reheat is none { verdict = :unproven }
    }
  }

  verdict
}

fn as_outcome(checked: StageResult) -> StageOutcome {
  StageOutcome {
    start: checked.timing.start,
    finish: checked.timing.finish,
    taken: checked.timing.elapsed,
    has_wide_gap: checked.has_wide_gap,
  }
}

// The model has an item for every stage, which is none if that stage never started.
fn as_outcomes(stages: [StageResult], limits: Limits) -> List<StageOutcome?> {
  var outcomes = List<StageOutcome?>()
  for checked in stages {
    outcomes.grow_to(checked.number - 1, none)
    outcomes.push(as_outcome(checked))
  }

  outcomes.grow_to(limits.stages.size, none)
  outcomes
}

fn as_rise(heating: Heating) -> Rise {
  Rise { start: heating.start, since: heating.since, until: heating.until }
}

fn compare(log: [Reading], limits: Limits) -> Story {
  history = follow(log, limits)
  coolings = history.coolings.map(cooling => ModeledCooling {
    stages: as_outcomes(cooling.stages, limits),
    gaps: cooling.gaps,
    rise: cooling.heating.map(as_rise),
    reheat: cooling.reheat,
  })

  expected = modeled_story(log, limits)
  expect Story { verdict: history.verdict, cook: history.cook.map(as_rise), coolings } == expected
  expected
}

fn compare_drawn_pot(seed: u64) -> Story {
  var rng = random.new(seed)
  limits = draw_cooking_limits(edit rng)
  compare(draw_pot(edit rng, Moment.epoch() - 10s, limits), limits)
}

test "a drawn pot agrees with the model" (seed: u64) { _ = compare_drawn_pot(seed) }

test "each verdict is common among the pots that are cooked and reheated" {
  stories = List
    .filled_by(1000, seed => compare_drawn_pot(u64(seed)))
    .filter(story => story.cook is not none and story.coolings.size > 1)
  for verdict in Verdict.all {
    expect stories.count(story => story.verdict == verdict) >= 25
  }
}

// Five readings take every level, and then the food is hot and is cooled. Some of the logs have two
// readings at one time, and some have a wide gap.
test "every short log agrees with the model" {
  limits = Limits {
    stages: [
      Stage { start: 3, target: 1, allowed: 3s },
      Stage { start: 1, target: 0, allowed: 4s },
    ],
    max_gap: 2s,
    cooking: Cooking { cooked: 4, max_heating: 3s, reheats: 1 },
  }

  seconds =
    each([0, 1, 2, 3, 4, 6, 7], [0, 1, 1, 3, 4, 6, 7], [0, 0, 1, 4, 5, 6, 7], [0, 1, 4, 5, 6, 7, 8])
  for code in 0..5.pow(5) {
    levels = List.filled_by(5, i => code / 5.pow(i) % 5) + [4, 0]
    log = List.filled_by(7, i => Reading {
      time: Moment.from_seconds(seconds[i]),
      temperature: Degrees(levels[i]),
    })

    _ = compare(log, limits)
  }
}
