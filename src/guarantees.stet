// What an audit guarantees, stated of the readings as they were logged. These claims don't mention
// the curve or the helpers that `audit` uses, so a slip in one of those can't change them too.
part of audit

// Two readings have nothing between them, during these stages, for longer than is allowed.
spec fn is_wide_gap(readings: [Reading], stages: [Stage], max_gap: Duration, gap: Gap) -> Bool {
  gap.until - gap.since > max_gap and any before in readings {
    any after in readings {
      before.time == gap.since
        and after.time == gap.until
        and is_cooling_gap(readings, stages, before, after)
    }
  }
}

// The gaps that are listed are just the wide ones during cooling.
pub proof fn lists_the_wide_gaps(readings: [Reading], limits: Limits, gap: Gap) {
  require readings.size > 0
  claim audit(readings, limits).gaps.has(gap)
    == is_wide_gap(readings, limits.stages, limits.max_gap, gap)

  finds_gap(
    readings,
    limits.stages,
    limits.max_gap,
    limits.highest_start(),
    limits.lowest_target(),
    gap,
  )
}

// A stage is marked just when there's a wide gap during that stage.
pub proof fn marks_the_stages_with_gaps(readings: [Reading], limits: Limits, index: Int) {
  require readings.size > 0, 0 <= index < limits.stages.size
  claim audit(readings, limits).stages[index].has_wide_gap == any gap: Gap {
    is_wide_gap(readings, [limits.stages[index]], limits.max_gap, gap)
  }

  stage = limits.stages[index]
  found = wide_gaps(Curve(readings), stage.start, stage.target, limits.max_gap)
  prove every gap: Gap {
    found.has(gap) == is_wide_gap(readings, [stage], limits.max_gap, gap)
  } by {
    finds_gap(readings, [stage], limits.max_gap, stage.start, stage.target, gap)
  }
}

proof fn finds_gap(
  readings: [Reading],
  stages: [Stage],
  max_gap: Duration,
  start: Temperature,
  target: Temperature,
  gap: Gap,
) {
  require readings.size > 0
  require every stage in stages { stage.start <= start and stage.target >= target }
  require (any stage in stages { stage.start == start }),
    any stage in stages { stage.target == target }
  claim wide_gaps(Curve(readings), start, target, max_gap).has(gap)
    == is_wide_gap(readings, stages, max_gap, gap)

  points = Curve(readings).points
  found = wide_gaps(Curve(readings), start, target, max_gap)
  prove every before in readings {
    every after in readings {
      if gap.until - gap.since > max_gap
          and before.time == gap.since
          and after.time == gap.until
          and is_cooling_gap(readings, stages, before, after) {
        found.has(gap)
      }
    }
  }

  prove every i in 1..points.size {
    if gap.until - gap.since > max_gap
        and gap.since == points[i - 1].time
        and gap.until == points[i].time
        and is_cooling(points, i, start, target) {
      is_wide_gap(readings, stages, max_gap, gap)
    }
  } by {
    before = Reading { time: points[i - 1].time, temperature: points[i - 1].coldest }
    after = Reading { time: points[i].time, temperature: points[i].coldest }
    prove readings.has(before) and readings.has(after)
    prove is_cooling_gap(readings, stages, before, after)
  }
}

// The straight line from one reading to the next is above `level` at `moment` if this is positive.
spec fn height(before: Reading, after: Reading, level: Temperature, moment: Time) -> Int {
  (before.temperature.units - level.units) * (after.time.micros() - moment.micros())
    + (after.temperature.units - level.units) * (moment.micros() - before.time.micros())
}

spec fn surround(readings: [Reading], before: Reading, after: Reading, moment: Time) -> Bool {
  are_neighbors(readings, before, after) and before.time <= moment <= after.time
}

// Where readings disagree there are several lines, and any one of them will do for these two.
spec fn is_down_to(readings: [Reading], level: Temperature, moment: Time) -> Bool {
  any before in readings {
    any after in readings {
      surround(readings, before, after, moment) and height(before, after, level, moment) <= 0
    }
  }
}

spec fn is_above(readings: [Reading], level: Temperature, moment: Time) -> Bool {
  any before in readings {
    any after in readings {
      surround(readings, before, after, moment) and height(before, after, level, moment) > 0
    }
  }
}

// No estimate, rounding or disagreement makes a stage look quicker than the line does. So food
// that's still above a target when its time is up never passes.
pub proof fn never_looks_quicker(
  readings: [Reading],
  limits: Limits,
  index: Int,
  early: Time,
  late: Time,
) {
  require readings.size > 0, 0 <= index < limits.stages.size
  require is_down_to(readings, limits.stages[index].start, early)
  require is_above(readings, limits.stages[index].target, late)

  spec checked = audit(readings, limits)
  spec timing = checked.stages[index].timing
  claim if timing.start is :at(started) { started <= early }
  claim if timing.finish is :at(finished) { late < finished }
  claim if checked.verdict is :pass { late - early < limits.stages[index].allowed }

  stage = limits.stages[index]
  prove every before in readings {
    every after in readings {
      if surround(readings, before, after, early)
          and height(before, after, stage.start, early) <= 0
          and timing.start is :at(started) {
        started <= early
      }
    }
  } by {
    starts_by(readings, before, after, stage.start, early)
  }

  prove every before in readings {
    every after in readings {
      if surround(readings, before, after, late)
          and height(before, after, stage.target, late) > 0
          and timing.finish is :at(finished) {
        late < finished
      }
    }
  } by {
    finishes_after(readings, before, after, stage.target, late)
  }
}

proof fn starts_by(
  readings: [Reading],
  before: Reading,
  after: Reading,
  start: Temperature,
  moment: Time,
) {
  require readings.has(before), readings.has(after), surround(readings, before, after, moment)
  require height(before, after, start, moment) <= 0
  claim if find_start(Curve(readings), start) is :at(started) { started <= moment }

  points = Curve(readings).points
  i = points.find_where(point => point.time == after.time) else return
  prove i > 0 and points[i - 1].covers(before) and points[i].covers(after)
  first = points.find_where(point => point.coldest <= start) else return
  :at(started) = find_start(Curve(readings), start) else return
  if first < i { return }

  // The food gets down to the start between these two readings.
  prove before.temperature > start
  height_is_between(before, after, start, moment)
  fall = Fall {
    since: before.time,
    warm: points[i - 1].coldest,
    until: after.time,
    cool: points[i].coldest,
  }

  lower_line(
    Reading { time: fall.since, temperature: fall.warm },
    Reading { time: fall.until, temperature: fall.cool },
    before,
    after,
    start,
    moment,
  )
  if moment < started { line_falls(fall, start, moment.micros(), started.micros()) }
}

proof fn finishes_after(
  readings: [Reading],
  before: Reading,
  after: Reading,
  target: Temperature,
  moment: Time,
) {
  require readings.has(before), readings.has(after), surround(readings, before, after, moment)
  require height(before, after, target, moment) > 0
  claim if find_finish(Curve(readings), target) is :at(finished) { moment < finished }

  points = Curve(readings).points
  i = points.find_where(point => point.time == after.time) else return
  prove i > 0 and points[i - 1].covers(before) and points[i].covers(after)
  last = points.find_last_where(point => point.warmest > target) else return
  :at(finished) = find_finish(Curve(readings), target) else return
  if last >= i { return }

  // The food comes down to the target for good between these two readings.
  height_is_between(before, after, target, moment)
  fall = Fall {
    since: before.time,
    warm: points[i - 1].warmest,
    until: after.time,
    cool: points[i].warmest,
  }

  lower_line(
    before,
    after,
    Reading { time: fall.since, temperature: fall.warm },
    Reading { time: fall.until, temperature: fall.cool },
    target,
    moment,
  )
  prove fall.excess(target, moment.micros()) > 0
  if finished < moment { line_falls(fall, target, finished.micros(), moment.micros()) }
}

proof fn height_is_between(before: Reading, after: Reading, level: Temperature, moment: Time) {
  require before.time < after.time, before.time <= moment <= after.time
  claim if before.temperature > level and after.temperature > level {
    height(before, after, level, moment) > 0
  }

  claim if before.temperature <= level and after.temperature <= level {
    height(before, after, level, moment) <= 0
  }
}

proof fn lower_line(
  low_before: Reading,
  low_after: Reading,
  before: Reading,
  after: Reading,
  level: Temperature,
  moment: Time,
) {
  require low_before.time == before.time,
    low_after.time == after.time,
    before.time <= moment <= after.time
  require low_before.temperature <= before.temperature, low_after.temperature <= after.temperature
  claim height(low_before, low_after, level, moment) <= height(before, after, level, moment)
}

// The first readings are at or above the stage's start, and the last are at or below its target.
spec fn shows_both_ends(readings: [Reading], stage: Stage) -> Bool {
  every reading in readings {
    (reading.temperature >= stage.start or any other in readings { other.time < reading.time })
      and (reading.temperature <= stage.target
        or any other in readings { other.time > reading.time })
  }
}

// Rounding each end to a whole second can add up to two seconds, and that's all the caution costs.
spec fn is_clearly_in_time(readings: [Reading], stage: Stage) -> Bool {
  every early: Time {
    every late: Time {
      if is_down_to(readings, stage.start, early) and is_above(readings, stage.target, late) {
        late.micros() - early.micros() + 2_000_000 <= stage.allowed.micros()
      }
    }
  }
}

// A batch that met every limit, with readings to show it, passes.
pub proof fn good_batch_passes(readings: [Reading], limits: Limits) {
  require readings.size > 0
  require every gap: Gap {
    not is_wide_gap(readings, limits.stages, limits.max_gap, gap)
  }

  require every stage in limits.stages {
    shows_both_ends(readings, stage) and is_clearly_in_time(readings, stage)
  }

  claim audit(readings, limits).verdict is :pass

  if audit(readings, limits).gaps.first() is some(gap) {
    lists_the_wide_gaps(readings, limits, gap)
  }

  prove every stage in limits.stages {
    measure(Curve(readings), stage.start, stage.target).is_complete()
      and measure(Curve(readings), stage.start, stage.target).elapsed <= stage.allowed
  } by {
    good_stage_is_in_time(readings, stage)
  }
}

proof fn good_stage_is_in_time(readings: [Reading], stage: Stage) {
  require readings.size > 0, shows_both_ends(readings, stage), is_clearly_in_time(readings, stage)

  spec timing = measure(Curve(readings), stage.start, stage.target)
  claim timing.is_complete(), timing.elapsed <= stage.allowed

  points = Curve(readings).points
  closing = points[points.size - 1]
  prove readings.has(Reading { time: closing.time, temperature: closing.warmest })
  :at(started) = timing.start else return
  :at(finished) = timing.finish else return
  starts_within_a_second(readings, stage.start, started)
  finishes_within_a_second(readings, stage.target, finished)
}

proof fn starts_within_a_second(readings: [Reading], start: Temperature, started: Moment) {
  require readings.size > 0, Curve(readings).points.size > 1
  require find_start(Curve(readings), start) == :at(started)
  claim any early: Time { early <= started + 1s and is_down_to(readings, start, early) }

  points = Curve(readings).points
  first = points.find_where(point => point.coldest <= start) else return
  i = max(first, 1)
  before = Reading { time: points[i - 1].time, temperature: points[i - 1].coldest }
  after = Reading { time: points[i].time, temperature: points[i].coldest }
  prove readings.has(before) and readings.has(after) and are_neighbors(readings, before, after)
  if first == 0 { return }  // The first reading is exactly at the start.

  early: Time = min(started + 1s, after.time)
  prove height(before, after, start, early) <= 0
}

proof fn finishes_within_a_second(readings: [Reading], target: Temperature, finished: Moment) {
  require readings.size > 0, find_finish(Curve(readings), target) == :at(finished)
  claim any late: Time { late >= finished - 1s and is_above(readings, target, late) }

  points = Curve(readings).points
  last = points.find_last_where(point => point.warmest > target) else return
  before = Reading { time: points[last].time, temperature: points[last].warmest }
  after = Reading { time: points[last + 1].time, temperature: points[last + 1].warmest }
  prove readings.has(before) and readings.has(after) and are_neighbors(readings, before, after)

  late: Time = max(finished - 1s, before.time)
  prove height(before, after, target, late) > 0
}
