// What an audit guarantees, stated of the readings as they were logged. These claims don't mention
// the curve or the helpers that `audit` uses, so a slip in one of those can't change them too.
part of audit

// Two readings have nothing between them, during these stages, for longer than is allowed.
spec fn is_wide_gap(readings: [Reading], stages: [Stage], max_gap: Duration, gap: Gap) -> Bool {
  gap.until - gap.since > max_gap and any before in readings {
    any after in readings {
      before.time == gap.since
        and after.time == gap.until
        and is_cooling_gap(readings, stages, before, after)
    }
  }
}

// The gaps that are listed are just the wide ones during cooling.
pub proof fn lists_the_wide_gaps(readings: [Reading], limits: Limits, gap: Gap) {
  require readings.size > 0
  claim audit(readings, limits).gaps.has(gap)
    == is_wide_gap(readings, limits.stages, limits.max_gap, gap)

  finds_gap(
    readings,
    limits.stages,
    limits.max_gap,
    limits.highest_start(),
    limits.lowest_target(),
    gap,
  )
}

// A stage is marked just when there's a wide gap during that stage.
pub proof fn marks_the_stages_with_gaps(readings: [Reading], limits: Limits, index: Int) {
  require readings.size > 0, 0 <= index < limits.stages.size
  claim audit(readings, limits).stages[index].has_wide_gap == any gap: Gap {
    is_wide_gap(readings, [limits.stages[index]], limits.max_gap, gap)
  }

  stage = limits.stages[index]
  found = wide_gaps(Curve(readings), stage.start, stage.target, limits.max_gap)
  prove every gap: Gap {
    found.has(gap) == is_wide_gap(readings, [stage], limits.max_gap, gap)
  } by {
    finds_gap(readings, [stage], limits.max_gap, stage.start, stage.target, gap)
  }
}

// The straight line from one reading to the next is above `level` at `moment` if this is positive.
spec fn height(before: Reading, after: Reading, level: Temperature, moment: Time) -> Int {
  (before.temperature.units - level.units) * (after.time.micros() - moment.micros())
    + (after.temperature.units - level.units) * (moment.micros() - before.time.micros())
}

spec fn surround(readings: [Reading], before: Reading, after: Reading, moment: Time) -> Bool {
  are_neighbors(readings, before, after) and before.time <= moment <= after.time
}

// Where readings disagree there are several lines, and any one of them will do for these two.
spec fn is_down_to(readings: [Reading], level: Temperature, moment: Time) -> Bool {
  any before in readings {
    any after in readings {
      surround(readings, before, after, moment) and height(before, after, level, moment) <= 0
    }
  }
}

spec fn is_above(readings: [Reading], level: Temperature, moment: Time) -> Bool {
  any before in readings {
    any after in readings {
      surround(readings, before, after, moment) and height(before, after, level, moment) > 0
    }
  }
}

// No estimate, rounding or disagreement makes a stage look quicker than the line does. So food
// that's still above a target when its time is up never passes.
pub proof fn never_looks_quicker(
  readings: [Reading],
  limits: Limits,
  index: Int,
  early: Time,
  late: Time,
) {
  require readings.size > 0, 0 <= index < limits.stages.size
  require is_down_to(readings, limits.stages[index].start, early)
  require is_above(readings, limits.stages[index].target, late)

  spec checked = audit(readings, limits)
  spec timing = checked.stages[index].timing
  claim if timing.start is :at(started) { started <= early }
  claim if timing.finish is :at(finished) { late < finished }
  claim if checked.verdict() is :pass { late - early < limits.stages[index].allowed }

  stage = limits.stages[index]
  prove every before in readings {
    every after in readings {
      if surround(readings, before, after, early)
          and height(before, after, stage.start, early) <= 0
          and timing.start is :at(started) {
        started <= early
      }
    }
  } by {
    starts_by(readings, before, after, stage.start, early)
  }

  prove every before in readings {
    every after in readings {
      if surround(readings, before, after, late)
          and height(before, after, stage.target, late) > 0
          and timing.finish is :at(finished) {
        late < finished
      }
    }
  } by {
    finishes_after(readings, before, after, stage.target, late)
  }
}

// The first readings are at or above the stage's start, and the last are at or below its target.
spec fn shows_both_ends(readings: [Reading], stage: Stage) -> Bool {
  every reading in readings {
    (reading.temperature >= stage.start or any other in readings { other.time < reading.time })
      and (reading.temperature <= stage.target
        or any other in readings { other.time > reading.time })
  }
}

// Rounding each end to a whole second can add up to two seconds, and that's all the caution costs.
spec fn is_clearly_in_time(readings: [Reading], stage: Stage) -> Bool {
  every early: Time {
    every late: Time {
      if is_down_to(readings, stage.start, early) and is_above(readings, stage.target, late) {
        late.micros() - early.micros() + 2_000_000 <= stage.allowed.micros()
      }
    }
  }
}

// A batch that met every limit, with readings to show it, passes.
pub proof fn good_batch_passes(readings: [Reading], limits: Limits) {
  require readings.size > 0
  require every gap: Gap {
    not is_wide_gap(readings, limits.stages, limits.max_gap, gap)
  }

  require every stage in limits.stages {
    shows_both_ends(readings, stage) and is_clearly_in_time(readings, stage)
  }

  claim audit(readings, limits).verdict() is :pass

  if audit(readings, limits).gaps.first() is some(gap) {
    lists_the_wide_gaps(readings, limits, gap)
  }

  prove every stage in limits.stages {
    measure(Curve(readings), stage.start, stage.target).is_complete()
      and measure(Curve(readings), stage.start, stage.target).elapsed <= stage.allowed
  } by {
    good_stage_is_in_time(readings, stage)
  }
}
