// The terms of the claims in reheat.stet, and what follows from them.
part of reheat

pub spec fn has_started(readings: [Reading], stage: Stage) -> Bool {
  any reading in readings { reading.temperature <= stage.start }
}

pub spec fn has_number(stages: [StageResult], number: Int) -> Bool {
  any checked in stages { checked.number == number }
}

// `checked` is the stage that its number says, timed on the part of the log that's judged for it.
spec fn is_timed_on_its_part(readings: [Reading], limits: Limits, checked: StageResult) -> Bool {
  stage = checked.stage
  readings.size > 0
    and limits.stages.get(checked.number - 1) == stage
    and checked.timing
      == measure(Curve(judged_part(readings, stage.target)), stage.start, stage.target)
        .until_reheat()
}

pub spec fn needs_only_its_start(checked: StageResult) -> Bool {
  checked.timing.is_complete() or checked.timing.start is :before_log
}

pub spec fn are_in_order(stages: [StageResult]) -> Bool {
  every j in 0..stages.size {
    every i in 0..j { stages[i].number < stages[j].number }
  }
}

pub spec fn reaches(readings: [Reading], target: Temperature) -> Bool {
  any reading in readings { is_all_at_most(readings, reading.time, target) }
}

pub spec fn is_last_down_to(readings: [Reading], target: Temperature, time: Moment) -> Bool {
  is_all_at_most(readings, time, target) and every later in readings {
    if later.time > time { not is_all_at_most(readings, later.time, target) }
  }
}

pub spec fn is_heating_start(readings: [Reading], stages: [Stage], time: Moment) -> Bool {
  any lowest in stages {
    is_last_down_to(readings, lowest.target, time) and every stage in stages {
      if stage.target < lowest.target { not reaches(readings, stage.target) }
    }
  }
}

proof fn finds_last_down_to(readings: [Reading], target: Temperature) {
  require readings.size > 0
  claim (last_down_to(Curve(readings), target) is not none) == reaches(readings, target)
  claim if last_down_to(Curve(readings), target) is some(point) {
    is_last_down_to(readings, target, point.time)
  }
}

// The food is down to the target at or after `early`, and until then no reading above it is
// overdue.
pub spec fn finishes_in_time(readings: [Reading], stage: Stage, early: Reading) -> Bool {
  any cold in readings {
    cold.time >= early.time
      and is_all_at_most(readings, cold.time, stage.target)
      and every late in readings {
        if late.time <= cold.time and late.temperature > stage.target {
          late.time - early.time <= stage.allowed
        }
      }
  }
}

pub proof fn stage_is_caught_in_time(
  readings: [Reading],
  limits: Limits,
  cooking: Cooking,
  index: Int,
  early: Reading,
) {
  require readings.size > 0, limits.cooking == cooking, 0 <= index < limits.stages.size
  require is_all_at_least(readings, Curve(readings).last_time(), cooking.cooked)
  require readings.has(early), early.temperature <= limits.stages[index].start
  require not audit_until_reheat(readings, limits, cooking).is_too_slow()

  spec stage = limits.stages[index]
  spec reheat = Curve(readings).last_time()
  claim reheat - early.time <= stage.allowed
    or finishes_in_time(readings, stage, early)
    or any cold in readings {
      cold.time < early.time
        and is_all_at_most(readings, cold.time, stage.target)
        and reheat - cold.time <= cooking.max_heating
    }

  cooling = audit_until_reheat(readings, limits, cooking)
  part = judged_part(readings, stage.target)
  prove measure(Curve(part), stage.start, stage.target).elapsed <= stage.allowed
  prove every late in part {
    if part.has(early) and late.temperature > stage.target {
      late.time - early.time <= stage.allowed
    }
  }

  finds_last_down_to(readings, stage.target)
  last = last_down_to(Curve(readings), stage.target) else {
    hot = Reading {
      time: reheat,
      temperature: Curve(readings).points[Curve(readings).points.size - 1].coldest,
    }

    prove readings.has(hot) and part.has(hot) and part.has(early) and hot.temperature > stage.target
    return
  }

  cold = Reading { time: last.time, temperature: last.warmest }
  if early.time <= last.time {
    prove every late in readings {
      if late.time <= cold.time { part.has(late) }
    }

    // All that comes before `cold` was judged, so the stage finishes in time there.
    prove finishes_in_time(readings, stage, early)
  } else {
    prove cooling.heating is some(heating) and heating.since <= cold.time
  }
}
