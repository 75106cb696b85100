// The terms of the claims in history.stet, and what follows from them.
part of history

spec fn History.earlier(self) -> [Cooling] { @coolings[..@coolings.size - 1] }

// `cooling` ends in a reheat, at a time when every reading is hot.
spec fn ends_hot(readings: [Reading], cooking: Cooking, cooling: Cooling) -> Bool {
  cooling.reheat is some(reheat) and is_all_at_least(readings, reheat, cooking.cooked)
}

// When the cooling began that comes after the cook and `count` earlier ones. No batch is empty,
// so the epoch is never the answer. It's there to keep this defined for any list of readings.
spec fn began(readings: [Reading], cook: Heating?, earlier: [Cooling], count: Int) -> Time {
  if 0 < count <= earlier.size and earlier[count - 1].reheat is some(reheat) { return reheat }
  if cook is some(heating) {
    heating.until
  } else if readings.size > 0 {
    Curve(readings).first_time()
  } else {
    Moment.epoch()
  }
}

// The cooling that began at `since` had started a stage before `time`, when the food was hot.
spec fn is_hot_again(readings: [Reading], limits: Limits, since: Moment, time: Moment) -> Bool {
  limits.cooking is some(cooking)
    and is_all_at_least(readings, time, cooking.cooked)
    and any early in readings {
      since <= early.time < time and any stage in limits.stages { early.temperature <= stage.start }
    }
}

spec fn is_next_reheat(readings: [Reading], limits: Limits, since: Moment, time: Moment) -> Bool {
  is_hot_again(readings, limits, since, time) and every other in readings {
    if other.time < time { not is_hot_again(readings, limits, since, other.time) }
  }
}

// `cooling` runs from `since` to the next reheat, and is judged on just those readings.
spec fn is_cooling_from(
  readings: [Reading],
  limits: Limits,
  since: Time,
  cooling: Cooling,
) -> Bool {
  opaque
  reheat = cooling.reheat else return false
  own = between(readings, since, reheat)
  limits.cooking is some(cooking)
    and is_next_reheat(readings, limits, since, reheat)
    and own.size > 0
    and is_all_at_least(own, Curve(own).last_time(), cooking.cooked)
    and cooling == audit_until_reheat(own, limits, cooking)
}

spec fn History.has_no_gap(self) -> Bool {
  every cooling in @coolings { cooling.gaps.is_empty() }
}

spec fn History.is_in_time(self) -> Bool {
  (if @cook is some(cook) { cook.until - cook.since <= cook.allowed })
    and every cooling in @coolings {
      (if cooling.heating is some(heating) { heating.until - heating.since <= heating.allowed })
        and every checked in cooling.stages { checked.timing.elapsed <= checked.stage.allowed }
    }
}

// The food is hot after `early`, and within `allowed` of `since`.
spec fn is_hot_by(
  readings: [Reading],
  cooking: Cooking,
  early: Reading,
  since: Moment,
  allowed: Duration,
) -> Bool {
  any hot in readings {
    hot.time > early.time
      and hot.time - since <= allowed
      and is_all_at_least(readings, hot.time, cooking.cooked)
  }
}

// The stage finished before `early`, which is on the way from there to a hot reading that's in
// time.
spec fn is_being_reheated(
  readings: [Reading],
  cooking: Cooking,
  stage: Stage,
  early: Reading,
) -> Bool {
  any cold in readings {
    cold.time < early.time
      and is_all_at_most(readings, cold.time, stage.target)
      and is_hot_by(readings, cooking, early, cold.time, cooking.max_heating)
      and every other in readings {
        if cold.time < other.time < early.time {
          not is_all_at_least(readings, other.time, cooking.cooked)
        }
      }
  }
}

// A reheat never saves food that had run out of time. This doesn't say how the log is divided into
// coolings, so a slip in that can't change it too.
pub proof fn reheat_saves_no_late_food(
  readings: [Reading],
  limits: Limits,
  cooking: Cooking,
  index: Int,
  early: Reading,
) {
  require readings.size > 0, limits.cooking == cooking, 0 <= index < limits.stages.size
  require readings.has(early), early.temperature <= limits.stages[index].start
  require follow(readings, limits).verdict is :pass

  spec stage = limits.stages[index]
  claim (follow(readings, limits).cook is some(cook) and early.time < cook.until)
    or is_hot_by(readings, cooking, early, early.time, stage.allowed)
    or finishes_in_time(readings, stage, early)
    or is_being_reheated(readings, cooking, stage, early)

  history = follow(readings, limits)
  if history.cook is some(cook) and early.time < cook.until { return }
  earlier = history.earlier()
  count = earlier.find_where(cooling => cooling.reheat is some(until) and until >= early.time)
    else earlier.size
  since = began(readings, history.cook, earlier, count)

  // `early` is in the first cooling that hadn't ended before it.
  prove since <= early.time
  if count < earlier.size {
    earlier_cooling_is_in_time(readings, limits, cooking, index, early, since, earlier[count])
  } else {
    last_cooling_is_in_time(readings, limits, index, early, since)
  }
}

proof fn earlier_cooling_is_in_time(
  readings: [Reading],
  limits: Limits,
  cooking: Cooking,
  index: Int,
  early: Reading,
  since: Time,
  cooling: Cooling,
) {
  require limits.cooking == cooking, 0 <= index < limits.stages.size
  require readings.has(early), early.temperature <= limits.stages[index].start
  require is_cooling_from(readings, limits, since, cooling)
  require cooling.reheat is some(until) and since <= early.time <= until
  require not cooling.is_too_slow()

  spec stage = limits.stages[index]
  claim is_hot_by(readings, cooking, early, early.time, stage.allowed)
    or finishes_in_time(readings, stage, early)
    or is_being_reheated(readings, cooking, stage, early)

  reheat = cooling.reheat else return
  own = between(readings, since, reheat)
  prove is_next_reheat(readings, limits, since, reheat)
  stage_is_caught_in_time(own, limits, cooking, index, early)
  prove every cold in own {
    if is_all_at_most(own, cold.time, stage.target) {
      is_all_at_most(readings, cold.time, stage.target)
    }
  }

  prove if finishes_in_time(own, stage, early) { finishes_in_time(readings, stage, early) }
  prove every cold in own {
    if cold.time < early.time
        and is_all_at_most(own, cold.time, stage.target)
        and reheat - cold.time <= cooking.max_heating {
      is_being_reheated(readings, cooking, stage, early)
    }
  }
}

proof fn last_cooling_is_in_time(
  readings: [Reading],
  limits: Limits,
  index: Int,
  early: Reading,
  since: Time,
) {
  require readings.has(early), since <= early.time, 0 <= index < limits.stages.size
  require early.temperature <= limits.stages[index].start
  require between(readings, since, Curve(readings).last_time()).size > 0
  require audit(between(readings, since, Curve(readings).last_time()), limits).verdict() is :pass
  claim finishes_in_time(readings, limits.stages[index], early)

  curve = Curve(readings)
  own = between(readings, since, curve.last_time())
  cold = Reading {
    time: curve.last_time(),
    temperature: curve.points[curve.points.size - 1].warmest,
  }

  prove readings.has(cold) and own.has(cold) and own.has(early)
  prove is_all_at_most(readings, cold.time, limits.stages[index].target)
}
