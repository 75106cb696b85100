// The terms of the claims in history.stet, and what follows from them.
part of history

// When the cooling began that comes after the cook and `count` earlier ones.
spec fn began(readings: [Reading], cook: Heating?, earlier: [EarlierCooling], count: Int) -> Time {
  if 0 < count <= earlier.size { return earlier[count - 1].reheat }
  if cook is some(heating) {
    heating.until
  } else if readings.size > 0 {
    Curve(readings).first_time()
  } else {
    Moment.epoch()
  }
}

// The cooling that began at `since` had started a stage before `time`, when the food was hot.
spec fn is_hot_again(readings: [Reading], limits: Limits, since: Moment, time: Moment) -> Bool {
  limits.cooking is some(cooking)
    and is_all_at_least(readings, time, cooking.cooked)
    and any early in readings {
      since <= early.time < time and any stage in limits.stages { early.temperature <= stage.start }
    }
}

spec fn is_next_reheat(readings: [Reading], limits: Limits, since: Moment, time: Moment) -> Bool {
  is_hot_again(readings, limits, since, time) and every other in readings {
    if other.time < time { not is_hot_again(readings, limits, since, other.time) }
  }
}

// `cooling` runs from `since` to the next reheat, and is judged on just those readings.
spec fn is_cooling_from(
  readings: [Reading],
  limits: Limits,
  since: Time,
  cooling: EarlierCooling,
) -> Bool {
  opaque
  own = between(readings, since, cooling.reheat)
  limits.cooking is some(cooking)
    and is_next_reheat(readings, limits, since, cooling.reheat)
    and own.size > 0
    and is_all_at_least(own, Curve(own).last_time(), cooking.cooked)
    and cooling == audit_until_reheat(own, limits, cooking)
}

spec fn History.has_no_gap(self) -> Bool {
  @last.gaps.is_empty() and every cooling in @earlier { cooling.gaps.is_empty() }
}

spec fn History.is_in_time(self) -> Bool {
  (if @cook is some(cook) { cook.until - cook.since <= cook.allowed })
    and (every checked in @last.stages { checked.timing.elapsed <= checked.stage.allowed })
    and every cooling in @earlier {
      (if cooling.heating is some(heating) { heating.until - heating.since <= heating.allowed })
        and every stage in cooling.stages {
          if stage is some(checked) { checked.timing.elapsed <= checked.stage.allowed }
        }
    }
}
