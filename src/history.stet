// Follows a batch through its cook and its reheats, and gives one verdict for all of it.
part history_guarantees

import ./audit { Audit, Verdict, audit }
import ./curve { Curve, Reading, between, is_all_at_least, is_all_at_most }
import ./heating { Cooking, Heating }
import ./limits { Limits, Stage }
import ./reheat { EarlierCooling, audit_until_reheat, finishes_in_time, stage_is_caught_in_time }
import ./units { Time }

pub data History { verdict: Verdict, cook: Heating?, earlier: List<EarlierCooling>, last: Audit }

pub fn follow(readings: [Reading], limits: Limits) -> History {
  require readings.size > 0

  // Without the rules for cooking, the whole log is one cooling, whose verdict is the batch's.
  claim if limits.cooking is none {
    result.cook is none
      and result.earlier.is_empty()
      and result.last == audit(readings, limits)
      and result.verdict == result.last.verdict
  }

  // Clocks restart only at a logged hot reading, and no more often than is allowed.
  claim if limits.cooking is some(cooking) {
    result.earlier.size <= cooking.reheats
      and (if result.cook is some(cook) { is_all_at_least(readings, cook.until, cooking.cooked) })
      and every cooling in result.earlier {
        is_all_at_least(readings, cooling.reheat, cooking.cooked)
      }
  }

  // Each earlier cooling runs to the next reheat, and is judged on all of its own readings.
  claim if limits.cooking is some(cooking) {
    result.cook == find_cook(readings, limits, cooking) and every i, cooling in result.earlier {
      is_cooling_from(readings, limits, began(readings, result.cook, result.earlier, i), cooling)
    }
  }

  // The last cooling has the rest of the log, which holds no reheat that could still have counted.
  claim if limits.cooking is some(cooking) {
    since = began(readings, result.cook, result.earlier, result.earlier.size)
    result.last == audit(between(readings, since, Curve(readings).last_time()), limits)
      and (result.earlier.size == cooking.reheats
        or every other in readings { not is_hot_again(readings, limits, since, other.time) })
  }

  // A wide gap anywhere comes first, then any time that's over, and any other failure is unproven.
  claim (result.verdict is :too_slow) == (result.has_no_gap() and not result.is_in_time())
  claim (result.verdict is :pass)
    == (result.has_no_gap()
      and result.is_in_time()
      and result.last.verdict is :pass
      and every cooling in result.earlier {
        every stage in cooling.stages {
          if stage is some(checked) { checked.timing.start is not :before_log }
        }
      })

  cooking = limits.cooking else return conclude(none, [], audit(readings, limits))
  curve = Curve(readings)
  cook = find_cook(readings, limits, cooking)

  var since = cook?.until else curve.first_time(), earlier = List<EarlierCooling>()
  while earlier.size < cooking.reheats
      and next_cooling(readings, since, limits, cooking) is some(cooling) {
    invariant any reading in readings { reading.time == since }
    invariant every done in earlier { is_all_at_least(readings, done.reheat, cooking.cooked) }
    invariant since == began(readings, cook, earlier, earlier.size)
    invariant every i in 0..earlier.size {
      is_cooling_from(readings, limits, began(readings, cook, earlier, i), earlier[i])
    }

    since = cooling.reheat
    spec before = earlier
    earlier.push(cooling)
    prove every i in 0..=before.size {
      began(readings, cook, earlier, i) == began(readings, cook, before, i)
    }
  }

  conclude(cook, earlier, audit(between(readings, since, curve.last_time()), limits))
}

fn find_cook(readings: [Reading], limits: Limits, cooking: Cooking) -> Heating? {
  require readings.size > 0, limits.cooking == cooking

  // There's a cook just when all of the first readings are below a start, and the food gets hot.
  spec opening = Curve(readings).first_time()
  claim (result is not none)
    == ((any stage in limits.stages {
      every reading in readings {
        if reading.time == opening { reading.temperature < stage.start }
      }
    }) and any hot in readings { is_all_at_least(readings, hot.time, cooking.cooked) })

  // It runs from the first reading to the first hot one.
  claim if result is some(cook) {
    cook.since == opening
      and cook.allowed == cooking.max_heating
      and is_all_at_least(readings, cook.until, cooking.cooked)
      and every other in readings {
        other.time >= cook.until or not is_all_at_least(readings, other.time, cooking.cooked)
      }
  }

  curve = Curve(readings)
  first = curve.points[0]
  if first.warmest >= limits.highest_start() { return none }
  hot = try curve.points.first_where(point => cooking.is_hot(point))
  Heating(first, hot.time, cooking)
}

// The cooling that began at `since`, if a reheat ends it.
fn next_cooling(
  readings: [Reading],
  since: Time,
  limits: Limits,
  cooking: Cooking,
) -> EarlierCooling? {
  require readings.size > 0, limits.cooking == cooking
  claim if result is some(cooling) { is_all_at_least(readings, cooling.reheat, cooking.cooked) }
  claim match result {
    some(cooling) => is_cooling_from(readings, limits, since, cooling)
    none => every other in readings { not is_hot_again(readings, limits, since, other.time) }
  }

  // A reheat's readings end one cooling and begin the next, so they're in both.
  until = try next_reheat(readings, since, limits, cooking)
  own = between(readings, since, until)
  prove Curve(own).last_time() == until
  audit_until_reheat(own, limits, cooking)
}

// The first hot reading after the cooling that began at `since` has started a stage.
fn next_reheat(readings: [Reading], since: Time, limits: Limits, cooking: Cooking) -> Time? {
  require readings.size > 0, limits.cooking == cooking
  claim match result {
    some(time) => is_next_reheat(readings, limits, since, time)
    none => every other in readings { not is_hot_again(readings, limits, since, other.time) }
  }

  curve = Curve(readings)
  start = limits.highest_start()
  started = try curve.points.first_where(point => point.time >= since and point.coldest <= start)
  curve.points.first_where(point => point.time > started.time and cooking.is_hot(point))?.time
}

// As within one cooling, a wide gap comes first, then a time that's over, and then a missing end.
fn conclude(take cook: Heating?, take earlier: List<EarlierCooling>, take last: Audit) -> History {
  has_wide_gap = not last.gaps.is_empty() or earlier.any(cooling => not cooling.gaps.is_empty())
  is_too_slow = last.verdict is :too_slow
    or (cook is some(heating) and heating.is_too_slow())
    or earlier.any(cooling => cooling.is_too_slow())
  misses_an_end = last.verdict is :unproven or earlier.any(cooling => cooling.misses_a_start())
  History { verdict: verdict_of(has_wide_gap, is_too_slow, misses_an_end), cook, earlier, last }
}

table verdict_of(has_wide_gap: Bool, is_too_slow: Bool, misses_an_end: Bool) -> Verdict {
  true | _    | _     => :unproven
  _    | true | _     => :too_slow
  _    | _    | true  => :unproven
  _    | _    | false => :pass
}
