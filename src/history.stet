// Follows a batch through its cook and its reheats, and gives one verdict for all of it.
part history_guarantees

import ./audit { audit }
import ./cooling { Cooling, Verdict, decide }
import ./curve { Curve, Reading, between, is_all_at_least, is_all_at_most }
import ./heating { Cooking, Heating }
import ./limits { Limits, Stage }
import ./reheat {
  audit_until_reheat, finishes_in_time, needs_only_its_start, stage_is_caught_in_time,
}
import ./units { Time }

// Each cooling but the last ends in a reheat.
pub data History { verdict: Verdict, cook: Heating?, coolings: List<Cooling> }
  where coolings.size > 0

// This one has every stage, even those that never started.
pub fn History.last(self) -> read Cooling { @coolings[@coolings.size - 1] }

pub fn follow(readings: [Reading], limits: Limits) -> History {
  require readings.size > 0

  // Without the rules for cooking, the whole log is one cooling, whose verdict is the batch's.
  claim if limits.cooking is none {
    result.cook is none
      and result.earlier().is_empty()
      and result.last() == audit(readings, limits)
      and result.verdict == result.last().verdict()
  }

  // Clocks restart only at a logged hot reading, and no more often than is allowed.
  claim if limits.cooking is some(cooking) {
    result.earlier().size <= cooking.reheats
      and (if result.cook is some(cook) { is_all_at_least(readings, cook.until, cooking.cooked) })
      and every cooling in result.earlier() { ends_hot(readings, cooking, cooling) }
  }

  // Each earlier cooling runs to the next reheat, and is judged on all of its own readings.
  claim if limits.cooking is some(cooking) {
    result.cook == find_cook(readings, limits, cooking) and every i, cooling in result.earlier() {
      is_cooling_from(readings, limits, began(readings, result.cook, result.earlier(), i), cooling)
    }
  }

  // The last cooling has the rest of the log, which holds no reheat that could still have counted.
  claim if limits.cooking is some(cooking) {
    since = began(readings, result.cook, result.earlier(), result.earlier().size)
    result.last() == audit(between(readings, since, Curve(readings).last_time()), limits)
      and (result.earlier().size == cooking.reheats
        or every other in readings { not is_hot_again(readings, limits, since, other.time) })
  }

  // A wide gap anywhere comes first, then any time that's over, and any other failure is unproven.
  claim (result.verdict is :too_slow) == (result.has_no_gap() and not result.is_in_time())
  claim (result.verdict is :pass)
    == (result.has_no_gap()
      and result.is_in_time()
      and result.last().verdict() is :pass
      and every cooling in result.earlier() {
        every checked in cooling.stages { checked.timing.start is not :before_log }
      })

  cooking = limits.cooking else return conclude(none, [], audit(readings, limits))
  curve = Curve(readings)
  cook = find_cook(readings, limits, cooking)

  var since = cook?.until else curve.first_time(), earlier = List<Cooling>()
  while earlier.size < cooking.reheats
      and next_cooling(readings, since, limits, cooking) is some(cooling) {
    invariant any reading in readings { reading.time == since }
    invariant every done in earlier { ends_hot(readings, cooking, done) }
    invariant every done in earlier {
      every checked in done.stages { needs_only_its_start(checked) }
    }

    invariant since == began(readings, cook, earlier, earlier.size)
    invariant every i in 0..earlier.size {
      is_cooling_from(readings, limits, began(readings, cook, earlier, i), earlier[i])
    }

    since = cooling.reheat else never
    spec before = earlier
    earlier.push(cooling)
    prove every i in 0..=before.size {
      began(readings, cook, earlier, i) == began(readings, cook, before, i)
    }
  }

  conclude(cook, earlier, audit(between(readings, since, curve.last_time()), limits))
}

fn find_cook(readings: [Reading], limits: Limits, cooking: Cooking) -> Heating? {
  require readings.size > 0, limits.cooking == cooking

  // There's a cook just when all of the first readings are below a start, and the food gets hot.
  spec opening = Curve(readings).first_time()
  claim (result is not none)
    == ((any stage in limits.stages {
      every reading in readings {
        if reading.time == opening { reading.temperature < stage.start }
      }
    }) and any hot in readings { is_all_at_least(readings, hot.time, cooking.cooked) })

  // It runs from the first reading to the first hot one.
  claim if result is some(cook) {
    cook.since == opening
      and cook.allowed == cooking.max_heating
      and is_all_at_least(readings, cook.until, cooking.cooked)
      and every other in readings {
        other.time >= cook.until or not is_all_at_least(readings, other.time, cooking.cooked)
      }
  }

  curve = Curve(readings)
  first = curve.points[0]
  if first.warmest >= limits.highest_start() { return none }
  hot = try curve.points.first_where(point => cooking.is_hot(point))
  Heating(first, hot.time, cooking)
}

// The cooling that began at `since`, if a reheat ends it.
fn next_cooling(readings: [Reading], since: Time, limits: Limits, cooking: Cooking) -> Cooling? {
  require readings.size > 0, limits.cooking == cooking
  claim if result is some(cooling) {
    ends_hot(readings, cooking, cooling)
      and every checked in cooling.stages { needs_only_its_start(checked) }
  }

  claim match result {
    some(cooling) => is_cooling_from(readings, limits, since, cooling)
    none => every other in readings { not is_hot_again(readings, limits, since, other.time) }
  }

  // A reheat's readings end one cooling and begin the next, so they're in both.
  until = try next_reheat(readings, since, limits, cooking)
  own = between(readings, since, until)
  prove Curve(own).last_time() == until
  audit_until_reheat(own, limits, cooking)
}

// The first hot reading after the cooling that began at `since` has started a stage.
fn next_reheat(readings: [Reading], since: Time, limits: Limits, cooking: Cooking) -> Time? {
  require readings.size > 0, limits.cooking == cooking
  claim match result {
    some(time) => is_next_reheat(readings, limits, since, time)
    none => every other in readings { not is_hot_again(readings, limits, since, other.time) }
  }

  curve = Curve(readings)
  start = limits.highest_start()
  started = try curve.points.first_where(point => point.time >= since and point.coldest <= start)
  curve.points.first_where(point => point.time > started.time and cooking.is_hot(point))?.time
}

fn conclude(take cook: Heating?, take earlier: List<Cooling>, take last: Cooling) -> History {
  var coolings = earlier
  coolings.push(last)
  History { verdict: decide(cook, coolings), cook, coolings }
}
