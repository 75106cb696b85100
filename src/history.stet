// Follows a batch through its cook and its reheats, and gives one verdict for all of it.
import ./audit { Audit, Limits, Verdict, audit }
import ./crossing { Time }
import ./curve { Curve, Reading, between, is_all_at_least }
import ./heating { Cooking, Heating }
import ./reheat { EarlierCooling, audit_until_reheat }

pub data History { verdict: Verdict, cook: Heating?, earlier: List<EarlierCooling>, last: Audit }

pub fn follow(readings: [Reading], limits: Limits) -> History {
  require readings.size > 0

  // Without the rules for cooking, the whole log is one cooling, whose verdict is the batch's.
  claim if limits.cooking is none {
    result.cook is none
      and result.earlier.is_empty()
      and result.last == audit(readings, limits)
      and result.verdict == result.last.verdict
  }

  // Clocks restart only at a logged hot reading, and no more often than is allowed.
  claim if limits.cooking is some(cooking) {
    result.earlier.size <= cooking.reheats
      and (if result.cook is some(cook) { is_all_at_least(readings, cook.until, cooking.cooked) })
      and every cooling in result.earlier {
        is_all_at_least(readings, cooling.reheat, cooking.cooked)
      }
  }

  cooking = limits.cooking else return conclude(none, [], audit(readings, limits))
  curve = Curve(readings)
  cook = find_cook(curve, limits, cooking)

  // A reheat's readings end one cooling and begin the next, so they're in both.
  var since = cook?.until else curve.first_time(), earlier = List<EarlierCooling>()
  while earlier.size < cooking.reheats
      and next_reheat(curve, since, limits, cooking) is some(until) {
    invariant any reading in readings { reading.time == since }

    earlier.push(audit_until_reheat(between(readings, since, until), limits, cooking))
    since = until
  }

  conclude(cook, earlier, audit(between(readings, since, curve.last_time()), limits))
}

fn find_cook(curve: Curve, limits: Limits, cooking: Cooking) -> Heating? {
  require limits.cooking == cooking

  first = curve.points[0]
  if first.warmest >= limits.highest_start() { return none }
  hot = try curve.points.first_where(point => cooking.is_hot(point))
  Heating(first, hot.time, cooking)
}

// The first hot reading after the cooling that began at `since` has started a stage.
fn next_reheat(curve: Curve, since: Time, limits: Limits, cooking: Cooking) -> Time? {
  start = limits.highest_start()
  started = try curve.points.first_where(point => point.time >= since and point.coldest <= start)
  curve.points.first_where(point => point.time > started.time and cooking.is_hot(point))?.time
}

// As within one cooling, a wide gap comes first, then a time that's over, and then a missing end.
fn conclude(take cook: Heating?, take earlier: List<EarlierCooling>, take last: Audit) -> History {
  has_wide_gap = not last.gaps.is_empty() or earlier.any(cooling => not cooling.gaps.is_empty())
  is_too_slow = last.verdict is :too_slow
    or (cook is some(heating) and heating.is_too_slow())
    or earlier.any(cooling => cooling.is_too_slow())
  misses_an_end = last.verdict is :unproven or earlier.any(cooling => cooling.misses_a_start())
  History { verdict: verdict_of(has_wide_gap, is_too_slow, misses_an_end), cook, earlier, last }
}

table verdict_of(has_wide_gap: Bool, is_too_slow: Bool, misses_an_end: Bool) -> Verdict {
  true | _    | _     => :unproven
  _    | true | _     => :too_slow
  _    | _    | true  => :unproven
  _    | _    | false => :pass
}
