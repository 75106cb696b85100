// Follows a batch through its cook and its cooling, and gives one verdict for all of it.
import ./audit { Audit, Limits, Verdict, audit }
import ./curve { Curve, Reading }
import ./heating { Cooking, Heating }

pub data History { verdict: Verdict, cook: Heating?, last: Audit }

pub fn follow(readings: [Reading], limits: Limits) -> History {
  require readings.size > 0

  cooking = limits.cooking else return conclude(none, audit(readings, limits))
  curve = Curve(readings)
  cook = find_cook(curve, limits, cooking)
  since = cook?.until else curve.points[0].time
  conclude(cook, audit(readings.filter(reading => reading.time >= since), limits))
}

fn find_cook(curve: Curve, limits: Limits, cooking: Cooking) -> Heating? {
  require limits.cooking == cooking

  first = curve.points[0]
  if first.warmest >= limits.highest_start() { return none }
  hot = try curve.points.first_where(point => cooking.is_hot(point))
  Heating(first, hot.time, cooking)
}

// As within one cooling, a wide gap comes first, then a time that's over, and then a missing end.
fn conclude(cook: Heating?, take last: Audit) -> History {
  is_too_slow = cook is some(heating) and heating.is_too_slow()
  verdict: Verdict = if not last.gaps.is_empty() {
    :unproven
  } else if is_too_slow {
    :too_slow
  } else {
    last.verdict
  }

  History { verdict, cook, last }
}
