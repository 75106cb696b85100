// Finds the stretches of cooling that have too few readings to prove anything.
import ./curve { Curve, Point }
import ./units { Temperature }

pub data Gap { since: Moment, until: Moment } where since < until

// Food is cooling between points i - 1 and i if it has been down to `start` by the second of them,
// and is above `target` at the first of them or later. So both crossings count as cooling.
pub spec fn is_cooling(points: [Point], i: Int, start: Temperature, target: Temperature) -> Bool {
  (any j in 0..points.size { j <= i and points[j].coldest <= start })
    and any k in 0..points.size { k >= i - 1 and points[k].warmest > target }
}

pub fn wide_gaps(
  curve: Curve,
  start: Temperature,
  target: Temperature,
  max_gap: Duration,
) -> List<Gap> {
  spec points = curve.points
  claim result.is_empty() == every i in 1..points.size {
    if is_cooling(points, i, start, target) { points[i].time - points[i - 1].time <= max_gap }
  }

  // The list has each wide gap during cooling, once and in order, and nothing else.
  claim every i in 1..points.size {
    if is_cooling(points, i, start, target) and points[i].time - points[i - 1].time > max_gap {
      result.has(Gap { since: points[i - 1].time, until: points[i].time })
    }
  }

  claim every gap in result {
    gap.until - gap.since > max_gap and any i in 1..points.size {
      gap.since == points[i - 1].time
        and gap.until == points[i].time
        and is_cooling(points, i, start, target)
    }
  }

  claim every j in 0..result.size {
    every i in 0..j { result[i].since < result[j].since }
  }

  first_cool = curve.points.find_where(point => point.coldest <= start) else return []
  last_warm = curve.points.find_last_where(point => point.warmest > target) else return []
  var gaps = List<Gap>()
  for at in 1..curve.points.size {
    gap = Gap { since: curve.points[at - 1].time, until: curve.points[at].time }
    if first_cool <= at <= last_warm + 1 and gap.until - gap.since > max_gap { gaps.push(gap) }
  }

  gaps
}
