// Times a fall from one temperature to another: from the first time that the food is down to the
// start, to the last time that it comes down to the target.
import ./crossing { Fall, starts_before_finishing }
import ./curve { Curve, Point }
import ./units { Temperature }

// When a clock started or stopped, or else on which side of the log that must have been. A clock
// stops `at_reheat` if the food was hot again before it got to the target.
pub type Mark = at(Moment) | before_log | after_log | at_reheat

// If a mark is outside the log, `elapsed` is only the part that the log covers.
pub type Timing {
  pub readonly start: Mark,
  pub readonly finish: Mark,
  pub readonly elapsed: Duration,
}
  claim @elapsed >= 0s

pub fn Timing.is_complete(self) -> Bool { @start is :at(_) and @finish is :at(_) | :at_reheat }

// For a log whose last reading is a reheat, which stops a clock that's still running.
pub fn Timing.until_reheat(self) -> Timing {
  claim result.start == @start, result.elapsed == @elapsed
  claim result.finish == if @finish is :after_log { :at_reheat } else { @finish }

  if @finish is :after_log { Timing { ..self, finish: :at_reheat } } else { self }
}

pub fn measure(curve: Curve, start: Temperature, target: Temperature) -> Timing {
  require start > target
  claim result.start == find_start(curve, start), result.finish == find_finish(curve, target)
  claim if result.start is :at(since) and result.finish is :at(until) {
    result.elapsed == until - since
  }

  // If the log misses an end, no time from outside the log is counted.
  spec first = curve.points[0].time
  spec last = curve.points[curve.points.size - 1].time
  claim match (result.start, result.finish) {
    (:at(_), :at(_)) => true
    (:at(since), :after_log) => result.elapsed == last - since
    (:before_log, :at(until)) => result.elapsed == until - first
    (:before_log, :after_log) => result.elapsed == last - first
    else => result.elapsed == 0s
  }

  // The time covers every stretch from being down to the start to being still above the target.
  claim every early in curve.points {
    every late in curve.points {
      if early.coldest <= start and late.warmest > target {
        late.time - early.time <= result.elapsed
      }
    }
  }

  since = find_start(curve, start)
  until = find_finish(curve, target)
  proof marks_are_in_order(curve, start, target)
  Timing { start: since, finish: until, elapsed: until.within(curve) - since.within(curve) }
}

// The mark's moment, or the end of the log that's nearest to it.
fn Mark.within(self, curve: Curve) -> Moment {
  match self {
    :at(moment) => moment
    :before_log => curve.points[0].time
    :after_log | :at_reheat => curve.points[curve.points.size - 1].time
  }
}

pub fn find_start(curve: Curve, start: Temperature) -> Mark {
  spec points = curve.points
  claim (result is :before_log) == (points[0].coldest < start)
  claim (result is :after_log) == every point in points { point.coldest > start }
  claim if points[0].coldest == start { result == :at(points[0].time.round_down(1s)) }
  claim every i in 1..points.size {
    if points[i].coldest <= start and every j in 0..i { points[j].coldest > start } {
      result == :at(
        Fall {
          since: points[i - 1].time,
          warm: points[i - 1].coldest,
          until: points[i].time,
          cool: points[i].coldest,
        }.second_before(start)
      )
    }
  }

  first = curve.points.find_where(point => point.coldest <= start) else return :after_log
  point = curve.points[first]
  if first > 0 {
    return :at(coldest_fall(curve.points[first - 1], point).second_before(start))
  }

  if point.coldest == start { :at(point.time.round_down(1s)) } else { :before_log }
}

pub fn find_finish(curve: Curve, target: Temperature) -> Mark {
  spec points = curve.points
  claim (result is :before_log) == every point in points { point.warmest <= target }
  claim (result is :after_log) == (points[points.size - 1].warmest > target)
  claim every i in 1..points.size {
    if points[i - 1].warmest > target
        and every j in i..points.size { points[j].warmest <= target } {
      result == :at(
        Fall {
          since: points[i - 1].time,
          warm: points[i - 1].warmest,
          until: points[i].time,
          cool: points[i].warmest,
        }.second_after(target)
      )
    }
  }

  // Food that warms back above the target hasn't finished.
  claim if result is :at(moment) {
    every point in points {
      if point.warmest > target { point.time < moment }
    }
  }

  last = curve.points.find_last_where(point => point.warmest > target) else return :before_log
  next = curve.points.get(last + 1) else return :after_log
  :at(warmest_fall(curve.points[last], next).second_after(target))
}

fn coldest_fall(before: Point, after: Point) -> Fall {
  require before.time < after.time, before.coldest > after.coldest

  Fall { since: before.time, warm: before.coldest, until: after.time, cool: after.coldest }
}

fn warmest_fall(before: Point, after: Point) -> Fall {
  require before.time < after.time, before.warmest > after.warmest

  Fall { since: before.time, warm: before.warmest, until: after.time, cool: after.warmest }
}

proof fn marks_are_in_order(curve: Curve, start: Temperature, target: Temperature) {
  require start > target
  claim find_start(curve, start).within(curve) <= find_finish(curve, target).within(curve)

  points = curve.points
  first = points.find_where(point => point.coldest <= start) else return
  last = points.find_last_where(point => point.warmest > target) else return

  // These settle it if some point is both down to the start and above the target.
  prove find_start(curve, start).within(curve) <= points[first].time
  prove points[last].time <= find_finish(curve, target).within(curve)  // It's still too warm there.
  if last < first {
    // Both crossings are between the same two points.
    prove last == first - 1
    starts_before_finishing(
      coldest_fall(points[last], points[first]),
      warmest_fall(points[last], points[first]),
      start,
      target,
    )
  }
}
