// The steps behind the claims in audit.stet and audit_guarantees.stet. Nothing else relies on
// these.
part of audit

// Two readings with nothing between them are neighboring points on the curve.
proof fn gap_is_on_curve(
  points: [Point],
  readings: [Reading],
  stages: [Stage],
  before: Reading,
  after: Reading,
  start: Temperature,
  target: Temperature,
) {
  require is_in_order(points), describes(points, readings)
  require readings.has(before), readings.has(after), is_cooling_gap(readings, stages, before, after)
  require every stage in stages { stage.start <= start and stage.target >= target }
  claim any i in 1..points.size {
    points[i - 1].time == before.time
      and points[i].time == after.time
      and is_cooling(points, i, start, target)
  }
}

// The curve's wide gaps are those of the readings.
proof fn finds_gap(
  readings: [Reading],
  stages: [Stage],
  max_gap: Duration,
  start: Temperature,
  target: Temperature,
  gap: Gap,
) {
  require readings.size > 0
  require every stage in stages { stage.start <= start and stage.target >= target }
  require (any stage in stages { stage.start == start }),
    any stage in stages { stage.target == target }
  claim wide_gaps(Curve(readings), start, target, max_gap).has(gap)
    == is_wide_gap(readings, stages, max_gap, gap)

  points = Curve(readings).points
  found = wide_gaps(Curve(readings), start, target, max_gap)
  prove every before in readings {
    every after in readings {
      if gap.until - gap.since > max_gap
          and before.time == gap.since
          and after.time == gap.until
          and is_cooling_gap(readings, stages, before, after) {
        found.has(gap)
      }
    }
  }

  prove every i in 1..points.size {
    if gap.until - gap.since > max_gap
        and gap.since == points[i - 1].time
        and gap.until == points[i].time
        and is_cooling(points, i, start, target) {
      is_wide_gap(readings, stages, max_gap, gap)
    }
  } by {
    before = Reading { time: points[i - 1].time, temperature: points[i - 1].coldest }
    after = Reading { time: points[i].time, temperature: points[i].coldest }
    prove readings.has(before) and readings.has(after)
    prove is_cooling_gap(readings, stages, before, after)
  }
}

// A clock has started by any moment at which a line is down to its start.
proof fn starts_by(
  readings: [Reading],
  before: Reading,
  after: Reading,
  start: Temperature,
  moment: Time,
) {
  require readings.has(before), readings.has(after), surround(readings, before, after, moment)
  require height(before, after, start, moment) <= 0
  claim if find_start(Curve(readings), start) is :at(started) { started <= moment }

  points = Curve(readings).points
  i = points.find_where(point => point.time == after.time) else return
  prove i > 0 and points[i - 1].covers(before) and points[i].covers(after)
  first = points.find_where(point => point.coldest <= start) else return
  :at(started) = find_start(Curve(readings), start) else return
  if first < i { return }

  // The food gets down to the start between these two readings.
  prove before.temperature > start
  height_is_between(before, after, start, moment)
  fall = Fall {
    since: before.time,
    warm: points[i - 1].coldest,
    until: after.time,
    cool: points[i].coldest,
  }

  lower_line(
    Reading { time: fall.since, temperature: fall.warm },
    Reading { time: fall.until, temperature: fall.cool },
    before,
    after,
    start,
    moment,
  )
  if moment < started { line_falls(fall, start, moment.micros(), started.micros()) }
}

// A clock is still running at any moment at which a line is above its target.
proof fn finishes_after(
  readings: [Reading],
  before: Reading,
  after: Reading,
  target: Temperature,
  moment: Time,
) {
  require readings.has(before), readings.has(after), surround(readings, before, after, moment)
  require height(before, after, target, moment) > 0
  claim if find_finish(Curve(readings), target) is :at(finished) { moment < finished }

  points = Curve(readings).points
  i = points.find_where(point => point.time == after.time) else return
  prove i > 0 and points[i - 1].covers(before) and points[i].covers(after)
  last = points.find_last_where(point => point.warmest > target) else return
  :at(finished) = find_finish(Curve(readings), target) else return
  if last >= i { return }

  // The food comes down to the target for good between these two readings.
  height_is_between(before, after, target, moment)
  fall = Fall {
    since: before.time,
    warm: points[i - 1].warmest,
    until: after.time,
    cool: points[i].warmest,
  }

  lower_line(
    before,
    after,
    Reading { time: fall.since, temperature: fall.warm },
    Reading { time: fall.until, temperature: fall.cool },
    target,
    moment,
  )
  if finished < moment { line_falls(fall, target, finished.micros(), moment.micros()) }
}

// A line stays between its two readings.
proof fn height_is_between(before: Reading, after: Reading, level: Temperature, moment: Time) {
  require before.time < after.time, before.time <= moment <= after.time
  claim if before.temperature > level and after.temperature > level {
    height(before, after, level, moment) > 0
  }

  claim if before.temperature <= level and after.temperature <= level {
    height(before, after, level, moment) <= 0
  }
}

// Colder readings make a lower line.
proof fn lower_line(
  low_before: Reading,
  low_after: Reading,
  before: Reading,
  after: Reading,
  level: Temperature,
  moment: Time,
) {
  require low_before.time == before.time,
    low_after.time == after.time,
    before.time <= moment <= after.time
  require low_before.temperature <= before.temperature, low_after.temperature <= after.temperature
  claim height(low_before, low_after, level, moment) <= height(before, after, level, moment)
}

proof fn good_stage_is_in_time(readings: [Reading], stage: Stage) {
  require readings.size > 0, shows_both_ends(readings, stage), is_clearly_in_time(readings, stage)

  spec timing = measure(Curve(readings), stage.start, stage.target)
  claim timing.is_complete(), timing.elapsed <= stage.allowed

  points = Curve(readings).points
  closing = points[points.size - 1]
  prove readings.has(Reading { time: closing.time, temperature: closing.warmest })
  :at(started) = timing.start else return
  :at(finished) = timing.finish else return
  starts_within_a_second(readings, stage.start, started)
  finishes_within_a_second(readings, stage.target, finished)
}

proof fn starts_within_a_second(readings: [Reading], start: Temperature, started: Moment) {
  require readings.size > 0, Curve(readings).points.size > 1
  require find_start(Curve(readings), start) == :at(started)
  claim any early: Time { early <= started + 1s and is_down_to(readings, start, early) }

  points = Curve(readings).points
  first = points.find_where(point => point.coldest <= start) else return
  i = max(first, 1)
  before = Reading { time: points[i - 1].time, temperature: points[i - 1].coldest }
  after = Reading { time: points[i].time, temperature: points[i].coldest }
  prove readings.has(before) and readings.has(after) and are_neighbors(readings, before, after)
  if first == 0 { return }  // The first reading is exactly at the start.

  early: Time = min(started + 1s, after.time)
  prove height(before, after, start, early) <= 0
}

proof fn finishes_within_a_second(readings: [Reading], target: Temperature, finished: Moment) {
  require readings.size > 0, find_finish(Curve(readings), target) == :at(finished)
  claim any late: Time { late >= finished - 1s and is_above(readings, target, late) }

  points = Curve(readings).points
  last = points.find_last_where(point => point.warmest > target) else return
  before = Reading { time: points[last].time, temperature: points[last].warmest }
  after = Reading { time: points[last + 1].time, temperature: points[last + 1].warmest }
  prove readings.has(before) and readings.has(after) and are_neighbors(readings, before, after)

  late: Time = max(finished - 1s, before.time)
  prove height(before, after, target, late) > 0
}
