// What an audit guarantees, stated of the readings as they were logged. These claims don't mention
// the curve or the helpers that `audit` uses, so a slip in one of those can't change them too.
part of audit

// Two readings have nothing between them, during these stages, for longer than is allowed.
spec fn is_wide_gap(readings: [Reading], stages: [Stage], max_gap: Duration, gap: Gap) -> Bool {
  gap.until - gap.since > max_gap and any before in readings {
    any after in readings {
      before.time == gap.since
        and after.time == gap.until
        and is_cooling_gap(readings, stages, before, after)
    }
  }
}

// The gaps that are listed are just the wide ones during cooling.
pub proof fn lists_the_wide_gaps(readings: [Reading], limits: Limits, gap: Gap) {
  require readings.size > 0
  claim audit(readings, limits).gaps.has(gap)
    == is_wide_gap(readings, limits.stages, limits.max_gap, gap)

  finds_gap(
    readings,
    limits.stages,
    limits.max_gap,
    limits.highest_start(),
    limits.lowest_target(),
    gap,
  )
}

// A stage is marked just when there's a wide gap during that stage.
pub proof fn marks_the_stages_with_gaps(readings: [Reading], limits: Limits, index: Int) {
  require readings.size > 0, 0 <= index < limits.stages.size
  claim audit(readings, limits).stages[index].has_wide_gap == any gap: Gap {
    is_wide_gap(readings, [limits.stages[index]], limits.max_gap, gap)
  }

  stage = limits.stages[index]
  found = wide_gaps(Curve(readings), stage.start, stage.target, limits.max_gap)
  prove every gap: Gap {
    found.has(gap) == is_wide_gap(readings, [stage], limits.max_gap, gap)
  } by {
    finds_gap(readings, [stage], limits.max_gap, stage.start, stage.target, gap)
  }

  if found.first() is some(gap) { prove is_wide_gap(readings, [stage], limits.max_gap, gap) }
}

proof fn finds_gap(
  readings: [Reading],
  stages: [Stage],
  max_gap: Duration,
  start: Temperature,
  target: Temperature,
  gap: Gap,
) {
  require readings.size > 0
  require every stage in stages { stage.start <= start and stage.target >= target }
  require (any stage in stages { stage.start == start }),
    any stage in stages { stage.target == target }
  claim wide_gaps(Curve(readings), start, target, max_gap).has(gap)
    == is_wide_gap(readings, stages, max_gap, gap)

  points = Curve(readings).points
  found = wide_gaps(Curve(readings), start, target, max_gap)
  prove every before in readings {
    every after in readings {
      if gap.until - gap.since > max_gap
          and before.time == gap.since
          and after.time == gap.until
          and is_cooling_gap(readings, stages, before, after) {
        found.has(gap)
      }
    }
  } by {
    gap_is_on_curve(points, readings, stages, before, after, start, target)
  }

  prove every i in 1..points.size {
    if gap.until - gap.since > max_gap
        and gap.since == points[i - 1].time
        and gap.until == points[i].time
        and is_cooling(points, i, start, target) {
      is_wide_gap(readings, stages, max_gap, gap)
    }
  } by {
    before = Reading { time: points[i - 1].time, temperature: points[i - 1].coldest }
    after = Reading { time: points[i].time, temperature: points[i].coldest }
    prove readings.has(before) and readings.has(after)
    prove are_neighbors(readings, before, after)
    prove is_cooling_gap(readings, stages, before, after)
  }
}
