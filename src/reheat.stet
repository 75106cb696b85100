// Judges a cooling that a reheat brought to an end.
part reheat_guarantees

import ./audit { StageResult, audit }
import ./curve { Curve, Point, Reading, between, is_all_at_least, is_all_at_most }
import ./gaps { Gap, wide_gaps }
import ./heating { Cooking, Heating }
import ./limits { Limits, Stage }
import ./timing { measure }
import ./units { Temperature, Time }

// `stages` has none for a stage that never started.
pub data EarlierCooling {
  stages: List<StageResult?>,
  gaps: List<Gap>,
  heating: Heating?,
  reheat: Time,
}

pub fn EarlierCooling.is_too_slow(self) -> Bool {
  @stages.any(stage => stage is some(checked) and checked.is_too_slow())
    or (@heating is some(heating) and heating.is_too_slow())
}

pub fn EarlierCooling.misses_a_start(self) -> Bool {
  @stages.any(stage => stage is some(checked) and checked.timing.start is :before_log)
}

// `readings` are just those of this cooling, and the last of them are the reheat.
pub fn audit_until_reheat(readings: [Reading], limits: Limits, cooking: Cooking) -> EarlierCooling {
  require readings.size > 0, limits.cooking == cooking
  proved require is_all_at_least(readings, Curve(readings).last_time(), cooking.cooked)
  claim result.reheat == Curve(readings).last_time()

  // Just the stages that never started are left out.
  claim result.stages.size == limits.stages.size
  claim every i, stage in limits.stages {
    (result.stages[i] is none) == every reading in readings { reading.temperature > stage.start }
  }

  // The times and the gaps are those of a whole log that ends where `judged_part` says.
  claim every i, stage in limits.stages {
    if result.stages[i] is some(checked) {
      checked.stage == stage
        and checked.timing
          == audit(judged_part(readings, stage.target), limits).stages[i].timing.until_reheat()
    }
  }

  claim result.gaps == audit(judged_part(readings, limits.lowest_target()), limits).gaps

  // Heating is timed from the last reading at or below the lowest target that was reached.
  claim (result.heating is not none)
    == any stage in limits.stages { reaches(readings, stage.target) }
  claim if result.heating is some(heating) {
    heating.until == result.reheat
      and heating.allowed == cooking.max_heating
      and is_heating_start(readings, limits.stages, heating.since)
  }

  reheat = Curve(readings).last_time()
  target = limits.lowest_target()
  cooled = Curve(judged_part(readings, target))
  gaps = wide_gaps(cooled, limits.highest_start(), target, limits.max_gap)
  EarlierCooling {
    stages: limits.stages.map(stage => check_until_reheat(readings, stage, limits.max_gap, gaps)),
    gaps,
    heating: heating_start(readings, limits.stages).map(point => Heating(point, reheat, cooking)),
    reheat,
  }
}

fn check_until_reheat(
  readings: [Reading],
  stage: Stage,
  max_gap: Duration,
  counted: [Gap],
) -> StageResult? {
  require readings.size > 0

  if readings.all(reading => reading.temperature > stage.start) { return none }
  judged = Curve(judged_part(readings, stage.target))

  // A stage can run on after gaps have stopped counting. If any of its gaps counts, the first does.
  first_gap = wide_gaps(judged, stage.start, stage.target, max_gap).first()
  StageResult {
    stage,
    timing: measure(judged, stage.start, stage.target).until_reheat(),
    has_wide_gap: first_gap is some(gap) and counted.has(gap),
  }
}

// The last reading at or below the lowest target that was reached.
fn heating_start(readings: [Reading], stages: [Stage]) -> Point? {
  require readings.size > 0
  claim (result is not none) == any stage in stages { reaches(readings, stage.target) }
  claim if result is some(point) { is_heating_start(readings, stages, point.time) }

  prove every stage in stages {
    (last_down_to(Curve(readings), stage.target) is not none) == reaches(readings, stage.target)
  }

  curve = Curve(readings)
  reached = stages.filter(stage => last_down_to(curve, stage.target) is not none)
  lowest = try reached.min_by(stage => stage.target)
  proof finds_last_down_to(readings, lowest.target)
  last_down_to(curve, lowest.target)
}

// The log as if it ended at the last reading at or below `target`, or all of it if there's none.
fn judged_part(readings: [Reading], target: Temperature) -> List<Reading> {
  require readings.size > 0
  claim result.size > 0
  claim every reading in result { readings.has(reading) }
  claim every reading in readings {
    result.has(reading)
      == (not reaches(readings, target) or any later in readings {
        later.time >= reading.time and is_all_at_most(readings, later.time, target)
      })
  }

  proof finds_last_down_to(readings, target)
  curve = Curve(readings)
  between(readings, curve.first_time(), last_down_to(curve, target)?.time else curve.last_time())
}

fn last_down_to(curve: Curve, target: Temperature) -> Point? {
  curve.points.last_where(point => point.warmest <= target)
}
