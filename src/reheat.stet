// Judges a cooling that a reheat brought to an end.
import ./audit { Limits, Stage, StageResult }
import ./crossing { Temperature, Time }
import ./curve { Curve, Point, Reading, between, is_all_at_least }
import ./gaps { Gap, wide_gaps }
import ./heating { Cooking, Heating }
import ./timing { measure }

// `stages` has none for a stage that never started. A stage whose finish is `:after_log` was timed
// until the reheat.
pub data EarlierCooling {
  stages: List<StageResult?>,
  gaps: List<Gap>,
  heating: Heating?,
  reheat: Time,
}

pub fn EarlierCooling.is_too_slow(self) -> Bool {
  @stages.any(stage => stage is some(checked) and checked.is_too_slow())
    or (@heating is some(heating) and heating.is_too_slow())
}

pub fn EarlierCooling.misses_a_start(self) -> Bool {
  @stages.any(stage => stage is some(checked) and checked.timing.start is :before_log)
}

// `readings` are just those of this cooling, and the last of them are the reheat.
pub fn audit_until_reheat(readings: [Reading], limits: Limits, cooking: Cooking) -> EarlierCooling {
  require readings.size > 0, limits.cooking == cooking
  proved require is_all_at_least(readings, Curve(readings).last_time(), cooking.cooked)

  curve = Curve(readings)
  reheat = curve.last_time()
  target = limits.lowest_target()
  cooled = Curve(judged_part(readings, curve, target))
  gaps = wide_gaps(cooled, limits.highest_start(), target, limits.max_gap)
  EarlierCooling {
    stages: limits.stages.map(stage => check_stage(readings, curve, stage, limits.max_gap, gaps)),
    gaps,
    heating: heating_start(curve, limits.stages).map(point => Heating(point, reheat, cooking)),
    reheat,
  }
}

fn check_stage(
  readings: [Reading],
  curve: Curve,
  stage: Stage,
  max_gap: Duration,
  counted: [Gap],
) -> StageResult? {
  proved require readings.size > 0, curve == Curve(readings)

  if curve.points.all(point => point.coldest > stage.start) { return none }
  judged = Curve(judged_part(readings, curve, stage.target))

  // A stage can run on after gaps have stopped counting. If any of its gaps counts, the first does.
  first_gap = wide_gaps(judged, stage.start, stage.target, max_gap).first()
  StageResult {
    stage,
    timing: measure(judged, stage.start, stage.target),
    has_wide_gap: first_gap is some(gap) and counted.has(gap),
  }
}

// The last reading at or below the lowest target that was reached.
fn heating_start(curve: Curve, stages: [Stage]) -> Point? {
  reached = stages.filter(stage => last_down_to(curve, stage.target) is not none)
  lowest = try reached.min_by(stage => stage.target)
  last_down_to(curve, lowest.target)
}

// The log as if it ended at the last reading at or below `target`, or all of it if there's none.
fn judged_part(readings: [Reading], curve: Curve, target: Temperature) -> List<Reading> {
  proved require readings.size > 0, curve == Curve(readings)
  claim result.size > 0

  between(readings, curve.first_time(), last_down_to(curve, target)?.time else curve.last_time())
}

fn last_down_to(curve: Curve, target: Temperature) -> Point? {
  curve.points.last_where(point => point.warmest <= target)
}
