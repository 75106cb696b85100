// Judges a cooling that a reheat brought to an end.
part reheat_guarantees

import ./audit { audit }
import ./cooling { Cooling, StageResult }
import ./curve { Curve, Point, Reading, between, is_all_at_least, is_all_at_most }
import ./gaps { Gap, wide_gaps }
import ./heating { Cooking, Heating }
import ./limits { Limits, Stage }
import ./timing { measure }
import ./units { Temperature }

// `readings` are just those of this cooling, and the last of them are the reheat.
pub fn audit_until_reheat(readings: [Reading], limits: Limits, cooking: Cooking) -> Cooling {
  require readings.size > 0, limits.cooking == cooking
  proved require is_all_at_least(readings, Curve(readings).last_time(), cooking.cooked)
  claim result.reheat == Curve(readings).last_time()

  // Just the stages that never started are left out, and the others come once and in order.
  claim every i, stage in limits.stages {
    has_number(result.stages, i + 1) == has_started(readings, stage)
  }

  claim are_in_order(result.stages)

  // The times and the gaps are those of a whole log that ends where `judged_part` says.
  claim every checked in result.stages {
    i = checked.number - 1
    limits.stages.get(i) == checked.stage
      and checked.timing
        == audit(judged_part(readings, checked.stage.target), limits).stages[i].timing
          .until_reheat()
  }

  // No stage has to finish, so the only end that the log can miss is a start.
  claim every checked in result.stages { needs_only_its_start(checked) }

  claim result.gaps == audit(judged_part(readings, limits.lowest_target()), limits).gaps

  // Heating is timed from the last reading at or below the lowest target that was reached.
  claim (result.heating is not none)
    == any stage in limits.stages { reaches(readings, stage.target) }
  claim if result.heating is some(heating) {
    heating.until == result.reheat
      and heating.allowed == cooking.max_heating
      and is_heating_start(readings, limits.stages, heating.since)
  }

  reheat = Curve(readings).last_time()
  target = limits.lowest_target()
  cooled = Curve(judged_part(readings, target))
  gaps = wide_gaps(cooled, limits.highest_start(), target, limits.max_gap)
  Cooling {
    stages: check_started_stages(readings, limits, gaps),
    gaps,
    heating: heating_start(readings, limits.stages).map(point => Heating(point, reheat, cooking)),
    reheat,
  }
}

fn check_started_stages(readings: [Reading], limits: Limits, counted: [Gap]) -> List<StageResult> {
  require readings.size > 0
  claim every i, stage in limits.stages {
    has_number(result, i + 1) == has_started(readings, stage)
  }

  claim are_in_order(result)
  claim every checked in result { is_timed_on_its_part(readings, limits, checked) }
  claim every checked in result { needs_only_its_start(checked) }

  var started = List<StageResult>()
  for index, stage in limits.stages {
    // The claims hold for the stages so far, and no later stage is in the list yet.
    invariant every i in 0..index {
      has_number(started, i + 1) == has_started(readings, limits.stages[i])
    }

    invariant are_in_order(started)  // Each new number is above all of those before it.
    invariant every checked in started {
      checked.number <= index
        and is_timed_on_its_part(readings, limits, checked)
        and needs_only_its_start(checked)
    }

    if readings.any(reading => reading.temperature <= stage.start) {
      started.push(check_until_reheat(readings, limits, index, counted))
    }
  }

  started
}

fn check_until_reheat(
  readings: [Reading],
  limits: Limits,
  index: Int,
  counted: [Gap],
) -> StageResult {
  require readings.size > 0, 0 <= index < limits.stages.size
  claim result.number == index + 1, is_timed_on_its_part(readings, limits, result)
  claim if has_started(readings, limits.stages[index]) { needs_only_its_start(result) }

  stage = limits.stages[index]
  judged = Curve(judged_part(readings, stage.target))

  // A stage can run on after gaps have stopped counting. If any of its gaps counts, the first does.
  first_gap = wide_gaps(judged, stage.start, stage.target, limits.max_gap).first()
  StageResult {
    number: index + 1,
    stage,
    timing: measure(judged, stage.start, stage.target).until_reheat(),
    has_wide_gap: first_gap is some(gap) and counted.has(gap),
  }
}

// The last reading at or below the lowest target that was reached.
fn heating_start(readings: [Reading], stages: [Stage]) -> Point? {
  require readings.size > 0
  claim (result is not none) == any stage in stages { reaches(readings, stage.target) }
  claim if result is some(point) { is_heating_start(readings, stages, point.time) }

  prove every stage in stages {
    (last_down_to(Curve(readings), stage.target) is not none) == reaches(readings, stage.target)
  }

  curve = Curve(readings)
  reached = stages.filter(stage => last_down_to(curve, stage.target) is not none)
  lowest = try reached.min_by(stage => stage.target)
  proof finds_last_down_to(readings, lowest.target)
  last_down_to(curve, lowest.target)
}

// The log as if it ended at the last reading at or below `target`, or all of it if there's none.
fn judged_part(readings: [Reading], target: Temperature) -> List<Reading> {
  require readings.size > 0
  claim result.size > 0
  claim every reading in result { readings.has(reading) }
  claim every reading in readings {
    result.has(reading)
      == (not reaches(readings, target) or any later in readings {
        later.time >= reading.time and is_all_at_most(readings, later.time, target)
      })
  }

  proof finds_last_down_to(readings, target)
  curve = Curve(readings)
  between(readings, curve.first_time(), last_down_to(curve, target)?.time else curve.last_time())
}

fn last_down_to(curve: Curve, target: Temperature) -> Point? {
  curve.points.last_where(point => point.warmest <= target)
}
