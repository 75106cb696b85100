// Decides whether the readings of one cooling prove that it was within the limits.
part audit_guarantees, audit_lemmas

import ./cooling { Cooling, StageResult }
import ./crossing { Fall, line_falls }
import ./curve { Curve, Point, Reading, describes, is_in_order }
import ./gaps { Gap, is_cooling, wide_gaps }
import ./limits { Limits, Stage }
import ./timing { find_finish, find_start, measure }
import ./units { Temperature, Time }

pub fn audit(readings: [Reading], limits: Limits) -> Cooling {
  require readings.size > 0

  // Food that took longer than a stage allows never passes.
  claim if result.verdict() is :pass {
    every stage in limits.stages {
      every early in readings {
        every late in readings {
          if early.temperature <= stage.start and late.temperature > stage.target {
            late.time - early.time <= stage.allowed
          }
        }
      }
    }
  }

  // A passing log begins at or above each start, and ends at or below each target.
  claim if result.verdict() is :pass {
    every stage in limits.stages {
      every reading in readings {
        (reading.temperature >= stage.start or any other in readings { other.time < reading.time })
          and (reading.temperature <= stage.target
            or any other in readings { other.time > reading.time })
      }
    }
  }

  // A wide gap during cooling leaves the batch unproven, however good the rest is.
  claim every before in readings {
    every after in readings {
      if after.time - before.time > limits.max_gap
          and is_cooling_gap(readings, limits.stages, before, after) {
        result.verdict() is :unproven
      }
    }
  }

  // Nothing else fails a batch.
  claim (result.verdict() is :pass)
    == (result.gaps.is_empty() and every checked in result.stages {
      checked.timing.start is :at(_)
        and checked.timing.finish is :at(_)
        and checked.timing.elapsed <= checked.stage.allowed
    })

  // A failure is too slow just when there's no wide gap and a stage's time is over. So any other
  // failure is unproven.
  claim (result.verdict() is :too_slow)
    == (result.gaps.is_empty()
      and any checked in result.stages { checked.timing.elapsed > checked.stage.allowed })

  claim result.reheat is none, result.heating is none

  // The gaps and the times that decide it are those of these readings and these limits.
  claim result.gaps
    == wide_gaps(Curve(readings), limits.highest_start(), limits.lowest_target(), limits.max_gap)
  claim result.stages.size == limits.stages.size
  claim every i, stage in limits.stages {
    result.stages[i].number == i + 1
      and result.stages[i].stage == stage
      and result.stages[i].timing == measure(Curve(readings), stage.start, stage.target)
      and result.stages[i].has_wide_gap
        == not wide_gaps(Curve(readings), stage.start, stage.target, limits.max_gap).is_empty()
  }

  curve = Curve(readings)
  stages = List.filled_by(limits.stages.size, index => check_stage(curve, limits, index))
  start = limits.highest_start()
  target = limits.lowest_target()
  gaps = wide_gaps(curve, start, target, limits.max_gap)
  prove every before in readings {
    every after in readings {
      if gaps.is_empty() and is_cooling_gap(readings, limits.stages, before, after) {
        after.time - before.time <= limits.max_gap
      }
    }
  } by {
    gap_is_on_curve(curve.points, readings, limits.stages, before, after, start, target)
  }

  Cooling { stages, gaps }
}

// Nothing was logged between two readings.
spec fn are_neighbors(readings: [Reading], before: Reading, after: Reading) -> Bool {
  before.time < after.time
    and every other in readings { other.time <= before.time or other.time >= after.time }
}

// Of two neighboring readings, some stage had started by the second, and some stage hadn't finished
// by the first.
spec fn is_cooling_gap(
  readings: [Reading],
  stages: [Stage],
  before: Reading,
  after: Reading,
) -> Bool {
  are_neighbors(readings, before, after)
    and (any stage in stages {
      any early in readings {
        early.time <= after.time and early.temperature <= stage.start
      }
    })
    and any stage in stages {
      any late in readings { late.time >= before.time and late.temperature > stage.target }
    }
}

fn check_stage(curve: Curve, limits: Limits, index: Int) -> StageResult {
  require 0 <= index < limits.stages.size

  stage = limits.stages[index]
  StageResult {
    number: index + 1,
    stage,
    timing: measure(curve, stage.start, stage.target),
    has_wide_gap: not wide_gaps(curve, stage.start, stage.target, limits.max_gap).is_empty(),
  }
}
