// The limits that the user supplies, by which every batch is judged.
import ./heating { Cooking }
import ./units { Temperature }

pub data Stage { start: Temperature, target: Temperature, allowed: Duration }
  where start > target, allowed >= 0s

// Without `cooking`, a batch's whole log is one cooling.
pub data Limits { stages: List<Stage>, max_gap: Duration, cooking: Cooking? = none }
  where stages.size > 0,
    max_gap >= 0s,
    if cooking is some(rules) {
      every stage in stages { stage.start < rules.cooked }
    }

pub fn Limits.highest_start(self) -> Temperature {
  claim every stage in @stages { stage.start <= result }
  claim any stage in @stages { stage.start == result }

  (@stages.max_by(stage => stage.start) else never).start
}

pub fn Limits.lowest_target(self) -> Temperature {
  claim every stage in @stages { stage.target >= result }
  claim any stage in @stages { stage.target == result }

  (@stages.min_by(stage => stage.target) else never).target
}
