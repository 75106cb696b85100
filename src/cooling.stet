// What was found in a cooling, and the verdict that follows from it.
import ./gaps { Gap }
import ./heating { Heating }
import ./limits { Stage }
import ./timing { Timing }
import ./units { Time }

pub type Verdict = pass | too_slow | unproven

// `number` is the stage's place in the file of stages, counting from 1.
pub data StageResult { number: Int, stage: Stage, timing: Timing, has_wide_gap: Bool }

pub fn StageResult.is_too_slow(self) -> Bool { @timing.elapsed > @stage.allowed }

pub data Cooling {
  stages: List<StageResult>,
  gaps: List<Gap>,           // These include any that lie between two stages.
  reheat: Time? = none,      // A batch's last cooling has none.
  heating: Heating? = none,  // The way up to the reheat is timed only if a target was reached.
}

pub fn Cooling.is_too_slow(self) -> Bool {
  @stages.any(checked => checked.is_too_slow())
    or (@heating is some(heating) and heating.is_too_slow())
}

pub fn Cooling.misses_an_end(self) -> Bool {
  @stages.any(checked => not checked.timing.is_complete())
}

// A wide gap comes first, because a time that was estimated across one can't be trusted.
pub fn decide(cook: Heating?, coolings: [Cooling]) -> Verdict {
  if coolings.any(cooling => not cooling.gaps.is_empty()) { return :unproven }
  if cook is some(heating) and heating.is_too_slow() { return :too_slow }
  if coolings.any(cooling => cooling.is_too_slow()) { return :too_slow }
  if coolings.any(cooling => cooling.misses_an_end()) { :unproven } else { :pass }
}

// The verdict of a batch that has just this cooling.
pub fn Cooling.verdict(self) -> Verdict { decide(none, [self]) }
