// Times food on its way up to the cooked temperature.
import ./curve { Point }
import ./units { Temperature, Time }

pub type Reheats = Int where 0 <= it <= 9

// A reading at or above `cooked` is hot. Only a batch's first `reheats` reheats restart its clocks.
pub data Cooking { cooked: Temperature, max_heating: Duration, reheats: Reheats }
  where max_heating > 0s

// Readings that share a time are hot only if all of them are.
pub fn Cooking.is_hot(self, point: Point) -> Bool { point.coldest >= @cooked }

// From one reading to a hot one. Neither end is an estimate.
pub data Heating {
  start: Temperature,
  target: Temperature,
  since: Time,
  until: Time,
  allowed: Duration,
} where since < until, allowed > 0s

pub fn Heating.new(from: Point, until: Time, cooking: Cooking) -> Heating {
  require from.time < until

  Heating {
    start: from.warmest,
    target: cooking.cooked,
    since: from.time,
    until,
    allowed: cooking.max_heating,
  }
}

pub fn Heating.elapsed(self) -> Duration { @until - @since }

pub fn Heating.is_too_slow(self) -> Bool { @elapsed() > @allowed }
