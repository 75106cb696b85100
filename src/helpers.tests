import ./crossing { Temperature }
import ./curve { Reading }

pub fn minute(count: Int) -> Moment { Moment.epoch() + count * 1m }

// Each pair is a minute and the temperature then.
pub fn readings(pairs: [(Int, Temperature)]) -> List<Reading> {
  pairs.map(((count, temperature)) => Reading { time: minute(count), temperature })
}
