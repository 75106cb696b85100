// Estimates when food crossed a threshold, along the straight line between two readings.

import ./units { Temperature, Time }

// Food that went from `warm` at `since` to `cool` at `until`.
pub data Fall { since: Time, warm: Temperature, until: Time, cool: Temperature }
  where since < until, warm > cool

// How far the line is above `threshold` at `micros`, scaled by the fall's length to keep it exact.
pub spec fn Fall.excess(self, threshold: Temperature, micros: Int) -> Int {
  (@warm.units - threshold.units) * (@until.micros() - micros)
    + (@cool.units - threshold.units) * (micros - @since.micros())
}

// The last whole second at which the line hasn't gone below `threshold`. It starts a clock.
pub fn Fall.second_before(self, threshold: Temperature) -> Moment {
  require @cool <= threshold <= @warm
  claim result.micros() % 1_000_000 == 0
  claim @excess(threshold, result.micros()) >= 0 > @excess(threshold, result.micros() + 1_000_000)
  claim @since - 1s < result <= @until

  @crossing(threshold, :floor).round_down(1s)
}

// The first whole second at which the line is no longer above `threshold`. It stops a clock.
pub fn Fall.second_after(self, threshold: Temperature) -> Moment {
  require @cool <= threshold <= @warm
  claim result.micros() % 1_000_000 == 0
  claim @excess(threshold, result.micros() - 1_000_000) > 0 >= @excess(threshold, result.micros())
  claim @since <= result < @until + 1s

  @crossing(threshold, :ceiling).round_up(1s)
}

fn Fall.crossing(self, threshold: Temperature, rounding: Round) -> Moment {
  require @cool <= threshold <= @warm

  length = (@until - @since).micros()
  micros = length.mul_div((@warm - threshold).units, (@warm - @cool).units, rounding) else never
  @since + micros * 1us
}

// The line only goes down.
pub proof fn line_falls(fall: Fall, threshold: Temperature, sooner: Int, later: Int) {
  require sooner < later
  claim fall.excess(threshold, later) < fall.excess(threshold, sooner)
}

// Between the same two moments, a colder line gets to a start before a warmer one gets to a target.
pub proof fn starts_before_finishing(
  colder: Fall,
  warmer: Fall,
  start: Temperature,
  target: Temperature,
) {
  require colder.since == warmer.since, colder.until == warmer.until
  require colder.cool <= warmer.cool <= target < start <= colder.warm <= warmer.warm
  claim colder.second_before(start) <= warmer.second_after(target)

  started = colder.second_before(start).micros()
  finished = warmer.second_after(target).micros()
  if finished < started {
    line_falls(colder, start, finished, started)
    mul_monotonic(
      colder.warm.units - start.units,
      warmer.warm.units - target.units,
      colder.until.micros() - finished,
    )
    mul_monotonic(
      colder.cool.units - start.units,
      warmer.cool.units - target.units,
      finished - colder.since.micros(),
    )
  }
}
