// Draws limits and logs that look like cooling, so that every verdict is common. They last some
// seconds and span some degrees, and often tie or miss a tie by the least that can be written.
import random { Rng }
import ./curve { Reading }
import ./heating { Cooking, Reheats }
import ./limits { Limits, Stage }
import ./units { Degrees, Temperature }

// A whole number and a fraction, in millionths.
fn with_fraction(edit rng: Rng, whole: Int) -> Int {
  fractions = [0, 0, 0, 1, 500_000, 999_999, rng.below(1_000_000)]
  whole * 1_000_000 + fractions[rng.below(fractions.size)]
}

fn draw_degrees(edit rng: Rng, whole: Int) -> Temperature {
  Degrees.units(with_fraction(edit rng, whole))
}

fn draw_seconds(edit rng: Rng, whole: Int) -> Duration { with_fraction(edit rng, whole) * 1us }

// The stages may overlap, lie apart or be out of order.
pub fn draw_limits(edit rng: Rng) -> Limits {
  var stages = List<Stage>()
  for _ in 0..rng.between(1, 3) {
    target = rng.between(-3, 1)
    start = target + rng.between(1, 4)
    allowed = rng.between(3, 14)
    stages.push(Stage {
      start: draw_degrees(edit rng, start),
      target: draw_degrees(edit rng, target),
      allowed: draw_seconds(edit rng, allowed),
    })
  }

  max_gap = rng.between(3, 5)
  Limits { stages, max_gap: draw_seconds(edit rng, max_gap) }
}

// The readings are from `origin` on, in no order. Some share a time, and some warm up again.
pub fn draw_readings(edit rng: Rng, origin: Moment) -> List<Reading> {
  count = if rng.chance(0.2) { rng.between(1, 6) } else { 12 }
  var readings = List<Reading>(), second = 0, level = rng.between(4, 8)
  var time = origin + draw_seconds(edit rng, second)
  for _ in 0..count {
    readings.push(Reading { time, temperature: draw_degrees(edit rng, level) })
    level -= rng.between(-1, 3)
    if rng.chance(0.85) {
      second += rng.between(1, 4)
      time = origin + draw_seconds(edit rng, second)
    }
  }

  rng.shuffle(edit readings)
  readings
}

// Limits that follow a pot. The cooked temperature may be the least step above the highest start.
pub fn draw_cooking_limits(edit rng: Rng) -> Limits {
  limits = draw_limits(edit rng)
  highest = limits.stages.map(stage => stage.start.units).max() else panic("there's a stage")
  above = rng.between(0, 1)
  max_heating = rng.between(3, 12)
  cooking = Cooking {
    cooked: Degrees.units(highest + max(with_fraction(edit rng, above), 1)),
    max_heating: draw_seconds(edit rng, max_heating),
    reheats: Reheats(rng.between(0, 3)),
  }

  Limits { ..limits, cooking }
}

// The food goes up and down a few times, and may turn at any level. Some readings share a time,
// and some are exactly at one of the limits.
pub fn draw_pot(edit rng: Rng, origin: Moment, limits: Limits) -> List<Reading> {
  var turns = List<Int>()
  if rng.chance(0.5) { turns.push(rng.between(-5, 4)) }
  for _ in 0..rng.between(0, 2) {
    turns.push(if rng.chance(0.8) { 8 } else { rng.between(0, 7) })
    turns.push(rng.between(-6, 3))
  }

  turns.push(8)
  turns.push(if rng.chance(0.9) { -5 } else { rng.between(-3, 8) })

  var thresholds = limits.stages.flat_map(stage => [stage.start, stage.target])
  if limits.cooking is some(cooking) { thresholds.push(cooking.cooked) }

  var readings = List<Reading>(), second = 0, level = turns[0]
  var time = origin + draw_seconds(edit rng, second)
  for turn in turns {
    loop {
      level += (turn - level).clamp(-rng.between(1, 5), rng.between(1, 6))
      temperature = if rng.chance(0.08) {
        thresholds[rng.below(thresholds.size)]
      } else {
        draw_degrees(edit rng, level)
      }

      readings.push(Reading { time, temperature })
      if rng.chance(0.9) {
        second += if rng.chance(0.05) { 6 } else { rng.between(1, 2) }
        time = origin + draw_seconds(edit rng, second)
      }

      if level == turn { break }
    }
  }

  rng.shuffle(edit readings)
  readings
}
