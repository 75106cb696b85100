// Puts a batch's readings in order of time, and merges those that were taken at the same moment.
import ./units { Temperature, Time }

pub data Reading { time: Time, temperature: Temperature }

// The extremes of the readings at one moment. The coldest starts a clock soonest and the warmest
// stops it latest, so keeping both lets a disagreement only lengthen the cooling time.
pub data Point { time: Time, coldest: Temperature, warmest: Temperature } where coldest <= warmest

pub type Curve { pub readonly points: List<Point> }
  claim @points.size > 0, is_in_order(@points)

pub spec fn is_in_order(points: [Point]) -> Bool {
  every j in 0..points.size {
    every i in 0..j { points[i].time < points[j].time }
  }
}

pub spec fn Point.covers(self, reading: Reading) -> Bool {
  @time == reading.time and @coldest <= reading.temperature <= @warmest
}

// No reading was lost, and no point was made up.
pub spec fn describes(points: [Point], readings: [Reading]) -> Bool {
  (every reading in readings {
    any point in points { point.covers(reading) }
  })
    and every point in points {
      readings.has(Reading { time: point.time, temperature: point.coldest })
        and readings.has(Reading { time: point.time, temperature: point.warmest })
    }
}

// Something was logged at `time`, and all of it is at or above `level`.
pub spec fn is_all_at_least(readings: [Reading], time: Moment, level: Temperature) -> Bool {
  (any reading in readings { reading.time == time }) and every reading in readings {
    if reading.time == time { reading.temperature >= level }
  }
}

// Something was logged at `time`, and all of it is at or below `level`.
pub spec fn is_all_at_most(readings: [Reading], time: Moment, level: Temperature) -> Bool {
  (any reading in readings { reading.time == time }) and every reading in readings {
    if reading.time == time { reading.temperature <= level }
  }
}

// The part of a log from one time to another, with both ends.
pub fn between(readings: [Reading], since: Time, until: Time) -> List<Reading> {
  claim every reading in readings {
    if since <= reading.time <= until { result.has(reading) }
  }

  claim every reading in result { readings.has(reading) and since <= reading.time <= until }

  readings.filter(reading => since <= reading.time <= until)
}

pub fn Curve.first_time(self) -> Time {
  claim every point in @points { result <= point.time }
  claim any point in @points { result == point.time }

  @points[0].time
}

pub fn Curve.last_time(self) -> Time {
  claim every point in @points { result >= point.time }
  claim any point in @points { result == point.time }

  @points[@points.size - 1].time
}

pub fn Curve.new(readings: [Reading]) -> Curve {
  require readings.size > 0
  claim describes(result.points, readings)

  sorted = readings.sorted_by(reading => reading.time)
  var points = List<Point>()
  for at, reading in sorted {
    invariant is_in_order(points), describes(points, sorted[..at])

    // The last point is at the latest time so far, so a reading either joins it or follows it.
    invariant if at > 0 {
      points.size > 0 and points[points.size - 1].time == sorted[at - 1].time
    }

    add_reading(edit points, reading)
  }

  Curve { points }
}

fn add_reading(edit points: List<Point>, reading: Reading) {
  Reading { time, temperature } = reading
  if points.last() is some(last) and last.time == time {
    points[points.size - 1] = Point {
      time,
      coldest: min(last.coldest, temperature),
      warmest: max(last.warmest, temperature),
    }
  } else {
    points.push(Point { time, coldest: temperature, warmest: temperature })
  }
}
