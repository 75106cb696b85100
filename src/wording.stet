// Writes temperatures and lengths of time for the report. Nothing is rounded down here, so a value
// that's over its limit never looks equal to it.
import ./units { Degrees }

type Seconds = Decimal(6)

pub fn degrees(temperature: Degrees) -> Text { temperature.text().without_trailing_zeros() }

pub fn length(duration: Duration) -> Text {
  require duration >= 0s

  hours = duration / 1h
  minutes = duration % 1h / 1m
  seconds = Seconds.units((duration % 1m).micros())
  var parts = List<Text>()
  if hours > 0 { parts.push("{hours}h") }
  if minutes > 0 { parts.push("{minutes}m") }
  if seconds > 0 or parts.is_empty() { parts.push("{seconds.text().without_trailing_zeros()}s") }
  parts.join(" ")
}

// Any rounding has to lengthen a time, so part of a minute counts as a whole one.
pub fn whole_minutes(duration: Duration) -> Text {
  require duration >= 0s
  claim if duration == 0s { result == "0m" }
  claim every shown: Duration {
    if shown > 0s and shown % 1m == 0s and shown - 1m < duration <= shown {
      result == length(shown)
    }
  }

  if duration == 0s { "0m" } else { length(duration.round_up(1m)) }
}

expect degrees(70) == "70" and degrees(-0.5) == "-0.5" and degrees(0) == "0"
expect length(0s) == "0s" and length(90m) == "1h 30m" and length(26h + 10s) == "26h 10s"
expect length(30m + 1us) == "30m 0.000001s"
expect whole_minutes(2h + 7m + 42s) == "2h 8m" and whole_minutes(59m + 45s) == "1h"
expect whole_minutes(2h + 58m) == "2h 58m" and whole_minutes(0s) == "0m"
expect whole_minutes(2h + 10s) == "2h 1m" and whole_minutes(1us) == "1m"
