import time

// The drawn logs last only seconds, so this is what tries the minutes and hours.
test "a printed length reads back as the same length" (hours: u16, minutes: u8, micros: u32) {
  duration = Int(hours) * 1h + Int(minutes) * 1m + Int(micros) * 1us
  expect time.parse_duration(length(duration)) == duration
}

test "a length in whole minutes reads back as the next whole minute" (
  hours: u16,
  minutes: u8,
  micros: u32,
) {
  whole = Int(hours) * 1h + Int(minutes) * 1m
  extra = each(1us, 30s, 1m, Int(micros) % 60_000_000 * 1us + 1us)
  expect time.parse_duration(whole_minutes(whole)) == whole
  expect time.parse_duration(whole_minutes(whole + extra)) == whole + 1m
  expect not whole_minutes(whole + extra).has('s')
}

test "a printed temperature reads back as the same temperature" (temperature: Degrees) {
  expect Degrees.read(degrees(temperature)) == temperature
}
