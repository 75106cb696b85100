import time

// The drawn logs last only seconds, so this is what tries the minutes and hours.
test "a printed length reads back as the same length" (hours: u16, minutes: u8, micros: u32) {
  duration = Int(hours) * 1h + Int(minutes) * 1m + Int(micros) * 1us
  expect time.parse_duration(length(duration)) == duration
}

test "a printed temperature reads back as the same temperature" (temperature: Degrees) {
  expect Degrees.read(degrees(temperature)) == temperature
}
