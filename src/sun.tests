fn at(text: Str) -> ClockTime { ClockTime.read(text) else panic("that's a time") }
fn sun(sunrise: Str, sunset: Str) -> Sun { Sun { sunrise: at(sunrise), sunset: at(sunset) } }

fn Sun.night(self, start: Str, end: Str) -> Int { @night_minutes(at(start).minute, at(end).minute) }

test "night runs from the minute of sunset up to the minute of sunrise" {
  usual = sun("06:30", "18:00")
  expect usual.night("17:00", "18:00") == 0
  expect usual.night("17:00", "18:01") == 1
  expect usual.night("06:29", "07:30") == 1
  expect usual.night("06:30", "07:30") == 0
  expect usual.night("06:00", "18:15") == 45
  expect usual.night("23:00", "24:00") == 60
}

test "near the poles, the sun may set after midnight, stay up or stay down" {
  expect sun("02:55", "00:03").night("00:00", "24:00") == 172
  expect sun("02:55", "00:03").night("22:00", "24:00") == 0
  expect sun("00:00", "24:00").night("00:00", "24:00") == 0
  expect sun("12:00", "12:00").night("00:00", "24:00") == 1440
}

expect sun("18:00", "06:30").looks_swapped()
expect not sun("02:55", "00:03").looks_swapped()
expect not sun("12:10", "12:50").looks_swapped()
