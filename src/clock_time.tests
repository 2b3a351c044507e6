expect ClockTime.read("06:05") == ClockTime { minute: 365 }
expect ClockTime.read("06:05:00") == ClockTime { minute: 365 }
expect "{ClockTime { minute: 1440 }}" == "24:00"

test "a time that isn't a whole minute of the day is refused" {
  expect ClockTime.read(each("", "6:05", "06:60", "24:01", "06:05:30", "06:05:00.5", "6pm")) is none
}

test "every time reads back as it's written" {
  for minute in 0..=1440 {
    expect ClockTime.read("{ClockTime { minute }}") == ClockTime { minute }
  }
}
