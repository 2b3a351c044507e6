// A time on a location's own clocks, to the minute. Unlike a time.TimeOfDay it can be 24:00, which
// is where a stretch of driving or of daylight ends if it runs up to midnight.
import time

pub const minutes_per_day = 1440

pub type MinuteOfDay = Int where 0 <= it <= minutes_per_day
pub data ClockTime { minute: MinuteOfDay }

pub ClockTime is Shown {
  fn text(self) -> Text { "{(@minute / 60).zero_pad(2)}:{(@minute % 60).zero_pad(2)}" }
}

pub ClockTime is FromText {
  misfit = "must be a time from 00:00 to 24:00, in whole minutes"

  // Postgres adds the seconds.
  fn read(text: Str) -> ClockTime? {
    if text is "24:00" | "24:00:00" { return ClockTime { minute: minutes_per_day } }
    parsed = try time.TimeOfDay.parse(text)
    if parsed.second == 0 and parsed.ms == 0 { ClockTime.of(parsed) } else { none }
  }
}

// Returns the start of the minute that `time_of_day` is in.
pub fn ClockTime.of(time_of_day: time.TimeOfDay) -> ClockTime {
  ClockTime { minute: time_of_day.hour * 60 + time_of_day.minute }
}
