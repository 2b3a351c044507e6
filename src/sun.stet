// Which minutes of a date are night, given its sunrise and sunset. sun_times.stet has the routes
// that supply those, and the check on what's supplied.
import json { Json }
import sql { Row }
import ./clock_time { ClockTime, MinuteOfDay, minutes_per_day }

// One date's sunrise and sunset at one location. Near the poles:
// - If a short night is all after midnight, or all before it, the sunset comes before the sunrise.
// - If it doesn't set on this date, the sunset is 24:00. If it doesn't rise either, the sunrise is
//   00:00.
// - If it stays down all day, the two are equal.
pub data Sun is Json, Row { sunrise: ClockTime, sunset: ClockTime }

// Other times can be right near the poles, but anywhere else they're a slip, such as a sunset on
// the 12-hour clock. The times alone can't tell which.
pub fn Sun.is_ordinary(self) -> Bool { @sunrise.minute < 12 * 60 and @sunset.minute >= 13 * 60 }

// A night that lies within one date is over before noon, or begins in the evening. Otherwise the
// two times were probably entered the wrong way round, which would turn the whole day into night.
pub fn Sun.looks_swapped(self) -> Bool {
  // A real sun is never refused, however long its day, wherever it's highest from 09:00 to 16:00.
  claim every noon in (9 * 60)..=(16 * 60) {
    every daylight in 0..=(24 * 60) {
      if @sunrise.minute == (noon - daylight / 2).floor_mod(24 * 60)
          and @sunset.minute == (@sunrise.minute + daylight).floor_mod(24 * 60) {
        not result
      }
    }
  }

  // An ordinary day whose times are the wrong way round always is.
  claim if @sunset.minute < 12 * 60 <= @sunrise.minute { result }

  @sunset.minute < min(@sunrise.minute, 18 * 60) and @sunrise.minute >= 12 * 60
}

// Whether the minute that begins at `minute` is between a sunset and the next sunrise.
pub spec fn Sun.is_down_at(self, minute: Int) -> Bool {
  if @sunrise.minute <= @sunset.minute {
    minute < @sunrise.minute or minute >= @sunset.minute
  } else {
    @sunset.minute <= minute < @sunrise.minute
  }
}

// Returns how many of the minutes from `start` up to `end` are night.
pub fn Sun.night_minutes(self, start: MinuteOfDay, end: MinuteOfDay) -> MinuteOfDay {
  require start <= end
  claim result == range_list(start, end).count(minute => @is_down_at(minute))

  // Driving in broad daylight earns no night credit, and none is made up.
  claim if @sunrise.minute <= start and end <= @sunset.minute { result == 0 }
  claim result <= end - start

  proof counts_by_overlap(self, start, end)
  (sunrise, sunset) = (@sunrise.minute, @sunset.minute)
  if sunset < sunrise { return overlap(start, end, sunset, sunrise) }
  overlap(start, end, 0, sunrise) + overlap(start, end, sunset, minutes_per_day)
}

// Returns how many minutes two spans have in common.
fn overlap(start: MinuteOfDay, end: MinuteOfDay, from: MinuteOfDay, to: MinuteOfDay) -> Int {
  max(min(end, to) - max(start, from), 0)
}

// Counting the night's minutes one at a time gives the overlap with the night. This is by induction
// on the last minute.
proof fn counts_by_overlap(sun: Sun, start: MinuteOfDay, end: MinuteOfDay) {
  require start <= end

  spec (sunrise, sunset) = (sun.sunrise.minute, sun.sunset.minute)
  claim range_list(start, end).count(minute => sun.is_down_at(minute))
    == if sunset < sunrise {
      overlap(start, end, sunset, sunrise)
    } else {
      overlap(start, end, 0, sunrise) + overlap(start, end, sunset, minutes_per_day)
    }

  if start < end { counts_by_overlap(sun, start, end - 1) }
}
