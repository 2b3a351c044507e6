// Splits a lesson among the local dates that it touches.
import json { Json }
import sql { Row }
import time { Date }
import zone { Zone }
import ./clock_time { ClockTime, minutes_per_day }
import ./sun { Sun }

// A part of a lesson that lies within one date, and in which the clocks didn't change. So its
// length on the local clock is the time that really passed.
pub data Stretch { date: Date, start_time: ClockTime, end_time: ClockTime }
  where start_time.minute < end_time.minute

pub Stretch is Json, Row

pub fn Stretch.minutes(self) -> Int { @end_time.minute - @start_time.minute }

pub data Minutes is Json { day: Size = 0, night: Size = 0 }

pub fn Minutes.plus(self, other: Minutes) -> Minutes {
  Minutes { day: @day + other.day, night: @night + other.night }
}

// `sun` has the times for this stretch's date, at its lesson's location.
pub fn Stretch.day_and_night(self, sun: Sun) -> Minutes {
  spec driven = range_list(@start_time.minute, @end_time.minute)
  claim result.night == driven.count(minute => sun.is_down_at(minute))
  claim result.day + result.night == driven.size

  night = sun.night_minutes(@start_time.minute, @end_time.minute)
  Minutes { day: @minutes() - night, night }
}

// What the local clock and calendar show as one minute of a lesson begins.
data Reading { date: Date, minute: Int } where 0 <= minute < minutes_per_day

// Returns the stretches of a lesson that lasts `minutes`, in order. Reading the clock for each
// minute needs no special case for a change of the clocks, even one that skips or repeats midnight.
pub fn split(local_zone: Zone, starts_at: Moment, minutes: Size) -> List<Stretch> {
  claim result.sum(stretch => stretch.minutes()) == minutes

  // The stretches have each minute of the lesson once, in order, at the date and time that the
  // zone's clocks showed as it began.
  claim if is_in_calendar(starts_at, minutes) {
    result.flat_map(stretch => stretch.local_minutes())
      == range_list(0, minutes).map(elapsed => local_minute(local_zone, starts_at + 1m * elapsed))
  }

  join(List.filled_by(minutes, elapsed => {
    local = local_zone.to_local(starts_at + 1m * elapsed)
    Reading { date: local.date, minute: ClockTime.of(local.time).minute }
  }))
}

// Joins each run of consecutive readings into a stretch.
fn join(readings: [Reading]) -> List<Stretch> {
  claim result.sum(stretch => stretch.minutes()) == readings.size

  // No minute is lost, counted twice, or moved to another date or time.
  claim result.flat_map(stretch => stretch.local_minutes())
    == readings.map(reading => reading.local_minute())

  var stretches = List<Stretch>()
  for at, reading in readings {
    invariant stretches.flat_map(stretch => stretch.local_minutes())
      == readings[..at].map(each => each.local_minute())

    (start_time, end_time) =
      (ClockTime { minute: reading.minute }, ClockTime { minute: reading.minute + 1 })
    if stretches.last() is some(last)
        and last.date == reading.date
        and last.end_time == start_time {
      stretches[stretches.size - 1].end_time = end_time
    } else {
      stretches.push(Stretch { date: reading.date, start_time, end_time })
    }
  }

  stretches
}

// ## What the claims mean

// A local minute is a date and a time in one number, counted from 1970-01-01 00:00.
spec fn local_minute(local_zone: Zone, moment: Moment) -> Int {
  (moment.ms() + local_zone.offset_at(moment).seconds * 1000).floor_div(60_000)
}

spec fn Reading.local_minute(self) -> Int { time.epoch_day(@date) * 24 * 60 + @minute }

spec fn Stretch.local_minutes(self) -> [Int] {
  midnight = time.epoch_day(@date) * 24 * 60
  range_list(midnight + @start_time.minute, midnight + @end_time.minute)
}

// Dates end with the year 9999, so this stops at the start of that year.
spec fn is_in_calendar(starts_at: Moment, minutes: Int) -> Bool {
  0 <= starts_at.ms() and starts_at.ms() + minutes * 60_000 <= 253_370_764_800_000
}
