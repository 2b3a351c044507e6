// The routes that supply and list a location's sunrise and sunset times.
import error
import json { Json }
import sql { Row }
import time { Date }
import server/db { Page, Tx }
import server/http
import server/owned
import server/verbs { Verbs }
import ./access { Admin, User }
import ./backing
import ./clock_time { ClockTime }
import ./locations
import ./logbooks
import ./query_parameters
import ./sun { Sun }

pub fn add_routes(edit router: access.Router) {
  router.query("GET /locations/:id/sun-times", list_sun_times)
  router.with(logbooks.long_route, group => {
    group.change("POST /locations/:id/sun-times", supply_sun_times)
  })
}

// One date's times, as they're supplied, saved and listed. `polar` says that they're meant, however
// unlikely they look. It isn't saved, so a list never has it.
data SunTime { date: Date, sunrise: ClockTime, sunset: ClockTime, polar: Bool = false }
SunTime is Json { omits_defaults = true }
SunTime is Row { skip polar }

// It doesn't hold a `Flat<Sun>`, since a malformed time would then be reported after later fields.
fn SunTime.sun(self) -> Sun { Sun { sunrise: @sunrise, sunset: @sunset } }

data DateRange is http.Query { from: Date? = none, to: Date? = none }

pub const list_parameters = query_parameters.of_list("/locations/:id/sun-times", ["from", "to"])

fn list_sun_times(
  _: User,
  edit tx: Tx,
  id: Int,
  range: DateRange,
  paging: owned.Wanted<366>,
) -> Page<SunTime> {
  locations.check_exists(edit tx, id)
  var days = access.sun_times().where("location_id = {id}")
  if range.from is some(from) { days = days.where("date >= {from}") }
  if range.to is some(to) { days = days.where("date <= {to}") }
  tx.page<SunTime>(days, "date", paging.page())
}

data SuppliedSunTimes is Json { days: List<SunTime>, withdraw_certificates: Bool = false }
data SunTimeRow is Row { location_id: Int, day: SunTime }

// Adds these dates, or replaces their times, and leaves the other dates alone. Credit is worked out
// whenever it's read, so a replaced time also corrects the lessons that are already recorded.
fn supply_sun_times(admin: Admin, edit tx: Tx, id: Int, supplied: SuppliedSunTimes) {
  // Each date is saved with the times that were given, and only if it's ordinary or marked polar.
  claim before db.Tx.insert_all<access.SunTimes, sql.Everyone, SunTimeRow>(_, _, saved) {
    saved.size == supplied.days.size and every at, day in supplied.days {
      is_row_of(saved[at], id, day) and (day.polar or has_ordinary_times(day))
    }
  }

  claim if succeeds { backing.keep returned _ }

  locations.check_exists(edit tx, id)
  check_days(supplied.days)
  _ = tx.insert_all(
    access.sun_times_for_admin(admin),
    supplied.days.map(day => SunTimeRow { location_id: id, day }),
    "(location_id, date) do update set sunrise = excluded.sunrise, sunset = excluded.sunset",
  )

  user = admin.user
  affected = backing.certified_learners_at(edit tx, user, id, supplied.days.map(day => day.date))
  backing.keep(edit tx, user, affected, supplied.withdraw_certificates, "Sun times were corrected.")
}

// Fails for the first entry that can't be saved.
fn check_days(days: [SunTime]) {
  // An ordinary date is never refused for its times, and any other has to be marked.
  claim succeeds == every at, day in days {
    not days[..at].any(earlier => earlier.date == day.date)
      and (has_ordinary_times(day) or (day.polar and not day.sun().looks_swapped()))
  }

  // Unless it's marked, no sunset gets in as the 12-hour clock would show it, whatever was meant.
  claim every day in days {
    every meant in 0..=(24 * 60) {
      if not day.polar and day.sunset.minute == on_12_hour_clock(meant) { fails }
    }
  }

  // Nor does a date on which the hour after noon would earn night credit.
  claim every day in days {
    every minute in (12 * 60)..(13 * 60) {
      if not day.polar and day.sun().is_down_at(minute) { fails }
    }
  }

  var dates = Set<Date>()
  for index, day in days {
    invariant every date: Date {
      dates.has(date) == days[..index].any(earlier => earlier.date == date)
    }

    if dates.has(day.date) {
      fail error.bad_request("days[{index}] repeats a date.", code: "repeated_date")
    }

    if day.sun().looks_swapped() {
      fail error.bad_request("days[{index}] has its sunset first.", code: "sun_times_swapped")
    }

    if not day.sun().is_ordinary() and not day.polar {
      fail error.bad_request(
        "days[{index}] has an unlikely sunrise or sunset. Times are on the 24-hour clock. If it's a true polar date, add \"polar\":true to that entry.",
        code: "sun_times_unlikely",
      )
    }

    dates.add(day.date)
  }
}

// ## What the claims mean

spec fn has_ordinary_times(day: SunTime) -> Bool {
  day.sunrise.minute < 12 * 60 and day.sunset.minute >= 13 * 60
}

// That clock runs from 01:00 to 12:59.
spec fn on_12_hour_clock(minute: Int) -> Int { (minute - 60).floor_mod(12 * 60) + 60 }

spec fn is_row_of(row: SunTimeRow, location_id: Int, day: SunTime) -> Bool {
  (row.location_id, row.day.date, row.day.sunrise, row.day.sunset)
    == (location_id, day.date, day.sunrise, day.sunset)
}
