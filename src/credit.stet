// Turns a learner's lessons into credit. Credit is never stored, so it can't fall behind a
// signature, a void, a corrected sunset or a new cap.
import json { Json }
import sql { Row }
import time { Date }
import ./requirements { DailyCap, Requirements }
import ./standing { Standing }
import ./stretches { Minutes, Stretch }
import ./sun { Sun }

// A stretch of one of the learner's lessons, with the sun's times where and when it took place.
pub data Entry is Row { lesson_id: Int, standing: Standing, stretch: Stretch, sun: Sun }

pub data DateCredit is Json { date: Date, driven: Minutes, credited: Minutes }

// The total is of day and night together.
pub data Totals is Json {
  day_minutes: Size,
  night_minutes: Size,
  total_minutes: Size,
  night_minutes_lacking: Size,
  total_minutes_lacking: Size,
  is_complete: Bool,
}

pub fn totals(dates: [DateCredit], required: Requirements) -> Totals {
  spec day = dates.sum(row => row.credited.day)
  spec night = dates.sum(row => row.credited.night)
  claim result.day_minutes == day and result.night_minutes == night
  claim result.total_minutes == day + night
  claim result.night_minutes_lacking == max(required.night_hours * 60 - night, 0)
  claim result.total_minutes_lacking == max(required.total_hours * 60 - (day + night), 0)

  // Nobody is told that they're done while they're a minute short, or kept waiting once they are.
  claim result.is_complete
    == (night >= required.night_hours * 60 and day + night >= required.total_hours * 60)

  day_minutes = dates.sum(row => row.credited.day)
  night_minutes = dates.sum(row => row.credited.night)
  total_minutes = day_minutes + night_minutes
  night_minutes_lacking = max(required.night_hours * 60 - night_minutes, 0)
  total_minutes_lacking = max(required.total_hours * 60 - total_minutes, 0)
  Totals {
    day_minutes,
    night_minutes,
    total_minutes,
    night_minutes_lacking,
    total_minutes_lacking,
    is_complete: night_minutes_lacking == 0 and total_minutes_lacking == 0,
  }
}

// Returns the credit for each date that has a cosigned lesson, in the order of `entries`.
pub fn by_date(entries: [Entry], cap: DailyCap) -> List<DateCredit> {
  // A date earns all that was driven on it, up to the cap, and night minutes are the last to be
  // cut.
  claim every row in result {
    row.credited.night == min(night_driven(entries, row.date), cap)
      and row.credited.day + row.credited.night == min(all_driven(entries, row.date), cap)
  }

  // No date gets around the cap by being listed twice, and no cosigned lesson is left out.
  claim every i in 0..result.size {
    every j in 0..i { result[i].date != result[j].date }
  }

  claim every entry in entries {
    if is_signed_by_both(entry) {
      any row in result { row.date == entry.stretch.date }
    }
  }

  // Nobody is credited with more day or night than they drove.
  claim every row in result {
    row.credited.day <= row.driven.day and row.credited.night <= row.driven.night
  }

  claim every row in result {
    row.driven.night == night_driven(entries, row.date)
      and row.driven.day + row.driven.night == all_driven(entries, row.date)
  }

  // So the dates add up to what the lessons earn.
  claim result.sum(row => row.credited.night) == night_earned(entries, cap)
  claim result.sum(row => row.credited.day + row.credited.night) == all_earned(entries, cap)

  driven_by_date(entries).entry_list().map(each => {
    DateCredit { date: each.key, driven: each.value, credited: capped(each.value, cap) }
  })
}

fn driven_by_date(entries: [Entry]) -> Map<Date, Minutes> {
  claim every date: Date { has_driven(result, entries, date) }
  claim result.keys() == cosigned_dates(entries)

  var driven = Map<Date, Minutes>()
  for at, entry in entries {
    invariant every date: Date { has_driven(driven, entries[..at], date) }
    invariant driven.keys() == cosigned_dates(entries[..at])

    if entry.standing.status() != :cosigned { continue }

    minutes = entry.stretch.day_and_night(entry.sun)
    edit sum = driven.get_or_insert(entry.stretch.date, Minutes {})
    sum.day += minutes.day
    sum.night += minutes.night
  }

  driven
}

// Night minutes count toward both requirements, so keeping them first is best for the learner. It
// also makes the result the same in whatever order the lessons were signed.
fn capped(driven: Minutes, cap: DailyCap) -> Minutes {
  night = min(driven.night, cap)
  Minutes { day: min(driven.day, cap - night), night }
}

pub data LessonCredit is Json { driven: Minutes = Minutes {}, credited: Minutes = Minutes {} }

// Shares each date's credit among its cosigned lessons, and returns them by id. A date's entries
// have to be in the order that they were driven.
pub fn by_lesson(entries: [Entry], cap: DailyCap) -> Map<Int, LessonCredit> {
  // The lessons add up to the learner's hours.
  claim result.values().sum(lesson => lesson.credited.night) == night_earned(entries, cap)
  claim result.values().sum(lesson => lesson.credited.day + lesson.credited.night)
    == all_earned(entries, cap)

  // No lesson is credited with more day or night than was driven in it.
  claim every _, lesson in result {
    lesson.credited.day <= lesson.driven.day and lesson.credited.night <= lesson.driven.night
  }

  shares = by_entry(entries, cap)
  var lessons = Map<Int, LessonCredit>()
  for at, entry in entries {
    invariant lessons.values().sum(each => each.credited.night)
      == shares[..at].sum(share => share.night)
    invariant lessons.values().sum(each => each.credited.day + each.credited.night)
      == shares[..at].sum(share => share.day + share.night)

    if entry.standing.status() != :cosigned { continue }

    minutes = entry.stretch.day_and_night(entry.sun)
    edit lesson = lessons.get_or_insert(entry.lesson_id, LessonCredit {})
    lesson.driven = lesson.driven.plus(minutes)
    lesson.credited = lesson.credited.plus(shares[at])
  }

  lessons
}

// Returns each entry's share of its date's credit.
fn by_entry(entries: [Entry], cap: DailyCap) -> List<Minutes> {
  claim result.size == entries.size
  claim every i in 0..entries.size { is_within(result[i], entries[i]) }
  claim result.sum(share => share.night) == night_earned(entries, cap)
  claim result.sum(share => share.day + share.night) == all_earned(entries, cap)

  driven = driven_by_date(entries)
  var given_by_date = Map<Date, Minutes>(), shares = List<Minutes>()
  for at, entry in entries {
    invariant shares.size == at
    invariant every i in 0..at { is_within(shares[i], entries[i]) }
    invariant given_by_date.keys() == cosigned_dates(entries[..at])
    invariant every date: Date {
      has_given(given_by_date, entries[..at], date, cap, night_driven(entries, date))
    }

    invariant shares.sum(each => each.night) == given_by_date.values().sum(each => each.night)
    invariant shares.sum(each => each.day + each.night)
      == given_by_date.values().sum(each => each.day + each.night)

    if entry.standing.status() != :cosigned {
      shares.push(Minutes {})
      continue
    }

    minutes = entry.stretch.day_and_night(entry.sun)
    left_for_day = cap - capped(driven[entry.stretch.date], cap).night
    edit given = given_by_date.get_or_insert(entry.stretch.date, Minutes {})
    share = Minutes {
      day: min(minutes.day, left_for_day - given.day),
      night: min(minutes.night, cap - given.night),
    }

    given = given.plus(share)
    shares.push(share)
  }

  proof dates_add_up(given_by_date, driven, entries, cap)
  shares
}

// Once every entry has had its share, each date has given out all that it earns.
proof fn dates_add_up(
  given: Map<Date, Minutes>,
  driven: Map<Date, Minutes>,
  entries: [Entry],
  cap: DailyCap,
) {
  require given.keys() == cosigned_dates(entries)
  require every date: Date { has_driven(driven, entries, date) }
  require every date: Date {
    has_given(given, entries, date, cap, night_driven(entries, date))
  }

  claim given.values().sum(each => each.night) == night_earned(entries, cap) by {
    prove given.values().sum(each => each.night)
      == given.keys().sum(date => night_given(given, date))
    sum_same(
      given.keys(),
      date => night_given(given, date),
      date => min(night_driven(entries, date), cap),
    )
  }

  claim given.values().sum(each => each.day + each.night) == all_earned(entries, cap) by {
    prove given.values().sum(each => each.day + each.night)
      == given.keys().sum(date => all_given(given, date))
    prove every date: Date {
      all_given(given, date) == min(all_driven(entries, date), cap)
    } by {
      prove has_driven(driven, entries, date)
      prove has_given(given, entries, date, cap, night_driven(entries, date))
    }

    sum_same(
      given.keys(),
      date => all_given(given, date),
      date => min(all_driven(entries, date), cap),
    )
  }
}

// Whatever the dates and the cap, nobody earns more night than they drove in cosigned lessons. So
// a learner who drove too little of it can't be told that they're done, or be left off the report.
pub proof fn night_is_never_made_up(entries: [Entry], cap: DailyCap) {
  claim night_earned(entries, cap) <= entries.sum(entry => cosigned_night(entry))

  // Each entry's night is counted on exactly one of the dates.
  dates = cosigned_dates(entries)
  prove every entry in entries {
    cosigned_night(entry)
      == dates.sum(date => if entry.stretch.date == date { cosigned_night(entry) } else { 0 })
  } by {
    counted_once(dates, entry.stretch.date, cosigned_night(entry))
  }

  sum_by_rows_or_columns(
    dates,
    entries,
    (date, entry) => if entry.stretch.date == date { cosigned_night(entry) } else { 0 },
    date => night_driven(entries, date),
    entry => cosigned_night(entry),
  )
}

proof fn counted_once(dates: [Date], wanted: Date, minutes: Int) {
  claim dates.sum(date => if wanted == date { minutes } else { 0 })
    == dates.count_of(wanted) * minutes
}

// ## What the claims mean

spec fn is_signed_by_both(entry: Entry) -> Bool {
  entry.standing.instructor_signed_at is not none
    and entry.standing.learner_signed_at is not none
    and entry.standing.voided_at is none
}

spec fn counts_on(entry: Entry, date: Date) -> Bool {
  is_signed_by_both(entry) and entry.stretch.date == date
}

spec fn minutes_of(entry: Entry) -> [Int] {
  range_list(entry.stretch.start_time.minute, entry.stretch.end_time.minute)
}

spec fn all_driven(entries: [Entry], date: Date) -> Int {
  entries.sum(entry => if counts_on(entry, date) { minutes_of(entry).size } else { 0 })
}

spec fn night_driven(entries: [Entry], date: Date) -> Int {
  entries.sum(entry => {
    if counts_on(entry, date) {
      minutes_of(entry).count(minute => entry.sun.is_down_at(minute))
    } else {
      0
    }
  })
}

spec fn cosigned_night(entry: Entry) -> Int {
  if not is_signed_by_both(entry) { return 0 }
  minutes_of(entry).count(minute => entry.sun.is_down_at(minute))
}

// Each date that has a cosigned lesson, once.
spec fn cosigned_dates(entries: [Entry]) -> [Date] {
  claim every date: Date {
    result.count_of(date) == if entries.any(entry => counts_on(entry, date)) { 1 } else { 0 }
  }

  last = entries.last() else return []
  earlier = cosigned_dates(entries[..entries.size - 1])
  is_new = is_signed_by_both(last) and not earlier.has(last.stretch.date)
  if is_new { earlier + [last.stretch.date] } else { earlier }
}

pub spec fn night_earned(entries: [Entry], cap: Int) -> Int {
  cosigned_dates(entries).sum(date => min(night_driven(entries, date), cap))
}

pub spec fn all_earned(entries: [Entry], cap: Int) -> Int {
  cosigned_dates(entries).sum(date => min(all_driven(entries, date), cap))
}

spec fn has_driven(driven: Map<Date, Minutes>, entries: [Entry], date: Date) -> Bool {
  minutes = driven.get(date) else Minutes {}
  minutes.night == night_driven(entries, date)
    and minutes.day + minutes.night == all_driven(entries, date)
    and driven.has(date) == entries.any(entry => counts_on(entry, date))
}

spec fn is_within(share: Minutes, entry: Entry) -> Bool {
  share.night <= cosigned_night(entry)
    and share.day
      <= if is_signed_by_both(entry) { minutes_of(entry).size - cosigned_night(entry) } else { 0 }
}

// A date's earlier entries get all that they drove, until its credit runs out. `all_night` is the
// night that was driven on the whole date.
spec fn has_given(
  given: Map<Date, Minutes>,
  earlier: [Entry],
  date: Date,
  cap: Int,
  all_night: Int,
) -> Bool {
  (minutes, night) = (given.get(date) else Minutes {}, night_driven(earlier, date))
  minutes.night == min(night, cap)
    and minutes.day == min(all_driven(earlier, date) - night, cap - min(all_night, cap))
}

spec fn all_given(given: Map<Date, Minutes>, date: Date) -> Int {
  minutes = given.get(date) else return 0
  minutes.day + minutes.night
}

spec fn night_given(given: Map<Date, Minutes>, date: Date) -> Int { given.get(date)?.night else 0 }
