import ./clock_time { ClockTime }

const signed: Moment? = Moment.epoch()

const cosigned = Standing {
  instructor_signed_at: signed,
  learner_signed_at: signed,
  voided_at: none,
}

fn on_hour(hour: Int) -> ClockTime { ClockTime { minute: hour * 60 } }

// A stretch on a day of February 2027, when the sun is up from 07:00 to 18:00.
fn entry(day: Int, from_hour: Int, to_hour: Int, standing: Standing = cosigned) -> Entry {
  date = Date.of(2027, 2, day) else panic("that's a date")
  stretch = Stretch { date, start_time: on_hour(from_hour), end_time: on_hour(to_hour) }
  Entry { lesson_id: 1, standing, stretch, sun: Sun { sunrise: on_hour(7), sunset: on_hour(18) } }
}

fn credited(entries: [Entry], cap: DailyCap) -> List<(Int, Int, Int)> {
  by_date(entries, cap).map(row => (row.date.day, row.credited.day, row.credited.night))
}

expect credited([], 60) == []

test "a lesson that's void, or lacks a signature, earns nothing and uses none of the cap" {
  standing = each(
    Standing { ..cosigned, instructor_signed_at: none },
    Standing { ..cosigned, learner_signed_at: none },
    Standing { ..cosigned, voided_at: signed },
  )
  expect credited([entry(1, 20, 22, standing), entry(1, 9, 10), entry(2, 9, 10, standing)], 60)
    == [(1, 60, 0)]
}

test "a date that runs over keeps its night minutes first, whatever the order" {
  (morning, evening, next_day) = (entry(1, 9, 11), entry(1, 17, 19), entry(2, 9, 10))
  expect credited([morning, evening], 240) == [(1, 180, 60)]
  expect credited([morning, evening], 100) == [(1, 40, 60)]
  expect credited([evening, next_day, morning], 100) == [(1, 40, 60), (2, 60, 0)]
  expect credited([morning, evening], 45) == [(1, 0, 45)]
}

fn of_lesson(lesson_id: Int, day: Int, from_hour: Int, to_hour: Int) -> Entry {
  Entry { ..entry(day, from_hour, to_hour), lesson_id }
}

fn credited_lessons(entries: [Entry], cap: DailyCap) -> List<(Int, Int, Int)> {
  by_lesson(entries, cap).map((id, lesson) => (id, lesson.credited.day, lesson.credited.night))
}

expect credited_lessons([], 60) == []

test "a date's night credit goes to the night that was driven first, and likewise its day credit" {
  // The last lesson runs past midnight, and the ids aren't in the order of driving.
  entries = [
    of_lesson(4, 1, 6, 8),
    of_lesson(3, 1, 9, 10),
    of_lesson(2, 1, 17, 19),
    of_lesson(1, 1, 23, 24),
    of_lesson(1, 2, 0, 1),
  ]
  expect credited_lessons(entries, 360) == [(4, 60, 60), (3, 60, 0), (2, 60, 60), (1, 0, 120)]
  expect credited_lessons(entries, 250) == [(4, 60, 60), (3, 10, 0), (2, 0, 60), (1, 0, 120)]
  expect credited_lessons(entries, 70) == [(4, 0, 60), (3, 0, 0), (2, 0, 10), (1, 0, 60)]
  expect by_lesson(entries, 1)[1].driven == Minutes { day: 0, night: 120 }
}
