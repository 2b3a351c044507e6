import ./clock_time { ClockTime }

const signed: Moment? = Moment.epoch()

const cosigned = Standing {
  instructor_signed_at: signed,
  learner_signed_at: signed,
  voided_at: none,
}

fn on_hour(hour: Int) -> ClockTime { ClockTime { minute: hour * 60 } }

// A stretch on a day of February 2027, when the sun is up from 07:00 to 18:00.
fn entry(day: Int, from_hour: Int, to_hour: Int, standing: Standing = cosigned) -> Entry {
  date = Date.of(2027, 2, day) else panic("that's a date")
  stretch = Stretch { date, start_time: on_hour(from_hour), end_time: on_hour(to_hour) }
  Entry { standing, stretch, sun: Sun { sunrise: on_hour(7), sunset: on_hour(18) } }
}

fn credited(entries: [Entry], cap: DailyCap) -> List<(Int, Int, Int)> {
  by_date(entries, cap).map(row => (row.date.day, row.credited.day, row.credited.night))
}

expect credited([], 60) == []

test "a lesson that's void, or lacks a signature, earns nothing and uses none of the cap" {
  standing = each(
    Standing { ..cosigned, instructor_signed_at: none },
    Standing { ..cosigned, learner_signed_at: none },
    Standing { ..cosigned, voided_at: signed },
  )
  expect credited([entry(1, 20, 22, standing), entry(1, 9, 10), entry(2, 9, 10, standing)], 60)
    == [(1, 60, 0)]
}

test "a date that runs over keeps its night minutes first, whatever the order" {
  (morning, evening, next_day) = (entry(1, 9, 11), entry(1, 17, 19), entry(2, 9, 10))
  expect credited([morning, evening], 240) == [(1, 180, 60)]
  expect credited([morning, evening], 100) == [(1, 40, 60)]
  expect credited([evening, next_day, morning], 100) == [(1, 40, 60), (2, 60, 0)]
  expect credited([morning, evening], 45) == [(1, 0, 45)]
}
