import tzdata

fn parts(zone_name: Str, starts_at: Str, minutes: Size) -> List<Text> {
  local_zone = tzdata.load(zone_name) else panic("that's a zone")
  stretches = split(local_zone, time.parse(starts_at) else panic("that's a time"), minutes)
  stretches.map(stretch => "{stretch.date} {stretch.start_time}-{stretch.end_time}")
}

test "a lesson is split at the local midnight, and not at UTC's" {
  expect parts("America/Denver", "2027-01-01T06:30:00Z", 75)
    == ["2026-12-31 23:30-24:00", "2027-01-01 00:00-00:45"]
  expect parts("America/Denver", "2026-12-31T23:30:00Z", 75) == ["2026-12-31 16:30-17:45"]
  expect parts("Asia/Kathmandu", "2026-12-31T18:00:00Z", 30)
    == ["2026-12-31 23:45-24:00", "2027-01-01 00:00-00:15"]
}

test "a lesson that starts or ends at midnight has only one date" {
  expect parts("UTC", "2027-01-01T23:00:00Z", 60) == ["2027-01-01 23:00-24:00"]
  expect parts("UTC", "2027-01-01T00:00:00Z", 1440) == ["2027-01-01 00:00-24:00"]
}

test "when the clocks change, only the minutes that passed are counted" {
  expect parts("Europe/London", "2026-03-29T00:30:00Z", 60)
    == ["2026-03-29 00:30-01:00", "2026-03-29 02:00-02:30"]
  expect parts("Europe/London", "2026-10-25T00:30:00Z", 60)
    == ["2026-10-25 01:30-02:00", "2026-10-25 01:00-01:30"]
}

test "the clocks may change at midnight" {
  expect parts("America/Santiago", "2026-09-05T23:30:00-04:00", 60)
    == ["2026-09-05 23:30-24:00", "2026-09-06 01:00-01:30"]
  expect parts("America/Santiago", "2026-04-04T23:30:00-03:00", 100)
    == ["2026-04-04 23:30-24:00", "2026-04-04 23:00-24:00", "2026-04-05 00:00-00:10"]
}
