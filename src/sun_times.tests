import keys
import time
import server/scenarios
import ./new_school { NewSchool }
import ./replies { refusal }
import ./school { SunEntry, add_instructor, admin, supply_days, supply_sun, with_server }

with scenarios
with Keys, keys.KeyChecks = school.fake_keys()

test "sun times are kept by location and date, and can be replaced" {
  with_server(() => {
    (leeds, york) = (school.add_location("Leeds", "UTC"), school.add_location("York", "UTC"))
    dates: List<Str> = ["2027-02-03", "2027-02-01", "2027-02-02"]
    expect supply_sun(leeds, dates, "07:50", "16:45").status() == 204
    expect supply_sun(york, dates, "07:48", "16:43").status() == 204
    expect supply_sun(leeds, ["2027-02-02"], "00:00", "24:00").status() == 204

    listed = admin().get("/locations/{leeds}/sun-times?to=2027-02-02")
    expect listed.int_at("items.size") == 2
    expect listed.json_at("items.0") == `{"date":"2027-02-01","sunrise":"07:50","sunset":"16:45"}`
    expect listed.json_at("items.1") == `{"date":"2027-02-02","sunrise":"00:00","sunset":"24:00"}`
    expect admin().get("/locations/{york}/sun-times?from=2027-02-03").int_at("items.size") == 1
  })
}

test "sun times that can't be right are refused, and none of the request is saved" {
  with_server(() => {
    leeds = school.add_location("Leeds", "UTC")
    twice: List<Str> = ["2027-02-01", "2027-02-02", "2027-02-01"]
    expect supply_sun(leeds, twice, "07:50", "16:45").text_at("code") == "repeated_date"
    expect supply_sun(leeds, ["2027-02-01"], "16:45", "07:50").text_at("code")
      == "sun_times_swapped"
    expect supply_sun(leeds, ["2027-02-01"], "07:50", "25:00").status() == 400
    expect supply_sun(leeds, ["2027-02-30"], "07:50", "16:45").status() == 400
    expect supply_sun(leeds, ["2027-02-01", "0000-01-01"], "07:50", "16:45").status() == 400
    expect supply_sun(99, ["2027-02-01"], "07:50", "16:45").status() == 404

    path = "/locations/{leeds}/sun-times"
    expect add_instructor("Ivy").client.post(path, `{"days":[]}`).status() == 403
    expect admin().get(path).int_at("items.size") == 0
  })
}

test "a date needs the polar mark unless the sun rises before 12:00 and sets at 13:00 or later" {
  with_server(() => {
    denver = school.add_location("Denver", "America/Denver")
    dates: List<Str> = ["2026-12-01"]
    unmarked: Bool? = each(none, false)
    expect supply_sun(denver, dates, "11:59", "13:00", unmarked).status() == 204
    expect supply_sun(denver, dates, "00:00", "24:00", unmarked).status() == 204

    for (sunrise, sunset) in [
      ("11:59", "12:59"),
      ("12:00", "13:00"),
      ("12:00", "12:00"),
      ("02:55", "00:03"),
    ] {
      refused = supply_sun(denver, dates, sunrise, sunset, unmarked)
      expect refused.status() == 400 and refused.text_at("code") == "sun_times_unlikely"
      expect supply_sun(denver, dates, sunrise, sunset, polar: true).status() == 204
    }
  })
}

test "swapped times are refused as swapped, marked or not" {
  with_server(() => {
    denver = school.add_location("Denver", "America/Denver")
    refused = supply_sun(denver, ["2026-12-01"], "16:36", "07:02", polar: each(none, false, true))
    expect refused.status() == 400 and refused.text_at("code") == "sun_times_swapped"
  })
}

test "a mark covers only its own entry, and the first bad entry decides the error" {
  with_server(() => {
    denver = school.add_location("Denver", "America/Denver")
    ordinary = SunEntry { date: "2026-12-01", sunrise: "07:02", sunset: "16:36" }
    marked = SunEntry { date: "2026-12-02", sunrise: "12:00", sunset: "12:00", polar: true }
    slip = SunEntry { date: "2026-12-03", sunrise: "07:04", sunset: "04:36" }
    swapped = SunEntry { date: "2026-12-04", sunrise: "16:36", sunset: "07:05" }

    refused = supply_days(denver, [ordinary, marked, slip])
    expect refused.status() == 400 and refused.text_at("code") == "sun_times_unlikely"
    for words in ["days[2]", "24-hour clock", `"polar":true`] {
      expect refused.text_at("error").contains(words)
    }

    expect supply_days(denver, [slip, swapped]).text_at("code") == "sun_times_unlikely"
    expect supply_days(denver, [swapped, slip]).text_at("code") == "sun_times_swapped"
    expect supply_days(denver, [marked, slip, marked]).text_at("code") == "sun_times_unlikely"
    expect supply_days(denver, [marked, marked, slip]).text_at("code") == "repeated_date"
    expect admin().get("/locations/{denver}/sun-times").int_at("items.size") == 0
  })
}

test "sun times are listed 366 to a page, and a request with no dates changes none" {
  with_server(() => {
    given = NewSchool()
    first_day = time.parse("2026-12-01T00:00:00Z") else panic("that's a time")
    dates = List.filled_by(400, i => "{time.date(first_day + 24h * i)}")
    expect supply_sun(given.location, dates.map(date => date[..]), "07:00", "17:00").status() == 204
    expect supply_days(given.location, []).status() == 204

    (ann, path) = (given.ann.client, "/locations/{given.location}/sun-times")
    first = ann.get(path)
    expect first.int_at("items.size") == 366 and first.text_at("items.365.date") == "2027-12-01"
    rest = ann.get("{path}?after={first.text_at("next")}")
    expect rest.int_at("items.size") == 34 and rest.text_at("items.0.date") == "2027-12-02"
    expect not rest.contains(`"next"`)

    expect ann.get("{path}?limit=367").status() == 400
    expect ann.get("{path}?from=2026-12-03&to=2026-12-02").body == `{"items":[]}`
    expect ann.get("/locations/999/sun-times").status() == 404
  })
}

test "a repeated date and a malformed time are both reported ahead of an unlikely sunset" {
  with_server(() => {
    denver = NewSchool().location
    ordinary = SunEntry { date: "2026-12-01", sunrise: "07:00", sunset: "17:00" }
    unlikely = SunEntry { date: "2026-12-01", sunrise: "07:00", sunset: "05:00" }
    malformed = SunEntry { date: "2026-12-02", sunrise: "07:00", sunset: "25:00" }
    expect refusal(supply_days(denver, [ordinary, unlikely])) == "400 repeated_date"

    refused = supply_days(denver, [unlikely, malformed])
    expect refused.status() == 400 and refused.text_at("field") == "days[1].sunset"
  })
}

test "of an entry's malformed fields, the first is reported" {
  with_server(() => {
    body = `{"days":[{"date":"2026-12-01","sunrise":"07:00","sunset":"dusk","polar":1}]}`
    refused = admin().post("/locations/{NewSchool().location}/sun-times", body)
    expect refused.status() == 400 and refused.text_at("field") == "days[0].sunset"
  })
}
