import keys
import server/scenarios
import ./school {
  Person, add_instructor, add_learner, add_town, admin, cosign, day_and_night, hours_of, record,
  set_requirements, sign, supply_sun, void, with_server,
}

with scenarios
with Keys, keys.KeyChecks = school.fake_keys()

test "a lesson earns credit from its second signature until it's voided" {
  with_server(() => {
    (ivy, ann) = (add_instructor("Ivy"), add_learner("Ann"))
    _ = set_requirements(50, 10, 120)
    id = record(ivy, ann, add_town(), "01T17:15", "01T18:15").int_at("id")
    expect day_and_night(ann) == (0, 0)

    (first, second) = if each(true, false) { (ivy, ann) } else { (ann, ivy) }
    _ = (sign(first, id), sign(first, id))
    expect day_and_night(ann) == (0, 0)
    _ = sign(second, id)
    expect day_and_night(ann) == (45, 15)
    _ = void(admin(), id)
    expect day_and_night(ann) == (0, 0)
  })
}

test "a lesson that crosses midnight is capped on each date, along with that date's other lessons" {
  with_server(() => {
    (ivy, jon, ann) = (add_instructor("Ivy"), add_instructor("Jon"), add_learner("Ann"))
    (town, city) = (add_town(), add_town("City"))
    _ = set_requirements(4, 3, 120)
    _ = cosign(ivy, ann, town, "01T23:30", "02T02:30")
    _ = cosign(jon, ann, city, "01T09:00", "01T11:00")
    _ = cosign(jon, add_learner("Bo"), city, "01T20:00", "01T21:00")

    hours = hours_of(ann)
    expect hours.json_at("dates.0")
      == `{"date":"2027-02-01","driven":{"day":120,"night":30},"credited":{"day":90,"night":30}}`
    expect hours.json_at("dates.1")
      == `{"date":"2027-02-02","driven":{"day":0,"night":150},"credited":{"day":0,"night":120}}`
    expect hours.int_at("total_minutes") == 240 and hours.int_at("total_minutes_lacking") == 0
    expect hours.int_at("night_minutes_lacking") == 30 and hours.json_at("is_complete") == "false"

    _ = cosign(ivy, ann, town, "03T06:30", "03T07:00")
    expect hours_of(ann).json_at("is_complete") == "true"
  })
}

test "credit follows the lesson's own location, a corrected sunset and a new cap" {
  with_server(() => {
    (ivy, ann) = (add_instructor("Ivy"), add_learner("Ann"))
    (town, city) = (add_town(), add_town("City"))
    _ = set_requirements(50, 10, 120)
    _ = cosign(ivy, ann, town, "01T17:00", "01T19:00")

    _ = supply_sun(city, ["2027-02-01"], "07:00", "16:00")
    expect day_and_night(ann) == (60, 60)
    _ = supply_sun(town, ["2027-02-01"], "07:00", "17:40")
    expect day_and_night(ann) == (40, 80)
    _ = set_requirements(50, 10, 90)
    expect day_and_night(ann) == (10, 80)
    _ = set_requirements(50, 10, 120)
    expect day_and_night(ann) == (40, 80)
  })
}

test "when the clocks change, a lesson earns the minutes that passed, and dawn is by the new time" {
  with_server(() => {
    (ivy, ann) = (add_instructor("Ivy"), add_learner("Ann"))
    denver = school.add_location("Denver", "America/Denver")
    _ = set_requirements(50, 10, 1440)

    // The clocks skip from 02:00 to 03:00, so the night is 30 minutes and then 4 hours 23.
    _ = supply_sun(denver, ["2026-03-08"], "07:23", "18:59")
    spring = cosign(ivy, ann, denver, "2026-03-08T01:30:00-07:00", "2026-03-08T07:53:00-06:00")
    expect day_and_night(ann) == (30, 293)
    _ = void(admin(), spring)

    // They go back from 02:00 to 01:00, so it's 90 minutes and then 5 hours 29.
    _ = supply_sun(denver, ["2026-11-01"], "06:29", "16:58")
    _ = cosign(ivy, ann, denver, "2026-11-01T00:30:00-06:00", "2026-11-01T07:00:00-07:00")
    expect day_and_night(ann) == (31, 419)
  })
}

test "an hour that repeats before midnight can be driven twice, under that date's one cap" {
  with_server(() => {
    (ivy, ann) = (add_instructor("Ivy"), add_learner("Ann"))
    santiago = school.add_location("Santiago", "America/Santiago")
    _ = supply_sun(santiago, ["2026-04-04", "2026-04-05"], "07:58", "19:32")
    _ = set_requirements(50, 10, 100)
    _ = cosign(ivy, ann, santiago, "2026-04-04T23:00:00-03:00", "2026-04-04T23:30:00-03:00")
    _ = cosign(ivy, ann, santiago, "2026-04-04T23:30:00-03:00", "2026-04-05T00:10:00-04:00")

    hours = hours_of(ann)
    expect hours.json_at("dates.0")
      == `{"date":"2026-04-04","driven":{"day":0,"night":120},"credited":{"day":0,"night":100}}`
    expect hours.json_at("dates.1")
      == `{"date":"2026-04-05","driven":{"day":0,"night":10},"credited":{"day":0,"night":10}}`
    expect day_and_night(ann) == (0, 110)
  })
}

test "only the learner and an administrator see a learner's hours" {
  with_server(() => {
    (ivy, ann) = (add_instructor("Ivy"), add_learner("Ann"))
    path = "/learners/{ann.id}/hours"
    _ = cosign(ivy, ann, add_town(), "01T09:00", "01T10:00")
    expect ann.client.get(path).text_at("code") == "requirements_not_set"

    _ = set_requirements(50, 10, 120)
    expect admin().get(path).body == ann.client.get(path).body
    expect ivy.client.get(path).status() == 404
    expect add_learner("Bo").client.get(path).status() == 404
    expect admin().get("/learners/{ivy.id}/hours").status() == 404
  })
}

// Vorkuta is so far east in its zone that the sun is lowest at about 22:40.
test "a short night may begin and end before midnight" {
  with_server(() => {
    (ivy, ann) = (add_instructor("Ivy"), add_learner("Ann"))
    vorkuta = school.add_location("Vorkuta", "Europe/Moscow")
    _ = set_requirements(50, 10, 180)
    expect supply_sun(vorkuta, ["2026-05-26"], "23:40", "21:40", polar: true).status() == 204
    _ = cosign(ivy, ann, vorkuta, "2026-05-26T21:00:00+03:00", "2026-05-27T00:00:00+03:00")
    expect day_and_night(ann) == (60, 120)
  })
}

test "the polar mark isn't listed, and changes no minute's credit" {
  with_server(() => {
    (ivy, ann) = (add_instructor("Ivy"), add_learner("Ann"))
    vorkuta = school.add_location("Vorkuta", "Europe/Moscow")
    _ = set_requirements(50, 10, 120)

    // With the second sunrise, it's an ordinary date.
    sunrise: Str = each("23:40", "03:40")
    expect supply_sun(vorkuta, ["2026-05-26"], sunrise, "21:40", polar: true).status() == 204
    expect admin().get("/locations/{vorkuta}/sun-times").json_at("items.0")
      == `{"date":"2026-05-26","sunrise":"?","sunset":"21:40"}`.replace("?", sunrise)

    _ = cosign(ivy, ann, vorkuta, "2026-05-26T21:00:00+03:00", "2026-05-26T22:00:00+03:00")
    expect day_and_night(ann) == (40, 20)
  })
}

test "a sunset on the 12-hour clock is refused, so daylight doesn't turn into night" {
  with_server(() => {
    (ivy, ann) = (add_instructor("Ivy"), add_learner("Ann"))
    denver = school.add_location("Denver", "America/Denver")
    _ = set_requirements(50, 2, 120)
    expect supply_sun(denver, ["2026-06-21"], "05:32", "20:31").status() == 204
    _ = cosign(ivy, ann, denver, "2026-06-21T10:00:00-06:00", "2026-06-21T12:00:00-06:00")
    expect day_and_night(ann) == (120, 0)

    slip = supply_sun(denver, ["2026-06-21"], "05:32", "08:31")
    expect day_and_night(ann) == (120, 0)
    expect admin().get("/reports/night-shortfall").int_at("items.0.learner.id") == ann.id
    expect slip.status() == 400 and slip.text_at("code") == "sun_times_unlikely"
  })
}

test "a sunset on the 12-hour clock is refused, so a dark evening doesn't turn into day" {
  with_server(() => {
    (ivy, ann) = (add_instructor("Ivy"), add_learner("Ann"))
    denver = school.add_location("Denver", "America/Denver")
    _ = set_requirements(50, 2, 120)
    _ = supply_sun(denver, ["2026-12-01"], "07:02", "16:36")
    _ = cosign(ivy, ann, denver, "2026-12-01T16:00:00-07:00", "2026-12-01T17:30:00-07:00")

    slip = supply_sun(denver, ["2026-12-01"], "07:02", "04:36")
    expect day_and_night(ann) == (36, 54)
    expect slip.status() == 400 and slip.text_at("code") == "sun_times_unlikely"
  })
}
