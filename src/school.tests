// Runs the real server beside an empty database, and sends it the requests that scenes share.
// replies.tests reads what comes back. The simulated clock starts on 2027-03-01, just after 09:00
// UTC.
import json
import keys { FakeKeys }
import server/db { Schema }
import server/scenarios { Reply, TestClient, anonymous, as_user }
import server/test_db
import ./database
import ./main

const admin_token: Str = "the admin's token for tests"

// The test database accepts any client, so its password is empty.
pub fn fake_keys() -> FakeKeys {
  FakeKeys.with_keys([("DATABASE_URL", "".bytes), ("ADMIN_TOKEN", admin_token.bytes)])
}

pub fn with_server(scene: fn()) { test_db.run(main.main, database.Migrations.steps, scene) }

pub fn with_token(name: Str, token: Str) -> TestClient {
  as_user(name).with_header("authorization", "Bearer {token}")
}

pub fn admin() -> TestClient { with_token("admin", admin_token) }

pub data Person { id: Int, client: TestClient }

fn add_person(name: Str, role: Str) -> Person {
  body = json.object().put("name", name).put("role", role).finish()
  id = admin().post("/accounts", body).int_at("id")
  Person { id, client: with_token(name, admin().post("/accounts/{id}/token", "").text_at("token")) }
}

pub fn add_learner(name: Str) -> Person { add_person(name, "learner") }
pub fn add_instructor(name: Str) -> Person { add_person(name, "instructor") }
pub fn add_admin(name: Str) -> Person { add_person(name, "admin") }

pub fn add_location(name: Str, time_zone: Str) -> Int {
  body = json.object().put("name", name).put("time_zone", time_zone).finish()
  admin().post("/locations", body).int_at("id")
}

// `path` is an account's or a location's.
pub fn rename(client: TestClient, path: Str, name: Str) -> Reply {
  client.patch(path, json.object().put("name", name).finish())
}

// A `polar` of none is left out of the request.
pub data SunEntry { date: Text, sunrise: Text, sunset: Text, polar: Bool? = none }
pub SunEntry is json.Json

pub fn supply_days(location: Int, days: List<SunEntry>) -> Reply {
  admin().post("/locations/{location}/sun-times", json.object().put("days", days).finish())
}

// Supplies the same times for each of `dates`.
pub fn supply_sun(
  location: Int,
  dates: [Str],
  sunrise: Str,
  sunset: Str,
  polar: Bool? = none,
) -> Reply {
  supply_days(location, dates.map(date => SunEntry { date, sunrise, sunset, polar }))
}

// Adds a location on UTC, where the sun is up from 07:00 to 18:00 on the first three days of
// February 2027.
pub fn add_town(name: Str = "Town") -> Int {
  town = add_location(name, "UTC")
  dates: List<Str> = ["2027-02-01", "2027-02-02", "2027-02-03"]
  expect supply_sun(town, dates, "07:00", "18:00").status() == 204
  town
}

// A time such as "01T09:30" is in February 2027, in UTC. A longer one is sent as it is.
fn timestamp(time: Str) -> Text {
  if time.size == 8 { "2027-02-{time}:00Z" } else { time }
}

// A time such as "01T09:30" is in December 2026, on Denver's clocks.
pub fn in_denver(time: Str) -> Text { "2026-12-{time}:00-07:00" }

pub fn record(instructor: Person, learner: Person, location: Int, from: Str, to: Str) -> Reply {
  body = json.object()
    .put("learner_id", learner.id)
    .put("location_id", location)
    .put("starts_at", timestamp(from))
    .put("ends_at", timestamp(to))
  instructor.client.post("/lessons", body.finish())
}

pub fn sign(person: Person, lesson: Int) -> Reply {
  person.client.post("/lessons/{lesson}/sign", "")
}

pub fn void(client: TestClient, lesson: Int) -> Reply {
  client.post("/lessons/{lesson}/void", `{"reason":"Wrong time"}`)
}

// Records a lesson, has both people sign it, and returns its id.
pub fn cosign(instructor: Person, learner: Person, location: Int, from: Str, to: Str) -> Int {
  id = record(instructor, learner, location, from, to).int_at("id")
  _ = sign(instructor, id)
  expect sign(learner, id).text_at("status") == "cosigned"
  id
}

pub fn set_requirements(total_hours: Int, night_hours: Int, cap: Int) -> Reply {
  body = json.object().put("total_hours", total_hours).put("night_hours", night_hours)
  admin().put("/requirements", body.put("daily_cap_minutes", cap).finish())
}

pub fn hours_of(learner: Person) -> Reply { learner.client.get("/learners/{learner.id}/hours") }

// Returns the minutes that the learner is credited with.
pub fn day_and_night(learner: Person) -> (Int, Int) {
  hours = hours_of(learner)
  (hours.int_at("day_minutes"), hours.int_at("night_minutes"))
}

pub fn certify(learner: Person) -> Reply { admin().post("/learners/{learner.id}/certificates", "") }

// Reads the certificate that was issued in this reply, as it is now.
pub fn read_again(issued: Reply) -> Reply { admin().get("/certificates/{issued.int_at("id")}") }

// Checks the certificate that was issued in this reply, as an office would.
pub fn verify(issued: Reply) -> Reply { anonymous().get("/verify/{issued.text_at("code")}") }

pub fn withdraw(client: TestClient, issued: Reply, reason: Str = "Issued by mistake") -> Reply {
  body = json.object().put("reason", reason).finish()
  client.post("/certificates/{issued.int_at("id")}/withdraw", body)
}
