// Helpers for the tests that run the real server beside an empty database. The simulated clock
// starts on 2027-03-01, just after 09:00 UTC.
import json
import keys { FakeKeys }
import server/db { Schema }
import server/scenarios { Reply, TestClient, as_user }
import server/test_db
import ./database
import ./main

const admin_token: Str = "the admin's token for tests"

// The test database accepts any client, so its password is empty.
pub fn fake_keys() -> FakeKeys {
  FakeKeys.with_keys([("DATABASE_URL", "".bytes), ("ADMIN_TOKEN", admin_token.bytes)])
}

pub fn with_server(scene: fn()) { test_db.run(main.main, database.Migrations.steps, scene) }

pub fn with_token(name: Str, token: Str) -> TestClient {
  as_user(name).with_header("authorization", "Bearer {token}")
}

pub fn admin() -> TestClient { with_token("admin", admin_token) }

pub data Person { id: Int, client: TestClient }

fn add_person(name: Str, role: Str) -> Person {
  body = json.object().put("name", name).put("role", role).finish()
  id = admin().post("/accounts", body).int_at("id")
  Person { id, client: with_token(name, admin().post("/accounts/{id}/token", "").text_at("token")) }
}

pub fn add_learner(name: Str) -> Person { add_person(name, "learner") }
pub fn add_instructor(name: Str) -> Person { add_person(name, "instructor") }

pub fn add_location(name: Str, time_zone: Str) -> Int {
  body = json.object().put("name", name).put("time_zone", time_zone).finish()
  admin().post("/locations", body).int_at("id")
}

// Supplies the same times for each of `dates`.
pub fn supply_sun(location: Int, dates: [Str], sunrise: Str, sunset: Str) -> Reply {
  days = dates.map(date => {
    json.object().put("date", date).put("sunrise", sunrise).put("sunset", sunset).finish()
  })

  admin().post("/locations/{location}/sun-times", "\{\"days\":[{days.join(",")}]}")
}
