// The school that the tests of revocations and of unknown inputs start from. It requires 1 hour,
// and Dan and Eve are its other administrators. Ann is certified, and Bo's lesson lacks his
// signature.
import json
import server/scenarios { Reply, TestClient, served_routes }
import server/test_db
import ./school {
  Person, add_admin, add_instructor, add_learner, certify, cosign, in_denver, record, sign,
}

pub data SmallSchool {
  location: Int,
  dan: Person,
  eve: Person,
  ivy: Person,
  ann: Person,
  bo: Person,
  cosigned: Int,
  pending: Int,
  certificate: Reply,
}

pub fn SmallSchool.new() -> SmallSchool {
  (dan, eve, ivy) = (add_admin("Dan"), add_admin("Eve"), add_instructor("Ivy"))
  (ann, bo) = (add_learner("Ann"), add_learner("Bo"))
  location = school.add_location("Denver", "America/Denver")
  _ = school.supply_sun(location, ["2026-12-01"], "07:00", "17:00")
  _ = school.set_requirements(1, 0, 120)

  cosigned = cosign(ivy, ann, location, in_denver("01T10:00"), in_denver("01T11:00"))
  pending = record(ivy, bo, location, in_denver("01T12:00"), in_denver("01T13:00")).int_at("id")
  _ = sign(ivy, pending)
  certificate = certify(ann)
  SmallSchool { location, dan, eve, ivy, ann, bo, cosigned, pending, certificate }
}

pub fn token_path(person: Person) -> Text { "/accounts/{person.id}/token" }

// The body that records a lesson for Bo.
pub fn SmallSchool.new_lesson(self) -> Text {
  json.object()
    .put("learner_id", @bo.id)
    .put("location_id", @location)
    .put("starts_at", in_denver("01T14:00"))
    .put("ends_at", in_denver("01T15:00"))
    .finish()
}

pub data Write { caller: Person, method: Text, path: Text, body: Text }

pub fn Write.send(self, client: TestClient) -> Reply { client.call(@method, @path, @body) }

// Returns a request that would succeed for each route that writes. It fails if a route has none, so
// a test that uses it covers routes that are added later.
pub fn SmallSchool.writes(self) -> List<Write> {
  // Cy can be certified.
  cy = add_learner("Cy")
  _ = cosign(@ivy, cy, @location, in_denver("01T08:00"), in_denver("01T09:00"))

  days: Str = `{"days":[{"date":"2026-12-02","sunrise":"07:00","sunset":"17:00"}]}`
  required: Str = `{"total_hours":2,"night_hours":0,"daily_cap_minutes":120}`
  served_routes().filter(((method, _)) => method != "GET").map(((method, pattern)) => {
    request: (Person, Int, Text) = match "{method} {pattern}" {
      "POST /accounts" => (@dan, 0, `{"name":"Mole","role":"admin"}`)
      "PATCH /accounts/:id" => (@dan, @bo.id, `{"name":"Beau"}`)
      "POST /accounts/:id/token" | "DELETE /accounts/:id/token" => (@dan, @eve.id, `{}`)
      "POST /locations" => (@dan, 0, `{"name":"Boulder","time_zone":"America/Denver"}`)
      "PATCH /locations/:id" => (@dan, @location, `{"name":"Denver West"}`)
      "POST /locations/:id/sun-times" => (@dan, @location, days)
      "PUT /requirements" => (@dan, 0, required)
      "POST /lessons" => (@ivy, 0, @new_lesson())
      "POST /lessons/:id/sign" => (@bo, @pending, `{}`)
      "POST /lessons/:id/void" => (@bo, @pending, `{"reason":"Wrong time"}`)
      "POST /learners/:id/certificates" => (@dan, cy.id, `{}`)
      "POST /certificates/:id/withdraw" => (@dan, @certificate.int_at("id"), `{"reason":"Spite"}`)
      else => panic("add a request for {method} {pattern}")
    }

    (caller, id, body) = request
    Write { caller, method, path: pattern.replace(":id", "{id}"), body }
  })
}

// Returns every row of every table.
pub fn all_rows() -> List<List<Text?>> {
  test_db.rows("""
    select query_to_xml(format('select * from %I each order by each::text', tablename), false, false, '')::text
    from pg_tables where schemaname = 'public' order by tablename
    """)
}
