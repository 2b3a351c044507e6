// Tests of the whole server: who can reach what, odd requests, and crashes.
import tasks
import server/access_test { Customer }
import server/request_search
import server/scenarios { fill_in_path, kill, served_routes, start }
import server/test_db
import ./school {
  Person, add_instructor, add_learner, add_town, admin, certify, cosign, record, sign, void,
  with_server, withdraw,
}

with scenarios
with Keys, keys.KeyChecks = school.fake_keys()

test "whatever fails, a retried lesson is saved once and whole, and its credit outlasts a restart" {
  set_time_limit(5m)
  with_server(() => {
    (ivy, ann, town) = (add_instructor("Ivy"), add_learner("Ann"), add_town())
    _ = school.set_requirements(50, 10, 120)
    retrying = Person { id: ivy.id, client: ivy.client.with_header("idempotency-key", "k") }
    _ = simulate(() => record(retrying, ann, town, "01T23:00", "02T01:00"))

    id = record(retrying, ann, town, "01T23:00", "02T01:00").int_at("id")
    expect test_db.rows("select id from lesson").size == 1
    _ = (sign(ivy, id), sign(ann, id))

    kill()
    start([])
    expect ann.client.get("/learners/{ann.id}/hours").int_at("night_minutes") == 120
  })
}

// A customer here is a learner and their instructor.
fn set_up_pair(name: Str) -> Customer {
  (instructor, learner) = (add_instructor("Instructor of {name}"), add_learner(name))
  town = add_town(name)
  _ = school.set_requirements(2, 1, 60)
  _ = cosign(instructor, learner, town, "01T17:30", "01T18:30")
  _ = cosign(instructor, learner, town, "02T17:30", "02T18:30")
  _ = withdraw(admin(), certify(learner), "Issued to {name} by mistake")
  issued = certify(learner)
  next = learner.client.get("/certificates?limit=1").text_at("next")
  _ = learner.client.get("/certificates?after={next}")
  _ = learner.client.get("/certificates/{issued.int_at("id")}")
  _ = learner.client.get("/verify/{issued.text_at("code")}")
  _ = void(learner.client, record(instructor, learner, town, "03T09:00", "03T10:00").int_at("id"))
  _ = learner.client.get("/learners/{learner.id}/hours")
  _ = learner.client.get("/lessons?after={learner.client.get("/lessons?limit=1").text_at("next")}")
  _ = record(instructor, learner, town, "02T09:00", "02T10:00")

  both = [instructor.client, learner.client]
  Customer {
    people: both,
    staff: [admin()],
    staff_only: [
      "POST PATCH DELETE /accounts/*",
      "POST PATCH /locations/*",
      "PUT /requirements",
      "/reports/*",
      "POST /learners/*",
      "POST /certificates/*",
    ],
    refused: [(learner.client, "POST /lessons")],
    never_sees: [([instructor.client], "select code from certificate")],
    never_changes: [
      (both, "select id, name, role, token_hash::text from account order by id"),
      (both, "select * from location order by id"),
      (both, "select * from sun_time order by location_id, date"),
      (both, "select * from requirements"),
      (both, "select * from certificate order by id"),
      (
        [instructor.client],
        "select * from signature where signer_id = {learner.id} order by lesson_id",
      ),
      (
        [learner.client],
        "select * from signature where signer_id = {instructor.id} order by lesson_id",
      ),
    ],
  }
}

// This finds each route by itself, including any that's added later.
test "each route keeps one pair's lessons and hours from another" {
  set_time_limit(5m)
  access_test.run(
    with_server,
    set_up_pair,
    [
      // The whole school shares its list of names, its locations and its requirements.
      :shared_reply("GET /accounts"),
      :shared("GET /locations/*"),
      :shared("GET /requirements"),

      // Any instructor may teach any learner, anywhere.
      :shared_input("POST /lessons", "learner_id"),
      :shared_input("POST /lessons", "location_id"),

      // A certificate's code works for whoever has it.
      :shared_input("GET /verify/:code", "code"),
    ],
    read_rows: test_db.rows,
  )
}

test "no request breaks a rule or gets a 500" (seed: request_search.Seed) {
  set_time_limit(5m)
  request_search.run(with_server, seed, set_up_pair)
}

// This finds each list by itself, including any that's added later.
test "every list gives its first page for an empty `after`" {
  with_server(() => {
    _ = set_up_pair("Ann")
    var lists = List<Text>()
    for (method, pattern) in served_routes() {
      if method != "GET" { continue }
      lists.append(
        fill_in_path(pattern, ["1"]).filter(path => admin().get(path).contains(`"items"`))
      )
    }

    expect lists.size >= 6
    expect lists.filter(path => admin().get("{path}?after=").body != admin().get(path).body) == []
  })
}
