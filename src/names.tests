// Tests of correcting a name.
import keys
import tasks
import server/scenarios { anonymous, kill, start }
import ./denver
import ./replies { names_in, refusal }
import ./school {
  Person, add_admin, add_instructor, add_learner, add_location, admin, certify, cosign,
  day_and_night, hours_of, in_denver, read_again, record, rename, sign, verify, with_server,
  withdraw,
}

with scenarios
with Keys, keys.KeyChecks = school.fake_keys()

data Misspelled { anne: Person, ivy: Person, denvr: Int, boulder: Int, pending: Int }

// The school requires 3 hours, 1 at night. Anne has one cosigned lesson, and one that only Ivy has
// signed.
fn Misspelled.new() -> Misspelled {
  (anne, ivy) = (add_learner("Anne Smyth"), add_instructor("Ivy Lee"))
  denvr = add_location("Denvr", "America/Denver")
  boulder = add_location("Boulder", "America/Denver")
  _ = school.supply_sun(denvr, ["2026-12-01", "2026-12-02"], "07:00", "17:00")
  _ = school.set_requirements(3, 1, 120)

  _ = cosign(ivy, anne, denvr, in_denver("01T16:00"), in_denver("01T17:30"))
  pending = record(ivy, anne, denvr, in_denver("02T10:00"), in_denver("02T11:00")).int_at("id")
  _ = sign(ivy, pending)
  Misspelled { anne, ivy, denvr, boulder, pending }
}

fn account(person: Person) -> Text { "/accounts/{person.id}" }
fn location(id: Int) -> Text { "/locations/{id}" }

fn accounts_and_locations() -> Text {
  admin().get("/accounts").body + admin().get("/locations").body
}

test "a learner's new name shows at once, and she keeps her token and her hours" {
  with_server(() => {
    given = Misspelled()
    renamed = rename(admin(), account(given.anne), "Ann Smith")
    expect renamed.status() == 200
    expect renamed.body == `{"id":2,"name":"Ann Smith","role":"learner"}`

    expect given.anne.client.get("/me").body == renamed.body
    expect given.ivy.client.get("/accounts").json_at("items.0") == renamed.body
    expect hours_of(given.anne).text_at("learner.name") == "Ann Smith"
    expect day_and_night(given.anne) == (60, 30)

    report = admin().get("/reports/night-shortfall")
    expect report.text_at("items.0.learner.name") == "Ann Smith"
    expect report.int_at("items.0.night_minutes_lacking") == 30
  })
}

test "an instructor's new name covers her earlier lessons, and her signatures stand" {
  with_server(() => {
    given = Misspelled()
    lessons = admin().get("/lessons").body
    expect rename(admin(), account(given.ivy), "Ivy Núñez-Lee").status() == 200

    report = admin().get("/reports/night-shortfall")
    expect report.int_at("items.0.instructors.size") == 1
    expect report.text_at("items.0.instructors.0.name") == "Ivy Núñez-Lee"
    expect report.int_at("items.0.instructors.0.cosigned_lessons") == 1
    expect report.int_at("items.0.instructors.0.pending_lessons") == 1
    expect admin().get("/lessons").body == lessons

    expect sign(given.anne, given.pending).text_at("status") == "cosigned"
    expect day_and_night(given.anne) == (120, 30)
  })
}

test "a location takes any name but another's, keeps its sun times, and frees its old name" {
  with_server(() => {
    given = Misspelled()
    (path, earlier) = (location(given.denvr), accounts_and_locations())
    (sun_times, hours) = (admin().get("{path}/sun-times").body, hours_of(given.anne).body)
    lessons = admin().get("/lessons").body
    expect refusal(rename(admin(), path, "Boulder")) == "409 name_taken"
    expect accounts_and_locations() == earlier

    for _ in 0..2 {
      renamed = rename(admin(), path, "Denver")
      expect renamed.status() == 200
      expect renamed.body == `{"id":1,"name":"Denver","time_zone":"America/Denver"}`
      expect given.ivy.client.get("/locations").json_at("items.0") == renamed.body
    }

    expect admin().get("{path}/sun-times").body == sun_times
    expect hours_of(given.anne).body == hours and admin().get("/lessons").body == lessons
    expect rename(admin(), location(given.boulder), "Denvr").text_at("name") == "Denvr"
    expect add_location("Boulder", "UTC") > given.boulder
    expect rename(admin(), location(given.boulder), "denver").status() == 200
  })
}

test "any administrator corrects a name again and again, and the same name changes nothing" {
  with_server(() => {
    (given, meg) = (Misspelled(), add_admin("Meg"))
    earlier = accounts_and_locations()
    names: List<Str> = ["Anne Smyth", "Ann", "Ann", "Ivy Lee", "Anne Smyth"]
    for name in names {
      expect rename(meg.client, account(given.anne), name).text_at("name") == name
      expect given.anne.client.get("/me").text_at("name") == name
    }

    expect accounts_and_locations() == earlier
  })
}

test "only an administrator corrects a name, and only one that exists" {
  with_server(() => {
    given = Misspelled()
    earlier = accounts_and_locations()
    for path in [account(given.anne), account(given.ivy), location(given.denvr)] {
      expect rename(given.anne.client, path, "Eve").status() == 403
      expect rename(given.ivy.client, path, "Eve").status() == 403
      expect rename(anonymous(), path, "Eve").status() == 401
    }

    expect rename(admin(), "/accounts/999", "Boulder").status() == 404
    expect rename(admin(), "/locations/999", "Boulder").status() == 404
    expect accounts_and_locations() == earlier
  })
}

test "a correction has a name within the limits of a new one, and nothing else" {
  with_server(() => {
    given = Misspelled()
    earlier = accounts_and_locations()
    (path, other_field) = each(
      (account(given.anne), `"role":"admin"`),
      (location(given.denvr), `"time_zone":"Europe/London"`),
    )
    bodies: List<Text> = [`{}`, `{"name":null}`, `{"name":7}`, "\{\"name\":\"Good\",{other_field}}"]
    for body in bodies { expect admin().patch(path, body).status() == 400 }

    names: List<Text> = ["", "   ", "a".repeat(201), "a\0b"]
    for name in names { expect rename(admin(), path, name).status() == 400 }
    expect accounts_and_locations() == earlier

    expect rename(admin(), path, "é".repeat(200)).text_at("name") == "é".repeat(200)
  })
}

test "account 1 keeps its new name after a restart" {
  with_server(() => {
    expect rename(admin(), "/accounts/1", "Front desk").status() == 200
    renamed: Str = `{"id":1,"name":"Front desk","role":"admin"}`
    expect admin().get("/me").body == renamed

    kill()
    start([])
    expect admin().get("/me").body == renamed
  })
}

test "someone whose token is revoked can take a name that's in use, and stays signed out" {
  with_server(() => {
    ivy = Misspelled().ivy
    expect admin().delete("{account(ivy)}/token").status() == 204
    expect rename(admin(), account(ivy), "Anne Smyth").text_at("name") == "Anne Smyth"
    expect ivy.client.get("/me").status() == 401
  })
}

test "a certificate keeps the names that it was issued with, and the next one has the new names" {
  with_server(() => {
    given = denver.open()
    issued = certify(given.ann)
    checked = verify(issued).body
    expect rename(admin(), account(given.ann), "Ann Smith").status() == 200
    expect rename(admin(), account(given.ivy), "Ivy Lee").status() == 200
    expect rename(admin(), location(given.location), "Denver West").status() == 200
    expect hours_of(given.ann).text_at("learner.name") == "Ann Smith"
    expect read_again(issued).body == issued.body and verify(issued).body == checked

    _ = withdraw(admin(), issued)
    next = certify(given.ann)
    expect next.text_at("hours.learner.name") == "Ann Smith"
    expect next.text_at("lessons.0.instructor.name") == "Ivy Lee"
    expect next.text_at("lessons.0.location.name") == "Denver West"
    expect verify(next).text_at("learner_name") == "Ann Smith"
    expect verify(issued).text_at("learner_name") == "Ann"
  })
}

test "a correction undoes no signature or revocation that arrives with it" {
  set_time_limit(5m)
  with_server(() => {
    given = Misspelled()
    statuses = simulate(only: [], () => tasks.map_index(4, i => match i {
      0 => rename(admin(), account(given.anne), "Ann Smith").status()
      1 => sign(given.anne, given.pending).status()
      2 => rename(admin(), account(given.ivy), "Ivy Núñez-Lee").status()
      else => admin().delete("{account(given.ivy)}/token").status()
    }))

    expect statuses == [200, 200, 200, 204]
    expect day_and_night(given.anne) == (120, 30)
    expect given.ivy.client.get("/me").status() == 401
    expect admin().get("/accounts").text_at("items.2.name") == "Ivy Núñez-Lee"
  })
}

test "of two locations that ask for one name together, one gets it and the other keeps its own" {
  set_time_limit(5m)
  with_server(() => {
    given = Misspelled()
    paths = [location(given.denvr), location(given.boulder)]
    replies = simulate(only: [], () => tasks.map_index(2, i => rename(admin(), paths[i], "Denver")))
    winner = if replies[0].status() == 200 { 0 } else { 1 }
    expect replies[winner].status() == 200 and refusal(replies[1 - winner]) == "409 name_taken"
    expect names_in(admin().get("/locations"))
      == if winner == 0 { ["Denver", "Boulder"] } else { ["Denvr", "Denver"] }
  })
}

test "of a correction and a new location that ask for one name together, one gets it" {
  set_time_limit(5m)
  with_server(() => {
    path = location(Misspelled().denvr)
    replies = simulate(only: [], () => tasks.map_index(2, i => match i {
      0 => rename(admin(), path, "Denver")
      else => admin().post("/locations", `{"name":"Denver","time_zone":"UTC"}`)
    }))

    if replies[0].status() == 200 {
      expect refusal(replies[1]) == "409 name_taken"
        and names_in(admin().get("/locations")) == ["Denver", "Boulder"]
    } else {
      expect refusal(replies[0]) == "409 name_taken" and replies[1].status() == 201
      expect names_in(admin().get("/locations")) == ["Denvr", "Boulder", "Denver"]
    }
  })
}

test "two locations that ask for each other's names together are both refused" {
  set_time_limit(5m)
  with_server(() => {
    given = Misspelled()
    (paths, names) =
      ([location(given.denvr), location(given.boulder)], names_in(admin().get("/locations")))
    replies =
      simulate(only: [], () => tasks.map_index(2, i => rename(admin(), paths[i], names[1 - i])))
    expect replies.all(reply => refusal(reply) == "409 name_taken")
    expect names_in(admin().get("/locations")) == names
  })
}
