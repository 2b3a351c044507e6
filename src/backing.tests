import json
import keys
import tasks
import server/scenarios { Reply, TestClient }
import ./denver
import ./new_school { NewSchool }
import ./replies { ids_in, minutes_by_lesson, refusal }
import ./school {
  Person, SunEntry, add_learner, admin, certify, cosign, day_and_night, hours_of, in_denver,
  read_again, record, set_requirements, sign, verify, void, with_server, withdraw,
}

with scenarios
with Keys, keys.KeyChecks = school.fake_keys()

fn void_marked(client: TestClient, lesson: Int, mark: Bool = true) -> Reply {
  body = json.object().put("reason", "Never happened").put("withdraw_certificates", mark)
  client.post("/lessons/{lesson}/void", body.finish())
}

test "a void that leaves a certificate backed goes through, marked or not, and doesn't change it" {
  with_server(() => {
    given = denver.open()
    issued = certify(given.ann)
    voided = if each(true, false) { void_marked(admin(), given.a) } else { void(admin(), given.a) }
    expect voided.status() == 200 and day_and_night(given.ann) == (110, 100)
    expect read_again(issued).body == issued.body
  })
}

test "a later lesson doesn't back a certificate, so a void is refused unless it withdraws that" {
  with_server(() => {
    (given, meg) = (denver.open(), school.add_admin("Meg"))
    e = record(given.ivy, given.ann, given.location, in_denver("03T10:00"), in_denver("03T12:00"))
      .int_at("id")
    issued = certify(given.ann)
    _ = (sign(given.ivy, e), sign(given.ann, e))
    expect day_and_night(given.ann) == (230, 100) and ids_in(issued, "lessons").size == 4

    expect void(given.joe.client, given.d).status() == 403
    expect void_marked(given.joe.client, given.d).status() == 403
    expect refusal(void(admin(), given.d)) == "409 breaks_certificate"
    expect refusal(void_marked(admin(), given.d, false)) == "409 breaks_certificate"
    expect admin().get("/lessons/{given.d}").text_at("status") == "cosigned"
    expect read_again(issued).body == issued.body

    expect void_marked(meg.client, given.d).status() == 200
    expect read_again(issued).text_at("withdrawal_reason") == "Never happened"
    expect read_again(issued).int_at("withdrawn_by") == meg.id

    new = certify(given.ann)
    expect new.text_at("code") != issued.text_at("code")
    expect (new.int_at("hours.day_minutes"), new.int_at("hours.night_minutes")) == (170, 100)
    expect ids_in(new, "lessons") == [given.a, given.b, given.c, e]
    expect minutes_by_lesson(new, "credited") == [(50, 0), (0, 40), (0, 60), (120, 0)]
    expect verify(issued).text_at("status") == "withdrawn"
  })
}

test "a void is judged by the certificate's requirements and cap, whatever the school's are now" {
  with_server(() => {
    given = denver.open()
    _ = certify(given.ann)
    _ = if each(true, false) { set_requirements(10, 5, 1) } else { set_requirements(0, 0, 1440) }
    expect refusal(void(admin(), given.d)) == "409 breaks_certificate"
    expect void(admin(), given.a).status() == 200

    pending =
      record(given.ivy, given.ann, given.location, in_denver("03T10:00"), in_denver("03T12:00"))
    expect void_marked(given.ann.client, pending.int_at("id")).status() == 200
    expect refusal(certify(given.ann)) == "409 already_certified"
  })
}

test "of a request to certify and a void that it needs, which arrive together, one succeeds" {
  set_time_limit(5m)
  with_server(() => {
    given = denver.open()
    statuses = simulate(only: [], () => tasks.map_index(2, i => {
      (if i == 0 { certify(given.ann) } else { void(admin(), given.d) }).status()
    }))

    expect statuses == [201, 409] or statuses == [409, 200]
  })
}

test "of two voids that arrive together, and would only break a certificate together, one succeeds" {
  set_time_limit(5m)
  with_server(() => {
    given = denver.open()
    _ = certify(given.ann)
    replies =
      simulate(only: [], () => tasks.map_index(2, i => void(admin(), [given.a, given.b][i])))
    expect replies.filter(reply => reply.status() != 200).map(reply => refusal(reply))
      == ["409 breaks_certificate"]
  })
}

// Each of `sunsets` has a day of December 2026 and a time, as in "03 17:01".
fn move_sunsets(location: Int, sunsets: [Str], is_marked: Bool = false) -> Reply {
  days = sunsets.map(each => SunEntry {
    date: "2026-12-{each[..2]}",
    sunrise: "07:00",
    sunset: each[3..],
  })

  if not is_marked { return school.supply_days(location, days) }

  body = json.object().put("days", days).put("withdraw_certificates", true)
  admin().post("/locations/{location}/sun-times", body.finish())
}

// Adds a learner who drove from 16:00 to 17:30 on December 3 and 4, which is just enough.
fn add_dusk_learner(name: Str, location: Int) -> Person {
  (instructor, learner) = (school.add_instructor("Instructor of {name}"), add_learner(name))
  for day in 3..=4 {
    _ = cosign(instructor, learner, location, in_denver("0{day}T16:00"), in_denver("0{day}T17:30"))
  }

  learner
}

test "a request's sun times are judged together, and withdraw just the certificates they break" {
  with_server(() => {
    given = denver.open()
    bo = add_dusk_learner("Bo", given.location)
    (of_ann, of_bo) = (certify(given.ann), certify(bo))
    expect day_and_night(bo) == (120, 60)

    saved = admin().get("/locations/{given.location}/sun-times").body
    expect refusal(move_sunsets(given.location, ["06 17:00", "03 17:01"]))
      == "409 breaks_certificate"
    expect refusal(move_sunsets(given.location, ["03 17:01", "06 12:30"]))
      == "400 sun_times_unlikely"
    expect admin().get("/locations/{given.location}/sun-times").body == saved

    expect move_sunsets(given.location, ["03 17:10", "04 16:50"], each(false, true)).status() == 204
    expect read_again(of_bo).body == of_bo.body
    expect minutes_by_lesson(of_bo, "credited") == [(60, 30), (60, 30)]

    expect move_sunsets(given.location, ["04 17:00"], is_marked: true).status() == 204
    expect read_again(of_bo).text_at("withdrawal_reason") == "Sun times were corrected."
    expect read_again(of_ann).body == of_ann.body
    report = admin().get("/reports/night-shortfall")
    expect report.int_at("items.0.learner.id") == bo.id
    expect report.int_at("items.0.night_minutes_lacking") == 10

    expect move_sunsets(given.location, ["03 17:00"]).status() == 204
    expect hours_of(bo).json_at("is_complete") == "true"
    expect verify(of_bo).text_at("status") == "withdrawn"
  })
}

test "a refusal says how many valid certificates would break, and gives the lowest id" {
  with_server(() => {
    given = denver.open()
    learners = ["Bo", "Cy", "Di"].map(name => add_dusk_learner(name, given.location))
    _ = (certify(given.ann), withdraw(admin(), certify(learners[0])))
    expect (certify(learners[2]).int_at("id"), certify(learners[1]).int_at("id")) == (3, 4)
    expect move_sunsets(given.location, ["03 17:01"])
      .text_at("error")
      .starts_with("That would leave 2 of the valid certificates unbacked, and the lowest id is 3.")

    expect move_sunsets(given.location, ["03 17:01"], is_marked: true).status() == 204
    expect admin().get("/certificates?status=valid").int_at("items.size") == 1
  })
}

test "of sun times and a request that clashes with them, which arrive together, one succeeds" {
  set_time_limit(5m)
  with_server(() => {
    given = denver.open()
    bo = add_dusk_learner("Bo", given.location)

    // Once he's certified with a minute to spare, either date can lose it, but not both.
    is_certified = each(false, true)
    if is_certified {
      _ = (move_sunsets(given.location, ["04 16:59"]), certify(bo))
    }

    statuses = simulate(only: [], () => tasks.map_index(2, i => {
      if i == 0 { return move_sunsets(given.location, ["03 17:01"]).status() }
      (if is_certified { move_sunsets(given.location, ["04 17:00"]) } else { certify(bo) }).status()
    }))

    expect statuses == [204, 409] or statuses == [409, if is_certified { 204 } else { 201 }]
  })
}

test "a sunset may change a certified learner's hours, until their lessons would fall short" {
  with_server(() => {
    given = NewSchool()
    given.complete_hours()
    issued = certify(given.ann)
    expect minutes_by_lesson(issued, "credited") == [(0, 0), (0, 60), (15, 45)]

    expect move_sunsets(given.location, ["02 17:45"]).status() == 204
    expect day_and_night(given.ann) == (60, 60)
    expect read_again(issued).body == issued.body
    expect refusal(move_sunsets(given.location, ["01 18:01"])) == "409 breaks_certificate"
  })
}
