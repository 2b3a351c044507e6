import keys
import server/scenarios
import ./new_school { NewSchool }
import ./replies { learners_in }
import ./school {
  add_instructor, add_learner, add_town, admin, cosign, in_denver, record, set_requirements, sign,
  void, with_server,
}

with scenarios
with Keys, keys.KeyChecks = school.fake_keys()

const path: Str = "/reports/night-shortfall"

test "the report has those who lack night credit, even by a minute or for want of a signature" {
  with_server(() => {
    (ivy, town) = (add_instructor("Ivy"), add_town())
    _ = set_requirements(10, 1, 60)
    _ = cosign(ivy, add_learner("Done"), town, "01T18:00", "01T19:00")
    _ = cosign(ivy, add_learner("Nearly"), town, "02T17:59", "02T18:59")
    _ = record(ivy, add_learner("Unsigned"), town, "03T18:00", "03T19:00")
    beginner = add_learner("Beginner")

    report = admin().get(path)
    expect learners_in(report) == ["Nearly", "Unsigned", "Beginner"]
    expect report.int_at("items.0.night_minutes_lacking") == 1
    expect report.json_at("items.2.instructors") == "[]"
    expect ivy.client.get(path).status() == 403 and beginner.client.get(path).status() == 403

    _ = set_requirements(10, 1, 59)
    expect learners_in(admin().get(path)) == ["Done", "Nearly", "Unsigned", "Beginner"]
    _ = set_requirements(10, 0, 60)
    expect admin().get(path).body == `{"items":[]}`
  })
}

test "the report says who has been teaching each learner, most recent first" {
  with_server(() => {
    (ivy, jon, kim) = (add_instructor("Ivy"), add_instructor("Jon"), add_instructor("Kim"))
    (ann, town) = (add_learner("Ann"), add_town())
    _ = set_requirements(10, 1, 60)
    _ = cosign(ivy, ann, town, "01T09:00", "01T10:00")
    _ = cosign(ivy, ann, town, "01T11:00", "01T12:00")
    _ = record(ivy, ann, town, "01T13:00", "01T14:00")
    _ = cosign(jon, ann, town, "02T09:00", "02T10:00")
    _ = void(admin(), cosign(kim, ann, town, "03T09:00", "03T10:00"))
    _ = cosign(kim, add_learner("Bo"), town, "03T09:00", "03T10:00")

    report = admin().get(path)
    expect report.int_at("items.0.instructors.size") == 2
    expect report.text_at("items.0.instructors.0.name") == "Jon"
    expect report.json_at("items.0.instructors.1")
      == `{"id":2,"name":"Ivy","cosigned_lessons":2,"pending_lessons":1,"last_lesson_at":"2027-02-01T13:00:00.000Z"}`
    expect report.text_at("items.1.instructors.0.name") == "Kim"
  })
}

test "the report's pages skip those who are done, and end with the last who isn't" {
  with_server(() => {
    (ivy, town) = (add_instructor("Ivy"), add_town())
    _ = set_requirements(10, 1, 60)
    for day in 1..=3 {
      _ = add_learner("Lacking {day}")
      _ = cosign(ivy, add_learner("Done {day}"), town, "0{day}T18:00", "0{day}T19:00")
    }

    first = admin().get("{path}?limit=2")
    expect learners_in(first) == ["Lacking 1", "Lacking 2"]
    last = admin().get("{path}?limit=1&after={first.text_at("next")}")
    expect learners_in(last) == ["Lacking 3"] and not last.contains(`"next"`)
  })
}

test "an empty `after` gives the report's first page, and one that isn't a number gets 400" {
  with_server(() => {
    _ = (set_requirements(10, 1, 60), add_learner("Ann"), add_learner("Bo"))
    expect admin().get("{path}?after=").status() == 200
    expect admin().get("{path}?after=").body == admin().get(path).body
    expect admin().get("{path}?after=&limit=1").body == admin().get("{path}?limit=1").body
    expect learners_in(admin().get("{path}?after=&limit=1")) == ["Ann"]
    expect admin().get("{path}?after=x").status() == 400
  })
}

test "the report counts a lesson once across midnight, and lists a learner whose token is revoked" {
  with_server(() => {
    NewSchool { location, ivy, joe, ann } = NewSchool()
    _ = cosign(ivy, ann, location, in_denver("01T23:40"), in_denver("02T00:10"))
    half_signed = record(ivy, ann, location, in_denver("02T10:00"), in_denver("02T11:00"))
    expect sign(ann, half_signed.int_at("id")).status() == 200
    mistaken = record(ivy, ann, location, in_denver("03T10:00"), in_denver("03T11:00"))
    expect void(ivy.client, mistaken.int_at("id")).status() == 200
    _ = record(joe, ann, location, in_denver("02T12:00"), in_denver("02T13:00"))
    for _ in 0..2 {
      expect admin().delete("/accounts/{ann.id}/token").status() == 204
    }

    report = admin().get(path)
    expect learners_in(report) == ["Ann"] and report.int_at("items.0.night_minutes_lacking") == 30
    expect report.int_at("items.0.instructors.size") == 2
    expect report.json_at("items.0.instructors.0")
      == `{"id":3,"name":"Joe","cosigned_lessons":0,"pending_lessons":1,"last_lesson_at":"2026-12-02T19:00:00.000Z"}`
    expect report.json_at("items.0.instructors.1")
      == `{"id":2,"name":"Ivy","cosigned_lessons":1,"pending_lessons":1,"last_lesson_at":"2026-12-02T17:00:00.000Z"}`
  })
}
