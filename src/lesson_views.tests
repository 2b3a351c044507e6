import keys
import server/scenarios
import ./replies { ids_in }
import ./school { add_instructor, add_learner, add_town, admin, record, supply_sun, with_server }

with scenarios
with Keys, keys.KeyChecks = school.fake_keys()

test "a lesson shows its day and night minutes on each local date" {
  with_server(() => {
    denver = school.add_location("Denver", "America/Denver")
    _ = supply_sun(denver, ["2027-02-01"], "07:08", "17:19")
    _ = supply_sun(denver, ["2027-02-02"], "07:07", "17:21")
    _ = supply_sun(add_town(), ["2027-02-01", "2027-02-02"], "00:00", "24:00")

    (ivy, ann) = (add_instructor("Ivy"), add_learner("Ann"))
    lesson = record(ivy, ann, denver, "2027-02-01T17:00:00-07:00", "2027-02-02T07:10:00-07:00")
    expect lesson.int_at("parts.size") == 2
    expect lesson.json_at("parts.0")
      == `{"date":"2027-02-01","start_time":"17:00","end_time":"24:00","day_minutes":19,"night_minutes":401}`
    expect lesson.json_at("parts.1")
      == `{"date":"2027-02-02","start_time":"00:00","end_time":"07:10","day_minutes":3,"night_minutes":427}`
    expect ann.client.get("/lessons/{lesson.int_at("id")}").body == lesson.body
  })
}

test "people see only their own lessons, latest first, and an administrator sees them all" {
  with_server(() => {
    (ivy, jon) = (add_instructor("Ivy"), add_instructor("Jon"))
    (ann, bo, town) = (add_learner("Ann"), add_learner("Bo"), add_town())
    _ = record(ivy, ann, town, "02T09:00", "02T10:00")
    _ = record(ivy, bo, town, "03T09:00", "03T10:00")
    _ = record(jon, ann, town, "01T09:00", "01T10:00")

    expect ids_in(admin().get("/lessons")) == [2, 1, 3]
    expect ids_in(ann.client.get("/lessons")) == [1, 3]
      and ids_in(ivy.client.get("/lessons")) == [2, 1]
    expect ids_in(ivy.client.get("/lessons?learner_id={ann.id}")) == [1]
    expect ids_in(admin().get("/lessons?instructor_id={jon.id}")) == [3]
    next = admin().get("/lessons?limit=1").text_at("next")
    expect ids_in(admin().get("/lessons?after={next}")) == [1, 3]
    expect bo.client.get("/lessons/1").status() == 404
    expect jon.client.get("/lessons/1").status() == 404
  })
}
