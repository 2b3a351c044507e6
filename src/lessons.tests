import keys
import tasks
import server/scenarios { wait }
import server/test_db
import ./new_school { NewSchool }
import ./replies { refusal }
import ./school {
  Person, add_instructor, add_learner, add_town, admin, cosign, in_denver, record, sign, void,
  with_server,
}

with scenarios
with Keys, keys.KeyChecks = school.fake_keys()

test "only an instructor records a lesson, of a real learner at a real place and time" {
  with_server(() => {
    (ivy, ann, town) = (add_instructor("Ivy"), add_learner("Ann"), add_town())
    for other in [ann, Person { id: 1, client: admin() }] {
      expect record(other, ann, town, "01T09:00", "01T10:00").status() == 403
    }

    expect record(ivy, ivy, town, "01T09:00", "01T10:00").text_at("field") == "learner_id"
    expect record(ivy, ann, 99, "01T09:00", "01T10:00").text_at("field") == "location_id"
    expect record(ivy, ann, town, "01T10:00", "01T09:00").text_at("code") == "not_in_order"
    expect record(ivy, ann, town, "2027-03-01T09:00:00Z", "2027-03-01T10:00:00Z").text_at("code")
      == "not_over"
    expect record(ivy, ann, town, "01T09:00", "01T10:00").status() == 201
  })
}

test "a lesson needs the sun's times for both of its dates" {
  with_server(() => {
    (ivy, ann, town) = (add_instructor("Ivy"), add_learner("Ann"), add_town())
    refused = record(ivy, ann, town, "03T23:00", "04T00:01")
    expect refused.status() == 409 and refused.text_at("code") == "sun_times_missing"
    expect refused.contains("runs into")
    expect record(ivy, ann, town, "03T23:00", "04T00:00").status() == 201
  })
}

test "an overlap is refused for either person, wherever it is, but lessons may touch" {
  with_server(() => {
    (ivy, jon) = (add_instructor("Ivy"), add_instructor("Jon"))
    (ann, bo) = (add_learner("Ann"), add_learner("Bo"))
    (town, city) = (add_town(), add_town("City"))
    expect record(ivy, ann, town, "01T09:00", "01T10:00").status() == 201

    for (from, to) in [
      ("01T08:00", "01T09:01"),
      ("01T09:59", "01T11:00"),
      ("01T09:10", "01T09:20"),
      ("01T08:00", "01T11:00"),
      ("2027-02-01T14:00:00+05:00", "2027-02-01T15:00:00+05:00"),
    ] {
      expect record(ivy, bo, city, from, to).text_at("code") == "instructor_busy"
      expect record(jon, ann, city, from, to).text_at("code") == "learner_busy"
    }

    expect record(ivy, ann, town, "01T08:00", "01T09:00").status() == 201
    expect record(ivy, ann, town, "01T10:00", "01T11:00").status() == 201
    expect record(jon, bo, town, "01T09:00", "01T10:00").status() == 201
  })
}

test "an entry that overlaps several lessons is told of its instructor's earliest" {
  with_server(() => {
    NewSchool { location, ivy, joe, ann } = NewSchool()
    bo = add_learner("Bo")
    ids = [
      record(ivy, bo, location, in_denver("01T11:00"), in_denver("01T12:00")).int_at("id"),
      record(ivy, bo, location, in_denver("01T09:00"), in_denver("01T10:00")).int_at("id"),
      record(joe, ann, location, in_denver("01T10:00"), in_denver("01T11:00")).int_at("id"),
    ]
    refused = record(ivy, ann, location, in_denver("01T09:30"), in_denver("01T11:30"))
    expect refusal(refused) == "409 instructor_busy"
    expect refused.text_at("error") == "That overlaps your lesson {ids[1]}."
  })
}

test "of the overlapping entries that arrive together, exactly one is saved" {
  with_server(() => {
    (instructors, town) = ([add_instructor("Ivy"), add_instructor("Jon")], add_town())
    learners = [add_learner("Ann"), add_learner("Bo")]
    shares_learner = each(true, false)
    statuses = simulate(only: [], () => tasks.map_index(4, i => {
      (instructor, learner) = if shares_learner { (i % 2, 0) } else { (0, i % 2) }
      record(instructors[instructor], learners[learner], town, "01T09:0{i}", "01T10:00").status()
    }))

    expect statuses.sorted() == [201, 409, 409, 409]
    expect test_db.rows("select id from lesson").size == 1
  })
}

test "a lesson is cosigned once both have signed, in either order" {
  with_server(() => {
    (ivy, ann) = (add_instructor("Ivy"), add_learner("Ann"))
    recorded = record(ivy, ann, add_town(), "01T09:00", "01T10:00")
    expect recorded.text_at("status") == "pending"
    expect recorded.json_at("instructor_signed_at") == "null"

    (first, second) = if each(true, false) { (ivy, ann) } else { (ann, ivy) }
    once = sign(first, 1)
    wait(1m)
    expect once.text_at("status") == "pending" and sign(first, 1).body == once.body
    expect second.client.get("/lessons?status=pending").int_at("items.size") == 1
    expect second.client.get("/lessons?status=cosigned").int_at("items.size") == 0

    expect sign(second, 1).text_at("status") == "cosigned"
    expect second.client.get("/lessons?status=pending").int_at("items.size") == 0
    expect second.client.get("/lessons?status=cosigned").int_at("items.size") == 1
  })
}

test "nobody else can sign a lesson, not even an administrator" {
  with_server(() => {
    _ = record(add_instructor("Ivy"), add_learner("Ann"), add_town(), "01T09:00", "01T10:00")
    expect sign(add_learner("Bo"), 1).status() == 404
    expect sign(add_instructor("Jon"), 1).status() == 404
    expect admin().post("/lessons/1/sign", "").status() == 403
    expect test_db.rows("select signer_id from signature").is_empty()
  })
}

test "two signatures that arrive together are both kept" {
  with_server(() => {
    people = [add_instructor("Ivy"), add_learner("Ann")]
    _ = record(people[0], people[1], add_town(), "01T09:00", "01T10:00")
    expect tasks.map_index(4, i => sign(people[i % 2], 1).status()) == [200, 200, 200, 200]
    expect admin().get("/lessons/1").text_at("status") == "cosigned"
  })
}

test "either person may void a pending lesson, and its correction needs new signatures" {
  with_server(() => {
    (ivy, ann, town) = (add_instructor("Ivy"), add_learner("Ann"), add_town())
    _ = record(ivy, ann, town, "01T09:00", "01T12:00")
    _ = sign(ivy, 1)
    expect void(add_learner("Bo").client, 1).status() == 404
    expect ann.client.post("/lessons/1/void", `{"reason":""}`).status() == 400

    voider = if each(true, false) { ivy } else { ann }
    voided = void(voider.client, 1)
    expect voided.text_at("status") == "void" and voided.int_at("voided_by") == voider.id
    expect voided.text_at("void_reason") == "Wrong time"
    expect sign(ann, 1).text_at("code") == "void" and void(admin(), 1).text_at("code") == "void"

    corrected = record(ivy, ann, town, "01T09:00", "01T10:00")
    expect corrected.json_at("instructor_signed_at") == "null"
    expect ann.client.get("/lessons?status=void").body == "\{\"items\":[{voided.body}]}"
    expect ann.client.get("/lessons?status=pending").body == "\{\"items\":[{corrected.body}]}"
  })
}

test "only an administrator voids a cosigned lesson" {
  with_server(() => {
    (ivy, ann) = (add_instructor("Ivy"), add_learner("Ann"))
    id = cosign(ivy, ann, add_town(), "01T09:00", "01T10:00")
    expect void(ivy.client, id).status() == 403 and void(ann.client, id).status() == 403
    expect void(admin(), id).text_at("status") == "void"
    expect admin().get("/lessons?status=cosigned").int_at("items.size") == 0
  })
}

test "when the last signature and a void arrive together, only one of them succeeds" {
  with_server(() => {
    (ivy, ann) = (add_instructor("Ivy"), add_learner("Ann"))
    _ = record(ivy, ann, add_town(), "01T09:00", "01T10:00")
    _ = sign(ivy, 1)
    statuses = simulate(only: [], () => {
      tasks.map_index(2, i => (if i == 0 { sign(ann, 1) } else { void(ivy.client, 1) }).status())
    })

    is_cosigned = admin().get("/lessons/1").text_at("status") == "cosigned"
    expect statuses == if is_cosigned { [200, 403] } else { [409, 200] }
  })
}
