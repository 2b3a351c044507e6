import keys
import tasks
import server/scenarios { wait }
import server/test_db
import ./denver
import ./new_school { NewSchool }
import ./replies { ids_in, minutes_by_lesson, refusal }
import ./school {
  add_learner, admin, certify, cosign, day_and_night, hours_of, in_denver, read_again,
  set_requirements, sign, verify, with_server, with_token, withdraw,
}

with scenarios
with Keys, keys.KeyChecks = school.fake_keys()

test "an administrator certifies a learner once, when their hours are complete" {
  with_server(() => {
    given = denver.open_with_d_pending()
    expect refusal(certify(given.ann)) == "409 not_complete"

    _ = sign(given.ann, given.d)
    for person in [given.ann, given.ivy] {
      expect person.client.post("/learners/{given.ann.id}/certificates", "").status() == 403
    }

    issued = certify(given.ann)
    expect issued.status() == 201
    expect issued.json_at("hours") == hours_of(given.ann).body
      and day_and_night(given.ann) == (110, 100)
    expect ids_in(issued, "lessons") == [given.a, given.b, given.c, given.d]
    expect minutes_by_lesson(issued, "driven") == [(60, 0), (60, 40), (0, 60), (60, 0)]
    expect minutes_by_lesson(issued, "credited") == [(50, 0), (0, 40), (0, 60), (60, 0)]

    expect refusal(certify(given.ann)) == "409 already_certified"
    expect certify(given.ivy).status() == 404
  })
}

test "a certificate says who issued it and when, and who signed each lesson and when" {
  with_server(() => {
    (given, meg) = (denver.open_with_d_pending(), school.add_admin("Meg"))
    wait(1m)
    signed = sign(given.ann, given.d)
    wait(1m)
    issued = meg.client.post("/learners/{given.ann.id}/certificates", "")
    expect (issued.int_at("learner_id"), issued.int_at("issued_by")) == (given.ann.id, meg.id)
    expect issued.text_at("issued_at").starts_with("2027-03-01T09:02")
    expect issued.contains(
      `"status":"valid","withdrawn_at":null,"withdrawn_by":null,"withdrawal_reason":null`
    )

    expect issued.json_at("lessons.3")
      == json.object()
        .put("id", given.d)
        .put("starts_at", "2026-12-02T17:00:00.000Z")
        .put("ends_at", "2026-12-02T18:00:00.000Z")
        .put("instructor_signed_at", signed.text_at("instructor_signed_at"))
        .put("learner_signed_at", signed.text_at("learner_signed_at"))
        .object("instructor", json.object().put("id", given.joe.id).put("name", "Joe"))
        .object("location", json.object().put("id", given.location).put("name", "Denver"))
        .object("driven", json.object().put("day", 60).put("night", 0))
        .object("credited", json.object().put("day", 60).put("night", 0))
        .finish()
  })
}

test "issuing needs requirements, and if they're for no hours, a certificate needs no lessons" {
  with_server(() => {
    ann = add_learner("Ann")
    expect admin().post("/learners/99/certificates", "").status() == 404
    expect refusal(certify(ann)) == "409 requirements_not_set"
    _ = set_requirements(0, 0, 60)
    expect certify(ann).json_at("lessons") == "[]"
  })
}

test "a date's credit goes to what was really driven first, whatever the local clocks showed" {
  with_server(() => {
    (given, bo) = (denver.open(), add_learner("Bo"))
    boston = school.add_location("Boston", "America/New_York")
    _ = (school.supply_sun(boston, ["2026-12-03"], "07:00", "17:00"), set_requirements(1, 0, 70))
    later = cosign(given.ivy, bo, given.location, in_denver("03T10:00"), in_denver("03T11:00"))
    earlier =
      cosign(given.joe, bo, boston, "2026-12-03T11:00:00-05:00", "2026-12-03T12:00:00-05:00")
    _ = school.void(
      admin(),
      cosign(given.ivy, bo, given.location, in_denver("03T07:00"), in_denver("03T08:00")),
    )

    issued = certify(bo)
    expect ids_in(issued, "lessons") == [earlier, later]
    expect minutes_by_lesson(issued, "credited") == [(60, 0), (10, 0)]
  })
}

test "of ten requests to certify a learner that arrive together, one succeeds" {
  set_time_limit(5m)
  with_server(() => {
    ann = denver.open().ann
    replies = simulate(only: [], () => tasks.map_index(10, _ => certify(ann)))
    expect replies.count(reply => reply.status() == 201) == 1
    expect replies.count(reply => refusal(reply) == "409 already_certified") == 9
    expect test_db.rows("select id from certificate").size == 1
  })
}

test "a request that's repeated with its key gets the same certificate" {
  with_server(() => {
    path = "/learners/{denver.open().ann.id}/certificates"
    retrying = admin().with_header("idempotency-key", "k")
    (first, second) = (retrying.post(path, ""), retrying.post(path, ""))
    expect second.status() == 201 and second.body == first.body
  })
}

test "a repeat needs a current token, and gets the first reply even after a withdrawal" {
  with_server(() => {
    (given, dan) = (NewSchool(), school.add_admin("Dan"))
    given.complete_hours()
    path = "/learners/{given.ann.id}/certificates"
    with_old_token = dan.client.with_header("idempotency-key", "k")
    issued = with_old_token.post(path, "")
    expect issued.status() == 201 and withdraw(admin(), issued).status() == 200

    token = admin().post("/accounts/{dan.id}/token", "").text_at("token")
    expect with_old_token.post(path, "").status() == 401
    repeated = with_token("Dan", token).with_header("idempotency-key", "k").post(path, "")
    expect repeated.status() == 201 and repeated.body == issued.body
    expect repeated.text_at("status") == "valid" and verify(issued).text_at("status") == "withdrawn"
    expect ids_in(given.ann.client.get("/certificates")) == [issued.int_at("id")]
  })
}

test "no code has I, O, 0 or 1" {
  with_server(() => {
    _ = (NewSchool(), set_requirements(0, 0, 60))
    for number in 0..100 {
      code = certify(add_learner("Learner {number}")).text_at("code")
      expect not code.bytes.any(c => c is 'I' | 'O' | '0' | '1')
    }
  })
}

test "codes have 20 capital letters and digits, and each place takes 32 values" {
  codes = List.filled_by(1000, _ => new_code())
  expect Set.of(codes).size == codes.size
  expect codes.all(code => code.size == 20 and code.bytes.all(c => c is 'A'..='Z' | '0'..='9'))
  for place in 0..20 { expect Set.of(codes.map(code => code[place])).size == 32 }
}

test "an administrator withdraws a certificate once, and the office sees when but not why" {
  with_server(() => {
    (given, meg) = (denver.open(), school.add_admin("Meg"))
    issued = certify(given.ann)
    for person in [given.ann, given.ivy] { expect withdraw(person.client, issued).status() == 403 }
    expect withdraw(admin(), issued, " ").status() == 400
    expect withdraw(admin(), issued, "é".repeat(1001)).status() == 400
    expect admin().post("/certificates/99/withdraw", `{"reason":"x"}`).status() == 404
    expect read_again(issued).body == issued.body

    wait(1m)
    withdrawn = withdraw(meg.client, issued)
    expect withdrawn.status() == 200 and withdrawn.text_at("status") == "withdrawn"
    expect withdrawn.text_at("withdrawn_at").starts_with("2027-03-01T09:01")
    expect withdrawn.int_at("withdrawn_by") == meg.id
    expect withdrawn.text_at("withdrawal_reason") == "Issued by mistake"
    for field in ["id", "learner_id", "issued_at", "issued_by", "code", "hours", "lessons"] {
      expect withdrawn.json_at(field) == issued.json_at(field)
    }

    expect refusal(withdraw(admin(), issued, "Again")) == "409 withdrawn"
    expect read_again(issued).body == withdrawn.body

    checked = verify(issued)
    expect checked.text_at("status") == "withdrawn" and not checked.contains("mistake")
    expect checked.text_at("withdrawn_at") == withdrawn.text_at("withdrawn_at")
  })
}

test "a withdrawn certificate stays on record beside its learner's new one" {
  with_server(() => {
    ann = denver.open().ann
    first = withdraw(admin(), certify(ann))
    second = certify(ann)
    expect second.text_at("code") != first.text_at("code")
    expect ann.client.get("/certificates").int_at("items.size") == 2
    for (status, certificate) in [("withdrawn", first), ("valid", second)] {
      page = ann.client.get("/certificates?status={status}")
      expect page.int_at("items.size") == 1
        and page.int_at("items.0.id") == certificate.int_at("id")
    }
  })
}

test "of two withdrawals that arrive together, one succeeds" {
  set_time_limit(5m)
  with_server(() => {
    issued = certify(denver.open().ann)
    replies = simulate(only: [], () => tasks.map_index(2, i => withdraw(admin(), issued, "{i}")))
    expect replies.map(reply => reply.status()).sorted() == [200, 409]
    kept = read_again(issued)
    expect replies.any(reply => reply.body == kept.body)
  })
}

test "a learner keeps their certificate's requirements and cap until it's withdrawn" {
  with_server(() => {
    (ann, bo) = (denver.open().ann, add_learner("Bo"))
    issued = certify(ann)
    _ = set_requirements(10, 5, 60)
    expect hours_of(ann).body == issued.json_at("hours") and read_again(issued).body == issued.body
    expect hours_of(bo).int_at("requirements.total_hours") == 10
    earlier = admin().get("/reports/night-shortfall")
    expect earlier.int_at("items.size") == 1 and earlier.int_at("items.0.learner.id") == bo.id
    expect refusal(certify(ann)) == "409 already_certified"

    expect withdraw(admin(), issued).status() == 200
    expect day_and_night(ann) == (30, 90)
    expect admin().get("/reports/night-shortfall").int_at("items.0.night_minutes_lacking") == 210
    expect verify(issued).int_at("requirements.total_hours") == 3
    expect refusal(certify(ann)) == "409 not_complete"
  })
}
