import json
import keys
import tasks
import server/scenarios { Reply, TestClient }
import ./denver {
  certify, lesson_ids, local, minutes_by_lesson, minutes_of, read_again, refusal, verify,
}
import ./school { admin, record, set_requirements, sign, void, with_server }

with scenarios
with Keys, keys.KeyChecks = school.fake_keys()

fn void_marked(client: TestClient, lesson: Int, mark: Bool = true) -> Reply {
  body = json.object().put("reason", "Never happened").put("withdraw_certificates", mark)
  client.post("/lessons/{lesson}/void", body.finish())
}

test "a void that leaves a certificate backed goes through, marked or not, and doesn't change it" {
  with_server(() => {
    town = denver.open()
    issued = certify(town.ann)
    voided = if each(true, false) { void_marked(admin(), town.a) } else { void(admin(), town.a) }
    expect voided.status() == 200 and minutes_of(town.ann) == "110/100"
    expect read_again(issued).body == issued.body
  })
}

test "a later lesson doesn't back a certificate, so a void is refused unless it withdraws that" {
  with_server(() => {
    (town, meg) = (denver.open(), school.add_admin("Meg"))
    e = record(town.ivy, town.ann, town.id, local("03T10:00"), local("03T12:00")).int_at("id")
    issued = certify(town.ann)
    _ = (sign(town.ivy, e), sign(town.ann, e))
    expect minutes_of(town.ann) == "230/100" and lesson_ids(issued).size == 4

    expect void(town.joe.client, town.d).status() == 403
    expect void_marked(town.joe.client, town.d).status() == 403
    expect refusal(void(admin(), town.d)) == "409 breaks_certificate"
    expect refusal(void_marked(admin(), town.d, false)) == "409 breaks_certificate"
    expect admin().get("/lessons/{town.d}").text_at("status") == "cosigned"
    expect read_again(issued).body == issued.body

    expect void_marked(meg.client, town.d).status() == 200
    expect read_again(issued).text_at("withdrawal_reason") == "Never happened"
    expect read_again(issued).int_at("withdrawn_by") == meg.id

    new = certify(town.ann)
    expect new.text_at("code") != issued.text_at("code")
    expect (new.int_at("hours.day_minutes"), new.int_at("hours.night_minutes")) == (170, 100)
    expect lesson_ids(new) == [town.a, town.b, town.c, e]
    expect minutes_by_lesson(new, "credited") == ["50/0", "0/40", "0/60", "120/0"]
    expect verify(issued).text_at("status") == "withdrawn"
  })
}

test "a void is judged by the certificate's requirements and cap, whatever the school's are now" {
  with_server(() => {
    town = denver.open()
    _ = certify(town.ann)
    _ = if each(true, false) { set_requirements(10, 5, 1) } else { set_requirements(0, 0, 1440) }
    expect refusal(void(admin(), town.d)) == "409 breaks_certificate"
    expect void(admin(), town.a).status() == 200

    pending = record(town.ivy, town.ann, town.id, local("03T10:00"), local("03T12:00"))
    expect void_marked(town.ann.client, pending.int_at("id")).status() == 200
    expect refusal(certify(town.ann)) == "409 already_certified"
  })
}

test "of a request to certify and a void that it needs, which arrive together, one succeeds" {
  set_time_limit(5m)
  with_server(() => {
    town = denver.open()
    statuses = simulate(only: [], () => tasks.map_index(2, i => {
      (if i == 0 { certify(town.ann) } else { void(admin(), town.d) }).status()
    }))

    expect statuses == [201, 409] or statuses == [409, 200]
  })
}

test "of two voids that arrive together, and would only break a certificate together, one succeeds" {
  set_time_limit(5m)
  with_server(() => {
    town = denver.open()
    _ = certify(town.ann)
    replies = simulate(only: [], () => tasks.map_index(2, i => void(admin(), [town.a, town.b][i])))
    expect replies.filter(reply => reply.status() != 200).map(reply => refusal(reply))
      == ["409 breaks_certificate"]
  })
}
