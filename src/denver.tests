// The school that the tests of certificates start from. It requires 3 hours, 1 at night, with a cap
// of 120, and the sun is up from 07:00 to 17:00 on the first five days of December 2026.
import json
import server/scenarios { Reply, TestClient, anonymous }
import ./school { Person, add_instructor, add_learner, admin, cosign, record, sign }

pub data Denver { id: Int, ivy: Person, joe: Person, ann: Person, a: Int, b: Int, c: Int, d: Int }

// A time such as "01T09:30" is in December 2026, on Denver's clocks.
pub fn local(time: Str) -> Text { "2026-12-{time}:00-07:00" }

// Ann has cosigned lessons A to C, and D lacks only her signature.
pub fn open_with_d_pending() -> Denver {
  (ivy, joe, ann) = (add_instructor("Ivy"), add_instructor("Joe"), add_learner("Ann"))
  id = school.add_location("Denver", "America/Denver")
  dates = List.filled_by(5, i => "2026-12-0{i + 1}")
  _ = school.supply_sun(id, dates.map(date => date[..]), "07:00", "17:00")
  _ = school.set_requirements(3, 1, 120)

  d = record(joe, ann, id, local("02T10:00"), local("02T11:00")).int_at("id")
  _ = sign(joe, d)
  c = cosign(ivy, ann, id, local("01T23:30"), local("02T00:30"))
  b = cosign(joe, ann, id, local("01T16:00"), local("01T17:40"))
  a = cosign(ivy, ann, id, local("01T10:00"), local("01T11:00"))
  Denver { id, ivy, joe, ann, a, b, c, d }
}

pub fn open() -> Denver {
  town = open_with_d_pending()
  _ = sign(town.ann, town.d)
  town
}

pub fn certify(learner: Person) -> Reply { admin().post("/learners/{learner.id}/certificates", "") }

// Reads the certificate that was issued in this reply, as it is now.
pub fn read_again(issued: Reply) -> Reply { admin().get("/certificates/{issued.int_at("id")}") }

pub fn hours_of(learner: Person) -> Reply { learner.client.get("/learners/{learner.id}/hours") }

pub fn refusal(reply: Reply) -> Text { "{reply.status()} {reply.text_at("code")}" }

// Minutes are written as day/night.
pub fn minutes_of(learner: Person) -> Text {
  hours = hours_of(learner)
  "{hours.int_at("day_minutes")}/{hours.int_at("night_minutes")}"
}

// `kind` is "driven" or "credited".
pub fn minutes_by_lesson(certificate: Reply, kind: Str) -> List<Text> {
  List.filled_by(certificate.int_at("lessons.size"), i => {
    path = "lessons.{i}.{kind}"
    "{certificate.int_at("{path}.day")}/{certificate.int_at("{path}.night")}"
  })
}

pub fn lesson_ids(certificate: Reply) -> List<Int> {
  List.filled_by(certificate.int_at("lessons.size"), i => certificate.int_at("lessons.{i}.id"))
}

// Checks the certificate that was issued in this reply, as an office would.
pub fn verify(issued: Reply) -> Reply { anonymous().get("/verify/{issued.text_at("code")}") }

pub fn withdraw(client: TestClient, issued: Reply, reason: Str = "Issued by mistake") -> Reply {
  body = json.object().put("reason", reason).finish()
  client.post("/certificates/{issued.int_at("id")}/withdraw", body)
}
