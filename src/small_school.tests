// The school that the tests of revocations and of unknown inputs start from. It requires 1 hour, and
// Dan and Eve are its other administrators. Ann is certified, and Bo's lesson lacks his signature.
import json
import server/scenarios { Call, Reply }
import server/test_db
import ./denver { local }
import ./school { Person, add_admin, add_instructor, add_learner, cosign, record, sign }

pub data SmallSchool {
  location: Int,
  dan: Person,
  eve: Person,
  ivy: Person,
  ann: Person,
  bo: Person,
  cosigned: Int,
  pending: Int,
  certificate: Reply,
}

pub fn SmallSchool.new() -> SmallSchool {
  (dan, eve, ivy) = (add_admin("Dan"), add_admin("Eve"), add_instructor("Ivy"))
  (ann, bo) = (add_learner("Ann"), add_learner("Bo"))
  location = school.add_location("Denver", "America/Denver")
  _ = school.supply_sun(location, ["2026-12-01"], "07:00", "17:00")
  _ = school.set_requirements(1, 0, 120)

  cosigned = cosign(ivy, ann, location, local("01T10:00"), local("01T11:00"))
  pending = record(ivy, bo, location, local("01T12:00"), local("01T13:00")).int_at("id")
  _ = sign(ivy, pending)
  certificate = denver.certify(ann)
  SmallSchool { location, dan, eve, ivy, ann, bo, cosigned, pending, certificate }
}

pub fn token_path(person: Person) -> Text { "/accounts/{person.id}/token" }

// The body that records a lesson for Bo.
pub fn SmallSchool.new_lesson(self) -> Text {
  json.object()
    .put("learner_id", @bo.id)
    .put("location_id", @location)
    .put("starts_at", local("01T14:00"))
    .put("ends_at", local("01T15:00"))
    .finish()
}
