// How a certificate is shown, and the routes that read certificates.
import error
import format
import json { Json }
import sql { Row }
import server/db { Page, Tx }
import server/http { Anyone }
import server/owned
import server/row_ids { Id }
import server/verbs { Verbs }
import ./access { Certificates, User }
import ./query_parameters
import ./requirements { Requirements }

pub fn add_routes(edit router: access.Router) {
  router.read("GET /certificates", list_certificates)
  router.query("GET /certificates/:id", show_certificate)
  router.read("GET /verify/:code", verify_certificate)
}

pub type Status = valid | withdrawn
pub Status is Json, Row

pub data Summary is Row {
  id: Id<Certificates>,
  learner_id: Int,
  issued_at: Moment,
  issued_by: Int,
  code: Text,
  status: Status,
  withdrawn_at: Moment?,
  withdrawn_by: Int?,
  withdrawal_reason: Text?,
}

pub Summary is Json { writes_null = true }

// The hours and the lessons are sent exactly as they were saved.
pub data Certificate is Json {
  summary: format.Flat<Summary>,
  hours: json.RawJson,
  lessons: json.RawJson,
}

pub Certificate is row_ids.Searchable {
  skip hours
  skip lessons
}

data CertificateRow is Row {
  summary: Summary,
  hours: json.AsText<json.RawJson>,
  lessons: json.AsText<json.RawJson>,
}

// Someone else's certificate gets 404, as if it didn't exist.
pub fn show_certificate(user: User, edit tx: Tx, id: Int) -> Certificate {
  row = error.found(tx.find<CertificateRow>(access.visible_certificates(user), id))
  Certificate {
    summary: format.Flat(row.summary),
    hours: row.hours.value,
    lessons: row.lessons.value,
  }
}

data Filter is http.Query { learner_id: Int? = none, status: Status? = none }

pub const list_parameters = query_parameters.of_list("/certificates", ["learner_id", "status"])

fn list_certificates(user: User, filter: Filter, paging: owned.Wanted<100>) -> Page<Summary> {
  var rows = access.visible_certificates(user)
  if filter.learner_id is some(id) { rows = rows.where("learner_id = {id}") }
  if filter.status is some(status) { rows = rows.where("status = {status}") }
  db.page<Summary>(rows, "issued_at desc, id desc", paging.page())
}

// What a licensing office is told.
pub data Verification is Row {
  learner_name: Text,
  issued_at: Moment,
  requirements: Requirements,
  status: Status,
  withdrawn_at: Moment?,
}

pub Verification is Json { writes_null = true }

// A cache mustn't keep the reply, since the certificate may be withdrawn at any time.
fn verify_certificate(_: Anyone, code: Str) -> http.Response {
  certificate = access.certificate_with_code(code.upper_ascii())
  found = error.found(db.one<Verification>("select * from {certificate}"))
  http.json(200, json.encode(found)).header("cache-control", "no-store")
}
