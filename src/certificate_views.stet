// How a certificate is shown, and the routes that read certificates.
import error
import format
import json { Json }
import sql { Row }
import server/db { Tx }
import server/http
import server/row_ids { Id }
import server/verbs { Verbs }
import ./access { Certificates, User }

pub fn add_routes(edit router: http.Router<Text>) {
  router.query("GET /certificates/:id", show_certificate)
}

pub type Status = valid | withdrawn
pub Status is Json, Row

pub data Summary is Row {
  id: Id<Certificates>,
  learner_id: Int,
  issued_at: Moment,
  issued_by: Int,
  code: Text,
  status: Status,
  withdrawn_at: Moment?,
  withdrawn_by: Int?,
  withdrawal_reason: Text?,
}

pub Summary is Json { writes_null = true }

// The hours and the lessons are sent exactly as they were saved.
pub data Certificate is Json {
  summary: format.Flat<Summary>,
  hours: json.RawJson,
  lessons: json.RawJson,
}

pub Certificate is row_ids.Searchable {
  skip hours
  skip lessons
}

data CertificateRow is Row {
  summary: Summary,
  hours: json.AsText<json.RawJson>,
  lessons: json.AsText<json.RawJson>,
}

// Someone else's certificate gets 404, as if it didn't exist.
pub fn show_certificate(user: User, edit tx: Tx, id: Int) -> Certificate {
  row = error.found(tx.find<CertificateRow>(access.visible_certificates(user), id))
  Certificate {
    summary: format.Flat(row.summary),
    hours: row.hours.value,
    lessons: row.lessons.value,
  }
}
