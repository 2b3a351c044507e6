// Helpers that read a reply in a scene.
import server/scenarios { Reply }

// Returns the status and the code, as in "409 name_taken".
pub fn refusal(reply: Reply) -> Text { "{reply.status()} {reply.text_at("code")}" }

// Returns the path of each item of the list that's at `list`.
fn paths_in(reply: Reply, list: Str) -> List<Text> {
  List.filled_by(reply.int_at("{list}.size"), i => "{list}.{i}")
}

pub fn ids_in(reply: Reply, list: Str = "items") -> List<Int> {
  paths_in(reply, list).map(item => reply.int_at("{item}.id"))
}

pub fn names_in(page: Reply, field: Str = "name") -> List<Text> {
  paths_in(page, "items").map(item => page.text_at("{item}.{field}"))
}

// Returns the names of the learners on a page of the night report.
pub fn learners_in(report: Reply) -> List<Text> { names_in(report, "learner.name") }

// Returns each lesson's day and night minutes. `kind` is "driven" or "credited".
pub fn minutes_by_lesson(certificate: Reply, kind: Str) -> List<(Int, Int)> {
  paths_in(certificate, "lessons").map(lesson => {
    (certificate.int_at("{lesson}.{kind}.day"), certificate.int_at("{lesson}.{kind}.night"))
  })
}
