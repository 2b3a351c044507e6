// These writes go straight to the database, as a route that forgot a check would send them.
import keys
import sql
import server/scenarios
import server/test_db
import ./school { add_instructor, add_learner, add_town, cosign, with_server }

with scenarios
with Keys, keys.KeyChecks = school.fake_keys()

// Returns what the database said against `statement`.
fn refusal_of(take statement: Sql) -> Text {
  with db.Pool = db.new_pool(), db.Db = test_db.of_scene() {
    _ = db.execute(db.unchecked(statement)) catch e { return "{e.detail()}" }
  }

  "accepted"
}

test "the database keeps a signed lesson as it was signed" {
  with_server(() => {
    _ = cosign(add_instructor("Ivy"), add_learner("Ann"), add_town(), "01T09:00", "01T10:00")
    expect refusal_of("update lesson set ends_at = ends_at + '1 hour'").contains("lesson_is_final")
    expect refusal_of("update stretch set end_time = '11:00'").contains("stretch_is_final")
    expect refusal_of("delete from stretch").contains("stretch_is_kept")
    expect refusal_of("update signature set signer_id = 1 where signer_id = 2")
      .contains("signature_is_final")
    expect refusal_of("delete from signature").contains("signature_is_kept")
    expect refusal_of("insert into signature values (1, 1)").contains("signer_took_part")
  })
}

test "the database lets only an administrator void a cosigned lesson, and nobody undo that" {
  with_server(() => {
    ivy = add_instructor("Ivy")
    _ = cosign(ivy, add_learner("Ann"), add_town(), "01T09:00", "01T10:00")
    void: Sql = "update lesson set voided_at = now(), void_reason = 'x', voided_by ="
    expect refusal_of("{void} {ivy.id}").contains("only_admin_voids_cosigned")
    expect refusal_of("{void} 1") == "accepted"
    expect refusal_of("update lesson set voided_at = null, void_reason = null, voided_by = null")
      .contains("void_is_final")
  })
}
