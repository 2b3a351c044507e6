// These writes go straight to the database, as a route that forgot a check would send them.
import keys
import sql
import time
import server/db { Schema }
import server/scenarios
import server/test_db
import ./main
import ./school { add_instructor, add_learner, add_town, admin, cosign, record, with_server }

with scenarios
with Keys, keys.KeyChecks = school.fake_keys()

// Returns what the database said against `statement`.
fn refusal_of(take statement: Sql) -> Text {
  with db.Pool = db.new_pool(), db.Db = test_db.of_scene() {
    _ = db.execute(db.unchecked(statement)) catch e { return "{e.detail()}" }
  }

  "accepted"
}

test "the database keeps a signed lesson as it was signed" {
  with_server(() => {
    _ = cosign(add_instructor("Ivy"), add_learner("Ann"), add_town(), "01T09:00", "01T10:00")
    expect refusal_of("update lesson set ends_at = ends_at + '1 hour'").contains("lesson_is_final")
    expect refusal_of("update stretch set end_time = '11:00'").contains("stretch_is_final")
    expect refusal_of("delete from stretch").contains("stretch_is_kept")
    expect refusal_of("update signature set signer_id = 1 where signer_id = 2")
      .contains("signature_is_final")
    expect refusal_of("delete from signature").contains("signature_is_kept")
    expect refusal_of("insert into signature values (1, 1)").contains("signer_took_part")
  })
}

test "the database lets only an administrator void a cosigned lesson, and nobody undo that" {
  with_server(() => {
    ivy = add_instructor("Ivy")
    _ = cosign(ivy, add_learner("Ann"), add_town(), "01T09:00", "01T10:00")
    void: Sql = "update lesson set voided_at = now(), void_reason = 'x', voided_by ="
    expect refusal_of("{void} {ivy.id}").contains("only_admin_voids_cosigned")
    expect refusal_of("{void} 1") == "accepted"
    expect refusal_of("update lesson set voided_at = null, void_reason = null, voided_by = null")
      .contains("void_is_final")
  })
}

test "the database refuses another stretch on a lesson, whether or not it's signed yet" {
  with_server(() => {
    (ivy, ann, town) = (add_instructor("Ivy"), add_learner("Ann"), add_town())
    signed = cosign(ivy, ann, town, "01T09:00", "01T10:00")
    pending = record(ivy, ann, town, "01T10:00", "01T11:00").int_at("id")
    for id in [signed, pending] {
      expect refusal_of("""
        insert into stretch (lesson_id, location_id, date, start_time, end_time)
        values ({id}, {town}, '2027-02-01', '11:00', '11:01')
        """)
        .contains("stretches_fill_lesson")
    }
  })
}

// Saves a lesson of accounts 2 and 3 at location 1, from 23:00 on February 1 to 01:00 in UTC. Each
// of `stretches` has a day of February, a start and an end, as in "01 23:00 24:00".
fn refusal_of_lesson(stretches: [Str], stretches_place: Int = 1) -> Text {
  refusal_of("""
    with added as (
      insert into lesson (instructor_id, learner_id, location_id, starts_at, ends_at)
      values (2, 3, 1, '2027-02-01 23:00Z', '2027-02-02 01:00Z') returning id)
    insert into stretch (lesson_id, location_id, date, start_time, end_time)
    select id, {stretches_place}, ('2027-02-' || part[1])::date, part[2]::time, part[3]::time
    from added, unnest({stretches}::text[]) words, string_to_array(words, ' ') part
    """)
}

test "the database saves a lesson only with stretches of its own length, place and time" {
  with_server(() => {
    _ = (add_instructor("Ivy"), add_learner("Ann"), add_town(), add_town("City"))
    (evening, morning): (Str, Str) = ("01 23:00 24:00", "02 00:00 01:00")
    expect refusal_of_lesson([]).contains("stretches_fill_lesson")
    expect refusal_of_lesson([evening]).contains("stretches_fill_lesson")
    expect refusal_of_lesson([evening, "02 00:00 00:59"]).contains("stretches_fill_lesson")
    expect refusal_of_lesson([evening, "02 00:00 01:01"]).contains("stretches_fill_lesson")
    expect refusal_of_lesson([evening, morning], 2).contains("stretch_is_at_lesson_place")

    // No zone is more than 12 hours behind UTC, or more than 14 ahead.
    expect refusal_of_lesson(["01 10:59 12:59"]).contains("stretch_is_at_lesson_time")
    expect refusal_of_lesson(["02 13:01 15:01"]).contains("stretch_is_at_lesson_time")
    expect refusal_of_lesson([evening, "01 00:00 01:00"]).contains("stretch_is_at_lesson_time")
    expect refusal_of_lesson([evening, "03 00:00 01:00"]).contains("stretch_is_at_lesson_time")
    expect refusal_of_lesson([evening, morning]) == "accepted"
  })
}

test "the rules on stretches accept the longest lesson, in the farthest and the oddest zones" {
  with_server(() => {
    (ivy, ann) = (add_instructor("Ivy"), add_learner("Ann"))
    for (zone_name, start) in [
      ("Etc/GMT+12", "2027-01-02T12:30:00Z"),
      ("Pacific/Kiritimati", "2027-01-12T12:30:00Z"),
      ("Pacific/Apia", "2011-12-30T00:00:00Z"),  // It skipped December 30.
      ("Africa/Monrovia", "1972-01-06T12:00:00Z"),  // It was 44.5 minutes behind until that night.
      ("America/Vancouver", "2026-12-15T12:00:00Z"),  // An older Postgres is an hour out here.
    ] {
      starts_at = time.parse(start) else panic("that's a time")
      place = school.add_location(zone_name, zone_name)
      dates = List.filled_by(4, i => "{time.date(starts_at + 24h * (i - 1))}")
      _ = school.supply_sun(place, dates.map(date => date[..]), "07:00", "18:00")
      expect record(ivy, ann, place, start, time.format(starts_at + 24h)).status() == 201
    }
  })
}

// This many migrations come before "stretches_fill_lesson", the first rule that a lesson's
// stretches have to match it.
const steps_before_stretch_rules = 16

// The clocks went back during this lesson, so its stretches overlap.
const old_lesson: Sql = """
  insert into account (name, role) values ('Ivy', 'instructor'), ('Ann', 'learner');
  insert into location (name, time_zone) values ('Leeds', 'Europe/London');
  insert into sun_time values (1, '2026-10-25', '06:54', '16:46');
  insert into lesson (instructor_id, learner_id, location_id, starts_at, ends_at)
    values (2, 3, 1, '2026-10-25 00:30Z', '2026-10-25 01:30Z');
  insert into stretch (lesson_id, location_id, date, start_time, end_time)
    values (1, 1, '2026-10-25', '01:30', '02:00'), (1, 1, '2026-10-25', '01:00', '01:30')
  """

test "the rules on stretches are added to a database that already has lessons" {
  old_steps = Migrations.steps[..steps_before_stretch_rules]
  test_db.run(main.main, old_steps, inserts: [old_lesson], () => {
    expect admin().get("/lessons/1").int_at("parts.size") == 2
    expect refusal_of("insert into stretch values (3, 1, 1, '2026-10-25', '01:30', '02:00')")
      .contains("stretches_fill_lesson")
  })
}

test "the database stores a token for any account but the first" {
  with_server(() => {
    set_token: Sql = "update account set token_hash = sha256('kept') where id ="
    expect refusal_of("{set_token} 1").contains("first_admin_has_no_token")
    expect refusal_of("{set_token} {school.add_admin("Meg").id}") == "accepted"
  })
}

// This many migrations come before "first_admin_has_no_token".
const steps_before_token_rule = 22

// Account 1 has a token of its own, and the sunset is one that would need the polar mark.
const old_token_and_sunset: Sql = """
  update account set token_hash = sha256('kept');
  insert into account (name, role, token_hash)
    values ('Ivy', 'instructor', null), ('Ann', 'learner', sha256('ann')), ('Meg', 'admin', sha256('meg'));
  insert into requirements values (true, 50, 10, 120);
  insert into location (name, time_zone) values ('Denver', 'America/Denver');
  insert into sun_time values (1, '2026-12-01', '07:02', '04:36');
  with added as (
    insert into lesson (instructor_id, learner_id, location_id, starts_at, ends_at)
    values (2, 3, 1, '2026-12-01 16:00-07', '2026-12-01 17:30-07') returning id)
  insert into stretch (lesson_id, location_id, date, start_time, end_time)
    select id, 1, '2026-12-01', '16:00', '17:30' from added;
  insert into signature values (1, 2), (1, 3)
  """

test "an upgrade ends account 1's stored token, and keeps other tokens, sun times and hours" {
  old_steps = Migrations.steps[..steps_before_token_rule]
  test_db.run(main.main, old_steps, inserts: [old_token_and_sunset], () => {
    ann = school.with_token("Ann", "ann")
    expect admin().get("/me").int_at("id") == 1
    expect school.with_token("Meg", "meg").get("/me").int_at("id") == 4
    expect ann.get("/locations/1/sun-times").json_at("items.0")
      == `{"date":"2026-12-01","sunrise":"07:02","sunset":"04:36"}`
    expect ann.get("/learners/3/hours").json_at("dates.0.credited") == `{"day":90,"night":0}`

    expect school.supply_sun(1, ["2026-12-01"], "07:02", "16:36").status() == 204
    expect ann.get("/learners/3/hours").json_at("dates.0.credited") == `{"day":36,"night":54}`
    expect school.with_token("Eve", "kept").get("/me").status() == 401
  })
}

test "the database refuses a signature on a void lesson" {
  with_server(() => {
    (ivy, ann) = (add_instructor("Ivy"), add_learner("Ann"))
    id = record(ivy, ann, add_town(), "01T09:00", "01T10:00").int_at("id")
    expect refusal_of("insert into signature values ({id}, {ivy.id})") == "accepted"
    _ = school.void(ivy.client, id)
    expect refusal_of("insert into signature values ({id}, {ann.id})")
      .contains("void_is_not_signed")
  })
}

test "the database keeps a location's zone, an account's role and the sun times that a lesson uses" {
  with_server(() => {
    _ = (add_instructor("Ivy"), add_learner("Ann"), add_town())
    expect refusal_of("update account set role = 'admin' where id = 2").contains("role_is_final")
    expect refusal_of_lesson(["01 23:00 24:00", "02 00:00 01:00"]) == "accepted"
    expect refusal_of("update location set time_zone = 'Asia/Tokyo'").contains("zone_is_final")
    expect refusal_of("delete from sun_time where date = '2027-02-02'")
      .contains("stretch_location_id_date_fkey")
  })
}

test "the database refuses two locations with the same name" {
  with_server(() => {
    _ = (add_town(), add_town("City"))
    expect refusal_of("update location set name = 'Town'").contains("location_name_key")
  })
}

// Overlapping lessons are refused by role, so nobody may be in a lesson in the other role.
test "the database refuses an overlap, and a learner who teaches" {
  with_server(() => {
    (ivy, jon) = (add_instructor("Ivy"), add_instructor("Jon"))
    (ann, bo, town) = (add_learner("Ann"), add_learner("Bo"), add_town())
    _ = record(ivy, ann, town, "01T09:00", "01T10:00")
    for (instructor, learner, constraint) in [
      (ivy.id, bo.id, "instructor_in_one_lesson"),
      (jon.id, ann.id, "learner_in_one_lesson"),
      (ann.id, bo.id, "lesson_instructor_role_instructor_id_fkey"),
      (jon.id, ivy.id, "lesson_learner_role_learner_id_fkey"),
    ] {
      expect refusal_of("""
        insert into lesson (instructor_id, learner_id, location_id, starts_at, ends_at)
        values ({instructor}, {learner}, {town}, '2027-02-01 09:59Z', '2027-02-01 11:00Z')
        """)
        .contains(constraint)
    }
  })
}

// Saves a certificate with no lessons, whose code is that letter 20 times.
fn refusal_of_certificate(learner: Int, letter: Str, issuer: Int = 1) -> Text {
  refusal_of("""
    insert into certificate (learner_id, issued_by, code, total_hours, night_hours,
      daily_cap_minutes, lesson_ids, hours, lessons)
    values ({learner}, {issuer}, repeat({letter}, 20), 3, 1, 120, array[]::bigint[], 'null', '[]')
    """)
}

const withdraw_by: Sql =
  "update certificate set withdrawn_at = now(), withdrawal_reason = 'x', withdrawn_by ="

test "the database lets an administrator give a learner one valid certificate at a time" {
  with_server(() => {
    (ivy, ann, bo) = (add_instructor("Ivy").id, add_learner("Ann").id, add_learner("Bo").id)
    expect refusal_of_certificate(ivy, "A").contains("learner_id_fkey")
    expect refusal_of_certificate(ann, "A", issuer: ivy).contains("issued_by_fkey")
    expect refusal_of_certificate(ann, "A") == "accepted"
    expect refusal_of_certificate(ann, "B").contains("one_valid_certificate")

    expect refusal_of("{withdraw_by} {ann}").contains("withdrawn_by_fkey")
    expect refusal_of("{withdraw_by} 1") == "accepted"
    expect refusal_of_certificate(bo, "A").contains("certificate_code_key")
    expect refusal_of_certificate(ann, "B") == "accepted"
  })
}

test "the database keeps a certificate as it was issued, except that it may be withdrawn once" {
  with_server(() => {
    (ann, bo, meg) = (add_learner("Ann").id, add_learner("Bo").id, school.add_admin("Meg").id)
    expect refusal_of_certificate(ann, "A") == "accepted"

    changes: List<Sql> = [
      "id = 2",
      "learner_id = {bo}",
      "issued_at = issued_at - interval '1 day'",
      "issued_by = {meg}",
      "code = repeat('B', 20)",
      "total_hours = 2",
      "night_hours = 2",
      "daily_cap_minutes = 2",
      "lesson_ids = array[1]",
      "hours = '1'",
      "lessons = '[1]'",
    ]
    for change in changes {
      expect refusal_of("update certificate set {change}").contains("certificate_is_final")
      expect refusal_of("{withdraw_by} 1, {change}").contains("certificate_is_final")
    }

    expect refusal_of("{withdraw_by} 1") == "accepted"
    expect refusal_of("{withdraw_by} {meg}").contains("withdrawal_is_final")
    expect refusal_of(
      "update certificate set withdrawn_at = null, withdrawal_reason = null, withdrawn_by = null"
    ).contains("withdrawal_is_final")
    expect refusal_of("delete from certificate").contains("certificate_is_kept")
  })
}
