// The tables, and the rules that the database itself enforces.
import server/db
import server/db_rules
import server/idempotency_sql

pub type Migrations {}

// At startup the server runs any of these that it hasn't run before. To change a table, add a step
// at the end, and never edit one that has run.
pub Migrations is db.Schema {
  steps = [
    db.app_id("c704ed26a5bc9088"),
    idempotency_sql.create_table,
    db.step(
      "create_account",
      """
        create table account (
          id bigserial primary key,
          name text not null,
          role text not null check (role in ('learner', 'instructor', 'admin')),
          token_hash bytea unique,
          unique (role, id));
        insert into account (name, role) values ('Administrator', 'admin')
        """,
    ),
    db.step(
      "create_location",
      """
        create table location (
          id bigserial primary key,
          name text not null unique,
          time_zone text not null);
        create table sun_time (
          location_id bigint not null references location,
          date date not null,
          sunrise time not null,
          sunset time not null,
          primary key (location_id, date))
        """,
    ),
    // The exclusion constraints refuse an overlap, whichever copy of the server adds it and however
    // close together the two entries are. An id is written as a range so that they need no
    // extension. The role columns let the foreign keys insist on each person's role, so nobody can
    // be the learner in one lesson and the instructor in another.
    db.step(
      "create_lesson",
      """
        create table lesson (
          id bigserial primary key,
          learner_id bigint not null,
          instructor_id bigint not null,
          location_id bigint not null references location,
          starts_at timestamptz not null,
          ends_at timestamptz not null check (ends_at > starts_at),
          recorded_at timestamptz not null default now(),
          voided_at timestamptz,
          voided_by bigint references account,
          void_reason text,
          check (num_nulls(voided_at, voided_by, void_reason) in (0, 3)),
          learner_role text not null generated always as ('learner') stored,
          instructor_role text not null generated always as ('instructor') stored,
          foreign key (learner_role, learner_id) references account (role, id),
          foreign key (instructor_role, instructor_id) references account (role, id),
          constraint learner_in_one_lesson exclude using gist (
            int8range(learner_id, learner_id, '[]') with &&,
            tstzrange(starts_at, ends_at) with &&) where (voided_at is null),
          constraint instructor_in_one_lesson exclude using gist (
            int8range(instructor_id, instructor_id, '[]') with &&,
            tstzrange(starts_at, ends_at) with &&) where (voided_at is null));
        create index lesson_by_learner on lesson (learner_id, starts_at, id);
        create index lesson_by_instructor on lesson (instructor_id, starts_at, id);
        create index lesson_by_time on lesson (starts_at, id)
        """,
    ),

    // A lesson's local dates and times, as they were worked out when it was recorded. The second
    // foreign key ensures that every minute can be told to be day or night.
    db.step(
      "create_stretch",
      """
        create table stretch (
          id bigserial primary key,
          lesson_id bigint not null references lesson,
          location_id bigint not null,
          date date not null,
          start_time time not null,
          end_time time not null check (end_time > start_time),
          foreign key (location_id, date) references sun_time);
        create index stretch_by_lesson on stretch (lesson_id)
        """,
    ),
    db.step(
      "create_signature",
      """
        create table signature (
          lesson_id bigint not null references lesson,
          signer_id bigint not null references account,
          signed_at timestamptz not null default now(),
          primary key (lesson_id, signer_id))
        """,
    ),
    db_rules.on_insert(
      "signer_took_part",
      "signature",
      """
        exists (select 1 from lesson
          where id = new.lesson_id and new.signer_id in (learner_id, instructor_id))
        """,
    ),

    // What people have signed stays as they saw it.
    db_rules.on_update("signature_is_final", "signature", "false"),
    db_rules.on_delete("signature_is_kept", "signature", "false"),
    db_rules.on_update("stretch_is_final", "stretch", "false"),
    db_rules.on_delete("stretch_is_kept", "stretch", "false"),
    db_rules.on_update(
      "lesson_is_final",
      "lesson",
      """
        (new.learner_id, new.instructor_id, new.location_id, new.starts_at, new.ends_at)
          = (old.learner_id, old.instructor_id, old.location_id, old.starts_at, old.ends_at)
        """,
    ),
    db_rules.on_update("void_is_final", "lesson", "old.voided_at is null"),
    db_rules.on_update(
      "only_admin_voids_cosigned",
      "lesson",
      """
        new.voided_at is null
          or (select count(*) from signature where lesson_id = new.id) < 2
          or exists (select 1 from account where id = new.voided_by and role = 'admin')
        """,
    ),
    db.step(
      "create_requirements",
      """
        create table requirements (
          is_only_row boolean primary key default true check (is_only_row),
          total_hours integer not null,
          night_hours integer not null check (night_hours between 0 and total_hours),
          daily_cap_minutes integer not null check (daily_cap_minutes between 1 and 1440))
        """,
    ),

    // Credit is read from the stretches, so they have to be the lesson that people sign. A lesson
    // is saved with all of its minutes, which leaves no room to add a stretch later.
    db_rules.always(
      "stretches_fill_lesson",
      "lesson",
      """
        (select sum(end_time - start_time) from stretch where lesson_id = lesson.id)
          = lesson.ends_at - lesson.starts_at
        """,
    ),
    db_rules.always(
      "stretch_is_at_lesson_place",
      "stretch",
      "stretch.location_id = (select location_id from lesson where id = stretch.lesson_id)",
    ),

    // A stretch begins once the earlier ones have passed, at a time that some zone's clocks showed
    // then. This doesn't convert to the location's own zone, since Postgres has its own copy of the
    // zones, and would refuse every lesson in one where that differs from the server's.
    db_rules.always(
      "stretch_is_at_lesson_time",
      "lesson",
      """
        not exists (select 1 from stretch part
          where part.lesson_id = lesson.id
            and (part.date + part.start_time) - (lesson.starts_at at time zone 'UTC')
              - (select coalesce(sum(earlier.end_time - earlier.start_time), interval '0')
                from stretch earlier where earlier.lesson_id = lesson.id and earlier.id < part.id)
              not between interval '-12 hours' and interval '14 hours')
        """,
    ),

    // Otherwise a lesson that one of its people had voided could end up with both signatures.
    db_rules.on_insert(
      "void_is_not_signed",
      "signature",
      "exists (select 1 from lesson where id = new.lesson_id and voided_at is null)",
    ),

    // Stretches were worked out in the location's zone, and a role says who may void a lesson.
    db_rules.on_update("zone_is_final", "location", "new.time_zone = old.time_zone"),
    db_rules.on_update("role_is_final", "account", "new.role = old.role"),

    // Only ADMIN_TOKEN signs in as account 1. A stored token would outlast a change of that
    // setting.
    db.step(
      "first_admin_has_no_token",
      """
        alter table account add constraint first_admin_has_no_token
          check (id <> 1 or token_hash is null) not valid
        """,
    ),
    db.step("clear_first_admin_token", "update account set token_hash = null where id = 1"),
    db.step(
      "validate_first_admin_has_no_token",
      "alter table account validate constraint first_admin_has_no_token",
    ),

    // `hours` and `lessons` are kept as the JSON that was first sent, so that neither a correction
    // nor a later build can change them. `lesson_ids` and the requirements are what has to back the
    // certificate. An older build would let a correction leave it unbacked, so it mustn't start.
    db.step(
      "create_certificate",
      """
        create table certificate (
          id bigserial primary key,
          learner_id bigint not null,
          issued_at timestamptz not null default now(),
          issued_by bigint not null,
          code text not null unique check (code ~ '^[A-Z0-9]+$' and length(code) = 20),
          total_hours integer not null,
          night_hours integer not null check (night_hours between 0 and total_hours),
          daily_cap_minutes integer not null check (daily_cap_minutes between 1 and 1440),
          lesson_ids bigint[] not null,
          hours json not null,
          lessons json not null,
          withdrawn_at timestamptz,
          withdrawn_by bigint,
          withdrawal_reason text,
          check (num_nulls(withdrawn_at, withdrawn_by, withdrawal_reason) in (0, 3)),
          status text not null generated always as
            (case when withdrawn_at is null then 'valid' else 'withdrawn' end) stored,
          learner_role text not null generated always as ('learner') stored,
          admin_role text not null generated always as ('admin') stored,
          foreign key (learner_role, learner_id) references account (role, id),
          foreign key (admin_role, issued_by) references account (role, id),
          foreign key (admin_role, withdrawn_by) references account (role, id));
        create unique index one_valid_certificate on certificate (learner_id) where status = 'valid';
        create index certificate_by_learner on certificate (learner_id, issued_at, id);
        create index certificate_by_time on certificate (issued_at, id)
        """,
    ).block_rollback(),
    db_rules.on_update(
      "certificate_is_final",
      "certificate",
      """
        (new.id, new.learner_id, new.issued_at, new.issued_by, new.code, new.total_hours,
          new.night_hours, new.daily_cap_minutes, new.lesson_ids, new.hours::text, new.lessons::text)
        = (old.id, old.learner_id, old.issued_at, old.issued_by, old.code, old.total_hours,
          old.night_hours, old.daily_cap_minutes, old.lesson_ids, old.hours::text, old.lessons::text)
        """,
    ),
    db_rules.on_update("withdrawal_is_final", "certificate", "old.withdrawn_at is null"),
    db_rules.on_delete("certificate_is_kept", "certificate", "false"),

    // This finds the learners whom a date's new sun times affect.
    db.step(
      "index_stretch_by_date",
      "create index concurrently if not exists stretch_by_date on stretch (location_id, date)",
    ),
  ]
}
