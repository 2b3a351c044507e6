// The routes that record, sign and void lessons. A lesson is never edited. To correct one, it's
// voided and recorded again, and both people sign the new one.
import error
import json { Json }
import sql { Row }
import tzdata
import server/db { Tx }
import server/http { Created }
import server/verbs { Verbs }
import ./access { Instructor, User }
import ./backing
import ./fields { Reason }
import ./lesson_time
import ./lesson_views { LessonView }
import ./no_fields { NoFields }
import ./requirements
import ./stretches { Stretch }

pub fn add_routes(edit router: access.Router) {
  router.change("POST /lessons", record_lesson)
  router.change("POST /lessons/:id/sign", sign_lesson)
  router.change("POST /lessons/:id/void", void_lesson)
}

data NewLesson is Json { learner_id: Int, location_id: Int, starts_at: Moment, ends_at: Moment }
data StretchRow is Row { location_id: Int, stretch: Stretch }

fn record_lesson(instructor: Instructor, edit tx: Tx, new: NewLesson) -> Created<LessonView> {
  user = instructor.user
  learner = tx.one<Int>(
    "select id from {access.visible_accounts(user)} where id = {new.learner_id} and role = 'learner'"
  )
  _ = error.check_field("learner_id", learner, "must be a learner's id")
  parts = local_stretches(edit tx, new)
  check_sun_times(edit tx, new.location_id, parts)

  // The only conflicts that a new lesson can have are the two kinds of overlap.
  id = tx.execute_one<Int>("""
    insert into {access.lessons_of(user)} (learner_id, instructor_id, location_id, starts_at, ends_at)
    values ({new.learner_id}, {user.id}, {new.location_id}, {new.starts_at}, {new.ends_at})
    on conflict do nothing returning id
    """)
    else fail overlap_error(edit tx, user, new)

  rows = parts.map(stretch => StretchRow { location_id: new.location_id, stretch })
  _ = tx.insert_all(access.stretches_of(user).under_parent(id), rows)
  Created(lesson_views.show_lesson(user, edit tx, id))
}

fn local_stretches(edit tx: Tx, new: NewLesson) -> List<Stretch> {
  // The stretches are those of the lesson's own start and end.
  claim if succeeds {
    any stretches.split(_, start, length) returned parts {
      parts == result and start == new.starts_at and start + 1m * length == new.ends_at
    }
  }

  minutes = lesson_time.checked_minutes(new.starts_at, new.ends_at, Clock.now()) catch refusal {
    fail error.bad_request(refusal.message(), code: "{refusal}")
  }

  found = tx.one<Text>("select time_zone from {access.locations()} where id = {new.location_id}")
  zone_name = error.check_field("location_id", found, "must be a location's id")
  local_zone = tzdata.load(zone_name) else panic("a location's zone was checked when it was added")
  stretches.split(local_zone, new.starts_at, minutes)
}

fn check_sun_times(edit tx: Tx, location_id: Int, parts: [Stretch]) {
  for part in parts {
    days = access.sun_times().where("location_id = {location_id} and date = {part.date}")
    if tx.one<Int>("select location_id from {days}") is none {
      which: Literal = if part.date == parts[0].date { "starts on" } else { "runs into" }
      fail error.conflict(
        "That location has no sunrise and sunset yet for the date that the lesson {which}.",
        code: "sun_times_missing",
      )
    }
  }
}

// Says who was busy. If it was the learner, nothing of another instructor's lesson is shown.
fn overlap_error(edit tx: Tx, instructor: User, new: NewLesson) -> error.Error {
  own_lesson = tx.one<Int>("""
    select id from {access.lessons_of(instructor)}
    where voided_at is null and starts_at < {new.ends_at} and ends_at > {new.starts_at}
    order by starts_at limit 1
    """)
  if own_lesson is some(id) {
    return error.conflict("That overlaps your lesson {id}.", code: "instructor_busy")
  }

  error.conflict("The learner was in another lesson then.", code: "learner_busy")
}

// Signing again changes nothing, so the first signature keeps its time.
fn sign_lesson(user: User, edit tx: Tx, id: Int, _: NoFields) -> LessonView {
  lesson = lesson_views.find_lesson(edit tx, user, id)
  if user.id != lesson.details.learner_id and user.id != lesson.details.instructor_id {
    fail error.forbidden("Only a lesson's own instructor and learner can sign it.")
  }

  if lesson.standing.status() == :void { fail void_error() }

  tx.execute("""
    insert into {access.signatures_of(user).under_parent(id)} (signer_id) values ({user.id})
    on conflict (lesson_id, signer_id) do nothing
    """)
  lesson_views.show_lesson(user, edit tx, id)
}

data Voiding is Json { reason: Reason, withdraw_certificates: Bool = false }

// Until both have signed, either person may void a lesson, so a learner can clear a false entry
// that blocks their time. After that it takes an administrator.
fn void_lesson(user: User, edit tx: Tx, id: Int, voiding: Voiding) -> LessonView {
  lesson = lesson_views.find_lesson(edit tx, user, id)
  match lesson.standing.status() {
    :pending => {}
    :cosigned => if user.role != :admin {
      fail error.forbidden("Only an administrator can void a cosigned lesson.", code: "cosigned")
    }
    :void => fail void_error()
  }

  tx.must_change("""
    update {access.lessons_of(user)}
    set voided_at = now(), voided_by = {user.id}, void_reason = {voiding.reason}
    where id = {id}
    """)

  // A pending lesson isn't on any certificate.
  if lesson.standing.status() == :cosigned {
    certified = requirements.of_certified(edit tx, user, [lesson.details.learner_id]).keys()
    backing.keep(edit tx, user, certified, voiding.withdraw_certificates, voiding.reason)
  }

  lesson_views.show_lesson(user, edit tx, id)
}

fn void_error() -> error.Error { error.conflict("That lesson has been voided.", code: "void") }
