// The routes that issue and withdraw certificates.
import clock
import error
import format
import json { Json }
import sql { Row }
import server/db { Tx }
import server/http { Created }
import server/verbs { Verbs }
import ./access { Admin, User }
import ./certificate_views { Certificate, Status }
import ./credit { Entry, LessonCredit }
import ./fields { Reason }
import ./hours { HoursView }
import ./lesson_views
import ./logbooks
import ./no_fields { NoFields }
import ./requirements { Requirements }

pub fn add_routes(edit router: access.Router) {
  router.change("POST /learners/:id/certificates", issue_certificate)
  router.change("POST /certificates/:id/withdraw", withdraw_certificate)
}

fn issue_certificate(admin: Admin, edit tx: Tx, id: Int, _: NoFields) -> Created<Certificate> {
  // Nobody is certified who is a minute short of the requirements on their certificate.
  claim before save(_, _, saved, _) {
    any logbooks.entries_of(_, _, learner_id) returned entries {
      learner_id == id and is_enough(entries, saved.requirements)
    }
  }

  user = admin.user
  (view, entries) = hours.hours_and_entries(edit tx, user, id)

  // A certified learner's hours are under their certificate's requirements, and not the school's.
  // So they're refused here, before those hours are judged or `save` uses up an id.
  valid = access.visible_certificates(user).where("learner_id = {id} and status = 'valid'")
  if tx.one<Int>("select id from {valid}") is not none { fail already_certified() }
  if not view.totals.value.is_complete {
    fail error.conflict("That learner's hours aren't complete.", code: "not_complete")
  }

  credits = credit.by_lesson(entries, view.requirements.daily_cap_minutes)
  lessons = describe_lessons(edit tx, user, credits)
  added = save(edit tx, user, view, lessons)
  Created(certificate_views.show_certificate(user, edit tx, added))
}

// Returns the new certificate's id. Two requests that arrive together can both pass the check in
// `issue_certificate`, so the unique index decides between them.
fn save(edit tx: Tx, user: User, view: HoursView, lessons: [CertifiedLesson]) -> Int {
  required = view.requirements
  tx.execute_one<Int>("""
    insert into {access.certificates_for_admin(user)} (learner_id, issued_by, code,
      total_hours, night_hours, daily_cap_minutes, lesson_ids, hours, lessons)
    values ({view.learner.id}, {user.id}, {new_code()},
      {required.total_hours}, {required.night_hours}, {required.daily_cap_minutes},
      {lessons.map(lesson => lesson.id)}::bigint[],
      {json.encode(view)}::text::json, {json.encode(lessons)}::text::json)
    on conflict (learner_id) where status = 'valid' do nothing returning id
    """)
    else fail already_certified()
}

fn already_certified() -> error.Error {
  error.conflict("That learner already has a valid certificate.", code: "already_certified")
}

// An office may type a code in from paper, so this leaves out I, O, 0 and 1.
const code_alphabet: Str = "ABCDEFGHJKLMNPQRSTUVWXYZ23456789"

// A code has 100 random bits, so guesses need no limit.
fn new_code() -> Text {
  var code = ""
  for _ in 0..20 {
    code.push_char(Char(code_alphabet[clock.random_id(code_alphabet.size)]))
  }

  code
}

data Named is Json { id: Int, name: Text }

data Times is Json, Row {
  starts_at: Moment,
  ends_at: Moment,
  instructor_signed_at: Moment?,
  learner_signed_at: Moment?,
}

data CertifiedLesson is Json {
  id: Int,
  times: format.Flat<Times>,
  instructor: Named,
  location: Named,
  minutes: format.Flat<LessonCredit>,
}

data LessonRow is Row {
  id: Int,
  times: Times,
  instructor_id: Int,
  instructor_name: Text,
  location_id: Int,
  location_name: Text,
}

// Returns the lessons that `credits` has, earliest first.
fn describe_lessons(
  edit tx: Tx,
  user: User,
  credits: Map<Int, LessonCredit>,
) -> List<CertifiedLesson> {
  rows = tx.all<LessonRow>("""
    select lesson.id, starts_at, ends_at, instructor_signed_at, learner_signed_at,
      instructor_id, account.name as instructor_name, location_id, location.name as location_name
    from {lesson_views.visible_lessons(user)} lesson
    join {access.visible_accounts(user)} on account.id = instructor_id
    join {access.locations()} on location.id = location_id
    where lesson.id = any({credits.keys()})
    order by starts_at
    """)
  rows.map(row => CertifiedLesson {
    id: row.id,
    times: format.Flat(row.times),
    instructor: Named { id: row.instructor_id, name: row.instructor_name },
    location: Named { id: row.location_id, name: row.location_name },
    minutes: format.Flat(credits[row.id]),
  })
}

data Withdrawal is Json { reason: Reason }

fn withdraw_certificate(admin: Admin, edit tx: Tx, id: Int, withdrawal: Withdrawal) -> Certificate {
  user = admin.user
  status = tx.one<Status>("select status from {access.visible_certificates(user)} where id = {id}")
  if error.found(status) == :withdrawn {
    fail error.conflict("That certificate has been withdrawn.", code: "withdrawn")
  }

  withdraw_all(edit tx, user, [id], withdrawal.reason)
  certificate_views.show_certificate(user, edit tx, id)
}

// Each of these has to be valid, since the database refuses a second withdrawal.
pub fn withdraw_all(edit tx: Tx, user: User, ids: [Int], reason: Str) {
  tx.must_change("""
    update {access.certificates_for_admin(user)}
    set withdrawn_at = now(), withdrawn_by = {user.id}, withdrawal_reason = {reason}
    where id = any({ids})
    """)
}

// ## What the claims mean

spec fn is_enough(entries: [Entry], required: Requirements) -> Bool {
  credit.night_earned(entries, required.daily_cap_minutes) >= required.night_hours * 60
    and credit.all_earned(entries, required.daily_cap_minutes) >= required.total_hours * 60
}
