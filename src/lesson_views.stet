// How a lesson is shown, and the routes that read lessons.
import error
import format
import json { Json }
import sql { Row }
import server/db { Page, Tx }
import server/http
import server/owned
import server/row_ids { Id }
import server/verbs { Verbs }
import ./access { Lessons, User }
import ./query_parameters
import ./standing { Standing, Status }
import ./stretches { Stretch }
import ./sun { Sun }

pub fn add_routes(edit router: access.Router) {
  router.query("GET /lessons", list_lessons)
  router.query("GET /lessons/:id", show_lesson)
}

pub data Details is Row {
  id: Id<Lessons>,
  learner_id: Int,
  instructor_id: Int,
  location_id: Int,
  starts_at: Moment,
  ends_at: Moment,
  recorded_at: Moment,
  voided_by: Int?,
  void_reason: Text?,
}

pub Details is Json { writes_null = true }

pub data Lesson is Row { details: Details, standing: Standing }

// The lessons that this user may see, each with the signatures of its own two people.
pub fn visible_lessons(user: User) -> sql.Rows<Lesson> {
  signatures = access.signatures_of(user)
  """
    select lesson.id, learner_id, instructor_id, location_id, starts_at, ends_at, recorded_at,
      voided_at, voided_by, void_reason,
      by_instructor.signed_at as instructor_signed_at, by_learner.signed_at as learner_signed_at
    from {access.lessons_of(user)}
    left join {signatures} by_instructor
      on by_instructor.lesson_id = lesson.id and by_instructor.signer_id = instructor_id
    left join {signatures} by_learner
      on by_learner.lesson_id = lesson.id and by_learner.signer_id = learner_id
    """
}

// Someone else's lesson gets 404, as if it didn't exist.
pub fn find_lesson(edit tx: Tx, user: User, id: Int) -> Lesson {
  error.found(tx.one<Lesson>("select * from {visible_lessons(user)} where id = {id}"))
}

// The minutes are those that were driven, before any cap.
pub data Part is Json { stretch: format.Flat<Stretch>, day_minutes: Int, night_minutes: Int }

pub data LessonView is Json {
  details: format.Flat<Details>,
  status: Status,
  standing: format.Flat<Standing>,
  parts: List<Part>,
}

pub fn show_lesson(user: User, edit tx: Tx, id: Int) -> LessonView {
  lesson = find_lesson(edit tx, user, id)
  views(edit tx, user, [lesson])[0]
}

data Filter is http.Query {
  learner_id: Int? = none,
  instructor_id: Int? = none,
  status: Status? = none,
}

pub const list_parameters =
  query_parameters.of_list("/lessons", ["learner_id", "instructor_id", "status"])

fn list_lessons(
  user: User,
  edit tx: Tx,
  filter: Filter,
  paging: owned.Wanted<100>,
) -> Page<LessonView> {
  var lessons = visible_lessons(user)
  if filter.learner_id is some(id) { lessons = lessons.where("learner_id = {id}") }
  if filter.instructor_id is some(id) { lessons = lessons.where("instructor_id = {id}") }
  if filter.status is some(status) { lessons = lessons.where("{has_status(status)}") }

  page = tx.page<Lesson>(lessons, "starts_at desc, id desc", paging.page())
  Page { items: views(edit tx, user, page.items), next: page.next }
}

// This is `Standing.status`, for the database to filter or count by.
pub fn has_status(status: Status) -> sql.Fragment<Lesson> {
  match status {
    :pending => "voided_at is null and num_nulls(instructor_signed_at, learner_signed_at) > 0"
    :cosigned => "voided_at is null and num_nulls(instructor_signed_at, learner_signed_at) = 0"
    :void => "voided_at is not null"
  }
}

data PartRow is Row { lesson_id: Id<Lessons>, stretch: Stretch, sun: Sun }

fn views(edit tx: Tx, user: User, lessons: [Lesson]) -> List<LessonView> {
  rows = tx.all<PartRow>("""
    select lesson_id, date, start_time, end_time, sunrise, sunset
    from {access.stretches_of(user)} join {access.sun_times()} using (location_id, date)
    where lesson_id = any({lessons.map(lesson => lesson.details.id)})
    order by stretch.id
    """)
  lessons.map(lesson => LessonView {
    details: format.Flat(lesson.details),
    status: lesson.standing.status(),
    standing: format.Flat(lesson.standing),
    parts: rows.filter(row => row.lesson_id == lesson.details.id).map(row => part_of(row)),
  })
}

fn part_of(row: PartRow) -> Part {
  minutes = row.stretch.day_and_night(row.sun)
  Part { stretch: format.Flat(row.stretch), day_minutes: minutes.day, night_minutes: minutes.night }
}
