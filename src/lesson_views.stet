// How a lesson is shown, and the routes that read lessons.
import error
import format
import json { Json }
import sql { Row }
import server/db { Page, Tx }
import server/http
import server/owned
import server/row_ids { Id }
import server/verbs { Verbs }
import ./access { Lessons, User }
import ./stretches { Stretch }
import ./sun { Sun }

pub fn add_routes(edit router: http.Router<Text>) {
  router.query("GET /lessons", list_lessons)
  router.query("GET /lessons/:id", show_lesson)
}

pub data Lesson is Json, Row {
  id: Id<Lessons>,
  learner_id: Int,
  instructor_id: Int,
  location_id: Int,
  starts_at: Moment,
  ends_at: Moment,
  recorded_at: Moment,
}

// The minutes are those that were driven, before any cap.
pub data Part is Json { stretch: format.Flat<Stretch>, day_minutes: Int, night_minutes: Int }
pub data LessonView is Json { lesson: format.Flat<Lesson>, parts: List<Part> }

// Someone else's lesson gets 404, as if it didn't exist.
pub fn show_lesson(user: User, edit tx: Tx, id: Int) -> LessonView {
  lesson = error.found(tx.find<Lesson>(access.lessons_of(user), id))
  views(edit tx, user, [lesson])[0]
}

data Filter is http.Query { learner_id: Int? = none, instructor_id: Int? = none }

fn list_lessons(
  user: User,
  edit tx: Tx,
  filter: Filter,
  paging: owned.Wanted<100>,
) -> Page<LessonView> {
  var lessons = access.lessons_of(user)
  if filter.learner_id is some(id) { lessons = lessons.where("learner_id = {id}") }
  if filter.instructor_id is some(id) { lessons = lessons.where("instructor_id = {id}") }

  page = tx.page<Lesson>(lessons, "starts_at desc, id desc", paging.page())
  Page { items: views(edit tx, user, page.items), next: page.next }
}

data PartRow is Row { lesson_id: Id<Lessons>, stretch: Stretch, sun: Sun }

fn views(edit tx: Tx, user: User, lessons: [Lesson]) -> List<LessonView> {
  rows = tx.all<PartRow>("""
    select lesson_id, date, start_time, end_time, sunrise, sunset
    from {access.stretches_of(user)} join {access.sun_times()} using (location_id, date)
    where lesson_id = any({lessons.map(lesson => lesson.id)})
    order by stretch.id
    """)
  lessons.map(lesson => LessonView {
    lesson: format.Flat(lesson),
    parts: rows.filter(row => row.lesson_id == lesson.id).map(row => part_of(row)),
  })
}

fn part_of(row: PartRow) -> Part {
  minutes = row.stretch.day_and_night(row.sun)
  Part { stretch: format.Flat(row.stretch), day_minutes: minutes.day, night_minutes: minutes.night }
}
