// The administrator's report of who still lacks night hours, and who has been teaching them.
import format
import json { Json }
import sql { Row }
import server/db { Page, Tx }
import server/http
import server/verbs { Verbs }
import ./access { Admin, User }
import ./credit { Totals }
import ./hours { Learner }
import ./lesson_views
import ./requirements

pub fn add_routes(edit router: http.Router<Text>) {
  router.query("GET /reports/night-shortfall", show_report)
}

// `after` is a learner's id.
type PageSize = Int where 1 <= it <= 100
data Paging is http.Query { after: Int = 0, limit: PageSize = 100 }

data Shortfall { learner: Learner, totals: Totals }

data Teaching is Json, Row {
  id: Int,
  name: Text,
  cosigned_lessons: Int,
  pending_lessons: Int,
  last_lesson_at: Moment,
}

data Line is Json { learner: Learner, totals: format.Flat<Totals>, instructors: List<Teaching> }

fn show_report(admin: Admin, edit tx: Tx, paging: Paging) -> Page<Line> {
  user = access.as_user(admin)

  // One more than a page tells whether there's another page.
  found = find_shortfalls(edit tx, user, paging.after, paging.limit + 1)
  shown = found.first_items(paging.limit)
  teachers = teachers_of(edit tx, user, shown.map(each => each.learner.id))
  Page {
    items: shown.map(each => Line {
      learner: each.learner,
      totals: format.Flat(each.totals),
      instructors: teachers
        .filter(row => row.learner_id == each.learner.id)
        .map(row => row.teaching),
    }),
    next: if found.size > paging.limit { "{shown[paging.limit - 1].learner.id}" } else { none },
  }
}

// This many learners' lessons are in memory at once.
const batch_size = 200

// Returns the first learners after that id who lack night hours: at least `wanted` of them, unless
// there aren't so many. It uses the same code as a learner's own hours, so the two always agree.
fn find_shortfalls(edit tx: Tx, user: User, after: Int, wanted: Int) -> List<Shortfall> {
  required = requirements.current(edit tx)
  var found = List<Shortfall>(), last_id = after
  while found.size < wanted {
    learners = tx.all<Learner>("""
      select id, name from {access.learners_with_visible_hours(user)}
      where id > {last_id} order by id limit {batch_size}
      """)
    last_id = learners.last()?.id else break

    entries = hours.entries_by_learner(edit tx, user, learners.map(learner => learner.id))
    for learner in learners {
      dates = credit.by_date(entries.get(learner.id) else [], required.daily_cap_minutes)
      totals = credit.totals(dates, required)
      if totals.night_minutes_lacking > 0 { found.push(Shortfall { learner, totals }) }
    }
  }

  found
}

data TeachingRow is Row { learner_id: Int, teaching: Teaching }

// Whoever taught most recently comes first. A void lesson isn't teaching.
fn teachers_of(edit tx: Tx, user: User, learner_ids: [Int]) -> List<TeachingRow> {
  lessons = lesson_views.visible_lessons(user).where("learner_id = any({learner_ids})")
  tx.all<TeachingRow>("""
    select learner_id, account.id, account.name, max(starts_at) as last_lesson_at,
      count(*) filter (where num_nulls(instructor_signed_at, learner_signed_at) = 0) as cosigned_lessons,
      count(*) filter (where num_nulls(instructor_signed_at, learner_signed_at) > 0) as pending_lessons
    from {lessons} lesson join {access.visible_accounts(user)} on account.id = instructor_id
    where voided_at is null
    group by learner_id, account.id, account.name
    order by last_lesson_at desc
    """)
}
