// The administrator's report of who still lacks night hours, and who has been teaching them.
import format
import json { Json }
import sql { Row }
import server/db { Page, Tx }
import server/http
import server/verbs { Verbs }
import ./access { Admin, User }
import ./credit { Totals }
import ./lesson_views { has_status }
import ./logbooks { Learner, Logbook }
import ./query_parameters
import ./requirements { Requirements }

pub fn add_routes(edit router: access.Router) {
  router.with(logbooks.long_route, group => {
    group.query("GET /reports/night-shortfall", show_report)
  })
}

// `after` is a learner's id.
type PageSize = Int where 1 <= it <= 100
data Paging is http.Query { after: Int? = none, limit: PageSize = 100 }

pub const list_parameters = query_parameters.of_list("/reports/night-shortfall")

data Shortfall { learner: Learner, totals: Totals }

data Teaching is Json, Row {
  id: Int,
  name: Text,
  cosigned_lessons: Int,
  pending_lessons: Int,
  last_lesson_at: Moment,
}

data Line is Json { learner: Learner, totals: format.Flat<Totals>, instructors: List<Teaching> }

fn show_report(admin: Admin, edit tx: Tx, paging: Paging) -> Page<Line> {
  // A page has the first of the learners who lack night hours, and nobody else. If there are more,
  // the next page starts just after this one's last.
  claim if succeeds {
    any requirements.current(_) returned required {
      is_first_page(result, lacking_night(logbooks_read(), required), paging.limit)
    }
  }

  // The report doesn't end while there are learners that it hasn't read.
  claim if succeeds and result.next is none { has_read_all() }

  // Each batch follows on from the one before, so nobody is passed over.
  claim before logbooks.batch_after(_, _, start) { start == last_id_read(paging.after else 0) }

  user = admin.user
  required = requirements.current(edit tx)

  // One more than a page tells whether there's another page.
  found = find_shortfalls(edit tx, user, required, paging.after else 0, paging.limit + 1)
  shown = found.first_items(paging.limit)
  teachers = teachers_of(edit tx, user, shown.map(each => each.learner.id))
  Page {
    items: shown.map(each => Line {
      learner: each.learner,
      totals: format.Flat(each.totals),
      instructors: teachers
        .filter(row => row.learner_id == each.learner.id)
        .map(row => row.teaching),
    }),
    next: if found.size > paging.limit { "{shown[paging.limit - 1].learner.id}" } else { none },
  }
}

// Returns the first learners after that id who lack night hours: at least `wanted` of them, unless
// there aren't so many.
fn find_shortfalls(
  edit tx: Tx,
  user: User,
  required: Requirements,
  after: Int,
  wanted: Int,
) -> List<Shortfall> {
  claim if succeeds {
    result.map(each => each.learner) == lacking_night(logbooks_read(), required)
  }

  claim if succeeds { result.size >= wanted or has_read_all() }
  claim before logbooks.batch_after(_, _, start) { start == last_id_read(after) }

  var found = List<Shortfall>(), last_id = after
  while found.size < wanted {
    batch = logbooks.batch_after(edit tx, user, last_id)
    last_id = batch.last()?.learner.id else break
    found.append(shortfalls_in(batch, required))
  }

  found
}

// This uses the same code as a learner's own hours, so the two always agree.
fn shortfalls_in(batch: [Logbook], required: Requirements) -> List<Shortfall> {
  claim result.map(each => each.learner) == lacking_night(batch, required)

  var found = List<Shortfall>()
  for at, logbook in batch {
    // So far it has exactly those of the earlier learners who lack night hours.
    invariant found.map(each => each.learner) == lacking_night(batch[..at], required)

    own = logbook.certified else required
    totals = credit.totals(credit.by_date(logbook.entries, own.daily_cap_minutes), own)
    if totals.night_minutes_lacking > 0 {
      found.push(Shortfall { learner: logbook.learner, totals })
    }
  }

  found
}

data TeachingRow is Row { learner_id: Int, teaching: Teaching }

// Whoever taught most recently comes first. A void lesson isn't teaching.
fn teachers_of(edit tx: Tx, user: User, learner_ids: [Int]) -> List<TeachingRow> {
  lessons = lesson_views.visible_lessons(user).where("learner_id = any({learner_ids})")
  tx.all<TeachingRow>("""
    select learner_id, account.id, account.name, max(starts_at) as last_lesson_at,
      count(*) filter (where {has_status(:cosigned)}) as cosigned_lessons,
      count(*) filter (where {has_status(:pending)}) as pending_lessons
    from {lessons} lesson join {access.visible_accounts(user)} on account.id = instructor_id
    where not ({has_status(:void)})
    group by learner_id, account.id, account.name
    order by last_lesson_at desc
    """)
}

// ## What the claims mean

spec fn lacking_night(batch: [Logbook], required: Requirements) -> [Learner] {
  batch
    .filter(logbook => {
      own = logbook.certified else required
      credit.night_earned(logbook.entries, own.daily_cap_minutes) < own.night_hours * 60
    })
    .map(logbook => logbook.learner)
}

spec fn is_first_page(page: Page<Line>, learners: [Learner], limit: Int) -> Bool {
  listed = page.items.map(line => line.learner)
  if page.next is some(next) {
    0 < limit < learners.size
      and listed == learners[..limit]
      and next.bytes == signed_decimal(learners[limit - 1].id)
  } else {
    listed == learners
  }
}

spec fn logbooks_read() -> [Logbook] {
  logbooks.batch_after.calls.flat_map(call => call.result else [])
}

spec fn last_id_read(after: Int) -> Int { logbooks_read().last()?.learner.id else after }

spec fn has_read_all() -> Bool {
  last logbooks.batch_after returned batch and batch.is_empty()
}
