// The route that shows a learner's hours.
import error
import format
import json { Json }
import sql { Row }
import server/db { Tx }
import server/verbs { Verbs }
import ./access { User }
import ./credit { DateCredit, Entry, Totals }
import ./lesson_views
import ./requirements { Requirements }

pub fn add_routes(edit router: access.Router) {
  router.query("GET /learners/:id/hours", show_hours)
}

pub data Learner is Json, Row { id: Int, name: Text }

pub data HoursView is Json {
  learner: Learner,
  requirements: Requirements,
  totals: format.Flat<Totals>,
  dates: List<DateCredit>,
}

fn show_hours(user: User, edit tx: Tx, id: Int) -> HoursView {
  // The reply has what this learner's entries earn, under the requirements that it shows.
  claim if succeeds {
    any entries_by_learner(_, _, _) returned found {
      shows_what_is_earned(result, found.get(id) else [])
    }
  }

  // Those are their valid certificate's, or else the school's.
  claim if succeeds {
    any requirements.current(_) returned of_school {
      any requirements.of_certified(_, _, _) returned certified {
        result.requirements == (certified.get(id) else of_school)
      }
    }
  }

  hours_and_entries(edit tx, user, id).0
}

// Returns a learner's hours, and the entries that they were worked out from.
pub fn hours_and_entries(edit tx: Tx, user: User, id: Int) -> (HoursView, List<Entry>) {
  learner = error.found(tx.find<Learner>(access.learners_with_visible_hours(user), id))
  of_school = requirements.current(edit tx)
  required = requirements.of_certified(edit tx, user, [id]).get(id) else of_school
  entries = entries_by_learner(edit tx, user, [id]).get(id) else []
  dates = credit.by_date(entries, required.daily_cap_minutes)
  view = HoursView {
    learner,
    requirements: required,
    totals: format.Flat(credit.totals(dates, required)),
    dates,
  }

  (view, entries)
}

// A request is stopped if it computes for 250 ms without a wait. This many lessons take about 30 ms
// to decode and add up.
const lessons_per_batch = 20_000

// A batch never has more learners than this, however few their lessons.
pub const learners_per_batch = 200

// Returns how many of these learners, from the first, can have their entries read at once. They
// have to be in order of id. A learner whose logbook is too long for any batch gets their own.
pub fn batch_size(edit tx: Tx, user: User, learner_ids: [Int]) -> Size {
  require not learner_ids.is_empty()
  claim if succeeds { 1 <= result <= learner_ids.size }

  // Pending and void lessons count too, so that this only reads an index.
  first_left_out = tx.one<Int>("""
    select learner_id from {access.lessons_of(user)} where learner_id = any({learner_ids})
    order by learner_id offset {lessons_per_batch} limit 1
    """)
    else return learner_ids.size
  max(learner_ids.count(id => id < first_left_out), 1)
}

data EntryRow is Row { learner_id: Int, entry: Entry }

// Returns the entries of each learner's cosigned lessons, by date and then earliest lesson first. A
// learner who has none is left out. Other lessons stay in the database, since one instructor can
// enter any number. Pass no more learners than `batch_size` allows.
pub fn entries_by_learner(edit tx: Tx, user: User, learner_ids: [Int]) -> Map<Int, List<Entry>> {
  lessons = lesson_views.visible_lessons(user).where(lesson_views.has_status(:cosigned))
  rows = tx.all<EntryRow>("""
    select learner_id, lesson_id, instructor_signed_at, learner_signed_at, voided_at,
      stretch.date, start_time, end_time, sunrise, sunset
    from {lessons} lesson
    join {access.stretches_of(user)} on stretch.lesson_id = lesson.id
    join {access.sun_times()}
      on sun_time.location_id = lesson.location_id and sun_time.date = stretch.date
    where learner_id = any({learner_ids})
    order by stretch.date, starts_at
    """)

  var entries = Map<Int, List<Entry>>()
  for row in rows { entries.get_or_insert(row.learner_id, []).push(row.entry) }
  entries
}

// ## What the claims mean

spec fn shows_what_is_earned(view: HoursView, entries: [Entry]) -> Bool {
  (totals, required) = (view.totals.value, view.requirements)
  night = credit.night_earned(entries, required.daily_cap_minutes)
  all = credit.all_earned(entries, required.daily_cap_minutes)
  totals.night_minutes == night
    and totals.day_minutes == all - night
    and totals.total_minutes == all
    and totals.night_minutes_lacking == max(required.night_hours * 60 - night, 0)
    and totals.total_minutes_lacking == max(required.total_hours * 60 - all, 0)
    and totals.is_complete
      == (night >= required.night_hours * 60 and all >= required.total_hours * 60)
}
