// Reads learners' cosigned lessons. A request is stopped if it computes for too long without a
// wait, so many learners' lessons are only given out a batch at a time.
import json { Json }
import sql { Row }
import server/db { Tx }
import server/http
import ./access { User }
import ./credit { Entry }
import ./lesson_views
import ./requirements { Requirements }

// These are the options for a route that reads many batches. Without a time limit of its own, only
// two of its long requests could run on a core at once.
pub const long_route = http.Options { time_limit: 30s }

// A request may compute for 250 ms. This many lessons take about 30 ms to decode and add up.
const lessons_per_batch = 20_000

// A batch never has more learners than this, however few their lessons.
const learners_per_batch = 200

pub fn entries_of(edit tx: Tx, user: User, learner_id: Int) -> List<Entry> {
  claim if succeeds {
    any entries_by_learner(_, _, _) returned found { result == found[learner_id] }
  }

  entries_by_learner(edit tx, user, [learner_id])[learner_id]
}

// Returns the entries of as many of these learners, from the first, as can be read at once. That's
// at least one, so call it again with the rest. They have to be in order of id.
pub fn first_batch(edit tx: Tx, user: User, learner_ids: [Int]) -> Map<Int, List<Entry>> {
  require not learner_ids.is_empty()

  size = batch_size(edit tx, user, learner_ids.first_items(learners_per_batch))
  entries_by_learner(edit tx, user, learner_ids[..size])
}

pub data Learner is Json, Row { id: Int, name: Text }

// `certified` has the requirements on the learner's valid certificate.
pub data Logbook { learner: Learner, certified: Requirements?, entries: List<Entry> }

// Returns the next learners after that id, in order of id, whether or not they have any lessons.
pub fn batch_after(edit tx: Tx, user: User, after: Int) -> List<Logbook> {
  next = tx.all<Learner>("""
    select id, name from {access.learners_with_visible_hours(user)}
    where id > {after} order by id limit {learners_per_batch}
    """)
  if next.is_empty() { return [] }

  var entries = first_batch(edit tx, user, next.map(learner => learner.id))
  certified = requirements.of_certified(edit tx, user, entries.keys())
  next[..entries.size].map(learner => Logbook {
    learner,
    certified: certified.get(learner.id),
    entries: replace(edit entries[learner.id], []),
  })
}

// A learner whose logbook is too long for any batch gets their own.
fn batch_size(edit tx: Tx, user: User, learner_ids: [Int]) -> Size {
  require not learner_ids.is_empty()
  claim if succeeds { 1 <= result <= learner_ids.size }

  if learner_ids.size == 1 { return 1 }

  // Pending and void lessons count too, so that this only reads an index.
  first_left_out = tx.one<Int>("""
    select learner_id from {access.lessons_of(user)} where learner_id = any({learner_ids})
    order by learner_id offset {lessons_per_batch} limit 1
    """)
    else return learner_ids.size
  max(learner_ids.count(id => id < first_left_out), 1)
}

data EntryRow is Row { learner_id: Int, entry: Entry }

// Returns a list for each of these learners, with the entries of their cosigned lessons, by date
// and then earliest lesson first. Other lessons stay in the database, since one instructor can
// enter any number.
fn entries_by_learner(edit tx: Tx, user: User, learner_ids: [Int]) -> Map<Int, List<Entry>> {
  lessons = lesson_views.visible_lessons(user).where("{lesson_views.has_status(:cosigned)}")
  rows = tx.all<EntryRow>("""
    select learner_id, lesson_id, instructor_signed_at, learner_signed_at, voided_at,
      stretch.date, start_time, end_time, sunrise, sunset
    from {lessons} lesson
    join {access.stretches_of(user)} on stretch.lesson_id = lesson.id
    join {access.sun_times()}
      on sun_time.location_id = lesson.location_id and sun_time.date = stretch.date
    where learner_id = any({learner_ids})
    order by stretch.date, starts_at
    """)

  var entries = Map.of(learner_ids, id => (id, List<Entry>()))
  for row in rows { entries[row.learner_id].push(row.entry) }
  entries
}
