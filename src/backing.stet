// Keeps every valid certificate backed by its own lessons. A correction is saved first, and then
// calls `keep` in the same transaction, so that a refusal undoes it.
import error
import sql { Row }
import time { Date }
import server/db { Tx }
import ./access { User }
import ./certificates
import ./credit { Entry }
import ./logbooks
import ./requirements { Requirements }

// Fails if any of these learners' valid certificates is now unbacked. If `withdraws` is true, it
// withdraws those instead, for that reason. It reads each learner's logbook, so pass only those who
// are certified, in order of id.
pub fn keep(edit tx: Tx, user: User, learner_ids: [Int], withdraws: Bool, reason: Str) {
  // Anyone else would see only some of the certificates and lessons.
  require user.role == :admin

  // It only returns if none was found unbacked, or if it has withdrawn them.
  claim if succeeds {
    any find_unbacked(_, _, _) returned found {
      found.is_empty() or certificates.withdraw_all returned _
    }
  }

  // It withdraws exactly those, and only if it was asked to.
  claim before certificates.withdraw_all(_, _, ids, _) {
    withdraws and any find_unbacked(_, _, _) returned found { ids == found }
  }

  broken = find_unbacked(edit tx, user, learner_ids)
  lowest_id = broken.min() else return
  if not withdraws {
    fail error.conflict(
      "That would leave {broken.size} of the valid certificates unbacked, and the lowest id is {lowest_id}. To withdraw them too, add \"withdraw_certificates\":true.",
      code: "breaks_certificate",
    )
  }

  certificates.withdraw_all(edit tx, user, broken, reason)
}

// Returns the learners who have a valid certificate, and a lesson there on any of those dates, in
// order of id.
pub fn certified_learners_at(
  edit tx: Tx,
  user: User,
  location_id: Int,
  dates: [Date],
) -> List<Int> {
  tx.all<Int>("""
    select learner_id from {access.visible_certificates(user)} where status = 'valid'
    intersect
    select learner_id
    from {access.lessons_of(user)} join {access.stretches_of(user)} on stretch.lesson_id = lesson.id
    where stretch.location_id = {location_id} and stretch.date = any({dates}::date[])
    order by learner_id
    """)
}

// What a certificate requires, and the lessons that have to meet that.
data Terms is Row { id: Int, learner_id: Int, required: Requirements, lesson_ids: Set<Int> }

fn find_unbacked(edit tx: Tx, user: User, learner_ids: [Int]) -> List<Int> {
  var broken = List<Int>(), left = learner_ids
  while not left.is_empty() {
    batch = logbooks.first_batch(edit tx, user, left)
    left = left[batch.size..]
    valid = tx.all<Terms>("""
      select id, learner_id, total_hours, night_hours, daily_cap_minutes, lesson_ids
      from {access.visible_certificates(user)}
      where learner_id = any({batch.keys()}) and status = 'valid'
      """)
    for terms in valid {
      if not is_backed(terms, batch[terms.learner_id]) { broken.push(terms.id) }
    }
  }

  broken
}

// `entries` are the learner's as they are now, including any that were cosigned later.
fn is_backed(terms: Terms, entries: [Entry]) -> Bool {
  spec on_it = entries.filter(entry => terms.lesson_ids.has(entry.lesson_id))
  spec required = terms.required
  claim result
    == (credit.night_earned(on_it, required.daily_cap_minutes) >= required.night_hours * 60
      and credit.all_earned(on_it, required.daily_cap_minutes) >= required.total_hours * 60)

  // However much else its learner has driven, it doesn't stand once all of its own lessons are
  // gone.
  claim if on_it.is_empty() and required.total_hours > 0 { not result }

  own = entries.filter(entry => terms.lesson_ids.has(entry.lesson_id))
  credit.totals(credit.by_date(own, terms.required.daily_cap_minutes), terms.required).is_complete
}
