// What the school asks of a learner, and the routes that show and set it.
import error
import json { Json }
import sql { Row }
import server/db { Tx }
import server/verbs { Verbs }
import ./access { Admin, User }
import ./clock_time { minutes_per_day }

pub fn add_routes(edit router: access.Router) {
  router.query("GET /requirements", show_requirements)
  router.change("PUT /requirements", set_requirements)
}

pub type Hours = Int where 0 <= it <= 100_000
pub type DailyCap = Int where 1 <= it <= minutes_per_day

pub data Requirements { total_hours: Hours, night_hours: Hours, daily_cap_minutes: DailyCap }
  where night_hours <= total_hours, "night_hours is a part of total_hours, so it can't be more"

pub Requirements is Json, Row

// There are no defaults, since a guess could tell a learner that they're ready when they aren't.
pub fn current(edit tx: Tx) -> Requirements {
  tx.one<Requirements>("select * from {access.requirements()}") else fail error.conflict(
    "An administrator hasn't set the requirements yet.",
    code: "requirements_not_set",
  )
}

data CertifiedRow is Row { learner_id: Int, required: Requirements }

// Returns the requirements on each learner's valid certificate, which take the place of the
// school's. A learner who has none is left out.
pub fn of_certified(edit tx: Tx, user: User, learner_ids: [Int]) -> Map<Int, Requirements> {
  rows = tx.all<CertifiedRow>("""
    select learner_id, total_hours, night_hours, daily_cap_minutes
    from {access.visible_certificates(user)}
    where learner_id = any({learner_ids}) and status = 'valid'
    """)
  Map.of(rows, row => (row.learner_id, row.required))
}

fn show_requirements(_: User, edit tx: Tx) -> Requirements { current(edit tx) }

fn set_requirements(admin: Admin, edit tx: Tx, new: Requirements) -> Requirements {
  _ = tx.insert_all(access.requirements_for_admin(admin), [new], """
    (is_only_row) do update set total_hours = excluded.total_hours,
      night_hours = excluded.night_hours, daily_cap_minutes = excluded.daily_cap_minutes
    """)
  new
}
