// A learner's hours, as their route shows them and a certificate keeps them.
import error
import format
import json { Json }
import server/db { Tx }
import server/verbs { Verbs }
import ./access { User }
import ./credit { DateCredit, Entry, Totals }
import ./logbooks { Learner }
import ./requirements { Requirements }

pub fn add_routes(edit router: access.Router) {
  router.query("GET /learners/:id/hours", show_hours)
}

pub data HoursView is Json {
  learner: Learner,
  requirements: Requirements,
  totals: format.Flat<Totals>,
  dates: List<DateCredit>,
}

fn show_hours(user: User, edit tx: Tx, id: Int) -> HoursView {
  // The reply has what this learner's entries earn, under the requirements that it shows.
  claim if succeeds {
    any logbooks.entries_of(_, _, learner_id) returned entries {
      learner_id == id and shows_what_is_earned(result, entries)
    }
  }

  // Those are their valid certificate's, or else the school's.
  claim if succeeds {
    any requirements.current(_) returned of_school {
      any requirements.of_certified(_, _, _) returned certified {
        result.requirements == (certified.get(id) else of_school)
      }
    }
  }

  hours_and_entries(edit tx, user, id).0
}

// Returns a learner's hours, and the entries that they were worked out from.
pub fn hours_and_entries(edit tx: Tx, user: User, id: Int) -> (HoursView, List<Entry>) {
  learner = error.found(tx.find<Learner>(access.learners_with_visible_hours(user), id))
  of_school = requirements.current(edit tx)
  required = requirements.of_certified(edit tx, user, [id]).get(id) else of_school
  entries = logbooks.entries_of(edit tx, user, id)
  dates = credit.by_date(entries, required.daily_cap_minutes)
  view = HoursView {
    learner,
    requirements: required,
    totals: format.Flat(credit.totals(dates, required)),
    dates,
  }

  (view, entries)
}

// ## What the claims mean

spec fn shows_what_is_earned(view: HoursView, entries: [Entry]) -> Bool {
  (totals, required) = (view.totals.value, view.requirements)
  night = credit.night_earned(entries, required.daily_cap_minutes)
  all = credit.all_earned(entries, required.daily_cap_minutes)
  totals.night_minutes == night
    and totals.day_minutes == all - night
    and totals.total_minutes == all
    and totals.night_minutes_lacking == max(required.night_hours * 60 - night, 0)
    and totals.total_minutes_lacking == max(required.total_hours * 60 - all, 0)
    and totals.is_complete
      == (night >= required.night_hours * 60 and all >= required.total_hours * 60)
}
