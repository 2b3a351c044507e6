// When a lesson may be said to have taken place.
import error

// Anything longer is a mistake in a date.
const longest_lesson = 24h

pub type Refusal = not_whole_minutes | not_in_order | too_long | too_old | not_over

pub table Refusal.message(self) -> error.Sentence {
  :not_whole_minutes => "A lesson has to start and end on a whole minute."
  :not_in_order      => "A lesson has to end after it starts."
  :too_long          => "A lesson can't last more than 24 hours."
  :too_old           => "A lesson can't start before 1970."
  :not_over          => "A lesson can only be recorded once it's over."
}

// Returns the lesson's length in minutes, or fails with a Refusal.
pub fn checked_minutes(starts_at: Moment, ends_at: Moment, now: Moment) -> Size {
  // Nobody is credited with time that hasn't passed.
  claim if succeeds {
    ends_at <= now and result * 60_000_000 == (ends_at - starts_at).micros()
  }

  if starts_at < Moment.epoch() { fail Refusal.too_old }
  if ends_at <= starts_at { fail Refusal.not_in_order }
  if ends_at > now { fail Refusal.not_over }
  if ends_at - starts_at > longest_lesson { fail Refusal.too_long }
  if not (is_whole_minute(starts_at) and is_whole_minute(ends_at)) {
    fail Refusal.not_whole_minutes
  }

  (ends_at - starts_at).seconds() / 60
}

fn is_whole_minute(moment: Moment) -> Bool { moment.micros() % 1m.micros() == 0 }
