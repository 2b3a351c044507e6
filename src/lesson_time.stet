// When a lesson may be said to have taken place.
import error

// Anything longer is a mistake in a date.
const longest_lesson = 24h

pub type Refusal = not_whole_minutes | not_in_order | too_long | too_old | not_over

pub table Refusal.message(self) -> error.Sentence {
  :not_whole_minutes => "A lesson has to start and end on a whole minute."
  :not_in_order      => "A lesson has to end after it starts."
  :too_long          => "A lesson can't last more than 24 hours."
  :too_old           => "A lesson can't start before 1970."
  :not_over          => "A lesson can only be recorded once it's over."
}

// Returns the lesson's length in minutes, or fails with a Refusal.
pub fn checked_minutes(starts_at: Moment, ends_at: Moment, now: Moment) -> Size {
  // A real lesson is never turned away, and a refusal names something that's wrong with it.
  claim succeeds == every refusal: Refusal { not refusal.applies(starts_at, ends_at, now) }
  claim every refusal: Refusal {
    if fails refusal { refusal.applies(starts_at, ends_at, now) }
  }

  // Nobody is credited with time that hasn't passed.
  claim if succeeds {
    ends_at <= now and result * 60_000_000 == (ends_at - starts_at).micros()
  }

  if starts_at < Moment.epoch() { fail Refusal.too_old }
  if ends_at <= starts_at { fail Refusal.not_in_order }
  if ends_at > now { fail Refusal.not_over }
  if ends_at - starts_at > longest_lesson { fail Refusal.too_long }
  if not (is_whole_minute(starts_at) and is_whole_minute(ends_at)) {
    fail Refusal.not_whole_minutes
  }

  (ends_at - starts_at).seconds() / 60
}

fn is_whole_minute(moment: Moment) -> Bool { moment.micros() % 1m.micros() == 0 }

// ## What the claims mean

// This has the limits from README.md written out, so that a slip in the code's doesn't change them.
spec fn Refusal.applies(self, starts_at: Moment, ends_at: Moment, now: Moment) -> Bool {
  (start, end, minute) = (starts_at.micros(), ends_at.micros(), 60_000_000)
  match self {
    :not_whole_minutes => start % minute != 0 or end % minute != 0
    :not_in_order => end <= start
    :too_long => end - start > 24 * 60 * minute
    :too_old => start < 0
    :not_over => end > now.micros()
  }
}
