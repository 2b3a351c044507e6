// Whether a lesson earns credit: who has signed it, and whether it has been voided.
import json { Json }
import sql { Row }

pub data Standing is Row {
  instructor_signed_at: Moment?,
  learner_signed_at: Moment?,
  voided_at: Moment?,
}

pub Standing is Json { writes_null = true }

pub type Status = pending | cosigned | void
pub Status is Json

pub fn Standing.status(self) -> Status {
  if @voided_at is not none { return :void }
  if @instructor_signed_at is none or @learner_signed_at is none { :pending } else { :cosigned }
}
