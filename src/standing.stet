// How far a lesson has got toward earning credit.
import json { Json }
import sql { Row }

pub data Standing is Row { instructor_signed_at: Moment?, learner_signed_at: Moment? }
pub Standing is Json { writes_null = true }

pub type Status = pending | cosigned
pub Status is Json

pub fn Standing.status(self) -> Status {
  if @instructor_signed_at is none or @learner_signed_at is none { :pending } else { :cosigned }
}
