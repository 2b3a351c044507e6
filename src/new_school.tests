// A school that has no lessons yet. It requires 2 hours, 1 at night, with a cap of 60. Its location
// is Denver, where the sun is up from 07:00 to 17:00 on the first five days of December 2026.
import ./school { Person, add_instructor, add_learner, cosign, in_denver }

pub data NewSchool { location: Int, ivy: Person, joe: Person, ann: Person }

pub fn NewSchool.new() -> NewSchool {
  (ivy, joe, ann) = (add_instructor("Ivy"), add_instructor("Joe"), add_learner("Ann"))
  location = school.add_location("Denver", "America/Denver")
  dates = List.filled_by(5, i => "2026-12-0{i + 1}")
  _ = school.supply_sun(location, dates.map(date => date[..]), "07:00", "17:00")
  _ = school.set_requirements(2, 1, 60)
  NewSchool { location, ivy, joe, ann }
}

// Gives Ann three lessons that complete her hours, and go over the cap on both of their dates.
pub fn NewSchool.complete_hours(self) {
  for (from, to) in [("01T10:00", "01T11:00"), ("01T18:00", "01T19:00"), ("02T16:30", "02T17:45")] {
    _ = cosign(@ivy, @ann, @location, in_denver(from), in_denver(to))
  }
}
