// The school that the tests of certificates start from. It's a NewSchool that requires 3 hours, 1
// at night, with a cap of 120, and in which Ann has had four lessons.
import ./new_school { NewSchool }
import ./school { Person, cosign, in_denver, record, sign }

pub data Denver {
  location: Int,
  ivy: Person,
  joe: Person,
  ann: Person,
  a: Int,
  b: Int,
  c: Int,
  d: Int,
}

// Ann has cosigned lessons A to C, and D lacks only her signature.
pub fn open_with_d_pending() -> Denver {
  NewSchool { location, ivy, joe, ann } = NewSchool()
  _ = school.set_requirements(3, 1, 120)

  d = record(joe, ann, location, in_denver("02T10:00"), in_denver("02T11:00")).int_at("id")
  _ = sign(joe, d)
  c = cosign(ivy, ann, location, in_denver("01T23:30"), in_denver("02T00:30"))
  b = cosign(joe, ann, location, in_denver("01T16:00"), in_denver("01T17:40"))
  a = cosign(ivy, ann, location, in_denver("01T10:00"), in_denver("01T11:00"))
  Denver { location, ivy, joe, ann, a, b, c, d }
}

pub fn open() -> Denver {
  given = open_with_d_pending()
  _ = sign(given.ann, given.d)
  given
}
