// Who is calling, and which rows they may reach. A statement can only name a table through one of
// these functions, so a handler can't forget whose rows they are.

import error
import json { Json }
import keys
import sql { Row }
import server/auth
import server/http { SignedIn }
import server/row_ids { Id }
import server/tables
import server/verbs
import ./certificate_views { Verification }

// ## Callers
// A handler's first parameter is a User, an Instructor or an Admin. Only the check of a
// certificate's code is open to anyone.

// The library knows a role by its position, and lets the last one use an Admin's routes.
pub type Role = learner | instructor | admin
pub Role is Json
pub Role is Row

pub type Admin = http.Staff<Text>

// Anyone who has signed in.
pub check User { pub readonly id: Int, pub readonly role: Role }

pub User is verbs.Caller<Text> {
  checks = []
  fn admit(take by: SignedIn<Text>, _given: (), edit _tx: verbs.NoDatabase) -> User { user_of(by) }
}

pub check Instructor { pub readonly user: User }

pub Instructor is verbs.Caller<Text> {
  checks = ["instructor"]
  fn admit(take by: SignedIn<Text>, _given: (), edit _tx: verbs.NoDatabase) -> Instructor {
    user = user_of(by)
    if user.role != :instructor { fail error.forbidden("Only an instructor can do that.") }
    Instructor { user }
  }
}

pub fn as_user(admin: Admin) -> User { user_of(http.caller_of_staff(admin)) }

fn user_of(caller: SignedIn<Text>) -> User {
  id = caller.id.to_int() else panic("sign_in gives an account's id")
  User { id, role: Role.all[caller.role] }
}

// The first migration adds this account.
pub const first_admin_id = 1

data TokenOwner is Row { id: Int, role: Role }

// The first administrator's token is a setting. Every other is stored, as its hash.
pub fn sign_in(request: http.SignInRequest, admin_token: keys.Key) -> auth.SignIn<Text> {
  proof = auth.verify_key("ADMIN_TOKEN", request.bearer(), admin_token) catch e {
    return auth.key_unavailable(e)
  }

  if proof is not none {
    return auth.by_proof_lookup(proof, _ => :found("{first_admin_id}", Int(Role.admin)))
  }

  auth.by_hash(request.bearer(), hash => {
    owner = Accounts.whole().find_by_token<TokenOwner>("token_hash", hash) else return :unknown
    :found("{owner.id}", Int(owner.role))
  })
}

// ## Accounts

pub type Accounts {}

Accounts is tables.Shared {
  name = "account"
  fixed = ["role"]
}

pub Accounts is row_ids.Table {
  Key = Int
  fn column() -> row_ids.Column { Accounts.whole().ids_in("id") }
}

// Everyone sees their own account. An instructor also sees the learners, to record their lessons,
// and a learner sees the instructors, to know whose lesson they're signing.
pub fn visible_accounts(user: User) -> sql.Rows<Accounts> {
  match user.role {
    :learner => Accounts.rows().where("id = {user.id} or role = 'instructor'").read_only()
    :instructor => Accounts.rows().where("id = {user.id} or role = 'learner'").read_only()
    :admin => Accounts.rows().read_only()
  }
}

// The learners whose hours this user may see. An instructor sees nobody's, since hours are made up
// of other instructors' lessons too.
pub fn learners_with_visible_hours(user: User) -> sql.Rows<Accounts> {
  learners = Accounts.rows().where("role = 'learner'").read_only()
  if user.role == :admin { learners } else { learners.where("id = {user.id}") }
}

pub fn accounts_for_admin(_: Admin) -> sql.Writable<Accounts, sql.Everyone> { Accounts.rows() }

// ## Locations and requirements
// Anyone who has signed in may read these, and only an administrator changes them.

pub type Locations {}

Locations is tables.Shared {
  name = "location"
  fixed = ["time_zone"]
}

pub Locations is row_ids.Table {
  Key = Int
  fn column() -> row_ids.Column { Locations.whole().ids_in("id") }
}

pub fn locations() -> sql.Rows<Locations> { Locations.rows().read_only() }
pub fn locations_for_admin(_: Admin) -> sql.Writable<Locations, sql.Everyone> { Locations.rows() }

pub type SunTimes {}
SunTimes is tables.Shared { name = "sun_time" }

pub fn sun_times() -> sql.Rows<SunTimes> { SunTimes.rows().read_only() }
pub fn sun_times_for_admin(_: Admin) -> sql.Writable<SunTimes, sql.Everyone> { SunTimes.rows() }

pub type RequirementsRow {}
RequirementsRow is tables.Shared { name = "requirements" }

pub fn requirements() -> sql.Rows<RequirementsRow> { RequirementsRow.rows().read_only() }

pub fn requirements_for_admin(_: Admin) -> sql.Writable<RequirementsRow, sql.Everyone> {
  RequirementsRow.rows()
}

// ## Lessons

pub type Lessons {}

Lessons is tables.Shared {
  name = "lesson"
  fixed = ["learner_id", "instructor_id", "location_id", "starts_at", "ends_at"]
}

pub Lessons is row_ids.Table {
  Key = Int
  fn column() -> row_ids.Column { Lessons.whole().ids_in("id") }
}

// The lessons that this user took part in, or all of them for an administrator.
pub fn lessons_of(user: User) -> sql.Writable<Lessons, sql.Everyone> {
  match user.role {
    :learner => Lessons.rows().restrict_to("learner_id = {user.id}")
    :instructor => Lessons.rows().restrict_to("instructor_id = {user.id}")
    :admin => Lessons.rows()
  }
}

pub type Stretches {}

Stretches is tables.OfParent {
  name = "stretch"
  Parent = Lessons
  parent_column = "lesson_id"
}

pub fn stretches_of(user: User) -> sql.Writable<Stretches, sql.Children> {
  Stretches.under(lessons_of(user).as_parents()).writable()
}

pub type Signatures {}

Signatures is tables.OfParent {
  name = "signature"
  Parent = Lessons
  parent_column = "lesson_id"
}

pub fn signatures_of(user: User) -> sql.Writable<Signatures, sql.Children> {
  Signatures.under(lessons_of(user).as_parents()).writable()
}

// ## Certificates

pub type Certificates {}
Certificates is tables.Shared { name = "certificate" }

pub Certificates is row_ids.Table {
  Key = Int
  fn column() -> row_ids.Column { Certificates.whole().ids_in("id") }
}

// A certificate shows hours, so only its learner and the administrators see it.
pub fn visible_certificates(user: User) -> sql.Rows<Certificates> {
  certificates = Certificates.rows().read_only()
  if user.role == :admin { certificates } else { certificates.where("learner_id = {user.id}") }
}

// This takes a User because a void may withdraw a certificate, and that route isn't only for
// administrators.
pub fn certificates_for_admin(user: User) -> sql.Writable<Certificates, sql.Everyone> {
  if user.role != :admin { fail error.forbidden() }
  Certificates.rows()
}

// This is all that a caller with no token can reach. The name is the certificate's own, since the
// account's may have been corrected after it was issued.
pub fn certificate_with_code(code: Str) -> sql.Rows<Verification> {
  """
    select hours -> 'learner' ->> 'name' as learner_name, issued_at,
      total_hours, night_hours, daily_cap_minutes, status, withdrawn_at
    from {Certificates.rows()} where code = {code}
    """
}
