// Which rows a caller may reach. A statement can only name a table through one of these functions,
// so a handler can't forget whose rows they are. The two parts find out whose a request's token is,
// and hold it through a write.
part sign_in, token_locks

import error
import json { Json }
import sql { Row }
import server/db { Tx }
import server/http { SignedIn }
import server/row_ids { Id }
import server/tables
import server/verbs { Caller }
import ./certificate_views { Verification }

// ## Callers
// A handler's first parameter is a User, an Instructor, an Admin or a TokenAdmin. Each is admitted
// as a User first, so every write holds its token. Only the check of a certificate's code is open
// to anyone.

// The library knows a role by its position, and lets the last one use an Admin's routes.
pub type Role = learner | instructor | admin
pub Role is Json
pub Role is Row

pub type Router = http.Router<Bearer>

// Anyone who has signed in.
pub check User { pub readonly id: Int, pub readonly role: Role }

pub User is Caller<Bearer> {
  checks = []
  fn admit(take by: SignedIn<Bearer>, given: Sent, edit tx: Tx) -> User {
    if given.request.may_write() { hold_token(edit tx, by.id) }
    User { id: by.id.account_id, role: Role.all[by.role] }
  }
}

data Sent { request: http.Request }

pub check Instructor { pub readonly user: User }

pub Instructor is Caller<Bearer> {
  checks = ["instructor"]
  fn admit(take by: SignedIn<Bearer>, given: Sent, edit tx: Tx) -> Instructor {
    user = User.admit(by, given, edit tx)
    if user.role != :instructor { fail error.forbidden("Only an instructor can do that.") }
    Instructor { user }
  }
}

pub check Admin { pub readonly user: User }

pub Admin is Caller<Bearer> {
  checks = []
  fn admit(take by: http.Staff<Bearer>, given: Sent, edit tx: Tx) -> Admin {
    Admin { user: User.admit(http.caller_of_staff(by), given, edit tx) }
  }
}

// An administrator who is issuing or revoking the token of the account in the path. That account's
// writes have ended, and its next ones wait for this one.
pub check TokenAdmin { pub readonly admin: Admin, pub readonly account_id: Int }

data SentForAccount { id: Int, request: http.Request }

pub TokenAdmin is Caller<Bearer> {
  checks = []
  fn admit(take by: http.Staff<Bearer>, given: SentForAccount, edit tx: Tx) -> TokenAdmin {
    // The two accounts are locked in order of id, so that these requests can't deadlock.
    is_caller_first = by.id.account_id < given.id
    if not is_caller_first { stop_writes_of(edit tx, given.id) }
    admin = Admin.admit(by, Sent { request: given.request }, edit tx)
    if is_caller_first { stop_writes_of(edit tx, given.id) }
    TokenAdmin { admin, account_id: given.id }
  }
}

// ## Accounts

pub type Accounts {}

Accounts is tables.Shared {
  name = "account"
  fixed = ["role"]
}

pub Accounts is row_ids.Table {
  Key = Int
  fn column() -> row_ids.Column { Accounts.whole().ids_in("id") }
}

// Everyone sees their own account. An instructor also sees the learners, to record their lessons,
// and a learner sees the instructors, to know whose lesson they're signing.
pub fn visible_accounts(user: User) -> sql.Rows<Accounts> {
  match user.role {
    :learner => Accounts.rows().where("id = {user.id} or role = 'instructor'").read_only()
    :instructor => Accounts.rows().where("id = {user.id} or role = 'learner'").read_only()
    :admin => Accounts.rows().read_only()
  }
}

// The learners whose hours this user may see. An instructor sees nobody's, since hours are made up
// of other instructors' lessons too.
pub fn learners_with_visible_hours(user: User) -> sql.Rows<Accounts> {
  learners = Accounts.rows().where("role = 'learner'").read_only()
  if user.role == :admin { learners } else { learners.where("id = {user.id}") }
}

pub fn accounts_for_admin(_: Admin) -> sql.Writable<Accounts, sql.Everyone> { Accounts.rows() }

data TokenOwner is Row { id: Int, role: Role }

fn owner_of_token(hash: [u8; 32]) -> TokenOwner? {
  Accounts.whole().find_by_token<TokenOwner>("token_hash", hash)
}

// The bearer's account, if it still has their token. It's none for ADMIN_TOKEN, which isn't stored.
fn holder_of(bearer: Bearer) -> sql.Writable<Accounts, sql.Everyone>? {
  Accounts.rows().where("id = {bearer.account_id} and token_hash = {try bearer.token_hash}")
}

// ## Locations and requirements
// Anyone who has signed in may read these, and only an administrator changes them.

pub type Locations {}

Locations is tables.Shared {
  name = "location"
  fixed = ["time_zone"]
}

pub Locations is row_ids.Table {
  Key = Int
  fn column() -> row_ids.Column { Locations.whole().ids_in("id") }
}

pub fn locations() -> sql.Rows<Locations> { Locations.rows().read_only() }
pub fn locations_for_admin(_: Admin) -> sql.Writable<Locations, sql.Everyone> { Locations.rows() }

pub type SunTimes {}
SunTimes is tables.Shared { name = "sun_time" }

pub fn sun_times() -> sql.Rows<SunTimes> { SunTimes.rows().read_only() }
pub fn sun_times_for_admin(_: Admin) -> sql.Writable<SunTimes, sql.Everyone> { SunTimes.rows() }

pub type RequirementsRow {}
RequirementsRow is tables.Shared { name = "requirements" }

pub fn requirements() -> sql.Rows<RequirementsRow> { RequirementsRow.rows().read_only() }

pub fn requirements_for_admin(_: Admin) -> sql.Writable<RequirementsRow, sql.Everyone> {
  RequirementsRow.rows()
}

// ## Lessons

pub type Lessons {}

Lessons is tables.Shared {
  name = "lesson"
  fixed = ["learner_id", "instructor_id", "location_id", "starts_at", "ends_at"]
}

pub Lessons is row_ids.Table {
  Key = Int
  fn column() -> row_ids.Column { Lessons.whole().ids_in("id") }
}

// The lessons that this user took part in, or all of them for an administrator.
pub fn lessons_of(user: User) -> sql.Writable<Lessons, sql.Everyone> {
  match user.role {
    :learner => Lessons.rows().restrict_to("learner_id = {user.id}")
    :instructor => Lessons.rows().restrict_to("instructor_id = {user.id}")
    :admin => Lessons.rows()
  }
}

pub type Stretches {}

Stretches is tables.OfParent {
  name = "stretch"
  Parent = Lessons
  parent_column = "lesson_id"
}

pub fn stretches_of(user: User) -> sql.Writable<Stretches, sql.Children> {
  Stretches.under(lessons_of(user).as_parents()).writable()
}

pub type Signatures {}

Signatures is tables.OfParent {
  name = "signature"
  Parent = Lessons
  parent_column = "lesson_id"
}

pub fn signatures_of(user: User) -> sql.Writable<Signatures, sql.Children> {
  Signatures.under(lessons_of(user).as_parents()).writable()
}

// ## Certificates

pub type Certificates {}
Certificates is tables.Shared { name = "certificate" }

pub Certificates is row_ids.Table {
  Key = Int
  fn column() -> row_ids.Column { Certificates.whole().ids_in("id") }
}

// A certificate shows hours, so only its learner and the administrators see it.
pub fn visible_certificates(user: User) -> sql.Rows<Certificates> {
  certificates = Certificates.rows().read_only()
  if user.role == :admin { certificates } else { certificates.where("learner_id = {user.id}") }
}

// This takes a User because a void may withdraw a certificate, and that route isn't only for
// administrators.
pub fn certificates_for_admin(user: User) -> sql.Writable<Certificates, sql.Everyone> {
  if user.role != :admin { fail error.forbidden() }
  Certificates.rows()
}

// This is all that a caller with no token can reach. The name is the certificate's own, since the
// account's may have been corrected after it was issued.
pub fn certificate_with_code(code: Str) -> sql.Rows<Verification> {
  """
    select hours -> 'learner' ->> 'name' as learner_name, issued_at,
      total_hours, night_hours, daily_cap_minutes, status, withdrawn_at
    from {Certificates.rows()} where code = {code}
    """
}
