// The routes for learners, instructors and administrators, and for their tokens.
import error
import json { Json }
import sql { Row }
import server/auth
import server/db { Page, Tx }
import server/http { Created }
import server/owned
import server/row
import server/row_ids { Id }
import server/verbs { Verbs }
import ./access { Accounts, Admin, Role, TokenAdmin, User }
import ./fields { Name, NewName }
import ./no_fields { NoFields }
import ./query_parameters

pub fn add_routes(edit router: access.Router) {
  router.read("GET /me", show_own_account)
  router.read("GET /accounts", list_accounts)
  router.change("POST /accounts", add_account)
  router.change("PATCH /accounts/:id", rename_account)

  // A token is never stored, so a retry can't be sent the same one. It gets a new one.
  router.change("POST /accounts/:id/token", replace_token, key: :ignored)
  router.change("DELETE /accounts/:id/token", revoke_token)
}

data Account is Json, Row { id: Id<Accounts>, name: Text, role: Role }

fn show_own_account(user: User) -> Account {
  row.required(db.find<Account>(access.visible_accounts(user), user.id))
}

data Filter is http.Query { role: Role? = none }

pub const list_parameters = query_parameters.of_list("/accounts", ["role"])

fn list_accounts(user: User, filter: Filter, paging: owned.Wanted<100>) -> Page<Account> {
  var accounts = access.visible_accounts(user)
  if filter.role is some(role) { accounts = accounts.where("role = {role}") }
  db.page<Account>(accounts, "id", paging.page())
}

data NewAccount is Json { name: Name, role: Role }

fn add_account(admin: Admin, edit tx: Tx, new: NewAccount) -> Created<Account> {
  Created(row.required(tx.execute_one<Account>("""
    insert into {access.accounts_for_admin(admin)} (name, role) values ({new.name}, {new.role})
    returning *
    """)))
}

// Everything but a certificate reads the name from this row, so nothing else has to change.
fn rename_account(admin: Admin, edit tx: Tx, id: Int, new: NewName) -> Account {
  error.found(
    tx.execute_one<Account>(
      "update {access.accounts_for_admin(admin)} set name = {new.name} where id = {id} returning *"
    )
  )
}

// The account's last token stops working.
fn replace_token(caller: TokenAdmin, edit tx: Tx, _: NoFields) -> http.Response {
  token = auth.new_token()
  save_token(edit tx, caller, token.hash)
  http.json_with_token(201, "token", token)
}

// This is how someone leaves the school. Their account stays, since their lessons are evidence.
fn revoke_token(caller: TokenAdmin, edit tx: Tx, _: NoFields) { save_token(edit tx, caller, none) }

fn save_token(edit tx: Tx, caller: TokenAdmin, hash: [u8; 32]?) {
  if caller.account_id == access.first_admin_id {
    fail error.conflict(
      "This account's token is a setting. To replace it, change ADMIN_TOKEN.",
      code: "token_is_setting",
    )
  }

  accounts = access.accounts_for_admin(caller.admin)
  tx.must_change("update {accounts} set token_hash = {hash} where id = {caller.account_id}")
}
