// The engineer adds accounts, and hands out and revokes their tokens.
import error
import json { Json }
import sql { Row }
import server/auth
import server/db { Page, Tx }
import server/http { Created }
import server/verbs { Verbs }
import ./access { Bearer, Engineer, Role }
import ./api { Added, Paging }
import ./rules/units { Name }

pub fn add_routes(edit router: http.Router<Bearer>) {
  router.read("GET /accounts", list_accounts)
  router.change("POST /accounts", add_account)

  // A token is never stored, so a retry can't be sent the same one. It gets a new one.
  router.change("POST /accounts/:id/token", replace_token, key: :ignored)
  router.change("DELETE /accounts/:id/token", revoke_token)
}

data Account is Json, Row { id: Int, name: Text, role: Role }

fn list_accounts(engineer: Engineer, paging: Paging) -> Page<Account> {
  db.page<Account>(access.accounts(engineer), "id", paging.page())
}

data NewAccount is Json { name: Name, role: Role }

fn add_account(engineer: Engineer, edit tx: Tx, new: NewAccount) -> Created<Added> {
  api.created(tx.execute_one<Added>("""
    insert into {access.accounts(engineer)} (name, role) values ({new.name}, {new.role})
    returning id
    """))
}

// A second token for the admin would go unnoticed, since the first would still work.
fn check_not_admin(id: Int) {
  if id == access.admin_id {
    fail error.conflict("the admin's only token is the setting ADMIN_TOKEN", code: "admin_token")
  }
}

// A request can outlast its token by a second or two, and a new token would make that permanent.
// The lock makes whoever is ending the token wait, since a serializable read alone could be
// overtaken.
fn hold_own_token(engineer: Engineer, edit tx: Tx) {
  if engineer.id.account_id == access.admin_id { return }

  own = tx.one<Int>("""
    select id from {access.accounts(engineer)} where token_hash = {engineer.id.token_hash}
    for no key update
    """)
  if own is none { fail error.new(401, "that token was replaced or revoked") }
}

// The account's last token stops working.
fn replace_token(engineer: Engineer, edit tx: Tx, id: Int) -> http.Response {
  hold_own_token(engineer, edit tx)
  check_not_admin(id)
  token = auth.new_token()
  tx.must_change("update {access.accounts(engineer)} set token_hash = {token.hash} where id = {id}")
  http.json_with_token(201, "token", token)
}

fn revoke_token(engineer: Engineer, edit tx: Tx, id: Int) {
  check_not_admin(id)
  tx.must_change("update {access.accounts(engineer)} set token_hash = null where id = {id}")
}
