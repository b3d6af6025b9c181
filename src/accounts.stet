// Staff add accounts, and hand out their tokens. An official serves at one booth, for good.
import error
import json { Json }
import sql { Row }
import server/auth
import server/db { Page, Tx }
import server/http { Created, SignedIn }
import server/row
import server/row_ids { Id }
import server/verbs { Verbs }
import ./access { Accounts, Login, Role, Staff }
import ./booths
import ./sites { Name, Paging }

pub fn add_routes(edit router: http.Router<Login>) {
  router.change("POST /accounts", add_account)
  router.read("GET /accounts", list_accounts)
  router.read("GET /me", show_own_account)

  // A token is never stored, so a retry can't be sent the same one. It gets a new one.
  router.change("POST /accounts/:id/token", replace_token, key: :ignored)
}

data NewAccount is Json { name: Name, role: Role, booth_id: Int? = none }
data Account is Json, Row { id: Id<Accounts>, name: Text, role: Role, booth_id: Int? }

fn add_account(staff: Staff, edit tx: Tx, new: NewAccount) -> Created<Account> {
  if (new.role is :official) != (new.booth_id is not none) {
    fail error.bad_request("an official needs a booth_id, and nobody else may have one")
  }

  if new.booth_id is some(booth_id) { _ = booths.find(edit tx, booth_id) }
  added = tx.execute_one<Account>("""
    insert into {access.accounts_for_staff(staff)} (name, role, booth_id)
    values ({new.name}, {new.role}, {new.booth_id}) returning *
    """)
  Created(row.required(added))
}

fn list_accounts(staff: Staff, paging: Paging) -> Page<Account> {
  db.page<Account>(access.accounts_for_staff(staff), "id", paging.page())
}

fn show_own_account(caller: SignedIn<Login>) -> Account {
  row.required(db.one<Account>("select * from {access.own_account(caller)}"))
}

// The account's last token stops working.
fn replace_token(staff: Staff, edit tx: Tx, id: Int) -> http.Response {
  if id == access.admin_id {
    fail error.forbidden("the admin's token is set by ADMIN_TOKEN", code: "admin_token")
  }

  token = auth.new_token()
  tx.must_change(
    "update {access.accounts_for_staff(staff)} set token_hash = {token.hash} where id = {id}"
  )
  http.json_with_token(201, "token", token)
}
