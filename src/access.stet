// Who is calling, and which rows they may reach. A statement can only take a table from here.
import error
import json { Json }
import keys
import sql { Row }
import server/auth
import server/db { Tx }
import server/http { SignedIn, Staff }
import server/row_ids
import server/tables
import server/verbs

// ## Callers

// In order of rank, since the library knows a role by its number.
pub type Role = observer | official | staff
pub Role is Json
pub Role is Row

// A migration adds this account, which is staff.
pub const admin_id = 1

data TokenOwner is Row { id: Int, role: Role }

// The admin's token is a setting. Every other is stored, as its hash.
pub fn sign_in(request: http.SignInRequest, admin_token: keys.Key) -> auth.SignIn<Text> {
  proof = auth.verify_key("ADMIN_TOKEN", request.bearer(), admin_token) catch e {
    return auth.key_unavailable(e)
  }

  if proof is not none {
    return auth.by_proof_lookup(proof, _ => :found("{admin_id}", Int(Role.staff)))
  }

  auth.by_hash(request.bearer(), hash => {
    owner = Accounts.whole().find_by_token<TokenOwner>("token_hash", hash) else return :unknown
    :found("{owner.id}", Int(owner.role))
  })
}

// An official of the booth that the path names. Staff aren't officials.
pub check Official { pub readonly id: Int, pub readonly booth_id: Int }

data AtBooth { booth_id: Int }

pub Official is verbs.Caller<Text> {
  checks = ["official of the booth"]
  fn admit(take by: SignedIn<Text>, given: AtBooth, edit tx: Tx) -> Official {
    id = tx.one<Int>("select id from {own_account(by)} where booth_id = {given.booth_id}")
      else fail error.forbidden("only this booth's officials may do that")
    Official { id, booth_id: given.booth_id }
  }
}

// ## Tables
// Everyone who is signed in may read every site, booth and revision.

pub type Sites {}
Sites is tables.Shared { name = "site" }

pub Sites is row_ids.Table {
  Key = Int
  fn column() -> row_ids.Column { Sites.whole().ids_in("id") }
}

pub fn sites() -> sql.Rows<Sites> { Sites.rows().read_only() }
pub fn sites_for_staff(_: Staff<Text>) -> sql.Writable<Sites, sql.Everyone> { Sites.rows() }

pub type Booths {}

Booths is tables.Shared {
  name = "booth"
  fixed = ["site_id", "elections"]
}

pub Booths is row_ids.Table {
  Key = Int
  fn column() -> row_ids.Column { Booths.whole().ids_in("id") }
}

pub fn booths() -> sql.Rows<Booths> { Booths.rows().read_only() }
pub fn booths_for_staff(_: Staff<Text>) -> sql.Writable<Booths, sql.Everyone> { Booths.rows() }

pub type Accounts {}

Accounts is tables.Shared {
  name = "account"
  fixed = ["name", "role", "booth_id"]
}

pub Accounts is row_ids.Table {
  Key = Int
  fn column() -> row_ids.Column { Accounts.whole().ids_in("id") }
}

pub fn own_account(caller: SignedIn<Text>) -> sql.Rows<Accounts> {
  id = caller.id.to_int() else panic("sign_in only gives out accounts' ids")
  Accounts.rows().where("id = {id}").read_only()
}

pub fn accounts_for_staff(_: Staff<Text>) -> sql.Writable<Accounts, sql.Everyone> {
  Accounts.rows()
}

pub data AccountName is Row { id: Int, name: Text }

// These are for showing who signed a revision.
pub fn names() -> sql.Rows<AccountName> { "select id, name from {Accounts.rows()}" }

pub type Revisions {}
Revisions is tables.Shared { name = "revision" }

pub fn revisions() -> sql.Rows<Revisions> { Revisions.rows().read_only() }

pub fn Official.revisions(self) -> sql.Writable<Revisions, sql.Everyone> {
  Revisions.rows().restrict_to("booth_id = {@booth_id} and entered_by = {@id}")
}

pub type Tallies {}
Tallies is tables.Shared { name = "tally" }

pub fn tallies() -> sql.Rows<Tallies> { Tallies.rows().read_only() }

pub fn Official.tallies(self) -> sql.Writable<Tallies, sql.Everyone> {
  Tallies.rows().restrict_to("booth_id = {@booth_id}")
}

pub type Confirmations {}
Confirmations is tables.Shared { name = "confirmation" }

pub fn confirmations() -> sql.Rows<Confirmations> { Confirmations.rows().read_only() }

pub fn Official.confirmations(self) -> sql.Writable<Confirmations, sql.Everyone> {
  Confirmations.rows().restrict_to("booth_id = {@booth_id} and confirmed_by = {@id}")
}
