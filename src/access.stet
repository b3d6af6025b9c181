// Who is calling, and which rows they may reach. A statement can only take a table from here.
import error
import json { Json }
import keys
import sql { Row }
import server/auth
import server/db { Tx }
import server/http { SignedIn }
import server/row_ids
import server/tables
import server/verbs

// ## Callers

// In order of rank, since the library knows a role by its number.
pub type Role = observer | official | staff
pub Role is Json
pub Role is Row

// A migration adds this account, which is staff.
pub const admin_id = 1

// Who signed in, and by which stored token. The admin has none.
pub type Login { account_id: Int, token_hash: [u8; 32]? }

data TokenOwner is Row { id: Int, role: Role }

// The admin's token is a setting. Every other is stored, as its hash.
pub fn sign_in(request: http.SignInRequest, admin_token: keys.Key) -> auth.SignIn<Login> {
  proof = auth.verify_key("ADMIN_TOKEN", request.bearer(), admin_token) catch e {
    return auth.key_unavailable(e)
  }

  if proof is not none {
    admin = Login { account_id: admin_id, token_hash: none }
    return auth.by_proof_lookup_with_id(proof, _ => :found(admin, Int(Role.staff)), account_id)
  }

  auth.by_hash_with_id(request.bearer(), find_login, account_id)
}

fn find_login(take hash: [u8; 32]) -> auth.LookupResult<Login> {
  owner = Accounts.whole().find_by_token<TokenOwner>("token_hash", hash) else return :unknown
  :found(Login { account_id: owner.id, token_hash: hash }, Int(owner.role))
}

fn account_id(login: Login) -> Text { "{login.account_id}" }

data Assignment is Row { booth_id: Int? }

// Signing in comes before the transaction, and the token may have been replaced since. So every
// caller who can write is admitted through this.
fn current_assignment(edit tx: Tx, by: SignedIn<Login>) -> Assignment {
  tx.one<Assignment>("""
    select booth_id from {own_account(by)} where token_hash is not distinct from {by.id.token_hash}
    """)
    else fail error.new(401, code: "token_replaced")
}

// Staff set up sites, booths and accounts.
pub check Staff {}

pub Staff is verbs.Caller<Login> {
  checks = ["staff"]
  role = Int(Role.staff)
  fn admit(take by: SignedIn<Login>, _: (), edit tx: Tx) -> Staff {
    _ = current_assignment(edit tx, by)
    Staff {}
  }
}

// An official of the booth that the path names. Staff aren't officials.
pub check Official { pub readonly id: Int, pub readonly booth_id: Int }

data AtBooth { booth_id: Int }

pub Official is verbs.Caller<Login> {
  checks = ["official of the booth"]
  fn admit(take by: SignedIn<Login>, given: AtBooth, edit tx: Tx) -> Official {
    if current_assignment(edit tx, by).booth_id != given.booth_id {
      fail error.forbidden("only this booth's officials may do that")
    }

    Official { id: by.id.account_id, booth_id: given.booth_id }
  }
}

// ## Tables
// Everyone who is signed in may read every site, booth, revision and recount.

pub type Sites {}
Sites is tables.Shared { name = "site" }

pub Sites is row_ids.Table {
  Key = Int
  fn column() -> row_ids.Column { Sites.whole().ids_in("id") }
}

pub fn sites() -> sql.Rows<Sites> { Sites.rows().read_only() }
pub fn sites_for_staff(_: Staff) -> sql.Writable<Sites, sql.Everyone> { Sites.rows() }

pub type Booths {}

Booths is tables.Shared {
  name = "booth"
  fixed = ["site_id", "elections"]
}

pub Booths is row_ids.Table {
  Key = Int
  fn column() -> row_ids.Column { Booths.whole().ids_in("id") }
}

pub fn booths() -> sql.Rows<Booths> { Booths.rows().read_only() }
pub fn booths_for_staff(_: Staff) -> sql.Writable<Booths, sql.Everyone> { Booths.rows() }

pub type Accounts {}

Accounts is tables.Shared {
  name = "account"
  fixed = ["name", "role", "booth_id"]
}

pub Accounts is row_ids.Table {
  Key = Int
  fn column() -> row_ids.Column { Accounts.whole().ids_in("id") }
}

pub fn own_account(caller: SignedIn<Login>) -> sql.Rows<Accounts> {
  Accounts.rows().where("id = {caller.id.account_id}").read_only()
}

pub fn accounts_for_staff(_: Staff) -> sql.Writable<Accounts, sql.Everyone> { Accounts.rows() }

pub data AccountName is Row { id: Int, name: Text }

// These are for showing who signed a revision or a recount.
pub fn names() -> sql.Rows<AccountName> { "select id, name from {Accounts.rows()}" }

pub type Revisions {}
Revisions is tables.Shared { name = "revision" }

pub fn revisions() -> sql.Rows<Revisions> { Revisions.rows().read_only() }

// These are the ones that the official entered.
pub fn Official.revisions(self) -> sql.Writable<Revisions, sql.Everyone> {
  Revisions.rows().restrict_to("booth_id = {@booth_id} and entered_by = {@id}")
}

pub type Tallies {}
Tallies is tables.Shared { name = "tally" }

pub fn tallies() -> sql.Rows<Tallies> { Tallies.rows().read_only() }

pub fn Official.tallies(self) -> sql.Writable<Tallies, sql.Everyone> {
  Tallies.rows().restrict_to("booth_id = {@booth_id}")
}

pub type Confirmations {}
Confirmations is tables.Shared { name = "confirmation" }

pub fn confirmations() -> sql.Rows<Confirmations> { Confirmations.rows().read_only() }

pub fn Official.confirmations(self) -> sql.Writable<Confirmations, sql.Everyone> {
  Confirmations.rows().restrict_to("booth_id = {@booth_id} and confirmed_by = {@id}")
}

pub type Recounts {}
Recounts is tables.Shared { name = "recount" }

pub fn recounts() -> sql.Rows<Recounts> { Recounts.rows().read_only() }

// These are the ones that the official made.
pub fn Official.recounts(self) -> sql.Writable<Recounts, sql.Everyone> {
  Recounts.rows().restrict_to("booth_id = {@booth_id} and counted_by = {@id}")
}

pub type Closures {}
Closures is tables.Shared { name = "closure" }

pub fn closures() -> sql.Rows<Closures> { Closures.rows().read_only() }

pub fn Official.closures(self) -> sql.Writable<Closures, sql.Everyone> {
  Closures.rows().restrict_to("booth_id = {@booth_id} and closed_by = {@id}")
}
