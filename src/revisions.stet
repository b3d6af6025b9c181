// A revision is one entry of all of a booth's tallies. It's never changed, so a correction is a new
// revision, with the next number.
import error
import format { Flat }
import json { Json }
import sql { Row }
import server/db { Page, Tx }
import server/http { Created, SignedIn }
import server/row
import server/verbs { Verbs }
import ./access { Login, Official }
import ./booths
import ./papers { Tally }
import ./sites { Paging }

pub fn add_routes(edit router: http.Router<Login>) {
  router.change_then("POST /booths/:booth_id/revisions", enter, show_saved_revision)
  router.change_then(
    "POST /booths/:booth_id/revisions/:number/confirmation",
    confirm,
    show_saved_revision,
  )
  router.query("GET /booths/:booth_id/revisions", list_revisions)
  router.query("GET /booths/:booth_id/revisions/:number", show_revision)
}

// ## Reading

pub data Signature is Json, Row { official_id: Int, name: Text, at: Moment }

// Its tallies are in the booth's order of elections.
pub data Revision {
  booth_id: Int,
  number: Int,
  entered: Signature,
  confirmed: Signature?,
  closed: Signature?,
  tallies: List<Tally>,
}

// Who entered, confirmed or closed that booth's revision with this number.
data Signed is Row { booth_id: Int, number: Int, by: Signature }
data TallyRow is Row { booth_id: Int, revision: Int, tally: Tally }

fn Signed.is_of(self, booth_id: Int, number: Int) -> Bool {
  @booth_id == booth_id and @number == number
}

fn entries() -> sql.Rows<Signed> {
  """
    select booth_id, number, official.id as official_id, official.name, entered_at as at
    from {access.revisions()} join {access.names()} official on official.id = entered_by
    """
}

// A condition on `booth_id` and `revision`.
type Which {}

// Picks out the rows of the revisions that these entries made.
fn rows_of(wanted: [Signed]) -> sql.Fragment<Which> {
  (ids, numbers) = (wanted.map(entry => entry.booth_id), wanted.map(entry => entry.number))

  // The last line would do for one booth too, but Postgres takes longer over it.
  if ids.first() is some(id) and ids.all(each => each == id) {
    return "booth_id = {id} and revision = any({numbers})"
  }

  "(booth_id, revision) in (select * from unnest({ids}::bigint[], {numbers}::bigint[]))"
}

// Returns the revisions that these entries made.
fn load(edit tx: Tx, wanted: [Signed]) -> List<Revision> {
  if wanted.is_empty() { return [] }
  which = rows_of(wanted)
  rows = tx.all<TallyRow>("""
    select tally.* from {access.tallies()} join {access.booths()} on booth.id = booth_id
    where {which}
    order by array_position(booth.elections, election)
    """)
  confirmations = tx.all<Signed>("""
    select booth_id, revision as number, official.id as official_id, official.name, confirmed_at as at
    from {access.confirmations()} join {access.names()} official on official.id = confirmed_by
    where {which}
    """)
  closures = tx.all<Signed>("""
    select booth_id, revision as number, official.id as official_id, official.name, closed_at as at
    from {access.closures()} join {access.names()} official on official.id = closed_by
    where {which}
    """)

  wanted.map(entry => {
    (booth_id, number) = (entry.booth_id, entry.number)
    Revision {
      booth_id,
      number,
      entered: entry.by,
      confirmed: confirmations.first_where(signed => signed.is_of(booth_id, number))?.by,
      closed: closures.first_where(signed => signed.is_of(booth_id, number))?.by,
      tallies: rows.filter_map(row => {
        if row.booth_id == booth_id and row.revision == number { row.tally } else { none }
      }),
    }
  })
}

pub fn find(edit tx: Tx, booth_id: Int, number: Int) -> Revision? {
  wanted = tx.all<Signed>("""
    select * from {entries()} entry where booth_id = {booth_id} and number = {number}
    """)
  load(edit tx, wanted).first()
}

// Returns the latest revision of each of these booths that has one, by the booth's id.
pub fn latest_of_each(edit tx: Tx, booth_ids: [Int]) -> Map<Int, Revision> {
  wanted = tx.all<Signed>("""
    select entry.* from unnest({booth_ids}::bigint[]) as listed (id), lateral (
      select * from {entries()} entry where booth_id = listed.id order by number desc limit 1) entry
    """)

  var latest = Map<Int, Revision>()
  for revision in load(edit tx, wanted) { latest[revision.booth_id] = revision }
  latest
}

// This is 0 for a booth that has entered nothing.
pub fn latest_number(edit tx: Tx, booth_id: Int) -> Int {
  tx.one<Int>("""
    select number from {access.revisions()} where booth_id = {booth_id} order by number desc limit 1
    """)
    else 0
}

// ## Showing

data TallyView is Json { tally: Flat<Tally>, stock_gap: Int, box_gap: Int }

// A revision as a reply has it, with its balances worked out.
pub type RevisionView {
  number: Int,
  entered: Signature,
  confirmed: Signature?,
  closed: Signature?,
  is_balanced: Bool,
  tallies: List<TallyView>,
}

pub RevisionView is Json { writes_null = true }

pub fn Revision.view(self) -> RevisionView {
  claim (result.number, result.entered, result.confirmed, result.closed)
    == (@number, @entered, @confirmed, @closed)
  claim result.is_balanced == every tally in @tallies { papers.adds_up(tally.totals) }
  claim result.tallies.size == @tallies.size and every at, shown in result.tallies {
    totals = @tallies[at].totals
    shown.tally.value == @tallies[at]
      and totals.received + shown.stock_gap == totals.handed_out + totals.canceled
      and totals.handed_out + shown.box_gap == totals.found
  }

  RevisionView {
    number: @number,
    entered: @entered,
    confirmed: @confirmed,
    closed: @closed,
    is_balanced: papers.all_balance(@tallies),
    tallies: @tallies.map(tally => TallyView {
      tally: Flat(tally),
      stock_gap: tally.totals.stock_gap(),
      box_gap: tally.totals.box_gap(),
    }),
  }
}

fn list_revisions(
  _: SignedIn<Login>,
  edit tx: Tx,
  booth_id: Int,
  paging: Paging,
) -> Page<RevisionView> {
  _ = booths.find(edit tx, booth_id)
  page = tx.page<Signed>(entries().where("booth_id = {booth_id}"), "number", paging.page())
  listed = load(edit tx, page.items)
  Page { items: listed.map(revision => revision.view()), next: page.next }
}

fn show_revision(_: SignedIn<Login>, edit tx: Tx, booth_id: Int, number: Int) -> RevisionView {
  error.found(find(edit tx, booth_id, number)).view()
}

// ## Entering and confirming

// This only keeps a runaway client from filling the database. It's for each official, so that one
// who uses it up can't stop a colleague from correcting the booth's totals.
const max_revisions_each = 1_000

// `replaces` is the latest revision that the official has seen, or 0, so that nobody overwrites a
// colleague's correction unawares. There's no free text here, in which a voter could be named.
data NewRevision is Json { replaces: Int, tallies: List<Tally> }

// The number of the revision that a change is to reply with.
pub type SavedRevision = http.Noted<db.NoNote, Int>

fn enter(official: Official, edit tx: Tx, new: NewRevision) -> SavedRevision {
  booth_id = official.booth_id
  booth = booths.find(edit tx, booth_id)
  if new.tallies.map(tally => tally.election).sorted() != booth.elections.sorted() {
    fail error.bad_request("send one tally for each of the booth's elections", code: "elections")
  }

  require_latest(official, edit tx, new.replaces)
  entered = row.required(tx.one<Int>("select count(*) from {official.revisions()}"))
  if entered >= max_revisions_each {
    fail error.conflict("you've entered too many revisions", code: "too_many_revisions")
  }

  number = new.replaces + 1
  tx.execute("""
    insert into {official.revisions()} (booth_id, number, entered_by)
    values ({booth_id}, {number}, {official.id})
    """)
  rows = new.tallies.map(tally => TallyRow { booth_id, revision: number, tally })
  _ = tx.insert_all(official.tallies(), rows)
  http.Noted { note: (), reply: number }
}

// Totals that don't balance can be confirmed too, since they may be the truth.
fn confirm(official: Official, edit tx: Tx, number: Int, body: http.Body) -> SavedRevision {
  revision = find_to_sign(official, edit tx, number, body, :confirmation)
  if revision.confirmed is not none {
    fail error.conflict("that revision is already confirmed", code: "already_confirmed")
  }

  tx.execute("""
    insert into {official.confirmations()} (booth_id, revision, confirmed_by)
    values ({official.booth_id}, {number}, {official.id})
    """)
  http.Noted { note: (), reply: number }
}

pub fn show_saved_revision(official: Official, edit tx: Tx, number: Int) -> Created<RevisionView>? {
  Created(row.required(find(edit tx, official.booth_id, number)).view())
}

// ## What a write to a revision checks
// Clients can tell which refusal comes first, so keep these in their order.

// What a second official can add to a revision.
pub table Signing | noun: Literal  | verb: Literal {
  confirmation    | "confirmation" | "confirm"
  closure         | "closure"      | "close"
}

// Returns the revision with this number, if it's the booth's latest and someone else entered it.
pub fn find_to_sign(
  official: Official,
  edit tx: Tx,
  number: Int,
  body: http.Body,
  signing: Signing,
) -> Revision {
  require_empty(body, signing)
  revision = error.found(find(edit tx, official.booth_id, number))
  if revision.entered.official_id == official.id {
    fail error.forbidden(
      "a second official has to {signing.verb} what you entered",
      code: "own_revision",
    )
  }

  require_latest(official, edit tx, number)
  revision
}

// Returns the revision with this number, if it's the booth's latest and isn't closed.
pub fn find_to_recount(official: Official, edit tx: Tx, number: Int) -> Revision {
  revision = error.found(find(edit tx, official.booth_id, number))
  require_latest(official, edit tx, number)
  require_open(revision)
  revision
}

data NoFields is Json {}

// Whoever sent totals here would think that they had signed those, and not the ones entered.
fn require_empty(body: http.Body, signing: Signing) {
  if body.bytes.is_empty() { return }
  _ = json.decode_strict<NoFields>(body.bytes) catch _ {
    fail error.bad_request("a {signing.noun}'s body has to be empty, or \{\}", code: "not_empty")
  }
}

fn require_latest(official: Official, edit tx: Tx, number: Int) {
  if number != latest_number(edit tx, official.booth_id) {
    fail error.conflict("that isn't the booth's latest revision", code: "not_latest")
  }
}

pub fn require_open(revision: Revision) {
  if revision.closed is not none {
    fail error.conflict("that revision is already closed", code: "already_closed")
  }
}
