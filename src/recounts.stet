// A recount is an official's second look at one pile. It's kept beside the totals, and is never
// changed, so a correction is another recount.
import error
import json { Json }
import sql { Row }
import server/db { Page, Tx }
import server/http { Created, SignedIn }
import server/row
import server/verbs { Verbs }
import ./access { Login, Official }
import ./booths
import ./papers { Count, Election, ElectionPile, Pile }
import ./piles { LatestRecount, Recounted }
import ./revisions { Signature }
import ./sites { Paging }

pub fn add_routes(edit router: http.Router<Login>) {
  router.change_then(
    "POST /booths/:booth_id/revisions/:number/recounts",
    record,
    show_saved_recount,
  )
  router.query("GET /booths/:booth_id/recounts", list_recounts)
}

// ## Reading

data Recount is Json, Row {
  revision: Int,
  election: Election,
  pile: Pile,
  count: Count,
  counted: Signature,
}

// A booth's recounts are numbered in the order that they were saved. A time or a serial is taken
// before the commit, so by those a recount could turn up behind one that a reader has paged past.
data Numbered is Row { number: Int, recount: Recount }

fn at_booth(booth_id: Int) -> sql.Rows<Numbered> {
  """
    select number, revision, election, pile, count,
      official.id as official_id, official.name, counted_at as at
    from {access.recounts()} join {access.names()} official on official.id = counted_by
    where recount.booth_id = {booth_id}
    """
}

fn list_recounts(_: SignedIn<Login>, edit tx: Tx, booth_id: Int, paging: Paging) -> Page<Recount> {
  _ = booths.find(edit tx, booth_id)
  page = tx.page<Numbered>(at_booth(booth_id), "number", paging.page())
  Page { items: page.items.map(item => item.recount), next: page.next }
}

data PileCount is Row { booth_id: Int, election: Election, pile: Pile, count: Count, stands: Bool }

pub fn latest(edit tx: Tx, booth_id: Int) -> Recounted {
  latest_at_each(edit tx, [booth_id]).get(booth_id) else Recounted()
}

// Returns each pile's latest recount at each of these booths that has any, by the booth's id.
//
// A recount stands until a revision changes what was counted. Every later revision is
// looked at, and not just the last, since a recount doesn't come back if the total does.
pub fn latest_at_each(edit tx: Tx, booth_ids: [Int]) -> Map<Int, Recounted> {
  rows = tx.all<PileCount>("""
    select booth_id, election, pile, count, not exists (
        select 1 from {access.tallies()} later
        where later.booth_id = latest.booth_id and later.election = latest.election
          and later.revision > latest.revision
          and case latest.pile
            when 'received' then later.received <> counted.received
            when 'handed_out' then later.handed_out <> counted.handed_out
            when 'canceled' then later.canceled <> counted.canceled
            when 'found' then later.found <> counted.found or later.is_sorted <> counted.is_sorted
          end) as stands
    from unnest({booth_ids}::bigint[]) as wanted (id), lateral (
        select distinct on (election, pile) * from {access.recounts()} where booth_id = wanted.id
        order by election, pile, number desc) latest
      join {access.tallies()} counted using (booth_id, revision, election)
    """)

  var by_booth = Map<Int, Recounted>()
  for PileCount { booth_id, election, pile, count, stands } in rows {
    by_booth.get_or_insert(booth_id, Recounted())
      .put(ElectionPile { election, pile }, LatestRecount { count, stands })
  }

  by_booth
}

// ## Recording

// This is for each official, so that one who uses it up can't leave a pile disputed for good.
const max_recounts_each = 1_000

// The election has to be one of the booth's, so there's no free text here.
data NewRecount is Json { election: Election, pile: Pile, count: Count }

// The number of the recount that a change is to reply with.
type SavedRecount = http.Noted<db.NoNote, Int>

// `number` is the path's, and names the revision.
fn record(official: Official, edit tx: Tx, number: Int, new: NewRecount) -> SavedRecount {
  booth_id = official.booth_id
  if not booths.find(edit tx, booth_id).elections.has(new.election) {
    fail error.bad_request("that isn't one of the booth's elections", code: "election")
  }

  revision = revisions.find_to_recount(official, edit tx, number)
  recorded = row.required(tx.one<Int>("select count(*) from {official.recounts()}"))
  if recorded >= max_recounts_each {
    fail error.conflict("you've recorded too many recounts", code: "too_many_recounts")
  }

  recount_number = row.required(tx.one<Int>("""
    select coalesce(max(number), 0) + 1 from {access.recounts()} where booth_id = {booth_id}
    """))
  tx.execute("""
    insert into {official.recounts()} (booth_id, number, revision, election, pile, count, counted_by)
    values ({booth_id}, {recount_number}, {revision.number}, {new.election}, {new.pile}, {new.count},
      {official.id})
    """)
  http.Noted { note: (), reply: recount_number }
}

fn show_saved_recount(official: Official, edit tx: Tx, recount_number: Int) -> Created<Recount>? {
  saved = at_booth(official.booth_id)
  Created(
    row.required(tx.one<Recount>("select * from {saved} saved where number = {recount_number}"))
  )
}
