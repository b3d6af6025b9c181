// A booth stands at a site, and has one ballot box for each of its elections.
import error
import json { Json }
import sql { Row }
import unicode
import server/db { Page, Tx }
import server/http { Created, SignedIn }
import server/row
import server/row_ids { Id }
import server/verbs { Verbs }
import ./access { Booths, Login, Staff }
import ./papers { Election }
import ./sites { Name, Paging }

pub fn add_routes(edit router: http.Router<Login>) {
  router.change("POST /booths", add_booth)
  router.read("GET /booths", list_booths)
  router.query("GET /booths/:booth_id", show_booth)
}

// These are far above what a real polling place has, and they bound the search for explanations.
const max_booths_at_site = 100
const max_elections = 20

type Elections = List<Election>
  where 1 <= it.size <= max_elections and Set.of(it).size == it.size,
    "must be 1 to 20 different elections"

data NewBooth is Json { site_id: Int, name: Name, elections: Elections }
pub data Booth is Json, Row { id: Id<Booths>, site_id: Int, name: Text, elections: List<Election> }

// Fails with 404 if there's no such booth.
pub fn find(edit tx: Tx, id: Int) -> Booth { error.found(tx.find<Booth>(access.booths(), id)) }

// These are in the order that they were set up.
pub fn at_site(edit tx: Tx, site_id: Int) -> List<Booth> {
  tx.all<Booth>("select * from {access.booths()} where site_id = {site_id} order by id")
}

fn add_booth(staff: Staff, edit tx: Tx, new: NewBooth) -> Created<Booth> {
  _ = sites.find(edit tx, new.site_id)
  booths = access.booths_for_staff(staff)
  names = tx.all<Text>("select name from {booths} where site_id = {new.site_id}")
  if names.size >= max_booths_at_site {
    fail error.conflict("that site is full", code: "site_full")
  }

  // An explanation's message tells booths apart by their names alone.
  if names.any(name => unicode.name_key(name) == unicode.name_key(new.name)) {
    fail error.conflict("that site has a booth of that name", code: "name_taken")
  }

  added = tx.execute_one<Booth>("""
    insert into {booths} (site_id, name, elections)
    values ({new.site_id}, {new.name}, {new.elections}::text[]) returning *
    """)
  Created(row.required(added))
}

data Filter is http.Query { site_id: Int? = none }

fn list_booths(_: SignedIn<Login>, filter: Filter, paging: Paging) -> Page<Booth> {
  var rows = access.booths()
  if filter.site_id is some(site_id) { rows = rows.where("site_id = {site_id}") }
  db.page<Booth>(rows, "id", paging.page())
}

fn show_booth(_: SignedIn<Login>, edit tx: Tx, booth_id: Int) -> Booth { find(edit tx, booth_id) }
