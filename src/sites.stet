// A site is a polling place on one election day, such as a school, where booths stand side by side.
import error
import json { Json }
import sql { Row }
import server/db { Page, Tx }
import server/http { Created, SignedIn }
import server/owned
import server/row
import server/row_ids { Id }
import server/verbs { Verbs }
import ./access { Login, Sites, Staff }

pub fn add_routes(edit router: http.Router<Login>) {
  router.change("POST /sites", add_site)
  router.read("GET /sites", list_sites)
}

pub type Name = Text
  where not it.is_blank() and it.char_count() <= 100, "must have 1 to 100 characters"

// A list's `after` and `limit`, from the query string.
pub type Paging = owned.Wanted<100>

data NewSite is Json { name: Name }
pub data Site is Json, Row { id: Id<Sites>, name: Text }

// Fails with 404 if there's no such site.
pub fn find(edit tx: Tx, id: Int) -> Site { error.found(tx.find<Site>(access.sites(), id)) }

fn add_site(staff: Staff, edit tx: Tx, new: NewSite) -> Created<Site> {
  sites = access.sites_for_staff(staff)
  added = tx.execute_one<Site>("insert into {sites} (name) values ({new.name}) returning *")
  Created(row.required(added))
}

fn list_sites(_: SignedIn<Login>, paging: Paging) -> Page<Site> {
  db.page<Site>(access.sites(), "id", paging.page())
}
