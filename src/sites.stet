// A site is a polling place on one election day, such as a school, where booths stand side by side.
import json { Json }
import sql { Row }
import server/db { Tx }
import server/http { Created, Staff }
import server/row
import server/row_ids { Id }
import server/verbs { Verbs }
import ./access { Sites }

pub fn add_routes(edit router: http.Router<Text>) { router.change("POST /sites", add_site) }

pub type Name = Text
  where not it.is_blank() and it.char_count() <= 100, "must have 1 to 100 characters"

data NewSite is Json { name: Name }
data Site is Json, Row { id: Id<Sites>, name: Text }

fn add_site(staff: Staff<Text>, edit tx: Tx, new: NewSite) -> Created<Site> {
  Created(
    row.required(
      tx.execute_one<Site>(
        "insert into {access.sites_for_staff(staff)} (name) values ({new.name}) returning *"
      )
    )
  )
}
