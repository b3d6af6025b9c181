// An HTTP service that balances the ballot papers of polling booths. Any number of copies can share
// the database. NOTES.md lists the rules that must always hold, and README.md what checks each.

import cores
import keys
import settings
import system
import server/config
import server/db { Db, Tx }
import server/http
import ./access { Login }
import ./accounts
import ./booths
import ./closures
import ./database
import ./overviews
import ./recounts
import ./reports
import ./revisions
import ./sites

// Only these handlers save anything, and privacy.tests lists all that they may. Before you add one,
// make sure that it can't be sent a voter or a choice.
claim never uses Db.write except [
  sites.add_site,
  booths.add_booth,
  accounts.add_account,
  accounts.replace_token,
  revisions.enter,
  revisions.confirm,
  recounts.record,
  closures.close,
]

fn add_routes(edit router: http.Router<Login>) {
  sites.add_routes(edit router)
  booths.add_routes(edit router)
  accounts.add_routes(edit router)
  revisions.add_routes(edit router)
  recounts.add_routes(edit router)
  closures.add_routes(edit router)
  reports.add_routes(edit router)
  overviews.add_routes(edit router)
  router.health("/healthz", () => true)
}

// HOSTS lists the names that the server answers to, and DATABASE_URL names the database.
fn main() {
  system.private_file_modes()  // so that this machine's other users can't read what it saves
  host = settings.host("HOST") else "127.0.0.1"
  port = settings.port("PORT") else 8080
  admin_token = Keys.get("ADMIN_TOKEN") else fail config.invalid("ADMIN_TOKEN", "it isn't set")
  if not keys.has_min_size(admin_token, 16) {
    fail config.invalid("ADMIN_TOKEN", "it's under 16 bytes, so it could be guessed")
  }

  http_config = http.Config { max_body: 65_536 }

  // Check the settings first, since a migration can't be undone.
  http_config.validate(host)

  // Transactions behave as if they ran one at a time, across all copies of the server. So what a
  // handler has checked is still true when it commits.
  var opened = db.open_from_settings(db.all_serializable())
  opened.migrate<database.Migrations>()

  // Up to four cores serve requests. They share what's created above, and the database's
  // connections. Each has its own copy of anything that's created inside this call.
  cores.each(config.core_count(port), _ => {
    with Db = opened {
      http.serve(
        host,
        port,
        http_config,
        request => access.sign_in(request, admin_token),
        http.json_errors,
        add_routes,
      )
    }
  })
}
