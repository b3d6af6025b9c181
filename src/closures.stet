// A closure signs off a revision's true gap, once there's nothing left to try.
import error
import server/db { Tx }
import server/http
import server/verbs { Verbs }
import ./access { Login, Official }
import ./recounts
import ./revisions { SavedRevision }
import ./status

pub fn add_routes(edit router: http.Router<Login>) {
  router.change_then(
    "POST /booths/:booth_id/revisions/:number/closure",
    close,
    revisions.show_saved_revision,
  )
}

fn close(official: Official, edit tx: Tx, number: Int, body: http.Body) -> SavedRevision {
  booth_id = official.booth_id
  revision = revisions.find_to_sign(official, edit tx, number, body, :closure)
  revisions.require_open(revision)
  if not status.can_close(revision, recounts.latest(edit tx, booth_id)) {
    fail error.conflict("the booth's next step isn't to close", code: "not_ready")
  }

  tx.execute("""
    insert into {official.closures()} (booth_id, revision, closed_by)
    values ({booth_id}, {number}, {official.id})
    """)
  http.Noted { note: (), reply: number }
}
