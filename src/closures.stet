// A closure signs off a revision's true gap, once there's nothing left to try.
import error
import server/db { Tx }
import server/http
import server/verbs { Verbs }
import ./access { Login, Official }
import ./recounts
import ./revisions { Saved }
import ./status

pub fn add_routes(edit router: http.Router<Login>) {
  router.change_then(
    "POST /booths/:booth_id/revisions/:number/closure",
    close,
    revisions.show_saved,
  )
}

fn close(official: Official, edit tx: Tx, number: Int, body: http.Body) -> Saved {
  revisions.require_empty(body, "closure")
  booth_id = official.booth_id
  revision = error.found(revisions.find(edit tx, booth_id, number))
  if revision.entered.official_id == official.id {
    fail error.forbidden("a second official has to close what you entered", code: "own_revision")
  }

  if number != revisions.latest_number(edit tx, booth_id) { fail revisions.not_latest() }
  if revision.closed is not none { fail revisions.already_closed() }
  if not status.can_close(revision, recounts.latest(edit tx, booth_id)) {
    fail error.conflict("the booth's next step isn't to close", code: "not_ready")
  }

  tx.execute("""
    insert into {official.closures()} (booth_id, revision, closed_by)
    values ({booth_id}, {number}, {official.id})
    """)
  http.Noted { note: (), reply: number }
}
