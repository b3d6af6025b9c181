// A report says where a booth stands now. It's worked out for each request, and never saved.
import format { Flat }
import json { Json }
import server/db { Tx }
import server/http { SignedIn }
import server/verbs { Verbs }
import ./access { Login }
import ./booths { Booth }
import ./explanations { BallotBox, Explanation }
import ./recounts { Recount }
import ./revisions { Revision }
import ./status { Status }

pub fn add_routes(edit router: http.Router<Login>) {
  router.query("GET /booths/:booth_id/report", show_report)
}

data Suggestion is Json { message: Text, explanation: Flat<Explanation> }

data Report {
  booth: Booth,
  status: Status,
  recount_first: Recount?,
  recount_next: List<Recount>,
  explanations: List<Suggestion>,
  revision: Revision?,
}

Report is Json { writes_null = true }

fn show_report(_: SignedIn<Login>, edit tx: Tx, booth_id: Int) -> Report {
  booth = booths.find(edit tx, booth_id)
  revision = revisions.find(edit tx, booth_id, revisions.latest_number(edit tx, booth_id))
  is_confirmed = revision is some(latest) and latest.confirmed is not none

  boxes = boxes_at_site(edit tx, booth.site_id)
  own = boxes.filter(box => box.booth_id == booth_id)
  nearby = boxes.filter(box => box.booth_id != booth_id)
  found = explanations.explain(own, nearby)
  piles = recounts.in_order(own, found)

  Report {
    booth,
    status: status.of(own.map(box => box.tally), is_confirmed),
    recount_first: piles.first(),
    recount_next: piles[min(1, piles.size)..],
    explanations: found.map(each => Suggestion {
      message: each.message(),
      explanation: Flat(each),
    }),
    revision,
  }
}

// Returns the boxes in each booth's latest revision, whether or not that's confirmed.
fn boxes_at_site(edit tx: Tx, site_id: Int) -> List<BallotBox> {
  tx.all<BallotBox>("""
    select booth.name as booth_name, tally.*
    from {access.booths()} join {access.tallies()} on tally.booth_id = booth.id
    where booth.site_id = {site_id}
      and tally.revision = (select max(number) from {access.revisions()} where booth_id = booth.id)
    order by booth.id, array_position(booth.elections, tally.election)
    """)
}
