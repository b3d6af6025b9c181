// A report says where a booth stands now. It's worked out for each request, and never saved.
import format { Flat }
import json { Json }
import server/db { Tx }
import server/http { SignedIn }
import server/verbs { Verbs }
import ./booths { Booth }
import ./explanations { BallotBox, Explanation }
import ./revisions { Revision }
import ./status { Status }

pub fn add_routes(edit router: http.Router<Text>) {
  router.query("GET /booths/:booth_id/report", show_report)
}

data Suggestion is Json { message: Text, explanation: Flat<Explanation> }

data Report { booth: Booth, status: Status, revision: Revision?, explanations: List<Suggestion> }
Report is Json { writes_null = true }

fn show_report(_: SignedIn<Text>, edit tx: Tx, booth_id: Int) -> Report {
  booth = booths.find(edit tx, booth_id)
  number = revisions.latest_number(edit tx, booth_id)
  revision = revisions.find(edit tx, booth_id, number)
  tallies = revision.map(latest => latest.entered_tallies()) else []
  is_confirmed = revision is some(latest) and latest.confirmed is not none

  own = tallies.map(tally => BallotBox {
    booth_id,
    booth_name: booth.name,
    revision: number,
    tally,
  })

  found = explanations.explain(own)
  Report {
    booth,
    status: status.of(tallies, is_confirmed),
    revision,
    explanations: found.map(each => Suggestion {
      message: each.message(),
      explanation: Flat(each),
    }),
  }
}
