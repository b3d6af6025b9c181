// A report says where a booth stands now. It's worked out for each request, and never saved.
// src/report_claims.stet has what's proved of it.
part report_claims

import format { Flat }
import json { Json }
import server/db { Tx }
import server/http { SignedIn }
import server/verbs { Verbs }
import ./access { Login }
import ./advice
import ./booths { Booth }
import ./boxes
import ./explanations { BallotBox, Explanation }
import ./papers { ElectionPile }
import ./piles { Recounted }
import ./recounts
import ./revisions { Revision, RevisionView }
import ./status { NextStep, Status }

pub fn add_routes(edit router: http.Router<Login>) {
  router.query("GET /booths/:booth_id/report", show_report)
}

data Suggestion is Json { message: Text, explanation: Flat<Explanation> }

data Report {
  booth: Booth,
  status: Status,
  next_step: NextStep?,
  recount_first: ElectionPile?,
  recount_next: List<ElectionPile>,
  settled: List<ElectionPile>,
  disputed: List<ElectionPile>,
  explanations: List<Suggestion>,
  revision: RevisionView?,
}

Report is Json { writes_null = true }

fn show_report(_: SignedIn<Login>, edit tx: Tx, booth_id: Int) -> Report {
  booth = booths.find(edit tx, booth_id)
  latest = revisions.find(edit tx, booth_id, revisions.latest_number(edit tx, booth_id))
  report_of(booth, latest, recounts.latest(edit tx, booth_id), boxes.nearby(edit tx, booth))
}

// All that a report says of the booth is worked out from the one revision that it shows, and
// each pile's latest recount.
fn report_of(booth: Booth, latest: Revision?, recounted: Recounted, nearby: [BallotBox]) -> Report {
  (current, next_step) = status.progress(latest, recounted)
  tallies = latest?.tallies else []
  settled = piles.settled(tallies, recounted)
  own = boxes.own(booth, latest)
  offered = explanations.remaining(explanations.explain(own, nearby), settled)
  advised = advice.remaining(own, offered, settled)

  Report {
    booth,
    status: current,
    next_step,
    recount_first: advised.first(),
    recount_next: advised[min(1, advised.size)..],
    settled,
    disputed: piles.disputed(tallies, recounted),
    explanations: offered.map(each => Suggestion {
      message: each.message(),
      explanation: Flat(each),
    }),
    revision: latest.map(revision => revision.view()),
  }
}
