// A report says where a booth stands now. It's worked out for each request, and never saved.
import format { Flat }
import json { Json }
import server/db { Tx }
import server/http { SignedIn }
import server/verbs { Verbs }
import ./access { Login }
import ./advice
import ./booths { Booth }
import ./explanations { BallotBox, Explanation }
import ./papers { ElectionPile, adds_up }
import ./piles { Recounted }
import ./recounts
import ./revisions { Revision, RevisionView }
import ./status { NextStep, Status }

pub fn add_routes(edit router: http.Router<Login>) {
  router.query("GET /booths/:booth_id/report", show_report)
}

data Suggestion is Json { message: Text, explanation: Flat<Explanation> }

data Report {
  booth: Booth,
  status: Status,
  next_step: NextStep?,
  recount_first: ElectionPile?,
  recount_next: List<ElectionPile>,
  settled: List<ElectionPile>,
  disputed: List<ElectionPile>,
  explanations: List<Suggestion>,
  revision: RevisionView?,
}

Report is Json { writes_null = true }

fn show_report(_: SignedIn<Login>, edit tx: Tx, booth_id: Int) -> Report {
  booth = booths.find(edit tx, booth_id)
  latest = revisions.find(edit tx, booth_id, revisions.latest_number(edit tx, booth_id))
  report_of(booth, latest, recounts.latest(edit tx, booth_id), boxes_near(edit tx, booth))
}

// Returns the boxes in the latest revision, confirmed or not, of each other booth at the site.
fn boxes_near(edit tx: Tx, own: Booth) -> List<BallotBox> {
  tx.all<BallotBox>("""
    select booth.name as booth_name, tally.*
    from {access.booths()} join {access.tallies()} on tally.booth_id = booth.id
    where booth.site_id = {own.site_id} and booth.id <> {own.id}
      and tally.revision = (select max(number) from {access.revisions()} where booth_id = booth.id)
    order by booth.id, array_position(booth.elections, tally.election)
    """)
}

// All that a report says of the booth is worked out from the one revision that it shows, and
// each pile's latest recount.
fn report_of(
  booth: Booth,
  revision: Revision?,
  recounted: Recounted,
  nearby: [BallotBox],
) -> Report {
  claim result.booth == booth and result.revision == revision.map(shown => shown.view())
  claim (result.status, result.next_step) == status.progress(revision, recounted)

  claim every each: ElectionPile {
    result.settled.has(each)
      == (revision is some(shown) and any tally in shown.tallies {
        tally.election == each.election and piles.is_settled(tally, each.pile, recounted)
      })
  }

  claim every each: ElectionPile {
    result.disputed.has(each)
      == (revision is some(shown) and any tally in shown.tallies {
        tally.election == each.election and piles.is_disputed(tally, each.pile, recounted)
      })
  }

  claim every suggestion in result.explanations {
    explanations.is_sound(suggestion.explanation.value, boxes_in(booth, revision), nearby)
      and not explanations.offsets_elections(suggestion.explanation.value)
      and not explanations.is_ruled_out(suggestion.explanation.value, result.settled)
  }

  claim every explanation: Explanation {
    if explanations.is_sound(explanation, boxes_in(booth, revision), nearby)
        and not explanations.is_ruled_out(explanation, result.settled) {
      any suggestion in result.explanations { suggestion.explanation.value == explanation }
    }
  }

  claim (result.recount_first is not none)
    == advice.has_doubt(boxes_in(booth, revision), result.settled)
  claim if result.recount_first is some(first) { is_of_mismatch(first, revision) }
  claim every recount in result.recount_next { is_of_mismatch(recount, revision) }
  claim if result.recount_first is none { result.recount_next.is_empty() }
  claim {
    offered = result.explanations.map(suggestion => suggestion.explanation.value)
    listed = advice.remaining(boxes_in(booth, revision), offered, result.settled)
    if result.recount_first is some(first) {
      [first] + result.recount_next == listed
    } else {
      listed.is_empty()
    }
  }

  // Only a wrong box is still offered once a pile that it points to is settled.
  claim if result.explanations.first() is some(suggestion) and every each in result.settled {
    not advice.points_to(suggestion.explanation.value, each, boxes_in(booth, revision))
  } {
    result.recount_first is some(first)
      and advice.points_to(suggestion.explanation.value, first, boxes_in(booth, revision))
  }

  own = boxes_in(booth, revision)
  tallies = revision?.tallies else []
  (settled, disputed) = (piles.settled(tallies, recounted), piles.disputed(tallies, recounted))
  found = explanations.remaining(explanations.explain(own, nearby), settled)
  advised = advice.remaining(own, found, settled)
  proof if found.size > 0 { advice.points_somewhere(found[0], own, nearby) }
  prove every each in found {
    explanations.is_sound(each, own, nearby) and not explanations.is_ruled_out(each, settled)
  }

  // Swapped totals can point to a pile whose balances hold. But they're ruled out by the time that
  // every pile in doubt is settled, so no explanation keeps a booth from closing.
  prove every each in found {
    every recount: ElectionPile {
      if advice.points_to(each, recount, own) and not settled.has(recount) {
        advice.has_doubt(own, settled)
      }
    }
  }

  (current, next_step) = status.progress(revision, recounted)
  Report {
    booth,
    status: current,
    next_step,
    recount_first: advised.first(),
    recount_next: advised[min(1, advised.size)..],
    settled,
    disputed,
    explanations: found.map(each => Suggestion {
      message: each.message(),
      explanation: Flat(each),
    }),
    revision: revision.map(shown => shown.view()),
  }
}

fn boxes_in(booth: Booth, revision: Revision?) -> List<BallotBox> {
  claim if revision is none { result.size == 0 }
  claim if revision is some(shown) {
    result.size == shown.tallies.size and every at, box in result {
      box.tally == shown.tallies[at]
        and box.revision == shown.number
        and box.booth_id == booth.id.value
        and box.booth_name == booth.name
    }
  }

  shown = revision else return []
  shown.tallies.map(tally => BallotBox {
    booth_id: booth.id.value,
    booth_name: booth.name,
    revision: shown.number,
    tally,
  })
}

// The recount is of an election that doesn't balance in that revision.
spec fn is_of_mismatch(recount: ElectionPile, revision: Revision?) -> Bool {
  revision is some(shown) and any tally in shown.tallies {
    tally.election == recount.election and not adds_up(tally.totals)
  }
}
