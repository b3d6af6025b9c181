// A report says where a booth stands now. It's worked out for each request, and never saved.
import format { Flat }
import json { Json }
import server/db { Tx }
import server/http { SignedIn }
import server/verbs { Verbs }
import ./access { Login }
import ./advice
import ./booths { Booth }
import ./explanations { BallotBox, Explanation }
import ./papers { ElectionPile, Pile, Tally, adds_up }
import ./piles { Recounted }
import ./recounts
import ./revisions { Revision, RevisionView }
import ./status { NextStep, Status }

pub fn add_routes(edit router: http.Router<Login>) {
  router.query("GET /booths/:booth_id/report", show_report)
}

data Suggestion is Json { message: Text, explanation: Flat<Explanation> }

data Report {
  booth: Booth,
  status: Status,
  next_step: NextStep?,
  recount_first: ElectionPile?,
  recount_next: List<ElectionPile>,
  settled: List<ElectionPile>,
  disputed: List<ElectionPile>,
  explanations: List<Suggestion>,
  revision: RevisionView?,
}

Report is Json { writes_null = true }

fn show_report(_: SignedIn<Login>, edit tx: Tx, booth_id: Int) -> Report {
  booth = booths.find(edit tx, booth_id)
  latest = revisions.find(edit tx, booth_id, revisions.latest_number(edit tx, booth_id))
  report_of(booth, latest, recounts.latest(edit tx, booth_id), boxes_near(edit tx, booth))
}

// Returns the boxes in the latest revision, confirmed or not, of each other booth at the site.
fn boxes_near(edit tx: Tx, own: Booth) -> List<BallotBox> {
  tx.all<BallotBox>("""
    select booth.name as booth_name, tally.*
    from {access.booths()} join {access.tallies()} on tally.booth_id = booth.id
    where booth.site_id = {own.site_id} and booth.id <> {own.id}
      and tally.revision = (select max(number) from {access.revisions()} where booth_id = booth.id)
    order by booth.id, array_position(booth.elections, tally.election)
    """)
}

// All that a report says of the booth is worked out from the one revision that it shows, and
// each pile's latest recount.
fn report_of(
  booth: Booth,
  revision: Revision?,
  recounted: Recounted,
  nearby: [BallotBox],
) -> Report {
  claim result.booth == booth and result.revision == revision.map(shown => shown.view())
  claim (result.status is :closed_with_gap)
    == (revision is some(shown) and not all_add_up(shown) and shown.closed is not none)
  claim (result.status is :awaiting_totals)
    == (result.status is not :closed_with_gap
      and not (revision is some(shown) and has_totals(shown, recounted)))
  claim (result.status is :mismatch)
    == (revision is some(shown)
      and has_totals(shown, recounted)
      and not all_add_up(shown)
      and shown.closed is none)
  claim (result.status is :disputed)
    == (revision is some(shown)
      and has_totals(shown, recounted)
      and all_add_up(shown)
      and has_dispute(shown, recounted))
  claim (result.status is :awaiting_sorting)
    == (revision is some(shown)
      and has_totals(shown, recounted)
      and all_add_up(shown)
      and not has_dispute(shown, recounted)
      and not all_sorted(shown))
  claim (result.status is :accounted_for)
    == (revision is some(shown)
      and has_totals(shown, recounted)
      and all_add_up(shown)
      and not has_dispute(shown, recounted)
      and all_sorted(shown)
      and shown.confirmed is not none)

  // Officials are never sent home while there's an election that nobody has counted, or a
  // total that its pile's last count contradicts.
  claim if result.status is :accounted_for or result.next_step is some(:close) {
    revision is some(shown) and all_counted(shown, recounted) and agrees_with(shown, recounted)
  }

  claim (result.next_step is not none) == (result.status is :mismatch)
  claim if result.next_step is some(step) and revision is some(shown) {
    step == step_for(shown, recounted)
  }

  claim every each: ElectionPile {
    result.settled.has(each) == any box in boxes_in(booth, revision) {
      box.tally.election == each.election and piles.is_settled(box.tally, each.pile, recounted)
    }
  }

  claim every each: ElectionPile {
    result.disputed.has(each) == any box in boxes_in(booth, revision) {
      box.tally.election == each.election and piles.is_disputed(box.tally, each.pile, recounted)
    }
  }

  claim every suggestion in result.explanations {
    explanations.is_sound(suggestion.explanation.value, boxes_in(booth, revision), nearby)
      and not explanations.offsets_elections(suggestion.explanation.value)
      and not explanations.is_ruled_out(suggestion.explanation.value, result.settled)
  }

  claim every explanation: Explanation {
    if explanations.is_sound(explanation, boxes_in(booth, revision), nearby)
        and not explanations.is_ruled_out(explanation, result.settled) {
      any suggestion in result.explanations { suggestion.explanation.value == explanation }
    }
  }

  claim (result.recount_first is not none)
    == advice.has_doubt(boxes_in(booth, revision), result.settled)
  claim if result.recount_first is some(first) { is_of_mismatch(first, revision) }
  claim every recount in result.recount_next { is_of_mismatch(recount, revision) }
  claim if result.recount_first is none { result.recount_next.is_empty() }
  claim {
    offered = result.explanations.map(suggestion => suggestion.explanation.value)
    listed = advice.remaining(boxes_in(booth, revision), offered, result.settled)
    if result.recount_first is some(first) {
      [first] + result.recount_next == listed
    } else {
      listed.is_empty()
    }
  }

  // Only a wrong box is still offered once a pile that it points to is settled.
  claim if result.explanations.first() is some(suggestion) and every each in result.settled {
    not advice.points_to(suggestion.explanation.value, each, boxes_in(booth, revision))
  } {
    result.recount_first is some(first)
      and advice.points_to(suggestion.explanation.value, first, boxes_in(booth, revision))
  }

  own = boxes_in(booth, revision)
  tallies = own.map(box => box.tally)
  (settled, disputed) = (piles.settled(tallies, recounted), piles.disputed(tallies, recounted))
  is_confirmed = revision is some(latest) and latest.confirmed is not none
  is_closed = revision is some(latest) and latest.closed is not none
  found = explanations.remaining(explanations.explain(own, nearby), settled)
  advised = advice.remaining(own, found, settled)
  proof if found.size > 0 { advice.points_somewhere(found[0], own, nearby) }
  prove every each in found {
    explanations.is_sound(each, own, nearby) and not explanations.is_ruled_out(each, settled)
  }

  // Swapped totals can point to a pile whose balances hold. But they're ruled out by the time that
  // every pile in doubt is settled, so no explanation keeps a booth from closing.
  prove every each in found {
    every recount: ElectionPile {
      if advice.points_to(each, recount, own) and not settled.has(recount) {
        advice.has_doubt(own, settled)
      }
    }
  }

  proof if revision is some(shown) {
    lists_agree(shown, own, tallies, recounted, settled, disputed)
  }

  is_disputed = not disputed.is_empty()
  has_blank = piles.has_blank(tallies, recounted)
  current = status.of(tallies, is_confirmed, is_closed, has_blank, is_disputed)
  is_sorted = tallies.all(tally => tally.is_sorted)
  step = status.next_step(is_sorted, is_disputed, has_advice: not advised.is_empty(), is_confirmed)

  Report {
    booth,
    status: current,
    next_step: if current is :mismatch { step } else { none },
    recount_first: advised.first(),
    recount_next: advised[min(1, advised.size)..],
    settled,
    disputed,
    explanations: found.map(each => Suggestion {
      message: each.message(),
      explanation: Flat(each),
    }),
    revision: revision.map(shown => shown.view()),
  }
}

// The status and next step of the booth's report, which don't depend on its neighbors.
pub fn progress(booth: Booth, latest: Revision?, recounted: Recounted) -> (Status, NextStep?) {
  claim every nearby: List<BallotBox> {
    if report_of(booth, latest, recounted, nearby) returns shown {
      result.0 == shown.status and result.1 == shown.next_step
    }
  }

  report = report_of(booth, latest, recounted, nearby: [])
  (report.status, report.next_step)
}

// Whether the next step of a booth whose latest revision this is would be `close`. That's the same
// whatever its neighbors have entered, so a closure needn't read their totals.
pub fn can_close(booth: Booth, latest: Revision, recounted: Recounted) -> Bool {
  claim result
    == (has_totals(latest, recounted)
      and not all_add_up(latest)
      and latest.closed is none
      and latest.confirmed is not none
      and all_sorted(latest)
      and not has_dispute(latest, recounted)
      and is_gap_settled(latest, recounted))

  report_of(booth, latest, recounted, nearby: []).next_step is some(:close)
}

fn boxes_in(booth: Booth, revision: Revision?) -> List<BallotBox> {
  claim if revision is none { result.size == 0 }
  claim if revision is some(shown) {
    result.size == shown.tallies.size and every at, box in result {
      box.tally == shown.tallies[at]
        and box.revision == shown.number
        and box.booth_id == booth.id.value
        and box.booth_name == booth.name
    }
  }

  shown = revision else return []
  shown.tallies.map(tally => BallotBox {
    booth_id: booth.id.value,
    booth_name: booth.name,
    revision: shown.number,
    tally,
  })
}

spec fn has_totals(shown: Revision, recounted: Recounted) -> Bool {
  shown.tallies.size > 0 and every tally in shown.tallies { not piles.is_blank(tally, recounted) }
}

spec fn all_add_up(shown: Revision) -> Bool {
  every tally in shown.tallies { adds_up(tally.totals) }
}

spec fn all_sorted(shown: Revision) -> Bool {
  every tally in shown.tallies { tally.is_sorted }
}

// Each election has papers to show, or an official has checked that it got none.
spec fn all_counted(shown: Revision, recounted: Recounted) -> Bool {
  every tally in shown.tallies {
    (any pile: Pile { tally.totals.count(pile) > 0 })
      or piles.is_settled(tally, :received, recounted)
  }
}

spec fn agrees_with(shown: Revision, recounted: Recounted) -> Bool {
  every tally in shown.tallies {
    every of, latest in recounted {
      if of.election == tally.election { latest.count == tally.totals.count(of.pile) }
    }
  }
}

spec fn has_dispute(shown: Revision, recounted: Recounted) -> Bool {
  any tally in shown.tallies {
    any pile: Pile { piles.is_disputed(tally, pile, recounted) }
  }
}

// Every pile in a balance that's off is settled.
spec fn is_gap_settled(shown: Revision, recounted: Recounted) -> Bool {
  every tally in shown.tallies {
    every pile: Pile {
      if advice.is_in_doubt(tally.totals, pile) { piles.is_settled(tally, pile, recounted) }
    }
  }
}

// The lists of piles say what the recounts do.
proof fn lists_agree(
  shown: Revision,
  own: [BallotBox],
  tallies: [Tally],
  recounted: Recounted,
  settled: [ElectionPile],
  disputed: [ElectionPile],
) {
  require own.size == shown.tallies.size and tallies.size == own.size
  require every at, box in own { box.tally == shown.tallies[at] and box.tally == tallies[at] }

  require every each: ElectionPile {
    settled.has(each) == any tally in tallies {
      tally.election == each.election and piles.is_settled(tally, each.pile, recounted)
    }
  }

  require every each: ElectionPile {
    disputed.has(each) == any tally in tallies {
      tally.election == each.election and piles.is_disputed(tally, each.pile, recounted)
    }
  }

  claim disputed.is_empty() == not has_dispute(shown, recounted)
  claim if disputed.is_empty() {
    advice.has_doubt(own, settled) == not is_gap_settled(shown, recounted)
  }
}

// This is said without the advice, so it also shows that no neighbor has a say in the next step.
spec fn step_for(shown: Revision, recounted: Recounted) -> NextStep {
  if not all_sorted(shown) { return :sort }
  if has_dispute(shown, recounted) { return :resolve }
  if not is_gap_settled(shown, recounted) { return :recount }
  if shown.confirmed is none { :confirm } else { :close }
}

// The recount is of an election that doesn't balance in that revision.
spec fn is_of_mismatch(recount: ElectionPile, revision: Revision?) -> Bool {
  revision is some(shown) and any tally in shown.tallies {
    tally.election == recount.election and not adds_up(tally.totals)
  }
}
