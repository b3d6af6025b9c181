// What's proved of every report. Each of these holds for any booth, revision, recounts and
// neighbors. Nothing here runs, and none of it should be shared with the code that it checks.
part of reports

// src/status.stet says what the status and next step have to be.
pub proof fn shows_its_booth(
  booth: Booth,
  latest: Revision?,
  recounted: Recounted,
  nearby: [BallotBox],
) {
  spec report = report_of(booth, latest, recounted, nearby)
  claim report.booth == booth and report.revision == latest.map(revision => revision.view())
  claim (report.status, report.next_step) == status.progress(latest, recounted)
}

pub proof fn lists_the_recounted_piles(
  booth: Booth,
  latest: Revision?,
  recounted: Recounted,
  nearby: [BallotBox],
) {
  spec report = report_of(booth, latest, recounted, nearby)
  claim every each: ElectionPile {
    report.settled.has(each)
      == (latest is some(revision) and any tally in revision.tallies {
        tally.election == each.election and piles.is_settled(tally, each.pile, recounted)
      })
  }

  claim every each: ElectionPile {
    report.disputed.has(each)
      == (latest is some(revision) and any tally in revision.tallies {
        tally.election == each.election and piles.is_disputed(tally, each.pile, recounted)
      })
  }
}

pub proof fn offers_just_what_fits(
  booth: Booth,
  latest: Revision?,
  recounted: Recounted,
  nearby: [BallotBox],
) {
  spec report = report_of(booth, latest, recounted, nearby)
  spec own = boxes.own(booth, latest)
  claim every suggestion in report.explanations {
    explanations.is_sound(suggestion.explanation.value, own, nearby)
      and not explanations.offsets_elections(suggestion.explanation.value)
      and not explanations.is_ruled_out(suggestion.explanation.value, report.settled)
  }

  claim every explanation: Explanation {
    if explanations.is_sound(explanation, own, nearby)
        and not explanations.is_ruled_out(explanation, report.settled) {
      any suggestion in report.explanations { suggestion.explanation.value == explanation }
    }
  }
}

// src/advice.stet says what the advice and its order have to be.
pub proof fn gives_the_whole_advice(
  booth: Booth,
  latest: Revision?,
  recounted: Recounted,
  nearby: [BallotBox],
) {
  spec report = report_of(booth, latest, recounted, nearby)
  claim {
    offered = report.explanations.map(suggestion => suggestion.explanation.value)
    advised = advice.remaining(boxes.own(booth, latest), offered, report.settled)
    if report.recount_first is some(first) {
      [first] + report.recount_next == advised
    } else {
      advised.is_empty() and report.recount_next.is_empty()
    }
  }

  claim if report.recount_first is some(first) { is_of_mismatch(first, latest) }
  claim every recount in report.recount_next { is_of_mismatch(recount, latest) }
}

pub proof fn advises_while_in_doubt(
  booth: Booth,
  latest: Revision?,
  recounted: Recounted,
  nearby: [BallotBox],
) {
  spec report = report_of(booth, latest, recounted, nearby)
  spec own = boxes.own(booth, latest)
  claim (report.recount_first is not none) == advice.has_doubt(own, report.settled)

  // Officials are never told to recount with no pile named, or to sign while one still is.
  claim if report.next_step is some(:recount) { report.recount_first is not none }
  claim if report.next_step is some(:confirm | :close) { report.recount_first is none }

  offered = explanations.remaining(explanations.explain(own, nearby), report.settled)
  prove every each in offered {
    explanations.is_sound(each, own, nearby) and not explanations.is_ruled_out(each, report.settled)
  }

  // Swapped totals can point to a pile whose balances hold. But they're ruled out by the time that
  // every pile in doubt is settled, so no explanation keeps the advice from ending.
  prove every each in offered {
    every recount: ElectionPile {
      if advice.points_to(each, recount, own) and not report.settled.has(recount) {
        advice.has_doubt(own, report.settled)
      }
    }
  }
}

pub proof fn follows_the_first_explanation(
  booth: Booth,
  latest: Revision?,
  recounted: Recounted,
  nearby: [BallotBox],
) {
  spec report = report_of(booth, latest, recounted, nearby)
  spec own = boxes.own(booth, latest)

  // Only a wrong box is still offered once a pile that it points to is settled.
  claim if report.explanations.first() is some(suggestion) and every each in report.settled {
    not advice.points_to(suggestion.explanation.value, each, own)
  } {
    report.recount_first is some(first)
      and advice.points_to(suggestion.explanation.value, first, own)
  }

  if report.explanations.first() is some(suggestion) {
    advice.points_somewhere(suggestion.explanation.value, own, nearby)
  }
}

// The recount is of an election that doesn't balance in that revision.
spec fn is_of_mismatch(recount: ElectionPile, latest: Revision?) -> Bool {
  latest is some(revision) and any tally in revision.tallies {
    tally.election == recount.election and not papers.adds_up(tally.totals)
  }
}
