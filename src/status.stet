// Whether a booth's officials can go home, or what they still have to do. Both follow from the
// booth's own latest revision and recounts, so no neighbor has a say in them.
import json { Json }
import ./advice
import ./papers { Pile, adds_up }
import ./piles { Recounted }
import ./revisions { Revision }

pub type Status =
  | awaiting_totals
  | closed_with_gap
  | mismatch
  | disputed
  | awaiting_sorting
  | awaiting_confirmation
  | accounted_for

pub Status is Json

// What the officials of a booth that's a mismatch have to do.
pub type NextStep = sort | resolve | recount | confirm | close
pub NextStep is Json

// Returns a booth's status and next step. `latest` is none until the booth has a revision.
pub fn progress(latest: Revision?, recounted: Recounted) -> (Status, NextStep?) {
  claim if latest is none { result.0 is :awaiting_totals }
  claim if latest is some(revision) { is_right_status(result.0, revision, recounted) }
  claim (result.1 is not none) == (result.0 is :mismatch)
  claim if result.1 is some(step) and latest is some(revision) {
    step == step_for(revision, recounted)
  }

  // Officials are never sent home while there's an election that nobody has counted, or a
  // total that its pile's last count contradicts.
  claim if result.0 is :accounted_for or result.1 is some(:close) {
    latest is some(revision)
      and all_counted(revision, recounted)
      and agrees_with(revision, recounted)
  }

  revision = latest else return (:awaiting_totals, none)
  current = status_of(revision, recounted)
  (current, if current is :mismatch { next_step(revision, recounted) } else { none })
}

pub fn can_close(latest: Revision, recounted: Recounted) -> Bool {
  claim result
    == (has_totals(latest, recounted)
      and not all_add_up(latest)
      and latest.closed is none
      and latest.confirmed is not none
      and all_sorted(latest)
      and not has_dispute(latest, recounted)
      and is_gap_settled(latest, recounted))

  (_, step) = progress(latest, recounted)
  step is some(:close)
}

fn status_of(latest: Revision, recounted: Recounted) -> Status {
  tallies = latest.tallies
  is_balanced = papers.all_balance(tallies)

  // A closure stands, even one from an older build that let a blank election pass.
  if latest.closed is not none and not is_balanced { return :closed_with_gap }
  if tallies.is_empty() or piles.has_blank(tallies, recounted) { return :awaiting_totals }
  if not is_balanced { return :mismatch }
  if piles.has_dispute(tallies, recounted) { return :disputed }

  // In an unsorted box, another election's stray paper could be standing in for a missing one.
  if not tallies.all(tally => tally.is_sorted) { return :awaiting_sorting }
  if latest.confirmed is none { :awaiting_confirmation } else { :accounted_for }
}

fn next_step(latest: Revision, recounted: Recounted) -> NextStep {
  tallies = latest.tallies
  if not tallies.all(tally => tally.is_sorted) { return :sort }
  if piles.has_dispute(tallies, recounted) { return :resolve }
  for tally in tallies {
    suspects = advice.suspects(tally.totals)
    if not suspects.all(pile => piles.settles(recounted, tally, pile)) { return :recount }
  }

  if latest.confirmed is none { :confirm } else { :close }
}

// ## What they have to be
// These are for claims. Keep them apart from the code above, which they check.

spec fn is_right_status(status: Status, latest: Revision, recounted: Recounted) -> Bool {
  is_closed = latest.closed is not none and not all_add_up(latest)
  is_counted = has_totals(latest, recounted)
  is_balanced = is_counted and all_add_up(latest)
  is_agreed = is_balanced and not has_dispute(latest, recounted)

  (status is :closed_with_gap) == is_closed
    and (status is :awaiting_totals) == (not is_counted and not is_closed)
    and (status is :mismatch) == (is_counted and not all_add_up(latest) and not is_closed)
    and (status is :disputed) == (is_balanced and has_dispute(latest, recounted))
    and (status is :awaiting_sorting) == (is_agreed and not all_sorted(latest))
    and (status is :awaiting_confirmation)
      == (is_agreed and all_sorted(latest) and latest.confirmed is none)
    and (status is :accounted_for)
      == (is_agreed and all_sorted(latest) and latest.confirmed is not none)
}

spec fn step_for(latest: Revision, recounted: Recounted) -> NextStep {
  if not all_sorted(latest) { return :sort }
  if has_dispute(latest, recounted) { return :resolve }
  if not is_gap_settled(latest, recounted) { return :recount }
  if latest.confirmed is none { :confirm } else { :close }
}

spec fn has_totals(latest: Revision, recounted: Recounted) -> Bool {
  latest.tallies.size > 0 and every tally in latest.tallies { not piles.is_blank(tally, recounted) }
}

spec fn all_add_up(latest: Revision) -> Bool {
  every tally in latest.tallies { adds_up(tally.totals) }
}

spec fn all_sorted(latest: Revision) -> Bool {
  every tally in latest.tallies { tally.is_sorted }
}

// Each election has papers to show, or an official has checked that it got none.
spec fn all_counted(latest: Revision, recounted: Recounted) -> Bool {
  every tally in latest.tallies {
    (any pile: Pile { tally.totals.count(pile) > 0 })
      or piles.is_settled(tally, :received, recounted)
  }
}

spec fn agrees_with(latest: Revision, recounted: Recounted) -> Bool {
  every tally in latest.tallies {
    every of, last in recounted {
      if of.election == tally.election { last.count == tally.totals.count(of.pile) }
    }
  }
}

spec fn has_dispute(latest: Revision, recounted: Recounted) -> Bool {
  any tally in latest.tallies {
    any pile: Pile { piles.is_disputed(tally, pile, recounted) }
  }
}

// Every pile in a balance that's off is settled.
spec fn is_gap_settled(latest: Revision, recounted: Recounted) -> Bool {
  every tally in latest.tallies {
    every pile: Pile {
      if advice.is_in_doubt(tally.totals, pile) { piles.is_settled(tally, pile, recounted) }
    }
  }
}
