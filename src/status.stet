// Whether a booth's officials can go home, or what they still have to do.
import json { Json }
import ./papers { Tally, adds_up }

pub type Status =
  | awaiting_totals
  | closed_with_gap
  | mismatch
  | disputed
  | awaiting_sorting
  | awaiting_confirmation
  | accounted_for

pub Status is Json

// `tallies` are those of the booth's latest revision, so there are none until it has one.
pub fn of(
  tallies: [Tally],
  is_confirmed: Bool,
  is_closed: Bool,
  has_blank: Bool,
  has_dispute: Bool,
) -> Status {
  spec has_totals = tallies.size > 0 and not has_blank
  spec has_gap = any tally in tallies { not adds_up(tally.totals) }
  spec is_sorted = every tally in tallies { tally.is_sorted }
  claim (result is :closed_with_gap) == (is_closed and has_gap)
  claim (result is :awaiting_totals) == (not has_totals and not (is_closed and has_gap))
  claim (result is :mismatch) == (has_totals and has_gap and not is_closed)
  claim (result is :disputed) == (has_totals and not has_gap and has_dispute)
  claim (result is :awaiting_sorting)
    == (has_totals and not has_gap and not has_dispute and not is_sorted)
  claim (result is :awaiting_confirmation)
    == (has_totals and not has_gap and not has_dispute and is_sorted and not is_confirmed)
  claim (result is :accounted_for)
    == (has_totals and not has_gap and not has_dispute and is_sorted and is_confirmed)

  // A closure stands, even one from an older build that let a blank election pass.
  is_balanced = papers.all_balance(tallies)
  if is_closed and not is_balanced { return :closed_with_gap }
  if tallies.is_empty() or has_blank { return :awaiting_totals }
  if not is_balanced { return :mismatch }
  if has_dispute { return :disputed }

  // In an unsorted box, another election's stray paper could be standing in for a missing one.
  if not tallies.all(tally => tally.is_sorted) { return :awaiting_sorting }
  if is_confirmed { :accounted_for } else { :awaiting_confirmation }
}

pub type NextStep = sort | resolve | recount | confirm | close
pub NextStep is Json

// What the officials of a booth that's a mismatch have to do.
pub table next_step(
  is_sorted: Bool,
  has_dispute: Bool,
  has_advice: Bool,
  is_confirmed: Bool,
) -> NextStep {
  false | _    | _    | _     => :sort
  _     | true | _    | _     => :resolve
  _     | _    | true | _     => :recount
  _     | _    | _    | false => :confirm
  _     | _    | _    | _     => :close
}
