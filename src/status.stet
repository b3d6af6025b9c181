// Whether a booth's officials can go home, or what they still have to do.
import json { Json }
import ./papers { Tally, adds_up }

pub type Status =
  | awaiting_totals
  | closed_with_gap
  | mismatch
  | disputed
  | awaiting_sorting
  | awaiting_confirmation
  | accounted_for

pub Status is Json

// `tallies` are those of the booth's latest revision, so there are none until it has one.
pub fn of(tallies: [Tally], is_confirmed: Bool, is_closed: Bool, has_dispute: Bool) -> Status {
  claim (result is :awaiting_totals) == (tallies.size == 0)
  claim (result is :closed_with_gap)
    == (is_closed and any tally in tallies { not adds_up(tally.totals) })
  claim (result is :mismatch)
    == (not is_closed and any tally in tallies { not adds_up(tally.totals) })
  claim (result is :disputed)
    == (has_dispute and tallies.size > 0 and every tally in tallies { adds_up(tally.totals) })
  claim (result is :awaiting_sorting)
    == (not has_dispute
      and (every tally in tallies { adds_up(tally.totals) })
      and any tally in tallies { not tally.is_sorted })
  claim (result is :awaiting_confirmation)
    == (not is_confirmed
      and not has_dispute
      and tallies.size > 0
      and every tally in tallies { adds_up(tally.totals) and tally.is_sorted })
  claim (result is :accounted_for)
    == (is_confirmed
      and not has_dispute
      and tallies.size > 0
      and every tally in tallies { adds_up(tally.totals) and tally.is_sorted })

  if tallies.is_empty() { return :awaiting_totals }
  if not papers.all_balance(tallies) {
    return if is_closed { :closed_with_gap } else { :mismatch }
  }

  if has_dispute { return :disputed }

  // In an unsorted box, another election's stray paper could be standing in for a missing one.
  if not tallies.all(tally => tally.is_sorted) { return :awaiting_sorting }
  if is_confirmed { :accounted_for } else { :awaiting_confirmation }
}

pub type NextStep = sort | resolve | recount | confirm | close
pub NextStep is Json

// What the officials of a booth that's a mismatch have to do.
pub table next_step(
  is_sorted: Bool,
  has_dispute: Bool,
  has_advice: Bool,
  is_confirmed: Bool,
) -> NextStep {
  false | _    | _    | _     => :sort
  _     | true | _    | _     => :resolve
  _     | _    | true | _     => :recount
  _     | _    | _    | false => :confirm
  _     | _    | _    | _     => :close
}
