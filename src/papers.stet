// The totals of one election's papers at one booth, and the two balances that they have to meet.
import json { Json }
import sql { Row }

const election_letters = ascii_set("abcdefghijklmnopqrstuvwxyz0123456789_")

// An election's code, such as "senate". Booths are matched by it, so it has just one spelling.
pub type Election = Text
  where 1 <= it.size <= 40 and it.skip(0, election_letters) == it.size,
    "must be 1 to 40 of a-z, 0-9 and _"

// A real booth gets a few thousand papers at most.
pub type Count = Int where 0 <= it <= 999_999

// `canceled` is the papers that nobody took to a box, whether they were unused or spoiled.
pub data Totals { received: Count, handed_out: Count, canceled: Count, found: Count }
pub Totals is Json
pub Totals is Row

pub type Pile = received | handed_out | canceled | found
pub Pile is Json
pub Pile is Row

// One of a booth's piles.
pub data ElectionPile is Json { election: Election, pile: Pile }

pub fn Totals.count(self, pile: Pile) -> Count {
  match pile {
    :received => @received
    :handed_out => @handed_out
    :canceled => @canceled
    :found => @found
  }
}

// The claims about explanations read totals through `count`, so it mustn't confuse two piles.
claim every totals: Totals {
  totals.count(:received) == totals.received
    and totals.count(:handed_out) == totals.handed_out
    and totals.count(:canceled) == totals.canceled
    and totals.count(:found) == totals.found
}

// Returns a copy in which `pile` has that count.
pub fn Totals.replacing(self, pile: Pile, count: Count) -> Totals {
  claim every each: Pile {
    result.count(each) == if each == pile { count } else { @count(each) }
  }

  match pile {
    :received => Totals { ..self, received: count }
    :handed_out => Totals { ..self, handed_out: count }
    :canceled => Totals { ..self, canceled: count }
    :found => Totals { ..self, found: count }
  }
}

// The spec's rule, for claims. Keep it apart from the code below, which it checks.
pub spec fn adds_up(totals: Totals) -> Bool {
  totals.received == totals.handed_out + totals.canceled and totals.handed_out == totals.found
}

// Each gap is negative if papers are missing, and positive if there are too many.
pub fn Totals.stock_gap(self) -> Int { @handed_out + @canceled - @received }
pub fn Totals.box_gap(self) -> Int { @found - @handed_out }

pub fn Totals.is_balanced(self) -> Bool {
  claim result == adds_up(self)

  // No paper has left the booth, and none has been brought in.
  claim if result { @canceled + @found == @received }

  @stock_gap() == 0 and @box_gap() == 0
}

// What officials enter for one election. Its box `is_sorted` once they've taken out the papers of
// other elections. Until then, `found` is just how many papers were in it.
pub data Tally { election: Election, totals: Totals, is_sorted: Bool }
pub Tally is Json
pub Tally is Row

// Whether a booth's tallies balance, each by itself.
pub fn all_balance(tallies: [Tally]) -> Bool {
  claim result == every tally in tallies { adds_up(tally.totals) }

  tallies.all(tally => tally.totals.is_balanced())
}

// The papers that were received, and are neither canceled nor found. Each election is counted by
// itself, so that one's extra papers don't hide another's missing ones.
pub fn missing(tallies: [Tally]) -> Int {
  claim result == tallies.sum(tally => shortfall(tally.totals))
  claim result >= 0

  // Whatever the other elections have, none of this one's missing papers is left out.
  claim every tally in tallies {
    tally.totals.canceled + tally.totals.found + result >= tally.totals.received
  }

  // A booth that balances is never said to have lost a paper.
  claim if every tally in tallies { adds_up(tally.totals) } { result == 0 }

  tallies.sum(tally => max(-tally.totals.paper_gap(), 0))
}

// The papers that were canceled or found beyond those received, with each election by itself.
pub fn extra(tallies: [Tally]) -> Int {
  claim result == tallies.sum(tally => surplus(tally.totals))
  claim result >= 0
  claim every tally in tallies {
    tally.totals.canceled + tally.totals.found - result <= tally.totals.received
  }

  claim if every tally in tallies { adds_up(tally.totals) } { result == 0 }

  tallies.sum(tally => max(tally.totals.paper_gap(), 0))
}

fn Totals.paper_gap(self) -> Int { @canceled + @found - @received }

spec fn shortfall(totals: Totals) -> Int {
  on_table = totals.canceled + totals.found
  if totals.received > on_table { totals.received - on_table } else { 0 }
}

spec fn surplus(totals: Totals) -> Int {
  on_table = totals.canceled + totals.found
  if on_table > totals.received { on_table - totals.received } else { 0 }
}
