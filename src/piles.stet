// What recounts say of a booth's piles. A pile is disputed whenever its latest recount differs from
// its total. It's settled if they agree, and that recount still stands.
import ./papers { Count, ElectionPile, Pile, Tally }

// A recount `stands` until a revision changes what was counted.
pub data LatestRecount { count: Count, stands: Bool }

// Each pile that has ever been recounted.
pub type Recounted = Map<ElectionPile, LatestRecount>

// ## What the words mean, for claims

pub spec fn is_settled(tally: Tally, pile: Pile, recounted: Recounted) -> Bool {
  recounted.get(ElectionPile { election: tally.election, pile }) is some(latest)
    and latest.stands
    and latest.count == tally.totals.count(pile)
}

pub spec fn is_disputed(tally: Tally, pile: Pile, recounted: Recounted) -> Bool {
  recounted.get(ElectionPile { election: tally.election, pile }) is some(latest)
    and latest.count != tally.totals.count(pile)
}

// Zeros meet both balances, but may only mean that nobody has counted yet.
pub spec fn is_blank(tally: Tally, recounted: Recounted) -> Bool {
  (every pile: Pile { tally.totals.count(pile) == 0 })
    and not is_settled(tally, :received, recounted)
}

// ## Working them out

fn latest_of(recounted: Recounted, tally: Tally, pile: Pile) -> LatestRecount? {
  recounted.get(ElectionPile { election: tally.election, pile })
}

pub fn settles(recounted: Recounted, tally: Tally, pile: Pile) -> Bool {
  latest = latest_of(recounted, tally, pile) else return false
  latest.stands and latest.count == tally.totals.count(pile)
}

fn disputes(recounted: Recounted, tally: Tally, pile: Pile) -> Bool {
  latest = latest_of(recounted, tally, pile) else return false
  latest.count != tally.totals.count(pile)
}

pub fn has_blank(tallies: [Tally], recounted: Recounted) -> Bool {
  claim result == any tally in tallies { is_blank(tally, recounted) }

  tallies.any(tally => {
    Pile.all.all(pile => tally.totals.count(pile) == 0) and not settles(recounted, tally, :received)
  })
}

pub fn has_dispute(tallies: [Tally], recounted: Recounted) -> Bool {
  claim result == any tally in tallies {
    any pile: Pile { is_disputed(tally, pile, recounted) }
  }

  tallies.any(tally => Pile.all.any(pile => disputes(recounted, tally, pile)))
}

pub fn settled(tallies: [Tally], recounted: Recounted) -> List<ElectionPile> {
  claim every each: ElectionPile {
    result.has(each) == any tally in tallies {
      tally.election == each.election and is_settled(tally, each.pile, recounted)
    }
  }

  piles_where(tallies, (tally, pile) => settles(recounted, tally, pile))
}

pub fn disputed(tallies: [Tally], recounted: Recounted) -> List<ElectionPile> {
  claim every each: ElectionPile {
    result.has(each) == any tally in tallies {
      tally.election == each.election and is_disputed(tally, each.pile, recounted)
    }
  }

  piles_where(tallies, (tally, pile) => disputes(recounted, tally, pile))
}

// The piles that pass the test, in the order of `tallies`, and then of `Pile`.
fn piles_where(tallies: [Tally], passes: fn(Tally, Pile) -> Bool) -> List<ElectionPile> {
  tallies.flat_map(tally => Pile.all.filter_map(pile => {
    if passes(tally, pile) { ElectionPile { election: tally.election, pile } } else { none }
  }))
}
