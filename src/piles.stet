// What recounts say of a booth's piles. A pile is disputed whenever its latest recount differs from
// its total. It's settled if they agree, and that recount still stands.
import ./papers { Count, ElectionPile, Pile, Tally, Totals }

// A recount `stands` until a revision changes what was counted.
pub data LatestRecount { count: Count, stands: Bool }

// Each pile that has ever been recounted.
pub type Recounted = Map<ElectionPile, LatestRecount>

pub spec fn is_settled(tally: Tally, pile: Pile, recounted: Recounted) -> Bool {
  recounted.get(ElectionPile { election: tally.election, pile }) is some(latest)
    and latest.stands
    and latest.count == tally.totals.count(pile)
}

pub spec fn is_disputed(tally: Tally, pile: Pile, recounted: Recounted) -> Bool {
  recounted.get(ElectionPile { election: tally.election, pile }) is some(latest)
    and latest.count != tally.totals.count(pile)
}

// Zeros meet both balances, but may only mean that nobody has counted yet.
pub spec fn is_blank(tally: Tally, recounted: Recounted) -> Bool {
  (every pile: Pile { tally.totals.count(pile) == 0 })
    and not is_settled(tally, :received, recounted)
}

pub fn has_blank(tallies: [Tally], recounted: Recounted) -> Bool {
  claim result == any tally in tallies { is_blank(tally, recounted) }

  tallies.any(tally => {
    tally.totals == Totals { received: 0, handed_out: 0, canceled: 0, found: 0 }
      and recounted.get(ElectionPile { election: tally.election, pile: :received })
        != LatestRecount { count: 0, stands: true }
  })
}

pub fn settled(tallies: [Tally], recounted: Recounted) -> List<ElectionPile> {
  claim every each: ElectionPile {
    result.has(each) == any tally in tallies {
      tally.election == each.election and is_settled(tally, each.pile, recounted)
    }
  }

  piles_where(tallies, recounted, (latest, total) => latest.stands and latest.count == total)
}

pub fn disputed(tallies: [Tally], recounted: Recounted) -> List<ElectionPile> {
  claim every each: ElectionPile {
    result.has(each) == any tally in tallies {
      tally.election == each.election and is_disputed(tally, each.pile, recounted)
    }
  }

  piles_where(tallies, recounted, (latest, total) => latest.count != total)
}

// The recounted piles whose latest recount and total pass the test, in the order of `tallies`, and
// then of `Pile`.
fn piles_where(
  tallies: [Tally],
  recounted: Recounted,
  passes: fn(LatestRecount, Count) -> Bool,
) -> List<ElectionPile> {
  tallies.flat_map(tally => Pile.all.filter_map(pile => {
    each = ElectionPile { election: tally.election, pile }
    if passes(try recounted.get(each), tally.totals.count(pile)) { each } else { none }
  }))
}
