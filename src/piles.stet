// What recounts say of a booth's piles. A pile is settled if its recount agrees with its total, and
// disputed if it doesn't.
import ./papers { Count, ElectionPile, Pile, Tally, Totals }

// Each pile's latest recount, if that still stands.
pub type Standing = Map<ElectionPile, Count>

pub spec fn is_settled(tally: Tally, pile: Pile, standing: Standing) -> Bool {
  standing.get(ElectionPile { election: tally.election, pile }) is some(count)
    and count == tally.totals.count(pile)
}

pub spec fn is_disputed(tally: Tally, pile: Pile, standing: Standing) -> Bool {
  standing.get(ElectionPile { election: tally.election, pile }) is some(count)
    and count != tally.totals.count(pile)
}

// Zeros meet both balances, but may only mean that nobody has counted yet.
pub spec fn is_blank(tally: Tally, standing: Standing) -> Bool {
  (every pile: Pile { tally.totals.count(pile) == 0 })
    and not is_settled(tally, :received, standing)
}

pub fn has_blank(tallies: [Tally], standing: Standing) -> Bool {
  claim result == any tally in tallies { is_blank(tally, standing) }

  tallies.any(tally => {
    tally.totals == Totals { received: 0, handed_out: 0, canceled: 0, found: 0 }
      and standing.get(ElectionPile { election: tally.election, pile: :received }) != 0
  })
}

pub fn settled(tallies: [Tally], standing: Standing) -> List<ElectionPile> {
  claim every each: ElectionPile {
    result.has(each) == any tally in tallies {
      tally.election == each.election and is_settled(tally, each.pile, standing)
    }
  }

  recounted(tallies, standing, agrees: true)
}

pub fn disputed(tallies: [Tally], standing: Standing) -> List<ElectionPile> {
  claim every each: ElectionPile {
    result.has(each) == any tally in tallies {
      tally.election == each.election and is_disputed(tally, each.pile, standing)
    }
  }

  recounted(tallies, standing, agrees: false)
}

// These are in the order of `tallies`, and then of `Pile`.
fn recounted(tallies: [Tally], standing: Standing, agrees: Bool) -> List<ElectionPile> {
  tallies.flat_map(tally => Pile.all.filter_map(pile => {
    each = ElectionPile { election: tally.election, pile }
    count = try standing.get(each)
    if (count == tally.totals.count(pile)) == agrees { each } else { none }
  }))
}
