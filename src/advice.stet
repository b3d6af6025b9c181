// Which piles a booth's officials should recount, and in what order.
import ./explanations { BallotBox, Explanation }
import ./papers { ElectionPile, Pile, Totals, adds_up }

// ## What the order has to be

// The recount is of that pile of the box, which is one of the booth's own and doesn't balance.
spec fn is_of(recount: ElectionPile, box: BallotBox, pile: Pile, own: [BallotBox]) -> Bool {
  own.has(box)
    and not adds_up(box.tally.totals)
    and recount.election == box.tally.election
    and recount.pile == pile
}

// The explanation says that this pile's total is wrong.
pub spec fn points_to(explanation: Explanation, recount: ElectionPile, own: [BallotBox]) -> Bool {
  match explanation {
    :wrong_box(slip) =>
      is_of(recount, slip.over.box, :found, own) or is_of(recount, slip.short.box, :found, own)
    :swapped_totals(slip) => is_of(recount, slip.what_if.box, slip.first, own)
      or is_of(recount, slip.what_if.box, slip.second, own)
    :swapped_digits(slip) => is_of(recount, slip.what_if.box, slip.pile, own)
  }
}

spec fn is_explained(recount: ElectionPile, own: [BallotBox], offered: [Explanation]) -> Bool {
  any explanation in offered { points_to(explanation, recount, own) }
}

// The pile's total is part of a balance that's off.
pub spec fn is_in_doubt(totals: Totals, pile: Pile) -> Bool {
  (pile is not :found and totals.received != totals.handed_out + totals.canceled)
    or (pile is :handed_out | :found and totals.handed_out != totals.found)
}

// Some pile in a balance that's off isn't settled yet.
pub spec fn has_doubt(own: [BallotBox], settled: [ElectionPile]) -> Bool {
  any box in own {
    any pile: Pile {
      is_in_doubt(box.tally.totals, pile)
        and not settled.has(ElectionPile { election: box.tally.election, pile })
    }
  }
}

// If one miscount could be all that's wrong, it's in this pile. Where it could be in `received` or
// in `canceled`, that's `canceled`, which is likelier, as it's counted late at night.
spec fn is_likeliest(totals: Totals, first: Pile) -> Bool {
  every pile: Pile {
    if could_close_gap(totals, pile) {
      pile == first or (pile is :received and first is :canceled and could_close_gap(totals, first))
    }
  }
}

// Some count of this pile would meet both balances.
spec fn could_close_gap(totals: Totals, pile: Pile) -> Bool {
  any count: papers.Count { adds_up(totals.replacing(pile, count)) }
}

// No explanation that's offered leaves the booth with nothing to recount.
pub proof fn points_somewhere(explanation: Explanation, own: [BallotBox], nearby: [BallotBox]) {
  require explanations.is_sound(explanation, own, nearby)
  claim any recount: ElectionPile { points_to(explanation, recount, own) }

  (box, pile) = match explanation {
    :wrong_box(slip) =>
      (if own.has(slip.over.box) { slip.over.box } else { slip.short.box }, Pile.found)
    :swapped_totals(slip) => (slip.what_if.box, slip.first)
    :swapped_digits(slip) => (slip.what_if.box, slip.pile)
  }

  prove points_to(explanation, ElectionPile { election: box.tally.election, pile }, own)
}

// ## Ordering

// The piles that an explanation points to come first, in the order of `offered`. Then come the
// other suspects of each election that doesn't balance, from the widest gap down.
pub fn in_order(own: [BallotBox], offered: [Explanation]) -> List<ElectionPile> {
  claim result.is_empty() == every box in own { adds_up(box.tally.totals) }
  claim every recount in result {
    any box in own {
      box.tally.election == recount.election and not adds_up(box.tally.totals)
    }
  }

  // The first pile is one that the first explanation points to.
  claim every recount: ElectionPile {
    if offered.size > 0 and points_to(offered[0], recount, own) {
      points_to(offered[0], result[0], own)
    }
  }

  // Every pile that an explanation points to is listed, ahead of all that none does.
  claim every recount: ElectionPile {
    if is_explained(recount, own, offered) { result.has(recount) }
  }

  claim every later in 0..result.size {
    every earlier in 0..later {
      if is_explained(result[later], own, offered) { is_explained(result[earlier], own, offered) }
    }
  }

  // With no explanation, the first pile is its election's likeliest miscount.
  claim if offered.size == 0 and result.size > 0 {
    any box in own {
      is_of(result[0], box, result[0].pile, own) and is_likeliest(box.tally.totals, result[0].pile)
    }
  }

  // Nobody is sent to recount a pile that nothing casts doubt on.
  claim every recount in result {
    is_explained(recount, own, offered) or any box in own {
      box.tally.election == recount.election and is_in_doubt(box.tally.totals, recount.pile)
    }
  }

  // Every pile in a balance that's off is listed, so none is skipped on the way to a closure.
  claim every box in own {
    every pile: Pile {
      if is_in_doubt(box.tally.totals, pile) {
        result.has(ElectionPile { election: box.tally.election, pile })
      }
    }
  }

  // Officials who go through the list can't miss a single miscount.
  claim every box in own {
    every pile: Pile, count: papers.Count {
      if not adds_up(box.tally.totals) and adds_up(box.tally.totals.replacing(pile, count)) {
        result.has(ElectionPile { election: box.tally.election, pile })
      }
    }
  }

  var recounts = List<ElectionPile>()
  add_new(edit recounts, explained_piles(own, offered))
  add_new(edit recounts, suspected_piles(own))
  recounts
}

// The piles of `in_order` that are still worth recounting.
pub fn remaining(
  own: [BallotBox],
  offered: [Explanation],
  settled: [ElectionPile],
) -> List<ElectionPile> {
  // So what's claimed above of the order holds here too.
  claim result == in_order(own, offered).filter(each => not settled.has(each))

  claim if has_doubt(own, settled) { result.size > 0 }
  claim every recount in result {
    not settled.has(recount) and (is_explained(recount, own, offered) or has_doubt(own, settled))
  }

  claim every recount in result {
    any box in own {
      box.tally.election == recount.election and not adds_up(box.tally.totals)
    }
  }

  claim every recount: ElectionPile {
    if offered.size > 0
        and points_to(offered[0], recount, own)
        and every each in settled { not points_to(offered[0], each, own) } {
      result.size > 0 and points_to(offered[0], result[0], own)
    }
  }

  in_order(own, offered).filter(each => not settled.has(each))
}

// Appends each of `more` that isn't listed yet.
fn add_new(edit recounts: List<ElectionPile>, more: [ElectionPile]) {
  claim (old recounts).is_prefix_of(recounts)
  claim every recount: ElectionPile {
    recounts.has(recount) == ((old recounts).has(recount) or more.has(recount))
  }

  claim every at in (old recounts).size..recounts.size { not (old recounts).has(recounts[at]) }
  claim if (old recounts).is_empty() and more.size > 0 { recounts[0] == more[0] }

  for recount in more { recounts.push_unique(recount) }
}

fn explained_piles(own: [BallotBox], offered: [Explanation]) -> List<ElectionPile> {
  claim every recount: ElectionPile { result.has(recount) == is_explained(recount, own, offered) }
  claim every recount: ElectionPile {
    if offered.size > 0 and points_to(offered[0], recount, own) {
      points_to(offered[0], result[0], own)
    }
  }

  offered.flat_map(explanation => own_piles_behind(explanation, own))
}

// Another booth's box is for its own officials to recount.
fn own_piles_behind(explanation: Explanation, own: [BallotBox]) -> List<ElectionPile> {
  claim every recount: ElectionPile { result.has(recount) == points_to(explanation, recount, own) }

  piles_behind(explanation)
    .filter(((box, _)) => own.has(box) and not box.tally.totals.is_balanced())
    .map(((box, pile)) => ElectionPile { election: box.tally.election, pile })
}

fn suspected_piles(own: [BallotBox]) -> List<ElectionPile> {
  claim every recount in result {
    any box in own {
      is_of(recount, box, recount.pile, own) and is_in_doubt(box.tally.totals, recount.pile)
    }
  }

  claim if result.size > 0 {
    any box in own {
      is_of(result[0], box, result[0].pile, own) and is_likeliest(box.tally.totals, result[0].pile)
    }
  }

  claim every box in own {
    every pile in suspects(box.tally.totals) {
      result.has(ElectionPile { election: box.tally.election, pile })
    }
  }

  widest_first = own.sorted_by(box => -widest_gap(box.tally.totals))
  widest_first.flat_map(box => {
    suspects(box.tally.totals).map(pile => ElectionPile { election: box.tally.election, pile })
  })
}

// The piles whose recount would bear out an explanation, or rule it out.
fn piles_behind(explanation: Explanation) -> List<(BallotBox, Pile)> {
  match explanation {
    :wrong_box(slip) => [(slip.over.box, :found), (slip.short.box, :found)]
    :swapped_totals(slip) => [(slip.what_if.box, slip.first), (slip.what_if.box, slip.second)]
    :swapped_digits(slip) => [(slip.what_if.box, slip.pile)]
  }
}

fn widest_gap(totals: Totals) -> Int { max(totals.stock_gap().abs(), totals.box_gap().abs()) }

// The piles in each balance that's off, with the likeliest first.
pub fn suspects(totals: Totals) -> List<Pile> {
  claim result.is_empty() == adds_up(totals)
  claim every pile: Pile { result.has(pile) == is_in_doubt(totals, pile) }
  claim if result.size > 0 { is_likeliest(totals, result[0]) }
  claim every pile: Pile, count: papers.Count {
    if not adds_up(totals) and adds_up(totals.replacing(pile, count)) { result.has(pile) }
  }

  // This is the count of `canceled` that would close a gap in the first balance alone.
  prove if totals.box_gap() == 0
      and papers.Count.of(totals.received - totals.handed_out) is some(left) {
    adds_up(totals.replacing(:canceled, left))
  }

  match (totals.stock_gap(), totals.box_gap()) {
    (0, 0) => []

    // No count of `canceled` could close this gap, as it would have to be negative.
    (_, 0) if totals.handed_out > totals.received => [:received, :canceled, :handed_out]
    (_, 0) => [:canceled, :received, :handed_out]
    (0, _) => [:found, :handed_out]

    // The papers on the table add up to those received, so it's the record of them that's off.
    (stock, box) if stock == -box => [:handed_out, :found, :canceled, :received]
    else => [:found, :canceled, :handed_out, :received]
  }
}
