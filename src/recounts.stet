// Which piles a booth's officials should recount, and in what order.
import json { Json }
import ./explanations { BallotBox, Explanation }
import ./papers { Election, Pile, Totals, adds_up }

pub data Recount is Json { election: Election, pile: Pile }

// The piles that an explanation points to come first, in the order of `found`. Then come the other
// suspects of each election that doesn't balance, from the widest gap down.
pub fn in_order(own: [BallotBox], found: [Explanation]) -> List<Recount> {
  claim result.is_empty() == every box in own { adds_up(box.tally.totals) }
  claim every recount in result {
    any box in own {
      box.tally.election == recount.election and not adds_up(box.tally.totals)
    }
  }

  unbalanced = own.filter(box => not box.tally.totals.is_balanced())
  var recounts = List<Recount>()
  for explanation in found {
    for (box, pile) in piles_behind(explanation) {
      // Another booth's box is for its own officials to recount.
      if unbalanced.has(box) {
        recounts.push_unique(Recount { election: box.tally.election, pile })
      }
    }
  }

  widest_first = unbalanced.sorted_by(box => -widest_gap(box.tally.totals))
  for at, box in widest_first {
    invariant at == 0 or not recounts.is_empty()

    for pile in suspects(box.tally.totals) {
      recounts.push_unique(Recount { election: box.tally.election, pile })
    }
  }

  recounts
}

// The piles whose recount would bear out an explanation, or rule it out.
fn piles_behind(explanation: Explanation) -> List<(BallotBox, Pile)> {
  match explanation {
    :wrong_box(slip) => [(slip.over.box, :found), (slip.short.box, :found)]
    :swapped_totals(slip) => [(slip.what_if.box, slip.first), (slip.what_if.box, slip.second)]
    :swapped_digits(slip) => [(slip.what_if.box, slip.pile)]
  }
}

fn widest_gap(totals: Totals) -> Int { max(totals.stock_gap().abs(), totals.box_gap().abs()) }

// The piles in each balance that's off, with the likeliest first.
fn suspects(totals: Totals) -> List<Pile> {
  claim result.is_empty() == adds_up(totals)

  // If one miscount could be all that's wrong, its pile comes first. But the totals can't tell a
  // slip in `received` from one in `canceled`, which is likelier, as it's counted late at night.
  claim every pile: Pile, count: papers.Count {
    if not adds_up(totals) and adds_up(totals.replacing(pile, count)) {
      result.has(pile) and (pile is :received or result[0] == pile)
    }
  }

  match (totals.stock_gap(), totals.box_gap()) {
    (0, 0) => []
    (_, 0) => [:canceled, :received, :handed_out]
    (0, _) => [:found, :handed_out]

    // The papers on the table add up to those received, so it's the record of them that's off.
    (stock, box) if stock == -box => [:handed_out, :found, :canceled, :received]
    else => [:found, :canceled, :handed_out, :received]
  }
}
