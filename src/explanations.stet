// Innocent explanations for totals that don't balance. Each is only a "what if", beside the totals
// as they were entered.
import json { Json }
import ./digits
import ./papers { Count, Pile, Tally, Totals, adds_up }

// One election's box at one booth, with its tally in that booth's latest revision.
pub data BallotBox { booth_id: Int, booth_name: Text, revision: Int, tally: Tally }

// What a box's totals would be, if an explanation were right.
pub data WhatIf { box: BallotBox, would_be: Totals }

pub data SwappedDigits { pile: Pile, what_if: WhatIf }

// Two totals were each written in the other's place.
pub data SwappedTotals { first: Pile, second: Pile, what_if: WhatIf }

pub type Explanation = swapped_totals(SwappedTotals) | swapped_digits(SwappedDigits)
pub Explanation is Json { tag = :member("kind") }

// ## What may be offered

// The box doesn't balance as it was entered, and would meet both balances exactly.
pub spec fn closes_gap(what_if: WhatIf) -> Bool {
  not adds_up(what_if.box.tally.totals) and adds_up(what_if.would_be)
}

// The explanation is about the booth's own boxes, closes their gap, and differs from what was
// entered in just the way that it says.
pub spec fn is_sound(explanation: Explanation, own: [BallotBox]) -> Bool {
  match explanation {
    :swapped_totals(slip) => own.has(slip.what_if.box) and is_total_swap(slip)
    :swapped_digits(slip) => own.has(slip.what_if.box) and is_digit_swap(slip)
  }
}

spec fn is_total_swap(slip: SwappedTotals) -> Bool {
  (entered, would_be) = (slip.what_if.box.tally.totals, slip.what_if.would_be)
  closes_gap(slip.what_if)
    and would_be.count(slip.first) == entered.count(slip.second)
    and would_be.count(slip.second) == entered.count(slip.first)
    and every pile: Pile {
      pile == slip.first or pile == slip.second or would_be.count(pile) == entered.count(pile)
    }
}

spec fn is_digit_swap(slip: SwappedDigits) -> Bool {
  (entered, would_be) = (slip.what_if.box.tally.totals, slip.what_if.would_be)
  closes_gap(slip.what_if)
    and digits.are_swapped(entered.count(slip.pile), would_be.count(slip.pile))
    and every pile: Pile {
      pile == slip.pile or would_be.count(pile) == entered.count(pile)
    }
}

// ## Finding explanations

// Returns the explanations for a booth's boxes.
pub fn explain(own: [BallotBox]) -> List<Explanation> {
  claim every explanation in result { is_sound(explanation, own) }

  var found = List<Explanation>()
  for box in own {
    for at, first in Pile.all {
      for second in Pile.all[at + 1..] {
        if swapped_totals(box, first, second) is some(slip) { found.push(:swapped_totals(slip)) }
      }
    }
  }

  for box in own {
    for pile in Pile.all {
      if swapped_digits(box, pile) is some(slip) { found.push(:swapped_digits(slip)) }
    }
  }

  found
}

fn what_if(box: BallotBox, would_be: Totals) -> WhatIf? {
  if box.tally.totals.is_balanced() or not would_be.is_balanced() { return none }
  WhatIf { box, would_be }
}

fn swapped_totals(box: BallotBox, first: Pile, second: Pile) -> SwappedTotals? {
  claim if result is some(slip) { slip.what_if.box == box and is_total_swap(slip) }

  entered = box.tally.totals
  would_be = entered.replacing(first, entered.count(second)).replacing(second, entered.count(first))
  SwappedTotals { first, second, what_if: try what_if(box, would_be) }
}

fn swapped_digits(box: BallotBox, pile: Pile) -> SwappedDigits? {
  claim if result is some(slip) { slip.what_if.box == box and is_digit_swap(slip) }

  // Only one count of this pile could balance the others.
  entered = box.tally.totals
  needed = try Count.of(match pile {
    :received => entered.handed_out + entered.canceled
    :handed_out => entered.found
    :canceled => entered.received - entered.handed_out
    :found => entered.handed_out
  })

  if not digits.are_swapped(entered.count(pile), needed) { return none }
  SwappedDigits { pile, what_if: try what_if(box, entered.replacing(pile, needed)) }
}

// ## Wording

pub fn Explanation.message(self) -> Text {
  match self {
    :swapped_totals(SwappedTotals { first, second, what_if: WhatIf { box, .. } }) =>
      "The totals of {box.tally.election} papers {in_words(first)} and {in_words(second)} may "
        + "each be written in the other's place."
    :swapped_digits(SwappedDigits { pile, what_if: WhatIf { box, would_be } }) =>
      "The {box.tally.election} papers {in_words(pile)} may be {would_be.count(pile)} and not "
        + "{box.tally.totals.count(pile)}, with two digits swapped."
  }
}

table in_words(pile: Pile) -> Str {
  :received   => "received"
  :handed_out => "handed out"
  :canceled   => "canceled"
  :found      => "found in the box"
}
