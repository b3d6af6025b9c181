// Innocent explanations for totals that don't balance. Each is only a "what if", beside the totals
// as they were entered.
import json { Json }
import sql { Row }
import ./digits
import ./papers { Count, ElectionPile, Pile, Tally, Totals, adds_up }

// One election's box at one booth, with its tally in that booth's latest revision.
pub data BallotBox { booth_id: Int, booth_name: Text, revision: Int, tally: Tally }
pub BallotBox is Row

// What a box's totals would be, if an explanation were right.
pub data WhatIf { box: BallotBox, would_be: Totals }

pub data SwappedDigits { pile: Pile, what_if: WhatIf }

// Two totals were each written in the other's place.
pub data SwappedTotals { first: Pile, second: Pile, what_if: WhatIf }

// Some papers that belong in the `short` box were dropped in the one that's `over`.
pub data WrongBox { papers: Int, short: WhatIf, over: WhatIf }

pub type Explanation =
  | wrong_box(WrongBox)
  | swapped_totals(SwappedTotals)
  | swapped_digits(SwappedDigits)

pub Explanation is Json { tag = :member("kind") }

// ## What may be offered

// The box doesn't balance as it was entered, and would meet both balances exactly.
pub spec fn closes_gap(what_if: WhatIf) -> Bool {
  not adds_up(what_if.box.tally.totals) and adds_up(what_if.would_be)
}

// The explanation is about the booth's own boxes, closes their gap, and differs from what was
// entered in just the way that it says. Two swapped totals are named in the order of `Pile`.
pub spec fn is_sound(explanation: Explanation, own: [BallotBox], nearby: [BallotBox]) -> Bool {
  match explanation {
    :wrong_box(slip) => is_own_pair(slip.short.box, slip.over.box, own, nearby) and is_move(slip)
    :swapped_totals(slip) =>
      own.has(slip.what_if.box) and Int(slip.first) < Int(slip.second) and is_total_swap(slip)
    :swapped_digits(slip) => own.has(slip.what_if.box) and is_digit_swap(slip)
  }
}

spec fn is_own_pair(a: BallotBox, b: BallotBox, own: [BallotBox], nearby: [BallotBox]) -> Bool {
  (own.has(a) and own.has(b)) or is_split_pair(a, b, own, nearby)
}

spec fn is_split_pair(a: BallotBox, b: BallotBox, own: [BallotBox], nearby: [BallotBox]) -> Bool {
  (own.has(a) and nearby.has(b)) or (nearby.has(a) and own.has(b))
}

// A voter could have mistaken `over` for `short`: it's the same election's box at another booth, or
// another election's at the same booth that nobody has looked through yet.
spec fn is_neighbor(over: BallotBox, short: BallotBox) -> Bool {
  (over.booth_id != short.booth_id and over.tally.election == short.tally.election)
    or (over.booth_id == short.booth_id
      and over.tally.election != short.tally.election
      and not over.tally.is_sorted)
}

// One box gains just the papers that its neighbor loses, and no other total differs.
spec fn is_move(slip: WrongBox) -> Bool {
  slip.papers > 0
    and is_neighbor(slip.over.box, slip.short.box)
    and closes_gap(slip.short)
    and gains(slip.short, slip.papers)
    and closes_gap(slip.over)
    and gains(slip.over, -slip.papers)
}

spec fn gains(what_if: WhatIf, moved: Int) -> Bool {
  entered = what_if.box.tally.totals
  every pile: Pile {
    what_if.would_be.count(pile) == entered.count(pile) + if pile is :found { moved } else { 0 }
  }
}

// Papers that are known to be one election's would be making up for another's.
pub spec fn offsets_elections(explanation: Explanation) -> Bool {
  explanation is :wrong_box(slip)
    and slip.over.box.tally.is_sorted
    and slip.over.box.tally.election != slip.short.box.tally.election
}

spec fn is_total_swap(slip: SwappedTotals) -> Bool {
  (entered, would_be) = (slip.what_if.box.tally.totals, slip.what_if.would_be)
  closes_gap(slip.what_if)
    and would_be.count(slip.first) == entered.count(slip.second)
    and would_be.count(slip.second) == entered.count(slip.first)
    and every pile: Pile {
      pile == slip.first or pile == slip.second or would_be.count(pile) == entered.count(pile)
    }
}

spec fn is_digit_swap(slip: SwappedDigits) -> Bool {
  (entered, would_be) = (slip.what_if.box.tally.totals, slip.what_if.would_be)
  closes_gap(slip.what_if)
    and digits.differ_by_swap(entered.count(slip.pile), would_be.count(slip.pile))
    and every pile: Pile {
      pile == slip.pile or would_be.count(pile) == entered.count(pile)
    }
}

// The explanation would alter a total that a recount has borne out. That doesn't rule out a wrong
// box, whose strays would only be counted again.
pub spec fn is_ruled_out(explanation: Explanation, settled: [ElectionPile]) -> Bool {
  match explanation {
    :wrong_box(_) => false
    :swapped_totals(slip) => alters_any(slip.what_if, settled)
    :swapped_digits(slip) => alters_any(slip.what_if, settled)
  }
}

spec fn alters_any(what_if: WhatIf, piles: [ElectionPile]) -> Bool {
  any each in piles {
    each.election == what_if.box.tally.election
      and what_if.would_be.count(each.pile) != what_if.box.tally.totals.count(each.pile)
  }
}

// ## Finding explanations

// Returns the explanations for a booth's `own` boxes. `nearby` has those of the site's other
// booths. A wrong box comes first, since one slip then explains two mismatches, and swapped digits
// last, since they fit by chance most often.
pub fn explain(own: [BallotBox], nearby: [BallotBox]) -> List<Explanation> {
  claim every explanation in result { is_sound(explanation, own, nearby) }
  claim every explanation in result { not offsets_elections(explanation) }

  // None that fits is left out.
  claim every explanation: Explanation {
    if is_sound(explanation, own, nearby) { result.has(explanation) }
  }

  wrong_boxes_within(own) + wrong_boxes_between(own, nearby) + total_swaps(own) + digit_swaps(own)
}

// Leaves out the explanations that a recount of the booth's own piles has ruled out.
pub fn remaining(fitting: [Explanation], settled: [ElectionPile]) -> List<Explanation> {
  claim every explanation: Explanation {
    result.has(explanation) == (fitting.has(explanation) and not is_ruled_out(explanation, settled))
  }

  fitting.filter(explanation => match explanation {
    :wrong_box(_) => true
    :swapped_totals(slip) => slip.what_if.keeps(settled)
    :swapped_digits(slip) => slip.what_if.keeps(settled)
  })
}

fn WhatIf.keeps(self, piles: [ElectionPile]) -> Bool {
  claim result == not alters_any(self, piles)

  piles
    .filter(each => each.election == @box.tally.election)
    .all(each => @would_be.count(each.pile) == @box.tally.totals.count(each.pile))
}

fn wrong_boxes_within(own: [BallotBox]) -> List<Explanation> {
  claim every slip: WrongBox {
    if is_sound(:wrong_box(slip), own, []) { result.has(:wrong_box(slip)) }
  }

  own.flat_map(short => own.filter_map(over => :wrong_box(try wrong_box(short, over))))
}

// Of two boxes, only one can be the one that's short.
fn wrong_boxes_between(own: [BallotBox], nearby: [BallotBox]) -> List<Explanation> {
  claim every slip: WrongBox {
    if is_split_pair(slip.short.box, slip.over.box, own, nearby) and is_move(slip) {
      result.has(:wrong_box(slip))
    }
  }

  own.flat_map(box => nearby.filter_map(other => {
    :wrong_box(try (wrong_box(box, other) else wrong_box(other, box)))
  }))
}

fn total_swaps(own: [BallotBox]) -> List<Explanation> {
  claim every slip: SwappedTotals {
    if is_sound(:swapped_totals(slip), own, []) { result.has(:swapped_totals(slip)) }
  }

  own.flat_map(box => Pile.all.flat_map(first => {
    later = Pile.all[Int(first) + 1..]
    later.filter_map(second => :swapped_totals(try swapped_totals(box, first, second)))
  }))
}

fn digit_swaps(own: [BallotBox]) -> List<Explanation> {
  claim every slip: SwappedDigits {
    if is_sound(:swapped_digits(slip), own, []) { result.has(:swapped_digits(slip)) }
  }

  own.flat_map(box => Pile.all.filter_map(pile => :swapped_digits(try swapped_digits(box, pile))))
}

fn what_if(box: BallotBox, would_be: Totals) -> WhatIf? {
  if box.tally.totals.is_balanced() or not would_be.is_balanced() { return none }
  WhatIf { box, would_be }
}

// Whether `other` could be holding papers that were meant for `box`.
fn could_hold_strays(other: BallotBox, box: BallotBox) -> Bool {
  is_same_election = other.tally.election == box.tally.election
  if other.booth_id != box.booth_id { return is_same_election }
  not is_same_election and not other.tally.is_sorted
}

fn wrong_box(short: BallotBox, over: BallotBox) -> WrongBox? {
  claim if result is some(slip) {
    slip.short.box == short
      and slip.over.box == over
      and is_move(slip)
      and not offsets_elections(:wrong_box(slip))
  }

  claim every slip: WrongBox {
    if slip.short.box == short and slip.over.box == over and is_move(slip) { result == slip }
  }

  (lacking, extra) = (short.tally.totals, over.tally.totals)
  moved = extra.box_gap()
  if moved <= 0 or lacking.box_gap() != -moved or not could_hold_strays(over, short) { return none }
  WrongBox {
    papers: moved,
    short: try what_if(short, lacking.replacing(:found, lacking.handed_out)),
    over: try what_if(over, extra.replacing(:found, extra.handed_out)),
  }
}

fn swapped_totals(box: BallotBox, first: Pile, second: Pile) -> SwappedTotals? {
  claim if result is some(slip) { slip.what_if.box == box and is_total_swap(slip) }
  claim every slip: SwappedTotals {
    if slip.what_if.box == box
        and slip.first == first
        and slip.second == second
        and is_total_swap(slip) {
      result == slip
    }
  }

  entered = box.tally.totals
  would_be = entered.replacing(first, entered.count(second)).replacing(second, entered.count(first))
  SwappedTotals { first, second, what_if: try what_if(box, would_be) }
}

fn swapped_digits(box: BallotBox, pile: Pile) -> SwappedDigits? {
  claim if result is some(slip) { slip.what_if.box == box and is_digit_swap(slip) }
  claim every slip: SwappedDigits {
    if slip.what_if.box == box and slip.pile == pile and is_digit_swap(slip) { result == slip }
  }

  // Only one count of this pile could balance the others.
  entered = box.tally.totals
  needed = try Count.of(match pile {
    :received => entered.handed_out + entered.canceled
    :handed_out => entered.found
    :canceled => entered.received - entered.handed_out
    :found => entered.handed_out
  })

  if not digits.are_swapped(entered.count(pile), needed) { return none }
  SwappedDigits { pile, what_if: try what_if(box, entered.replacing(pile, needed)) }
}

// ## Wording

pub fn Explanation.message(self) -> Text {
  match self {
    :wrong_box(WrongBox { papers: moved, short, over }) => {
      strays = moved.with_noun("paper", "papers")
      "{strays} for {short.box.tally.election} from {short.box.booth_name} may have been dropped "
        + "in the {over.box.tally.election} box of {over.box.booth_name}."
    }
    :swapped_totals(SwappedTotals { first, second, what_if: WhatIf { box, .. } }) =>
      "The totals of {box.tally.election} papers {in_words(first)} and {in_words(second)} may "
        + "each be written in the other's place."
    :swapped_digits(SwappedDigits { pile, what_if: WhatIf { box, would_be } }) =>
      "The {box.tally.election} papers {in_words(pile)} may be {would_be.count(pile)} and not "
        + "{box.tally.totals.count(pile)}, with two digits swapped."
  }
}

table in_words(pile: Pile) -> Str {
  :received   => "received"
  :handed_out => "handed out"
  :canceled   => "canceled"
  :found      => "found in the box"
}
