import ./papers { sorted, totals }

pub fn at_booth(booth_id: Int, tally: Tally) -> BallotBox {
  BallotBox { booth_id, booth_name: "Booth {booth_id}", revision: 1, tally }
}

fn messages(entered: Totals) -> List<Text> {
  explain([at_booth(1, sorted("senate", entered))]).map(explanation => explanation.message())
}

expect messages(totals(750, 412, 338, 412)).is_empty()

expect messages(totals(750, 421, 338, 412))
  == ["The senate papers handed out may be 412 and not 421, with two digits swapped."]

test "a gap that's a multiple of nine isn't enough" {
  expect messages(totals(750, 412, 338, 430)).is_empty()
}

test "a swap that closes one gap and leaves the other isn't offered" {
  expect messages(totals(750, 412, 337, 421)).is_empty()
}

test "when either of two totals could have the swap, both are offered" {
  expect messages(totals(754, 412, 333, 412)).size == 1
  expect messages(totals(754, 422, 323, 422)) == [
    "The senate papers received may be 745 and not 754, with two digits swapped.",
    "The senate papers canceled may be 332 and not 323, with two digits swapped.",
  ]
}

// Two of these add up to a Count.
type Half = Int where 0 <= it <= 499_999

test "any swap of digits in true totals is found" (voted: Half, unused: Half, pile: Pile) {
  truth = totals(voted + unused, voted, unused, voted)
  for written in digits.swaps_of(truth.count(pile)) {
    box = at_booth(1, sorted("senate", truth.replacing(pile, written)))
    slip = SwappedDigits { pile, what_if: WhatIf { box, would_be: truth } }
    expect explain([box]).has(:swapped_digits(slip))
  }
}

test "two totals in each other's places are offered once" {
  expect messages(totals(750, 338, 412, 412)) == [
    "The totals of senate papers handed out and canceled may each be written in the other's place.",
  ]
}

test "any exchange of true totals that shows is found" (voted: Half, unused: Half) {
  truth = totals(voted + unused, voted, unused, voted)
  (a, b) = (each(Pile.all), each(Pile.all))
  written = truth.replacing(a, truth.count(b)).replacing(b, truth.count(a))
  found = explain([at_booth(1, sorted("senate", written))])
  expect written.is_balanced()
    != found.any(one => one is :swapped_totals(slip) and slip.what_if.would_be == truth)
}
