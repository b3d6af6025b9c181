import ./papers { Election, sorted, totals, unsorted }

pub fn at_booth(booth_id: Int, tally: Tally) -> BallotBox {
  BallotBox { booth_id, booth_name: "Booth {booth_id}", revision: 1, tally }
}

fn messages(entered: Totals) -> List<Text> {
  explain([at_booth(1, sorted("senate", entered))], []).map(explanation => explanation.message())
}

expect messages(totals(750, 412, 338, 412)).is_empty()

expect messages(totals(750, 421, 338, 412))
  == ["The senate papers handed out may be 412 and not 421, with two digits swapped."]

test "a gap that's a multiple of nine isn't enough" {
  expect messages(totals(750, 412, 338, 430)).is_empty()
}

test "a swap that closes one gap and leaves the other isn't offered" {
  expect messages(totals(750, 412, 337, 421)).is_empty()
}

test "when either of two totals could have the swap, both are offered" {
  expect messages(totals(754, 412, 333, 412)).size == 1
  expect messages(totals(754, 422, 323, 422)) == [
    "The senate papers received may be 745 and not 754, with two digits swapped.",
    "The senate papers canceled may be 332 and not 323, with two digits swapped.",
  ]
}

// Two of these add up to a Count.
type Half = Int where 0 <= it <= 499_999

test "any swap of digits in true totals is found" (voted: Half, unused: Half, pile: Pile) {
  truth = totals(voted + unused, voted, unused, voted)
  for written in digits.swaps_of(truth.count(pile)) {
    box = at_booth(1, sorted("senate", truth.replacing(pile, written)))
    slip = SwappedDigits { pile, what_if: WhatIf { box, would_be: truth } }
    expect explain([box], []).has(:swapped_digits(slip))
  }
}

test "two totals in each other's places are offered once" {
  expect messages(totals(750, 338, 412, 412)) == [
    "The totals of senate papers handed out and canceled may each be written in the other's place.",
  ]
}

test "any exchange of true totals that shows is found" (voted: Half, unused: Half) {
  truth = totals(voted + unused, voted, unused, voted)
  (a, b) = (each(Pile.all), each(Pile.all))
  written = truth.replacing(a, truth.count(b)).replacing(b, truth.count(a))
  offered = explain([at_booth(1, sorted("senate", written))], [])
  expect written.is_balanced()
    != offered.any(one => one is :swapped_totals(slip) and slip.what_if.would_be == truth)
}

// Totals that balance, but for `gap` papers too many in the box.
pub fn off_by(gap: Int) -> Totals { totals(750, 412, 338, 412 + gap) }

fn strays(own: [Tally], nearby: [Tally] = []) -> List<Text> {
  offered = explain(own.map(tally => at_booth(1, tally)), nearby.map(tally => at_booth(2, tally)))
  offered.map(explanation => explanation.message())
}

test "papers may be in another election's box, until that box has been sorted" {
  short = sorted("president", off_by(-2))
  expect strays([short, unsorted("senate", off_by(2))])
    == ["2 papers for president from Booth 1 may have been dropped in the senate box of Booth 1."]
  expect strays([short, sorted("senate", off_by(2))]).is_empty()
}

test "papers may be in the same election's box at the next booth, either way" {
  (short, over) = (sorted("senate", off_by(-1)), sorted("senate", off_by(1)))
  expect strays([short], [over])
    == ["1 paper for senate from Booth 1 may have been dropped in the senate box of Booth 2."]
  expect strays([over], [short])
    == ["1 paper for senate from Booth 2 may have been dropped in the senate box of Booth 1."]
  expect strays([short], [unsorted("president", off_by(1))]).is_empty()
}

test "a wrong box isn't offered unless both boxes would then balance" {
  short = unsorted("president", off_by(-2))
  for over in [off_by(0), off_by(1), off_by(3), off_by(-2), totals(750, 412, 337, 414)] {
    expect strays([short, unsorted("senate", over)]).is_empty()
  }
}

test "every box that could have the papers is offered, the booth's own first" {
  own = [unsorted("mayor", off_by(2)), unsorted("senate", off_by(-2))]
  expect strays(own, [sorted("senate", off_by(2))]) == [
    "2 papers for senate from Booth 1 may have been dropped in the mayor box of Booth 1.",
    "2 papers for senate from Booth 1 may have been dropped in the senate box of Booth 2.",
  ]
}

// ## A plain version
// It tries every slip that the README describes on every box, and keeps those that end in balance.

// Each box that a slip touches, with its totals once the slip is undone.
type Undone = List<WhatIf>

fn plainly_balances(t: Totals) -> Bool {
  t.received - t.canceled == t.handed_out and t.found == t.handed_out
}

fn every_slip(box: BallotBox, site: [BallotBox]) -> List<Undone> {
  entered = box.tally.totals
  var slips = List<Undone>()
  for pile in Pile.all {
    for count in digits.swaps_of(entered.count(pile)) {
      slips.push([WhatIf { box, would_be: entered.replacing(pile, count) }])
    }

    for other in Pile.all.filter(other => Int(other) > Int(pile)) {
      half_done = entered.replacing(pile, entered.count(other))
      slips.push([WhatIf { box, would_be: half_done.replacing(other, entered.count(pile)) }])
    }
  }

  for over in site {
    (same_booth, same_election) =
      (over.booth_id == box.booth_id, over.tally.election == box.tally.election)
    if same_booth == same_election or (same_booth and over.tally.is_sorted) { continue }
    held = over.tally.totals
    for moved in 1..=held.found {
      slips.push([
        WhatIf { box, would_be: Totals { ..entered, found: entered.found + moved } },
        WhatIf { box: over, would_be: Totals { ..held, found: held.found - moved } },
      ])
    }
  }

  slips
}

// Boxes that nearly balance, so that gaps often match.
type Small = Int where 0 <= it <= 21
type Gap = exact | one_short | one_over | nine_over
data Drawn { voted: Small, unused: Small, gap: Gap, off_in: Pile?, is_sorted: Bool }

fn Drawn.tally(self, election: Election) -> Tally {
  truth = totals(@voted + @unused + 1, @voted + 1, @unused, @voted + 1)
  pile = @off_in else :found
  count = truth.count(pile) + match @gap {
    :exact => 0
    :one_short => -1
    :one_over => 1
    :nine_over => 9
  }

  Tally { election, totals: truth.replacing(pile, count.abs()), is_sorted: @is_sorted }
}

test "a site's explanations are just those of the plain version" (drawn: [Drawn; 6]) {
  site = List.filled_by(6, i => at_booth(1 + i / 2, drawn[i].tally(["mayor", "senate"][i % 2])))
  expected = site.flat_map(box => every_slip(box, site)).filter(slip => {
    slip.any(one => one.box.booth_id == 1)
      and slip.all(
        one => plainly_balances(one.would_be) and not plainly_balances(one.box.tally.totals)
      )
  })

  offered: List<Undone> = explain(site[..2], site[2..]).map(explanation => match explanation {
    :wrong_box(slip) => [slip.short, slip.over]
    :swapped_totals(slip) => [slip.what_if]
    :swapped_digits(slip) => [slip.what_if]
  })

  expect offered.size == expected.size and expected.all(slip => offered.has(slip))
}
