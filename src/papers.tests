pub fn totals(received: Count, handed_out: Count, canceled: Count, found: Count) -> Totals {
  Totals { received, handed_out, canceled, found }
}

pub fn unsorted(election: Election, totals: Totals) -> Tally {
  Tally { election, totals, is_sorted: false }
}

pub fn sorted(election: Election, totals: Totals) -> Tally {
  Tally { election, totals, is_sorted: true }
}

expect totals(750, 412, 338, 412).is_balanced()
expect totals(0, 0, 0, 0).is_balanced()
expect totals(750, 412, 335, 412).stock_gap() == -3
expect totals(750, 412, 338, 414).box_gap() == 2

test "one gap doesn't make up for the other" {
  miscounted = totals(750, 413, 338, 412)
  expect miscounted.stock_gap() + miscounted.box_gap() == 0
  expect not miscounted.is_balanced()
}

test "one election's extra papers don't make up for another's missing ones" {
  president = unsorted("president", totals(750, 412, 338, 410))
  senate = unsorted("senate", totals(750, 412, 338, 414))
  expect not all_balance([president, senate])
  expect missing([president, senate]) == 2 and extra([president, senate]) == 2
}

test "missing and extra papers go by those received, canceled and found" {
  (entered, expected) = each(
    (totals(750, 412, 338, 412), (0, 0)),
    (totals(750, 412, 338, 411), (1, 0)),
    (totals(750, 412, 335, 412), (3, 0)),
    (totals(750, 412, 340, 412), (0, 2)),
    (totals(750, 421, 338, 412), (0, 0)),
    (totals(750, 412, 339, 411), (0, 0)),
    (totals(0, 0, 999_999, 999_999), (0, 1_999_998)),
  )
  tallies = [sorted("president", entered)]
  expect (missing(tallies), extra(tallies)) == expected
}
