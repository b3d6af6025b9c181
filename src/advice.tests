import ./explanations { at_booth, off_by }
import ./papers { Tally, sorted, totals, unsorted }

fn advice(own: [Tally], nearby: [Tally] = []) -> List<Text> {
  boxes = own.map(tally => at_booth(1, tally))
  offered = explanations.explain(boxes, nearby.map(tally => at_booth(2, tally)))
  in_order(boxes, offered).map(recount => "{recount.election} {recount.pile.name}")
}

fn first_pile(entered: Totals) -> Text? { advice([sorted("senate", entered)]).first() }

expect first_pile(totals(750, 412, 338, 412)) is none

test "with no explanation, the gaps point to a pile" {
  expect first_pile(totals(750, 412, 337, 412)) == "senate canceled"
  expect first_pile(totals(750, 412, 338, 413)) == "senate found"
  expect first_pile(totals(750, 411, 338, 412)) == "senate handed_out"
  expect first_pile(totals(750, 412, 330, 413)) == "senate found"
}

test "if more papers were handed out than received, `received` goes ahead of `canceled`" {
  entered = each(
    totals(75, 412, 338, 412),
    totals(411, 412, 338, 412),
    totals(0, 412, 338, 412),
    totals(700, 745, 5, 745),
  )
  expect advice([sorted("senate", entered)])
    == ["senate received", "senate canceled", "senate handed_out"]
}

test "`canceled` goes first if a count of it could close the gap, even a count of 0" {
  expect advice([sorted("senate", totals(each(412, 749), 412, 338, 412))])
    == ["senate canceled", "senate received", "senate handed_out"]
}

test "an explanation's pile goes ahead of the usual one" {
  expect advice([sorted("senate", totals(705, 412, 338, 412))])
    == ["senate received", "senate canceled", "senate handed_out"]
  expect first_pile(totals(750, 338, 412, 412)) == "senate handed_out"
}

test "the widest gap goes first, and a tie goes by the booth's order" {
  advised =
    advice([sorted("mayor", off_by(1)), sorted("senate", off_by(-5)), sorted("deputy", off_by(1))])
  expect advised.filter(pile => pile.ends_with("found"))
    == ["senate found", "mayor found", "deputy found"]
}

test "strays are looked for first in the box that has too many, if that's the booth's own" {
  short = sorted("president", off_by(-2))
  wide = sorted("mayor", off_by(-7))
  expect advice([wide, short, unsorted("senate", off_by(2))])[..3]
    == ["senate found", "president found", "mayor found"]
  expect advice([wide, short], [sorted("president", off_by(2))])[..2]
    == ["president found", "mayor found"]
}
