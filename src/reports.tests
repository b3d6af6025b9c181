import keys { KeyChecks }
import server/scenarios { anonymous }
import server/test_db
import ./papers { Pile, sorted, totals, unsorted }
import ./scene {
  StaffedBooth, add_observer, add_official, add_site, admin, advised, balanced, basica, confirm,
  enter, listing, new_basica, one_gone, recount, sheet, with_server, zeros,
}

with scenarios
with Keys, KeyChecks = scene.fake_keys()

test "a booth is accounted for once its latest totals balance, are sorted and are confirmed" {
  with_server(() => {
    booth = new_basica()
    StaffedBooth { id, ana, beto, .. } = booth
    expect booth.report().text_at("status") == "awaiting_totals"
    expect booth.report().json_at("revision") == "null"

    _ = enter(ana, id, 0, [sorted("president", balanced()), unsorted("senate", balanced())])
    _ = confirm(beto, id, 1)
    expect booth.report().text_at("status") == "awaiting_sorting"

    _ = enter(ana, id, 1, sheet())
    expect booth.report().text_at("status") == "awaiting_confirmation"
    confirmed = confirm(beto, id, 2)
    seen = booth.report(add_observer("Olga"))
    expect seen.text_at("status") == "accounted_for" and seen.json_at("revision") == confirmed.body
    expect seen.json_at("recount_first") == "null" and seen.json_at("recount_next") == "[]"

    _ = enter(ana, id, 2, sheet())
    expect booth.report().text_at("status") == "awaiting_confirmation"
    expect admin().get("/booths/99/report").status() == 404
    expect booth.report(anonymous()).status() == 401
  })
}

test "gaps in two elections that sum to nothing are a mismatch, even once confirmed" {
  with_server(() => {
    booth = basica(totals(750, 412, 338, 410), senate: totals(750, 412, 338, 414))
    expect booth.report().text_at("status") == "mismatch"
  })
}

test "swapped digits are suggested, and no count changes" {
  with_server(() => {
    booth = new_basica()
    entered = enter(booth.ana, booth.id, 0, sheet(senate: totals(750, 412, 383, 412)))
    before = test_db.rows("select * from tally order by election")

    seen = booth.report()
    expect seen.int_at("explanations.size") == 1
    expect seen.text_at("explanations.0.kind") == "swapped_digits"
    expect seen.text_at("explanations.0.message")
      == "The senate papers canceled may be 338 and not 383, with two digits swapped."
    expect seen.int_at("explanations.0.what_if.box.tally.totals.canceled") == 383
    expect seen.int_at("explanations.0.what_if.would_be.canceled") == 338
    expect seen.json_at("recount_first") == `{"election":"senate","pile":"canceled"}`
    expect seen.text_at("recount_next.0.pile") == "received"

    expect seen.text_at("status") == "mismatch" and seen.json_at("revision") == entered.body
    expect test_db.rows("select * from tally order by election") == before
  })
}

test "received and handed out may be in each other's places" {
  with_server(() => {
    seen = basica(totals(412, 750, 338, 412)).report()
    expect seen.int_at("explanations.size") == 1
    expect seen.text_at("explanations.0.kind") == "swapped_totals"
    expect advised(seen) == listing([:received, :handed_out, :found, :canceled])
  })
}

test "strays are looked for in the latest totals of the same site's booths" {
  with_server(() => {
    ours = new_basica()
    (next, far) = (ours.add_neighbor(), new_basica())
    (short, over) = (totals(750, 412, 338, 410), totals(750, 500, 250, 502))
    _ = enter(ours.ana, ours.id, 0, sheet(senate: short))
    _ = enter(far.ana, far.id, 0, sheet(senate: over))
    expect ours.report().int_at("explanations.size") == 0

    _ = enter(next.ana, next.id, 0, sheet())
    _ = enter(next.ana, next.id, 1, sheet(senate: over))
    seen = ours.report()
    expect seen.int_at("explanations.size") == 1 and seen.text_at("status") == "mismatch"
    expect seen.text_at("explanations.0.message")
      == "2 papers for senate from Básica may have been dropped in the senate box of Contigua."
    expect seen.int_at("explanations.0.over.box.revision") == 2
    expect next.report().json_at("explanations") == seen.json_at("explanations")

    _ = enter(next.ana, next.id, 2, sheet())
    expect ours.report().int_at("explanations.size") == 0
    expect next.report().text_at("status") == "awaiting_confirmation"
  })
}

// ## Blank elections

test "an election that's left at zeros awaits its totals, until `received` is recounted as 0" {
  with_server(() => {
    booth = basica(balanced(), senate: zeros())
    booth.expect_status("awaiting_totals")
    listed = booth.overview()
    expect listed.int_at("booths.0.revision") == 1
    expect listed.int_at("booths.0.missing") == 0 and listed.int_at("booths.0.extra") == 0

    _ = recount(booth.beto, booth.id, 1, :found, 0, "senate")
    booth.expect_status("awaiting_totals")
    _ = recount(booth.beto, booth.id, 1, :received, 0, "senate")
    booth.expect_status("accounted_for")
  })
}

test "each blank election needs its own recount of `received`, or else its totals" {
  with_server(() => {
    booth = basica(zeros(), senate: zeros())
    _ = recount(booth.ana, booth.id, 1, :received, 0)
    booth.expect_status("awaiting_totals")
    _ = recount(booth.ana, booth.id, 1, :received, 750, "senate")
    booth.expect_status("awaiting_totals")
    expect booth.report().json_at("disputed") == listing([:received], "senate")

    booth.revise(2, zeros())
    booth.expect_status("accounted_for")
    seen = booth.report()
    expect seen.json_at("settled") == listing([:received]) and seen.json_at("disputed") == "[]"
  })
}

test "an election that goes back to zeros is blank again" {
  with_server(() => {
    booth = basica(balanced(), senate: zeros())
    _ = recount(booth.ana, booth.id, 1, :received, 0, "senate")
    booth.expect_status("accounted_for")
    booth.revise(2, balanced())
    booth.expect_status("disputed")

    booth.revise(3, balanced(), senate: zeros())
    booth.expect_status("awaiting_totals")
    seen = booth.report()
    expect seen.json_at("settled") == "[]" and seen.json_at("disputed") == "[]"
  })
}

test "a booth that awaits its totals still shares a stray with its neighbor" {
  with_server(() => {
    ours = basica(totals(750, 412, 338, 410), senate: zeros())
    next = ours.add_neighbor()
    next.revise(1, totals(750, 400, 350, 402))
    for seen in [ours.report(), next.report()] {
      expect seen.int_at("explanations.size") == 1
      expect seen.text_at("explanations.0.message")
        == "2 papers for president from Básica may have been dropped in the president box of Contigua."
    }

    listed = ours.overview()
    expect listed.text_at("booths.0.status") == "awaiting_totals"
    expect listed.text_at("booths.1.status") == "mismatch"
    expect listed.int_at("booths.0.missing") == 2 and listed.int_at("booths.1.extra") == 2
  })
}

test "an election in which nobody voted isn't blank" {
  with_server(
    () => basica(balanced(), senate: totals(750, 0, 750, 0)).expect_status("accounted_for")
  )
}

// ## Recounts

test "a booth that balances is disputed until its pile's latest recount agrees" {
  with_server(() => {
    booth = basica(balanced())
    expect booth.report().text_at("status") == "accounted_for"

    _ = recount(booth.beto, booth.id, 1, :canceled, 337)
    seen = booth.report()
    expect seen.text_at("status") == "disputed"
    expect seen.json_at("disputed") == `[{"election":"president","pile":"canceled"}]`
    expect seen.json_at("recount_first") == "null" and seen.json_at("recount_next") == "[]"
    expect seen.json_at("next_step") == "null"

    _ = recount(booth.ana, booth.id, 1, :canceled, 338)
    after = booth.report()
    expect after.text_at("status") == "accounted_for"
    expect after.json_at("settled") == listing([:canceled]) and after.json_at("disputed") == "[]"
    expect admin().get("/booths/{booth.id}/recounts").int_at("items.size") == 2
  })
}

test "a dispute ranks after a mismatch, and ahead of sorting and confirming" {
  with_server(() => {
    booth = basica(one_gone(), is_sorted: false)
    _ = recount(booth.beto, booth.id, 1, :received, 751)
    expect booth.report().text_at("status") == "mismatch"
    _ = enter(booth.ana, booth.id, 1, [
      unsorted("president", balanced()),
      sorted("senate", balanced()),
    ])
    expect booth.report().text_at("status") == "disputed"
  })
}

test "a recount that would close the gap changes no total, and the booth is still a mismatch" {
  with_server(() => {
    booth = basica(one_gone())
    before = booth.report().json_at("revision")
    _ = recount(booth.beto, booth.id, 1, :found, 412)
    seen = booth.report()
    expect seen.text_at("status") == "mismatch" and seen.json_at("revision") == before
  })
}

test "a change to its own total ends a recount, which can then dispute its pile but not settle it" {
  (changed, extra) = (each(Pile.all), each(0, 1))
  with_server(() => {
    booth = basica(balanced())
    for pile in Pile.all.reversed() {
      _ = recount(booth.beto, booth.id, 1, pile, balanced().count(pile) + extra)
    }

    expect booth.report().json_at(if extra == 0 { "settled" } else { "disputed" })
      == listing([:received, :handed_out, :canceled, :found])
    for (number, added) in [(2, 1), (3, 0)] {
      booth.revise(number, balanced().replacing(changed, balanced().count(changed) + added))
      seen = booth.report()
      expect seen.json_at("settled")
        == listing(Pile.all.filter(pile => pile != changed and extra == 0))
      expect seen.json_at("disputed")
        == listing(Pile.all.filter(pile => extra != if pile == changed { added } else { 0 }))
    }
  })
}

test "a dispute outlasts revisions that end its recount" {
  with_server(() => {
    booth = basica(balanced())
    _ = recount(booth.beto, booth.id, 1, :found, 411)
    for (number, is_sorted) in [(2, false), (3, true)] {
      booth.revise(number, balanced(), is_sorted)
      booth.expect_status("disputed")
    }

    booth.revise(4, one_gone())
    booth.expect_status("mismatch", "recount")
    expect booth.report().json_at("settled") == "[]" and booth.report().json_at("disputed") == "[]"

    booth.revise(5, balanced())
    booth.expect_status("disputed")
  })
}

test "piles are listed in the booth's order of elections" {
  with_server(() => {
    booth = scene.post_booth(add_site(), "Básica", ["senate", "president"]).int_at("id")
    ana = add_official("Ana", booth)
    _ = enter(ana, booth, 0, sheet())
    _ = recount(ana, booth, 1, :received, 750)
    _ = recount(ana, booth, 1, :found, 412, "senate")
    expect ana.get("/booths/{booth}/report").json_at("settled")
      == `[{"election":"senate","pile":"found"},{"election":"president","pile":"received"}]`
  })
}

test "`received` is advised first where only it could close the gap, until it's settled" {
  with_server(() => {
    booth = basica(totals(75, 412, 338, 412))
    expect advised(booth.report()) == listing([:received, :canceled, :handed_out])
    _ = recount(booth.ana, booth.id, 1, :received, 75)
    expect advised(booth.report()) == listing([:canceled, :handed_out])
  })
}

test "a recount rules out swapped digits, until another disputes it" {
  with_server(() => {
    booth = basica(totals(750, 412, 338, 421))
    before = booth.report()
    expect before.int_at("explanations.0.what_if.would_be.found") == 412

    _ = recount(booth.ana, booth.id, 1, :found, 421)
    expect booth.report().json_at("explanations") == "[]"
    expect advised(booth.report()) == listing([:handed_out])

    _ = recount(booth.ana, booth.id, 1, :found, 412)
    after = booth.report()
    expect after.json_at("disputed") == listing([:found])
    expect advised(after) == listing([:found, :handed_out])
    expect after.json_at("explanations") == before.json_at("explanations")
  })
}

test "a recount of either pile rules out swapped totals" {
  (pile, count, left) = each(
    (Pile.handed_out, 338, listing([:found])),
    (Pile.canceled, 412, listing([:found, :handed_out])),
  )
  with_server(() => {
    booth = basica(totals(750, 338, 412, 412))
    expect booth.report().text_at("explanations.0.kind") == "swapped_totals"
    expect advised(booth.report()) == listing([:handed_out, :canceled, :found])

    _ = recount(booth.ana, booth.id, 1, pile, count)
    expect booth.report().json_at("explanations") == "[]" and advised(booth.report()) == left
  })
}

test "a swap is still offered once another pile, or another election's, is settled" {
  with_server(() => {
    booth = basica(totals(750, 412, 338, 421))
    before = booth.report().json_at("explanations")
    _ = recount(booth.ana, booth.id, 1, :handed_out, 412)
    _ = recount(booth.ana, booth.id, 1, :found, 412, "senate")
    expect booth.report().json_at("explanations") == before
    expect advised(booth.report()) == listing([:found])
  })
}

test "a wrong box is still offered once a box is settled, and the other box is advised first" {
  with_server(() => {
    booth = new_basica()
    (short, over) = (totals(750, 412, 338, 410), totals(750, 412, 338, 414))
    _ = enter(booth.ana, booth.id, 0, [sorted("president", short), unsorted("senate", over)])
    _ = recount(booth.ana, booth.id, 1, :found, 414, "senate")
    expect booth.report().text_at("explanations.0.kind") == "wrong_box"
    expect booth.report().json_at("recount_first") == `{"election":"president","pile":"found"}`
  })
}

test "a mismatch's next step is the first of sort, resolve, recount, confirm and close" {
  with_server(() => {
    booth = basica(one_gone(), is_sorted: false)
    _ = recount(booth.ana, booth.id, 1, :canceled, 337, "senate")
    expect booth.report().text_at("next_step") == "sort"

    // The disputed pile is in no balance that's off, so it isn't advised.
    _ = enter(booth.ana, booth.id, 1, sheet(one_gone()))
    expect booth.report().text_at("next_step") == "resolve"
    expect advised(booth.report()) == listing([:found, :handed_out])

    _ = recount(booth.ana, booth.id, 2, :canceled, 338, "senate")
    for pile in [Pile.found, Pile.handed_out] {
      expect booth.report().text_at("next_step") == "recount"
      _ = recount(booth.ana, booth.id, 2, pile, one_gone().count(pile))
    }

    expect booth.report().text_at("next_step") == "confirm"
    _ = confirm(booth.beto, booth.id, 2)
    expect booth.report().text_at("next_step") == "close"
  })
}
