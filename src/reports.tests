import keys { KeyChecks }
import server/scenarios { Reply, anonymous }
import server/test_db
import ./papers { sorted, totals, unsorted }
import ./scene {
  add_booth, add_observer, add_official, add_site, admin, balanced, confirm, enter, sheet,
  with_server,
}

with scenarios
with Keys, KeyChecks = scene.fake_keys()

fn report(booth_id: Int) -> Reply { admin().get("/booths/{booth_id}/report") }

test "a booth is accounted for once its latest totals balance, are sorted and are confirmed" {
  with_server(() => {
    booth = add_booth(add_site())
    (ana, beto) = (add_official("Ana", booth), add_official("Beto", booth))
    expect report(booth).text_at("status") == "awaiting_totals"
    expect report(booth).json_at("revision") == "null"

    _ = enter(ana, booth, 0, [sorted("president", balanced()), unsorted("senate", balanced())])
    _ = confirm(beto, booth, 1)
    expect report(booth).text_at("status") == "awaiting_sorting"

    _ = enter(ana, booth, 1, sheet())
    expect report(booth).text_at("status") == "awaiting_confirmation"
    confirmed = confirm(beto, booth, 2)
    seen = add_observer("Olga").get("/booths/{booth}/report")
    expect seen.text_at("status") == "accounted_for" and seen.json_at("revision") == confirmed.body
    expect seen.json_at("recount_first") == "null" and seen.json_at("recount_next") == "[]"

    _ = enter(ana, booth, 2, sheet())
    expect report(booth).text_at("status") == "awaiting_confirmation"
    expect report(99).status() == 404 and anonymous().get("/booths/1/report").status() == 401
  })
}

test "gaps in two elections that sum to nothing are a mismatch, even once confirmed" {
  with_server(() => {
    booth = add_booth(add_site())
    tallies = sheet(totals(750, 412, 338, 410), totals(750, 412, 338, 414))
    _ = enter(add_official("Ana", booth), booth, 0, tallies)
    expect confirm(add_official("Beto", booth), booth, 1).status() == 201
    expect report(booth).text_at("status") == "mismatch"
  })
}

test "swapped digits are suggested, and no count changes" {
  with_server(() => {
    booth = add_booth(add_site())
    entered = enter(add_official("Ana", booth), booth, 0, sheet(senate: totals(750, 412, 383, 412)))
    before = test_db.rows("select * from tally order by election")

    seen = report(booth)
    expect seen.int_at("explanations.size") == 1
    expect seen.text_at("explanations.0.kind") == "swapped_digits"
    expect seen.text_at("explanations.0.message")
      == "The senate papers canceled may be 338 and not 383, with two digits swapped."
    expect seen.int_at("explanations.0.what_if.box.tally.totals.canceled") == 383
    expect seen.int_at("explanations.0.what_if.would_be.canceled") == 338
    expect seen.json_at("recount_first") == `{"election":"senate","pile":"canceled"}`
    expect seen.text_at("recount_next.0.pile") == "received"

    expect seen.text_at("status") == "mismatch" and seen.json_at("revision") == entered.body
    expect test_db.rows("select * from tally order by election") == before
  })
}

test "strays are looked for in the latest totals of the same site's booths" {
  with_server(() => {
    site = add_site()
    (ours, next, far) = (add_booth(site), add_booth(site, "Contigua"), add_booth(add_site()))
    (short, over) = (totals(750, 412, 338, 410), totals(750, 500, 250, 502))
    _ = enter(add_official("Ana", ours), ours, 0, sheet(senate: short))
    _ = enter(add_official("Fer", far), far, 0, sheet(senate: over))
    expect report(ours).int_at("explanations.size") == 0

    nora = add_official("Nora", next)
    _ = enter(nora, next, 0, sheet())
    _ = enter(nora, next, 1, sheet(senate: over))
    seen = report(ours)
    expect seen.int_at("explanations.size") == 1 and seen.text_at("status") == "mismatch"
    expect seen.text_at("explanations.0.message")
      == "2 papers for senate from Básica may have been dropped in the senate box of Contigua."
    expect seen.int_at("explanations.0.over.box.revision") == 2
    expect report(next).json_at("explanations") == seen.json_at("explanations")

    _ = enter(nora, next, 2, sheet())
    expect report(ours).int_at("explanations.size") == 0
    expect report(next).text_at("status") == "awaiting_confirmation"
  })
}
