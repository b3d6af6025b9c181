import keys { KeyChecks }
import tasks
import server/scenarios { anonymous }
import server/test_db
import ./accounts
import ./papers { Pile, sorted, totals }
import ./scene {
  StaffedBooth, add_observer, add_official, add_staff, admin, advised, balanced, basica, confirm,
  enter, listing, one_gone, ready_to_close, recount, refusal, sheet, with_server,
}

with scenarios
with Keys, KeyChecks = scene.fake_keys()

test "a booth whose paper is gone recounts both piles, and closes with the gap" {
  with_server(() => {
    booth = basica(one_gone())
    StaffedBooth { id, ana, beto, .. } = booth
    expect booth.report().text_at("next_step") == "recount"
    early = scene.close(beto, id, 1)
    expect early.status() == 409 and early.text_at("code") == "not_ready"

    first = recount(ana, id, 1, :found, 411)
    expect booth.report().json_at("settled") == listing([:found])
    expect advised(booth.report()) == listing([:handed_out])

    second = recount(beto, id, 1, :handed_out, 412)
    ready = booth.report()
    expect ready.text_at("status") == "mismatch" and ready.text_at("next_step") == "close"
    expect ready.json_at("recount_first") == "null"

    for client in [ana, add_staff("Saúl")] { expect scene.close(client, id, 1).status() == 403 }
    closed = scene.close(beto, id, 1)
    expect closed.status() == 201 and closed.text_at("closed.name") == "Beto"
    expect closed.is_time_near("closed.at", 0s) and closed.int_at("tallies.0.box_gap") == -1
    expect closed.json_at("tallies") == ready.json_at("revision.tallies")
    seen = booth.report()
    expect seen.text_at("status") == "closed_with_gap" and seen.json_at("next_step") == "null"
    expect seen.json_at("revision") == closed.body

    for late in [scene.close(beto, id, 1), recount(ana, id, 1, :found, 411)] {
      expect late.status() == 409 and late.text_at("code") == "already_closed"
    }

    olga = add_observer("Olga")
    expect olga.get("/booths/{id}/recounts").json_at("items") == "[{first.body},{second.body}]"
    expect olga.get("/booths/{id}/revisions").json_at("items") == "[{closed.body}]"
  })
}

test "a total that's corrected after a recount needs another, and a confirmation" {
  with_server(() => {
    booth = basica(totals(750, 412, 338, 410))
    StaffedBooth { id, ana, beto, .. } = booth
    _ = recount(ana, id, 1, :handed_out, 412)
    _ = recount(ana, id, 1, :found, 411)
    seen = booth.report()
    expect seen.int_at("revision.tallies.0.totals.found") == 410
    expect seen.json_at("disputed") == listing([:found]) and advised(seen) == listing([:found])
    expect seen.text_at("next_step") == "resolve" and scene.close(beto, id, 1).status() == 409

    _ = enter(ana, id, 1, sheet(one_gone()))
    revised = booth.report()
    expect revised.json_at("settled") == listing([:handed_out])
    expect revised.json_at("disputed") == "[]" and revised.text_at("next_step") == "recount"
    expect recount(ana, id, 1, :found, 411).status() == 409

    _ = recount(ana, id, 2, :found, 411)
    expect booth.report().text_at("next_step") == "confirm"
    expect scene.close(beto, id, 2).status() == 409
    _ = confirm(beto, id, 2)
    expect scene.close(beto, id, 2).status() == 201
  })
}

test "a closed booth is still shown a wrong box, and stays closed whatever its neighbor enters" {
  with_server(() => {
    booth = basica(one_gone())
    next = booth.add_neighbor()
    _ = enter(next.ana, next.id, 0, sheet(totals(750, 400, 350, 401)))
    _ = recount(booth.ana, booth.id, 1, :found, 411)
    _ = recount(booth.ana, booth.id, 1, :handed_out, 412)
    expect scene.close(booth.beto, booth.id, 1).status() == 201

    (ours, theirs) = (booth.report(), next.report(next.ana))
    expect ours.text_at("explanations.0.kind") == "wrong_box"
    expect theirs.json_at("explanations") == ours.json_at("explanations")
    expect ours.text_at("status") == "closed_with_gap" and advised(ours) == "[]"
    expect theirs.text_at("status") == "mismatch" and theirs.json_at("settled") == "[]"

    _ = enter(next.ana, next.id, 1, sheet(totals(750, 400, 350, 400)))
    expect booth.report().json_at("explanations") == "[]"
    expect booth.report().text_at("status") == "closed_with_gap"
  })
}

test "an unsorted box can't be closed, and sorting it ends the recount of its papers" {
  with_server(() => {
    booth = basica(one_gone(), is_sorted: false)
    _ = recount(booth.ana, booth.id, 1, :found, 411)
    _ = recount(booth.ana, booth.id, 1, :handed_out, 412)
    expect booth.report().json_at("settled") == listing([:handed_out, :found])
    expect booth.report().text_at("next_step") == "sort"
    expect scene.close(booth.beto, booth.id, 1).status() == 409

    booth.revise(2, one_gone())
    expect booth.report().json_at("settled") == listing([:handed_out])
    expect booth.report().text_at("next_step") == "recount"
  })
}

test "a booth with a blank election is advised on its gap, but can't be closed" {
  with_server(() => {
    booth = basica(one_gone(), senate: scene.zeros())
    StaffedBooth { id, ana, beto, .. } = booth
    booth.expect_status("awaiting_totals")
    expect advised(booth.report()) == listing([:found, :handed_out])
    expect booth.overview().int_at("booths.0.missing") == 1

    _ = recount(ana, id, 1, :found, 411)
    _ = recount(ana, id, 1, :handed_out, 412)
    early = scene.close(beto, id, 1)
    expect early.status() == 409 and early.text_at("code") == "not_ready"

    booth.revise(2, one_gone())
    booth.expect_status("mismatch", "close")
    expect scene.close(beto, id, 2).status() == 201
  })
}

test "a new revision reopens the booth, and the old one keeps its closure" {
  with_server(() => {
    booth = ready_to_close()
    closed = scene.close(booth.beto, booth.id, 1)
    booth.revise(2, balanced())
    expect booth.report().text_at("status") == "disputed"
    expect booth.report().json_at("revision.closed") == "null"
    expect admin().get("/booths/{booth.id}/revisions/1").body == closed.body
    expect scene.close(booth.beto, booth.id, 2).status() == 409

    booth.revise(3, one_gone())
    seen = booth.report()
    expect seen.text_at("status") == "mismatch" and seen.text_at("next_step") == "recount"
    expect seen.json_at("settled") == listing([:handed_out])
  })
}

test "a paper that turns up after a closure is disputed, until its box is recounted" {
  with_server(() => {
    booth = ready_to_close()
    expect scene.close(booth.beto, booth.id, 1).status() == 201
    booth.revise(2, balanced())
    booth.expect_status("disputed")
    expect booth.report().json_at("disputed") == listing([:found])
    expect booth.report().json_at("settled") == listing([:handed_out])

    _ = recount(booth.ana, booth.id, 2, :found, 412)
    booth.expect_status("accounted_for")
    expect booth.report().json_at("settled") == listing([:handed_out, :found])
  })
}

test "an ended recount that differs from its total holds up a closure" {
  with_server(() => {
    booth = basica(one_gone())
    StaffedBooth { id, ana, beto, .. } = booth
    for pile in [Pile.found, Pile.handed_out, Pile.canceled] {
      _ = recount(ana, id, 1, pile, one_gone().count(pile))
    }

    booth.revise(2, totals(749, 412, 337, 411))
    expect booth.report().json_at("disputed") == listing([:canceled])
    booth.expect_status("mismatch", "resolve")
    expect scene.close(beto, id, 2).status() == 409

    _ = recount(ana, id, 2, :canceled, 337)
    booth.expect_status("mismatch", "close")
    expect scene.close(beto, id, 2).status() == 201
  })
}

test "the same totals entered again keep their recounts, and need their own signatures" {
  with_server(() => {
    booth = ready_to_close()
    _ = scene.close(booth.beto, booth.id, 1)
    _ = enter(booth.beto, booth.id, 1, sheet(one_gone()))
    expect booth.report().text_at("next_step") == "confirm"
    _ = confirm(booth.ana, booth.id, 2)
    expect scene.close(booth.beto, booth.id, 2).text_at("code") == "own_revision"
    expect scene.close(add_official("Caro", booth.id), booth.id, 2).text_at("closed.name") == "Caro"
  })
}

test "a closure is by one of the booth's officials, of its latest revision, and has no body" {
  with_server(() => {
    booth = ready_to_close()
    StaffedBooth { id, beto, .. } = booth
    booth.revise(2, one_gone())
    neighbor = booth.add_neighbor().beto
    for client in [neighbor, add_observer("Olga"), add_staff("Saúl"), admin()] {
      expect scene.close(client, id, 2).status() == 403
    }

    expect scene.close(anonymous(), id, 2).status() == 401
    expect scene.close(beto, 9, 2).status() == 403 and scene.close(beto, id, 3).status() == 404
    expect scene.close(beto, id, 1).text_at("code") == "not_latest"
    path = "/booths/{id}/revisions/2/closure"
    for body in [`{"found":411}`, "null", "Juan took it"] {
      refused = beto.post(path, body)
      expect refused.status() == 400 and refused.text_at("code") == "not_empty"
    }

    expect test_db.rows("select 1 from closure").is_empty()
    expect beto.post(path, `{}`).status() == 201
  })
}

// ## Which refusal comes first

test "a signer is told that a revision is their own, then that it's replaced, then that it's signed" {
  with_server(() => {
    booth = ready_to_close()
    StaffedBooth { id, ana, beto, .. } = booth
    expect scene.close(beto, id, 1).status() == 201
    for own in [confirm(ana, id, 1), scene.close(ana, id, 1)] {
      expect refusal(own) == "403 own_revision"
    }

    expect refusal(confirm(beto, id, 1)) == "409 already_confirmed"

    expect enter(ana, id, 1, sheet(one_gone())).status() == 201
    for (own, verb) in [(confirm(ana, id, 1), "confirm"), (scene.close(ana, id, 1), "close")] {
      expect refusal(own) == "403 own_revision"
      expect own.contains("a second official has to {verb} what you entered")
    }

    for late in [
      confirm(beto, id, 1),
      scene.close(beto, id, 1),
      recount(beto, id, 1, :found, 411),
    ] {
      expect refusal(late) == "409 not_latest"
    }
  })
}

test "a bad body is refused before its revision is looked at" {
  with_server(() => {
    booth = basica(balanced())
    booth.revise(2, balanced())
    StaffedBooth { id, ana, .. } = booth
    for number in [1, 9] {
      for signing in ["confirmation", "closure"] {
        refused = ana.post("/booths/{id}/revisions/{number}/{signing}", `{"found":411}`)
        expect refusal(refused) == "400 not_empty"
        expect refused.contains("a {signing}'s body has to be empty")
      }

      expect refusal(recount(ana, id, number, :found, 411, "mayor")) == "400 election"
    }

    expect refusal(enter(ana, id, 0, [sorted("president", balanced())])) == "400 elections"
  })
}

// ## Races and failures

test "of a closure and a recount that disputes a pile, sent at once, just one is saved" {
  with_server(() => {
    booth = ready_to_close()
    StaffedBooth { id, ana, beto, .. } = booth
    statuses = simulate(only: [], () => tasks.map_index(2, i => {
      if i == 0 { return scene.close(beto, id, 1).status() }
      recount(ana, id, 1, :received, 749, "senate").status()
    }))

    seen = booth.report()
    listed = admin().get("/booths/{id}/recounts").int_at("items.size")
    if seen.text_at("status") == "closed_with_gap" {
      expect statuses == [201, 409] and seen.json_at("disputed") == "[]" and listed == 2
    } else {
      expect statuses == [409, 201] and seen.text_at("next_step") == "resolve" and listed == 3
    }
  })
}

test "two closures and a revision at once close the old totals once at most, and never the new" {
  with_server(() => {
    booth = ready_to_close()
    officials = [booth.ana, booth.beto, add_official("Caro", booth.id)]
    id = booth.id
    statuses = simulate(only: [], () => tasks.map_index(3, i => {
      if i > 0 { return scene.close(officials[i], id, 1).status() }
      enter(officials[0], id, 1, sheet(totals(750, 412, 338, 410))).status()
    }))

    seen = booth.report()
    expect statuses[0] == 201 and seen.json_at("revision.closed") == "null"
    expect seen.text_at("status") == "mismatch" and seen.text_at("next_step") == "resolve"
    was_closed = admin().get("/booths/{id}/revisions/1").json_at("closed") != "null"
    expect statuses[1..].sorted() == if was_closed { [201, 409] } else { [409, 409] }
  })
}

test "a recount of the old revision can't slip in behind the closure of the new one" {
  with_server(() => {
    booth = ready_to_close()
    StaffedBooth { id, ana, beto, .. } = booth
    caro = add_official("Caro", id)
    statuses = simulate(only: [], () => tasks.map_index(2, i => {
      if i == 0 { return recount(caro, id, 1, :found, 410).status() }
      _ = enter(ana, id, 1, sheet(one_gone()))
      _ = confirm(beto, id, 2)
      scene.close(beto, id, 2).status()
    }))

    is_closed = booth.report().text_at("status") == "closed_with_gap"
    expect statuses == if is_closed { [409, 201] } else { [201, 409] }
  })
}

test "a recount or a closure that's under way when its token is replaced isn't saved" {
  with_server(() => {
    booth = ready_to_close()
    id = booth.id
    (ana, beto) = (booth.ana.with_slow_body(2s), booth.beto.with_slow_body(2s))
    expect accounts.shut_out_during(2, () => recount(ana, id, 1, :found, 410)).status() == 401
    path = "/booths/{id}/revisions/1/closure"
    expect accounts.shut_out_during(3, () => beto.post(path, `{    }`)).status() == 401
    expect booth.report().text_at("next_step") == "close"
  })
}

test "whatever fails, a retry recounts and closes just once, and that outlasts a restart" {
  set_time_limit(120s)
  with_server(() => {
    booth = basica(one_gone())
    _ = recount(booth.beto, booth.id, 1, :handed_out, 412)
    ana = booth.ana.with_header("idempotency-key", "recounting")
    beto = booth.beto.with_header("idempotency-key", "closing")
    simulate(() => {
      _ = recount(ana, booth.id, 1, :found, 411)
      _ = scene.close(beto, booth.id, 1)
    })

    counted = recount(ana, booth.id, 1, :found, 411)
    closed = scene.close(beto, booth.id, 1)
    expect counted.status() == 201 and closed.status() == 201

    scenarios.kill()
    scenarios.start([])
    listed = admin().get("/booths/{booth.id}/recounts")
    expect listed.int_at("items.size") == 2 and listed.json_at("items.1") == counted.body
    expect booth.report().json_at("revision") == closed.body
  })
}
