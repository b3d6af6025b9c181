import keys { KeyChecks }
import tasks
import server/scenarios { anonymous }
import server/test_db
import ./papers { sorted, totals }
import ./scene {
  StaffedBooth, add_observer, add_official, add_staff, admin, balanced, new_basica, one_gone, sheet,
  with_server,
}

with scenarios
with Keys, KeyChecks = scene.fake_keys()

test "an observer reads every revision, just as it was entered" {
  with_server(() => {
    StaffedBooth { id, ana, .. } = new_basica()
    olga = add_observer("Olga")
    first = scene.enter(ana, id, 0, sheet(senate: totals(750, 412, 335, 414)).reversed())
    expect first.status() == 201 and first.int_at("number") == 1
    expect first.text_at("entered.name") == "Ana" and first.is_time_near("entered.at", 0s)
    expect first.json_at("is_balanced") == "false"
    expect first.json_at("tallies.1")
      == `{"election":"senate","totals":{"received":750,"handed_out":412,"canceled":335,`
        + `"found":414},"is_sorted":true,"stock_gap":-3,"box_gap":2}`

    second = scene.enter(ana, id, 1, sheet())
    expect second.json_at("is_balanced") == "true"

    path = "/booths/{id}/revisions"
    expect olga.get(path).json_at("items") == "[{first.body},{second.body}]"
    expect olga.get("{path}/1").body == first.body
    next = olga.get("{path}?limit=1").text_at("next")
    expect olga.get("{path}?after={next}").json_at("items") == "[{second.body}]"
    expect olga.get("{path}/3").status() == 404 and olga.get("/booths/9/revisions").status() == 404
    expect anonymous().get(path).status() == 401
  })
}

test "only a booth's own officials enter its totals" {
  with_server(() => {
    booth = new_basica()
    neighbor = booth.add_neighbor().ana
    for client in [neighbor, add_observer("Olga"), add_staff("Saúl"), admin()] {
      expect scene.enter(client, booth.id, 0, sheet()).status() == 403
    }

    expect test_db.rows("select 1 from revision").is_empty()
  })
}

test "a revision has one tally for each election, and nothing but counts" {
  with_server(() => {
    StaffedBooth { id, ana, .. } = new_basica()
    for elections in [[], ["senate"], ["senate", "senate"], ["president", "senate", "mayor"]] {
      tallies = elections.map(election => sorted(election, balanced()))
      expect scene.enter(ana, id, 0, tallies).text_at("code") == "elections"
    }

    good = json.object().put("replaces", 0).put("tallies", sheet()).finish()
    for (part, bad) in [
      ("750", "-1"),
      ("750", "1000000"),
      ("750", "7.5"),
      (`,"is_sorted":true`, ""),
      (`"replaces"`, `"note":"Juan voted twice","replaces"`),
      (`"is_sorted"`, `"voters":["Juan"],"is_sorted"`),
      (`"found"`, `"votes_for_green":7,"found"`),
    ] {
      expect ana.post("/booths/{id}/revisions", good.replace(part, bad)).status() == 400
    }

    expect ana.post("/booths/{id}/revisions", good).int_at("number") == 1
  })
}

test "of two officials who enter totals at once, one is told of the other's" {
  with_server(() => {
    StaffedBooth { id, ana, beto, .. } = new_basica()
    officials = [ana, beto]
    replies = tasks.map_index(2, i => scene.enter(officials[i], id, 0, sheet()))
    [won, lost] = replies.sorted_by(reply => reply.status()) else panic("there are two")
    expect won.status() == 201 and lost.text_at("code") == "not_latest"
    expect scene.enter(officials[0], id, 2, sheet()).text_at("code") == "not_latest"
    expect admin().get("/booths/{id}/revisions").json_at("items") == "[{won.body}]"
  })
}

// Gives booth 1 that many more revisions by one official, faster than requests would.
fn add_history(official_id: Int, count: Int) {
  scene.run_sql([
    """
      with added as (
        insert into revision
        select 1, (select count(*) from revision) + step, {official_id}
        from generate_series(1, {count}) step returning number)
      insert into tally
      select 1, number, unnest(array['president', 'senate']), 750, 0, 0, 0, true from added
      """,
  ])
}

test "whatever colleagues have entered, an official is refused only for their own 1,000" {
  set_time_limit(120s)
  (own, others) = (each(0, 999, 1_000), each(1, 1_000))
  with_server(() => {
    StaffedBooth { id, ana, beto, .. } = new_basica()
    add_history(ana.get("/me").int_at("id"), own)
    add_history(beto.get("/me").int_at("id"), others)

    latest = own + others
    reply = scene.enter(ana, id, latest, sheet())
    if own < 1_000 {
      expect reply.status() == 201
      expect scene.confirm(beto, id, latest + 1).status() == 201
    } else {
      expect reply.status() == 409 and reply.text_at("code") == "too_many_revisions"
      expect scene.confirm(ana, id, latest).status() == 201
    }
  })
}

test "only a second official of the booth confirms its totals" {
  with_server(() => {
    booth = new_basica()
    StaffedBooth { id, ana, beto, .. } = booth
    neighbor = booth.add_neighbor().beto
    expect scene.confirm(beto, id, 1).status() == 404
    entered = scene.enter(ana, id, 0, sheet(senate: one_gone()))
    expect entered.json_at("confirmed") == "null"

    expect scene.confirm(ana, id, 1).text_at("code") == "own_revision"
    for client in [neighbor, add_observer("Olga"), add_staff("Saúl"), admin()] {
      expect scene.confirm(client, id, 1).status() == 403
    }

    expect test_db.rows("select 1 from confirmation").is_empty()
    confirmed = scene.confirm(beto, id, 1)
    expect confirmed.status() == 201 and confirmed.text_at("confirmed.name") == "Beto"
    expect confirmed.json_at("tallies") == entered.json_at("tallies")
    expect scene.confirm(beto, id, 1).text_at("code") == "already_confirmed"
  })
}

test "a confirmation that carries totals, or anything else, is refused" {
  with_server(() => {
    StaffedBooth { id, ana, beto, .. } = new_basica()
    entered = scene.enter(ana, id, 0, sheet())
    path = "/booths/{id}/revisions/1"
    other_totals = json.object().put("tallies", sheet(senate: totals(750, 400, 350, 400))).finish()
    for body in [
      other_totals,
      `{"voter":"Juan"}`,
      `{"voter":null}`,
      `{} {}`,
      "[]",
      "null",
      "Juan",
    ] {
      refused = beto.post("{path}/confirmation", body)
      expect refused.status() == 400 and refused.text_at("code") == "not_empty"
    }

    expect beto.post("{path}/confirmation", "voter=Juan", :form).status() == 400
    expect beto.get(path).body == entered.body
    expect beto.post("{path}/confirmation", `{ }`).text_at("confirmed.name") == "Beto"
  })
}

test "a confirmation stays with its revision, and doesn't pass to the next" {
  with_server(() => {
    StaffedBooth { id, ana, beto, .. } = new_basica()
    _ = scene.enter(ana, id, 0, sheet())
    _ = scene.confirm(beto, id, 1)
    _ = scene.enter(ana, id, 1, sheet())
    _ = scene.enter(beto, id, 2, sheet())
    expect scene.confirm(beto, id, 2).text_at("code") == "not_latest"

    all = ana.get("/booths/{id}/revisions")
    expect all.text_at("items.0.confirmed.name") == "Beto"
    expect all.json_at("items.1.confirmed") == "null" and all.json_at("items.2.confirmed") == "null"
    expect scene.confirm(ana, id, 3).status() == 201
  })
}

test "two confirmations and a revision at once confirm the old totals once at most" {
  with_server(() => {
    StaffedBooth { id, ana, beto, .. } = new_basica()
    officials = [ana, beto, add_official("Caro", id)]
    _ = scene.enter(officials[0], id, 0, sheet())
    statuses = simulate(only: [], () => tasks.map_index(3, i => {
      if i > 0 { return scene.confirm(officials[i], id, 1).status() }
      scene.enter(officials[0], id, 1, sheet(senate: totals(750, 400, 350, 400))).status()
    }))

    all = admin().get("/booths/{id}/revisions")
    was_confirmed = all.json_at("items.0.confirmed") != "null"
    expect statuses[0] == 201 and all.json_at("items.1.confirmed") == "null"
    expect statuses[1..].sorted() == if was_confirmed { [201, 409] } else { [409, 409] }
  })
}

test "whatever fails, a retry enters and confirms just once, and that outlasts a restart" {
  set_time_limit(120s)
  with_server(() => {
    booth = new_basica()
    ana = booth.ana.with_header("idempotency-key", "entering")
    beto = booth.beto.with_header("idempotency-key", "confirming")
    simulate(() => {
      _ = scene.enter(ana, booth.id, 0, sheet())
      _ = scene.confirm(beto, booth.id, 1)
    })

    expect scene.enter(ana, booth.id, 0, sheet()).status() == 201
    confirmed = scene.confirm(beto, booth.id, 1)
    expect confirmed.status() == 201 and confirmed.int_at("tallies.size") == 2

    scenarios.kill()
    scenarios.start([])
    expect admin().get("/booths/{booth.id}/revisions").json_at("items") == "[{confirmed.body}]"
  })
}
