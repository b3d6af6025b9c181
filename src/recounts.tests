import keys { KeyChecks }
import tasks
import server/scenarios { anonymous }
import server/test_db
import ./scene {
  StaffedBooth, add_observer, add_official, add_staff, admin, enter, new_basica, recount, sheet,
  with_server,
}

with scenarios
with Keys, KeyChecks = scene.fake_keys()

test "an observer reads every recount, oldest first, and no total has changed" {
  with_server(() => {
    booth = new_basica()
    StaffedBooth { id, ana, beto, .. } = booth
    other = booth.add_neighbor().id
    entered = enter(ana, id, 0, sheet())
    first = recount(beto, id, 1, :handed_out, 999_999, "senate")
    expect first.status() == 201 and first.is_time_near("counted.at", 0s)
    expect first.body
      == `{"revision":1,"election":"senate","pile":"handed_out","count":999999,"counted":`
        + `{"official_id":3,"name":"Beto","at":`
        + "{first.json_at("counted.at")}\}\}"

    second = recount(ana, id, 1, :handed_out, 0, "senate")
    _ = enter(ana, id, 1, sheet())
    third = recount(ana, id, 2, :found, 412)
    expect third.int_at("revision") == 2 and third.text_at("counted.name") == "Ana"

    (olga, path) = (add_observer("Olga"), "/booths/{id}/recounts")
    expect olga.get(path).json_at("items") == "[{first.body},{second.body},{third.body}]"
    next = olga.get("{path}?limit=2").text_at("next")
    expect olga.get("{path}?after={next}").json_at("items") == "[{third.body}]"
    expect olga.get("/booths/{id}/revisions/1").body == entered.body
    expect olga.get("/booths/{other}/recounts").json_at("items") == "[]"
    expect olga.get("/booths/9/recounts").status() == 404 and anonymous().get(path).status() == 401
  })
}

test "only a booth's own officials recount, and only on its latest revision" {
  with_server(() => {
    booth = new_basica()
    StaffedBooth { id, ana, .. } = booth
    neighbor = booth.add_neighbor().ana
    for replaces in [0, 1] { _ = enter(ana, id, replaces, sheet()) }
    for client in [neighbor, add_observer("Olga"), add_staff("Saúl"), admin()] {
      expect recount(client, id, 2, :found, 412).status() == 403
    }

    expect recount(anonymous(), id, 2, :found, 412).status() == 401
    expect recount(ana, 9, 2, :found, 412).status() == 403
    for number in [0, 3] { expect recount(ana, id, number, :found, 412).status() == 404 }

    stale = recount(ana, id, 1, :found, 412)
    expect stale.status() == 409 and stale.text_at("code") == "not_latest"
    expect test_db.rows("select 1 from recount").is_empty()
  })
}

test "a recount is a count of one of the booth's piles, and nothing else" {
  with_server(() => {
    StaffedBooth { id, ana, .. } = new_basica()
    _ = enter(ana, id, 0, sheet())
    path = "/booths/{id}/revisions/1/recounts"
    good = `{"election":"president","pile":"found","count":411}`
    for (part, bad) in [
      ("president", "mayor"),
      ("found", "spoiled"),
      ("411", "-1"),
      ("411", "1000000"),
      ("411", "41.1"),
      (`,"count":411`, ""),
      (`"count"`, `"note":"Juan took it","count"`),
    ] {
      expect ana.post(path, good.replace(part, bad)).status() == 400
    }

    expect test_db.rows("select 1 from recount").is_empty()
    expect ana.post(path, good).status() == 201
  })
}

test "an official's 1,001st recount is refused, even on a new revision, but not a colleague's first" {
  with_server(() => {
    StaffedBooth { id, ana, beto, .. } = new_basica()
    _ = enter(ana, id, 0, sheet())
    scene.run_sql([
      "insert into recount select 1, generate_series(1, 999), 1, 'senate', 'found', 412, 2",
    ])

    expect recount(ana, id, 1, :found, 412).status() == 201
    expect enter(ana, id, 1, sheet()).status() == 201
    refused = recount(ana, id, 2, :found, 412)
    expect refused.status() == 409 and refused.text_at("code") == "too_many_recounts"
    expect recount(beto, id, 2, :found, 412).status() == 201
  })
}

test "recounts that arrive at once are all kept" {
  with_server(() => {
    StaffedBooth { id, ana, beto, .. } = new_basica()
    officials = [ana, beto, add_official("Caro", id)]
    _ = enter(officials[0], id, 0, sheet())
    replies = simulate(only: [], () => {
      tasks.map_index(3, i => recount(officials[i], id, 1, :found, 410 + i))
    })

    listed = admin().get("/booths/{id}/recounts")
    expect listed.int_at("items.size") == 3
    expect replies.all(reply => reply.status() == 201 and listed.body.contains(reply.body))
  })
}
