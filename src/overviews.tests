import keys { KeyChecks }
import sql
import tasks
import server/scenarios { Reply, anonymous, wait }
import server/test_db
import ./papers { sorted, totals, unsorted }
import ./scene {
  add_booth, add_observer, add_site, add_staff, admin, balanced, basica, confirm, enter, new_basica,
  one_gone, recount, sheet, with_server,
}

with scenarios
with Keys, KeyChecks = scene.fake_keys()

// A booth's `missing` and `extra`.
fn booth_gaps(seen: Reply, at: Int) -> (Int, Int) {
  (seen.int_at("booths.{at}.missing"), seen.int_at("booths.{at}.extra"))
}

fn site_gaps(seen: Reply) -> (Int, Int) { (seen.int_at("missing"), seen.int_at("extra")) }

test "booths are listed as they were set up, and one that has entered nothing has nulls" {
  with_server(() => {
    (site, olga) = (add_site(), add_observer("Olga"))
    start = `{"site":{"id":1,"name":"Escuela Juárez"},"missing":0,"extra":0,"booths":`
    expect olga.get("/sites/{site}/overview").body == start + `[]}`

    _ = add_booth(site, "Contigua")
    booth = scene.add_staffed_booth(site, "Básica")
    booth.revise(1, balanced())
    expect booth.overview(olga).body
      == start
        + `[{"id":1,"name":"Contigua","revision":null,"status":"awaiting_totals",`
        + `"next_step":null,"missing":null,"extra":null},`
        + `{"id":2,"name":"Básica","revision":1,"status":"accounted_for",`
        + `"next_step":null,"missing":0,"extra":0}]}`
  })
}

test "missing papers are those of the latest revision, confirmed or not" {
  with_server(() => {
    (booth, olga) = (new_basica(), add_observer("Olga"))
    _ = enter(booth.ana, booth.id, 0, sheet(one_gone(), totals(750, 412, 338, 410)))
    seen = booth.overview(olga)
    expect seen.text_at("booths.0.status") == "mismatch"
    expect seen.text_at("booths.0.next_step") == "recount" and booth_gaps(seen, 0) == (3, 0)

    _ = enter(booth.ana, booth.id, 1, sheet(one_gone()))
    after = booth.overview(olga)
    expect after.int_at("booths.0.revision") == 2 and booth_gaps(after, 0) == (1, 0)
  })
}

test "one booth's extra paper doesn't offset another's missing one, and other sites don't count" {
  with_server(() => {
    booth = basica(one_gone())
    _ = basica(totals(750, 412, 338, 407))  // This one is at another site.
    booth.add_neighbor().revise(1, totals(750, 400, 350, 401))
    seen = booth.overview(add_observer("Olga"))
    expect seen.int_at("booths.size") == 2 and site_gaps(seen) == (1, 1)
    expect booth_gaps(seen, 0) == (1, 0) and booth_gaps(seen, 1) == (0, 1)
  })
}

test "one election's extra papers don't offset another's missing ones, even if they may be strays" {
  (short, over) = (totals(750, 412, 338, 410), totals(750, 412, 338, 414))
  senate = each(sorted("senate", over), unsorted("senate", over))
  with_server(() => {
    booth = new_basica()
    expect enter(booth.ana, booth.id, 0, [sorted("president", short), senate]).status() == 201
    expect confirm(booth.beto, booth.id, 1).status() == 201
    seen = booth.overview(add_observer("Olga"))
    expect booth_gaps(seen, 0) == (2, 2) and site_gaps(seen) == (2, 2)
  })
}

test "papers canceled count, and papers handed out don't" {
  (president, expected) = each(
    (totals(750, 412, 335, 412), (3, 0)),
    (totals(750, 412, 340, 412), (0, 2)),
    (totals(750, 421, 338, 412), (0, 0)),
  )
  with_server(() => {
    seen = basica(president).overview(add_observer("Olga"))
    expect booth_gaps(seen, 0) == expected and seen.text_at("booths.0.status") == "mismatch"
  })
}

test "a paper is still missing after a recount finds it, and after a closure" {
  with_server(() => {
    (booth, olga) = (basica(one_gone()), add_observer("Olga"))
    _ = recount(booth.ana, booth.id, 1, :found, 412)
    seen = booth.overview(olga)
    expect seen.text_at("booths.0.next_step") == "resolve" and booth_gaps(seen, 0) == (1, 0)

    _ = recount(booth.ana, booth.id, 1, :found, 411)
    _ = recount(booth.ana, booth.id, 1, :handed_out, 412)
    _ = scene.close(booth.beto, booth.id, 1)
    after = booth.overview(olga)
    expect after.text_at("booths.0.status") == "closed_with_gap"
    expect after.json_at("booths.0.next_step") == "null"
    expect booth_gaps(after, 0) == (1, 0) and site_gaps(after) == (1, 0)
  })
}

test "booths that are loaded together keep their own totals, signatures and recounts" {
  with_server(() => {
    closed = scene.ready_to_close()
    _ = scene.close(closed.beto, closed.id, 1)
    [gone, doubted, unsigned, revised] =
      ["B", "C", "D", "E"].map(name => closed.add_neighbor(name)) else panic("there are four")

    gone.revise(1, one_gone())
    doubted.revise(1, balanced())
    _ = recount(doubted.ana, doubted.id, 1, :found, 411)
    _ = enter(unsigned.ana, unsigned.id, 0, sheet())
    revised.revise(1, one_gone())
    _ = enter(revised.ana, revised.id, 1, sheet())

    seen = closed.overview()
    for i, (revision, status, next_step, missing) in [
      (1, "closed_with_gap", "null", 1),
      (1, "mismatch", `"recount"`, 1),
      (1, "disputed", "null", 0),
      (1, "awaiting_confirmation", "null", 0),
      (2, "awaiting_confirmation", "null", 0),
    ] {
      expect seen.int_at("booths.{i}.revision") == revision and booth_gaps(seen, i) == (missing, 0)
      expect seen.text_at("booths.{i}.status") == status
      expect seen.json_at("booths.{i}.next_step") == next_step
    }
  })
}

test "every account gets the same overview, and reading it changes nothing" {
  with_server(() => {
    (booth, far) = (scene.ready_to_close(), new_basica())
    (olga, saul) = (add_observer("Olga"), add_staff("Saúl"))
    before = test_db.read_rows()

    seen = booth.overview(olga)
    expect seen.text_at("booths.0.next_step") == "close"
    for client in [admin(), saul, far.ana] { expect booth.overview(client).body == seen.body }
    expect olga.get("/sites/99/overview").status() == 404
    expect booth.overview(anonymous()).status() == 401
    expect anonymous().get("/sites/99/overview").status() == 401
    expect test_db.read_rows() == before

    _ = admin().post("/accounts/{olga.get("/me").int_at("id")}/token", "")
    expect booth.overview(olga).status() == 401
  })
}

// Locks a table until a reader is waiting for it, and then saves a confirmed revision with a
// disputed pile at Básica, a closure at Contigua and a third booth.
fn change_behind(lock: sql.Statement) {
  scene.run_sql(
    [
      "insert into revision values (1, 2, 2)",
      "insert into tally select 1, 2, unnest(array['president', 'senate']), 750, 412, 338, 410, true",
      "insert into confirmation values (1, 2, 3)",
      "insert into recount values (1, 3, 2, 'senate', 'found', 412, 2)",
      "insert into closure values (2, 1, 5)",
      "insert into booth (site_id, name, elections) values (1, 'Otra', array['mayor'])",
    ],
    lock,
  )
}

// Requests that merely race seldom save anything between two of an overview's statements.
test "an overview that's held up halfway shows nothing of what's saved meanwhile" {
  locks: List<sql.Statement> = [
    "lock booth", "lock revision", "lock tally", "lock closure", "lock recount",
  ]
  lock = locks[each(0..locks.size)]
  with_server(() => {
    booth = scene.ready_to_close()
    (next, olga) = (booth.add_neighbor(), add_observer("Olga"))
    next.revise(1, one_gone())
    _ = recount(next.ana, next.id, 1, :found, 411)
    _ = recount(next.ana, next.id, 1, :handed_out, 412)
    before = booth.overview(olga).body

    _ = tasks.map_index(2, i => {
      if i == 0 { return change_behind(lock) }
      wait(200ms)  // By now, the table is locked.
      expect booth.overview(olga).body == before
    })

    after = booth.overview(olga)
    expect after.text_at("booths.0.next_step") == "resolve" and site_gaps(after) == (5, 0)
    expect after.text_at("booths.1.status") == "closed_with_gap"
      and after.int_at("booths.size") == 3
  })
}
