import keys { KeyChecks }
import tasks
import server/scenarios { Reply, wait }
import ./scene {
  StaffedBooth, add_booth, add_observer, add_site, add_staff, admin, enter, new_basica, sheet,
  with_server, with_token,
}

with scenarios
with Keys, KeyChecks = scene.fake_keys()

test "a token says who you are and where you serve, until it's replaced" {
  with_server(() => {
    ana = new_basica().ana
    expect ana.get("/me").body == `{"id":2,"name":"Ana","role":"official","booth_id":1}`
    expect admin().get("/accounts").json_at("items.1") == ana.get("/me").body
    expect with_token("stranger", "a guess").get("/me").status() == 401

    expect admin().post("/accounts/2/token", "").status() == 201
    expect ana.get("/me").status() == 401
    expect admin().post("/accounts/99/token", "").status() == 404
  })
}

// Replaces an account's token while `send` is still sending a request that began with the old one.
pub fn shut_out_during(account_id: Int, send: concurrent fn() -> Reply) -> Reply {
  replies = tasks.map_index(2, i => {
    if i == 0 { return send() }
    wait(500ms)
    admin().post("/accounts/{account_id}/token", "")
  })

  expect replies[1].status() == 201
  replies[0]
}

test "a write that's under way when its token is replaced isn't saved" {
  with_server(() => {
    booth = new_basica()
    ana = booth.ana.with_slow_body(2s)
    expect shut_out_during(2, () => enter(ana, booth.id, 0, sheet())).status() == 401
    expect admin().get("/booths/{booth.id}/revisions").int_at("items.size") == 0

    // Otherwise staff could let themselves back in.
    saul = add_staff("Saúl").with_slow_body(2s)
    expect shut_out_during(4, () => saul.post("/accounts/4/token", `{    }`)).status() == 401
  })
}

test "staff who renew their own token just as it's replaced are still shut out" {
  with_server(() => {
    clients = [add_staff("Saúl"), admin()]
    replies = simulate(only: [], () => {
      tasks.map_index(2, i => clients[i].post("/accounts/2/token", ""))
    })

    expect with_token("admin's choice", replies[1].text_at("token")).get("/me").status() == 200
    expect clients[0].get("/me").status() == 401
    if replies[0].status() != 401 {
      expect with_token("Saúl", replies[0].text_at("token")).get("/me").status() == 401
    }
  })
}

test "nobody is issued a token for the admin" {
  with_server(() => {
    for client in [add_staff("Saúl"), admin()] {
      refused = client.post("/accounts/1/token", "")
      expect refused.status() == 403 and refused.text_at("code") == "admin_token"
    }

    expect admin().get("/me").body == `{"id":1,"name":"admin","role":"staff"}`
  })
}

test "while the database is down, nobody is told that their token is wrong" {
  with_server(() => {
    StaffedBooth { id, ana, .. } = new_basica()
    scenarios.set_peer("sql", :down)
    expect ana.get("/me").status() == 503 and enter(ana, id, 0, sheet()).status() == 503
    expect admin().get("/healthz").status() == 200

    scenarios.set_peer("sql", :ok)
    wait(10s)
    expect enter(ana, id, 0, sheet()).int_at("number") == 1
  })
}

test "only staff set things up" {
  with_server(() => {
    for client in [new_basica().ana, add_observer("Olga")] {
      expect client.get("/booths").int_at("items.size") == 1
      expect client.get("/accounts").status() == 403
      for path in ["/sites", "/booths", "/accounts", "/accounts/2/token"] {
        expect client.post(path, `{}`).status() == 403
      }
    }
  })
}

test "an official has a booth that exists, and nobody else has one" {
  with_server(() => {
    _ = add_booth(add_site())
    for (body, status) in [
      (`{"name":"Ana","role":"official"}`, 400),
      (`{"name":"Ana","role":"official","booth_id":2}`, 404),
      (`{"name":"Olga","role":"observer","booth_id":1}`, 400),
      (`{"name":"Saúl","role":"staff","booth_id":1}`, 400),
    ] {
      expect admin().post("/accounts", body).status() == status
    }
  })
}
