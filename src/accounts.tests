import keys { KeyChecks }
import server/scenarios
import ./scene {
  add_booth, add_observer, add_official, add_site, add_staff, admin, with_server, with_token,
}

with scenarios
with Keys, KeyChecks = scene.fake_keys()

test "a token says who you are and where you serve, until it's replaced" {
  with_server(() => {
    booth = add_booth(add_site())
    ana = add_official("Ana", booth)
    expect ana.get("/me").body == `{"id":2,"name":"Ana","role":"official","booth_id":1}`
    expect admin().get("/accounts").json_at("items.1") == ana.get("/me").body
    expect with_token("stranger", "a guess").get("/me").status() == 401

    expect admin().post("/accounts/2/token", "").status() == 201
    expect ana.get("/me").status() == 401
    expect admin().post("/accounts/99/token", "").status() == 404
  })
}

test "nobody is issued a token for the admin" {
  with_server(() => {
    for client in [add_staff("Saúl"), admin()] {
      refused = client.post("/accounts/1/token", "")
      expect refused.status() == 403 and refused.text_at("code") == "admin_token"
    }

    expect admin().get("/me").body == `{"id":1,"name":"admin","role":"staff"}`
  })
}

test "only staff set things up" {
  with_server(() => {
    for client in [add_official("Ana", add_booth(add_site())), add_observer("Olga")] {
      expect client.get("/booths").int_at("items.size") == 1
      expect client.get("/accounts").status() == 403
      for path in ["/sites", "/booths", "/accounts", "/accounts/2/token"] {
        expect client.post(path, `{}`).status() == 403
      }
    }
  })
}

test "an official has a booth that exists, and nobody else has one" {
  with_server(() => {
    _ = add_booth(add_site())
    for (body, status) in [
      (`{"name":"Ana","role":"official"}`, 400),
      (`{"name":"Ana","role":"official","booth_id":2}`, 404),
      (`{"name":"Olga","role":"observer","booth_id":1}`, 400),
      (`{"name":"Saúl","role":"staff","booth_id":1}`, 400),
    ] {
      expect admin().post("/accounts", body).status() == status
    }
  })
}
