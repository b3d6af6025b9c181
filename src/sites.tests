import json
import keys { KeyChecks }
import server/scenarios { anonymous }
import ./scene { admin, post_booth, with_server }

with scenarios
with Keys, KeyChecks = scene.fake_keys()

test "staff add a site, and a stranger can't" {
  with_server(() => {
    added = admin().post("/sites", `{"name":"Escuela Juárez"}`)
    expect added.status() == 201 and added.text_at("name") == "Escuela Juárez"
    expect admin().post("/sites", `{"name":" "}`).status() == 400
    expect anonymous().post("/sites", `{"name":"Mercado"}`).status() == 401
    expect admin().get("/sites").json_at("items") == "[{added.body}]"
  })
}

test "the name of a site, a booth or an account has up to 100 characters" {
  with_server(() => {
    site = scene.add_site()
    for (size, status) in [(100, 201), (101, 400)] {
      name = "é".repeat(size)
      observer = json.object().put("name", name).put("role", "observer").finish()
      expect admin().post("/sites", json.object().put("name", name).finish()).status() == status
      expect post_booth(site, name, ["senate"]).status() == status
      expect admin().post("/accounts", observer).status() == status
    }
  })
}

test "a page has 1 to 100 items" {
  with_server(() => {
    for (limit, status) in [(0, 400), (1, 200), (100, 200), (101, 400)] {
      expect admin().get("/sites?limit={limit}").status() == status
    }
  })
}
