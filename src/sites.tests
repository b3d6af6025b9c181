import keys { KeyChecks }
import server/scenarios { anonymous }
import ./scene { admin, with_server }

with scenarios
with Keys, KeyChecks = scene.fake_keys()

test "staff add a site, and a stranger can't" {
  with_server(() => {
    added = admin().post("/sites", `{"name":"Escuela Juárez"}`)
    expect added.status() == 201 and added.text_at("name") == "Escuela Juárez"
    expect admin().post("/sites", `{"name":" "}`).status() == 400
    expect anonymous().post("/sites", `{"name":"Mercado"}`).status() == 401
    expect admin().get("/sites").json_at("items") == "[{added.body}]"
  })
}
