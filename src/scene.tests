// Helpers for the tests that run the real server, beside an empty database.
import json
import keys { FakeKeys }
import sql
import server/db { Schema }
import server/scenarios { Reply, TestClient, as_user }
import server/test_db
import ./database
import ./main
import ./papers { Count, Election, Pile, Tally, Totals, sorted, totals }

pub const admin_token: Str = "the admin's token for tests"

pub fn with_server(scene: fn()) { test_db.run(main.main, database.Migrations.steps, scene) }

pub fn with_token(name: Str, token: Str) -> TestClient {
  as_user(name).with_header("authorization", "Bearer {token}")
}

pub fn admin() -> TestClient { with_token("admin", admin_token) }

// The test database accepts any client, so its password is empty.
pub fn fake_keys() -> FakeKeys {
  FakeKeys.with_keys([("DATABASE_URL", "".bytes), ("ADMIN_TOKEN", admin_token.bytes)])
}

pub fn add_site() -> Int {
  admin().post("/sites", `{"name":"Escuela Juárez"}`).int_at("id")
}

pub fn post_booth(site_id: Int, name: Str, elections: List<Text>) -> Reply {
  body = json.object().put("site_id", site_id).put("name", name).put("elections", elections)
  admin().post("/booths", body.finish())
}

// Returns the id of a new booth that has the elections "president" and "senate".
pub fn add_booth(site_id: Int, name: Str = "Básica") -> Int {
  post_booth(site_id, name, ["president", "senate"]).int_at("id")
}

fn add_account(name: Str, body: Str) -> TestClient {
  id = admin().post("/accounts", body).int_at("id")
  with_token(name, admin().post("/accounts/{id}/token", "").text_at("token"))
}

pub fn add_official(name: Str, booth_id: Int) -> TestClient {
  body = json.object().put("name", name).put("role", "official").put("booth_id", booth_id)
  add_account(name, body.finish())
}

pub fn add_observer(name: Str) -> TestClient {
  add_account(name, json.object().put("name", name).put("role", "observer").finish())
}

pub fn add_staff(name: Str) -> TestClient {
  add_account(name, json.object().put("name", name).put("role", "staff").finish())
}

pub fn balanced() -> Totals { totals(750, 412, 338, 412) }
pub fn one_gone() -> Totals { totals(750, 412, 338, 411) }
pub fn zeros() -> Totals { totals(0, 0, 0, 0) }

// The tallies of a booth from `add_booth`, whose boxes are sorted.
pub fn sheet(president: Totals = balanced(), senate: Totals = balanced()) -> List<Tally> {
  [sorted("president", president), sorted("senate", senate)]
}

pub fn enter(client: TestClient, booth_id: Int, replaces: Int, tallies: List<Tally>) -> Reply {
  body = json.object().put("replaces", replaces).put("tallies", tallies).finish()
  client.post("/booths/{booth_id}/revisions", body)
}

pub fn confirm(client: TestClient, booth_id: Int, number: Int) -> Reply {
  client.post("/booths/{booth_id}/revisions/{number}/confirmation", "")
}

pub fn close(client: TestClient, booth_id: Int, number: Int) -> Reply {
  client.post("/booths/{booth_id}/revisions/{number}/closure", "")
}

pub fn recount(
  client: TestClient,
  booth_id: Int,
  number: Int,
  pile: Pile,
  count: Count,
  election: Election = "president",
) -> Reply {
  body = json.object().put("election", election).put("pile", pile).put("count", count).finish()
  client.post("/booths/{booth_id}/revisions/{number}/recounts", body)
}

// A booth from `add_booth`, with two officials of its own.
pub data StaffedBooth { site: Int, id: Int, ana: TestClient, beto: TestClient }

pub fn add_staffed_booth(site: Int, name: Str = "Básica") -> StaffedBooth {
  id = add_booth(site, name)
  StaffedBooth { site, id, ana: add_official("Ana", id), beto: add_official("Beto", id) }
}

// Básica is alone at a new site, and has entered nothing.
pub fn new_basica() -> StaffedBooth { add_staffed_booth(add_site()) }

// The same, once Ana has entered these totals and Beto has confirmed them.
pub fn basica(
  president: Totals,
  is_sorted: Bool = true,
  senate: Totals = balanced(),
) -> StaffedBooth {
  booth = new_basica()
  booth.revise(1, president, is_sorted, senate)
  booth
}

pub fn StaffedBooth.add_neighbor(self, name: Str = "Contigua") -> StaffedBooth {
  add_staffed_booth(@site, name)
}

// A paper is gone, and both piles are settled, so the next step is for Beto to close revision 1.
pub fn ready_to_close() -> StaffedBooth {
  booth = basica(one_gone())
  expect recount(booth.ana, booth.id, 1, :found, 411).status() == 201
  expect recount(booth.beto, booth.id, 1, :handed_out, 412).status() == 201
  booth
}

// Ana enters the revision with this number, and Beto confirms it.
pub fn StaffedBooth.revise(
  self,
  number: Int,
  president: Totals,
  is_sorted: Bool = true,
  senate: Totals = balanced(),
) {
  tally = Tally { election: "president", totals: president, is_sorted }
  expect enter(@ana, @id, number - 1, [tally, sorted("senate", senate)]).status() == 201
  expect confirm(@beto, @id, number).status() == 201
}

pub fn StaffedBooth.report(self, reader: TestClient = admin()) -> Reply {
  reader.get("/booths/{@id}/report")
}

pub fn StaffedBooth.overview(self, reader: TestClient = admin()) -> Reply {
  reader.get("/sites/{@site}/overview")
}

// The booth's report and its site's overview both have to say this.
pub fn StaffedBooth.expect_status(self, status: Str, next_step: Str? = none) {
  step = if next_step is some(name) { json.quote(name) } else { "null" }
  for (seen, path) in [(@report(), ""), (@overview(), "booths.0.")] {
    expect seen.text_at("{path}status") == status
    expect seen.json_at("{path}next_step") == step
  }
}

// A refusal's status and code, as in "409 not_latest".
pub fn refusal(reply: Reply) -> Text { "{reply.status()} {reply.text_at("code")}" }

// A report's JSON for these piles of one election's.
pub fn listing(piles: List<Pile>, election: Election = "president") -> Text {
  json.encode(piles.map(pile => papers.ElectionPile { election, pile }))
}

// The piles that a report advises recounting, in order, as `listing` writes them.
pub fn advised(report: Reply) -> Text {
  (first, next) = (report.json_at("recount_first"), report.json_at("recount_next"))
  if first == "null" { next } else if next == "[]" { "[{first}]" } else { "[{first},{next[1..]}" }
}

// Runs the statements in one transaction on the scene's database, behind the server's back. With a
// `lock`, it takes that first, and goes on once a request is waiting for it.
pub fn run_sql(statements: [sql.Statement], lock: sql.Statement? = none) {
  with db.Pool = db.new_pool(), db.Db = test_db.of_scene() {
    db.transaction(tx => {
      if lock is some(statement) {
        _ = tx.execute_and_count(statement)
        while not is_holding_up(edit tx) {}
      }

      for statement in statements { tx.execute(statement) }
    })
  }
}

fn is_holding_up(edit tx: db.Tx) -> Bool {
  tx.one<Int>("""
    select 1 from pg_locks where not granted and pg_backend_pid() = any(pg_blocking_pids(pid)) limit 1
    """)
    is not none
}
