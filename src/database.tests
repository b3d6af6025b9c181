// No route sends these statements. They show that the database would refuse one that did.
import keys { KeyChecks }
import sql
import server/scenarios
import server/test_db
import ./main
import ./papers { Pile, Totals, totals }
import ./scene {
  StaffedBooth, add_staff, admin, balanced, basica, confirm, enter, one_gone, sheet, with_server,
  with_token, zeros,
}

with scenarios
with Keys, KeyChecks = scene.fake_keys()

// Returns why the database refused the statement, or "saved".
fn outcome(statement: sql.Statement) -> Text {
  scene.run_sql([statement]) catch e { return e.operator_message() }
  "saved"
}

// At booth 1, Ana (account 2) has entered two revisions, and Beto (3) has confirmed the first.
// Accounts 4 and 5 serve at booth 2.
fn with_history(scene: fn()) {
  with_server(() => {
    booth = basica(balanced())
    _ = booth.add_neighbor()
    expect enter(booth.ana, booth.id, 1, sheet()).status() == 201
    scene()
  })
}

test "history can't be changed or deleted" {
  with_history(() => {
    expect outcome("update tally set found = 1").contains("tally_is_final")
    expect outcome("delete from tally").contains("tally_is_kept")
    expect outcome("update revision set entered_by = 3").contains("revision_is_final")
    expect outcome("update confirmation set revision = 2").contains("confirmation_is_final")
    expect outcome("delete from confirmation").contains("confirmation_is_kept")
    expect outcome("""
      with gone as (delete from tally where revision = 2) delete from revision where number = 2
      """)
      .contains("_is_kept")

    expect outcome("truncate confirmation") != "saved" and outcome("truncate tally") != "saved"
    expect test_db.rows("select 1 from tally union all select 1 from confirmation").size == 5
  })
}

test "a revision has just its booth's elections, and is signed by two of its officials" {
  with_history(() => {
    expect outcome("insert into tally values (1, 1, 'mayor', 0, 0, 0, 0, true)")
      .contains("tally_is_for_booths_election")
    expect outcome("insert into revision values (1, 3, 2)").contains("revision_has_every_election")
    expect outcome("insert into revision values (1, 3, 4)").contains("entered_at_own_booth")
    expect outcome("insert into confirmation values (1, 2, 2)").contains("second_official")
    expect outcome("insert into confirmation values (1, 2, 4)").contains("confirmed_at_own_booth")
    expect outcome("insert into confirmation values (1, 2, 3)") == "saved"
  })
}

// Adds a whole revision of Ana's at booth 1.
fn add_revision(number: Int) -> Text {
  outcome("""
    with added as (insert into revision values (1, {number}, 2) returning number)
    insert into tally
    select 1, number, unnest(array['president', 'senate']), 0, 0, 0, 0, true from added
    """)
}

test "revision numbers have no hole, and a replaced revision can't be confirmed" {
  with_history(() => {
    expect add_revision(4).contains("revision_follows_the_last")
    expect add_revision(3) == "saved"
    expect outcome("insert into confirmation values (1, 2, 3)").contains("confirmed_while_latest")
    expect outcome("insert into confirmation values (1, 3, 3)") == "saved"

    // Booth 1's numbers are no help to booth 2.
    expect outcome("""
      with added as (insert into revision values (2, 2, 4))
      insert into tally select 2, 2, unnest(array['president', 'senate']), 0, 0, 0, 0, true
      """)
      .contains("revision_follows_the_last")
  })
}

// Adds a recount of the papers found at booth 1.
fn add_recount(number: Int, revision: Int, election: Str, by: Int) -> Text {
  outcome("insert into recount values (1, {number}, {revision}, {election}, 'found', 412, {by})")
}

test "a recount is by an official of the booth, is of its latest revision, and is final" {
  with_history(() => {
    expect add_recount(1, 2, "senate", 4).contains("counted_at_own_booth")
    expect add_recount(1, 2, "mayor", 2).contains("recount_is_of_a_tally")
    expect add_recount(1, 1, "senate", 2).contains("recounted_while_latest")
    expect add_recount(1, 2, "senate", 2) == "saved"

    expect outcome("update recount set count = 1").contains("recount_is_final")
    expect outcome("delete from recount").contains("recount_is_kept")
    expect outcome("truncate recount") != "saved"
  })
}

fn add_closure(revision: Int, by: Int) -> Text {
  outcome("insert into closure values (1, {revision}, {by})")
}

test "a closure is by a second official, is of the latest revision once confirmed, and is final" {
  with_server(() => {
    booth = scene.ready_to_close()
    _ = booth.add_neighbor()
    _ = enter(booth.ana, 1, 1, sheet(one_gone()))
    expect add_closure(1, 3).contains("closed_while_latest")
    expect add_closure(2, 3).contains("closed_once_confirmed")
    _ = confirm(booth.beto, 1, 2)
    expect add_closure(2, 2).contains("closed_by_second_official")
    expect add_closure(2, 4).contains("closed_at_own_booth")
    expect add_closure(2, 3) == "saved"

    expect add_recount(3, 2, "senate", 2).contains("recounted_while_open")
    expect outcome("update closure set closed_by = 2").contains("closure_is_final")
    expect outcome("delete from closure").contains("closure_is_kept")
    expect outcome("truncate closure") != "saved"
  })
}

test "a closure needs sorted boxes, no dispute, and recounts that still stand" {
  with_server(() => {
    booth = scene.ready_to_close()
    _ = scene.recount(booth.ana, 1, 1, :received, 751, "senate")
    expect add_closure(1, 3).contains("closed_once_settled")
    _ = scene.recount(booth.ana, 1, 1, :received, 750, "senate")

    booth.revise(2, one_gone(), is_sorted: false)
    _ = scene.recount(booth.ana, 1, 2, :found, 411)
    expect add_closure(2, 3).contains("closed_once_sorted")
    booth.revise(3, one_gone())
    expect add_closure(3, 3).contains("closed_once_settled")
    _ = scene.recount(booth.ana, 1, 3, :found, 411)

    booth.revise(4, totals(750, 411, 339, 411))
    booth.revise(5, one_gone())
    expect add_closure(5, 3).contains("closed_once_settled")
    _ = scene.recount(booth.ana, 1, 5, :handed_out, 412)
    expect add_closure(5, 3) == "saved"
  })
}

test "a closure needs each pile's latest recount to equal its total, even one that has ended" {
  pile = each(Pile.all)
  with_server(() => {
    booth = scene.ready_to_close()
    _ = scene.recount(booth.ana, 1, 1, pile, balanced().count(pile), "senate")
    senate = totals(760, 420, 340, 420)
    booth.revise(2, one_gone(), senate: senate)
    expect add_closure(2, 3).contains("closed_once_undisputed")
    _ = scene.recount(booth.ana, 1, 2, pile, senate.count(pile), "senate")
    expect add_closure(2, 3) == "saved"
  })
}

test "a closure needs a recount of `received` that still stands, for an election that's all zeros" {
  with_server(() => {
    booth = scene.ready_to_close()
    booth.revise(2, one_gone(), senate: zeros())
    _ = scene.recount(booth.ana, 1, 2, :found, 0, "senate")
    expect add_closure(2, 3).contains("closed_once_counted")
    _ = scene.recount(booth.ana, 1, 2, :received, 0, "senate")

    booth.revise(3, one_gone())
    booth.revise(4, one_gone(), senate: zeros())
    expect add_closure(4, 3).contains("closed_once_counted")
    _ = scene.recount(booth.ana, 1, 4, :received, 0, "senate")
    expect add_closure(4, 3) == "saved"
  })
}

test "a closure needs a recount of just the piles in a balance that's off" {
  (entered, needed) = each(
    (one_gone(), List<Pile>() + [:handed_out, :found]),
    (totals(750, 412, 337, 412), List<Pile>() + [:received, :handed_out, :canceled]),
  )
  skipped = each(Pile.all)
  with_server(() => {
    booth = basica(entered)
    for pile in Pile.all.filter(pile => pile != skipped) {
      _ = scene.recount(booth.ana, 1, 1, pile, entered.count(pile))
    }

    expect add_closure(1, 3)
      .contains(if needed.has(skipped) { "closed_once_settled" } else { "saved" })
  })
}

test "what a revision shows of its booth and its signers can't be changed" {
  with_history(() => {
    expect outcome("update booth set elections = elections || array['mayor']")
      .contains("booth_is_final")
    expect outcome("update account set name = 'Eva' where id = 2").contains("only_a_token")
    expect outcome("update account set booth_id = 1 where id = 4").contains("only_a_token")
    expect outcome("update account set role = 'observer' where id = 1").contains("only_a_token")
    expect outcome("delete from account where id = 2").contains("entered_at_own_booth")
    expect outcome("delete from account where id = 3").contains("confirmed_at_own_booth")
  })
}

// NOTES.md gives this statement, for staff who can't be trusted.
test "one statement ends every token, even a spare that shut-out staff made for themselves" {
  with_history(() => {
    saul = add_staff("Saúl")
    sauls_token = "/accounts/{saul.get("/me").int_at("id")}/token"
    spare_id = saul.post("/accounts", `{"name":"Spare","role":"staff"}`).int_at("id")
    spare = with_token("Spare", saul.post("/accounts/{spare_id}/token", "").text_at("token"))
    expect admin().post(sauls_token, "").status() == 201
    expect saul.get("/me").status() == 401
    back = with_token("Saúl", spare.post(sauls_token, "").text_at("token"))
    expect back.get("/me").text_at("name") == "Saúl"

    expect outcome("update account set token_hash = null") == "saved"
    expect spare.get("/me").status() == 401 and back.get("/me").status() == 401
    beto = with_token("Beto", admin().post("/accounts/3/token", "").text_at("token"))
    expect confirm(beto, 1, 2).status() == 201
  })
}

// ## Upgrades

// How many migrations each older build had. Those after them begin with
// `admin_has_no_stored_token`, `create_recount` and `closed_once_counted`.
table OlderBuild          | step_count: Int {
  before_admin_token_rule | 16
  before_recounts         | 21
  before_blank_rule       | 33
}

fn OlderBuild.steps(self) -> List<db.Step> { Migrations.steps[..@step_count] }

// An older build let staff issue one.
test "a stored token for the admin ends with the upgrade, and no other can be stored" {
  older_rows: List<Sql> = [
    "update account set token_hash = sha256('for the admin')",
    "insert into account (name, role, token_hash) values ('Saúl', 'staff', sha256('for Saul'))",
  ]

  test_db.run(main.main, OlderBuild.before_admin_token_rule.steps(), inserts: older_rows, () => {
    expect with_token("Saúl", "for the admin").get("/me").status() == 401
    expect with_token("Saúl", "for Saul").get("/me").text_at("name") == "Saúl"
    expect admin().get("/me").text_at("name") == "admin"
    expect outcome("update account set token_hash = sha256('again') where id = 1")
      .contains("admin_has_no_stored_token")
  })
}

// Upgrades a database from that build. Ana had entered a paper gone for president, and
// `senate`, and Beto had confirmed that. Then `later_rows` were added.
fn with_older_basica(
  build: OlderBuild,
  senate: Totals,
  later_rows: List<Sql>,
  scene: fn(StaffedBooth),
) {
  set_up: List<Sql> = [
    "insert into site (name) values ('Escuela Juárez')",
    "insert into booth (site_id, name, elections) values (1, 'Básica', array['president', 'senate'])",
    """
      insert into account (name, role, booth_id, token_hash)
      values ('Ana', 'official', 1, sha256('for Ana')), ('Beto', 'official', 1, sha256('for Beto'))
      """,
  ]

  older_rows = set_up + confirmed_revision(1, one_gone(), senate) + later_rows
  test_db.run(main.main, build.steps(), inserts: older_rows, () => {
    (ana, beto) = (with_token("Ana", "for Ana"), with_token("Beto", "for Beto"))
    scene(StaffedBooth { site: 1, id: 1, ana, beto })
  })
}

// The rows of a revision that Ana entered and Beto confirmed.
fn confirmed_revision(number: Int, president: Totals, senate: Totals) -> List<Sql> {
  (p, s) = (president, senate)
  [
    """
      with added as (insert into revision values (1, {number}, 2))
      insert into tally values
        (1, {number}, 'president', {p.received}, {p.handed_out}, {p.canceled}, {p.found}, true),
        (1, {number}, 'senate', {s.received}, {s.handed_out}, {s.canceled}, {s.found}, true)
      """,
    "insert into confirmation values (1, {number}, 3)",
  ]
}

test "a mismatch from before there were recounts can be recounted and closed" {
  with_older_basica(:before_recounts, senate: balanced(), [], booth => {
    seen = booth.report(booth.beto)
    expect seen.text_at("next_step") == "recount" and seen.json_at("revision.closed") == "null"
    _ = scene.recount(booth.beto, 1, 1, :found, 411)
    _ = scene.recount(booth.beto, 1, 1, :handed_out, 412)
    expect scene.close(booth.beto, 1, 1).status() == 201
  })
}

// Upgrades a database whose build had no rule about blank elections or ended recounts. Beto had
// closed revision 1, with a paper gone and senate at zeros, and then `later_rows` were added.
fn with_older_closure(later_rows: List<Sql>, scene: fn(StaffedBooth)) {
  closing: List<Sql> = [
    """
      insert into recount
      values (1, 1, 1, 'president', 'found', 411, 2), (1, 2, 1, 'president', 'handed_out', 412, 2)
      """,
    "insert into closure values (1, 1, 3)",
  ]

  with_older_basica(:before_blank_rule, senate: zeros(), closing + later_rows, scene)
}

test "a revision that was closed with a blank election stays closed, and a new one can't be" {
  with_older_closure([], booth => {
    booth.expect_status("closed_with_gap")
    booth.revise(2, one_gone(), senate: zeros())
    booth.expect_status("awaiting_totals")
    expect scene.close(booth.beto, 1, 2).status() == 409
  })
}

test "a total that was changed against its recount is disputed after the upgrade" {
  paper_turned_up = confirmed_revision(2, balanced(), balanced())
  with_older_closure(paper_turned_up, booth => {
    booth.expect_status("disputed")
    expect booth.ana.get("/me").status() == 200 and booth.beto.get("/me").status() == 200
  })
}
