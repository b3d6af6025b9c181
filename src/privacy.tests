// Nothing about a voter or a choice is recorded.
import codec
import json
import keys { KeyChecks }
import sql
import server/scenarios { checkpoint, wait }
import server/test_db
import ./scene { add_observer, admin, enter, new_basica, one_gone, sheet, with_server }

with scenarios
with Keys, KeyChecks = scene.fake_keys()

fn texts(query: Sql) -> List<Text> { test_db.rows(query).map(row => row[0] else "null") }

// Before you list a new column, make sure that it can't hold a voter or a choice. The only free
// text is what staff set up. A tally's or a recount's election has to be one of its booth's.
test "the database has these columns, and no others" {
  with_server(() => {
    columns = texts("""
      select table_name || ': '
        || string_agg(column_name || ' ' || udt_name, ', ' order by ordinal_position)
      from information_schema.columns
      where table_schema not in ('pg_catalog', 'information_schema')
        and table_name not in ('acted_once', 'st_rule_turns', 'st_step', 'st_turn')
      group by table_name order by table_name
      """)

    expect columns == [
      "account: id int8, name text, role text, booth_id int8, token_hash bytea",
      "booth: id int8, site_id int8, name text, elections _text",
      "closure: booth_id int8, revision int8, closed_by int8, closed_at timestamptz",
      "confirmation: booth_id int8, revision int8, confirmed_by int8, confirmed_at timestamptz",
      "recount: booth_id int8, number int8, revision int8, election text, pile text, count int4, "
        + "counted_by int8, counted_at timestamptz",
      "revision: booth_id int8, number int8, entered_by int8, entered_at timestamptz",
      "site: id int8, name text",
      "tally: booth_id int8, revision int8, election text, received int4, handed_out int4, "
        + "canceled int4, found int4, is_sorted bool",
    ]
  })
}

// Whether any row of any table has the text, even as bytes. That includes the library's tables.
fn is_stored(text: Str) -> Bool {
  dump = texts("""
    select query_to_xml(format('select t::text from %I t', tablename), false, false, '')
    from pg_tables where schemaname = 'public'
    """)
  dump.any(table => table.contains(text) or table.contains(codec.hex(text)))
}

test "a voter's name is neither stored nor logged, wherever in a request it's put" {
  with_server(() => {
    booth = new_basica()
    people = [booth.ana, booth.beto, add_observer("Olga")]
    good = json.object().put("replaces", 0).put("tallies", sheet(senate: one_gone())).finish()
    recount = `{"election":"senate","pile":"found","count":411}`
    bad_bodies = [
      `{"name":"juanito"}`,
      `{"juanito":1}`,
      good.replace("senate", "juanito"),
      recount.replace("senate", "juanito"),
      recount.replace("found", "juanito"),
    ]

    first = "/booths/1/revisions/1"
    since = checkpoint()
    for person in people {
      client = person.with_header("idempotency-key", "juanito").with_header("user-agent", "juanito")
      for path in [
        "/booths/1/revisions",
        "{first}/confirmation",
        "{first}/recounts",
        "{first}/closure",
        "/sites",
      ] {
        for body in bad_bodies {
          is_allowed = person.name != "Olga" and path != "/sites"
          expect client.post(path, body).status() == if is_allowed { 400 } else { 403 }
        }
      }

      expect client.get("/juanito").status() == 404
      expect client.get("/booths/juanito/report").status() == 404
      expect client.get("/booths?site_id=juanito").status() == 400
    }

    [ana, beto, _] = people.map(person => {
      person.with_header("idempotency-key", "juanito").with_header("x-request-id", "juanito")
    }) else panic("there are three")

    expect ana.post("/booths/1/revisions?voter=juanito", good).status() == 201
    expect beto.post("/booths/1/revisions/1/confirmation?voter=juanito", "").status() == 201
    recounter = people[0].with_header("idempotency-key", "juanito 2")
    expect recounter.post("{first}/recounts?voter=juanito", recount).status() == 201
    _ = scene.recount(people[0], booth.id, 1, :handed_out, 412, "senate")
    closer = people[1].with_header("idempotency-key", "juanito 2")
    expect closer.post("{first}/closure?voter=juanito", "").status() == 201

    wait(5m)  // The log sums up some refusals later.
    expect not is_stored("juanito") and not since.was_logged("juanito")

    // Both searches do find what's there.
    expect is_stored("Olga") and since.was_logged("/confirmation")
  })
}

test "an idempotency key is kept as a hash, and for a day" {
  with_server(() => {
    booth = new_basica()
    ana = booth.ana.with_header("idempotency-key", "juanito")
    entered = enter(ana, booth.id, 0, sheet())
    expect texts("select who from acted_once where key ~ '^\\s*[0-9a-f]\{64\}$'") == ["2"]

    wait(23h)
    expect enter(ana, booth.id, 0, sheet()).body == entered.body
    wait(2h)
    expect texts("select who from acted_once").is_empty()
    expect enter(ana, booth.id, 0, sheet()).text_at("code") == "not_latest"
    expect admin().get("/booths/{booth.id}/revisions").int_at("items.size") == 1
  })
}
