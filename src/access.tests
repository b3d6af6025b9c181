import keys { KeyChecks }
import server/access_test { Customer }
import server/request_search
import server/scenarios
import server/test_db
import ./scene {
  add_booth, add_observer, add_official, add_site, add_staff, admin, confirm, enter, sheet,
  with_server,
}

with scenarios
with Keys, KeyChecks = scene.fake_keys()

fn set_up_booth(name: Str) -> Customer {
  booth = add_booth(add_site(), name)
  (first, second) = (add_official("{name} 1", booth), add_official("{name} 2", booth))
  (observer, staff) = (add_observer("{name} 3"), add_staff("{name} 4"))
  _ = enter(first, booth, 0, sheet(scene.one_gone()))
  _ = confirm(second, booth, 1)
  _ = scene.recount(first, booth, 1, :found, 411)
  _ = scene.recount(second, booth, 1, :handed_out, 412)
  _ = scene.close(second, booth, 1)

  // The recounts carry over, so a confirmation is all that stands in the way of another closure.
  _ = enter(second, booth, 1, sheet(scene.one_gone()))

  Customer {
    people: [first, second, observer],
    staff: [admin(), staff],
    staff_only: ["POST /sites", "POST /booths", "/accounts/*"],
    refused: [
      (observer, "POST PUT PATCH DELETE /*"),
      (staff, "POST PUT PATCH DELETE /booths/:booth_id/*"),
    ],
    never_changes: [
      ([observer, admin()], "select * from revision"),
      ([observer, admin()], "select * from confirmation"),
      ([observer, admin()], "select * from recount"),
      ([observer, admin()], "select * from closure"),
      ([first, second, observer], "select * from site"),
      ([first, second, observer], "select * from booth"),
      ([first, second, observer], "select id, name, role, booth_id, token_hash::text from account"),
    ],
  }
}

// This finds each route by itself, including any that's added later.
test "no route lets one booth's officials write for another, or an observer write at all" {
  set_time_limit(5m)
  access_test.run(with_server, set_up_booth, read_rows: test_db.rows, [
    :shared("GET /sites/*"),
    :shared("GET /booths/*"),
  ])
}

// A request that breaks one of the database's rules gets a 500, so this finds a missing refusal.
test "no sequence of requests breaks a rule, or gets a 500" (seed: request_search.Seed) {
  set_time_limit(5m)
  request_search.run(with_server, seed, set_up_booth, requests: 200)
}
