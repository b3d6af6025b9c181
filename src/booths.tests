import keys { KeyChecks }
import tasks
import server/scenarios
import ./scene { add_site, admin, post_booth, with_server }

with scenarios
with Keys, KeyChecks = scene.fake_keys()

test "booths are listed by site, with their elections" {
  with_server(() => {
    (school, market) = (add_site(), add_site())
    added = post_booth(school, "Básica", ["president", "senate"])
    expect added.status() == 201 and added.json_at("elections") == `["president","senate"]`
    expect post_booth(market, "Básica", ["president"]).status() == 201

    expect admin().get("/booths/{added.int_at("id")}").body == added.body
    expect admin().get("/booths?site_id={school}").json_at("items") == "[{added.body}]"
    expect admin().get("/booths").int_at("items.size") == 2
    expect admin().get("/booths/99").status() == 404
  })
}

test "a booth needs a site, a name of its own and distinct elections" {
  with_server(() => {
    site = add_site()
    expect post_booth(99, "Básica", ["senate"]).status() == 404
    expect post_booth(site, "Básica", []).status() == 400
    expect post_booth(site, "Básica", ["senate", "senate"]).status() == 400
    expect post_booth(site, "Básica", ["Senate"]).status() == 400
    expect post_booth(site, "Básica", List.filled_by(21, i => "e{i}")).status() == 400
    expect post_booth(site, "Básica", List.filled_by(20, i => "e{i}")).status() == 201
    expect post_booth(site, "Básica", ["senate"]).text_at("code") == "name_taken"
  })
}

test "an election's code has up to 40 letters" {
  with_server(() => {
    site = add_site()
    expect post_booth(site, "Básica", ["e".repeat(41)]).status() == 400
    expect post_booth(site, "Básica", ["e".repeat(40)]).status() == 201
  })
}

test "a site's 101st booth is refused" {
  with_server(() => {
    site = add_site()
    for i in 1..=100 { expect post_booth(site, "{i}", ["senate"]).status() == 201 }
    expect scene.refusal(post_booth(site, "101", ["senate"])) == "409 site_full"
  })
}

test "of two booths that are added at once, only one gets a site's last place" {
  with_server(() => {
    site = add_site()
    for i in 1..max_booths_at_site { expect post_booth(site, "{i}", ["senate"]).status() == 201 }
    statuses = tasks.map_index(2, i => post_booth(site, "Last {i}", ["senate"]).status())
    expect statuses.sorted() == [201, 409]
  })
}

test "a site's booths can't have names that differ only in case, end spaces or an accent's coding" {
  with_server(() => {
    site = add_site()
    expect post_booth(site, "Básica", ["senate"]).status() == 201
    for name in ["Básica ", "\u{a0}Básica", "BÁSICA", "Ba\u{301}sica"] {
      refused = post_booth(site, name, ["senate"])
      expect refused.status() == 409 and refused.text_at("code") == "name_taken"
    }

    expect post_booth(site, "Básica 2", ["senate"]).text_at("name") == "Básica 2"
    expect post_booth(add_site(), "BÁSICA", ["senate"]).text_at("name") == "BÁSICA"
  })
}

test "of two booths that are added at once under one name, only one gets it" {
  names = ["Básica", each("Básica", "básica")]
  with_server(() => {
    site = add_site()
    statuses = simulate(only: [], () => {
      tasks.map_index(2, i => post_booth(site, names[i], ["senate"]).status())
    })

    expect statuses.sorted() == [201, 409]
  })
}
