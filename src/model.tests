// Runs generated evenings on the server and on plain lists. The rules' answers are proved, so the
// lists are put through those same functions. What's tested is which totals the server gives them.
import json
import keys { KeyChecks }
import random
import server/scenarios { Reply, TestClient }
import ./explanations { BallotBox }
import ./papers { Tally, Totals, totals }
import ./advice
import ./scene { add_booth, add_observer, add_official, add_site, confirm, enter, with_server }
import ./status

with scenarios
with Keys, KeyChecks = scene.fake_keys()

// The first two are at one site.
type Place = ours | next | far
type Who = first | second

table Slip | counted: Totals {
  short    | totals(750, 412, 338, 410)
  over     | totals(750, 500, 250, 502)
  digits   | totals(750, 412, 383, 412)
  reversed | totals(750, 338, 412, 412)
}

// A box with no slip balances.
data Sheet { president: Slip?, senate: Slip?, is_unsorted: Bool }

// One that `is_stale` names the revision before the latest.
data Action { place: Place, who: Who, sheet: Sheet?, is_stale: Bool }
type Actions = List<Action> where it.size <= 12

fn Sheet.tallies(self) -> List<Tally> {
  [
    Tally {
      election: "president",
      totals: @president?.counted else scene.balanced(),
      is_sorted: true,
    },
    Tally {
      election: "senate",
      totals: @senate?.counted else scene.balanced(),
      is_sorted: not @is_unsorted,
    },
  ]
}

data Entry { by: Who, tallies: List<Tally>, confirmed_by: Who? = none }

data ModelBooth {
  id: Int,
  site: Int,
  place: Place,
  officials: List<TestClient>,
  history: List<Entry> = [],
}

fn set_up(site: Int, place: Place) -> ModelBooth {
  id = add_booth(site, place.name)
  ModelBooth {
    id,
    site,
    place,
    officials: Who.all.map(who => add_official(name_of(place, who), id)),
  }
}

fn name_of(place: Place, who: Who) -> Text { "{place.name} {who.name}" }

// With a sheet it's an entry, and without one it's a confirmation.
fn ModelBooth.act(edit self, action: Action) {
  client = copy @officials[Int(action.who)]
  number = @history.size - if action.is_stale { 1 } else { 0 }
  if action.sheet is some(sheet) {
    reply = enter(client, @id, number, sheet.tallies().reversed())
    expect reply.status() == if action.is_stale { 409 } else { 201 }
    if not action.is_stale {
      @history.push(Entry { by: action.who, tallies: sheet.tallies() })
    }

    return
  }

  expected = match @history.get(number - 1) {
    none => 404
    some(entry) if entry.by == action.who => 403
    some(entry) if action.is_stale or entry.confirmed_by is not none => 409
    else => 201
  }

  expect confirm(client, @id, number).status() == expected
  if expected == 201 { @history[number - 1].confirmed_by = action.who }
}

fn ModelBooth.boxes(self) -> List<BallotBox> {
  latest = @history.last() else return []
  latest.tallies.map(tally => {
    BallotBox { booth_id: @id, booth_name: @place.name, revision: @history.size, tally }
  })
}

// Expects the reply to have the revision with this number at `path`.
fn ModelBooth.expect_shown(self, reply: Reply, path: Str, number: Int) {
  entry = @history[number - 1]
  expect reply.int_at("{path}.number") == number
  expect reply.text_at("{path}.entered.name") == name_of(@place, entry.by)
  match entry.confirmed_by {
    some(who) => expect reply.text_at("{path}.confirmed.name") == name_of(@place, who)
    none => expect reply.json_at("{path}.confirmed") == "null"
  }

  expect reply.json_at("{path}.is_balanced") == "{papers.all_balance(entry.tallies)}"
  expect reply.int_at("{path}.tallies.size") == entry.tallies.size
  for i, tally in entry.tallies {
    expect reply.text_at("{path}.tallies.{i}.election") == tally.election
    expect reply.json_at("{path}.tallies.{i}.totals") == json.encode(tally.totals)
    expect reply.json_at("{path}.tallies.{i}.is_sorted") == "{tally.is_sorted}"
  }
}

fn ModelBooth.expect_report(self, report: Reply, nearby: [BallotBox]) {
  own = @boxes()
  is_confirmed = @history.last() is some(latest) and latest.confirmed_by is not none
  expect report.text_at("status") == status.of(own.map(box => box.tally), is_confirmed).name
  if own.is_empty() {
    expect report.json_at("revision") == "null"
  } else {
    @expect_shown(report, "revision", @history.size)
  }

  found = explanations.explain(own, nearby)
  expect report.int_at("explanations.size") == found.size
  for i, explanation in found {
    (shown, message) = (report.json_at("explanations.{i}"), json.quote(explanation.message()))
    expect shown.contains(message)
    expect shown.replace(`"message":` + message + ",", "") == json.encode(explanation)
  }

  piles = advice.in_order(own, found).map(recount => json.encode(recount))
  expect report.json_at("recount_first") == (piles.first() else "null")
  expect report.json_at("recount_next") == "[{piles[min(1, piles.size)..].join(",")}]"
}

fn run_evening(actions: [Action]) {
  with_server(() => {
    site = add_site()
    var booths = [set_up(site, :ours), set_up(site, :next), set_up(add_site(), :far)]
    olga = add_observer("Olga")
    for action in actions {
      booths[Int(action.place)].act(action)
      for booth in booths {
        neighbors = booths.filter(other => other.site == booth.site and other.id != booth.id)
        nearby = neighbors.flat_map(other => other.boxes())
        booth.expect_report(olga.get("/booths/{booth.id}/report"), nearby)
      }
    }

    for booth in booths {
      listed = olga.get("/booths/{booth.id}/revisions")
      expect listed.int_at("items.size") == booth.history.size
      for i in 0..booth.history.size { booth.expect_shown(listed, "items.{i}", i + 1) }
    }
  })
}

test "every report is of the latest totals entered, and every revision is kept" (actions: Actions) {
  set_time_limit(120s)
  run_evening(actions)
}

// Short evenings seldom reach a confirmed recount, or neighbors whose gaps match.
test "the same holds through a long evening" {
  var rng = random.new(2027)
  run_evening(List.filled_by(150, _ => {
    sheet = Sheet {
      president: Slip.all.get(rng.below(10)),
      senate: Slip.all.get(rng.below(6)),
      is_unsorted: rng.below(3) == 0,
    }

    Action {
      place: Place.all[rng.below(3)],
      who: Who.all[rng.below(2)],
      sheet: if rng.below(2) == 0 { sheet } else { none },
      is_stale: rng.below(6) == 0,
    }
  }))
}

test "the same holds when strays could be in our other box, a neighbor's or one far away" {
  strays = Sheet { president: :short, senate: :over, is_unsorted: true }
  opposite = Sheet { president: :over, senate: :short, is_unsorted: true }
  run_evening(
    [(Place.ours, strays), (Place.far, opposite), (Place.next, opposite)].map(((place, sheet)) => {
      Action { place, who: :first, sheet, is_stale: false }
    })
  )
}
