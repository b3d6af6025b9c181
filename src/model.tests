// Runs generated evenings on the server and on plain lists. Explanations and advice are proved, so
// the lists are put through those same functions. What's tested is which totals the server gives
// them, which recounts stand, each status, and that a site's overview agrees with its reports.
import json
import keys { KeyChecks }
import random
import server/scenarios { Reply, TestClient }
import ./explanations { BallotBox }
import ./papers { Count, ElectionPile, Pile, Tally, Totals, totals }
import ./advice
import ./scene { add_booth, add_observer, add_official, add_site, confirm, enter, with_server }

with scenarios
with Keys, KeyChecks = scene.fake_keys()

// The first two are at one site.
type Place = ours | next | far
type Who = first | second

table Slip | counted: Totals {
  short    | totals(750, 412, 338, 410)
  over     | totals(750, 500, 250, 502)
  digits   | totals(750, 412, 383, 412)
  reversed | totals(750, 338, 412, 412)
  zeros    | totals(0, 0, 0, 0)
}

// A box with no slip balances.
data Sheet { president: Slip?, senate: Slip?, is_unsorted: Bool }

// A recount that `agrees` finds the pile's latest total, and any other finds one more.
data Look { is_senate: Bool, pile: Pile, agrees: Bool }
type Step = enter(Sheet) | confirm | recount(Look) | close

// One that `is_stale` names the revision before the latest.
data Action { place: Place, who: Who, step: Step, is_stale: Bool = false }
type Actions = List<Action> where it.size <= 12

fn Sheet.tallies(self) -> List<Tally> {
  [
    Tally {
      election: "president",
      totals: @president?.counted else scene.balanced(),
      is_sorted: true,
    },
    Tally {
      election: "senate",
      totals: @senate?.counted else scene.balanced(),
      is_sorted: not @is_unsorted,
    },
  ]
}

data Entry { by: Who, tallies: List<Tally>, confirmed_by: Who? = none, closed_by: Who? = none }
data Counted { by: Who, revision: Int, of: ElectionPile, count: Count, stands: Bool = true }

data ModelBooth {
  id: Int,
  site: Int,
  place: Place,
  officials: List<TestClient>,
  history: List<Entry> = [],
  recounts: List<Counted> = [],
}

fn set_up(site: Int, place: Place) -> ModelBooth {
  id = add_booth(site, place.name)
  ModelBooth {
    id,
    site,
    place,
    officials: Who.all.map(who => add_official(name_of(place, who), id)),
  }
}

fn name_of(place: Place, who: Who) -> Text { "{place.name} {who.name}" }

fn ModelBooth.act(edit self, action: Action) {
  number = @history.size - if action.is_stale { 1 } else { 0 }
  match action.step {
    :enter(sheet) => @enter(action.who, number, sheet.tallies())
    :confirm => @confirm(action.who, number)
    :recount(look) => @recount(action.who, number, look)
    :close => @close(action.who, number)
  }
}

fn ModelBooth.enter(edit self, who: Who, replaces: Int, tallies: List<Tally>) {
  reply = enter(@officials[Int(who)], @id, replaces, tallies.reversed())
  expect reply.status() == if replaces == @history.size { 201 } else { 409 }
  if replaces != @history.size { return }

  if @history.last() is some(last) {
    for edit counted in @recounts {
      (before, after) = (tally_of(last.tallies, counted.of), tally_of(tallies, counted.of))
      if before.totals.count(counted.of.pile) != after.totals.count(counted.of.pile)
          or (counted.of.pile is :found and before.is_sorted != after.is_sorted) {
        counted.stands = false
      }
    }
  }

  @history.push(Entry { by: who, tallies })
}

fn tally_of(tallies: [Tally], pile: ElectionPile) -> Tally {
  tallies.first_where(tally => tally.election == pile.election) else panic("a sheet has both")
}

fn ModelBooth.confirm(edit self, who: Who, number: Int) {
  expected = match @history.get(number - 1) {
    none => 404
    some(entry) if entry.by == who => 403
    some(entry) if number != @history.size or entry.confirmed_by is not none => 409
    else => 201
  }

  expect confirm(@officials[Int(who)], @id, number).status() == expected
  if expected == 201 { @history[number - 1].confirmed_by = who }
}

fn ModelBooth.recount(edit self, who: Who, number: Int, look: Look) {
  of = ElectionPile {
    election: if look.is_senate { "senate" } else { "president" },
    pile: look.pile,
  }

  total = if @history.last() is some(last) {
    tally_of(last.tallies, of).totals.count(of.pile)
  } else {
    0
  }

  count = total + if look.agrees { 0 } else { 1 }
  expected = match @history.get(number - 1) {
    none => 404
    some(entry) if number != @history.size or entry.closed_by is not none => 409
    else => 201
  }

  reply = scene.recount(@officials[Int(who)], @id, number, of.pile, count, of.election)
  expect reply.status() == expected
  if expected == 201 {
    @recounts.push(Counted { by: who, revision: number, of, count })
  }
}

fn ModelBooth.close(edit self, who: Who, number: Int) {
  expected = match @history.get(number - 1) {
    none => 404
    some(entry) if entry.by == who => 403
    some(_) if number == @history.size and @next_step() == "close" => 201
    else => 409
  }

  expect scene.close(@officials[Int(who)], @id, number).status() == expected
  if expected == 201 { @history[number - 1].closed_by = who }
}

// Each pile that has been recounted, with its latest recount and its total.
fn ModelBooth.latest_recounts(self) -> List<(Counted, Count)> {
  @boxes().flat_map(box => Pile.all.filter_map(pile => {
    of = ElectionPile { election: box.tally.election, pile }
    (try @recounts.last_where(counted => counted.of == of), box.tally.totals.count(pile))
  }))
}

fn ModelBooth.settled(self) -> List<ElectionPile> {
  @latest_recounts()
    .filter(((latest, total)) => latest.stands and latest.count == total)
    .map(((latest, _)) => latest.of)
}

fn ModelBooth.disputed(self) -> List<ElectionPile> {
  @latest_recounts()
    .filter(((latest, total)) => latest.count != total)
    .map(((latest, _)) => latest.of)
}

// This and `next_step` are from README.md's words, and don't ask the code.
fn ModelBooth.status(self) -> Text {
  latest = @history.last() else return "awaiting_totals"
  if latest.closed_by is not none { return "closed_with_gap" }
  for Tally { election, totals: t, .. } in latest.tallies {
    is_checked = @settled().has(ElectionPile { election, pile: :received })
    if t == totals(0, 0, 0, 0) and not is_checked { return "awaiting_totals" }
  }

  for Tally { totals: t, .. } in latest.tallies {
    if t.received != t.handed_out + t.canceled or t.handed_out != t.found { return "mismatch" }
  }

  if not @disputed().is_empty() { return "disputed" }
  if latest.tallies.any(tally => not tally.is_sorted) { return "awaiting_sorting" }
  if latest.confirmed_by is none { "awaiting_confirmation" } else { "accounted_for" }
}

fn ModelBooth.next_step(self) -> Text? {
  if @status() != "mismatch" { return none }
  latest = try @history.last()
  var in_doubt = List<ElectionPile>()
  for Tally { election, totals: t, .. } in latest.tallies {
    var off = List<Pile>()
    if t.received != t.handed_out + t.canceled { off += [:received, :handed_out, :canceled] }
    if t.handed_out != t.found { off += [:handed_out, :found] }
    in_doubt += off.map(pile => ElectionPile { election, pile })
  }

  if latest.tallies.any(tally => not tally.is_sorted) { return "sort" }
  if not @disputed().is_empty() { return "resolve" }
  if in_doubt.any(pile => not @settled().has(pile)) { return "recount" }
  if latest.confirmed_by is none { "confirm" } else { "close" }
}

fn ModelBooth.boxes(self) -> List<BallotBox> {
  latest = @history.last() else return []
  latest.tallies.map(tally => {
    BallotBox { booth_id: @id, booth_name: @place.name, revision: @history.size, tally }
  })
}

// Expects the reply to have the revision with this number at `path`.
fn ModelBooth.expect_shown(self, reply: Reply, path: Str, number: Int) {
  entry = @history[number - 1]
  expect reply.int_at("{path}.number") == number
  expect reply.text_at("{path}.entered.name") == name_of(@place, entry.by)
  for (field, signer) in [("confirmed", entry.confirmed_by), ("closed", entry.closed_by)] {
    match signer {
      some(who) => expect reply.text_at("{path}.{field}.name") == name_of(@place, who)
      none => expect reply.json_at("{path}.{field}") == "null"
    }
  }

  expect reply.json_at("{path}.is_balanced") == "{papers.all_balance(entry.tallies)}"
  expect reply.int_at("{path}.tallies.size") == entry.tallies.size
  for i, tally in entry.tallies {
    expect reply.text_at("{path}.tallies.{i}.election") == tally.election
    expect reply.json_at("{path}.tallies.{i}.totals") == json.encode(tally.totals)
    expect reply.json_at("{path}.tallies.{i}.is_sorted") == "{tally.is_sorted}"
  }
}

// Officials are never sent home while the last count of a pile isn't the total that they signed.
fn ModelBooth.expect_no_recount_overruled(self, report: Reply) {
  if report.text_at("status") != "accounted_for" and report.json_at("next_step") != `"close"` {
    return
  }

  signed = @boxes().map(box => box.tally)
  for pile, count in Map.of(@recounts, counted => (counted.of, counted.count)) {
    expect count == tally_of(signed, pile).totals.count(pile.pile)
  }
}

fn ModelBooth.expect_report(self, report: Reply, nearby: [BallotBox]) {
  @expect_no_recount_overruled(report)
  own = @boxes()
  (settled, disputed) = (@settled(), @disputed())
  expect report.json_at("settled") == json.encode(settled)
  expect report.json_at("disputed") == json.encode(disputed)
  expect report.text_at("status") == @status()
  expect report.json_at("next_step")
    == if @next_step() is some(step) { json.quote(step) } else { "null" }
  if own.is_empty() {
    expect report.json_at("revision") == "null"
  } else {
    @expect_shown(report, "revision", @history.size)
  }

  offered = explanations.remaining(explanations.explain(own, nearby), settled)
  expect report.int_at("explanations.size") == offered.size
  for i, explanation in offered {
    (shown, message) = (report.json_at("explanations.{i}"), json.quote(explanation.message()))
    expect shown.contains(message)
    expect shown.replace(`"message":` + message + ",", "") == json.encode(explanation)
  }

  piles = advice.remaining(own, offered, settled).map(each => json.encode(each))
  expect report.json_at("recount_first") == (piles.first() else "null")
  expect report.json_at("recount_next") == "[{piles[min(1, piles.size)..].join(",")}]"
}

fn ModelBooth.expect_recounts(self, reader: TestClient) {
  path = "/booths/{@id}/recounts"
  var listed = reader.get(path)
  expect listed.int_at("items.size") == min(@recounts.size, 100)
  for at, counted in @recounts {
    i = at % 100
    if i == 0 and at > 0 {
      listed = reader.get("{path}?after={listed.text_at("next")}")
      expect listed.int_at("items.size") == min(@recounts.size - at, 100)
    }

    expect listed.int_at("items.{i}.revision") == counted.revision
    expect listed.text_at("items.{i}.election") == counted.of.election
    expect listed.text_at("items.{i}.pile") == counted.of.pile.name
    expect listed.int_at("items.{i}.count") == counted.count
    expect listed.text_at("items.{i}.counted.name") == name_of(@place, counted.by)
  }
}

// The papers that are missing and extra. This is from README.md's words, and doesn't ask the code.
fn ModelBooth.gaps(self) -> (Int, Int) {
  var missing = 0, extra = 0
  for box in @boxes() {
    t = box.tally.totals
    left = t.received - t.canceled - t.found
    if left > 0 { missing += left } else { extra -= left }
  }

  (missing, extra)
}

// `listed` has each of the site's booths, with the report that it gives now.
fn expect_overview(overview: Reply, listed: [(ModelBooth, Reply)]) {
  expect overview.int_at("booths.size") == listed.size
  for i, (booth, report) in listed {
    expect overview.int_at("booths.{i}.id") == booth.id
    expect overview.text_at("booths.{i}.name") == booth.place.name
    for field in ["status", "next_step"] {
      expect overview.json_at("booths.{i}.{field}") == report.json_at(field)
    }

    (missing, extra) = booth.gaps()
    for (field, count) in [
      ("revision", booth.history.size),
      ("missing", missing),
      ("extra", extra),
    ] {
      expect overview.json_at("booths.{i}.{field}")
        == if booth.history.is_empty() { "null" } else { "{count}" }
    }
  }

  expect overview.int_at("missing") == listed.sum(((booth, _)) => booth.gaps().0)
  expect overview.int_at("extra") == listed.sum(((booth, _)) => booth.gaps().1)
}

// Returns how many revisions were closed.
fn run_evening(actions: [Action]) -> Int {
  var closed = 0
  with_server(() => {
    site = add_site()
    var booths = [set_up(site, :ours), set_up(site, :next), set_up(add_site(), :far)]
    olga = add_observer("Olga")
    for action in actions {
      booths[Int(action.place)].act(action)
      reports = booths.map(booth => (booth, olga.get("/booths/{booth.id}/report")))
      for (booth, report) in reports {
        neighbors = booths.filter(other => other.site == booth.site and other.id != booth.id)
        booth.expect_report(report, nearby: neighbors.flat_map(other => other.boxes()))
      }

      changed = booths[Int(action.place)].site
      listed = reports.filter(((booth, _)) => booth.site == changed)
      expect_overview(olga.get("/sites/{changed}/overview"), listed)
    }

    for booth in booths {
      listed = olga.get("/booths/{booth.id}/revisions")
      expect listed.int_at("items.size") == booth.history.size
      for i in 0..booth.history.size { booth.expect_shown(listed, "items.{i}", i + 1) }
      booth.expect_recounts(olga)
      closed += booth.history.count(entry => entry.closed_by is not none)
    }
  })

  closed
}

test "every report is of the latest totals entered, and every revision is kept" (actions: Actions) {
  set_time_limit(120s)
  _ = run_evening(actions)
}

// Short evenings seldom reach a confirmed recount, or neighbors whose gaps match.
test "the same holds through a long evening" {
  var rng = random.new(2027)
  _ = run_evening(List.filled_by(150, _ => {
    sheet = Sheet {
      president: Slip.all.get(rng.below(11)),
      senate: Slip.all.get(rng.below(7)),
      is_unsorted: rng.below(3) == 0,
    }

    Action {
      place: Place.all[rng.below(3)],
      who: Who.all[rng.below(2)],
      step: if rng.below(2) == 0 { :enter(sheet) } else { :confirm },
      is_stale: rng.below(6) == 0,
    }
  }))
}

test "the same holds when strays could be in our other box, a neighbor's or one far away" {
  strays = Sheet { president: :short, senate: :over, is_unsorted: true }
  opposite = Sheet { president: :over, senate: :short, is_unsorted: true }
  _ = run_evening(
    [(Place.ours, strays), (Place.far, opposite), (Place.next, opposite)].map(((place, sheet)) => {
      Action { place, who: :first, step: :enter(sheet) }
    })
  )
}

// Steps that are drawn one by one seldom end in a closure. So each round goes through all that a
// closure needs, and now and then a step is left out, is stale or finds another count.
test "the same holds through an evening of recounts and closures" {
  set_time_limit(120s)
  var rng = random.new(2028), actions = List<Action>()
  for _ in 0..45 {
    (place, who) = (Place.all[rng.below(2)], rng.below(2))
    president = Slip.all.get(rng.below(6))
    sheet = Sheet { president, senate: none, is_unsorted: rng.below(5) == 0 }
    actions.push(Action { place, who: Who.all[who], step: :enter(sheet) })

    var steps: List<Step> = [:confirm]
    for (is_senate, pile) in Pile.all.map(pile => (false, pile)) + [(true, Pile.found)] {
      steps.push(:recount(Look { is_senate, pile, agrees: rng.below(12) > 0 }))
    }

    rng.shuffle(edit steps)
    for step in steps + [Step.close, steps[0]] {
      if rng.below(6) == 0 { continue }
      signer = if rng.below(10) == 0 { who } else { 1 - who }
      actions.push(Action { place, who: Who.all[signer], step, is_stale: rng.below(15) == 0 })
    }
  }

  expect run_evening(actions) >= 2
}

// Steps that are drawn one by one seldom revise a pile that has been recounted, and then sign for
// it. So this recounts a pile before and after each kind of sheet, and then enters a clean one.
test "the same holds whichever revisions follow a recount" {
  set_time_limit(120s)
  look = Step.recount(Look { is_senate: true, pile: each(Pile.all), agrees: each(true, false) })
  clean = Sheet { president: none, senate: none, is_unsorted: false }
  detours =
    Slip.all.map(slip => Sheet { ..clean, senate: slip }) + [Sheet { ..clean, is_unsorted: true }]
  var steps: List<Step> = [:enter(clean), :confirm]
  for detour in detours {
    steps += [look, :enter(detour), :enter(clean), :confirm]
    steps += [:enter(detour), look, :enter(clean), :confirm]
  }

  _ = run_evening(steps.map(step => {
    Action { place: :ours, who: if step is :confirm { :second } else { :first }, step }
  }))
}
