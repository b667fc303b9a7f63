// Helpers for the tests that run the real server beside an empty database, on a simulated network
// and clock. The clock starts on 2027-03-01, just after 10:00 in Lagos.
import json { Json }
import sql
import server/db { Schema }
import server/scenarios { Reply, TestClient, as_user }
import server/test_db
import ./database
import ./main

const admin_token: Str = "the-first-managers-token-for-tests"

pub fn with_server(scene: fn()) {
  test_db.run(main.main, database.Migrations.steps, settings: ["ADMIN_TOKEN={admin_token}"], scene)
}

// The database has had only these steps when it gets these rows. The server runs the rest.
pub fn with_earlier_database(steps: [db.Step], rows: [Sql], scene: fn()) {
  test_db.run(main.main, steps, settings: ["ADMIN_TOKEN={admin_token}"], inserts: rows, scene)
}

// The scene starts the server itself, and there's no ADMIN_TOKEN unless it gives one.
pub fn with_stopped_server(scene: fn()) {
  test_db.run(main.main, database.Migrations.steps, autostart: false, scene)
}

pub fn with_token(name: Str, token: Str) -> TestClient {
  as_user(name).with_header("authorization", "Bearer {token}")
}

pub fn manager() -> TestClient { with_token("manager", admin_token) }

pub fn named(name: Str) -> Text { json.object().put("name", name).finish() }

pub fn is_conflict(reply: Reply, code: Str) -> Bool {
  reply.status() == 409 and reply.text_at("code") == code
}

// Returns the id of what a request created.
pub fn created(reply: Reply) -> Int {
  expect reply.status() == 201
  reply.int_at("id")
}

pub fn add_area(name: Str) -> Int { created(manager().post("/areas", named(name))) }

pub data Party { id: Int, client: TestClient }

fn add_account(name: Str, body: Str) -> Party {
  id = created(manager().post("/accounts", body))
  Party {
    id,
    client: with_token(name, manager().post("/accounts/{id}/token", "").text_at("token")),
  }
}

pub fn add_party(name: Str, role: Str) -> Party {
  add_account(name, json.object().put("name", name).put("role", role).finish())
}

pub fn add_kiosk(name: Str, area_id: Int) -> Party {
  body = json.object().put("name", name).put("role", "kiosk").put("area_id", area_id)
  add_account(name, body.finish())
}

pub fn add_collector(name: Str) -> Int { created(manager().post("/collectors", named(name))) }

// One of each party.
pub data Network { area_id: Int, kiosk: Party, recycler: Party, sponsor: Party }

pub fn add_network(name: Str, area_id: Int) -> Network {
  Network {
    area_id,
    kiosk: add_kiosk("Kiosk {name}", area_id),
    recycler: add_party("Mill {name}", "recycler"),
    sponsor: add_party("Brand {name}", "sponsor"),
  }
}

// Adds kiosk B in the same area, which deals with the same recycler and sponsor.
pub fn Network.add_second_kiosk(self) -> Network {
  Network { ..copy self, kiosk: add_kiosk("Kiosk B", @area_id) }
}

// In the tests, a person's name is always a collector's, and these are their ids.
pub const ada = 1
pub const bola = 2
pub const chidi = 3
pub const dayo = 4

// On an empty database, this adds area 1, the four collectors and network A, whose kiosk, recycler
// and sponsor are accounts 2, 3 and 4.
pub fn set_up_network() -> Network {
  expect ["Ada", "Bola", "Chidi", "Dayo"].map(name => add_collector(name))
    == [ada, bola, chidi, dayo]
  add_network("A", add_area("Ikeja"))
}

pub fn with_network(scene: fn(Network)) { with_server(() => scene(set_up_network())) }

pub fn new_reference() -> Text { "R-{Random.below(1 << 50)}" }

// A request's body, with no limits on its fields, so that a test can send a bad one.
pub data Purchase is Json {
  reference: Text,
  collector_id: Int = ada,
  material: Text = "pet",
  grams: Int,
  paid_kobo: Int = 50_000,
  purchased_on: Text = "2027-02-15",
}

// Returns the slip's id.
pub fn Network.buy(
  self,
  grams: Int,
  collector_id: Int = ada,
  material: Str = "pet",
  purchased_on: Str = "2027-02-15",
) -> Int {
  purchase = Purchase { reference: new_reference(), collector_id, material, grams, purchased_on }
  created(@kiosk.client.post("/slips", json.encode(purchase)))
}

pub fn Network.bundle(self, slip_ids: [Int]) -> Reply {
  body = json.object().put("recycler_id", @recycler.id).put("slip_ids", slip_ids)
  @kiosk.client.post("/bales", body.finish())
}

pub fn Network.receive(self, bale_id: Int, grams: Int, reference: Str? = none) -> Reply {
  body = json.object()
    .put("bale_id", bale_id)
    .put("reference", reference else new_reference())
    .put("accepted_grams", grams)

  @recycler.client.post("/receipts", body.finish())
}

pub fn because(reason: Str) -> Text { json.object().put("reason", reason).finish() }

pub fn void_receipt(id: Int) -> Reply { manager().post("/receipts/{id}/void", because("forged")) }

pub fn withdraw(number: Int, retire: Bool) -> Reply {
  body = json.object().put("reason", "sold elsewhere").put("retire", retire)
  manager().post("/certificates/{number}/withdraw", body.finish())
}

pub fn restore(number: Int) -> Reply { manager().post("/certificates/{number}/restore", "") }

// An order line. By default, it takes what `Network.buy` does.
pub data Wanted is Json {
  material: Text = "pet",
  area_id: Int = 1,
  first_day: Text = "2027-02-01",
  last_day: Text = "2027-02-28",
  grams: Int,
  bonus_kobo_per_kg: Int = 1500,
}

pub fn Network.order(self, lines: [Wanted], reference: Str? = none) -> Reply {
  body = json.object()
    .put("sponsor_id", @sponsor.id)
    .put("reference", reference else new_reference())
    .put("lines", lines)

  manager().post("/orders", body.finish())
}

pub fn cancel_order(id: Int) -> Reply { manager().post("/orders/{id}/cancel", "") }

// Bundles and receives a bale, and returns its id.
pub fn Network.deliver_slips(self, slip_ids: [Int], accepted_grams: Int) -> Int {
  bale_id = created(@bundle(slip_ids))
  _ = created(@receive(bale_id, accepted_grams))
  bale_id
}

// Delivers a bale of one slip, which is Ada's, and returns its id.
pub fn Network.deliver(self, purchased_grams: Int, accepted_grams: Int) -> Int {
  @deliver_slips([@buy(purchased_grams)], accepted_grams)
}

// Returns the number, the bale and the grams of each certificate that the run issues.
pub fn run_matching() -> List<(Int, Int, Int)> {
  run = manager().post("/matching", "")
  expect run.json_at("has_more") == "false"
  List.filled_by(run.int_at("certificates.size"), i => {
    at = "certificates.{i}"
    (run.int_at("{at}.number"), run.int_at("{at}.bale_id"), run.int_at("{at}.grams"))
  })
}

pub fn owed_kobo(collector_id: Int) -> Int {
  manager().get("/collectors/{collector_id}/balance").int_at("owed_kobo")
}

pub fn pay(reference: Str, kobo: Int, collector_id: Int = ada) -> Reply {
  body =
    json.object().put("collector_id", collector_id).put("reference", reference).put("kobo", kobo)
  manager().post("/payouts", body.finish())
}

// Delivers a bale of one slip from December 2026, which is accepted in full, and returns its id.
pub fn Network.deliver_in_december(
  self,
  grams: Int,
  collector_id: Int = ada,
  day: Int = 15,
) -> Int {
  @deliver_slips([@buy(grams, collector_id, purchased_on: "2026-12-{day.zero_pad(2)}")], grams)
}

// A line for all of December 2026, at a kobo a gram.
pub fn december_line(grams: Int) -> Wanted {
  Wanted { grams, first_day: "2026-12-01", last_day: "2026-12-31", bonus_kobo_per_kg: 1000 }
}

pub fn Network.order_50_kg(self, reference: Str) -> Reply {
  @order([Wanted { ..december_line(50_000), bonus_kobo_per_kg: 1500 }], reference)
}

// Bales 1 and 2 each hold one slip of 100 kg, and have a receipt for 80 kg. Order 1 is PO-1, and
// certificate 1 has filled it with 50 kg of bale 1.
pub fn with_filled_order(scene: fn(Network)) {
  with_network(network => {
    for _ in 0..2 {
      slip_id = network.buy(100_000, purchased_on: "2026-12-15")
      _ = network.deliver_slips([slip_id], 80_000)
    }

    _ = created(network.order_50_kg("PO-1"))
    expect run_matching() == [(1, 1, 50_000)] and owed_kobo(ada) == 75_000
    scene(network)
  })
}

// The scene is given two kiosks, A and B. Certificates 1 to 3 are from bales 1 to 3, and have
// earned these bonuses, in kobo. Dayo has sold nothing.
//
//     1, from A: Ada 60,000, Bola 39,000 and Chidi 1,000
//     2, from B: Ada 50,000
//     3, from A: Ada 20,000
pub fn with_bonuses(scene: fn(Network, Network)) {
  with_network(a => {
    b = a.add_second_kiosk()
    slip_ids = [a.buy(60_000, ada), a.buy(39_000, bola), a.buy(1000, chidi)]
    _ = a.deliver_slips(slip_ids, 100_000)
    _ = [b.deliver(50_000, 50_000), a.deliver(20_000, 20_000)]
    _ = created(a.order([Wanted { grams: 170_000, bonus_kobo_per_kg: 1000 }]))
    expect run_matching() == [(1, 1, 100_000), (2, 2, 50_000), (3, 3, 20_000)]
    scene(a, b)
  })
}

// Describes each item of `GET /balances`, and checks it against that collector's own balance.
pub fn balances() -> List<Text> {
  page = manager().get("/balances")
  List.filled_by(page.int_at("items.size"), i => {
    own = manager().get("/collectors/{page.int_at("items.{i}.collector_id")}/balance")
    var figures = List<Text>()
    for figure in ["earned", "paid", "owed", "held"] {
      kobo = page.int_at("items.{i}.{figure}_kobo")
      expect own.int_at("{figure}_kobo") == kobo
      figures.push("{figure} {kobo}")
    }

    "{page.text_at("items.{i}.name")}: {figures.join(", ")}"
  })
}

pub fn draw(kiosk: Party, min_kobo: Int? = none) -> Reply {
  var body = json.object().put("kiosk_id", kiosk.id)
  if min_kobo is some(least) { body = body.put("min_kobo", least) }
  manager().post("/sheets", body.finish())
}

pub fn Network.pay_entry(self, sheet_id: Int, collector_id: Int) -> Reply {
  body = json.object().put("collector_id", collector_id)
  @kiosk.client.post("/sheets/{sheet_id}/pay", body.finish())
}

pub fn close(sheet_id: Int) -> Reply { manager().post("/sheets/{sheet_id}/close", "") }

// Describes each entry, as in "Ada 80000 waiting" or "Ada 80000 paid 20000".
pub fn entries_of(sheet_id: Int) -> List<Text> {
  page = manager().get("/sheets/{sheet_id}/entries")
  List.filled_by(page.int_at("items.size"), i => {
    at = "items.{i}"
    (status, paid_kobo) = (page.text_at("{at}.status"), page.int_at("{at}.paid_kobo"))
    "{page.text_at("{at}.name")} {page.int_at("{at}.kobo")} {status}"
      + if paid_kobo == 0 { "" } else { " {paid_kobo}" }
  })
}

pub fn listed_ids(client: TestClient, path: Str, field: Str = "id") -> List<Int> {
  page = client.get(path)
  List.filled_by(page.int_at("items.size"), i => page.int_at("items.{i}.{field}"))
}
