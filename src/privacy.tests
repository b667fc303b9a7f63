// Plays a scene in two worlds that differ only in other parties' dealings, and compares every reply
// and refusal that a kiosk, a recycler and a sponsor get in each.
import json
import server/scenarios { Reply, TestClient }
import server/two_worlds
import ./scene {
  Network, Purchase, Wanted, ada, add_network, cancel_order, created, manager, run_matching,
  set_up_network, void_receipt, with_server,
}

with scenarios

fn Network.clients(self) -> List<TestClient> { [@kiosk.client, @recycler.client, @sponsor.client] }

fn Network.record(self, reference: Str, material: Str, grams: Int) -> Reply {
  @kiosk.client.post("/slips", json.encode(Purchase { reference, material, grams }))
}

// Returns two networks that share an area and its collectors. The second has no records yet. The
// first has slips 1 to 4 (1 and 2 are loose), bales 1 (certified) and 2 (waiting), and receipt,
// order and certificate 1.
fn set_up() -> (Network, Network) {
  ours = set_up_network()
  theirs = add_network("B", ours.area_id)
  for _ in 0..2 { _ = ours.buy(100) }
  _ = ours.deliver(1000, 800)
  _ = created(ours.bundle([ours.buy(100)]))
  _ = created(ours.order([Wanted { grams: 800 }]))
  expect run_matching().size == 1
  (ours, theirs)
}

// Adds slips 5 to 7 (6 is loose), bales 3 (certified) and 4 (waiting), and receipt, order and
// certificate 2. Tests pass another material than PET, so that it touches no earlier record.
fn Network.deal(self, reference: Str, material: Str, grams: Int) -> Reply {
  slip_id = created(@record(reference, material, grams))
  expect (slip_id, @buy(grams, material: material)) == (5, 6)
  _ = created(@receive(created(@bundle([slip_id])), grams, reference))
  _ = created(@bundle([@buy(grams, material: material)]))
  _ = created(@order([Wanted { material, grams }], reference))
  expect run_matching().size == 1
  manager().get("/certificates/2")
}

// Names each of the records that `deal` adds, in a request that would work on one's own.
fn Network.pry(self) {
  for slip_id in 5..=7 {
    _ = [@bundle([slip_id]), @bundle([1, slip_id])]
    _ = @kiosk.client.post("/slips/{slip_id}/void", "")
  }

  for bale_id in 3..=4 {
    _ = [@receive(bale_id, 1), @kiosk.client.post("/bales/{bale_id}/unbundle", "")]
  }
}

const probes: List<Text> = [
  "/bales/3",
  "/bales/4",
  "/orders/2",
  "/certificates/2",
  "/slips?bale_id=3",
  "/slips?bale_id=4",
  "/receipts?bale_id=3",
  "/certificates?bale_id=3",
  "/certificates?order_id=2",

  // A full page mustn't have a `next` just because someone else has a later record.
  "/slips?limit=4",
  "/bales?limit=2",
  "/receipts?limit=1",
  "/orders?limit=1",
  "/certificates?limit=1",
]

// Ids come from one sequence for each table, so these replies show how many records others have.
const routes_that_give_ids: List<Str> = ["POST /slips", "POST /bales", "POST /receipts"]

test "nobody can tell whether other parties have had dealings, except by a new record's id" {
  set_time_limit(5m)
  two_worlds.run(with_server, except: routes_that_give_ids, worlds => {
    (ours, theirs) = set_up()
    _ = worlds.secretly(theirs.kiosk.client, ours.clients(), () => theirs.deal("X-1", "pp", 500))
    ours.pry()
    worlds.also_get(probes)
  })
}

test "nobody can tell that their own partners also deal with a rival" {
  set_time_limit(5m)
  role = each(0..3)
  two_worlds.run(with_server, except: routes_that_give_ids, worlds => {
    (ours, theirs) = set_up()
    with_rival = match role {
      0 => Network { ..copy ours, kiosk: copy theirs.kiosk }
      1 => Network { ..copy ours, recycler: copy theirs.recycler }
      else => Network { ..copy ours, sponsor: copy theirs.sponsor }
    }

    (rival, outsider) = (theirs.clients()[role], ours.clients()[role])
    _ = worlds.secretly(rival, [outsider], () => with_rival.deal("X-1", "pp", 500))
    worlds.also_get(probes)
  })
}

// Both worlds have as many of each record, so here the new ids have to agree too.
test "nobody can tell what other parties' records say, or what became of them" {
  set_time_limit(5m)
  two_worlds.run(with_server, worlds => {
    (ours, theirs) = set_up()
    _ = worlds.secretly_either(
      theirs.kiosk.client,
      ours.clients(),
      () => theirs.deal("X-1", "pp", 500),
      () => {
        _ = theirs.deal("Y-1", "hdpe", 700)
        for path in ["/slips/6/void", "/bales/4/unbundle"] {
          expect manager().post(path, "").status() == 200
        }

        expect cancel_order(2).status() == 200
        void_receipt(2)
      },
    )

    ours.pry()
    worlds.also_get(probes)

    // In the first world only, the others have used this reference.
    slip_id = created(ours.record("X-1", "pet", 100))
    _ = created(ours.receive(created(ours.bundle([slip_id])), 100, reference: "X-1"))
  })
}

// Ada sells at both kiosks. What she's paid for the other's bale never exceeds its bonus, so it
// lowers nothing at ours. Both worlds have as many sheets, so ours has the same id in each.
test "a kiosk that pays a collector can't tell what they earned or were paid elsewhere" {
  set_time_limit(5m)
  is_paid_directly = each(false, true)
  two_worlds.run(with_server, worlds => {
    (ours, theirs) = set_up()
    _ = worlds.secretly_either(
      theirs.kiosk.client,
      ours.clients(),
      () => {
        _ = theirs.deal("X-1", "pp", 500)
        scene.draw(theirs.kiosk)
      },
      () => {
        _ = theirs.deal("Y-1", "hdpe", 700)
        expect created(scene.draw(theirs.kiosk)) == 1
        if not is_paid_directly { expect theirs.pay_entry(1, ada).status() == 200 }
        closed = scene.close(1)
        if is_paid_directly { _ = created(scene.pay("P-1", 1050)) }
        closed
      },
    )

    expect created(scene.draw(ours.kiosk)) == 2
    for sheet_id in [1, 2, 2] { _ = ours.pay_entry(sheet_id, ada) }
    worlds.also_get([
      "/sheets/1",
      "/sheets/1/entries",
      "/sheets/2/entries?status=paid",
      "/sheets?status=closed",
      "/sheets?kiosk_id={theirs.kiosk.id}",
    ])
  })
}

test "one kiosk's idempotency key doesn't fetch another's reply" {
  with_server(() => {
    (ours, theirs) = set_up()
    body = json.encode(Purchase { reference: "X-1", grams: 100 })
    for kiosk in [theirs.kiosk, ours.kiosk] {
      reply = kiosk.client.with_header("idempotency-key", "slip-1").post("/slips", body)
      expect reply.int_at("kiosk_id") == kiosk.id
    }
  })
}
