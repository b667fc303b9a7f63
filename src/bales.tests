import tasks
import server/scenarios { TestClient }
import ./scene {
  add_party, created, is_conflict, manager, void_receipt, with_filled_order, with_network,
}

with scenarios

test "a bale takes its weight, material and days from its slips, and its area from its kiosk" {
  with_network(network => {
    slip_ids = [
      network.buy(3000, purchased_on: "2027-02-20"),
      network.buy(500, purchased_on: "2027-01-31"),
      network.buy(1000, purchased_on: "2027-02-02"),
    ]

    _ = network.buy(9000)
    id = created(network.bundle(slip_ids))
    bale = manager().get("/bales/{id}")
    expect bale.int_at("purchased_grams") == 4500 and bale.text_at("material") == "pet"
    expect bale.text_at("first_day") == "2027-01-31" and bale.text_at("last_day") == "2027-02-20"
    expect bale.int_at("area_id") == network.area_id and bale.text_at("status") == "waiting"
    expect manager().get("/slips?bale_id={id}").int_at("items.size") == 3
  })
}

test "a bale holds loose slips of its own kiosk, once each, and of one material" {
  with_network(network => {
    (pet, hdpe) = (network.buy(100), network.buy(100, material: "hdpe"))
    (baled, voided) = (network.buy(100), network.buy(100))
    anothers = network.add_second_kiosk().buy(100)
    _ = created(network.bundle([baled]))
    expect manager().post("/slips/{voided}/void", "").status() == 200

    expect network.bundle([]).status() == 400
    for other in [pet, hdpe, anothers, 99] { expect network.bundle([pet, other]).status() == 400 }
    for other in [baled, voided] {
      expect is_conflict(network.bundle([pet, other]), "not_loose")
    }

    to_sponsor = scene.Network { ..copy network, recycler: copy network.sponsor }
    expect to_sponsor.bundle([pet]).text_at("field") == "recycler_id"
    expect manager().get("/bales").int_at("items.size") == 1
  })
}

test "a bale can't have over 1,000 slips" {
  with_network(network => {
    refusal = network.bundle(List.filled_by(1001, _ => network.buy(1)))
    expect refusal.status() == 400 and refusal.text_at("field") == "slip_ids"
  })
}

test "a bale is seen by its own kiosk and recycler" {
  with_network(network => {
    id = created(network.bundle([network.buy(100)]))
    expect network.kiosk.client.get("/recyclers").text_at("items.0.name") == "Mill A"
    expect network.recycler.client.get("/bales/{id}").status() == 200
    expect network.sponsor.client.get("/bales/{id}").status() == 403
    for other in [network.add_second_kiosk().kiosk, add_party("Works", "recycler")] {
      expect other.client.get("/bales/{id}").status() == 404
    }
  })
}

test "when two bales claim a slip at once, only one gets it" {
  with_network(network => {
    (contested, others) = (network.buy(100), [network.buy(10), network.buy(20)])
    statuses = simulate(only: [], () => {
      tasks.map_index(2, i => network.bundle([others[i], contested]).status())
    })

    expect statuses.sorted() == [201, 409]
    expect manager().get("/slips?status=loose").int_at("items.size") == 1
  })
}

// ## Unbundling

test "a slip is stuck in its bale until that's unbundled" {
  with_network(network => {
    (kiosk, right, wrong) = (network.kiosk.client, network.buy(100), network.buy(900))
    id = created(network.bundle([right, wrong]))
    expect is_conflict(kiosk.post("/slips/{wrong}/void", ""), "slip_is_baled")
    for bale_id in [id, 99] {
      expect network.recycler.client.post("/bales/{bale_id}/unbundle", "").status() == 403
    }

    expect kiosk.post("/bales/{id}/unbundle", "").text_at("status") == "unbundled"
    expect kiosk.post("/slips/{wrong}/void", "").status() == 200
    expect network.bundle([right]).int_at("purchased_grams") == 100
    expect manager().get("/bales?status=waiting").int_at("items.size") == 1
  })
}

// Returns each listed slip's id and status, and the bale that it's in now.
fn listed_slips(client: TestClient, query: Str) -> List<Text> {
  page = client.get("/slips?{query}")
  List.filled_by(page.int_at("items.size"), i => {
    (id, status) = (page.int_at("items.{i}.id"), page.text_at("items.{i}.status"))
    "{id} {status}" + if status == "baled" { " in {page.int_at("items.{i}.bale_id")}" } else { "" }
  })
}

test "a bale's slips are listed after it's unbundled, as they stand today" {
  with_filled_order(network => {
    (kiosk, rival) = (network.kiosk.client, network.add_second_kiosk().kiosk.client)
    expect void_receipt(1).status() == 200
    expect kiosk.post("/bales/1/unbundle", "").status() == 200
    expect created(network.bundle([1])) == 3
    for query in ["bale_id=1", "bale_id=3"] {
      for client in [manager(), kiosk] { expect listed_slips(client, query) == ["1 baled in 3"] }
      expect listed_slips(rival, query).is_empty()
    }

    for path in ["/bales/3/unbundle", "/slips/1/void"] {
      expect kiosk.post(path, "").status() == 200
    }

    for client in [manager(), kiosk] {
      for query in ["bale_id=1", "bale_id=3"] { expect listed_slips(client, query) == ["1 void"] }
      expect listed_slips(client, "bale_id=1&status=loose").is_empty()
    }
  })
}

test "an unbundled bale's slips are filtered and paged as usual" {
  with_network(network => {
    kiosk = network.kiosk.client
    for _ in 0..5 { _ = network.buy(100) }
    expect created(network.bundle([5, 1, 4, 3])) == 1
    for path in ["/bales/1/unbundle", "/bales/1/unbundle", "/slips/3/void"] {
      expect kiosk.post(path, "").status() == 200
    }

    expect created(network.bundle([2, 4])) == 2
    expect listed_slips(kiosk, "bale_id=1&status=loose") == ["1 loose", "5 loose"]
    expect listed_slips(kiosk, "bale_id=1&limit=2") == ["1 loose", "3 void"]
    next = kiosk.get("/slips?bale_id=1&limit=2").text_at("next")
    expect listed_slips(kiosk, "bale_id=1&limit=2&after={next}") == ["4 baled in 2", "5 loose"]
  })
}
