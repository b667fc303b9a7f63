import tasks
import server/scenarios
import ./scene { add_kiosk, add_party, created, is_conflict, manager, with_network }

with scenarios

test "a bale takes its weight, material and days from its slips, and its area from its kiosk" {
  with_network(network => {
    slip_ids = [
      network.buy(3000, purchased_on: "2027-02-20"),
      network.buy(500, purchased_on: "2027-01-31"),
      network.buy(1000, purchased_on: "2027-02-02"),
    ]

    _ = network.buy(9000)
    id = created(network.bundle(slip_ids))
    bale = manager().get("/bales/{id}")
    expect bale.int_at("purchased_grams") == 4500 and bale.text_at("material") == "pet"
    expect bale.text_at("first_day") == "2027-01-31" and bale.text_at("last_day") == "2027-02-20"
    expect bale.int_at("area_id") == network.area_id and bale.text_at("status") == "waiting"
    expect manager().get("/slips?bale_id={id}").int_at("items.size") == 3
  })
}

test "a bale holds loose slips of its own kiosk, once each, and of one material" {
  with_network(network => {
    (pet, hdpe) = (network.buy(100), network.buy(100, material: "hdpe"))
    (baled, voided) = (network.buy(100), network.buy(100))
    anothers = network.add_second_kiosk().buy(100)
    _ = created(network.bundle([baled]))
    expect manager().post("/slips/{voided}/void", "").status() == 200

    expect network.bundle([]).status() == 400
    for other in [pet, hdpe, anothers, 99] { expect network.bundle([pet, other]).status() == 400 }
    for other in [baled, voided] {
      expect is_conflict(network.bundle([pet, other]), "not_loose")
    }

    to_sponsor = scene.Network { ..copy network, recycler: copy network.sponsor }
    expect to_sponsor.bundle([pet]).text_at("field") == "recycler_id"
    expect manager().get("/bales").int_at("items.size") == 1
  })
}

test "a slip is stuck in its bale until that's unbundled" {
  with_network(network => {
    (kiosk, right, wrong) = (network.kiosk.client, network.buy(100), network.buy(900))
    id = created(network.bundle([right, wrong]))
    expect is_conflict(kiosk.post("/slips/{wrong}/void", ""), "slip_is_baled")
    expect network.recycler.client.post("/bales/{id}/unbundle", "").status() == 403

    expect kiosk.post("/bales/{id}/unbundle", "").text_at("status") == "unbundled"
    expect kiosk.post("/slips/{wrong}/void", "").status() == 200
    expect network.bundle([right]).int_at("purchased_grams") == 100
    expect manager().get("/bales?status=waiting").int_at("items.size") == 1
  })
}

test "a bale is seen by its own kiosk and recycler" {
  with_network(network => {
    id = created(network.bundle([network.buy(100)]))
    expect network.kiosk.client.get("/recyclers").text_at("items.0.name") == "Mill A"
    expect network.recycler.client.get("/bales/{id}").status() == 200
    expect network.sponsor.client.get("/bales/{id}").status() == 403
    for other in [add_kiosk("Kiosk B", network.area_id), add_party("Works", "recycler")] {
      expect other.client.get("/bales/{id}").status() == 404
    }
  })
}

test "when two bales claim a slip at once, only one gets it" {
  with_network(network => {
    (contested, others) = (network.buy(100), [network.buy(10), network.buy(20)])
    statuses = simulate(only: [], () => {
      tasks.map_index(2, i => network.bundle([others[i], contested]).status())
    })

    expect statuses.sorted() == [201, 409]
    expect manager().get("/slips?status=loose").int_at("items.size") == 1
  })
}
