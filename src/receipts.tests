import tasks
import server/scenarios
import ./scene {
  Network, add_party, because, created, december_line, is_conflict, manager, run_matching,
  with_network,
}

with scenarios

fn waiting_bales() -> Int { manager().get("/bales?status=waiting").int_at("items.size") }

test "a bale waits until it has a receipt, and takes only one" {
  with_network(network => {
    bale_id = created(network.bundle([network.buy(1000)]))
    expect waiting_bales() == 1
    expect network.receive(bale_id, -1).status() == 400
    expect network.receive(bale_id, 800).int_at("accepted_grams") == 800
    expect waiting_bales() == 0
    expect network.kiosk.client.get("/bales/{bale_id}").int_at("accepted_grams") == 800

    expect is_conflict(network.receive(bale_id, 900), "not_waiting")
    expect is_conflict(manager().post("/bales/{bale_id}/unbundle", ""), "has_receipt")
  })
}

test "a receipt for nothing is still a receipt, and its bale gives nothing" {
  with_network(network => {
    bale_id = created(network.bundle([network.buy(1000, purchased_on: "2026-12-15")]))
    expect network.receive(bale_id, 0).status() == 201 and waiting_bales() == 0
    _ = created(network.order([december_line(1000)]))
    expect run_matching().is_empty()
    expect is_conflict(manager().post("/bales/{bale_id}/unbundle", ""), "has_receipt")
  })
}

test "only the bale's recycler reports its weight, and not once it's unbundled" {
  with_network(network => {
    bale_id = created(network.bundle([network.buy(1000)]))
    for impostor in [network.kiosk, network.sponsor, add_party("Deputy", "manager")] {
      expect Network { ..copy network, recycler: impostor }.receive(bale_id, 800).status() == 403
    }

    rival = Network { ..copy network, recycler: add_party("Works", "recycler") }
    expect rival.receive(bale_id, 800).text_at("field") == "bale_id"

    expect manager().post("/bales/{bale_id}/unbundle", "").status() == 200
    expect is_conflict(network.receive(bale_id, 800), "not_waiting")
  })
}

test "one receipt can't stand for two bales" {
  with_network(network => {
    bale_ids = List.filled_by(2, _ => created(network.bundle([network.buy(1000)])))
    expect network.receive(bale_ids[0], 800, reference: "W-7").status() == 201
    expect is_conflict(network.receive(bale_ids[1], 800, reference: "w-7"), "reference_taken")
    expect waiting_bales() == 1
  })
}

test "the manager voids a wrong receipt, and the recycler sends the right one" {
  with_network(network => {
    bale_id = created(network.bundle([network.buy(1000)]))
    path = "/receipts/{created(network.receive(bale_id, 80, reference: "W-7"))}/void"
    expect network.recycler.client.post(path, because("typo")).status() == 403
    expect manager().post(path, because("typo")).text_at("void_reason") == "typo"
    expect waiting_bales() == 1
    expect network.receive(bale_id, 800, reference: "W-7").status() == 201

    // Voiding the first one again leaves the second in force.
    expect manager().post(path, because("again")).text_at("void_reason") == "typo"
    expect manager().get("/bales/{bale_id}").int_at("accepted_grams") == 800
    expect manager().get("/receipts?bale_id={bale_id}").int_at("items.size") == 2
  })
}

test "when two receipts and an unbundling race for a bale, one wins" {
  with_network(network => {
    bale_id = created(network.bundle([network.buy(1000)]))
    statuses = simulate(only: [], () => tasks.map_index(3, i => {
      if i == 0 {
        return network.kiosk.client.post("/bales/{bale_id}/unbundle", "").status()
      }

      network.receive(bale_id, 800 + i).status()
    }))

    expect statuses.sorted() == [200, 409, 409] or statuses.sorted() == [201, 409, 409]
  })
}
