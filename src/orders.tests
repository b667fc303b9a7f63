import server/scenarios
import ./scene { Wanted, add_party, created, is_conflict, manager, with_network }

with scenarios

test "an order is unfilled until it's canceled" {
  with_network(network => {
    id = created(network.order([Wanted { grams: 500 }, Wanted { grams: 70, material: "pp" }]))
    _ = created(network.order([Wanted { grams: 9 }]))
    unfilled = manager().get("/orders?status=unfilled")
    expect unfilled.int_at("items.size") == 2 and unfilled.int_at("items.0.lines.size") == 2
    expect unfilled.text_at("items.0.lines.1.material") == "pp"
    expect unfilled.int_at("items.0.lines.1.filled_grams") == 0
    expect unfilled.int_at("items.1.lines.0.grams") == 9

    expect scene.cancel_order(id).text_at("status") == "canceled"
    expect manager().get("/orders?status=unfilled").int_at("items.size") == 1
    expect scene.cancel_order(99).status() == 404
  })
}

test "an order is recorded once, until it's canceled" {
  with_network(network => {
    lines = [Wanted { grams: 500 }]
    id = created(network.order(lines, reference: "PO-1"))
    expect is_conflict(network.order(lines, reference: "po-1"), "reference_taken")
    expect scene.cancel_order(id).status() == 200
    expect network.order(lines, reference: "PO-1").status() == 201
  })
}

test "an order with an impossible line is refused whole" {
  with_network(network => {
    good = Wanted { grams: 500 }
    for bad in [
      Wanted { grams: 0 },
      Wanted { grams: 1_000_000_000_001 },
      Wanted { ..good, area_id: 99 },
      Wanted { ..good, first_day: "2027-03-01" },
      Wanted { ..good, bonus_kobo_per_kg: -1 },
    ] {
      refusal = network.order([good, bad])
      expect refusal.status() == 400 and refusal.text_at("field").starts_with("lines[1]")
    }

    expect network.order([]).status() == 400
    for_kiosk = scene.Network { ..copy network, sponsor: copy network.kiosk }
    expect for_kiosk.order([good]).text_at("field") == "sponsor_id"
    expect manager().get("/orders").int_at("items.size") == 0
  })
}

test "a sponsor reads their own orders, and changes none" {
  with_network(network => {
    (id, cola) = (created(network.order([Wanted { grams: 500 }])), network.sponsor.client)
    expect cola.get("/orders/{id}").int_at("lines.0.grams") == 500
    expect cola.post("/orders/{id}/cancel", "").status() == 403
    expect cola.post("/orders", "\{}").status() == 403

    rival = add_party("Fizz", "sponsor").client
    expect rival.get("/orders/{id}").status() == 404
    expect rival.get("/orders").int_at("items.size") == 0
    expect network.kiosk.client.get("/orders").status() == 403
  })
}

test "orders come a page at a time" {
  with_network(network => {
    for grams in 1..=3 { _ = created(network.order([Wanted { grams }])) }
    first = manager().get("/orders?limit=2")
    rest = manager().get("/orders?limit=2&after={first.text_at("next")}")
    expect first.int_at("items.size") == 2 and rest.int_at("items.size") == 1
    expect rest.int_at("items.0.lines.0.grams") == 3
  })
}
