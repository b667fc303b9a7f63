import tasks
import server/scenarios
import ./scene {
  Network, Wanted, ada, add_party, because, created, is_conflict, manager, owed_kobo, run_matching,
  with_filled_order, with_network,
}

with scenarios

test "an order is unfilled until it's canceled" {
  with_network(network => {
    id = created(network.order([Wanted { grams: 500 }, Wanted { grams: 70, material: "pp" }]))
    _ = created(network.order([Wanted { grams: 9 }]))
    unfilled = manager().get("/orders?status=unfilled")
    expect unfilled.int_at("items.size") == 2 and unfilled.int_at("items.0.lines.size") == 2
    expect unfilled.text_at("items.0.lines.1.material") == "pp"
    expect unfilled.int_at("items.0.lines.1.filled_grams") == 0
    expect unfilled.int_at("items.1.lines.0.grams") == 9

    expect scene.cancel_order(id).text_at("status") == "canceled"
    expect manager().get("/orders?status=unfilled").int_at("items.size") == 1
    expect scene.cancel_order(99).status() == 404
  })
}

test "an order with an impossible line is refused whole" {
  with_network(network => {
    good = Wanted { grams: 500 }
    for bad in [
      Wanted { grams: 0 },
      Wanted { grams: 1_000_000_000_001 },
      Wanted { ..good, area_id: 99 },
      Wanted { ..good, first_day: "2027-03-01" },
      Wanted { ..good, bonus_kobo_per_kg: -1 },
    ] {
      refusal = network.order([good, bad])
      expect refusal.status() == 400 and refusal.text_at("field").starts_with("lines[1]")
    }

    expect network.order([]).status() == 400
    for_kiosk = Network { ..copy network, sponsor: copy network.kiosk }
    expect for_kiosk.order([good]).text_at("field") == "sponsor_id"
    expect manager().get("/orders").int_at("items.size") == 0
  })
}

test "an order has up to 100 lines, at up to a million kobo a kilogram" {
  with_network(network => {
    dearest = Wanted { grams: 1000, bonus_kobo_per_kg: 1_000_000 }
    expect network.order(List.filled(100, dearest)).status() == 201
    for (field, refusal) in [
      ("lines", network.order(List.filled(101, dearest))),
      (
        "lines[0].bonus_kobo_per_kg",
        network.order([Wanted { ..dearest, bonus_kobo_per_kg: 1_000_001 }]),
      ),
    ] {
      expect refusal.status() == 400 and refusal.text_at("field") == field
    }
  })
}

test "a sponsor reads their own orders, and changes none" {
  with_network(network => {
    (id, cola) = (created(network.order([Wanted { grams: 500 }])), network.sponsor.client)
    expect cola.get("/orders/{id}").int_at("lines.0.grams") == 500
    expect cola.post("/orders/{id}/cancel", "").status() == 403
    expect cola.post("/orders", "\{}").status() == 403

    rival = add_party("Fizz", "sponsor").client
    expect rival.get("/orders/{id}").status() == 404
    expect rival.get("/orders").int_at("items.size") == 0
    expect network.kiosk.client.get("/orders").status() == 403
  })
}

test "orders come a page at a time" {
  with_network(network => {
    for grams in 1..=3 { _ = created(network.order([Wanted { grams }])) }
    first = manager().get("/orders?limit=2")
    rest = manager().get("/orders?limit=2&after={first.text_at("next")}")
    expect first.int_at("items.size") == 2 and rest.int_at("items.size") == 1
    expect rest.int_at("items.0.lines.0.grams") == 3
  })
}

// ## Entering an order again

test "an order is recorded once, until it's canceled" {
  with_network(network => {
    lines = [Wanted { grams: 500 }]
    id = created(network.order(lines, reference: "PO-1"))
    expect is_conflict(network.order(lines, reference: "po-1"), "reference_taken")
    expect scene.cancel_order(id).status() == 200
    expect network.order(lines, reference: "PO-1").status() == 201
  })
}

test "a canceled order can't be entered again while it has a certificate in force" {
  with_filled_order(network => {
    expect is_conflict(network.order_50_kg("po-1"), "reference_taken")
    expect scene.cancel_order(1).status() == 200
    refusal = network.order_50_kg("po-1")
    expect is_conflict(refusal, "has_certificates")
    expect refusal.contains("Withdraw") and refusal.contains("new reference")
    expect run_matching().is_empty() and owed_kobo(ada) == 75_000

    rival = Network { ..copy network, sponsor: add_party("Fizz", "sponsor") }
    expect rival.order_50_kg("PO-1").status() == 201
  })
}

test "a canceled order can be entered again once its certificates are withdrawn" {
  with_filled_order(network => {
    expect scene.cancel_order(1).status() == 200
    expect manager().post("/certificates/1/withdraw", because("wrong order")).status() == 200
    expect network.order_50_kg("PO-1").status() == 201
    expect run_matching() == [(2, 1, 50_000)] and owed_kobo(ada) == 75_000
  })
}

test "an order that's canceled and entered again during a run is filled once" {
  set_time_limit(120s)
  with_filled_order(network => {
    _ = created(network.order_50_kg("PO-2"))
    (_, again) = simulate(
      only: [],
      () => tasks.all(
        () => run_matching(),
        () => {
          expect scene.cancel_order(2).status() == 200
          network.order_50_kg("PO-2")
        },
      ),
    )

    was_filled_first = manager().get("/certificates?order_id=2").int_at("items.size") > 0
    expect if was_filled_first {
      is_conflict(again, "has_certificates")
    } else {
      again.status() == 201
    }

    _ = run_matching()
    expect owed_kobo(ada) == 150_000
  })
}
