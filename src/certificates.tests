import tasks
import server/scenarios
import ./scene {
  Network, Wanted, ada, because, cancel_order, created, is_conflict, manager, owed_kobo,
  run_matching, void_receipt, with_filled_order, with_network,
}

with scenarios

// ## Withdrawing

test "a withdrawn certificate keeps its number, and its weight goes back once" {
  with_network(network => {
    bale_id = network.deliver(1000, 800)
    order_id = created(network.order([Wanted { grams: 500 }, Wanted { grams: 100 }]))
    expect run_matching() == [(1, bale_id, 500), (2, bale_id, 100)]

    path = "/certificates/1/withdraw"
    expect network.sponsor.client.post(path, because("mine")).status() == 403
    expect manager().post(path, because(" ")).status() == 400
    expect manager().post("/certificates/3/withdraw", because("none")).status() == 404
    for reason in ["disputed", "again"] {
      expect manager().post(path, because(reason)).text_at("withdrawal_reason") == "disputed"
    }

    expect network.sponsor.client.get("/certificates/1").text_at("status") == "withdrawn"
    expect manager().get("/bales/{bale_id}").int_at("certified_grams") == 100
    expect manager().get("/orders/{order_id}").text_at("status") == "unfilled"
    expect run_matching() == [(3, bale_id, 500)]
    expect manager().get("/certificates?status=in_force").int_at("items.size") == 2
  })
}

test "the weight of a canceled order's withdrawn certificate can go to another" {
  with_network(network => {
    bale_id = network.deliver(1000, 800)
    order_ids = [800, 900].map(grams => created(network.order([Wanted { grams }])))
    expect run_matching() == [(1, bale_id, 800)]
    expect cancel_order(order_ids[0]).status() == 200
    expect run_matching().is_empty()

    expect manager().post("/certificates/1/withdraw", because("unpaid")).status() == 200
    expect run_matching() == [(2, bale_id, 800)]
    expect manager().get("/certificates/2").int_at("order_id") == order_ids[1]
  })
}

test "voiding a receipt withdraws the certificates that rest on it, and no others" {
  with_network(network => {
    (wrong, right) = (network.deliver(1000, 900), network.deliver(100, 100))
    _ = created(network.order([Wanted { grams: 500 }, Wanted { grams: 600 }]))
    expect run_matching() == [(1, wrong, 500), (2, wrong, 400), (3, right, 100)]

    expect void_receipt(1).status() == 200
    withdrawn = manager().get("/certificates?status=withdrawn")
    expect withdrawn.int_at("items.size") == 2
    expect withdrawn.text_at("items.1.withdrawal_reason") == "Its receipt was voided."
    expect run_matching().is_empty()

    _ = created(network.receive(wrong, 600))
    expect run_matching() == [(4, wrong, 500), (5, wrong, 100)]
    expect manager().get("/certificates/1").int_at("accepted_grams") == 900
  })
}

// ## Retiring

fn certified_and_retired(bale_id: Int) -> (Int, Int) {
  bale = manager().get("/bales/{bale_id}")
  (bale.int_at("certified_grams"), bale.int_at("retired_grams"))
}

fn with_retired_certificate(steps: fn(Network)) {
  with_filled_order(network => {
    retired = scene.withdraw(1, retire: true)
    expect retired.status() == 200
    expect retired.text_at("status") == "withdrawn" and retired.json_at("retired") == "true"
    expect certified_and_retired(1) == (0, 50_000) and owed_kobo(ada) == 0
    expect run_matching() == [(2, 1, 30_000), (3, 2, 20_000)]
    steps(network)
  })
}

test "retired weight isn't certified again, and withdrawing it again changes nothing" {
  with_retired_certificate(network => {
    shown = network.sponsor.client.get("/certificates/1").body
    for again in [
      scene.withdraw(1, retire: true),
      scene.withdraw(1, retire: false),
      manager().post("/certificates/1/withdraw", because("again")),
    ] {
      expect again.status() == 200 and again.body == shown
    }

    expect certified_and_retired(1) == (30_000, 50_000) and owed_kobo(ada) == 75_000
    expect run_matching().is_empty()
  })
}

test "weight stays retired when its receipt is replaced, and its bale stays bundled" {
  (accepted_grams, issued): (Int, List<(Int, Int, Int)>) =
    each((40_000, [(4, 2, 30_000)]), (60_000, [(4, 1, 10_000), (5, 2, 20_000)]))

  with_retired_certificate(network => {
    expect is_conflict(manager().post("/bales/1/unbundle", ""), "has_retired_weight")
    expect void_receipt(1).status() == 200
    second = manager().get("/certificates/2")
    expect second.text_at("status") == "withdrawn" and second.json_at("retired") == "false"
    expect certified_and_retired(1) == (0, 50_000)
    for client in [network.kiosk.client, manager()] {
      expect is_conflict(client.post("/bales/1/unbundle", ""), "has_retired_weight")
    }

    expect network.receive(1, accepted_grams).status() == 201
    expect run_matching() == issued
  })
}

test "a certificate that's already withdrawn can't be retired" {
  with_filled_order(_ => {
    expect manager().post("/certificates/1/withdraw", because("unpaid")).status() == 200
    expect is_conflict(scene.withdraw(1, retire: true), "already_withdrawn")
    expect scene.withdraw(2, retire: true).status() == 404
    expect certified_and_retired(1) == (0, 0)
    expect run_matching() == [(2, 1, 50_000)]
  })
}

test "when retiring races with a run and a voiding, only weight that was retired is held back" {
  set_time_limit(120s)
  with_filled_order(network => {
    _ = created(network.order_50_kg("PO-2"))
    (retiring, _, voiding) = simulate(
      only: [],
      () => tasks.all(
        () => scene.withdraw(1, retire: true),
        () => run_matching(),
        () => void_receipt(1),
      ),
    )

    was_retired = manager().get("/certificates/1").json_at("retired") == "true"
    expect if was_retired {
      retiring.status() == 200
    } else {
      is_conflict(retiring, "already_withdrawn")
    }

    expect voiding.status() == 200 and network.receive(1, 80_000).status() == 201

    for reference in ["PO-3", "PO-4"] { _ = created(network.order_50_kg(reference)) }
    _ = run_matching()
    expect certified_and_retired(1) == if was_retired { (30_000, 50_000) } else { (80_000, 0) }
  })
}
