// What's left after the manager cancels, withdraws or voids something that was already certified.
import tasks
import server/scenarios { Reply, TestClient }
import ./scene {
  Network, Wanted, ada, add_kiosk, add_party, because, cancel_order, created, is_conflict, manager,
  owed_kobo, run_matching, void_receipt, with_network, withdraw,
}

with scenarios

fn Network.order_50_kg(self, reference: Str) -> Reply {
  @order([Wanted { grams: 50_000, first_day: "2026-12-01", last_day: "2026-12-31" }], reference)
}

// Bales 1 and 2 each hold one slip of 100 kg, and have a receipt for 80 kg. Order 1 is PO-1, and
// certificate 1 has filled it with 50 kg of bale 1.
fn with_filled_order(steps: fn(Network)) {
  with_network(network => {
    for _ in 0..2 {
      slip_id = network.buy(100_000, purchased_on: "2026-12-15")
      _ = network.deliver_slips([slip_id], 80_000)
    }

    _ = created(network.order_50_kg("PO-1"))
    expect run_matching() == [(1, 1, 50_000)] and owed_kobo(ada) == 75_000
    steps(network)
  })
}

test "a canceled order can't be entered again while it has a certificate in force" {
  with_filled_order(network => {
    expect is_conflict(network.order_50_kg("po-1"), "reference_taken")
    expect cancel_order(1).status() == 200
    refusal = network.order_50_kg("po-1")
    expect is_conflict(refusal, "has_certificates")
    expect refusal.contains("Withdraw") and refusal.contains("new reference")
    expect run_matching().is_empty() and owed_kobo(ada) == 75_000

    rival = Network { ..copy network, sponsor: add_party("Fizz", "sponsor") }
    expect rival.order_50_kg("PO-1").status() == 201
  })
}

test "a canceled order can be entered again once its certificates are withdrawn" {
  with_filled_order(network => {
    expect cancel_order(1).status() == 200
    expect manager().post("/certificates/1/withdraw", because("wrong order")).status() == 200
    expect network.order_50_kg("PO-1").status() == 201
    expect run_matching() == [(2, 1, 50_000)] and owed_kobo(ada) == 75_000
  })
}

test "an order that's canceled and entered again during a run is filled once" {
  set_time_limit(120s)
  with_filled_order(network => {
    _ = created(network.order_50_kg("PO-2"))
    (_, again) = simulate(
      only: [],
      () => tasks.all(
        () => run_matching(),
        () => {
          expect cancel_order(2).status() == 200
          network.order_50_kg("PO-2")
        },
      ),
    )

    was_filled_first = manager().get("/certificates?order_id=2").int_at("items.size") > 0
    expect if was_filled_first {
      is_conflict(again, "has_certificates")
    } else {
      again.status() == 201
    }

    _ = run_matching()
    expect owed_kobo(ada) == 150_000
  })
}

fn certified_and_retired(bale_id: Int) -> (Int, Int) {
  bale = manager().get("/bales/{bale_id}")
  (bale.int_at("certified_grams"), bale.int_at("retired_grams"))
}

fn with_retired_certificate(steps: fn(Network)) {
  with_filled_order(network => {
    retired = withdraw(1, retire: true)
    expect retired.status() == 200
    expect retired.text_at("status") == "withdrawn" and retired.json_at("retired") == "true"
    expect certified_and_retired(1) == (0, 50_000) and owed_kobo(ada) == 0
    expect run_matching() == [(2, 1, 30_000), (3, 2, 20_000)]
    steps(network)
  })
}

test "retired weight isn't certified again, and withdrawing it again changes nothing" {
  with_retired_certificate(network => {
    shown = network.sponsor.client.get("/certificates/1").body
    for again in [
      withdraw(1, retire: true),
      withdraw(1, retire: false),
      manager().post("/certificates/1/withdraw", because("again")),
    ] {
      expect again.status() == 200 and again.body == shown
    }

    expect certified_and_retired(1) == (30_000, 50_000) and owed_kobo(ada) == 75_000
    expect run_matching().is_empty()
  })
}

test "weight stays retired when its receipt is replaced, and its bale stays bundled" {
  (accepted_grams, issued): (Int, List<(Int, Int, Int)>) =
    each((40_000, [(4, 2, 30_000)]), (60_000, [(4, 1, 10_000), (5, 2, 20_000)]))

  with_retired_certificate(network => {
    expect is_conflict(manager().post("/bales/1/unbundle", ""), "has_retired_weight")
    expect void_receipt(1).status() == 200
    second = manager().get("/certificates/2")
    expect second.text_at("status") == "withdrawn" and second.json_at("retired") == "false"
    expect certified_and_retired(1) == (0, 50_000)
    for client in [network.kiosk.client, manager()] {
      expect is_conflict(client.post("/bales/1/unbundle", ""), "has_retired_weight")
    }

    expect network.receive(1, accepted_grams).status() == 201
    expect run_matching() == issued
  })
}

test "a certificate that's already withdrawn can't be retired" {
  with_filled_order(_ => {
    expect manager().post("/certificates/1/withdraw", because("unpaid")).status() == 200
    expect is_conflict(withdraw(1, retire: true), "already_withdrawn")
    expect withdraw(2, retire: true).status() == 404
    expect certified_and_retired(1) == (0, 0)
    expect run_matching() == [(2, 1, 50_000)]
  })
}

test "when retiring races with a run and a voiding, only weight that was retired is held back" {
  set_time_limit(120s)
  with_filled_order(network => {
    _ = created(network.order_50_kg("PO-2"))
    (retiring, _, voiding) = simulate(
      only: [],
      () => tasks.all(() => withdraw(1, retire: true), () => run_matching(), () => void_receipt(1)),
    )

    was_retired = manager().get("/certificates/1").json_at("retired") == "true"
    expect if was_retired {
      retiring.status() == 200
    } else {
      is_conflict(retiring, "already_withdrawn")
    }

    expect voiding.status() == 200 and network.receive(1, 80_000).status() == 201

    for reference in ["PO-3", "PO-4"] { _ = created(network.order_50_kg(reference)) }
    _ = run_matching()
    expect certified_and_retired(1) == if was_retired { (30_000, 50_000) } else { (80_000, 0) }
  })
}

// Returns each listed slip's id and status, and the bale that it's in now.
fn listed_slips(client: TestClient, query: Str) -> List<Text> {
  page = client.get("/slips?{query}")
  List.filled_by(page.int_at("items.size"), i => {
    (id, status) = (page.int_at("items.{i}.id"), page.text_at("items.{i}.status"))
    "{id} {status}" + if status == "baled" { " in {page.int_at("items.{i}.bale_id")}" } else { "" }
  })
}

test "a bale's slips are listed after it's unbundled, as they stand today" {
  with_filled_order(network => {
    (kiosk, rival) = (network.kiosk.client, add_kiosk("Kiosk B", network.area_id).client)
    expect void_receipt(1).status() == 200
    expect kiosk.post("/bales/1/unbundle", "").status() == 200
    expect created(network.bundle([1])) == 3
    for query in ["bale_id=1", "bale_id=3"] {
      for client in [manager(), kiosk] { expect listed_slips(client, query) == ["1 baled in 3"] }
      expect listed_slips(rival, query).is_empty()
    }

    for path in ["/bales/3/unbundle", "/slips/1/void"] {
      expect kiosk.post(path, "").status() == 200
    }

    for client in [manager(), kiosk] {
      for query in ["bale_id=1", "bale_id=3"] { expect listed_slips(client, query) == ["1 void"] }
      expect listed_slips(client, "bale_id=1&status=loose").is_empty()
    }
  })
}

test "an unbundled bale's slips are filtered and paged as usual" {
  with_network(network => {
    kiosk = network.kiosk.client
    for _ in 0..5 { _ = network.buy(100) }
    expect created(network.bundle([5, 1, 4, 3])) == 1
    for path in ["/bales/1/unbundle", "/bales/1/unbundle", "/slips/3/void"] {
      expect kiosk.post(path, "").status() == 200
    }

    expect created(network.bundle([2, 4])) == 2
    expect listed_slips(kiosk, "bale_id=1&status=loose") == ["1 loose", "5 loose"]
    expect listed_slips(kiosk, "bale_id=1&limit=2") == ["1 loose", "3 void"]
    next = kiosk.get("/slips?bale_id=1&limit=2").text_at("next")
    expect listed_slips(kiosk, "bale_id=1&limit=2&after={next}") == ["4 baled in 2", "5 loose"]
  })
}
