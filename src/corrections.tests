// What's left after the manager cancels, withdraws or voids something that was already certified.
import tasks
import server/scenarios { Reply }
import ./scene {
  Network, Wanted, add_party, because, created, is_conflict, manager, run_matching, with_network,
}

with scenarios

fn Network.order_50_kg(self, reference: Str) -> Reply {
  @order([Wanted { grams: 50_000, first_day: "2026-12-01", last_day: "2026-12-31" }], reference)
}

fn owed_kobo() -> Int { manager().get("/collectors/1/balance").int_at("owed_kobo") }

// Bales 1 and 2 each hold one slip of 100 kg, and have a receipt for 80 kg. Order 1 is PO-1, and
// certificate 1 has filled it with 50 kg of bale 1.
fn with_filled_order(steps: fn(Network)) {
  with_network(network => {
    for _ in 0..2 {
      slip_id = network.buy(100_000, purchased_on: "2026-12-15")
      _ = created(network.receive(created(network.bundle([slip_id])), 80_000))
    }

    _ = created(network.order_50_kg("PO-1"))
    expect run_matching() == [(1, 1, 50_000)] and owed_kobo() == 75_000
    steps(network)
  })
}

test "a canceled order can't be entered again while it has a certificate in force" {
  with_filled_order(network => {
    expect is_conflict(network.order_50_kg("po-1"), "reference_taken")
    expect manager().post("/orders/1/cancel", "").status() == 200
    refusal = network.order_50_kg("po-1")
    expect is_conflict(refusal, "has_certificates")
    expect refusal.contains("Withdraw") and refusal.contains("new reference")
    expect run_matching().is_empty() and owed_kobo() == 75_000

    rival = Network { ..copy network, sponsor: add_party("Fizz", "sponsor") }
    expect rival.order_50_kg("PO-1").status() == 201
  })
}

test "a canceled order can be entered again once its certificates are withdrawn" {
  with_filled_order(network => {
    expect manager().post("/orders/1/cancel", "").status() == 200
    expect manager().post("/certificates/1/withdraw", because("wrong order")).status() == 200
    expect network.order_50_kg("PO-1").status() == 201
    expect run_matching() == [(2, 1, 50_000)] and owed_kobo() == 75_000
  })
}

test "an order that's canceled and entered again during a run is filled once" {
  set_time_limit(120s)
  with_filled_order(network => {
    _ = created(network.order_50_kg("PO-2"))
    (_, again) = simulate(
      only: [],
      () => tasks.all(
        () => run_matching(),
        () => {
          expect manager().post("/orders/2/cancel", "").status() == 200
          network.order_50_kg("PO-2")
        },
      ),
    )

    was_filled_first = manager().get("/certificates?order_id=2").int_at("items.size") > 0
    expect if was_filled_first {
      is_conflict(again, "has_certificates")
    } else {
      again.status() == 201
    }

    _ = run_matching()
    expect owed_kobo() == 150_000
  })
}
