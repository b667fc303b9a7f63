import server/scenarios
import ./scene { Wanted, ada, because, bola, created, manager, run_matching, with_network }

with scenarios

// Returns each listed bonus's collector and kobo.
fn listed(query: Str) -> List<(Int, Int)> {
  page = manager().get("/bonuses?{query}")
  List.filled_by(page.int_at("items.size"), i => {
    (page.int_at("items.{i}.collector_id"), page.int_at("items.{i}.kobo"))
  })
}

test "a bonus is for the certified weight, and is shared by the weight that each sold" {
  with_network(network => {
    slip_ids = [network.buy(1500, bola), network.buy(1000, ada), network.buy(500, bola)]
    _ = network.buy(9000, ada)
    _ = network.deliver_slips(slip_ids, 2500)
    _ = created(network.order([
      Wanted { grams: 1000, bonus_kobo_per_kg: 100 },
      Wanted { grams: 1, bonus_kobo_per_kg: 0 },
      Wanted { grams: 9000, bonus_kobo_per_kg: 2001 },
    ]))

    expect run_matching().size == 3
    expect listed("certificate_number=1") == [(ada, 33), (bola, 67)]
    expect listed("certificate_number=2") == [(ada, 0), (bola, 0)]

    // 1.499 kg at 2001 kobo is 2999.499 kobo.
    expect network.sponsor.client.get("/certificates/3").int_at("bonus_kobo") == 2999
    expect listed("collector_id={bola}") == [(bola, 67), (bola, 0), (bola, 1999)]
    expect network.sponsor.client.get("/bonuses").status() == 403
  })
}

test "a bonus is withdrawn with its certificate" {
  with_network(network => {
    _ = network.deliver(1000, 1000)
    _ = created(network.order([Wanted { grams: 1000 }]))
    _ = run_matching()
    expect manager().get("/bonuses").text_at("items.0.status") == "in_force"
    expect manager().post("/certificates/1/withdraw", because("unpaid")).status() == 200
    expect manager().get("/bonuses").text_at("items.0.status") == "withdrawn"
  })
}
