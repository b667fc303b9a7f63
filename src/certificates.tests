import server/scenarios
import ./scene {
  Wanted, because, cancel_order, created, manager, run_matching, void_receipt, with_network,
}

with scenarios

test "a withdrawn certificate keeps its number, and its weight goes back once" {
  with_network(network => {
    bale_id = network.deliver(1000, 800)
    order_id = created(network.order([Wanted { grams: 500 }, Wanted { grams: 100 }]))
    expect run_matching() == [(1, bale_id, 500), (2, bale_id, 100)]

    path = "/certificates/1/withdraw"
    expect network.sponsor.client.post(path, because("mine")).status() == 403
    expect manager().post(path, because(" ")).status() == 400
    expect manager().post("/certificates/3/withdraw", because("none")).status() == 404
    for reason in ["disputed", "again"] {
      expect manager().post(path, because(reason)).text_at("withdrawal_reason") == "disputed"
    }

    expect network.sponsor.client.get("/certificates/1").text_at("status") == "withdrawn"
    expect manager().get("/bales/{bale_id}").int_at("certified_grams") == 100
    expect manager().get("/orders/{order_id}").text_at("status") == "unfilled"
    expect run_matching() == [(3, bale_id, 500)]
    expect manager().get("/certificates?status=in_force").int_at("items.size") == 2
  })
}

test "the weight of a canceled order's withdrawn certificate can go to another" {
  with_network(network => {
    bale_id = network.deliver(1000, 800)
    order_ids = [800, 900].map(grams => created(network.order([Wanted { grams }])))
    expect run_matching() == [(1, bale_id, 800)]
    expect cancel_order(order_ids[0]).status() == 200
    expect run_matching().is_empty()

    expect manager().post("/certificates/1/withdraw", because("unpaid")).status() == 200
    expect run_matching() == [(2, bale_id, 800)]
    expect manager().get("/certificates/2").int_at("order_id") == order_ids[1]
  })
}

test "voiding a receipt withdraws the certificates that rest on it, and no others" {
  with_network(network => {
    (wrong, right) = (network.deliver(1000, 900), network.deliver(100, 100))
    _ = created(network.order([Wanted { grams: 500 }, Wanted { grams: 600 }]))
    expect run_matching() == [(1, wrong, 500), (2, wrong, 400), (3, right, 100)]

    expect void_receipt(1).status() == 200
    withdrawn = manager().get("/certificates?status=withdrawn")
    expect withdrawn.int_at("items.size") == 2
    expect withdrawn.text_at("items.1.withdrawal_reason") == "Its receipt was voided."
    expect run_matching().is_empty()

    _ = created(network.receive(wrong, 600))
    expect run_matching() == [(4, wrong, 500), (5, wrong, 100)]
    expect manager().get("/certificates/1").int_at("accepted_grams") == 900
  })
}
