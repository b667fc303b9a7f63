import tasks
import server/scenarios
import ./scene {
  Network, Wanted, ada, because, bola, created, december_line, is_conflict, manager, owed_kobo, pay,
  run_matching, with_network,
}

with scenarios

// Ada earns 1500 kobo, on certificate 1.
fn earn_a_bonus(network: Network) {
  _ = network.deliver(1000, 1000)
  _ = created(network.order([Wanted { grams: 5000 }]))
  expect run_matching().size == 1
}

test "a collector is paid up to what they're owed, and each payout counts once" {
  with_network(network => {
    earn_a_bonus(network)
    expect is_conflict(pay("P-1", 1501), "not_owed")
    expect is_conflict(pay("P-1", 1, collector_id: bola), "not_owed")
    expect pay("P-1", 0).status() == 400 and pay("P-1", 1, collector_id: 99).status() == 400
    expect pay("P-1", 1000).status() == 201
    expect is_conflict(pay("p-1", 1000), "reference_taken")
    expect owed_kobo(ada) == 500
    expect pay("P-2", 500).status() == 201 and owed_kobo(ada) == 0
    expect manager().get("/payouts?collector_id={ada}").int_at("items.size") == 2
    expect manager().get("/collectors/99/balance").status() == 404
    expect network.kiosk.client.post("/payouts", "\{}").status() == 403
  })
}

test "a payout's reference is used once, whoever is paid" {
  with_network(network => {
    for collector_id in [ada, bola] { _ = network.deliver_in_december(1000, collector_id) }
    _ = created(network.order([december_line(2000)]))
    expect run_matching().size == 2
    expect pay("P-1", 1000, ada).status() == 201
    expect is_conflict(pay("p-1", 1000, bola), "reference_taken") and owed_kobo(bola) == 1000
  })
}

test "weight that's withdrawn and certified again doesn't earn a second payout" {
  with_network(network => {
    earn_a_bonus(network)
    expect pay("P-1", 1500).status() == 201
    expect manager().post("/certificates/1/withdraw", because("disputed")).status() == 200
    expect owed_kobo(ada) == -1500
    expect run_matching().size == 1 and owed_kobo(ada) == 0
    expect is_conflict(pay("P-2", 1), "not_owed")
  })
}

test "when a bonus is paid out twice at once, only one payout is recorded" {
  with_network(network => {
    earn_a_bonus(network)
    statuses = simulate(only: [], () => tasks.map_index(2, i => pay("P-{i}", 1000).status()))
    expect statuses.sorted() == [201, 409] and owed_kobo(ada) == 500
  })
}
