import server/access_test { Customer }
import server/request_search
import server/scenarios { TestClient }
import server/test_db
import ./scene {
  Network, Wanted, add_area, add_network, add_party, created, manager, named, run_matching,
  with_server,
}

with scenarios

// Afterward no sheet is open and a bonus is free, so each way of paying can be tried again.
fn pay_both_ways(name: Str, network: Network, collector_id: Int) {
  sheet_id = created(scene.draw(network.kiosk))
  expect network.pay_entry(sheet_id, collector_id).status() == 200
  expect scene.close(sheet_id).status() == 200

  _ = created(
    network.receive(created(network.bundle([network.buy(1000, collector_id)])), 800, "{name}-later")
  )
  _ = created(network.order([Wanted { area_id: network.area_id, grams: 800 }], "{name}-later"))
  expect run_matching().size == 1
  _ = created(scene.pay("{name}-payout", 1, collector_id))
}

// A kiosk, a recycler and a sponsor who deal only with each other, and have one of every record.
fn set_up_parties(name: Str, spare_slips: Int, pays: Bool) -> Customer {
  area_id = add_area("{name}'s area")
  network = add_network(name, area_id)
  collector_id = created(network.kiosk.client.post("/collectors", named("{name}'s collector")))
  for _ in 0..spare_slips { _ = network.buy(1000, collector_id) }
  bale_ids = List.filled_by(3, _ => created(network.bundle([network.buy(1000, collector_id)])))
  _ = network.buy(1000, collector_id)
  for i in 0..2 {
    _ = created(network.receive(bale_ids[i], 800, reference: "{name}-{i}"))
  }

  // A run serves the whole network, so the order is filled now, or the next set-up's would add to
  // it.
  _ = created(network.order([Wanted { area_id, grams: 1600 }], reference: "{name}-order"))
  expect run_matching().size == 2
  if pays { pay_both_ways(name, network, collector_id) }

  Customer {
    people: [copy network.kiosk.client, copy network.recycler.client, copy network.sponsor.client],
    staff: [manager()],
    staff_only: [
      "/accounts/*",
      "POST /areas",
      "POST /receipts/:id/void",
      "POST /orders/*",
      "POST /matching",
      "POST /certificates/*",
      "/bonuses",
      "/payouts",
      "/balances",
      "POST /sheets",
      "POST /sheets/:id/close",
      "/collectors/:id/balance",
    ],
  }
}

// The access test only tries `after` on a list where it has seen that work.
fn page_shared_lists(name: Str, kiosk: TestClient) {
  _ = add_area("{name}'s other area")
  _ = add_party("{name}'s other mill", "recycler")
  _ = created(kiosk.post("/collectors", named("{name}'s other collector")))
  for path in ["/areas", "/collectors", "/recyclers"] {
    next = kiosk.get("{path}?limit=1").text_at("next")
    expect kiosk.get("{path}?after={next}").status() == 200
  }
}

// The access test makes its own bales from a kiosk's first slips, so those have to be loose. They
// would make the request search take twice as long, and payments four times, so it finds its own.
fn set_up_roles(name: Str) -> Customer {
  parties = set_up_parties(name, spare_slips: 3, pays: true)
  (kiosk, recycler, sponsor) = (parties.people[0], parties.people[1], parties.people[2])
  page_shared_lists(name, kiosk)
  Customer {
    ..copy parties,
    staff: [manager(), add_party("{name}'s deputy", "manager").client],

    // Each role is kept to its own routes, so one that's added later starts out closed to it.
    refused: [
      (kiosk, "/* except /areas /collectors /recyclers /slips/* /bales/* /sheets/* /healthz"),
      (kiosk, "POST /sheets"),
      (kiosk, "POST /sheets/:id/close"),
      (recycler, "/* except /areas /bales /bales/:id /receipts /healthz"),
      (recycler, "POST /bales"),
      (sponsor, "/* except /areas /orders/* /certificates/* /healthz"),
      (sponsor, "POST PUT PATCH DELETE /*"),
    ],

    // Only a kiosk records purchases, only a recycler reports weights, and none of them certifies.
    never_changes: [
      ([recycler, sponsor, manager()], "select id, kiosk_id, grams from slip"),
      ([kiosk, sponsor, manager()], "select id, recycler_id, accepted_grams from receipt"),
      ([kiosk, recycler, sponsor], "select * from certificate"),
      ([kiosk, recycler, sponsor], "select * from order_line"),
      ([kiosk, recycler, sponsor], "select * from sheet"),
      ([kiosk, recycler, sponsor], "select * from sheet_entry"),
      ([recycler, sponsor, manager()], "select * from payout where sheet_id is not null"),
      ([kiosk, recycler, sponsor], "select * from payout where sheet_id is null"),
    ],
  }
}

// This finds each route by itself, and fails if one party can see or change another's records.
test "each route keeps parties apart" {
  set_time_limit(5m)
  access_test.run(with_server, set_up_roles, read_rows: test_db.rows, except: [
    // The whole network shares its areas, and kiosks share its collectors and recyclers.
    :shared_reply("GET /areas"),
    :shared("/collectors"),
    :shared_reply("GET /recyclers"),
    :shared_input("POST /slips", "collector_id"),
    :shared_input("POST /bales", "recycler_id"),
  ])
}

test "no sequence of requests breaks one of the database's rules, or gets a 500" (
  seed: request_search.Seed,
) {
  set_time_limit(5m)
  request_search.run(
    with_server,
    seed,
    name => set_up_parties(name, spare_slips: 0, pays: false),
    requests: 250,
  )
}
