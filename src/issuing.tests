import tasks
import server/scenarios { becomes_true }
import server/test_db
import ./scene {
  Network, Wanted, ada, add_area, add_collector, add_party, cancel_order, created, dayo,
  december_line, listed_ids, manager, run_matching, void_receipt, with_network,
}

with scenarios

test "an order is filled only as far as both the slips and a receipt support it" {
  with_network(network => {
    order_id = created(network.order([Wanted { grams: 2000 }]))
    (dirty, damp) = (network.deliver(1000, 800), network.deliver(1000, 1100))
    late = created(network.bundle([network.buy(1000)]))
    expect run_matching() == [(1, dirty, 800), (2, damp, 1000)]
    expect run_matching().is_empty()
    expect manager().get("/orders?status=unfilled").int_at("items.0.lines.0.filled_grams") == 1800

    _ = created(network.receive(late, 900))
    expect run_matching() == [(3, late, 200)]
    expect manager().get("/orders?status=unfilled").int_at("items.size") == 0
    expect manager().get("/orders/{order_id}").text_at("status") == "filled"
    expect manager().get("/bales/{late}").int_at("certified_grams") == 200
  })
}

test "orders share a bale, oldest first, and a canceled one gets nothing" {
  with_network(network => {
    order_ids = [300, 500, 600, 1].map(grams => created(network.order([Wanted { grams }])))
    expect cancel_order(order_ids[0]).status() == 200
    bale_id = network.deliver(1000, 800)
    expect run_matching() == [(1, bale_id, 500), (2, bale_id, 300)]
    expect manager().get("/certificates?order_id={order_ids[2]}").int_at("items.0.grams") == 300
  })
}

test "a bale isn't held back for a later order that has no other" {
  with_network(network => {
    expect [5, 20].map(day => network.deliver_in_december(1000, day: day)) == [1, 2]
    _ = created(network.order([december_line(1000)]))
    _ = created(network.order([Wanted { ..december_line(1000), last_day: "2026-12-10" }]))
    expect run_matching() == [(1, 1, 1000)]
    expect manager().get("/certificates/1").int_at("order_id") == 1
    expect listed_ids(manager(), "/orders?status=unfilled") == [2]
    expect manager().get("/bales/2").int_at("certified_grams") == 0
  })
}

test "a bale fills only a line of its material and area, whose period covers all of its days" {
  with_network(network => {
    slip_ids = ["2027-02-10", "2027-02-20"].map(day => network.buy(500, purchased_on: day))
    bale_id = network.deliver_slips(slip_ids, 1000)

    exact = Wanted { grams: 70, first_day: "2027-02-10", last_day: "2027-02-20" }
    order_id = created(network.order([
      Wanted { ..exact, material: "hdpe" },
      Wanted { ..exact, area_id: add_area("Epe") },
      Wanted { ..exact, first_day: "2027-02-11" },
      Wanted { ..exact, last_day: "2027-02-19" },
      exact,
    ]))

    expect run_matching() == [(1, bale_id, 70)]
    expect manager().get("/orders/{order_id}").int_at("lines.4.filled_grams") == 70
  })
}

test "each material fills only its own line, and its slips are only its own kiosk's" {
  with_network(network => {
    materials = ["pet", "hdpe", "pvc", "ldpe", "pp", "ps"]
    rival = network.add_second_kiosk().kiosk
    for material in materials.reversed() {
      slip_id = network.buy(100, material: material)
      expect rival.client.post("/slips/{slip_id}/void", "").status() == 404
      _ = network.deliver_slips([slip_id], 100)
    }

    _ = created(network.order(materials.map(material => Wanted { material, grams: 1000 })))
    expect run_matching() == List.filled_by(6, i => (i + 1, 6 - i, 100))
    expect rival.client.get("/slips").int_at("items.size") == 0
  })
}

test "a certificate shows its evidence to its own sponsor" {
  with_network(network => {
    _ = network.deliver(1000, 800)
    _ = created(network.order([Wanted { grams: 500 }]))
    expect network.sponsor.client.post("/matching", "").status() == 403
    _ = run_matching()

    shown = network.sponsor.client.get("/certificates/1")
    expect shown.int_at("grams") == 500 and shown.text_at("first_day") == "2027-02-15"
    expect shown.int_at("purchased_grams") == 1000 and shown.int_at("accepted_grams") == 800
    expect add_party("Fizz", "sponsor").client.get("/certificates/1").status() == 404
    expect network.kiosk.client.get("/certificates/1").status() == 403
  })
}

test "a run stops at 100 certificates, and the next one carries on" {
  with_network(network => {
    bale_id = network.deliver(1000, 1000)
    _ = created(network.order(List.filled(100, Wanted { grams: 1 })))
    _ = created(network.order([Wanted { grams: 7 }]))
    first = manager().post("/matching", "")
    expect first.int_at("certificates.size") == 100 and first.json_at("has_more") == "true"
    expect run_matching() == [(101, bale_id, 7)]
  })
}

// Delivers a bale of 100 g slips, which that many collectors sold in turn, and returns its id.
fn Network.deliver_shared(self, slips: Size, collectors: Size) -> Int {
  for n in dayo + 1..=collectors { _ = add_collector("No. {n}") }
  @deliver_slips(List.filled_by(slips, i => @buy(100, 1 + i % collectors)), 100 * slips)
}

// Orders 100 lines of a gram. Returns how many certificates one run issues, and its `has_more`.
fn Network.run_for_100_lines(self) -> (Int, Bool) {
  _ = created(@order(List.filled(100, Wanted { grams: 1 })))
  run = manager().post("/matching", "")
  (run.int_at("certificates.size"), run.json_at("has_more") == "true")
}

test "a run stops short of 5000 shares, and the next one carries on" {
  with_network(network => {
    crowded = network.deliver_shared(slips: 51, collectors: 51)
    expect network.run_for_100_lines() == (98, true)
    expect run_matching() == [(99, crowded, 1), (100, crowded, 1)]
  })
}

test "a small bale doesn't lift the limit that a crowded one sets" {
  with_network(network => {
    _ = [network.deliver(1, 1), network.deliver_shared(slips: 51, collectors: 51)]
    expect network.run_for_100_lines() == (98, true)
    expect test_db.rows("select count(*) from bonus")[0][0] == "4948"
  })
}

test "a run's limit goes by a bale's collectors, however many slips each sold" {
  (slips, collectors, issued) = each((51, 1, 100), (60, 50, 100), (60, 52, 96))
  with_network(network => {
    _ = network.deliver_shared(slips, collectors)
    expect network.run_for_100_lines() == (issued, issued < 100)
  })
}

test "a crowded bale sets the limit only if one of the next 100 certificates would be from it" {
  (older_grams, issued) = each((100, 100), (99, 98))
  with_network(network => {
    _ = [network.deliver(100, older_grams), network.deliver_shared(slips: 51, collectors: 51)]
    expect network.run_for_100_lines() == (issued, issued < 100)
  })
}

test "collectors are counted for each bale, and not across a run's bales" {
  with_network(network => {
    _ = network.deliver_shared(slips: 50, collectors: 50)
    another = add_collector("Efe")
    older = network.buy(1, another, purchased_on: "2027-02-14")
    _ = network.deliver_slips([older], 1)
    expect network.run_for_100_lines() == (100, false)
  })
}

test "a run finds each line's oldest bales, among more than it can use" {
  with_network(network => {
    // Each of these is older than the one before, and the bale of PP is the newest of all.
    pp_bale = network.deliver_slips([network.buy(10, material: "pp")], 10)
    for year in reverse 2000..2021 {
      for month in reverse 1..6 {
        slip_id = network.buy(10, purchased_on: "{year}-0{month}-01")
        _ = network.deliver_slips([slip_id], 10)
      }
    }

    any_year = Wanted { grams: 5000, first_day: "2000-01-01" }
    _ = created(network.order([Wanted { grams: 10, material: "pp" }]))
    _ = created(network.order([Wanted { ..any_year, grams: 15 }, any_year]))
    first = manager().post("/matching", "")
    expect first.json_at("has_more") == "true"
    expect List.filled_by(100, i => first.int_at("certificates.{i}.bale_id"))
      == [pp_bale, 106, 105] + List.filled_by(97, i => 105 - i)
    expect run_matching() == List.filled_by(7, i => (101 + i, 8 - i, 10))
  })
}

fn numbers() -> List<Text?> {
  test_db.rows("select number from certificate order by 1").map(row => row[0])
}

fn grams_in_force() -> Text? {
  test_db.rows("select coalesce(sum(grams), 0) from certificate where status = 'in_force'")[0][0]
}

test "runs that race certify each gram once, under consecutive numbers" {
  set_time_limit(120s)
  with_network(network => {
    _ = [network.deliver(1000, 800), network.deliver(100, 100)]
    _ = created(network.order([Wanted { grams: 500 }, Wanted { grams: 500 }]))
    counts = simulate(only: [], () => tasks.map_index(3, _ => run_matching().size))
    expect counts.sorted() == [0, 0, 3]
    expect numbers() == ["1", "2", "3"] and grams_in_force() == "900"
  })
}

test "a run that races with a receipt's voiding leaves nothing in force on that receipt" {
  set_time_limit(120s)
  with_network(network => {
    _ = [network.deliver(1000, 800), network.deliver(100, 100)]
    _ = created(network.order([Wanted { grams: 5000 }]))
    simulate(only: [], () => {
      _ = tasks.all(() => run_matching(), () => { expect void_receipt(1).status() == 200 })
    })

    expect grams_in_force() == "100"
  })
}

test "a run that's cut off and tried again leaves no gap, and certifies nothing twice" {
  set_time_limit(120s)
  with_network(network => {
    _ = [network.deliver(1000, 800), network.deliver(100, 100)]
    _ = created(network.order([Wanted { grams: 5000 }]))
    _ = simulate(() => manager().post("/matching", ""))
    expect becomes_true(1m, () => manager().post("/matching", "").end is :status(200))
    expect numbers() == ["1", "2"] and grams_in_force() == "900"
    expect manager().get("/collectors/{ada}/balance").int_at("earned_kobo") == 1350
  })
}

test "a run that's repeated under its key shows the certificates that it first issued" {
  with_network(network => {
    _ = network.deliver(1000, 800)
    _ = created(network.order([Wanted { grams: 5000 }]))
    keyed = manager().with_header("idempotency-key", "run-1")
    _ = simulate(only: [:lost_reply], () => keyed.post("/matching", ""))
    expect keyed.post("/matching", "").int_at("certificates.0.number") == 1
    expect numbers() == ["1"]
  })
}
