import tasks
import server/scenarios { Reply, becomes_true, wait }
import server/test_db
import ./scene {
  Network, Wanted, ada, balances, because, bola, cancel_order, created, entries_of, is_conflict,
  listed_ids, manager, owed_kobo, run_matching, void_receipt, with_network, withdraw,
}

with scenarios

fn Network.order_grams(self, grams: Int, reference: Str? = none) -> Int {
  created(@order([Wanted { grams, bonus_kobo_per_kg: 1000 }], reference))
}

// Bale 1 has 60 kg from Ada and 40 kg from Bola, and bale 2 has 50 kg from Ada. Certificates 1 and
// 2 are for all of those, and have filled order 1, which is PO-1.
fn with_two_certificates(steps: fn(Network)) {
  with_network(network => {
    slip_ids = [network.buy(60_000, ada), network.buy(40_000, bola)]
    _ = network.deliver_slips(slip_ids, 100_000)
    _ = network.deliver(50_000, 50_000)
    _ = network.order_grams(150_000, "PO-1")
    expect run_matching() == [(1, 1, 100_000), (2, 2, 50_000)]
    steps(network)
  })
}

fn take_back(number: Int) { expect withdraw(number, retire: false).status() == 200 }

fn put_back(number: Int) -> ignorable Reply {
  reply = scene.restore(number)
  expect reply.status() == 200 and reply.text_at("status") == "in_force"
  reply
}

fn filled_grams() -> Int { manager().get("/orders/1").int_at("lines.0.filled_grams") }

// ## What restoring does

test "a restored certificate is as it was issued, and its sponsor sees when it was restored" {
  with_two_certificates(network => {
    issued = manager().get("/certificates/1")
    take_back(1)
    wait(1h)
    restored = put_back(1)
    expect (restored.int_at("grams"), restored.int_at("bonus_kobo")) == (100_000, 100_000)
    expect restored.body.replace(`,"restored_at":` + restored.json_at("restored_at"), "")
      == issued.body
    expect restored.text_at("restored_at").starts_with("2027-03-01T10:")
    expect not restored.contains("withdraw")

    sponsor = network.sponsor.client
    expect sponsor.get("/certificates/1").body == restored.body
    expect sponsor.get("/certificates?status=withdrawn").int_at("items.size") == 0
    expect manager().get("/orders/1").text_at("status") == "filled"
    expect manager().get("/bales/1").int_at("certified_grams") == 100_000
  })
}

test "a restored certificate's bonus is back in force, with the same shares" {
  with_two_certificates(_ => {
    take_back(1)
    expect (owed_kobo(ada), owed_kobo(bola)) == (50_000, 0)
    put_back(1)
    expect (owed_kobo(ada), owed_kobo(bola)) == (110_000, 40_000)

    path = "/bonuses?certificate_number=1"
    expect listed_ids(manager(), path, "kobo") == [60_000, 40_000]
    for at in 0..2 {
      expect manager().get(path).text_at("items.{at}.status") == "in_force"
    }
  })
}

test "restoring leaves a run nothing to issue, and uses up no number" {
  with_two_certificates(network => {
    take_back(1)
    put_back(1)
    expect run_matching().is_empty()
    _ = [network.deliver(10_000, 10_000), network.order_grams(10_000)]
    expect run_matching() == [(3, 3, 10_000)]
  })
}

test "restoring again changes nothing, and a restored certificate can be withdrawn and restored" {
  with_two_certificates(_ => {
    expect not put_back(2).contains("restored_at")
    take_back(1)
    first = put_back(1)
    wait(1h)
    expect put_back(1).body == first.body

    withdrawn = manager().post("/certificates/1/withdraw", because("Second look"))
    expect withdrawn.text_at("withdrawal_reason") == "Second look"
    expect withdrawn.text_at("restored_at") == first.text_at("restored_at")
    expect filled_grams() == 50_000
    expect put_back(1).text_at("restored_at") > first.text_at("restored_at")
    expect filled_grams() == 150_000
  })
}

test "restoring changes no entry, and lets a waiting one be paid" {
  with_two_certificates(network => {
    id = created(scene.draw(network.kiosk))
    expect entries_of(id) == ["Ada 110000 waiting", "Bola 40000 waiting"]
    take_back(1)
    expect network.pay_entry(id, ada).int_at("paid_kobo") == 50_000
    expect is_conflict(network.pay_entry(id, bola), "not_owed")

    put_back(1)
    expect entries_of(id) == ["Ada 110000 paid 50000", "Bola 40000 waiting"]
    expect network.pay_entry(id, bola).int_at("paid_kobo") == 40_000
    expect is_conflict(network.pay_entry(id, ada), "already_paid")
    expect balances() == ["Ada: earned 110000, paid 50000, owed 60000, held 0"]
  })
}

test "a canceled order's certificate can be restored, and the order stays canceled" {
  with_two_certificates(_ => {
    expect cancel_order(1).status() == 200
    take_back(1)
    put_back(1)
    expect manager().get("/orders/1").text_at("status") == "canceled" and filled_grams() == 150_000
  })
}

test "only a manager restores, and only a certificate that there is" {
  with_two_certificates(network => {
    take_back(1)
    for party in [network.kiosk, network.recycler, network.sponsor] {
      expect party.client.post("/certificates/1/restore", "").status() == 403
    }

    expect manager().get("/certificates/1").text_at("status") == "withdrawn"
    expect scene.restore(3).status() == 404
  })
}

// ## Where restoring would break a rule that must always hold

fn rows_that_restoring_writes() -> List<List<Text?>> {
  test_db.rows("""
    select certificate::text from certificate union all select bale::text from bale
    union all select order_line::text from order_line order by 1
    """)
}

fn expect_refused(number: Int, code: Str) {
  before = (rows_that_restoring_writes(), balances())
  expect is_conflict(scene.restore(number), code)
  expect (rows_that_restoring_writes(), balances()) == before
}

test "a retired certificate isn't restored, and one that's restored can be retired" {
  with_two_certificates(_ => {
    take_back(1)
    put_back(1)
    expect withdraw(1, retire: true).status() == 200
    expect_refused(1, "retired")
    expect void_receipt(1).status() == 200
    expect_refused(1, "retired")
  })
}

test "a certificate isn't restored once its receipt is voided, whatever becomes of its bale" {
  with_two_certificates(network => {
    take_back(2)
    for id in 1..=2 {
      expect void_receipt(id).status() == 200
      expect_refused(id, "receipt_voided")
    }

    _ = created(network.receive(1, 100_000))
    expect manager().post("/bales/2/unbundle", "").status() == 200
    for number in 1..=2 { expect_refused(number, "receipt_voided") }
  })
}

test "a certificate that a run has replaced is restored once its replacement is withdrawn" {
  with_two_certificates(_ => {
    take_back(1)
    expect run_matching() == [(3, 1, 100_000)]
    expect_refused(1, "bale_has_no_room")
    take_back(3)
    put_back(1)
    expect_refused(3, "bale_has_no_room")
    expect (owed_kobo(ada), owed_kobo(bola)) == (110_000, 40_000)
  })
}

test "a certificate isn't restored if a gram of its weight has been certified or retired since" {
  (purchased_grams, accepted_grams) = each((1001, 2000), (2000, 1001))
  with_network(network => {
    _ = [network.deliver(purchased_grams, accepted_grams), network.order_grams(1000)]
    expect run_matching() == [(1, 1, 1000)]
    expect cancel_order(1).status() == 200
    take_back(1)
    for _ in 0..2 { _ = network.order_grams(1) }
    expect run_matching() == [(2, 1, 1), (3, 1, 1)]
    expect_refused(1, "bale_has_no_room")
    expect withdraw(2, retire: true).status() == 200
    expect_refused(1, "bale_has_no_room")
    take_back(3)
    put_back(1)
  })
}

test "a certificate isn't restored if it would give its line a gram too much" {
  with_network(network => {
    _ = [network.deliver(1, 1), network.order_grams(1000)]
    expect run_matching() == [(1, 1, 1)]
    take_back(1)
    _ = network.deliver_slips([network.buy(1000, purchased_on: "2027-02-01")], 1000)
    expect run_matching() == [(2, 2, 1000)]
    expect_refused(1, "line_has_no_room")
    take_back(2)
    put_back(1)
    expect_refused(2, "line_has_no_room")
  })
}

test "of an order and the one that was entered again in its place, only one is ever certified" {
  with_two_certificates(network => {
    expect cancel_order(1).status() == 200
    for number in 1..=2 { take_back(number) }
    expect network.order_grams(10_000, "po-1") == 2
    expect_refused(2, "order_entered_again")

    expect run_matching() == [(3, 1, 10_000)]
    take_back(3)
    put_back(3)
    expect cancel_order(2).status() == 200
    expect_refused(2, "order_entered_again")

    take_back(3)
    put_back(2)
    expect_refused(3, "order_entered_again")
    expect is_conflict(network.order([Wanted { grams: 1 }], "PO-1"), "has_certificates")
  })
}

test "another sponsor's order under the reference, or one under another, stops no restoring" {
  with_two_certificates(network => {
    expect cancel_order(1).status() == 200
    take_back(1)
    rival = Network { ..copy network, sponsor: scene.add_party("Fizz", "sponsor") }
    _ = [rival.order_grams(1000, "PO-1"), network.order_grams(1000, "PO-2")]
    put_back(1)
  })
}

// ## Races and retries

// Withdraws certificate 1, and restores it while another caller acts. Returns whether it was
// restored, and what the other got. If it wasn't, it has to have been refused with this code.
fn restore_during<T: Owned>(code: Str, other: fn() -> T) -> (Bool, T) {
  take_back(1)
  (restoring, answer) = simulate(only: [], () => tasks.all(() => scene.restore(1), other))
  expect restoring.status() == 200 or is_conflict(restoring, code)
  (restoring.status() == 200, answer)
}

fn numbers_in_force() -> List<Int> {
  listed_ids(manager(), "/certificates?status=in_force", "number")
}

test "when restoring races with a run, only one of them gets the weight" {
  set_time_limit(120s)
  with_two_certificates(_ => {
    (was_restored, issued) = restore_during("bale_has_no_room", () => run_matching())
    expect issued == if was_restored { [] } else { [(3, 1, 100_000)] }
    expect numbers_in_force() == if was_restored { [1, 2] } else { [2, 3] }
    expect filled_grams() == 150_000 and owed_kobo(bola) == 40_000
  })
}

test "when restoring races with a voiding, nothing is left in force on that receipt" {
  set_time_limit(120s)
  with_two_certificates(_ => {
    (_, voiding) = restore_during("receipt_voided", () => void_receipt(1))
    expect voiding.status() == 200 and numbers_in_force() == [2]
    expect filled_grams() == 50_000 and owed_kobo(bola) == 0
  })
}

test "when restoring races with entering its order again, only one of them succeeds" {
  set_time_limit(120s)
  with_two_certificates(network => {
    expect cancel_order(1).status() == 200
    take_back(2)
    (was_restored, again) =
      restore_during("order_entered_again", () => network.order([Wanted { grams: 1 }], "po-1"))
    expect if was_restored { is_conflict(again, "has_certificates") } else { again.status() == 201 }
    expect numbers_in_force() == if was_restored { [1] } else { [] }
  })
}

test "if an order was entered again, and both are restored at once, only one comes back" {
  set_time_limit(120s)
  with_two_certificates(network => {
    expect cancel_order(1).status() == 200
    for number in 1..=2 { take_back(number) }

    // The two share no bale and no line, so only their reference keeps them apart.
    _ = [network.order_grams(100_000, "PO-2"), network.order_grams(50_000, "po-1")]
    expect run_matching() == [(3, 1, 100_000), (4, 2, 50_000)]
    expect cancel_order(3).status() == 200
    for number in 3..=4 { take_back(number) }

    (was_restored, other) = restore_during("order_entered_again", () => scene.restore(4))
    expect if was_restored {
      is_conflict(other, "order_entered_again")
    } else {
      other.status() == 200
    }

    expect numbers_in_force() == if was_restored { [1] } else { [4] }
  })
}

test "a restoring that's cut off and tried again counts once" {
  set_time_limit(120s)
  with_two_certificates(_ => {
    take_back(1)
    _ = simulate(() => scene.restore(1))
    expect becomes_true(1m, () => scene.restore(1).end is :status(200))
    expect filled_grams() == 150_000 and owed_kobo(bola) == 40_000
  })
}

test "a withdrawal or a restoring that's repeated under its key doesn't undo a later one" {
  with_two_certificates(_ => {
    keyed = ["out", "in"].map(key => manager().with_header("idempotency-key", key))
    expect keyed[0].post("/certificates/1/withdraw", because("doubt")).status() == 200
    expect keyed[1].post("/certificates/1/restore", "").status() == 200
    expect keyed[0].post("/certificates/1/withdraw", because("doubt")).status() == 200
    expect numbers_in_force() == [1, 2]

    take_back(1)
    expect keyed[1].post("/certificates/1/restore", "").status() == 200
    expect numbers_in_force() == [2]
  })
}
