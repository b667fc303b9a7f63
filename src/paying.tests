// A kiosk pays from its sheet, whatever has happened since that was drawn.
import tasks
import server/scenarios { Reply }
import ./scene {
  ada, balances, bola, chidi, close, created, dayo, december_line, draw, entries_of, is_conflict,
  listed_ids, manager, pay, run_matching, void_receipt, with_bonuses, with_network, withdraw,
}

with scenarios

// Returns the cash that a kiosk is told to hand over.
fn cash(reply: Reply) -> Int {
  expect reply.status() == 200 and reply.text_at("status") == "paid"
  reply.int_at("paid_kobo")
}

test "an entry is paid once, and the next sheet has only what's still due at its kiosk" {
  with_bonuses((a, _) => {
    id = created(draw(a.kiosk))
    expect a.pay_entry(id, ada).body
      == `{"collector_id":1,"name":"Ada","kobo":80000,"paid_kobo":80000,"status":"paid"}`
    expect is_conflict(a.pay_entry(id, ada), "already_paid")
    expect a.pay_entry(id, dayo).status() == 404 and a.pay_entry(id, 99).status() == 404

    closed = close(id)
    expect (closed.int_at("total_kobo"), closed.int_at("paid_kobo")) == (120_000, 80_000)
    expect entries_of(id) == ["Ada 80000 paid 80000", "Bola 39000 released", "Chidi 1000 released"]
    expect listed_ids(manager(), "/sheets/{id}/entries?status=paid", "collector_id") == [ada]
    expect is_conflict(a.pay_entry(id, bola), "sheet_closed")
    expect is_conflict(a.pay_entry(id, ada), "already_paid")
    expect a.pay_entry(id, dayo).status() == 404
    expect close(id).status() == 200

    expect entries_of(created(draw(a.kiosk))) == ["Bola 39000 waiting", "Chidi 1000 waiting"]
    expect balances()[0] == "Ada: earned 130000, paid 80000, owed 50000, held 0"
  })
}

test "a sheet's payout is listed with its sheet and no reference, and counts in the balance" {
  with_bonuses((a, _) => {
    id = created(draw(a.kiosk))
    direct = pay("P-1", 50_000, ada)
    expect direct.text_at("reference") == "P-1" and not direct.contains("sheet_id")
    expect cash(a.pay_entry(id, ada)) == 80_000

    listed = manager().get("/payouts?sheet_id={id}")
    expect listed.int_at("items.size") == 1 and not listed.contains(`"reference"`)
    expect ["sheet_id", "collector_id", "kobo"].map(field => listed.int_at("items.0.{field}"))
      == [id, ada, 80_000]
    expect listed_ids(manager(), "/payouts?collector_id={ada}", "kobo") == [50_000, 80_000]
    expect listed_ids(manager(), "/balances", "collector_id") == [bola, chidi]
  })
}

test "a kiosk may pay, out of a bonus from elsewhere, a due that was once paid directly" {
  with_network(a => {
    b = a.add_second_kiosk()
    _ = [a.deliver_in_december(100_000), created(a.order([december_line(150_000)]))]
    expect run_matching() == [(1, 1, 100_000)] and pay("P-1", 100_000, ada).status() == 201
    _ = b.deliver_in_december(50_000)
    expect run_matching() == [(2, 2, 50_000)]

    drawn = draw(a.kiosk)
    expect drawn.int_at("total_kobo") == 50_000 and is_conflict(draw(b.kiosk), "nothing_owed")
    expect cash(a.pay_entry(created(drawn), ada)) == 50_000
  })
}

test "an entry doesn't grow when another sheet releases its money" {
  with_bonuses((a, b) => {
    expect pay("P-1", 70_000, ada).status() == 201
    (theirs, ours) = (created(draw(b.kiosk)), created(draw(a.kiosk)))
    expect close(theirs).status() == 200
    expect cash(a.pay_entry(ours, ada)) == 10_000
  })
}

test "an entry is paid no more than is still due at its kiosk" {
  with_bonuses((a, b) => {
    (id, _) = (created(draw(a.kiosk)), created(draw(b.kiosk)))
    expect withdraw(1, retire: false).status() == 200
    expect cash(a.pay_entry(id, ada)) == 20_000
    expect balances()[0] == "Ada: earned 70000, paid 20000, owed 50000, held 50000"
    expect is_conflict(a.pay_entry(id, bola), "not_owed")
    expect entries_of(id) == ["Ada 80000 paid 20000", "Bola 39000 waiting", "Chidi 1000 waiting"]

    expect run_matching() == [(4, 1, 100_000)]
    expect cash(a.pay_entry(id, bola)) == 39_000
    expect is_conflict(a.pay_entry(id, ada), "already_paid")
    expect close(id).int_at("paid_kobo") == 59_000
    expect entries_of(created(draw(a.kiosk))) == ["Ada 60000 waiting", "Chidi 1000 waiting"]
  })
}

test "an entry is paid no more than its collector is still owed" {
  with_bonuses((a, b) => {
    (ours, theirs) = (created(draw(a.kiosk)), created(draw(b.kiosk)))
    expect cash(a.pay_entry(ours, ada)) == 80_000
    expect withdraw(3, retire: false).status() == 200
    expect cash(b.pay_entry(theirs, ada)) == 30_000
    expect void_receipt(1).status() == 200
    expect balances() == [
      "Ada: earned 50000, paid 110000, owed -60000, held 0",
      "Bola: earned 0, paid 0, owed 0, held 39000",
      "Chidi: earned 0, paid 0, owed 0, held 1000",
    ]

    expect close(ours).status() == 200 and is_conflict(a.pay_entry(ours, bola), "sheet_closed")
  })
}

test "a payment isn't lowered by what another sheet holds, or refused by the minimum" {
  with_bonuses((a, b) => {
    expect pay("P-1", 40_000, ada).status() == 201
    (ours, theirs) = (created(draw(a.kiosk, min_kobo: 80_000)), created(draw(b.kiosk)))
    expect entries_of(theirs) == ["Ada 10000 waiting"]
    expect withdraw(2, retire: false).status() == 200
    expect cash(a.pay_entry(ours, ada)) == 40_000
    expect is_conflict(b.pay_entry(theirs, ada), "not_owed")
  })
}

test "only a sheet's own kiosk pays from it" {
  with_bonuses((a, b) => {
    id = created(draw(a.kiosk))
    expect b.pay_entry(id, ada).status() == 404
    for client in [manager(), a.recycler.client, a.sponsor.client] {
      expect client.post("/sheets/{id}/pay", `{"collector_id":1}`).status() == 403
    }

    expect cash(a.pay_entry(id, ada)) == 80_000 and b.pay_entry(id, ada).status() == 404
    for path in ["/payouts?sheet_id={id}", "/bonuses", "/collectors/{ada}/balance"] {
      expect a.kiosk.client.get(path).status() == 403
    }
  })
}

test "a kiosk that lost its reply can ask again under the same key" {
  with_bonuses((a, _) => {
    id = created(draw(a.kiosk))
    kiosk = a.kiosk.client.with_header("idempotency-key", "ada")
    for _ in 0..2 {
      expect cash(kiosk.post("/sheets/{id}/pay", `{"collector_id":1}`)) == 80_000
    }

    expect listed_ids(manager(), "/payouts", "kobo") == [80_000]
  })
}

test "when paying twice races with closing, the closing counts whatever was paid" {
  set_time_limit(120s)
  with_bonuses((a, _) => {
    id = created(draw(a.kiosk))
    replies = simulate(only: [], () => tasks.map_index(3, i => if i < 2 {
      a.pay_entry(id, bola)
    } else {
      close(id)
    }))

    paid = replies[..2].count(reply => reply.status() == 200)
    refusal = if paid == 0 { "sheet_closed" } else { "already_paid" }
    expect paid <= 1 and replies[..2].count(reply => is_conflict(reply, refusal)) == 2 - paid
    expect replies[2].int_at("paid_kobo") == paid * 39_000
    expect manager().get("/sheets/{id}").body == replies[2].body
  })
}

test "two kiosks that pay at once give a collector no more than they're owed" {
  set_time_limit(120s)
  with_bonuses((a, b) => {
    expect pay("P-1", 30_000, ada).status() == 201
    (theirs, ours) = (created(draw(b.kiosk)), created(draw(a.kiosk)))
    expect withdraw(1, retire: false).status() == 200
    (first, second) = simulate(
      only: [],
      () => tasks.all(() => a.pay_entry(ours, ada), () => b.pay_entry(theirs, ada)),
    )

    expect if first.status() == 200 {
      (cash(first), cash(second)) == (20_000, 20_000)
    } else {
      is_conflict(first, "not_owed") and cash(second) == 40_000
    }
  })
}
