// Two requests that overlap have to end as if one had come before the other.
import tasks
import server/scenarios { set_peer, wait }
import server/test_db
import ./scene {
  Network, Wanted, ada, cancel_order, created, draw, manager, void_receipt, with_bonuses,
}

with scenarios

// Besides the bonuses, Ada has been paid 30,000 and has an entry of 50,000 on B's sheet. A has the
// loose slip 8 and the waiting bale 4, and bale 5 is free. Only bale 4 fits order 2, and both fit
// order 3.
fn with_work_to_do(steps: fn(Network, Network)) {
  with_bonuses((a, b) => {
    _ = [created(scene.pay("P-1", 30_000, ada)), created(draw(b.kiosk))]
    _ = [created(a.bundle([a.buy(1000, purchased_on: "2027-02-10")])), a.deliver(1000, 1000)]
    expect a.buy(1000) == 8
    _ = created(a.order([Wanted { grams: 1000, last_day: "2027-02-10" }]))
    _ = created(a.order([Wanted { grams: 2000 }]))
    steps(a, b)
  })
}

type Request =
  | void_slip
  | bundle
  | unbundle
  | receive
  | run
  | cancel
  | withdraw
  | void_receipt
  | pay_directly
  | draw
  | pay_entry
  | close

// Returns the reply's status, and its code if it's a conflict.
fn Request.send(self, a: Network, b: Network) -> Text {
  reply = match self {
    :void_slip => a.kiosk.client.post("/slips/8/void", "")
    :bundle => a.bundle([8])
    :unbundle => a.kiosk.client.post("/bales/4/unbundle", "")
    :receive => a.receive(4, 1000)
    :run => manager().post("/matching", "")
    :cancel => cancel_order(3)
    :withdraw => scene.withdraw(1, retire: false)
    :void_receipt => void_receipt(2)
    :pay_directly => scene.pay("P-2", 50_000, ada)
    :draw => draw(a.kiosk)
    :pay_entry => b.pay_entry(1, ada)
    :close => scene.close(1)
  }

  if reply.status() == 409 { reply.text_at("code") } else { "{reply.status()}" }
}

fn saved_rows() -> List<List<Text?>> {
  test_db.rows("""
    select concat_ws(' ', 'slip', id, status, bale_id) from slip
    union all select concat_ws(' ', 'bale', id, status, certified_grams) from bale
    union all select concat_ws(' ', 'certificate', number, status, bale_id, line_id) from certificate
    union all select concat_ws(' ', 'entry', sheet_id, collector_id, kobo) from sheet_entry
    union all select concat_ws(' ', 'payout', sheet_id, collector_id, kobo) from payout
    order by 1
    """)
}

const round_trip = 100ms

// Both replies, and the rows afterward.
type Ending = (Text, Text, List<List<Text?>>)

// Sends the second request this long after the first, or before it if that's negative.
fn ending(first: Request, second: Request, lag: Duration) -> Ending {
  var result: Ending = ("", "", [])
  with_work_to_do((a, b) => {
    set_peer("sql", :slow(round_trip))

    // This opens more connections, or the second request would wait for the first one's.
    _ = tasks.map_index(20, _ => manager().get("/orders").status())
    (one, other) = tasks.all(
      () => {
        wait(max(0s - lag, 0s))
        first.send(a, b)
      },
      () => {
        wait(max(lag, 0s))
        second.send(a, b)
      },
    )

    result = (one, other, saved_rows())
  })

  result
}

test "requests that overlap end as they would one after the other" {
  set_time_limit(120s)
  (first, second) = each<(Request, Request)>(
    (:bundle, :void_slip),
    (:receive, :unbundle),
    (:receive, :run),
    (:run, :cancel),
    (:withdraw, :pay_directly),
    (:draw, :withdraw),
    (:pay_entry, :void_receipt),
    (:pay_entry, :pay_entry),
    (:pay_entry, :close),
  )

  in_order = [ending(first, second, 10s), ending(first, second, 0s - 10s)]
  for trips in -2..=8 {
    expect in_order.has(ending(first, second, round_trip * trips + 10ms))
  }
}
