// Requests that overlap have to end as if one had come before the other, and the manager's long
// ones mustn't lose to kiosks' short ones.
import tasks
import server/scenarios { Reply, set_peer, wait }
import server/test_db
import ./scene {
  Network, Wanted, ada, add_collector, bola, cancel_order, close, created, draw, manager,
  new_reference, pay, void_receipt, with_bonuses, withdraw,
}

with scenarios

type Request =
  | void_slip(id: Int)
  | bundle(slip_id: Int)
  | unbundle(bale_id: Int)
  | receive(bale_id: Int)
  | order
  | run
  | cancel_order(id: Int)
  | withdraw(number: Int, retire: Bool)
  | void_receipt(id: Int)
  | pay_directly(collector_id: Int, kobo: Int)
  | draw
  | pay_entry(sheet_id: Int)
  | close(sheet_id: Int)

// Returns the reply's status, or its code if it's a conflict. Only `pay_entry` is at kiosk B.
fn Request.send(self, a: Network, b: Network) -> Text {
  reply = match self {
    :void_slip(id) => a.kiosk.client.post("/slips/{id}/void", "")
    :bundle(slip_id) => a.bundle([slip_id])
    :unbundle(bale_id) => a.kiosk.client.post("/bales/{bale_id}/unbundle", "")
    :receive(bale_id) => a.receive(bale_id, 1000)
    :order => a.order(List.filled(3, Wanted { grams: 1 }))
    :run => manager().post("/matching", "")
    :cancel_order(id) => cancel_order(id)
    :withdraw(number, retire) => withdraw(number, retire)
    :void_receipt(id) => void_receipt(id)
    :pay_directly(collector_id, kobo) => pay(new_reference(), kobo, collector_id)
    :draw => draw(a.kiosk)
    :pay_entry(sheet_id) => b.pay_entry(sheet_id, ada)
    :close(sheet_id) => close(sheet_id)
  }

  if reply.status() == 409 { reply.text_at("code") } else { "{reply.status()}" }
}

// ## Two requests that overlap

// Besides the bonuses, Ada has been paid 30,000 and has an entry of 50,000 on B's sheet. A has the
// loose slip 8 and the waiting bale 4, and bale 5 is free. Only bale 4 fits order 2, and both fit
// order 3.
fn with_work_to_do(steps: fn(Network, Network)) {
  with_bonuses((a, b) => {
    _ = [created(pay("P-1", 30_000, ada)), created(draw(b.kiosk))]
    _ = [created(a.bundle([a.buy(1000, purchased_on: "2027-02-10")])), a.deliver(1000, 1000)]
    expect a.buy(1000) == 8
    _ = created(a.order([Wanted { grams: 1000, last_day: "2027-02-10" }]))
    _ = created(a.order([Wanted { grams: 2000 }]))
    steps(a, b)
  })
}

fn saved_rows() -> List<List<Text?>> {
  test_db.rows("""
    select concat_ws(' ', 'slip', id, status, bale_id) from slip
    union all select concat_ws(' ', 'bale', id, status, certified_grams) from bale
    union all select concat_ws(' ', 'certificate', number, status, bale_id, line_id) from certificate
    union all select concat_ws(' ', 'entry', sheet_id, collector_id, kobo) from sheet_entry
    union all select concat_ws(' ', 'payout', sheet_id, collector_id, kobo) from payout
    order by 1
    """)
}

const round_trip = 100ms

// Both replies, and the rows afterward.
type Ending = (Text, Text, List<List<Text?>>)

// Sends the second request this long after the first, or before it if that's negative.
fn ending(first: Request, second: Request, lag: Duration) -> Ending {
  var result: Ending = ("", "", [])
  with_work_to_do((a, b) => {
    set_peer("sql", :slow(round_trip))

    // This opens more connections, or the second request would wait for the first one's.
    _ = tasks.map_index(20, _ => manager().get("/orders").status())
    (one, other) = tasks.all(
      () => {
        wait(max(0s - lag, 0s))
        first.send(a, b)
      },
      () => {
        wait(max(lag, 0s))
        second.send(a, b)
      },
    )

    result = (one, other, saved_rows())
  })

  result
}

test "requests that overlap end as they would one after the other" {
  set_time_limit(120s)
  (first, second) = each<(Request, Request)>(
    (:bundle(8), :void_slip(8)),
    (:receive(4), :unbundle(4)),
    (:receive(4), :run),
    (:run, :cancel_order(3)),
    (:withdraw(1, retire: false), :pay_directly(ada, 50_000)),
    (:draw, :withdraw(1, retire: false)),
    (:pay_entry(1), :void_receipt(2)),
    (:pay_entry(1), :pay_entry(1)),
    (:pay_entry(1), :close(1)),
  )

  in_order = [ending(first, second, 10s), ending(first, second, 0s - 10s)]
  for trips in -2..=8 {
    expect in_order.has(ending(first, second, round_trip * trips + 10ms))
  }
}

// ## The manager works while kiosks do

const payees = 12

// Gives the kiosk a sheet with an entry for each of some new collectors. Returns the sheet's id and
// theirs.
fn Network.start_pay_day(self) -> (Int, List<Int>) {
  ids = List.filled_by(payees, n => add_collector("No. {n}"))
  _ = @deliver_slips(ids.map(id => @buy(1000, id)), 1000 * payees)
  _ = created(@order([Wanted { grams: 1000 * payees }]))
  expect scene.run_matching().size == 1
  (created(draw(@kiosk)), ids)
}

// The database is so far away that any request takes seconds, as a large one does on a near
// database.
test "however long the manager's work takes, kiosks don't make it fail, and nor does theirs" {
  set_time_limit(120s)
  request = each<Request>(
    :run,
    :void_receipt(1),
    :draw,
    :withdraw(3, retire: true),
    :pay_directly(bola, 1),
    :order,
  )

  with_bonuses((a, b) => {
    (sheet_id, payee_ids) = b.start_pay_day()
    _ = [a.deliver(1000, 1000), created(a.order([Wanted { grams: 1000 }]))]

    set_peer("sql", :slow(400ms))
    (status, _, _) = tasks.all(
      () => request.send(a, b),
      () => for id in payee_ids { expect b.pay_entry(sheet_id, id).status() == 200 },
      () => for _ in 0..5 { _ = b.deliver(1000, 1000) },
    )

    expect status == "200" or status == "201"
  })
}

// Returns how many round trips to the database a request waits for.
fn round_trips(request: fn() -> Reply) -> Int {
  set_peer("sql", :slow(10ms))
  start = Clock.monotonic()
  expect request().status() < 300
  taken = Clock.monotonic() - start
  set_peer("sql", :ok)
  taken.ms() / 10
}

test "the manager's largest requests keep kiosks waiting for only a few round trips" {
  scene.with_network(network => {
    _ = network.deliver(1000, 1000)
    lines = List.filled(100, Wanted { grams: 1 })
    trips = [
      round_trips(() => network.order(lines)),
      round_trips(() => manager().post("/matching", "")),
      round_trips(() => draw(network.kiosk)),
      round_trips(() => void_receipt(1)),
    ]

    // A statement takes two the first time that it's sent.
    expect trips.filter(count => count > 30) == []
  })
}
