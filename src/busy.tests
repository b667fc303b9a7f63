// The manager works while kiosks do. The database is so far away that any request takes seconds, as
// a large one does on a near database.
import tasks
import server/scenarios { Reply, set_peer }
import ./scene {
  Network, Wanted, add_collector, created, draw, manager, void_receipt, with_bonuses,
}

with scenarios

const payees = 12

// Gives the kiosk a sheet with an entry for each of some new collectors. Returns the sheet's id and
// theirs.
fn Network.start_pay_day(self) -> (Int, List<Int>) {
  ids = List.filled_by(payees, n => add_collector("No. {n}"))
  _ = @deliver_slips(ids.map(id => @buy(1000, id)), 1000 * payees)
  _ = created(@order([Wanted { grams: 1000 * payees }]))
  expect scene.run_matching().size == 1
  (created(draw(@kiosk)), ids)
}

type Job = run | void | draw | withdraw | pay | order

fn Job.status(self, kiosk: Network) -> Int {
  reply = match self {
    :run => manager().post("/matching", "")
    :void => void_receipt(1)
    :draw => draw(kiosk.kiosk)
    :withdraw => scene.withdraw(3, retire: true)
    :pay => scene.pay("P-1", 1, scene.bola)
    :order => kiosk.order(List.filled(3, Wanted { grams: 1 }))
  }

  reply.status()
}

test "however long the manager's work takes, kiosks don't make it fail, and nor does theirs" {
  set_time_limit(120s)
  job = each(Job.all)
  with_bonuses((a, b) => {
    (sheet_id, payee_ids) = b.start_pay_day()
    _ = [a.deliver(1000, 1000), created(a.order([Wanted { grams: 1000 }]))]

    set_peer("sql", :slow(400ms))
    (status, _, _) = tasks.all(
      () => job.status(a),
      () => for id in payee_ids { expect b.pay_entry(sheet_id, id).status() == 200 },
      () => for _ in 0..5 { _ = b.deliver(1000, 1000) },
    )

    expect status == 200 or status == 201
  })
}

// Returns how many round trips to the database a request waits for.
fn round_trips(request: fn() -> Reply) -> Int {
  set_peer("sql", :slow(10ms))
  start = Clock.monotonic()
  expect request().status() < 300
  taken = Clock.monotonic() - start
  set_peer("sql", :ok)
  taken.ms() / 10
}

test "the manager's largest requests keep kiosks waiting for only a few round trips" {
  scene.with_network(network => {
    _ = network.deliver(1000, 1000)
    lines = List.filled(100, Wanted { grams: 1 })
    trips = [
      round_trips(() => network.order(lines)),
      round_trips(() => manager().post("/matching", "")),
      round_trips(() => draw(network.kiosk)),
      round_trips(() => void_receipt(1)),
    ]

    // A statement takes two the first time that it's sent.
    expect trips.filter(count => count > 30) == []
  })
}
