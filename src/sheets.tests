import tasks
import server/scenarios
import ./scene {
  ada, balances, bola, chidi, close, created, dayo, draw, entries_of, is_conflict, listed_ids,
  manager, pay, with_bonuses,
}

with scenarios

test "a sheet has each collector's due at its kiosk, and holds that money" {
  with_bonuses((a, b) => {
    drawn = draw(a.kiosk, min_kobo: 5000)
    id = created(drawn)
    expect drawn.int_at("kiosk_id") == a.kiosk.id and drawn.text_at("status") == "open"
    expect drawn.int_at("total_kobo") == 119_000
    expect entries_of(id) == ["Ada 80000 waiting", "Bola 39000 waiting"]
    expect balances() == [
      "Ada: earned 130000, paid 0, owed 130000, held 80000",
      "Bola: earned 39000, paid 0, owed 39000, held 39000",
      "Chidi: earned 1000, paid 0, owed 1000, held 0",
    ]

    expect is_conflict(draw(a.kiosk), "sheet_open")
    expect is_conflict(draw(a.kiosk, min_kobo: Int.max_value()), "sheet_open")
    expect is_conflict(draw(b.kiosk, min_kobo: 50_001), "nothing_owed")
    expect entries_of(created(draw(b.kiosk, min_kobo: 50_000))) == ["Ada 50000 waiting"]
  })
}

test "an entry is lowered by a direct payout, and by what another sheet holds" {
  with_bonuses((a, b) => {
    expect pay("P-1", 70_000, ada).status() == 201
    expect entries_of(created(draw(b.kiosk))) == ["Ada 50000 waiting"]
    expect entries_of(created(draw(a.kiosk)))
      == ["Ada 10000 waiting", "Bola 39000 waiting", "Chidi 1000 waiting"]
  })
}

test "a sheet is drawn for a kiosk, with a minimum of at least a kobo" {
  with_bonuses((a, _) => {
    for (field, reply) in [
      ("kiosk_id", draw(a.sponsor)),
      ("kiosk_id", draw(a.recycler)),
      ("kiosk_id", manager().post("/sheets", `{"kiosk_id":99}`)),
      ("min_kobo", draw(a.kiosk, min_kobo: 0)),
    ] {
      expect reply.status() == 400 and reply.text_at("field") == field
    }
  })
}

test "sheets and their entries are filtered and paged" {
  with_bonuses((a, b) => {
    (first, second) = (created(draw(a.kiosk)), created(draw(b.kiosk)))
    expect listed_ids(manager(), "/sheets?status=open") == [first, second]
    expect listed_ids(manager(), "/sheets?status=closed").is_empty()
    expect listed_ids(manager(), "/sheets?kiosk_id={b.kiosk.id}") == [second]
    next_sheet = manager().get("/sheets?limit=1").text_at("next")
    expect listed_ids(manager(), "/sheets?after={next_sheet}") == [second]

    (kiosk, path) = (a.kiosk.client, "/sheets/{first}/entries")
    expect listed_ids(kiosk, "{path}?limit=2", "collector_id") == [ada, bola]
    next = kiosk.get("{path}?limit=2").text_at("next")
    expect listed_ids(kiosk, "{path}?after={next}", "collector_id") == [chidi]
    expect listed_ids(kiosk, "{path}?collector_id={bola}", "collector_id") == [bola]
    expect listed_ids(kiosk, "{path}?collector_id={dayo}", "collector_id").is_empty()
  })
}

test "a kiosk reads only its own sheets, and only the manager draws one" {
  with_bonuses((a, b) => {
    id = created(draw(a.kiosk))
    expect listed_ids(a.kiosk.client, "/sheets") == [id]
    for path in ["/sheets", "/sheets?kiosk_id={a.kiosk.id}"] {
      expect listed_ids(b.kiosk.client, path).is_empty()
    }

    for path in ["/sheets/{id}", "/sheets/{id}/entries"] {
      expect a.kiosk.client.get(path).body == manager().get(path).body
      expect b.kiosk.client.get(path).status() == 404
    }

    expect manager().get("/sheets/99/entries").status() == 404
    for party in [a.kiosk, a.recycler, a.sponsor] {
      expect party.client.post("/sheets", "\{\"kiosk_id\":{b.kiosk.id}}").status() == 403
      expect party.client.get("/balances").status() == 403
    }

    for party in [a.recycler, a.sponsor] {
      for path in ["/sheets", "/sheets/{id}", "/sheets/{id}/entries", "/sheets/99"] {
        expect party.client.get(path).status() == 403
      }
    }
  })
}

test "a direct payout can't take held money" {
  with_bonuses((a, b) => {
    _ = created(draw(a.kiosk))
    expect is_conflict(pay("P-1", 130_001, ada), "not_owed")
    for kobo in [130_000, 50_001] { expect is_conflict(pay("P-1", kobo, ada), "held") }
    expect pay("P-1", 50_000, ada).status() == 201
    expect is_conflict(pay("P-1", 50_000, ada), "reference_taken")
    expect is_conflict(draw(b.kiosk), "nothing_owed")
  })
}

test "when a drawing races with a direct payout, only one of them gets the money" {
  set_time_limit(120s)
  with_bonuses((a, _) => {
    (drawn, paid) =
      simulate(only: [], () => tasks.all(() => draw(a.kiosk), () => pay("P-1", 130_000, ada)))

    has_ada = listed_ids(manager(), "/sheets/{created(drawn)}/entries", "collector_id").has(ada)
    if has_ada {
      expect is_conflict(paid, "held") and drawn.int_at("total_kobo") == 120_000
    } else {
      expect paid.status() == 201 and drawn.int_at("total_kobo") == 40_000
    }
  })
}

test "sheets that are drawn at once don't hold the same money, or leave a kiosk with two" {
  set_time_limit(120s)
  with_bonuses((a, b) => {
    expect pay("P-1", 40_000, ada).status() == 201
    kiosks = [a.kiosk, a.kiosk, b.kiosk]
    replies = simulate(only: [], () => tasks.map_index(3, i => draw(kiosks[i])))
    expect replies[..2].count(reply => is_conflict(reply, "sheet_open")) == 1
    expect replies.count(reply => reply.status() == 201) == 2
    expect balances()[0] == "Ada: earned 130000, paid 40000, owed 90000, held 90000"
  })
}

test "closing a sheet releases its money for a later one, and a repeat changes nothing" {
  with_bonuses((a, b) => {
    id = created(draw(a.kiosk))
    for party in [a.kiosk, b.kiosk, a.recycler, a.sponsor] {
      expect party.client.post("/sheets/{id}/close", "").status() == 403
    }

    closed = close(id)
    expect closed.status() == 200 and closed.text_at("status") == "closed"
    expect entries_of(id) == ["Ada 80000 released", "Bola 39000 released", "Chidi 1000 released"]
    expect listed_ids(manager(), "/sheets/{id}/entries?status=waiting", "collector_id").is_empty()
    expect pay("P-1", 39_000, bola).status() == 201

    next = created(draw(a.kiosk))
    again = close(id)
    expect again.status() == 200 and again.body == closed.body
    expect entries_of(next) == ["Ada 80000 waiting", "Chidi 1000 waiting"]
    expect listed_ids(a.kiosk.client, "/sheets?status=closed") == [id]
    expect close(99).status() == 404
  })
}

test "a collector who has more held than they're owed doesn't stop others being paid" {
  with_bonuses((a, b) => {
    _ = created(draw(b.kiosk))
    expect pay("P-1", 80_000, ada).status() == 201
    expect scene.withdraw(2, retire: false).status() == 200
    expect balances()[0] == "Ada: earned 80000, paid 80000, owed 0, held 50000"
    expect pay("P-2", 1000, chidi).status() == 201
    expect entries_of(created(draw(a.kiosk))) == ["Bola 39000 waiting"]
  })
}
