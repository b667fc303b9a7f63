import server/scenarios { move_clock }
import ./scene { Purchase, created, is_conflict, manager, with_network }

with scenarios

test "a slip is recorded once, until it's voided" {
  with_network(network => {
    (kiosk, rival) = (network.kiosk.client, network.add_second_kiosk().kiosk.client)
    purchase = Purchase { reference: "A-1", grams: 5000 }
    id = created(kiosk.post("/slips", json.encode(purchase)))

    again = json.encode(Purchase { ..purchase, reference: "a-1" })
    expect is_conflict(kiosk.post("/slips", again), "reference_taken")
    expect rival.post("/slips", again).status() == 201

    expect kiosk.post("/slips/{id}/void", "").text_at("status") == "void"
    expect kiosk.post("/slips/{id}/void", "").text_at("status") == "void"
    expect kiosk.post("/slips", again).status() == 201
    expect kiosk.get("/slips").int_at("items.size") == 2
    expect kiosk.get("/slips?status=loose").int_at("items.size") == 1
  })
}

test "punctuation counts in a reference, and case doesn't" {
  with_network(network => {
    replies = ["A-1", "A/1", "A1", "A-01", "a/1"].map(reference => {
      network.kiosk.client.post("/slips", json.encode(Purchase { reference, grams: 1000 }))
    })

    expect replies[..4].all(reply => reply.status() == 201)
    expect is_conflict(replies[4], "reference_taken")
  })
}

test "the manager can tell a slip that was entered long after its day" {
  with_network(network => {
    _ = network.buy(5000, purchased_on: "2026-06-01")
    expect manager().get("/slips").text_at("items.0.recorded_at").starts_with("2027-03-01T09:")
  })
}

test "a slip with an impossible field is refused" {
  with_network(network => {
    good = Purchase { reference: "A-1", grams: 5000 }
    for (field, bad) in [
      ("grams", Purchase { ..good, grams: 0 }),
      ("grams", Purchase { ..good, grams: 10_000_001 }),
      ("paid_kobo", Purchase { ..good, paid_kobo: -1 }),
      ("paid_kobo", Purchase { ..good, paid_kobo: 10_000_000_001 }),
      ("material", Purchase { ..good, material: "glass" }),
      ("collector_id", Purchase { ..good, collector_id: 99 }),
      ("reference", Purchase { ..good, reference: "A-1 " }),
      ("reference", Purchase { ..good, reference: "A".repeat(61) }),
      ("purchased_on", Purchase { ..good, purchased_on: "1999-12-31" }),
      ("purchased_on", Purchase { ..good, purchased_on: "2027-02-30" }),
      ("purchased_on", Purchase { ..good, purchased_on: "0000-02-15" }),
      ("purchased_on", Purchase { ..good, purchased_on: "9999-12-31" }),
    ] {
      refusal = network.kiosk.client.post("/slips", json.encode(bad))
      expect refusal.status() == 400 and refusal.text_at("field") == field
    }
  })
}

test "a slip may be from the first day of 2000, and have a reference of 60 letters" {
  with_network(network => {
    for purchase in [
      Purchase { reference: "A-1", grams: 1000, purchased_on: "2000-01-01" },
      Purchase { reference: "A".repeat(60), grams: 1000 },
    ] {
      expect network.kiosk.client.post("/slips", json.encode(purchase)).status() == 201
    }
  })
}

test "a new day starts at midnight in Lagos, an hour before it does in UTC" {
  with_network(network => {
    body = json.encode(Purchase { reference: "A-1", grams: 5000, purchased_on: "2027-03-02" })
    move_clock(13h + 55m)
    expect network.kiosk.client.post("/slips", body).status() == 400
    move_clock(10m)
    expect network.kiosk.client.post("/slips", body).status() == 201
  })
}

test "only a kiosk records slips, and only it and the manager see them" {
  with_network(network => {
    id = network.buy(5000)
    rival = network.add_second_kiosk().kiosk.client
    expect rival.get("/slips").int_at("items.size") == 0
    expect rival.post("/slips/{id}/void", "").status() == 404
    expect manager().get("/slips").int_at("items.size") == 1

    body = json.encode(Purchase { reference: "A-1", grams: 5000 })
    expect manager().post("/slips", body).status() == 403
    for party in [network.recycler, network.sponsor] {
      expect party.client.get("/slips").status() == 403
      expect party.client.post("/slips", body).status() == 403
    }
  })
}
