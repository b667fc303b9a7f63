import server/scenarios
import ./scene { add_area, add_kiosk, add_party, manager, named, with_server }

with scenarios

test "kiosks share one register of collectors, which recyclers and sponsors can't see" {
  with_server(() => {
    area_id = add_area("Ikeja")
    (a, b) = (add_kiosk("Kiosk A", area_id), add_kiosk("Kiosk B", area_id))
    expect a.client.post("/collectors", named("Ọláolúwa")).status() == 201
    expect b.client.get("/collectors").text_at("items.0.name") == "Ọláolúwa"
    expect manager().get("/collectors").int_at("items.size") == 1

    for party in [add_party("Mill", "recycler"), add_party("Cola", "sponsor")] {
      expect party.client.get("/collectors").status() == 403
      expect party.client.post("/collectors", named("Chidi")).status() == 403
    }
  })
}

test "a name has up to 100 characters, however many bytes they take" {
  with_server(() => {
    expect manager().post("/collectors", named("\u{1ecd}".repeat(100))).status() == 201
    refusal = manager().post("/collectors", named("\u{1ecd}".repeat(101)))
    expect refusal.status() == 400 and refusal.text_at("field") == "name"
  })
}
