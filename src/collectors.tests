import server/scenarios
import ./scene { add_area, add_kiosk, add_party, manager, named, with_server }

with scenarios

test "kiosks share one register of collectors, which recyclers and sponsors can't see" {
  with_server(() => {
    area_id = add_area("Ikeja")
    (ada, bola) = (add_kiosk("Ada", area_id), add_kiosk("Bola", area_id))
    expect ada.client.post("/collectors", named("Ọláolúwa")).status() == 201
    expect bola.client.get("/collectors").text_at("items.0.name") == "Ọláolúwa"
    expect manager().get("/collectors").int_at("items.size") == 1

    for party in [add_party("Mill", "recycler"), add_party("Cola", "sponsor")] {
      expect party.client.get("/collectors").status() == 403
      expect party.client.post("/collectors", named("Chidi")).status() == 403
    }
  })
}
