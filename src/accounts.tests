import server/scenarios { TestClient, anonymous, run_command, start }
import ./scene {
  add_area, add_kiosk, add_party, is_conflict, manager, with_network, with_server,
  with_stopped_server, with_token,
}

with scenarios

test "a new token ends the last one, and a revoked one ends at once" {
  with_server(() => {
    cola = add_party("Cola", "sponsor")
    expect cola.client.get("/areas").status() == 200
    expect anonymous().get("/areas").status() == 401

    renewed = with_token("Cola", manager().post("/accounts/{cola.id}/token", "").text_at("token"))
    expect cola.client.get("/areas").status() == 401
    expect renewed.get("/areas").status() == 200

    expect manager().delete("/accounts/{cola.id}/token").status() == 204
    expect renewed.get("/areas").status() == 401
    expect manager().post("/accounts/99/token", "").status() == 404
  })
}

test "only a manager manages accounts and areas" {
  with_server(() => {
    kiosk = add_kiosk("Kiosk A", add_area("Ikeja"))
    for party in [kiosk, add_party("Mill", "recycler"), add_party("Cola", "sponsor")] {
      expect party.client.get("/accounts").status() == 403
      expect party.client.post("/accounts", `{"name":"Me","role":"manager"}`).status() == 403
      expect party.client.post("/accounts/1/token", "").status() == 403
      expect party.client.delete("/accounts/1/token").status() == 403
      expect party.client.post("/areas", `{"name":"Epe"}`).status() == 403
    }

    expect add_party("Deputy", "manager").client.get("/accounts").int_at("items.size") == 5
  })
}

test "a kiosk, and only a kiosk, stands in a known area" {
  with_server(() => {
    _ = add_area("Ikeja")
    for body in [
      `{"name":"A","role":"kiosk"}`,
      `{"name":"A","role":"kiosk","area_id":2}`,
      `{"name":"A","role":"sponsor","area_id":1}`,
    ] {
      refusal = manager().post("/accounts", body)
      expect refusal.status() == 400 and refusal.text_at("field") == "area_id"
    }
  })
}

test "the first manager's token is a setting, which no route replaces or revokes" {
  with_server(() => {
    deputy = add_party("Deputy", "manager")
    for client in [deputy.client, manager()] {
      for refusal in [client.delete("/accounts/1/token"), client.post("/accounts/1/token", "")] {
        expect is_conflict(refusal, "token_is_a_setting") and refusal.contains("ADMIN_TOKEN")
      }
    }

    expect manager().delete("/accounts/{deputy.id}/token").status() == 204
    expect deputy.client.get("/areas").status() == 401
  })
}

test "changing ADMIN_TOKEN ends the first manager's old token, and no other" {
  with_network(network => {
    start(["ADMIN_TOKEN=another-token-for-the-first-manager"])
    expect manager().get("/accounts").status() == 401
    expect with_token("new", "another-token-for-the-first-manager").get("/accounts").status() == 200
    expect network.kiosk.client.get("/slips").status() == 200
  })
}

test "the server doesn't start without an ADMIN_TOKEN of 16 bytes" {
  setting = each("", "ADMIN_TOKEN={"x".repeat(15)}")
  with_stopped_server(() => {
    ended = run_command(setting)
    expect ended.exit_code == 2 and ended.stderr.contains("ADMIN_TOKEN")
  })
}

test "a token never signs in again once a manager is told that it's revoked or replaced" {
  (id, key) = (each(1..=3), each("", "one-key"))
  with_server(() => {
    (deputy, cola) = (add_party("Deputy", "manager"), add_party("Cola", "sponsor"))
    first_holders = [manager(), deputy.client, cola.client]
    var holders: List<TestClient> = [first_holders[id - 1]]
    caller = if key == "" { manager() } else { manager().with_header("idempotency-key", key) }
    for revokes in [true, false, false, true, true] {
      path = "/accounts/{id}/token"
      reply = if revokes { caller.delete(path) } else { caller.post(path, "") }
      if reply.status() >= 300 {
        expect id == 1
        continue
      }

      for holder in holders { expect holder.get("/areas").status() == 401 }
      if not revokes { holders.push(with_token("holder", reply.text_at("token"))) }
    }
  })
}
