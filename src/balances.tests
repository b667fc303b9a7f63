import server/scenarios
import ./scene { ada, balances, bola, chidi, dayo, manager, owed_kobo, pay, with_bonuses, withdraw }

with scenarios

test "everyone who is owed something is listed, by id and a page at a time" {
  with_bonuses((_, _) => {
    expect balances() == [
      "Ada: earned 130000, paid 0, owed 130000, held 0",
      "Bola: earned 39000, paid 0, owed 39000, held 0",
      "Chidi: earned 1000, paid 0, owed 1000, held 0",
    ]

    first = manager().get("/balances?limit=2")
    expect first.int_at("items.size") == 2 and first.int_at("items.1.collector_id") == bola
    rest = manager().get("/balances?limit=2&after={first.text_at("next")}")
    expect rest.int_at("items.size") == 1 and rest.int_at("items.0.collector_id") == chidi
    expect owed_kobo(dayo) == 0
  })
}

test "someone who has been paid too much is listed, and someone who is settled isn't" {
  with_bonuses((_, _) => {
    expect pay("P-1", 130_000, ada).status() == 201 and pay("P-2", 39_000, bola).status() == 201
    expect withdraw(3, retire: false).status() == 200
    expect balances() == [
      "Ada: earned 110000, paid 130000, owed -20000, held 0",
      "Chidi: earned 1000, paid 0, owed 1000, held 0",
    ]
  })
}
