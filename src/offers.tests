import keys
import server/scenarios
import ./scenes { add_household, keeper, offer, with_wedding }

with scenarios, Keys, keys.KeyChecks = scenes.fake_keys()

test "only its own household sees or withdraws an offer" {
  with_wedding(wedding => {
    (fifita, tupou) = (add_household("Fifita"), add_household("Tupou"))
    id = offer(fifita, "Ngatu", 50, travel_days: 10)
    expect fifita.get("/offers").text_at("items.0.kind") == "ngatu"
    expect fifita.get("/offers").text_at("items.0.ready_on") == "2027-03-01"

    expect tupou.get("/offers").int_at("items.size") == 0
    expect tupou.delete("/offers/{id}").status() == 404
    for other in [wedding.elder, keeper()] {
      expect other.get("/offers").status() == 403 and other.delete("/offers/{id}").status() == 403
    }

    expect fifita.delete("/offers/{id}").status() == 204
    expect fifita.get("/offers").int_at("items.size") == 0
  })
}

test "an offer needs a listed kind, a size and a travel time" {
  with_wedding(_ => {
    fifita = add_household("Fifita")
    for body in [
      `{"kind":"silk","size":5,"travel_days":1}`,
      `{"kind":"kie","size":0,"travel_days":1}`,
      `{"kind":"kie","size":5,"travel_days":-1}`,
      `{"kind":"kie","size":5}`,
    ] {
      expect fifita.post("/offers", body).status() == 400
    }
  })
}

test "a retry doesn't offer an item twice, even if a reply is lost" {
  with_wedding(_ => {
    fifita = add_household("Fifita").with_header("idempotency-key", "k")
    body = `{"kind":"kie","size":20,"travel_days":1}`
    _ = simulate(only: [:lost_reply], () => fifita.post("/offers", body))
    expect fifita.post("/offers", body).status() == 201
    expect fifita.get("/offers").int_at("items.size") == 1
  })
}
