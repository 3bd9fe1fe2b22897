import keys
import server/scenarios { day, kill, start, wait }
import ./scenes { a_mat, add_gathering, add_household, keeper, offer, with_wedding, with_worths }

with scenarios, Keys, keys.KeyChecks = scenes.fake_keys()

test "being asked for one occasion sends a household to the back for the next, even if it declines" {
  with_wedding(wedding => {
    funeral = add_gathering("Funeral")
    _ = wedding.need(`{"wanted":{"kind":"ngatu","size":10},"quantity":2}`)
    _ = funeral.need(`{"wanted":{"kind":"kie","size":20},"quantity":3}`)
    (fifita, tupou, vea) = (add_household("Fifita"), add_household("Tupou"), add_household("Vea"))
    for household in [fifita, tupou, vea] { _ = offer(household, "kie", 20) }

    _ = wedding.ask([(offer(tupou, "ngatu", 10), 1)])
    expect tupou.post("/asks/1/promise", "").status() == 200
    wait(1m)
    _ = wedding.ask([(offer(fifita, "ngatu", 10), 1)])
    expect fifita.post("/asks/2/decline", "").status() == 204

    expect funeral.proposed() == ["Vea kie 20", "Tupou kie 20", "Fifita kie 20"]
    expect funeral.proposal().json_at("asks.0.household")
      == `{"id":6,"name":"Vea","last_asked":null,"recent_gifts":0,"recent_worth":0}`
  })
}

test "of households that were asked together, the one that gave more rests, for two years" {
  with_wedding(wedding => {
    _ = wedding.need(`{"wanted":{"kind":"ngatu","size":10},"quantity":3}`)
    (fifita, tupou) = (add_household("Fifita"), add_household("Tupou"))
    _ = wedding.ask([fifita, fifita, tupou].map(household => (offer(household, "ngatu", 10), 1)))
    for (household, id) in [(fifita, 1), (fifita, 2), (tupou, 3)] {
      expect household.post("/asks/{id}/promise", "").status() == 200
    }

    expect wedding.step(1, "receive").status() == 204
    jubilee = scenes.Gathering {
      ..wedding,
      path: scenes.announce(wedding.elder, "Jubilee", "2030-01-01"),
    }

    _ = jubilee.need(a_mat)
    for household in [fifita, tupou] { _ = offer(household, "kie", 20) }

    // The wedding is 103 days off. Time passes quickest while the server is stopped.
    for (days, first) in [(103 + 730, "Tupou"), (1, "Fifita")] {
      kill()
      wait(day * days)
      start([])
      expect jubilee.proposed() == ["{first} kie 20"]
    }
  })
}

test "only elders see the households' standings" {
  with_wedding(wedding => {
    for other in [add_household("Fifita"), keeper()] {
      expect other.get("/households").status() == 403
    }

    expect wedding.elder.get("/households").json_at("items")
      == `[{"id":3,"name":"Fifita","last_asked":null,"recent_gifts":0,"recent_worth":0}]`
  })
}

test "a household sees its own standing, and no other account has one" {
  with_worths((wedding, ana, sela) => {
    wedding.record_gift(ana, "ngatu", 50)
    _ = wedding.need(a_mat)
    expect wedding.ask([(offer(sela.client, "kie", 20), 1)]).status() == 201

    listed = wedding.elder.get("/households")
    expect ana.client.get("/standing").body == listed.json_at("items.0")
    expect sela.client.get("/standing").body == listed.json_at("items.1")
    for other in [wedding.elder, keeper()] { expect other.get("/standing").status() == 403 }
  })
}

test "a new worth revalues earlier gifts, however large" {
  with_worths((wedding, ana, _) => {
    for _ in 0..3 { wedding.record_gift(ana, "ngatu", 100_000) }
    expect ana.recent_gifts_and_worth() == (3, 3_000_000)
    wedding.change("/kinds/1", `{"worth":10000}`)
    expect ana.recent_gifts_and_worth() == (3, 3_000_000_000)
  })
}

test "a gift's worth is remembered for just as long as the gift" {
  with_worths((wedding, ana, _) => {
    // These were 730 and 731 days ago.
    add_gathering("Funeral", "2025-03-01").record_gift(ana, "kie", 20)
    add_gathering("Birthday", "2025-02-28").record_gift(ana, "ngatu", 50)
    expect ana.recent_gifts_and_worth() == (1, 100)
  })
}
