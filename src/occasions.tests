import keys
import server/scenarios { anonymous }
import ./scenes {
  a_launima, a_mat, add_elder, add_gathering, add_household, announce, at_once, ngatu_by_the_10th,
  offer, offer_for_june, with_server, with_wedding,
}

with scenarios, Keys, keys.KeyChecks = scenes.fake_keys()

test "an elder adds an occasion, and the whole family sees it" {
  with_server(() => {
    (mele, fifita) = (add_elder("Mele"), add_household("Fifita"))
    wedding = announce(mele, "Wedding", "2027-06-12")
    _ = announce(mele, "Birthday", "2026-11-01")
    expect fifita.get(wedding).body
      == `{"id":1,"name":"Wedding","place":"Nukuʻalofa","held_on":"2027-06-12","elder":"Mele","is_canceled":false,"fair_share":null}`

    expect fifita.get("/occasions").text_at("items.1.name") == "Birthday"
    expect fifita.get("/occasions/9").status() == 404
    expect anonymous().get(wedding).status() == 401
  })
}

test "an occasion needs an elder, and a date that could be meant" {
  with_server(() => {
    body = `{"name":"Wedding","place":"Auckland","held_on":"2027-06-12"}`
    expect add_household("Fifita").post("/occasions", body).status() == 403

    mele = add_elder("Mele")
    for bad in ["0027-06-12", "9999-12-31", "2027-02-30"] {
      expect mele.post("/occasions", body.replace("2027-06-12", bad)).status() == 400
    }
  })
}

test "a fair share stays until its elder changes or removes it" {
  with_server(() => {
    (mele, fifita) = (add_elder("Mele"), add_household("Fifita"))
    body = `{"name":"Wedding","place":"Auckland","held_on":"2027-06-12","fair_share":1000000000}`
    expect mele.post("/occasions", body).status() == 201
    expect fifita.get("/occasions").int_at("items.0.fair_share") == 1_000_000_000

    for bad in ["0", "-1", "1.5", "1000000001"] {
      expect mele.post("/occasions", body.replace("1000000000", bad)).status() == 400
      expect mele.patch("/occasions/1", "\{\"fair_share\":{bad}}").status() == 400
    }

    expect add_elder("Sione").patch("/occasions/1", `{"fair_share":1}`).status() == 403
    for (change, shown) in [
      (`{"fair_share":1}`, "1"),
      (`{"name":"Kātoanga","held_on":"2027-07-01"}`, "1"),
      (`{"fair_share":null}`, "null"),
      (`{"fair_share":500}`, "500"),
    ] {
      expect mele.patch("/occasions/1", change).status() == 204
      expect fifita.get("/occasions/1").json_at("fair_share") == shown
    }
  })
}

test "what's needed on the day moves with it, but never ahead of a promise" {
  with_wedding(wedding => {
    _ = wedding.need(a_mat)
    _ = wedding.need(`{"wanted":{"kind":"ngatu","size":10},"needed_by":"2027-04-01"}`)
    fifita = add_household("Fifita")
    _ = wedding.ask([(offer(fifita, "kie", 20, travel_days: 61), 1)])
    expect fifita.post("/asks/1/promise", "").text_at("arrives_on") == "2027-05-01"

    expect wedding.elder.patch(wedding.path, `{"held_on":"2027-04-30"}`).status() == 409
    expect wedding.elder.patch(wedding.path, `{"held_on":"2027-08-01"}`).status() == 204
    expect wedding.needs().text_at("items.0.needed_by") == "2027-08-01"
    expect wedding.needs().text_at("items.1.needed_by") == "2027-04-01"
    expect add_elder("Sione").patch(wedding.path, `{"name":"Mine"}`).status() == 403
  })
}

test "a need keeps its own date when the occasion is moved onto it and on again" {
  with_wedding("2030-06-15", wedding => {
    ngatu = wedding.need(ngatu_by_the_10th)
    _ = wedding.need(a_mat)
    wedding.add_kind("fala", "feet")
    _ = wedding.need(`{"wanted":{"kind":"fala","size":10},"needed_by":"2030-06-15"}`)
    too_late = `{"kind":"ngatu","size":50,"ready_on":"2030-06-13","travel_days":0}`
    expect add_household("Sela").post("/offers", too_late).status() == 201

    wedding.move_to("2030-06-10")
    wedding.change(ngatu, `{"quantity":2}`)
    wedding.move_to("2030-06-20")
    expect wedding.dates() == ["2030-06-10", "2030-06-20", "2030-06-20"]
    expect wedding.proposed().is_empty()
  })
}

test "the date that a need was last given decides whether it moves with the occasion" {
  with_wedding("2030-06-15", wedding => {
    (ngatu, kie) = (wedding.need(ngatu_by_the_10th), wedding.need(a_mat))
    wedding.change(ngatu, `{"needed_by":"2030-06-15"}`)
    wedding.change(kie, `{"needed_by":"2030-06-12"}`)

    wedding.move_to("2030-06-12")
    wedding.move_to("2030-06-20")
    expect wedding.dates() == ["2030-06-20", "2030-06-12"]
  })
}

test "an occasion can't be moved ahead of a need's own date, until that's given as the day itself" {
  with_wedding("2030-06-15", wedding => {
    ngatu = wedding.need(ngatu_by_the_10th)
    wedding.move_to("2030-06-10")
    expect wedding.elder.patch(wedding.path, `{"held_on":"2030-06-08"}`).status() == 409

    wedding.change(ngatu, `{"needed_by":"2030-06-10"}`)
    wedding.move_to("2030-06-08")
    expect wedding.dates() == ["2030-06-08"]
  })
}

test "canceling frees what was asked for or promised, and keeps what was received" {
  with_wedding(wedding => {
    three_mats = `{"wanted":{"kind":"kie","size":20},"quantity":3}`
    funeral = add_gathering("Funeral")
    for each in [wedding, funeral] { _ = each.need(three_mats) }
    fifita = add_household("Fifita")
    for _ in 0..3 { _ = offer(fifita, "kie", 20) }
    _ = wedding.ask_as_proposed()
    for id in [1, 2] { _ = fifita.post("/asks/{id}/promise", "") }
    _ = wedding.step(1, "receive")

    expect funeral.elder.post("{wedding.path}/cancel", "").status() == 403
    expect wedding.elder.post("{wedding.path}/cancel", "").status() == 204
    expect fifita.get(wedding.path).json_at("is_canceled") == "true"
    expect funeral.proposed().size == 2
    expect funeral.proposal().int_at("asks.0.household.recent_gifts") == 1
    expect wedding.proposal().text_at("code") == "canceled"
    expect wedding.elder.post("{wedding.path}/needs", a_mat).text_at("code") == "canceled"
  })
}

test "a canceled occasion's need shows as lacking, even after a gift is recorded for it" {
  with_wedding("2030-06-15", wedding => {
    _ = wedding.need(a_launima)
    (ana, sela) = (add_household("Ana"), scenes.Giver { id: 4, client: add_household("Sela") })
    _ = wedding.ask([(offer_for_june(ana, "ngatu", 50), 1)])
    expect ana.post("/asks/1/promise", "").status() == 200

    expect wedding.elder.post("{wedding.path}/cancel", "").status() == 204
    expect ana.get("/asks").text_at("items.0.status") == "released"
    expect ana.get("/standing").int_at("recent_gifts") == 0
    expect wedding.lacking_and_left_to_ask() == (1, 1)

    wedding.record_gift(sela, "ngatu", 50)
    expect sela.recent_gifts_and_worth() == (1, 50)
    expect sela.client.get("/standing").json_at("last_asked") == "null"
    expect wedding.lacking_and_left_to_ask() == (1, 1)
  })
}

test "an ask that races a cancellation holds nothing afterward" {
  with_wedding(wedding => {
    _ = wedding.need(a_mat)
    fifita = add_household("Fifita")
    id = offer(fifita, "kie", 20)
    _ = at_once(() => wedding.ask([(id, 1)]), () => wedding.elder.post("{wedding.path}/cancel", ""))
    expect fifita.delete("/offers/{id}").status() == 204
  })
}
