import keys
import server/scenarios { wait }
import ./scenes {
  a_launima, a_mat, add_elder, add_gathering, add_household, announce, at_once, keeper,
  launima_or_halves, offer, with_anas_ask_lapsed, with_wedding,
}

with scenarios, Keys, keys.KeyChecks = scenes.fake_keys()

test "the family sees what's needed, with the elder's alternatives" {
  with_wedding(wedding => {
    _ = wedding.need(launima_or_halves)
    _ = wedding.need(`{"wanted":{"kind":"KIE ","size":20},"quantity":6,"needed_by":"2027-06-01"}`)

    seen = add_household("Fifita").get("{wedding.path}/needs")
    expect seen.text_at("items.0.needed_by") == "2027-06-12" and seen.int_at("items.0.lacking") == 1
    expect seen.json_at("items.0.alternatives")
      == `[{"id":2,"kind":"ngatu","size":25,"pieces":2,"promised":0,"awaited":0}]`

    expect seen.text_at("items.1.wanted.kind") == "kie" and seen.int_at("items.1.lacking") == 6
    expect wedding.elder.get("{announce(wedding.elder, "Funeral")}/needs").body == `{"items":[]}`
    expect wedding.elder.get("/occasions/9/needs").status() == 404
  })
}

test "only the elder in charge lists needs" {
  with_wedding(wedding => {
    for other in [add_elder("Sione"), add_household("Fifita"), keeper()] {
      expect other.post("{wedding.path}/needs", launima_or_halves).status() == 403
    }
  })
}

test "a need that makes no sense is refused whole" {
  with_wedding(wedding => {
    five = List.filled(5, Text(`{"kind":"kie","size":1}`)).join(",")
    for (rest, status) in [
      (`"quantity":0`, 400),
      (`"needed_by":"2027-06-13"`, 409),
      (`"alternatives":[{"kind":"silk","size":1}]`, 400),
      (`"alternatives":[{"kind":"kie","size":1,"pieces":0}]`, 400),
      ("\"alternatives\":[{five}]", 400),
    ] {
      body = "\{\"wanted\":\{\"kind\":\"kie\",\"size\":20},{rest}}"
      expect wedding.elder.post("{wedding.path}/needs", body).status() == status
    }

    expect wedding.needs().int_at("items.size") == 0
  })
}

test "smaller pieces are proposed only while the elder allows them" {
  with_wedding(wedding => {
    need = wedding.need(a_launima)
    for name in ["Fifita", "Tupou"] { _ = offer(add_household(name), "ngatu", 25) }
    expect wedding.proposed().is_empty()

    halves = `{"kind":"ngatu","size":25,"pieces":2}`
    expect wedding.elder.post("{need}/alternatives", halves).int_at("id") == 2
    stale = wedding.proposal()
    expect stale.int_at("asks.size") == 2

    expect wedding.elder.delete("{need}/alternatives/1").status() == 404  // the thing itself
    expect wedding.elder.delete("{need}/alternatives/2").status() == 204
    expect wedding.elder.post("{wedding.path}/asks", stale.body).text_at("code") == "unknown_choice"

    for _ in 0..4 {
      expect wedding.elder.post("{need}/alternatives", halves).status() == 201
    }

    expect wedding.elder.post("{need}/alternatives", halves).text_at("code") == "too_many"
  })
}

test "a need is removed only once its households are released, and they're still remembered" {
  with_wedding(wedding => {
    need = wedding.need(launima_or_halves)
    fifita = add_household("Fifita")
    _ = wedding.ask([(offer(fifita, "ngatu", 25), 2)])
    for path in [copy need, "{need}/alternatives/2"] {
      expect wedding.elder.delete(path).text_at("code") == "asked_for"
    }

    funeral = add_gathering("Funeral")
    expect funeral.elder.delete("{funeral.path}/needs/1").status() == 404

    _ = wedding.step(1, "release")
    expect wedding.elder.delete(need).status() == 204 and wedding.needs().int_at("items.size") == 0
    expect fifita.get("/asks").text_at("items.0.status") == "released"
    expect wedding.elder.get("/households").json_at("items.0.last_asked") != "null"
  })
}

test "a date can't be brought forward past a promised item's arrival" {
  with_wedding(wedding => {
    need = wedding.need(a_mat)
    fifita = add_household("Fifita")
    _ = wedding.ask([(offer(fifita, "kie", 20, travel_days: 10), 1)])
    statuses = at_once(
      () => fifita.post("/asks/1/promise", ""),
      () => wedding.elder.patch(need, `{"needed_by":"2027-03-10"}`),
    )

    expect statuses is (200, 409) | (409, 204)
    expect wedding.elder.patch(need, `{"needed_by":"2027-03-11"}`).status() == 204
  })
}

test "a later date doesn't revive a lapsed ask, and a smaller quantity turns a promise away" {
  with_wedding(wedding => {
    need = wedding.need(`{"wanted":{"kind":"kie","size":20},"quantity":3,"needed_by":"2027-03-11"}`)
    fifita = add_household("Fifita")
    _ = wedding.ask([10, 0, 0].map(travel_days => (offer(fifita, "kie", 20, travel_days), 1)))
    expect fifita.post("/asks/2/promise", "").status() == 200
    expect wedding.elder.patch(need, `{"needed_by":"2027-02-28"}`).status() == 409
    wait(2h)
    expect wedding.elder.patch(need, `{"quantity":1,"needed_by":"2027-04-01"}`).status() == 204

    expect fifita.post("/asks/1/promise", "").text_at("code") == "wrong_status"
    expect fifita.post("/asks/3/promise", "").text_at("code") == "covered"
  })
}

test "a change to a need that makes no sense is refused, and an empty one changes nothing" {
  with_wedding(wedding => {
    need = wedding.need(`{"wanted":{"kind":"kie","size":20},"needed_by":"2027-06-01"}`)
    before = wedding.needs().body
    for (body, status) in [
      (`{"needed_by":null}`, 400),
      (`{"needed_by":"0027-06-01"}`, 400),
      (`{"quantity":null}`, 400),
      (`{"has_own_date":false}`, 400),
      (`{"quantity":2,"needed_by":"2027-06-13"}`, 409),
      (`{}`, 204),
    ] {
      expect wedding.elder.patch(need, body).status() == status
    }

    wedding.move_to("2027-07-01")
    expect wedding.needs().body == before
  })
}

test "a lapsed ask outlasts the changes that leave its need's date and its choice alone" {
  with_anas_ask_lapsed((wedding, ngatu) => {
    (need, kie) = ("{wedding.path}/needs/1", wedding.need(a_mat))
    wedding.change(wedding.path, `{"name":"Sione's wedding"}`)
    wedding.move_to("2030-06-20")
    wedding.change(kie, `{"needed_by":"2030-06-12"}`)
    expect wedding.elder.delete(kie).status() == 204

    wedding.change(need, `{"quantity":2}`)
    wedding.change(need, `{"needed_by":"2030-06-05"}`)
    other = wedding.elder.post("{need}/alternatives", `{"kind":"kie","size":20}`).int_at("id")
    expect wedding.elder.delete("{need}/alternatives/{other}").status() == 204

    seen = wedding.asks()
    expect seen.text_at("items.0.status") == "asked"
    expect seen.json_at("items.0.is_too_late") == "true"
    expect wedding.lacking_and_left_to_ask() == (2, 2)
    expect ngatu.household.post("/asks/1/promise", "").text_at("code") == "too_late"

    expect wedding.step(1, "receive").status() == 204
    expect wedding.lacking_and_left_to_ask() == (1, 1)
  })
}

test "a lapsed ask is released when its need's date changes, even to one that's still too soon" {
  with_anas_ask_lapsed((wedding, _) => {
    date = each("2030-06-10", "2030-06-06", "2030-06-04")
    wedding.change("{wedding.path}/needs/1", "\{\"needed_by\":\"{date}\"}")

    expect wedding.asks().text_at("items.0.status") == "released"
    expect wedding.step(1, "receive").text_at("code") == "wrong_status"
    expect wedding.lacking_and_left_to_ask() == (1, 1)
    expect wedding.proposed().has("Ana ngatu 50") == (date == "2030-06-10")
  })
}

test "a lapsed ask is released when its need moves with the occasion, or its choice is removed" {
  with_wedding(wedding => {
    need = wedding.need(launima_or_halves)
    _ = wedding.ask([(offer(add_household("Fifita"), "ngatu", 25, travel_days: 10), 2)])

    // The first move makes the ask lapse, and the second changes no date.
    for _ in 0..2 { wedding.move_to("2027-03-10") }
    expect wedding.asks().json_at("items.0.is_too_late") == "true"

    reply = match each(0..3) {
      0 => wedding.elder.patch(wedding.path, `{"held_on":"2027-06-12"}`)
      1 => wedding.elder.delete("{need}/alternatives/2")
      else => wedding.elder.delete(need)
    }

    expect reply.status() == 204 and wedding.asks().text_at("items.0.status") == "released"
  })
}
