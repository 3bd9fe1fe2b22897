import keys
import server/scenarios { move_clock, wait }
import ./scenes {
  a_launima, a_mat, add_gathering, add_household, all_at_once, at_once, launima_or_halves,
  ngatu_by_the_10th, offer, with_anas_ask_lapsed, with_ngatu_asked_for, with_wedding,
}

with scenarios, Keys, keys.KeyChecks = scenes.fake_keys()

test "an item is promised, is received, and is never offered again" {
  with_wedding(wedding => {
    funeral = add_gathering("Funeral")
    for each in [wedding, funeral] { _ = each.need(a_mat) }
    fifita = add_household("Fifita")
    id = offer(fifita, "kie", 20, travel_days: 3)
    _ = wedding.ask_as_proposed()

    expect fifita.post("/asks/1/promise", "").body == `{"arrives_on":"2027-03-04"}`
    expect wedding.lacking_and_left_to_ask() == (0, 0)
    expect funeral.ask([(id, 2)]).text_at("code") == "not_on_offer"

    expect wedding.step(1, "receive").status() == 204
    expect wedding.lacking_and_left_to_ask() == (0, 0)
    expect fifita.get("/offers").int_at("items.size") == 0 and funeral.proposed().is_empty()
    expect fifita.post("/asks/1/decline", "").text_at("code") == "wrong_status"
    expect fifita.get("/asks").text_at("items.0.status") == "received"
  })
}

test "nobody answers for another household, or for another elder" {
  with_wedding(wedding => {
    _ = wedding.need(a_mat)
    _ = offer(add_household("Fifita"), "kie", 20)
    _ = wedding.ask_as_proposed()
    (tupou, funeral) = (add_household("Tupou"), add_gathering("Funeral"))
    for step in ["promise", "decline"] {
      expect tupou.post("/asks/1/{step}", "").status() == 404
      expect wedding.elder.post("/asks/1/{step}", "").status() == 403
    }

    for step in ["receive", "release"] { expect funeral.step(1, step).status() == 404 }
  })
}

test "a declined item isn't proposed again for that occasion, and its set is finished by another" {
  with_wedding(wedding => {
    funeral = add_gathering("Funeral")
    _ = wedding.need(launima_or_halves)
    _ = funeral.need(`{"wanted":{"kind":"ngatu","size":25},"quantity":2}`)
    (fifita, tupou) = (add_household("Fifita"), add_household("Tupou"))
    ids = [offer(fifita, "ngatu", 25), offer(tupou, "ngatu", 25)]
    _ = wedding.ask([(ids[0], 2), (ids[1], 2)])
    expect fifita.post("/asks/1/promise", "").status() == 200
    expect tupou.post("/asks/2/decline", "").status() == 204

    expect wedding.lacking_and_left_to_ask() == (1, 1) and wedding.proposed().is_empty()
    expect wedding.ask([(ids[1], 2)]).text_at("code") == "not_on_offer"
    expect funeral.proposed() == ["Tupou ngatu 25"]
    _ = offer(add_household("Vea"), "ngatu", 26)
    expect wedding.proposed() == ["Vea ngatu 26"]
  })
}

test "a promise that's taken back or released leaves the need lacking and the item free" {
  with_wedding(wedding => {
    _ = wedding.need(a_mat)
    fifita = add_household("Fifita")
    id = offer(fifita, "kie", 20)
    _ = wedding.ask_as_proposed()
    expect fifita.post("/asks/1/promise", "").status() == 200
    ended = if each(true, false) {
      wedding.step(1, "release")
    } else {
      fifita.post("/asks/1/decline", "")
    }

    expect ended.status() == 204 and wedding.lacking_and_left_to_ask() == (1, 1)
    expect fifita.post("/asks/1/promise", "").text_at("code") == "wrong_status"
    expect wedding.step(1, "receive").text_at("code") == "wrong_status"
    expect fifita.delete("/offers/{id}").status() == 204
  })
}

test "a household can't promise once it's too late to send the item" {
  with_wedding(wedding => {
    _ = wedding.need(`{"wanted":{"kind":"kie","size":20},"quantity":2,"needed_by":"2027-03-11"}`)
    fifita = add_household("Fifita")
    for _ in 0..2 { _ = offer(fifita, "kie", 20, travel_days: 10) }
    _ = wedding.ask_as_proposed()
    expect fifita.post("/asks/1/promise", "").text_at("arrives_on") == "2027-03-11"
    wait(2h)
    expect fifita.post("/asks/2/promise", "").text_at("code") == "too_late"
    expect wedding.lacking_and_left_to_ask() == (1, 1)
  })
}

test "a release and a promise at once leave the household released" {
  with_wedding(wedding => {
    _ = wedding.need(a_mat)
    fifita = add_household("Fifita")
    _ = offer(fifita, "kie", 20)
    _ = wedding.ask_as_proposed()
    (released, _) =
      at_once(() => wedding.step(1, "release"), () => fifita.post("/asks/1/promise", ""))
    expect released == 204 and wedding.asks().text_at("items.0.status") == "released"
  })
}

test "the elder in charge receives an item whose household never answered" {
  with_ngatu_asked_for(ngatu_by_the_10th, (wedding, ngatu) => {
    expect scenes.add_elder("Sione").post("{wedding.path}/asks/1/receive", "").status() == 403
    expect wedding.step(1, "receive").status() == 204

    expect wedding.lacking_and_left_to_ask() == (0, 0)
    expect ngatu.household.get("/offers").int_at("items.size") == 0
    expect wedding.elder.get("/households").int_at("items.0.recent_gifts") == 1
    expect wedding.step(1, "receive").text_at("code") == "wrong_status"
    expect ngatu.household.post("/asks/1/decline", "").text_at("code") == "wrong_status"
  })
}

test "a lapsed ask is received though another has met its need, and that one stays promised" {
  with_anas_ask_lapsed((wedding, ngatu) => {
    sela = add_household("Sela")
    _ = wedding.ask([(offer(sela, "ngatu", 50), 1)])
    expect sela.post("/asks/2/promise", "").status() == 200
    expect wedding.step(1, "receive").status() == 204

    seen = ngatu.household.get("/asks")
    expect seen.text_at("items.0.status") == "received"
    expect seen.text_at("items.0.arrives_on") == "2030-06-08"
    expect seen.json_at("items.0.is_too_late") == "false"
    expect sela.get("/asks").text_at("items.0.status") == "promised"
    expect wedding.needs().int_at("items.0.wanted.promised") == 2
    expect wedding.lacking_and_left_to_ask() == (0, 0)
  })
}

test "an item that's received after its date shows the arrival from when it was asked for" {
  with_wedding(wedding => {
    _ = wedding.need(`{"wanted":{"kind":"kie","size":20},"needed_by":"2027-03-05"}`)
    _ = wedding.ask([(offer(add_household("Fifita"), "kie", 20, travel_days: 3), 1)])
    move_clock(24h * 10)
    expect wedding.asks().text_at("items.0.arrives_on") == "2027-03-14"

    expect wedding.step(1, "receive").status() == 204
    expect wedding.asks().text_at("items.0.arrives_on") == "2027-03-04"
    expect wedding.lacking_and_left_to_ask() == (0, 0)
  })
}

test "a lapsed ask can't be received once another occasion has asked for its item" {
  with_anas_ask_lapsed((wedding, ngatu) => {
    birthday = add_gathering("Birthday", "2030-07-01")
    _ = birthday.need(a_launima)
    expect birthday.ask_as_proposed().body == `{"asked":1}`

    expect wedding.step(1, "receive").text_at("code") == "wrong_status"
    expect wedding.lacking_and_left_to_ask() == (1, 1)
    expect ngatu.household.post("/asks/2/promise", "").status() == 200
  })
}

test "when a lapsed ask's item is received, asked for and withdrawn at once, just one succeeds" {
  with_anas_ask_lapsed((wedding, ngatu) => {
    birthday = add_gathering("Birthday", "2030-07-01")
    _ = birthday.need(a_launima)
    statuses = all_at_once(3, at => match at {
      0 => wedding.step(1, "receive").status()
      1 => birthday.ask([(ngatu.id, 2)]).status()
      else => ngatu.household.delete("/offers/{ngatu.id}").status()
    })

    [received, asked, withdrawn] = statuses else panic("there are three")
    expect (received, asked, withdrawn) is (204, 409, 404) | (409, 201, 409) | (409, 409, 204)
    expect wedding.lacking_and_left_to_ask() == if received == 204 { (0, 0) } else { (1, 1) }
    expect birthday.lacking_and_left_to_ask() == if asked == 201 { (1, 0) } else { (1, 1) }
  })
}
