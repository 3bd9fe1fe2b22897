// A household changes when its item can come.
import json
import keys
import time
import server/scenarios { Reply, TestClient, move_clock }
import ./scenes {
  Gathering, Item, a_launima, add_gathering, add_household, at_once, keeper, offer, offer_for_june,
  with_anas_ngatu, with_ngatu_asked_for,
}

with scenarios, Keys, keys.KeyChecks = scenes.fake_keys()

fn Item.patch(self, body: Str) -> Reply { @household.patch("/offers/{@id}", body) }

// The change has to be accepted.
fn Item.change(self, body: Str) { expect @patch(body).status() == 204 }

// The household's only ask, as in "asked 2030-06-08". The elder has to see the same.
fn Item.ask_for(self, occasion: Gathering) -> Text {
  seen = @household.get("/asks")
  expect seen.int_at("items.size") == 1 and seen.body == occasion.asks().body
  "{seen.text_at("items.0.status")} {seen.text_at("items.0.arrives_on")}"
}

// The item has to be all that's proposed.
fn Item.proposed_arrival(self, occasion: Gathering) -> Text {
  seen = occasion.proposal()
  expect seen.int_at("asks.size") == 1 and seen.text_at("asks.0.offer_id") == @id
  seen.text_at("asks.0.arrives_on")
}

fn skip_to(day: Str) {
  move_clock((time.parse("{day}T00:00:00Z") else panic("it's a day")) - Clock.now())
}

fn with_ngatu_promised(scene: fn(Gathering, Item)) {
  with_ngatu_asked_for((wedding, ngatu) => {
    expect ngatu.household.post("/asks/1/promise", "").status() == 200
    scene(wedding, ngatu)
  })
}

test "an item that was too slow is proposed once its journey is shorter" {
  with_anas_ngatu(21, (wedding, ngatu) => {
    expect wedding.proposed().is_empty()
    expect wedding.proposal().int_at("still_lacking.0.quantity") == 1

    ngatu.change(`{"travel_days":3}`)
    seen = ngatu.household.get("/offers")
    expect seen.int_at("items.size") == 1 and seen.text_at("items.0.id") == ngatu.id
    expect seen.text_at("items.0.ready_on") == "2030-06-01"
    expect seen.int_at("items.0.travel_days") == 3
    expect ngatu.proposed_arrival(wedding) == "2030-06-04"
  })
}

test "proposals follow the day that an item is ready, up to the day that it's needed" {
  with_anas_ngatu((wedding, ngatu) => {
    ngatu.change(`{"ready_on":"2030-06-08"}`)
    expect ngatu.proposed_arrival(wedding) == "2030-06-15"
    ngatu.change(`{"ready_on":"2030-06-09"}`)
    expect wedding.proposed().is_empty()
    ngatu.change(`{"ready_on":"2030-06-10","travel_days":0}`)
    expect ngatu.proposed_arrival(wedding) == "2030-06-10"
  })
}

test "an unanswered ask shows its new arrival, and can still be promised" {
  with_ngatu_asked_for((wedding, ngatu) => {
    expect ngatu.ask_for(wedding) == "asked 2030-06-08"
    standing = ngatu.household.get("/standing").body
    move_clock(1h)

    ngatu.change(`{"ready_on":"2030-06-05"}`)
    expect ngatu.ask_for(wedding) == "asked 2030-06-12"
    expect wedding.lacking_and_left_to_ask() == (1, 0)
    expect ngatu.household.get("/standing").body == standing
    expect ngatu.household.post("/asks/1/promise", "").text_at("arrives_on") == "2030-06-12"
  })
}

test "a promised item that comes sooner lets its need be brought forward" {
  with_ngatu_promised((wedding, ngatu) => {
    (need, sooner) = ("{wedding.path}/needs/1", `{"needed_by":"2030-06-05"}`)
    expect wedding.elder.patch(need, sooner).status() == 409

    ngatu.change(`{"travel_days":2}`)
    expect ngatu.ask_for(wedding) == "promised 2030-06-03"
    expect wedding.lacking_and_left_to_ask() == (0, 0)
    expect ngatu.household.get("/standing").int_at("recent_gifts") == 1
    wedding.change(need, sooner)
  })
}

test "only a real change restarts a journey, and none can be made once the item is received" {
  with_ngatu_promised((wedding, ngatu) => {
    skip_to("2030-06-04")
    for same in [`{}`, `{"travel_days":7}`, `{"ready_on":"2030-06-01","travel_days":7}`] {
      ngatu.change(same)
      expect ngatu.ask_for(wedding) == "promised 2030-06-08"
    }

    ngatu.change(`{"travel_days":5}`)
    expect ngatu.ask_for(wedding) == "promised 2030-06-09"
    expect wedding.step(1, "receive").status() == 204
    expect ngatu.patch(`{"travel_days":1}`).status() == 404
    expect ngatu.ask_for(wedding) == "received 2030-06-09"
  })
}

test "declining an unanswered ask keeps its day, and its changed item goes only to other occasions" {
  with_ngatu_asked_for((wedding, ngatu) => {
    expect ngatu.household.post("/asks/1/decline", "").status() == 204
    ngatu.change(`{"travel_days":2}`)
    expect ngatu.ask_for(wedding) == "declined 2030-06-08" and wedding.proposed().is_empty()

    birthday = add_gathering("Birthday", "2030-07-01")
    _ = birthday.need(a_launima)
    expect ngatu.proposed_arrival(birthday) == "2030-06-03"
  })
}

test "only its own household changes an offer, and only its timing, within the limits" {
  with_anas_ngatu((wedding, ngatu) => {
    (ana, path, valid) = (ngatu.household, "/offers/{ngatu.id}", `{"travel_days":2}`)
    before = ana.get("/offers").body
    for body in [
      `{"travel_days":-1}`,
      `{"travel_days":366}`,
      `{"travel_days":null}`,
      `{"ready_on":"2030-02-30"}`,
      `{"ready_on":"1899-12-31"}`,
      `{"ready_on":"3000-01-01"}`,
      `{"ready_on":null}`,
      `{"travel_days":2,"size":25}`,
      `{"size":null}`,
      `{"kind":"ngatu"}`,
      `{"household_id":4}`,
    ] {
      expect ngatu.patch(body).status() == 400
    }

    expect add_household("Sela").patch(path, valid).status() == 404
    for other in [wedding.elder, keeper()] { expect other.patch(path, valid).status() == 403 }
    expect ana.patch("/offers/00000000-0000-4000-8000-000000000000", valid).status() == 404
    expect ana.get("/offers").body == before

    expect ana.delete(path).status() == 204
    expect ngatu.patch(valid).status() == 404 and ngatu.patch(`{}`).status() == 404
  })
}

// ## Changes that make an item late, or bring it back in time

test "a promised item can be delayed up to its need's date, and past it only once it's declined" {
  with_ngatu_promised((wedding, ngatu) => {
    ngatu.change(`{"travel_days":14}`)
    before = ngatu.household.get("/offers").body
    for late in [`{"travel_days":15}`, `{"ready_on":"2030-06-02"}`] {
      reply = ngatu.patch(late)
      expect reply.status() == 409 and reply.text_at("code") == "too_late"
    }

    expect ngatu.household.get("/offers").body == before
    expect ngatu.ask_for(wedding) == "promised 2030-06-15"

    expect ngatu.household.post("/asks/1/decline", "").status() == 204
    ngatu.change(`{"travel_days":15}`)
    expect ngatu.ask_for(wedding) == "declined 2030-06-15"
  })
}

test "an overdue promise stays as it was, whatever is sent" {
  with_ngatu_promised((wedding, ngatu) => {
    skip_to("2030-06-16")
    ngatu.change(`{"travel_days":7}`)
    expect ngatu.patch(`{"travel_days":0}`).text_at("code") == "too_late"
    expect ngatu.ask_for(wedding) == "promised 2030-06-08"
  })
}

test "a delay makes an unanswered ask lapse, and while it's late it can still be received" {
  with_ngatu_asked_for((wedding, ngatu) => {
    ngatu.change(`{"ready_on":"2999-12-31","travel_days":365}`)
    expect ngatu.ask_for(wedding) == "asked 3000-12-31"
    expect wedding.lacking_and_left_to_ask() == (1, 1)
    expect ngatu.household.post("/asks/1/promise", "").text_at("code") == "too_late"

    ngatu.change(`{"ready_on":"2030-06-16","travel_days":0}`)
    expect wedding.asks().json_at("items.0.is_too_late") == "true"
    expect wedding.step(1, "receive").status() == 204
    expect ngatu.ask_for(wedding) == "received 2030-06-16"
  })
}

test "an item that was sent without an answer is received, after news that it will be in time" {
  with_ngatu_asked_for((wedding, ngatu) => {
    skip_to("2030-06-14")
    ngatu.change(`{"travel_days":1}`)
    expect ngatu.ask_for(wedding) == "asked 2030-06-15"
    expect wedding.asks().json_at("items.0.is_too_late") == "true"
    expect wedding.lacking_and_left_to_ask() == (1, 1)

    skip_to("2030-06-16")
    expect wedding.step(1, "receive").status() == 204
    expect wedding.lacking_and_left_to_ask() == (0, 0)
    expect ngatu.household.get("/standing").int_at("recent_gifts") == 1
    expect ngatu.household.get("/offers").int_at("items.size") == 0

    birthday = add_gathering("Birthday", "2030-07-01")
    _ = birthday.need(a_launima)
    expect birthday.proposed().is_empty()
  })
}

// Ask 1 has lapsed, though its item could now arrive on 2030-06-02.
fn with_ngatu_in_time_again(scene: fn(Gathering, Item)) {
  with_ngatu_asked_for((wedding, ngatu) => {
    ngatu.change(`{"travel_days":21}`)
    ngatu.change(`{"travel_days":1}`)
    scene(wedding, ngatu)
  })
}

test "a lapsed ask can't be promised though its item is in time again, but a new ask can" {
  with_ngatu_in_time_again((wedding, ngatu) => {
    expect ngatu.ask_for(wedding) == "asked 2030-06-02"
    expect wedding.asks().json_at("items.0.is_too_late") == "true"
    expect wedding.lacking_and_left_to_ask() == (1, 1)
    refused = ngatu.household.post("/asks/1/promise", "")
    expect refused.status() == 409 and refused.text_at("code") == "too_late"

    expect ngatu.proposed_arrival(wedding) == "2030-06-02"
    expect wedding.ask_as_proposed().body == `{"asked":1}`
    expect wedding.asks().text_at("items.1.status") == "released"
    expect ngatu.household.post("/asks/2/promise", "").status() == 200
  })
}

test "a lapsed ask whose item is in time again is released by all that releases any other" {
  with_ngatu_in_time_again((wedding, ngatu) => {
    expect ngatu.ask_for(wedding) == "asked 2030-06-02"
    need = "{wedding.path}/needs/1"
    reply = match each(0..4) {
      0 => ngatu.household.delete("/offers/{ngatu.id}")
      1 => wedding.elder.patch(wedding.path, `{"held_on":"2030-06-20"}`)
      2 => wedding.elder.patch(need, `{"needed_by":"2030-06-10"}`)
      else => wedding.elder.delete(need)
    }

    expect reply.status() == 204 and ngatu.ask_for(wedding) == "released 2030-06-02"
  })
}

test "however an ask lapsed, it stays so through every change, and the elder can ask afresh" {
  with_ngatu_asked_for((wedding, ngatu) => {
    has_waited = each(true, false)
    if has_waited { skip_to("2030-06-09") } else { wedding.move_to("2030-06-05") }
    standing = ngatu.household.get("/standing").body
    for body in [`{"travel_days":7}`, `{"travel_days":1}`, `{"travel_days":2}`] {
      ngatu.change(body)
      expect wedding.asks().json_at("items.0.is_too_late") == "true"
    }

    expect ngatu.ask_for(wedding)
      == if has_waited { "asked 2030-06-11" } else { "asked 2030-06-03" }
    expect wedding.lacking_and_left_to_ask() == (1, 1)
    expect ngatu.household.get("/standing").body == standing
    expect wedding.ask_as_proposed().body == `{"asked":1}`
  })
}

test "declining a lapsed ask bars its item, even once it's in time, but not a fresh offer" {
  with_ngatu_asked_for((wedding, ngatu) => {
    ngatu.change(`{"travel_days":21}`)
    expect ngatu.household.post("/asks/1/decline", "").status() == 204
    ngatu.change(`{"travel_days":1}`)
    expect ngatu.ask_for(wedding) == "declined 2030-06-22"
    expect wedding.asks().json_at("items.0.is_too_late") == "false"
    expect wedding.proposed().is_empty()

    expect ngatu.household.delete("/offers/{ngatu.id}").status() == 204
    _ = offer_for_june(ngatu.household, "ngatu", 50)
    expect wedding.proposed() == ["Ana ngatu 50"]
  })
}

// ## Changes after a promise is taken back

// The answer has to be accepted.
fn Item.answer(self, ask_id: Int, step: Str) {
  expect @household.post("/asks/{ask_id}/{step}", "").status() is 200 | 204
}

test "a household that does as the refusal says can give its item once the wedding is put off" {
  with_ngatu_promised((wedding, ngatu) => {
    refused = ngatu.patch(`{"travel_days":21}`)
    expect refused.status() == 409 and refused.text_at("code") == "too_late"
    ngatu.answer(1, "decline")
    for same_and_then_late in [`{"travel_days":7}`, `{"travel_days":21}`] {
      ngatu.change(same_and_then_late)
      expect wedding.proposed().is_empty()
    }

    wedding.move_to("2030-07-15")
    expect ngatu.proposed_arrival(wedding) == "2030-06-22"
    expect wedding.ask_as_proposed().body == `{"asked":1}`
    ngatu.answer(2, "promise")
    expect wedding.lacking_and_left_to_ask() == (0, 0)
    expect wedding.asks().text_at("items.1.status") == "declined"
    expect ngatu.household.get("/standing").int_at("recent_gifts") == 1
  })
}

test "a refused delay says what the household and the elder can each do" {
  with_ngatu_promised((_, ngatu) => {
    advice = ngatu.patch(`{"travel_days":21}`).text_at("error")
    expect advice.contains("Decline first")
    expect advice.contains("the elder can release it or make the date later")
  })
}

test "declining an unanswered ask bars the item for good, even after a promise was taken back" {
  with_ngatu_promised((wedding, ngatu) => {
    ngatu.answer(1, "decline")
    ngatu.change(`{"travel_days":2}`)
    expect ngatu.proposed_arrival(wedding) == "2030-06-03"
    expect wedding.ask_as_proposed().body == `{"asked":1}`

    ngatu.answer(2, "decline")
    ngatu.change(`{"travel_days":3}`)
    expect wedding.proposed().is_empty()
    refused = wedding.ask([(ngatu.id, 1)])
    expect refused.status() == 409 and refused.text_at("code") == "not_on_offer"
  })
}

test "each promise that's taken back needs a later change, to that very offer" {
  with_anas_ngatu((wedding, ngatu) => {
    mat = Item { household: ngatu.household, id: offer(ngatu.household, "kie", 20) }
    for ask_id in 1..=2 {
      expect wedding.ask_as_proposed().body == `{"asked":1}`
      ngatu.answer(ask_id, "promise")
      ngatu.change(`{"travel_days":5}`)
      ngatu.answer(ask_id, "decline")

      faster = json.object().int("travel_days", ask_id).finish()
      mat.change(faster)
      expect wedding.proposed().is_empty()
      ngatu.change(faster)
      expect wedding.proposed() == ["Ana ngatu 50"]
    }
  })
}

test "one accepted change frees an item for every occasion that it was taken back from" {
  with_ngatu_promised((wedding, ngatu) => {
    ngatu.answer(1, "decline")
    birthday = add_gathering("Birthday", "2030-06-10")
    _ = birthday.need(a_launima)
    _ = birthday.ask_as_proposed()
    ngatu.answer(2, "promise")
    expect ngatu.patch(`{"travel_days":12}`).text_at("code") == "too_late"
    ngatu.answer(2, "decline")
    expect wedding.proposed().is_empty() and birthday.proposed().is_empty()

    ngatu.change(`{"ready_on":"2030-06-02"}`)
    for occasion in [wedding, birthday] { expect ngatu.proposed_arrival(occasion) == "2030-06-09" }
  })
}

// ## Races

test "a delay and a promise at once never leave a late item promised" {
  with_ngatu_asked_for((wedding, ngatu) => {
    (delayed, promised) = at_once(
      () => ngatu.patch(`{"travel_days":21}`),
      () => ngatu.household.post("/asks/1/promise", ""),
    )

    expect (delayed, promised) is (204, 409) | (409, 200)
    expect ngatu.ask_for(wedding)
      == if delayed == 204 { "asked 2030-06-22" } else { "promised 2030-06-08" }
  })
}

test "an ask that's made during a change shows the new arrival" {
  with_anas_ngatu((wedding, ngatu) => {
    expect at_once(() => ngatu.patch(`{"travel_days":2}`), () => wedding.ask([(ngatu.id, 1)]))
      == (204, 201)
    expect ngatu.ask_for(wedding) == "asked 2030-06-03"
  })
}

test "two fields that are changed at once both count" {
  with_ngatu_promised((wedding, ngatu) => {
    (faster, later) = (`{"travel_days":2}`, `{"ready_on":"2030-06-05"}`)
    expect at_once(() => ngatu.patch(faster), () => ngatu.patch(later)) == (204, 204)
    expect ngatu.ask_for(wedding) == "promised 2030-06-07"
  })
}

test "a lapsed ask's item is received, even as its household says that it will be in time" {
  with_ngatu_asked_for((wedding, ngatu) => {
    skip_to("2030-06-14")
    statuses = at_once(() => ngatu.patch(`{"travel_days":1}`), () => wedding.step(1, "receive"))
    expect statuses is (204, 204) | (404, 204)
    expect wedding.lacking_and_left_to_ask() == (0, 0)
  })
}
