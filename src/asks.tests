import keys
import server/scenarios { wait }
import ./scenes {
  a_launima, a_mat, add_elder, add_gathering, add_household, all_at_once, launima_or_halves, offer,
  offer_for_june, with_wedding,
}

with scenarios, Keys, keys.KeyChecks = scenes.fake_keys()

test "the elder sends a proposal back to ask, and each household sees only its own ask" {
  with_wedding(wedding => {
    _ = wedding.need(launima_or_halves)
    (fifita, tupou) = (add_household("Fifita"), add_household("Tupou"))
    id = offer(fifita, "ngatu", 25)
    _ = offer(tupou, "ngatu", 25)
    expect wedding.ask_as_proposed().body == `{"asked":2}`

    expect wedding.asks().int_at("items.size") == 2 and wedding.proposed().is_empty()
    expect wedding.lacking_and_left_to_ask() == (1, 0)
    seen = fifita.get("/asks")
    expect seen.text_at("items.0.occasion") == "Wedding" and not seen.contains("Tupou")
    expect fifita.delete("/offers/{id}").text_at("code") == "asked_for"
    for other in [fifita, add_elder("Sione")] {
      expect other.get("{wedding.path}/asks").status() == 403
      expect other.post("{wedding.path}/asks", `{"asks":[]}`).status() == 403
    }
  })
}

test "asks are refused together if any is unsuitable, late, repeated or not needed" {
  with_wedding(wedding => {
    _ = wedding.need(launima_or_halves)  // Its choices are 1 and 2.
    _ = add_gathering("Funeral").need(launima_or_halves)
    fifita = add_household("Fifita")
    (half, whole) = (offer(fifita, "ngatu", 25), offer(fifita, "ngatu", 50))
    late = offer(fifita, "ngatu", 50, travel_days: 104)

    expect wedding.ask([(half, 1)]).text_at("code") == "unsuitable"
    expect wedding.ask([(late, 1)]).text_at("code") == "too_late"
    expect wedding.ask([(half, 2), (half, 2)]).text_at("code") == "not_on_offer"
    expect wedding.ask([(whole, 3)]).text_at("code") == "unknown_choice"
    too_many = wedding.ask([(whole, 1), (half, 2)])
    expect too_many.text_at("code") == "covered" and too_many.text_at("field") == "asks[1]"
    expect wedding.asks().int_at("items.size") == 0
  })
}

test "an empty list of asks is accepted, one of over 2,000 is refused, and neither asks anybody" {
  with_wedding("2030-06-15", wedding => {
    _ = wedding.need(a_launima)
    ana = add_household("Ana")
    id = offer_for_june(ana, "ngatu", 50)

    empty = wedding.ask([])
    expect empty.status() == 201 and empty.body == `{"asked":0}`
    too_long = wedding.ask(List.filled(2001, (id, 1)))
    expect too_long.status() == 400 and too_long.text_at("field") == "asks"
    expect wedding.asks().int_at("items.size") == 0
    expect ana.get("/standing").json_at("last_asked") == "null"
  })
}

test "when two elders ask for one item at once, only one gets it" {
  with_wedding(wedding => {
    both = [wedding, add_gathering("Funeral")]
    for each in both { _ = each.need(a_mat) }
    id = offer(add_household("Fifita"), "kie", 20)
    statuses = all_at_once(2, at => both[at].ask([(id, at + 1)]).status())
    expect statuses.sorted() == [201, 409]
    expect both.all(each => each.proposed().is_empty())
  })
}

test "when two items are asked for one need at once, only one is" {
  with_wedding(wedding => {
    _ = wedding.need(a_mat)
    ids = ["Fifita", "Tupou"].map(name => offer(add_household(name), "kie", 20))
    statuses = all_at_once(2, at => wedding.ask([(ids[at], 1)]).status())
    expect statuses.sorted() == [201, 409]
  })
}

test "an ask that's unanswered until it's too late holds neither the need nor the item" {
  with_wedding(wedding => {
    _ = wedding.need(`{"wanted":{"kind":"kie","size":20},"needed_by":"2027-03-11"}`)
    _ = offer(add_household("Fifita"), "kie", 20, travel_days: 10)
    funeral = add_gathering("Funeral")
    _ = funeral.need(a_mat)
    _ = wedding.ask_as_proposed()
    expect wedding.lacking_and_left_to_ask() == (1, 0) and funeral.proposed().is_empty()

    wait(2h)
    expect wedding.lacking_and_left_to_ask() == (1, 1)
    expect wedding.asks().json_at("items.0.is_too_late") == "true"
    expect funeral.ask_as_proposed().body == `{"asked":1}`
    expect wedding.asks().text_at("items.0.status") == "released"
  })
}
