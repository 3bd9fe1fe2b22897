import json
import keys
import server/scenarios { wait }
import ./scenes {
  a_mat, add_elder, add_household, keeper, launima_or_halves, ngatu_by_the_10th, offer,
  offer_for_june, with_wedding,
}

with scenarios, Keys, keys.KeyChecks = scenes.fake_keys()

// Each proposed ask with its need, as in "Sela for 1", and then each need that's still lacking.
fn outline(occasion: scenes.Gathering) -> List<Text> {
  shown = occasion.read_proposal()
  shown.asks.map(ask => "{ask.household.name} for {ask.need_id}")
    + shown.still_lacking.map(gap => "lacking {gap.need_id}")
}

test "a proposal says whom to ask and what's still lacking, and shows no other offer" {
  with_wedding(wedding => {
    _ = wedding.need(launima_or_halves)
    _ = wedding.need(`{"wanted":{"kind":"kie","size":20},"quantity":2}`)
    (fifita, tupou) = (add_household("Fifita"), add_household("Tupou"))
    _ = offer(fifita, "ngatu", 30, travel_days: 10)
    _ = offer(tupou, "ngatu", 25)
    _ = offer(tupou, "kie", 20)
    too_small = offer(add_household("Vea"), "kie", 19)

    expect wedding.proposed() == ["Tupou ngatu 25", "Fifita ngatu 30", "Tupou kie 20"]
    seen = wedding.proposal()
    expect seen.text_at("asks.1.arrives_on") == "2027-03-11"
    expect seen.json_at("still_lacking")
      == `[{"need_id":2,"kind":"kie","size":20,"needed_by":"2027-06-12","quantity":1}]`

    expect not seen.contains(too_small) and not seen.contains("Vea")
  })
}

test "only the elder in charge sees a proposal" {
  with_wedding(wedding => {
    for other in [add_elder("Sione"), add_household("Fifita"), keeper()] {
      expect other.get("{wedding.path}/proposal").status() == 403
    }
  })
}

test "the elder may spare a household" {
  with_wedding(wedding => {
    _ = wedding.need(a_mat)
    for name in ["Fifita", "Tupou"] { _ = offer(add_household(name), "kie", 20) }
    expect wedding.proposed() == ["Fifita kie 20"]
    expect wedding.proposed("?spare=3") == ["Tupou kie 20"]
    expect wedding.proposed("?spare=3&spare=4").is_empty()
  })
}

test "sparing a household can turn a proposal to an alternative, and an unknown one is ignored" {
  with_wedding("2030-06-15", wedding => {
    _ = wedding.need(launima_or_halves)
    for (name, size) in [("Ana", 50), ("Sela", 25), ("Lupe", 25)] {
      _ = offer_for_june(add_household(name), "ngatu", size)
    }

    (sparing_ana, sparing_both) = ("?spare=3", "?spare=3&spare=4")
    expect wedding.proposed() == ["Ana ngatu 50"]
    expect wedding.proposed(sparing_ana) == ["Sela ngatu 25", "Lupe ngatu 25"]
    expect wedding.proposal(sparing_ana).json_at("still_lacking") == "[]"
    expect wedding.proposed(sparing_both).is_empty()
    expect wedding.proposal(sparing_both).json_at("still_lacking")
      == `[{"need_id":1,"kind":"ngatu","size":50,"needed_by":"2030-06-15","quantity":1}]`

    expect wedding.proposed("?spare=999999") == ["Ana ngatu 50"]
    expect wedding.proposal("?spare=Ana").status() == 400
  })
}

test "an offer drops out at midnight in Tonga, once it couldn't arrive in time" {
  with_wedding(wedding => {
    _ = wedding.need(`{"wanted":{"kind":"kie","size":20},"needed_by":"2027-03-11"}`)
    _ = offer(add_household("Fifita"), "kie", 20, travel_days: 10)
    wait(110m)
    expect wedding.proposed() == ["Fifita kie 20"]
    wait(10m)
    expect wedding.proposed().is_empty()
  })
}

test "a launima is asked for as itself, and not as a small piece of a set that's begun" {
  with_wedding(wedding => {
    _ = wedding.need(
      `{"wanted":{"kind":"ngatu","size":50},"alternatives":[{"kind":"ngatu","size":10,"pieces":5}]}`
    )
    fifita = add_household("Fifita")
    _ = wedding.ask([(offer(fifita, "ngatu", 10), 2)])
    expect fifita.post("/asks/1/promise", "").status() == 200
    households = ["Tupou", "Vea", "Latu", "Moala"].map(name => add_household(name))
    for household in households { _ = offer(household, "ngatu", 50) }

    expect wedding.proposed() == ["Tupou ngatu 50"]
    _ = wedding.ask_as_proposed()
    expect households[0].post("/asks/2/promise", "").status() == 200
    expect wedding.lacking_and_left_to_ask() == (0, 0)
  })
}

test "nothing is left lacking when two pieces have to give way to make one pair" {
  with_wedding(wedding => {
    _ = wedding.need(launima_or_halves)
    _ = wedding.need(
      `{"wanted":{"kind":"ngatu","size":25},"quantity":2,"alternatives":[{"kind":"kie","size":20}]}`
    )
    for household in ["Fifita", "Tupou"].map(name => add_household(name)) {
      _ = offer(household, "ngatu", 25)
      _ = offer(household, "kie", 20)
    }

    expect wedding.proposal().json_at("still_lacking") == "[]"
    expect wedding.ask_as_proposed().body == `{"asked":4}`
  })
}

test "what's still lacking is shown as the thing itself, by its own need's date" {
  with_wedding("2030-06-15", wedding => {
    ngatu = wedding.need(ngatu_by_the_10th)
    two_kie = `{"kind":"kie","size":20,"pieces":2}`
    expect wedding.elder.post("{ngatu}/alternatives", two_kie).status() == 201
    wedding.add_kind("fala", "feet")
    _ = wedding.need(`{"wanted":{"kind":"fala","size":10},"quantity":3}`)

    seen = wedding.proposal()
    expect seen.int_at("still_lacking.size") == 2
    expect seen.json_at("still_lacking.0")
      == `{"need_id":1,"kind":"ngatu","size":50,"needed_by":"2030-06-10","quantity":1}`

    expect seen.json_at("still_lacking.1")
      == `{"need_id":2,"kind":"fala","size":10,"needed_by":"2030-06-15","quantity":3}`
  })
}

const five_small_ngatu_or_mats: Str = """
  \{"wanted":\{"kind":"ngatu","size":5},"quantity":5,
  "alternatives":[\{"kind":"kie","size":10},\{"kind":"fala","size":10},\{"kind":"fihu","size":10}]}
  """

test "listing food that nobody offers changes no ask, and leaves only the food lacking" {
  with_wedding("2030-06-15", wedding => {
    for mat in ["fala", "fihu"] { wedding.add_kind(mat, "feet") }
    wedding.add_kind("puaka", "kg")
    for _ in 0..2 { _ = wedding.need(five_small_ngatu_or_mats) }
    _ = wedding.need(
      `{"wanted":{"kind":"ngatu","size":50},"alternatives":[{"kind":"ngatu","size":5,"pieces":10}]}`
    )
    ana = add_household("Ana")
    for (kind, size) in [("ngatu", 5), ("kie", 10), ("fala", 10), ("fihu", 10)] {
      for _ in 0..10 { _ = offer(ana, kind, size) }
    }

    proposed = wedding.proposed()
    expect proposed == List<Text>.filled(10, "Ana kie 10") + List<Text>.filled(10, "Ana ngatu 5")
    asks = wedding.proposal().json_at("asks")
    for listed in 1..=97 {
      _ = wedding.need(`{"wanted":{"kind":"puaka","size":10}}`)
      if listed is not (3 | 97) { continue }
      seen = wedding.proposal()
      expect seen.int_at("still_lacking.size") == listed and seen.json_at("asks") == asks
    }
  })
}

test "to swap two needs' pieces, the elder gives each the choice that it fits in the other need" {
  with_wedding("2030-06-15", wedding => {
    for mat in ["fala", "fihu"] { wedding.add_kind(mat, "feet") }

    // The first need's choices are 1 to 3, and the second's are 4 to 6.
    _ = wedding.need("""
      \{"wanted":\{"kind":"kie","size":20},"quantity":2,
      "alternatives":[\{"kind":"fala","size":20},\{"kind":"fihu","size":20}]}
      """)
    _ = wedding.need("""
      \{"wanted":\{"kind":"ngatu","size":50},
      "alternatives":[\{"kind":"fala","size":20},\{"kind":"kie","size":20}]}
      """)
    kie = offer_for_june(add_household("Ana"), "kie", 20)
    fala = offer_for_june(add_household("Sela"), "fala", 20)
    fihu = offer_for_june(add_household("Lupe"), "fihu", 20)
    expect outline(wedding) == ["Sela for 1", "Lupe for 1", "Ana for 2"]

    exchanged = wedding.ask([(fala, 6), (fihu, 3), (kie, 2)])
    expect exchanged.status() == 409 and exchanged.text_at("code") == "unsuitable"
    refitted = wedding.ask([(fala, 5), (fihu, 3), (kie, 1)])
    expect refitted.status() == 201 and refitted.body == `{"asked":3}`
    for at in 0..2 { expect wedding.needs().int_at("items.{at}.left_to_ask") == 0 }
  })
}

// ## Begun sets and larger needs

fn a_ngatu_of(size: Int) -> Text {
  json.object().object("wanted", json.object().text("kind", "ngatu").int("size", size)).finish()
}

fn a_kie_or_two_ngatu_of(size: Int) -> Text {
  """
    \{"wanted":\{"kind":"kie","size":20},"alternatives":[\{"kind":"ngatu","size":{size},"pieces":2}]}
    """
}

test "the only launima is proposed as itself, and not to finish another need's small pair" {
  with_wedding("2030-06-15", wedding => {
    _ = wedding.need(a_ngatu_of(50))
    _ = wedding.need(a_kie_or_two_ngatu_of(5))
    (ana, lupe) = (add_household("Ana"), add_household("Lupe"))
    _ = wedding.ask([(offer(ana, "ngatu", 5), 3), (offer(lupe, "ngatu", 5), 3)])
    expect lupe.post("/asks/2/decline", "").status() == 204
    _ = offer(add_household("Sela"), "ngatu", 50)
    expect outline(wedding) == ["Sela for 1", "lacking 2"]

    expect ana.post("/asks/1/promise", "").status() == 200
    expect outline(wedding) == ["Sela for 1", "lacking 2"]
    _ = offer(add_household("Tupou"), "ngatu", 5)
    expect outline(wedding) == ["Sela for 1", "Tupou for 2"]
  })
}

test "a begun pair comes before a need that's smaller than the pair, but not one that's as large" {
  with_wedding("2030-06-15", wedding => {
    size = each(49, 50)
    _ = wedding.need(a_kie_or_two_ngatu_of(25))
    _ = wedding.need(a_ngatu_of(size))
    ana = add_household("Ana")
    _ = wedding.ask([(offer(ana, "ngatu", 25), 2)])
    expect ana.post("/asks/1/promise", "").status() == 200
    _ = offer(add_household("Sela"), "ngatu", size)
    if size == 49 {
      expect outline(wedding) == ["Sela for 1", "lacking 2"]
    } else {
      expect outline(wedding) == ["Sela for 2", "lacking 1"]
    }
  })
}
