import keys
import server/scenarios
import ./scenes { add_elder, add_household, announce, keeper, launima_or_halves, with_wedding }

with scenarios, Keys, keys.KeyChecks = scenes.fake_keys()

test "the family sees what's needed, with the elder's alternatives" {
  with_wedding(wedding => {
    _ = wedding.need(launima_or_halves)
    _ = wedding.need(`{"wanted":{"kind":"KIE ","size":20},"quantity":6,"needed_by":"2027-06-01"}`)

    seen = add_household("Fifita").get("{wedding.path}/needs")
    expect seen.text_at("items.0.needed_by") == "2027-06-12" and seen.int_at("items.0.lacking") == 1
    expect seen.json_at("items.0.alternatives")
      == `[{"id":2,"kind":"ngatu","size":25,"pieces":2,"promised":0,"awaited":0}]`

    expect seen.text_at("items.1.wanted.kind") == "kie" and seen.int_at("items.1.lacking") == 6
    expect wedding.elder.get("{announce(wedding.elder, "Funeral")}/needs").body == `{"items":[]}`
    expect wedding.elder.get("/occasions/9/needs").status() == 404
  })
}

test "only the elder in charge lists needs" {
  with_wedding(wedding => {
    for other in [add_elder("Sione"), add_household("Fifita"), keeper()] {
      expect other.post("{wedding.path}/needs", launima_or_halves).status() == 403
    }
  })
}

test "a need that makes no sense is refused whole" {
  with_wedding(wedding => {
    five = List.filled(5, Text(`{"kind":"kie","size":1}`)).join(",")
    for (rest, status) in [
      (`"quantity":0`, 400),
      (`"needed_by":"2027-06-13"`, 409),
      (`"alternatives":[{"kind":"silk","size":1}]`, 400),
      (`"alternatives":[{"kind":"kie","size":1,"pieces":0}]`, 400),
      ("\"alternatives\":[{five}]", 400),
    ] {
      body = "\{\"wanted\":\{\"kind\":\"kie\",\"size\":20},{rest}}"
      expect wedding.elder.post("{wedding.path}/needs", body).status() == status
    }

    expect wedding.needs().int_at("items.size") == 0
  })
}
