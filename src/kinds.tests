import keys
import server/scenarios
import ./scenes { add_elder, add_household, keeper, with_server }

with scenarios, Keys, keys.KeyChecks = scenes.fake_keys()

test "elders list the kinds, once each however they're typed" {
  with_server(() => {
    (mele, fifita) = (add_elder("Mele"), add_household("Fifita"))
    expect mele.post("/kinds", `{"name":"ʻufi","unit":"kg"}`).status() == 201
    for again in [`{"name":" 'Ufi","unit":"kg"}`, `{"name":"’ufi","unit":"baskets"}`] {
      expect mele.post("/kinds", again).text_at("code") == "kind_exists"
    }

    for other in [fifita, keeper()] {
      expect other.post("/kinds", `{"name":"kie","unit":"feet"}`).status() == 403
    }

    expect fifita.get("/kinds").json_at("items") == `[{"id":1,"name":"ʻufi","unit":"kg","worth":1}]`
  })
}

test "spaces count only inside a kind's name, which can have 100 characters" {
  with_server(() => {
    mele = add_elder("Mele")
    for (name, status) in [("kie tonga", 201), (" Kie Tonga ", 409), ("kie  tonga", 201)] {
      expect mele.post("/kinds", "\{\"name\":\"{name}\",\"unit\":\"feet\"}").status() == status
    }

    for (length, status) in [(100, 201), (101, 400)] {
      name = "ā".repeat(length)
      expect mele.post("/kinds", "\{\"name\":\"{name}\",\"unit\":\"feet\"}").status() == status
    }
  })
}

test "any elder may change a kind's worth, and nothing else about it" {
  with_server(() => {
    (mele, sione) = (add_elder("Mele"), add_elder("Sione"))
    _ = mele.post("/kinds", `{"name":"ngatu","unit":"langanga","worth":10}`)
    _ = mele.post("/kinds", `{"name":"kie","unit":"feet","worth":5}`)
    expect sione.patch("/kinds/1", `{"worth":10000}`).status() == 204

    expect sione.patch("/kinds/1", `{}`).status() == 204
    expect sione.patch("/kinds/3", `{"worth":2}`).status() == 404
    for more in [`{"worth":2,"name":"fala"}`, `{"worth":2,"unit":"feet"}`] {
      expect sione.patch("/kinds/1", more).status() == 400
    }

    for other in [add_household("Fifita"), keeper()] {
      expect other.patch("/kinds/1", `{"worth":2}`).status() == 403
    }

    seen = mele.get("/kinds")
    expect seen.json_at("items.0") == `{"id":1,"name":"ngatu","unit":"langanga","worth":10000}`
    expect seen.int_at("items.1.worth") == 5
  })
}

test "a worth is a whole number from 1 to 10,000" {
  with_server(() => {
    mele = add_elder("Mele")
    expect mele.post("/kinds", `{"name":"ufi","unit":"kg","worth":1}`).status() == 201
    for bad in ["0", "-1", "1.5", "10001", "null"] {
      expect mele.post("/kinds", "\{\"name\":\"kie\",\"unit\":\"feet\",\"worth\":{bad}}").status()
        == 400
      expect mele.patch("/kinds/1", "\{\"worth\":{bad}}").status() == 400
    }
  })
}

test "an offer meets a need whose kind was typed with another apostrophe" {
  scenes.with_wedding(wedding => {
    _ = wedding.elder.post("/kinds", `{"name":"taʻovala","unit":"feet"}`)
    _ = add_elder("Sione").post("/kinds", `{"name":"taʼovala","unit":"feet"}`)
    _ = wedding.need(`{"wanted":{"kind":"taʻovala","size":8}}`)
    _ = scenes.offer(add_household("Fifita"), "taʼovala", 8)
    expect wedding.proposed() == ["Fifita taʻovala 8"]
  })
}

// Unicode's apostrophes, single quotation marks, lone accents, primes and marks for a glottal stop.
const marks: [u32] = [
  0x27, 0x60, 0xb4, 0x2b9, 0x2bb, 0x2bc, 0x2bd, 0x2be, 0x2bf, 0x2018, 0x2019, 0x201b, 0x2032,
  0xa78b, 0xa78c, 0xff07,
]

fn mark(code: u32) -> Char { Char.of(code) else panic("it's a character") }

test "a kind is the same whichever mark is its fakauʻa, and is another without one" {
  (one, other) = (mark(each(marks)), mark(each(marks)))
  expect key_of("{one}Ufi Ta{other}u") == key_of("ʻufi taʻu")
  expect key_of("{one}ufi tau") != key_of("ʻufi taʻu")
}
