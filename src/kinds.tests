import keys
import server/scenarios
import ./scenes { add_elder, add_household, keeper, with_server }

with scenarios, Keys, keys.KeyChecks = scenes.fake_keys()

test "elders list the kinds, once each however they're typed" {
  with_server(() => {
    (mele, fifita) = (add_elder("Mele"), add_household("Fifita"))
    expect mele.post("/kinds", `{"name":"ʻufi","unit":"kg"}`).status() == 201
    for again in [`{"name":" 'Ufi","unit":"kg"}`, `{"name":"’ufi","unit":"baskets"}`] {
      expect mele.post("/kinds", again).text_at("code") == "kind_exists"
    }

    for other in [fifita, keeper()] {
      expect other.post("/kinds", `{"name":"kie","unit":"feet"}`).status() == 403
    }

    expect fifita.get("/kinds").json_at("items") == `[{"id":1,"name":"ʻufi","unit":"kg"}]`
  })
}

test "an offer meets a need whose kind was typed with another apostrophe" {
  scenes.with_wedding(wedding => {
    _ = wedding.elder.post("/kinds", `{"name":"taʻovala","unit":"feet"}`)
    _ = add_elder("Sione").post("/kinds", `{"name":"taʼovala","unit":"feet"}`)
    _ = wedding.need(`{"wanted":{"kind":"taʻovala","size":8}}`)
    _ = scenes.offer(add_household("Fifita"), "taʼovala", 8)
    expect wedding.proposed() == ["Fifita taʻovala 8"]
  })
}
