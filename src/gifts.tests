import keys
import server/scenarios
import ./scenes { a_mat, add_gathering, add_household, announce, offer, with_wedding }

with scenarios, Keys, keys.KeyChecks = scenes.fake_keys()

const from_fifita: Str = `{"household_id":3,"kind":"ngatu","size":50}`

test "a gift at an earlier occasion is remembered when neither household has been asked" {
  with_wedding(wedding => {
    _ = wedding.need(a_mat)
    for name in ["Fifita", "Tupou"] { _ = offer(add_household(name), "kie", 20) }
    funeral = announce(wedding.elder, "Funeral", "2026-12-01")
    expect wedding.elder.post("{funeral}/gifts", from_fifita).status() == 201
    expect wedding.elder.get("{funeral}/gifts").int_at("items.0.size") == 50
    expect wedding.proposed() == ["Tupou kie 20"]

    expect wedding.elder.delete("{wedding.path}/gifts/1").status() == 404
    expect wedding.elder.delete("{funeral}/gifts/1").status() == 204
    expect wedding.proposed() == ["Fifita kie 20"]
  })
}

test "only the elder in charge records a gift, and only a household's" {
  with_wedding(wedding => {
    for other in [add_household("Fifita"), add_gathering("Funeral").elder] {
      expect other.post("{wedding.path}/gifts", from_fifita).status() == 403
      expect other.get("{wedding.path}/gifts").status() == 403
    }

    from_an_elder = wedding.elder.post("{wedding.path}/gifts", from_fifita.replace(":3", ":2"))
    expect from_an_elder.text_at("code") == "unknown_household"
  })
}
