import keys
import server/scenarios { anonymous }
import ./scenes { add_elder, add_household, announce, with_server }

with scenarios, Keys, keys.KeyChecks = scenes.fake_keys()

test "an elder adds an occasion, and the whole family sees it" {
  with_server(() => {
    (mele, fifita) = (add_elder("Mele"), add_household("Fifita"))
    wedding = announce(mele, "Wedding", "2027-06-12")
    _ = announce(mele, "Birthday", "2026-11-01")
    expect fifita.get(wedding).body
      == `{"id":1,"name":"Wedding","place":"Nukuʻalofa","held_on":"2027-06-12","elder":"Mele"}`

    expect fifita.get("/occasions").text_at("items.1.name") == "Birthday"
    expect fifita.get("/occasions/9").status() == 404
    expect anonymous().get(wedding).status() == 401
  })
}

test "an occasion needs an elder, and a date that could be meant" {
  with_server(() => {
    body = `{"name":"Wedding","place":"Auckland","held_on":"2027-06-12"}`
    expect add_household("Fifita").post("/occasions", body).status() == 403

    mele = add_elder("Mele")
    for bad in ["0027-06-12", "9999-12-31", "2027-02-30"] {
      expect mele.post("/occasions", body.replace("2027-06-12", bad)).status() == 400
    }
  })
}
