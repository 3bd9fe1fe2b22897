import keys
import server/access_test { Customer }
import server/scenarios
import ./scenes { Gathering, add_elder, add_household, announce, keeper, offer, with_kinds }

with scenarios, Keys, keys.KeyChecks = scenes.fake_keys()

// Each household has given one item, declined one, withdrawn one, and has yet to answer for one.
fn set_up_household(name: Str) -> Customer {
  (household, elder) = (add_household(name), add_elder("Mele"))
  wedding = Gathering { elder, path: announce(elder, "Wedding") }
  _ = wedding.need(`{"wanted":{"kind":"kie","size":20},"quantity":3}`)
  choice = wedding.needs().int_at("items.0.wanted.id")
  ids = [20, 21, 22, 23, 24].map(size => offer(household, "kie", size))
  _ = household.delete("/offers/{ids[4]}")

  _ = wedding.ask(ids[..3].map(id => (copy id, choice)))
  asks = household.get("/asks")
  (given, declined) = (asks.int_at("items.0.id"), asks.int_at("items.1.id"))
  _ = household.post("/asks/{given}/promise", "")
  _ = wedding.step(given, "receive")
  _ = household.post("/asks/{declined}/decline", "")
  for list in ["/offers", "/asks"] {
    _ = household.get("{list}?after={household.get("{list}?limit=1").text_at("next")}")
  }

  Customer {
    people: [household],
    staff: [elder, keeper()],
    staff_only: [
      "/accounts/*",
      "/households",
      "POST /kinds",
      "PATCH /kinds/:id",
      "POST PATCH DELETE /occasions/*",
      "GET /occasions/:occasion/proposal",
      "GET /occasions/:occasion/asks",
      "GET /occasions/:occasion/gifts",
    ],
  }
}

// This finds each route by itself, including any that's added later, and fails if one household can
// see or change another's offers or asks.
test "each route keeps households apart" {
  set_time_limit(5m)
  access_test.run(with_kinds, set_up_household, [
    :shared_reply("GET /kinds"),
    :shared("GET /occasions"),
    :shared("GET /occasions/:occasion"),
    :shared("GET /occasions/:occasion/needs"),
  ])
}
