// The privacy rule in NOTES.md, for elders and the keeper. two_worlds plays a scene twice, with
// only a secret changed. The outsiders then try every route, including any that's added later,
// and must be sent the same.
import keys
import server/scenarios { Reply, TestClient }
import server/two_worlds
import ./scenes { Gathering, a_mat, add_gathering, add_household, keeper, offer, with_kinds }

with scenarios, Keys, keys.KeyChecks = scenes.fake_keys()

test "no elder, keeper or other household can tell of offers that aren't proposed" {
  set_time_limit(10m)
  two_worlds.run(with_kinds, worlds => {
    wedding = add_gathering("Wedding")
    _ = wedding.need(a_mat)
    (fifita, tupou) = (add_household("Fifita"), add_household("Tupou"))
    _ = offer(fifita, "kie", 20)

    // They're too small, of another kind, too late, and suitable but not needed.
    _ = worlds.secretly(owner: fifita, outsiders: [wedding.elder, keeper(), tupou], () => {
      _ = offer(fifita, "kie", 19)
      _ = offer(fifita, "ngatu", 20)
      _ = offer(fifita, "kie", 20, travel_days: 200)
      fifita.post("/offers", `{"kind":"kie","size":21,"travel_days":0}`)
    })

    expect wedding.proposed() == ["Fifita kie 20"]
  })
}

const four_ngatu: Str = `{"wanted":{"kind":"ngatu","size":50},"quantity":4}`

// Leaves one ask received, one promised, one unanswered and one ended, and records a gift. Whatever
// the size, what the household gives comes to 200 langanga.
fn Gathering.deal_with(self, household: TestClient, size: Int, declines: Bool) -> Reply {
  expect @ask([0, 1, 2, 3].map(_ => (offer(household, "ngatu", size, size), 1))).status() == 201
  for id in [1, 2] {
    expect household.post("/asks/{id}/promise", "").status() == 200
  }

  expect @step(1, "receive").status() == 204
  ended = if declines { household.post("/asks/4/decline", "") } else { @step(4, "release") }
  expect ended.status() == 204

  (account, rest) = (@asks().int_at("items.0.household_id"), 200 - 2 * size)
  @elder.post("{@path}/gifts", "\{\"household_id\":{account},\"kind\":\"ngatu\",\"size\":{rest}}")
}

// The counts and the household's standing are the same in both worlds, since an elder may see
// those.
test "an elder can't tell what another elder asked for, or whether it was declined" {
  set_time_limit(10m)
  two_worlds.run(with_kinds, worlds => {
    (funeral, wedding) = (add_gathering("Funeral"), add_gathering("Wedding"))
    _ = funeral.need(four_ngatu)
    _ = wedding.need(a_mat)
    fifita = add_household("Fifita")
    _ = offer(fifita, "kie", 20)
    _ = worlds.secretly_either(
      owner: funeral.elder,
      outsiders: [wedding.elder],
      () => funeral.deal_with(fifita, 50, declines: true),
      () => funeral.deal_with(fifita, 60, declines: false),
    )

    for id in 1..=4 {
      for step in ["receive", "release"] { expect wedding.step(id, step).status() == 404 }
    }
  })
}

test "the keeper and other households can't tell who was asked, for what, or what they answered" {
  set_time_limit(10m)
  two_worlds.run(with_kinds, worlds => {
    funeral = add_gathering("Funeral")
    _ = funeral.need(four_ngatu)
    (fifita, tupou, vea) = (add_household("Fifita"), add_household("Tupou"), add_household("Vea"))
    _ = worlds.secretly_either(
      owner: funeral.elder,
      outsiders: [keeper(), vea],
      () => funeral.deal_with(fifita, 50, declines: true),
      () => funeral.deal_with(tupou, 60, declines: false),
    )
  })
}

test "a refused ask doesn't say whether its item is held elsewhere, given, withdrawn or unknown" {
  with_kinds(() => {
    (funeral, wedding) = (add_gathering("Funeral"), add_gathering("Wedding"))
    for each in [funeral, wedding] { _ = each.need(four_ngatu) }
    fifita = add_household("Fifita")
    [given, held, withdrawn] =
      [50, 51, 52].map(size => offer(fifita, "ngatu", size)) else panic("there are three")
    _ = funeral.ask([(given, 1), (held, 1)])
    _ = fifita.post("/asks/1/promise", "")
    expect funeral.step(1, "receive").status() == 204
    expect fifita.delete("/offers/{withdrawn}").status() == 204

    unknown = wedding.ask([("00000000-0000-4000-8000-000000000000", 2)])
    expect unknown.text_at("code") == "not_on_offer"
    for id in [given, held, withdrawn] { expect wedding.ask([(id, 2)]).body == unknown.body }
  })
}
