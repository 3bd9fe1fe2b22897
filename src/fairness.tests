// How worths and fair shares decide whom to propose.
import keys
import server/scenarios
import ./scenes { a_mat, add_elder, offer, with_worths }

with scenarios, Keys, keys.KeyChecks = scenes.fake_keys()

test "three baskets of yams count for less than a launima, until an elder says otherwise" {
  with_worths((wedding, ana, sela) => {
    wedding.record_gift(ana, "ngatu", 50)
    for _ in 0..3 { wedding.record_gift(sela, "ufi", 20) }
    expect ana.recent_gifts_and_worth() == (1, 500) and sela.recent_gifts_and_worth() == (3, 60)
    _ = wedding.need(a_mat)
    for giver in [ana, sela] { _ = offer(giver.client, "kie", 20) }
    expect wedding.proposed() == ["Sela kie 20"]

    expect add_elder("Sione").patch("/kinds/3", `{"worth":10}`).status() == 204
    expect sela.recent_gifts_and_worth() == (3, 600)
    expect wedding.proposed() == ["Ana kie 20"]
  })
}

test "yams don't use up the turns, unless they're needed sooner" {
  with_worths((wedding, ana, sela) => {
    ufi = wedding.need(`{"wanted":{"kind":"ufi","size":20}}`)
    _ = wedding.need(`{"wanted":{"kind":"ngatu","size":10}}`)
    wedding.record_gift(ana, "kie", 20)
    for giver in [ana, sela] {
      _ = offer(giver.client, "ufi", 20)
      _ = offer(giver.client, "ngatu", 10)
    }

    expect wedding.proposed() == ["Sela ngatu 10", "Ana ufi 20"]
    wedding.change(ufi, `{"needed_by":"2030-06-10"}`)
    expect wedding.proposed() == ["Sela ufi 20", "Ana ngatu 10"]
  })
}
