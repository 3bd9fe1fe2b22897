// How worths and fair shares decide whom to propose.
import keys
import server/scenarios { move_clock }
import ./scenes {
  Gathering, Giver, a_launima, a_mat, add_elder, add_gathering, add_household, all_at_once, offer,
  offer_for_june, with_worths,
}

with scenarios, Keys, keys.KeyChecks = scenes.fake_keys()

fn Gathering.set_share(self, share: Int) { @change(@path, "\{\"fair_share\":{share}}") }

// Each proposed household with its over_share, as in "Ana 50".
fn Gathering.over_shares(self, query: Str = "") -> List<Text> {
  @read_proposal(query).asks.map(ask => "{ask.household.name} {ask.over_share}")
}

// Makes ask 1 for another occasion. Its item is then released and withdrawn.
fn ask_elsewhere(giver: Giver) {
  funeral = add_gathering("Funeral")
  _ = funeral.need(`{"wanted":{"kind":"ufi","size":20}}`)
  id = offer(giver.client, "ufi", 20)
  expect funeral.ask_as_proposed().body == `{"asked":1}`
  expect funeral.step(1, "release").status() == 204
  expect giver.client.delete("/offers/{id}").status() == 204
}

test "three baskets of yams count for less than a launima, until an elder says otherwise" {
  with_worths((wedding, ana, sela) => {
    wedding.record_gift(ana, "ngatu", 50)
    for _ in 0..3 { wedding.record_gift(sela, "ufi", 20) }
    expect ana.recent_gifts_and_worth() == (1, 500) and sela.recent_gifts_and_worth() == (3, 60)
    _ = wedding.need(a_mat)
    for giver in [ana, sela] { _ = offer(giver.client, "kie", 20) }
    expect wedding.over_shares() == ["Sela 0"]

    expect add_elder("Sione").patch("/kinds/3", `{"worth":10}`).status() == 204
    expect sela.recent_gifts_and_worth() == (3, 600)
    expect wedding.over_shares() == ["Ana 0"]
  })
}

test "yams don't use up the turns, unless they're needed sooner" {
  with_worths((wedding, ana, sela) => {
    ufi = wedding.need(`{"wanted":{"kind":"ufi","size":20}}`)
    _ = wedding.need(`{"wanted":{"kind":"ngatu","size":10}}`)
    wedding.record_gift(ana, "kie", 20)
    for giver in [ana, sela] {
      _ = offer(giver.client, "ufi", 20)
      _ = offer(giver.client, "ngatu", 10)
    }

    expect wedding.proposed() == ["Sela ngatu 10", "Ana ufi 20"]
    wedding.change(ufi, `{"needed_by":"2030-06-10"}`)
    expect wedding.proposed() == ["Sela ufi 20", "Ana ngatu 10"]
  })
}

test "being over the share comes before being asked lately, and refuses nothing" {
  with_worths((wedding, ana, sela) => {
    wedding.record_gift(ana, "ngatu", 50)
    ask_elsewhere(sela)
    _ = wedding.need(a_mat)
    for giver in [ana, sela] { _ = offer(giver.client, "kie", 20) }

    expect wedding.over_shares() == ["Ana 0"]
    for (share, proposed) in [(600, "Ana 0"), (599, "Sela 0"), (50, "Sela 50")] {
      wedding.set_share(share)
      expect wedding.over_shares() == [proposed]
    }

    sparing = "?spare={sela.id}"
    expect wedding.over_shares(sparing) == ["Ana 550"]
    expect wedding.elder.post("{wedding.path}/asks", wedding.proposal(sparing).body).status() == 201
    expect ana.client.post("/asks/2/promise", "").status() == 200
    expect wedding.step(2, "receive").status() == 204
    wedding.record_gift(ana, "ufi", 20)
    expect ana.recent_gifts_and_worth() == (3, 620)
  })
}

test "a piece is worth its own size, and not the size that was needed" {
  with_worths((wedding, ana, sela) => {
    ask_elsewhere(sela)
    _ = wedding.need(`{"wanted":{"kind":"ngatu","size":4}}`)
    _ = offer(ana.client, "ngatu", 100)
    _ = offer(sela.client, "ngatu", 4)

    wedding.set_share(500)
    expect wedding.proposed() == ["Sela ngatu 4"]
    wedding.change(wedding.path, `{"name":"Kātoanga"}`)
    expect wedding.proposed() == ["Sela ngatu 4"]
    wedding.change(wedding.path, `{"fair_share":null}`)
    expect wedding.proposed() == ["Ana ngatu 100"]

    expect wedding.ask_as_proposed().status() == 201
    expect ana.client.post("/asks/2/promise", "").status() == 200
    expect ana.recent_gifts_and_worth() == (1, 1000)
    expect ana.client.post("/asks/2/decline", "").status() == 204
    expect ana.recent_gifts_and_worth() == (0, 0)
  })
}

test "each piece adds to its household's load once, and is shown beside the saved standing" {
  with_worths((wedding, ana, sela) => {
    wedding.set_share(250)
    _ = wedding.need(`{"wanted":{"kind":"kie","size":20},"quantity":5}`)
    wedding.record_gift(ana, "ngatu", 20)
    for giver in [ana, sela] {
      for _ in 0..5 { _ = offer(giver.client, "kie", 20) }
    }

    expect wedding.over_shares() == ["Sela 0", "Sela 0", "Ana 50", "Sela 50", "Ana 150"]
    expect wedding.proposal().json_at("asks.4.household") == ana.client.get("/standing").body
  })
}

test "an unanswered ask is a load only for its own occasion, and only until it lapses" {
  with_worths((wedding, ana, _) => {
    wedding.set_share(500)
    ngatu = wedding.need(a_launima)
    _ = wedding.need(a_mat)
    launima = offer_for_june(ana.client, "ngatu", 50)
    _ = offer(ana.client, "kie", 20)

    expect wedding.ask([(launima, 1)]).status() == 201
    expect wedding.over_shares() == ["Ana 100"] and ana.recent_gifts_and_worth() == (0, 0)
    wedding.change(ngatu, `{"needed_by":"2030-06-05"}`)
    expect wedding.over_shares() == ["Ana 0"]

    birthday = add_gathering("Birthday", "2030-07-01")
    _ = birthday.need(a_launima)
    expect birthday.ask_as_proposed().body == `{"asked":1}`
    expect wedding.over_shares() == ["Ana 0"]
    expect ana.client.post("/asks/2/promise", "").status() == 200
    expect wedding.over_shares() == ["Ana 100"]
  })
}

test "a share neither leaves a need short nor turns to an alternative" {
  with_worths((wedding, ana, sela) => {
    wedding.set_share(500)
    _ = wedding.need(`{"wanted":{"kind":"ngatu","size":10},"needed_by":"2030-06-10"}`)
    _ = wedding.need(
      `{"wanted":{"kind":"ngatu","size":50},"alternatives":[{"kind":"kie","size":20,"pieces":2}]}`
    )
    wedding.record_gift(ana, "ngatu", 100)
    _ = offer(ana.client, "ngatu", 10)
    _ = offer(sela.client, "ngatu", 60)
    lupe = add_household("Lupe")
    for _ in 0..2 { _ = offer(lupe, "kie", 20) }

    expect wedding.proposed() == ["Ana ngatu 10", "Sela ngatu 60"]
    expect wedding.over_shares() == ["Ana 600", "Sela 100"]
    expect wedding.proposal().json_at("still_lacking") == "[]"
  })
}

test "changing a share or a worth alters no ask, even one that has lapsed" {
  scenes.with_anas_ask_lapsed((wedding, _) => {
    before = wedding.asks().body
    wedding.set_share(1)
    wedding.change("/kinds/1", `{"worth":10}`)
    wedding.change(wedding.path, `{"fair_share":null}`)
    expect wedding.asks().body == before
  })
}

test "a share, a name, a worth and a gift that are sent at once all count" {
  with_worths((wedding, ana, _) => {
    _ = wedding.need(a_mat)
    _ = offer(ana.client, "kie", 20)
    _ = all_at_once(4, at => match at {
      0 => wedding.set_share(500)
      1 => wedding.change(wedding.path, `{"name":"Kātoanga"}`)
      2 => wedding.change("/kinds/1", `{"worth":20}`)
      else => wedding.record_gift(ana, "ngatu", 50)
    })

    expect wedding.over_shares() == ["Ana 600"]
    expect ana.client.get(wedding.path).text_at("name") == "Kātoanga"
  })
}

// A busy server can read the clock before such an ask is made, or another copy's may be ahead.
test "households take turns even if one's last ask is dated later than the proposal" {
  with_worths((wedding, ana, sela) => {
    _ = wedding.need(`{"wanted":{"kind":"kie","size":20},"quantity":4}`)
    for giver in [ana, sela] {
      for _ in 0..4 { _ = offer(giver.client, "kie", 20) }
    }

    feast = add_gathering("Feast")
    _ = feast.need(`{"wanted":{"kind":"ufi","size":5}}`)
    expect feast.ask([(offer(sela.client, "ufi", 5), 2)]).status() == 201
    move_clock(-5s)
    expect wedding.proposed() == ["Ana kie 20", "Sela kie 20", "Ana kie 20", "Sela kie 20"]
  })
}
