// Sends generated histories through the routes: offers, asks, answers, changes of plan and passing
// days. Each reply has to be the one in model.tests, and so does all that can be read afterward.
import json { Json }
import keys
import random { Rng }
import time { Date }
import server/scenarios { Reply, TestClient, move_clock, wait }
import ./matching/fit
import ./matching/proposal
import ./matching/samples { day }
import ./matching/turns { FairShare, Standing, Turns, Worth }
import ./model { Ask, Choice, GivenDate, Item, Model, Need, Occasion, Step }
import ./scenes { Gathering, add_gathering, add_household }

with scenarios, Keys, keys.KeyChecks = scenes.fake_keys()

// The server's side of the model. Its lists are in the model's order.
type Family {
  gatherings: List<Gathering>,
  households: List<TestClient>,
  offer_ids: List<Text> = [],
  model: Model = Model {},
  once_lapsed: Set<Int> = Set(),  // The ids of the asks that the server has shown as lapsed.
  dice: Rng,
  recent: Size = 5,  // How many of the latest asks or offers a turn chooses among.
}

const kinds: List<Text> = ["ngatu", "kie"]  // In the order of their ids.

// The keeper and the two elders have the first accounts.
fn account_of(household: Size) -> Int { household + 4 }

fn outcome(reply: Reply) -> Text {
  if reply.status() < 300 { return "ok" }
  if reply.contains(`"code"`) { reply.text_at("code") } else { "{reply.status()}" }
}

// ## What happens
// There are few kinds, sizes and days, so that occasions compete and dates are often just missed.

fn Family.any_kind(edit self) -> Text {
  if @dice.below(5) == 0 { "ngatu" } else { "kie" }
}

// From yesterday to five days ahead.
fn Family.any_day(edit self) -> Int { @model.today - 1 + @dice.below(7) }

// Half of the time it's a day that's already in the plans, so that dates meet and part again.
fn Family.likely_day(edit self, occasion: Size) -> Int {
  if @dice.below(2) == 0 { return @any_day() }
  var days = @model.needs.filter(need => need.occasion == occasion).map(need => need.needed_by)
  days.push(@model.occasions[occasion].held_on)
  days[@dice.below(days.size)]
}

// One of the last few of that many things, since the older ones have mostly ended.
fn Family.any_recent(edit self, count: Size) -> Size? {
  if count == 0 { none } else { count - 1 - @dice.below(min(count, @recent)) }
}

fn Family.add_need(edit self, occasion: Size) {
  if @model.occasions[occasion].is_canceled { return }
  held_on = @model.occasions[occasion].held_on
  needed_by = held_on - @dice.below(2)
  is_dated = needed_by != held_on or @dice.below(2) == 0
  date: Text = if is_dated { "\"needed_by\":\"{day(needed_by)}\"," } else { "" }
  (need, quantity) = (@model.needs.size, 1 + @dice.below(3))
  itself = Choice { need, kind: @any_kind(), size: 1 + @dice.below(3), pieces: 1 }
  pair = Choice { need, kind: @any_kind(), size: 1, pieces: 2 }
  _ = @gatherings[occasion].need("""
    \{"wanted":\{"kind":"{itself.kind}","size":{itself.size}},"quantity":{quantity},
    {date}"alternatives":[\{"kind":"{pair.kind}","size":1,"pieces":2}]}
    """)

  last_given = if is_dated { some(GivenDate { needed_by, held_on }) } else { none }
  @model.needs.push(Need { occasion, quantity, needed_by, last_given })
  @model.choices.extend([itself, pair])
}

fn Family.add_offer(edit self) {
  item = Item {
    household: @dice.below(3),
    kind: @any_kind(),
    size: 1 + @dice.below(3),
    ready_on: @model.today - 1 + @dice.below(5),
    travel_days: @dice.below(3),
  }

  body = json.object()
    .text("kind", item.kind)
    .int("size", item.size)
    .text("ready_on", "{day(item.ready_on)}")
    .int("travel_days", item.travel_days)
  @offer_ids.push(@households[item.household].post("/offers", body.finish()).text_at("id"))
  @model.items.push(item)
}

fn Family.withdraw(edit self) {
  item = @any_recent(@model.items.size) else return
  reply = @households[@model.items[item].household].delete("/offers/{@offer_ids[item]}")
  expect outcome(reply) == @model.withdraw(item)
}

data OfferChanges is Json { ready_on: Date?, travel_days: Int? }

// It's mostly an item that has been asked for, and now and then any household tries.
fn Family.change_offer(edit self) {
  item = if @dice.below(4) > 0 and @any_recent(@model.asks.size) is some(at) {
    @model.asks[at].item
  } else {
    @dice.below(@model.items.size)
  }

  sender = if @dice.below(6) == 0 { @dice.below(3) } else { @model.items[item].household }
  ready_on = if @dice.below(2) == 0 { none } else { some(@any_day()) }
  travel_days = if @dice.below(3) == 0 { none } else { some(@dice.below(3)) }

  (standings, statuses) = (@gatherings[0].elder.get("/households").body, @statuses_seen())
  body = json.encode(OfferChanges { ready_on: ready_on.map(number => day(number)), travel_days })
  reply = @households[sender].patch("/offers/{@offer_ids[item]}", body)
  expect outcome(reply) == @model.change_offer(sender, item, ready_on, travel_days)
  expect @gatherings[0].elder.get("/households").body == standings

  // No ask ends, so whatever could be received still can.
  expect @statuses_seen() == statuses
}

fn Family.ask_for_anything(edit self, occasion: Size) {
  var wanted = List<(Size, Size)>()
  for _ in 0..=@dice.below(3) / 2 {
    wanted.push((@any_recent(@model.items.size) else return, @dice.below(@model.choices.size)))
  }

  reply =
    @gatherings[occasion].ask(wanted.map(((item, choice)) => (copy @offer_ids[item], choice + 1)))
  expect outcome(reply) == @model.ask(occasion, wanted)
}

// A proposal that's sent straight back is always accepted.
fn Family.ask_as_proposed(edit self, occasion: Size) {
  if @model.occasions[occasion].is_canceled { return }
  expect @model.ask(occasion, @picks(occasion)) == "ok"
  expect outcome(@gatherings[occasion].ask_as_proposed()) == "ok"
}

fn Family.take_step(edit self, step: Step) {
  at = @any_recent(@model.asks.size) else return
  ask = @model.asks[at]
  reply = match step {
    :promise | :decline =>
      @households[@model.items[ask.item].household].post("/asks/{at + 1}/{step.name}", "")
    :receive | :release => @gatherings[@model.need_of(ask).occasion].step(at + 1, step.name)
  }

  expect outcome(reply) == @model.take_step(at, step)
  if reply.status() == 200 {
    expect reply.text_at("arrives_on") == "{day(@model.asks[at].arrives_on)}"
  }
}

data NeedChanges is Json { quantity: Int?, needed_by: Date? }

fn Family.change_need(edit self) {
  need = @dice.below(@model.needs.size)
  occasion = @model.needs[need].occasion
  quantity = if @dice.below(4) == 0 { none } else { some(1 + @dice.below(3)) }
  needed_by = if @dice.below(4) == 0 { none } else { some(@likely_day(occasion)) }

  Gathering { elder, path } = @gatherings[occasion]
  body = json.encode(NeedChanges { quantity, needed_by: needed_by.map(number => day(number)) })
  reply = elder.patch("{path}/needs/{need + 1}", body)
  expect outcome(reply) == @model.change_need(need, quantity, needed_by)
}

fn Family.remove_choice(edit self) {
  choice = @dice.below(@model.choices.size)
  need = @model.choices[choice].need
  Gathering { elder, path } = @gatherings[@model.needs[need].occasion]
  part = if @model.is_first_choice(choice) { "" } else { "/alternatives/{choice + 1}" }
  expect outcome(elder.delete("{path}/needs/{need + 1}{part}")) == @model.remove(choice)
}

fn Family.move(edit self, occasion: Size, held_on: Int) {
  Gathering { elder, path } = @gatherings[occasion]
  reply = elder.patch(path, json.object().text("held_on", "{day(held_on)}").finish())
  expect outcome(reply) == @model.move(occasion, held_on)
}

fn Family.rename(edit self, occasion: Size) {
  Gathering { elder, path } = @gatherings[occasion]
  expect outcome(elder.patch(path, `{"name":"Kātoanga"}`)) == @model.rename(occasion)
}

fn Family.cancel(edit self, occasion: Size) {
  Gathering { elder, path } = @gatherings[occasion]
  expect outcome(elder.post("{path}/cancel", "")) == @model.cancel(occasion)
}

fn Family.change_worth(edit self) {
  (at, worth) = (@dice.below(2), 1 + @dice.below(4))
  @gatherings[@dice.below(2)].change("/kinds/{at + 1}", json.object().int("worth", worth).finish())
  @model.worths[kinds[at]] = worth
}

data ShareChange { fair_share: Int? }
ShareChange is Json { writes_null = true }

fn Family.change_share(edit self, occasion: Size) {
  fair_share = if @dice.below(4) == 0 { none } else { some(1 + @dice.below(10)) }
  Gathering { elder, path } = @gatherings[occasion]
  reply = elder.patch(path, json.encode(ShareChange { fair_share }))
  expect outcome(reply) == @model.set_share(occasion, fair_share)
}

fn Family.do_anything(edit self) {
  occasion = @dice.below(2)
  match @dice.below(37) {
    0..=3 => @add_offer()
    4 => @withdraw()
    5 => @add_need(occasion)
    6..=9 => @ask_as_proposed(occasion)
    10..=13 => @ask_for_anything(occasion)
    14..=18 => @take_step(:promise)
    19..=20 => @take_step(:receive)
    21 => @take_step(:decline)
    22 => @take_step(:release)
    23..=25 => @change_need()
    26 => @remove_choice()
    27..=28 => @move(occasion, @likely_day(occasion))
    29 => @change_worth()
    30 => @change_share(occasion)
    31..=33 => @change_offer()
    else => {
      move_clock(24h)
      @model.today += 1
    }
  }
}

// Some slips only show after several changes to one need and its occasion.
fn Family.mostly_change_plans(edit self) {
  occasion = @dice.below(2)
  match @dice.below(12) {
    0..=2 => @change_need()
    3..=5 => @move(occasion, @likely_day(occasion))
    6..=7 => @ask_as_proposed(occasion)
    8 => @rename(occasion)
    9 => @remove_choice()
    else => @do_anything()
  }
}

// Others take several changes to one offer, as when its ask lapses and could then be in time again.
fn Family.mostly_change_offers(edit self) {
  match @dice.below(10) {
    0..=3 => @change_offer()
    4 => @ask_as_proposed(@dice.below(2))
    5 => @take_step(:promise)
    else => @do_anything()
  }
}

// And some take several steps for one ask, as when a promise is taken back and the offer changes.
fn Family.follow_the_latest_ask(edit self) {
  @recent = 1
  match @dice.below(9) {
    0..=1 => @ask_as_proposed(@dice.below(2))
    2..=4 => @take_step(:promise)
    5..=6 => @take_step(:decline)
    else => @change_offer()
  }
}

// ## What's seen

data AskSeen is Json {
  id: Int,
  household_id: Int,
  status: Text,
  arrives_on: Date,
  is_too_late: Bool,
}

data NeedSeen is Json {
  id: Int,
  quantity: fit.Quantity,
  needed_by: Date,
  wanted: fit.Choice,
  alternatives: List<fit.Choice>,
  lacking: Int,
  left_to_ask: Int,
}

data PickSeen is Json { offer_id: Text, choice_id: Int, arrives_on: Date, over_share: Int }
data GapSeen is Json { need_id: Int, kind: Text, size: Int, needed_by: Date, quantity: Int }

fn list_at<T: Json + Owned>(reply: Reply, field: Str) -> List<T> {
  json.decode<List<T>>(reply.json_at(field)) catch _ { panic("that reply has another shape") }
}

fn Family.statuses_seen(self) -> List<Text> {
  @gatherings.flat_map(each => list_at<AskSeen>(each.asks(), "items").map(ask => copy ask.status))
}

fn Family.asks(self, is_shown: fn(Ask) -> Bool) -> List<AskSeen> {
  var shown = List<AskSeen>()
  for at, ask in reverse @model.asks {
    if not is_shown(ask) { continue }
    shown.push(AskSeen {
      id: at + 1,
      household_id: account_of(@model.items[ask.item].household),
      status: ask.status.name,
      arrives_on: day(if ask.status == :asked { @model.arrival(ask.item) } else { ask.arrives_on }),
      is_too_late: @model.has_lapsed(ask),
    })
  }

  shown
}

fn needs_in(model: Model, occasion: Size) -> List<NeedSeen> {
  var shown = List<NeedSeen>()
  for at, need in model.needs {
    if need.is_gone or need.occasion != occasion { continue }
    var choices = List<fit.Choice>()
    for choice, Choice { need: owner, kind, size, pieces, is_gone } in model.choices {
      if is_gone or owner != at { continue }
      (promised, awaited) = (u32(model.promised(choice)), u32(model.awaited(choice)))
      choices.push(fit.Choice { id: choice + 1, kind, size, pieces, promised, awaited })
    }

    shown.push(NeedSeen {
      id: at + 1,
      quantity: need.quantity,
      needed_by: day(need.needed_by),
      wanted: choices[0],
      alternatives: choices[1..],
      lacking: model.lacking(at),
      left_to_ask: model.left_to_ask(at),
    })
  }

  shown
}

fn Family.standing(self, household: Size) -> Standing {
  own = @model.asks_of(household)
  Standing {
    last_asked: if own.last() is some(ask) {
      :at(Moment.from_seconds(ask.batch))
    } else {
      :not_yet
    },
    recent_gifts: own.count(ask => ask.is_given()),
    recent_worth: @model.recent_worth(household),
  }
}

fn Family.turns(self, occasion: Size) -> Turns {
  Turns(
    Map.of([0, 1, 2], household => {
      awaited_worth = @model.awaited_worth(household, occasion)
      (household, Standing { ..@standing(household), awaited_worth })
    }),
    Map.of(kinds, kind => (copy kind, Worth(@model.unit_worth(kind)))),
    @model.occasions[occasion].fair_share.map(share => FairShare(share)),
  )
}

// The matching has its own proofs and tests, so here it's only given the model's facts in place of
// the database's. Returns pairs of an item and a choice.
fn Family.picks(self, occasion: Size) -> List<(Size, Size)> {
  needs = needs_in(@model, occasion).map(need => {
    fit.Need {
      id: need.id,
      quantity: need.quantity,
      needed_by: need.needed_by,
      choices: [copy need.wanted] + need.alternatives,
    }
  })

  var free = List<(Size, fit.Offer)>()
  for at, item in @model.items {
    if not @model.is_on_offer(at, occasion) { continue }
    free.push(
      (at, samples.offer(item.household, item.kind, item.size, item.ready_on, item.travel_days))
    )
  }

  free.sort_by(
    ((at, offer)) => ((offer.household_id, offer.ready_on), offer.travel_days, copy @offer_ids[at])
  )
  proposal.propose(needs, free.map(each => copy each.1), @turns(occasion), day(@model.today))
    .map(pick => {
      (free[pick.offer].0, Size(needs[pick.slot.need].choices[pick.slot.choice].id - 1))
    })
}

fn Family.check_proposal(self, occasion: Size) {
  seen = @gatherings[occasion].proposal()
  if @model.occasions[occasion].is_canceled {
    expect outcome(seen) == "canceled"
    return
  }

  picks = @picks(occasion)
  items = picks.map(pick => pick.0)
  expect list_at<PickSeen>(seen, "asks") == List.filled_by(picks.size, at => PickSeen {
    offer_id: @offer_ids[items[at]],
    choice_id: picks[at].1 + 1,
    arrives_on: day(@model.arrival(items[at])),
    over_share: @model.over_share(occasion, items[..at], items[at]),
  })

  var after = copy @model
  expect after.ask(occasion, picks) == "ok"
  gaps = needs_in(after, occasion).map(need => GapSeen {
    need_id: need.id,
    kind: need.wanted.kind,
    size: need.wanted.size,
    needed_by: need.needed_by,
    quantity: need.left_to_ask,
  })

  expect list_at<GapSeen>(seen, "still_lacking") == gaps.filter(gap => gap.quantity > 0)
}

fn Family.check(self) {
  for at, gathering in @gatherings {
    expect list_at<NeedSeen>(gathering.needs(), "items") == needs_in(@model, at)
    expect list_at<AskSeen>(gathering.asks(), "items")
      == @asks(ask => @model.need_of(ask).occasion == at)
    @check_proposal(at)
  }

  standings = @gatherings[0].elder.get("/households")
  for at, household in @households {
    expect list_at<AskSeen>(household.get("/asks"), "items")
      == @asks(ask => @model.items[ask.item].household == at)
    expect standings.int_at("items.{at}.recent_gifts") == @standing(at).recent_gifts
    expect standings.int_at("items.{at}.recent_worth") == @model.recent_worth(at)
  }
}

// This goes by the server's replies alone, in case the model makes the same mistake.
fn Family.check_none_revived(edit self) {
  for gathering in @gatherings {
    for ask in list_at<AskSeen>(gathering.asks(), "items") {
      if ask.is_too_late {
        @once_lapsed.add(ask.id)
      } else if ask.status is "asked" | "promised" {
        expect not @once_lapsed.has(ask.id)
      }
    }
  }
}

fn play(seed: u64, take_turn: fn(edit Family)) {
  scenes.with_wedding(wedding => {
    var family = Family {
      gatherings: [copy wedding, add_gathering("Funeral")],
      households: ["Fifita", "Tupou", "Vea"].map(name => add_household(name)),
      dice: random.new(seed),
    }

    // Half of the histories happen at 01:00 in Tonga, when its date isn't the one in UTC.
    if seed % 2 == 1 {
      move_clock(3h)
      family.model.today = 1
    }

    family.model.occasions.grow_by(2, Occasion { held_on: 103 })
    for occasion in 0..2 { family.move(occasion, family.model.today + 3 + occasion) }
    for occasion in [0, 1, 0] { family.add_need(occasion) }
    for _ in 0..6 { family.add_offer() }
    family.change_worth()
    family.change_share(0)

    for turn in 0..50 {
      if turn == 42 { family.cancel(0) } else { take_turn(edit family) }
      wait(1s)  // So that no two batches of asks are made at one moment.
      family.check()
      family.check_none_revived()
    }
  })
}

type Seed = u8 where it < 24

test "any history goes as the plain model says" (seed: Seed) {
  set_time_limit(5m)
  play(seed, Family.do_anything)
}

test "a history with many changes of plan goes as the plain model says" (seed: Seed) {
  set_time_limit(5m)
  play(seed, Family.mostly_change_plans)
}

test "a history with many changed offers goes as the plain model says" (seed: Seed) {
  set_time_limit(5m)
  play(seed, Family.mostly_change_offers)
}

test "a history with many promises taken back goes as the plain model says" (seed: Seed) {
  set_time_limit(5m)
  play(seed, Family.follow_the_latest_ask)
}
