// Helpers for the tests that run the real server beside an empty database, on a simulated network
// and clock. The clock starts on 2027-03-01, at 22:00 in Tonga.
import json { Json }
import keys { FakeKeys }
import tasks
import server/db { Schema }
import server/scenarios { Reply, TestClient, as_user }
import server/test_db
import ./database
import ./main as app

const admin_token: Str = "the keeper's token for tests"

// The test database accepts any client, so its password is empty.
pub fn fake_keys() -> FakeKeys {
  FakeKeys.with_keys([("DATABASE_URL", "".bytes), ("ADMIN_TOKEN", admin_token.bytes)])
}

pub fn with_server(scene: fn()) { test_db.run(app.main, database.Migrations.steps, scene) }

fn with_token(name: Str, token: Str) -> TestClient {
  as_user(name).with_header("authorization", "Bearer {token}")
}

pub fn keeper() -> TestClient { with_token("keeper", admin_token) }

pub fn sign_in(name: Str, id: Int) -> TestClient {
  with_token(name, keeper().post("/accounts/{id}/token", "").text_at("token"))
}

fn add_account(name: Str, role: Str) -> TestClient {
  body = json.object().text("name", name).text("role", role).finish()
  sign_in(name, keeper().post("/accounts", body).int_at("id"))
}

pub fn add_household(name: Str) -> TestClient { add_account(name, "household") }

pub fn add_elder(name: Str) -> TestClient { add_account(name, "elder") }

// Returns its path.
pub fn announce(elder: TestClient, name: Str, held_on: Str = "2027-06-12") -> Text {
  body = json.object().text("name", name).text("place", "Nukuʻalofa").text("held_on", held_on)
  "/occasions/{elder.post("/occasions", body.finish()).int_at("id")}"
}

// An occasion, as its elder deals with it.
pub data Gathering { elder: TestClient, path: Text }

// Adds an occasion with an elder of its own.
pub fn add_gathering(name: Str, held_on: Str = "2027-06-12") -> Gathering {
  elder = add_elder("Elder of {name}")
  Gathering { elder, path: announce(elder, name, held_on) }
}

pub fn Gathering.add_kind(self, name: Str, unit: Str) {
  body = json.object().text("name", name).text("unit", unit).finish()
  expect @elder.post("/kinds", body).status() == 201
}

// An account, with the id that an elder knows it by.
pub data Giver { id: Int, client: TestClient }

pub fn Giver.recent_gifts_and_worth(self) -> (Int, Int) {
  seen = @client.get("/standing")
  (seen.int_at("recent_gifts"), seen.int_at("recent_worth"))
}

pub fn Gathering.record_gift(self, from: Giver, kind: Str, size: Int) {
  body = json.object().int("household_id", from.id).text("kind", kind).int("size", size)
  expect @elder.post("{@path}/gifts", body.finish()).status() == 201
}

pub const a_mat: Str = `{"wanted":{"kind":"kie","size":20}}`

// A launima is a ngatu of 50 langanga.
pub const a_launima: Str = `{"wanted":{"kind":"ngatu","size":50}}`
pub const ngatu_by_the_10th: Str = `{"wanted":{"kind":"ngatu","size":50},"needed_by":"2030-06-10"}`

pub const launima_or_halves: Str =
  `{"wanted":{"kind":"ngatu","size":50},"alternatives":[{"kind":"ngatu","size":25,"pieces":2}]}`

// Returns the new need's path.
pub fn Gathering.need(self, body: Str) -> Text {
  "{@path}/needs/{@elder.post("{@path}/needs", body).int_at("id")}"
}

pub fn Gathering.needs(self) -> Reply { @elder.get("{@path}/needs") }

// The day that each of its needs is needed by.
pub fn Gathering.dates(self) -> List<Text> {
  seen = @needs()
  List.filled_by(seen.int_at("items.size"), at => seen.text_at("items.{at}.needed_by"))
}

// Takes the path of the occasion or of a need. The change has to be accepted.
pub fn Gathering.change(self, path: Str, body: Str) {
  expect @elder.patch(path, body).status() == 204
}

pub fn Gathering.move_to(self, held_on: Str) {
  @change(@path, json.object().text("held_on", held_on).finish())
}

// Returns the new offer's id.
pub fn offer(household: TestClient, kind: Str, size: Int, travel_days: Int = 0) -> Text {
  body = json.object().text("kind", kind).int("size", size).int("travel_days", travel_days)
  household.post("/offers", body.finish()).text_at("id")
}

// The same, for an item that's ready on 2030-06-01.
pub fn offer_for_june(household: TestClient, kind: Str, size: Int, travel_days: Int = 7) -> Text {
  body = json.object().text("kind", kind).int("size", size).int("travel_days", travel_days)
  household.post("/offers", body.text("ready_on", "2030-06-01").finish()).text_at("id")
}

pub fn Gathering.proposal(self, query: Str = "") -> Reply { @elder.get("{@path}/proposal{query}") }

pub data HouseholdShown { name: Text }

pub data AskShown {
  household: HouseholdShown,
  need_id: Int,
  kind: Text,
  size: Int,
  over_share: Int,
}

pub data GapShown { need_id: Int }
pub data ProposalShown is Json { asks: List<AskShown>, still_lacking: List<GapShown> }

pub fn Gathering.read_proposal(self, query: Str = "") -> ProposalShown {
  json.decode<ProposalShown>(@proposal(query).body) catch _ { panic("that reply is no proposal") }
}

// Each proposed ask, as in "Fifita ngatu 50".
pub fn Gathering.proposed(self, query: Str = "") -> List<Text> {
  @read_proposal(query).asks.map(ask => "{ask.household.name} {ask.kind} {ask.size}")
}

// Takes pairs of an offer's id and a choice's.
pub fn Gathering.ask(self, wanted: [(Text, Int)]) -> Reply {
  asks =
    wanted.map(each => json.object().text("offer_id", each.0).int("choice_id", each.1).finish())
  @elder.post("{@path}/asks", "\{\"asks\":[{asks.join(",")}]}")
}

pub fn Gathering.ask_as_proposed(self) -> Reply { @elder.post("{@path}/asks", @proposal().body) }

pub fn Gathering.asks(self) -> Reply { @elder.get("{@path}/asks") }

// These are of its first need.
pub fn Gathering.lacking_and_left_to_ask(self) -> (Int, Int) {
  seen = @needs()
  (seen.int_at("items.0.lacking"), seen.int_at("items.0.left_to_ask"))
}

// The elder takes a step, such as "release", on one of the occasion's asks.
pub fn Gathering.step(self, ask_id: Int, step: Str) -> Reply {
  @elder.post("{@path}/asks/{ask_id}/{step}", "")
}

// ## Races

// Does that many things at once, and returns their results in order. The test is run again with
// each of them starting first.
pub fn all_at_once<T: Plain>(count: Int, act: fn(Int) -> T) -> List<T> {
  first = each(0..count)
  results = tasks.map_index(count, at => act((first + at) % count))
  List.filled_by(count, at => results[(at + count - first) % count])
}

// Sends both at once, starting with either, and returns their statuses.
pub fn at_once(one: fn() -> Reply, other: fn() -> Reply) -> (Int, Int) {
  statuses = all_at_once(2, at => if at == 0 { one().status() } else { other().status() })
  (statuses[0], statuses[1])
}

// ## Where scenes start
// Each builds on one of those before it.

// Mele is in charge of a wedding, and has listed the kinds ngatu and kie.
pub fn with_wedding(held_on: Str = "2027-06-12", scene: fn(Gathering)) {
  with_server(() => {
    elder = add_elder("Mele")
    wedding = Gathering { elder, path: announce(elder, "Wedding", held_on) }
    wedding.add_kind("ngatu", "langanga")
    wedding.add_kind("kie", "feet")
    scene(wedding)
  })
}

// This is for the library's tests of every route, whose scenes add their own occasions.
pub fn with_kinds(scene: fn()) { with_wedding(_ => scene()) }

// The wedding is on 2030-06-15. Kinds 1 to 3 are ngatu, kie and ufi, which are worth 10, 5 and 1.
// The scene gets the wedding, Ana and Sela.
pub fn with_worths(scene: fn(Gathering, Giver, Giver)) {
  with_wedding("2030-06-15", wedding => {
    wedding.change("/kinds/1", `{"worth":10}`)
    wedding.change("/kinds/2", `{"worth":5}`)
    wedding.add_kind("ufi", "kg")
    ana = Giver { id: 3, client: add_household("Ana") }
    sela = Giver { id: 4, client: add_household("Sela") }
    scene(wedding, ana, sela)
  })
}

// An offer, as its household deals with it.
pub data Item { household: TestClient, id: Text }

// The wedding is on 2030-06-15, and need 1 is a launima. Ana offers one that's ready on the 1st.
pub fn with_anas_ngatu(travel_days: Int = 7, need: Str = a_launima, scene: fn(Gathering, Item)) {
  with_wedding("2030-06-15", wedding => {
    _ = wedding.need(need)
    ana = add_household("Ana")
    scene(wedding, Item { household: ana, id: offer_for_june(ana, "ngatu", 50, travel_days) })
  })
}

// Ask 1 is for Ana's ngatu, which would arrive on the 8th.
pub fn with_ngatu_asked_for(need: Str = a_launima, scene: fn(Gathering, Item)) {
  with_anas_ngatu(need: need, (wedding, ngatu) => {
    expect wedding.ask_as_proposed().body == `{"asked":1}`
    scene(wedding, ngatu)
  })
}

// Ask 1 has lapsed, since need 1 has been brought forward from the 10th to the 5th.
pub fn with_anas_ask_lapsed(scene: fn(Gathering, Item)) {
  with_ngatu_asked_for(ngatu_by_the_10th, (wedding, ngatu) => {
    wedding.change("{wedding.path}/needs/1", `{"needed_by":"2030-06-05"}`)
    expect wedding.asks().json_at("items.0.is_too_late") == "true"
    scene(wedding, ngatu)
  })
}
