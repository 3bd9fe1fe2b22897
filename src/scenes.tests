// Helpers for the tests that run the real server beside an empty database, on a simulated network
// and clock. The clock starts on 2027-03-01, at 22:00 in Tonga.
import json
import keys { FakeKeys }
import server/db { Schema }
import server/scenarios { Reply, TestClient, as_user }
import server/test_db
import ./database
import ./main as app

const admin_token: Str = "the keeper's token for tests"

// The test database accepts any client, so its password is empty.
pub fn fake_keys() -> FakeKeys {
  FakeKeys.with_keys([("DATABASE_URL", "".bytes), ("ADMIN_TOKEN", admin_token.bytes)])
}

pub fn with_server(scene: fn()) { test_db.run(app.main, database.Migrations.steps, scene) }

fn with_token(name: Str, token: Str) -> TestClient {
  as_user(name).with_header("authorization", "Bearer {token}")
}

pub fn keeper() -> TestClient { with_token("keeper", admin_token) }

pub fn sign_in(name: Str, id: Int) -> TestClient {
  with_token(name, keeper().post("/accounts/{id}/token", "").text_at("token"))
}

fn add_account(name: Str, role: Str) -> TestClient {
  body = json.object().text("name", name).text("role", role).finish()
  sign_in(name, keeper().post("/accounts", body).int_at("id"))
}

pub fn add_household(name: Str) -> TestClient { add_account(name, "household") }

pub fn add_elder(name: Str) -> TestClient { add_account(name, "elder") }

// Returns its path.
pub fn announce(elder: TestClient, name: Str, held_on: Str = "2027-06-12") -> Text {
  body = json.object().text("name", name).text("place", "Nukuʻalofa").text("held_on", held_on)
  "/occasions/{elder.post("/occasions", body.finish()).int_at("id")}"
}

// An occasion, as its elder deals with it.
pub data Gathering { elder: TestClient, path: Text }

// Mele is in charge of a wedding, and has listed the kinds ngatu and kie.
pub fn with_wedding(held_on: Str = "2027-06-12", scene: fn(Gathering)) {
  with_server(() => {
    elder = add_elder("Mele")
    _ = elder.post("/kinds", `{"name":"ngatu","unit":"langanga"}`)
    _ = elder.post("/kinds", `{"name":"kie","unit":"feet"}`)
    scene(Gathering { elder, path: announce(elder, "Wedding", held_on) })
  })
}

// This one is on 2030-06-15, and fala is a kind too.
pub fn with_wedding_in_2030(scene: fn(Gathering)) {
  with_wedding("2030-06-15", wedding => {
    _ = wedding.elder.post("/kinds", `{"name":"fala","unit":"feet"}`)
    scene(wedding)
  })
}

// An account, with the id that an elder knows it by.
pub data Giver { id: Int, client: TestClient }

// The wedding is on 2030-06-15. Kinds 1 to 3 are ngatu, kie and ufi, which are worth 10, 5 and 1.
// The scene gets the wedding, Ana and Sela.
pub fn with_worths(scene: fn(Gathering, Giver, Giver)) {
  with_server(() => {
    elder = add_elder("Mele")
    _ = elder.post("/kinds", `{"name":"ngatu","unit":"langanga","worth":10}`)
    _ = elder.post("/kinds", `{"name":"kie","unit":"feet","worth":5}`)
    _ = elder.post("/kinds", `{"name":"ufi","unit":"kg"}`)
    ana = Giver { id: 3, client: add_household("Ana") }
    sela = Giver { id: 4, client: add_household("Sela") }
    scene(Gathering { elder, path: announce(elder, "Wedding", "2030-06-15") }, ana, sela)
  })
}

pub fn Giver.recent_gifts_and_worth(self) -> (Int, Int) {
  seen = @client.get("/standing")
  (seen.int_at("recent_gifts"), seen.int_at("recent_worth"))
}

pub fn Gathering.record_gift(self, from: Giver, kind: Str, size: Int) {
  body = json.object().int("household_id", from.id).text("kind", kind).int("size", size)
  expect @elder.post("{@path}/gifts", body.finish()).status() == 201
}

pub const ngatu_by_the_10th: Str = `{"wanted":{"kind":"ngatu","size":50},"needed_by":"2030-06-10"}`

// A launima is a ngatu of 50 langanga.
pub const launima_or_halves: Str =
  `{"wanted":{"kind":"ngatu","size":50},"alternatives":[{"kind":"ngatu","size":25,"pieces":2}]}`

// Returns the new need's path.
pub fn Gathering.need(self, body: Str) -> Text {
  "{@path}/needs/{@elder.post("{@path}/needs", body).int_at("id")}"
}

pub fn Gathering.needs(self) -> Reply { @elder.get("{@path}/needs") }

// The day that each of its needs is needed by.
pub fn Gathering.dates(self) -> List<Text> {
  seen = @needs()
  List.filled_by(seen.int_at("items.size"), at => seen.text_at("items.{at}.needed_by"))
}

// Takes the path of the occasion or of a need. The change has to be accepted.
pub fn Gathering.change(self, path: Str, body: Str) {
  expect @elder.patch(path, body).status() == 204
}

pub fn Gathering.move_to(self, held_on: Str) {
  @change(@path, json.object().text("held_on", held_on).finish())
}

// Returns the new offer's id.
pub fn offer(household: TestClient, kind: Str, size: Int, travel_days: Int = 0) -> Text {
  body = json.object().text("kind", kind).int("size", size).int("travel_days", travel_days)
  household.post("/offers", body.finish()).text_at("id")
}

// The same, for an item that's ready on 2030-06-01.
pub fn offer_for_june(household: TestClient, kind: Str, size: Int, travel_days: Int = 7) -> Text {
  body = json.object().text("kind", kind).int("size", size).int("travel_days", travel_days)
  household.post("/offers", body.text("ready_on", "2030-06-01").finish()).text_at("id")
}

pub fn Gathering.proposal(self, query: Str = "") -> Reply { @elder.get("{@path}/proposal{query}") }

// Each proposed ask, as in "Fifita ngatu 50".
pub fn Gathering.proposed(self, query: Str = "") -> List<Text> {
  seen = @proposal(query)
  List.filled_by(seen.int_at("asks.size"), at => {
    name = seen.text_at("asks.{at}.household.name")
    "{name} {seen.text_at("asks.{at}.kind")} {seen.int_at("asks.{at}.size")}"
  })
}

pub const a_mat: Str = `{"wanted":{"kind":"kie","size":20}}`

// Another occasion, with an elder of its own.
pub fn Gathering.another(self, name: Str, held_on: Str = "2027-06-12") -> Gathering {
  elder = add_elder("Elder of {name}")
  Gathering { elder, path: announce(elder, name, held_on) }
}

// Takes pairs of an offer's id and a choice's.
pub fn Gathering.ask(self, wanted: [(Text, Int)]) -> Reply {
  asks =
    wanted.map(each => json.object().text("offer_id", each.0).int("choice_id", each.1).finish())
  @elder.post("{@path}/asks", "\{\"asks\":[{asks.join(",")}]}")
}

pub fn Gathering.ask_as_proposed(self) -> Reply { @elder.post("{@path}/asks", @proposal().body) }

// Ask 1 is for Ana's ngatu, which would arrive on 2030-06-08. The scene gets the wedding, the path
// of its need for a ngatu by the 10th, and Ana.
pub fn with_ana_asked(scene: fn(Gathering, Str, TestClient)) {
  with_wedding_in_2030(wedding => {
    (ngatu, ana) = (wedding.need(ngatu_by_the_10th), add_household("Ana"))
    _ = ana.post("/offers", `{"kind":"ngatu","size":50,"ready_on":"2030-06-01","travel_days":7}`)
    expect wedding.ask_as_proposed().body == `{"asked":1}`
    scene(wedding, ngatu, ana)
  })
}

// The same, once the ngatu's date has been changed to the 5th.
pub fn with_anas_ask_lapsed(scene: fn(Gathering, Str, TestClient)) {
  with_ana_asked((wedding, ngatu, ana) => {
    wedding.change(ngatu, `{"needed_by":"2030-06-05"}`)
    expect wedding.asks().json_at("items.0.is_too_late") == "true"
    scene(wedding, ngatu, ana)
  })
}

pub fn Gathering.asks(self) -> Reply { @elder.get("{@path}/asks") }

// These are of its first need.
pub fn Gathering.lacking_and_left_to_ask(self) -> (Int, Int) {
  seen = @needs()
  (seen.int_at("items.0.lacking"), seen.int_at("items.0.left_to_ask"))
}

// The elder takes a step, such as "release", on one of the occasion's asks.
pub fn Gathering.step(self, ask_id: Int, step: Str) -> Reply {
  @elder.post("{@path}/asks/{ask_id}/{step}", "")
}
