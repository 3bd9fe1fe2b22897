// Helpers for the tests that run the real server beside an empty database, on a simulated network
// and clock. The clock starts on 2027-03-01, at 22:00 in Tonga.
import json
import keys { FakeKeys }
import server/db { Schema }
import server/scenarios { TestClient, as_user }
import server/test_db
import ./database
import ./main as app

const admin_token: Str = "the keeper's token for tests"

// The test database accepts any client, so its password is empty.
pub fn fake_keys() -> FakeKeys {
  FakeKeys.with_keys([("DATABASE_URL", "".bytes), ("ADMIN_TOKEN", admin_token.bytes)])
}

pub fn with_server(scene: fn()) { test_db.run(app.main, database.Migrations.steps, scene) }

fn with_token(name: Str, token: Str) -> TestClient {
  as_user(name).with_header("authorization", "Bearer {token}")
}

pub fn keeper() -> TestClient { with_token("keeper", admin_token) }

fn add_account(name: Str, role: Str) -> TestClient {
  body = json.object().text("name", name).text("role", role).finish()
  id = keeper().post("/accounts", body).int_at("id")
  with_token(name, keeper().post("/accounts/{id}/token", "").text_at("token"))
}

pub fn add_household(name: Str) -> TestClient { add_account(name, "household") }

pub fn add_elder(name: Str) -> TestClient { add_account(name, "elder") }

// Returns its path.
pub fn announce(elder: TestClient, name: Str, held_on: Str = "2027-06-12") -> Text {
  body = json.object().text("name", name).text("place", "Nukuʻalofa").text("held_on", held_on)
  "/occasions/{elder.post("/occasions", body.finish()).int_at("id")}"
}
