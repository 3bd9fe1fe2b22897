import keys
import server/scenarios { anonymous }
import ./scenes { add_elder, add_household, keeper, with_server }

with scenarios, Keys, keys.KeyChecks = scenes.fake_keys()

test "only the keeper adds accounts and hands out tokens" {
  with_server(() => {
    for client in [add_household("Fifita"), add_elder("Mele")] {
      expect client.get("/accounts").status() == 403
      expect client.post("/accounts", `{"name":"Sione","role":"keeper"}`).status() == 403
      expect client.post("/accounts/2/token", "").status() == 403
    }

    expect anonymous().get("/accounts").status() == 401
    expect keeper().get("/accounts").json_at("items.1")
      == `{"id":2,"name":"Fifita","role":"household"}`
    expect keeper().post("/accounts", `{"name":" ","role":"elder"}`).status() == 400
  })
}

test "a new token ends the last one" {
  with_server(() => {
    fifita = add_household("Fifita")
    expect keeper().post("/accounts/2/token", "").status() == 201
    expect fifita.get("/accounts").status() == 401
    expect keeper().post("/accounts/9/token", "").status() == 404
  })
}
