import keys
import server/scenarios { TestClient, anonymous }
import server/test_db
import ./scene { admin, hire, with_server, with_token, with_upgrade_from }

with scenarios
with Keys, keys.KeyChecks = scene.test_keys()

const new_driver: Str = `{"name":"Pat","role":"driver"}`

test "only an admin adds accounts and hands out tokens" {
  with_server(() => {
    expect anonymous().post("/accounts", new_driver).status() == 401
    for role in [Role.driver, :laboratory, :manager] {
      client = hire(role)
      expect client.post("/accounts", new_driver).status() == 403
      expect client.post("/accounts/1/token", "").status() == 403
      expect client.delete("/accounts/1/token").status() == 403
    }
  })
}

test "a token stops working once it's replaced or ended" {
  with_server(() => {
    (second, third) = (hire(:admin), hire(:admin))
    expect second.post("/accounts", new_driver).status() == 201
    expect admin().post("/accounts/2/token", "").status() == 201
    expect admin().delete("/accounts/3/token").status() == 204
    expect second.post("/accounts", new_driver).status() == 401
    expect third.post("/accounts", new_driver).status() == 401
  })
}

test "the first admin's token is a setting, so no request replaces or ends it" {
  with_server(() => {
    expect admin().call(each("POST", "DELETE"), "/accounts/1/token", "").status() == 409
    expect admin().get("/farms").status() == 200
  })
}

test "every account's token works just while the admin's replies say that it does" {
  with_server(() => {
    holders = [admin()] + Role.all.map(role => hire(role))
    id = each(1..=holders.size)
    var current = some(holders[id - 1]), retired = List<TestClient>()

    for step in 0..2 {
      method = each("POST", "DELETE")
      reply = admin().call(method, "/accounts/{id}/token", "")
      if id != 1 or reply.status() != 409 {
        expect reply.status() == if method == "POST" { 201 } else { 204 }
        if current.take() is some(earlier) { retired.push(earlier) }
        if method == "POST" { current = with_token("token {step}", reply.text_at("token")) }
      }

      if current is some(client) { expect client.get("/farms").status() == 200 }
      for client in retired { expect client.get("/farms").status() == 401 }
    }
  })
}

test "an upgrade ends a stored token of the first admin's" {
  with_upgrade_from(:first, "update account set token_hash = 'hash'", () => {
    expect test_db.rows("select role from account where token_hash is null") == [["admin"]]
  })
}
