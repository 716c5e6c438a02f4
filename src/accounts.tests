import keys
import server/scenarios { anonymous }
import ./scene { admin, hire, with_server }

with scenarios
with Keys, keys.KeyChecks = scene.test_keys()

const new_driver: Str = `{"name":"Pat","role":"driver"}`

test "only an admin adds accounts and hands out tokens" {
  with_server(() => {
    expect anonymous().post("/accounts", new_driver).status() == 401
    for role in [Role.driver, :laboratory, :manager] {
      client = hire(role)
      expect client.post("/accounts", new_driver).status() == 403
      expect client.post("/accounts/1/token", "").status() == 403
      expect client.delete("/accounts/1/token").status() == 403
    }
  })
}

test "a token stops working once it's replaced or ended" {
  with_server(() => {
    (second, third) = (hire(:admin), hire(:admin))
    expect second.post("/accounts", new_driver).status() == 201
    expect admin().post("/accounts/2/token", "").status() == 201
    expect admin().delete("/accounts/3/token").status() == 204
    expect second.post("/accounts", new_driver).status() == 401
    expect third.post("/accounts", new_driver).status() == 401
  })
}

test "the first admin's token is a setting, so no request replaces or ends it" {
  with_server(() => {
    expect admin().call(each("POST", "DELETE"), "/accounts/1/token", "").status() == 409
    expect admin().get("/farms").status() == 200
  })
}
