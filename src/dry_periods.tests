import keys
import server/scenarios
import ./scene { with_dairy }

with scenarios
with Keys, keys.KeyChecks = scene.test_keys()

test "a dry period can be started, ended later and removed" {
  with_dairy(dairy => {
    (farm, neighbor) = (dairy.add_farm("Ardmore"), dairy.add_farm("Bandon"))
    periods = "/farms/{farm}/dry-periods"
    expect dairy.manager.put("{periods}/2027-12-01", `{}`).status() == 204
    expect dairy.driver.get(periods).body == `[{"first_day":"2027-12-01","last_day":null}]`

    expect dairy.set_dry(farm, "2027-12-01", "2028-01-31").status() == 204
    expect dairy.set_dry(neighbor, "2027-12-01", "2028-02-14").status() == 204
    expect dairy.driver.get(periods).body == `[{"first_day":"2027-12-01","last_day":"2028-01-31"}]`

    expect dairy.manager.delete("{periods}/2027-12-01").status() == 204
    expect dairy.driver.get(periods).body == "[]"
    expect dairy.driver.get("/farms/{neighbor}/dry-periods").int_at("size") == 1
  })
}

test "a dry period needs a farm, and at least one day" {
  with_dairy(dairy => {
    farm = dairy.add_farm("Ardmore")
    expect dairy.set_dry(99, "2027-12-01", "2027-12-01").status() == 404
    expect dairy.set_dry(farm, "2027-12-01", "2027-11-30").status() == 400
    expect dairy.set_dry(farm, "2027-12-01", "2027-12-01").status() == 204
  })
}
