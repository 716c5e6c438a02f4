import keys
import server/scenarios
import ./scene { with_dairy }

with scenarios
with Keys, keys.KeyChecks = scene.test_keys()

fn coast_route(farm_ids: [Int]) -> Text {
  json.encode(Plan { name: "Coast", weekdays: Set.of([1, 4]), farm_ids: copy farm_ids })
}

test "a route keeps its stops in order, and can be changed or removed" {
  with_dairy(dairy => {
    (first, second) = (dairy.add_farm("Ardmore"), dairy.add_farm("Bandon"))
    id = dairy.manager.post("/routes", coast_route([first])).int_at("id")
    expect dairy.manager.post("/routes", coast_route([second])).status() == 409
    expect dairy.manager.put("/routes/{id}", coast_route([second, first])).status() == 200
    expect dairy.driver.get("/routes").json_at("items.0.farm_ids") == "[{second},{first}]"

    expect dairy.manager.delete("/routes/{id}").status() == 204
    expect dairy.manager.put("/routes/{id}", coast_route([first])).status() == 404
  })
}

test "a route can't name an unknown farm, or one farm twice" {
  with_dairy(dairy => {
    farm = dairy.add_farm("Ardmore")
    expect dairy.manager.post("/routes", coast_route([farm, 99])).status() == 400
    id = dairy.manager.post("/routes", coast_route([])).int_at("id")
    expect dairy.manager.put("/routes/{id}", coast_route([farm, farm])).status() == 400
  })
}

test "removing a route leaves the others" {
  with_dairy(dairy => {
    ids = ["Coast", "Hills", "Valley"].map(name => dairy.add_route(name, []))
    expect dairy.manager.delete("/routes/{ids[1]}").status() == 204

    left = json.decode<List<TankerRoute>>(dairy.driver.get("/routes").json_at("items"))
    expect left.map(route => route.name) == ["Coast", "Valley"]
  })
}
