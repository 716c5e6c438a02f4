import json
import keys
import tasks
import time
import server/access_test { Customer }
import server/request_search
import server/scenarios { anonymous, set_peer, wait }
import server/two_worlds
import ./quality/examples { short_policy }
import ./scene {
  Dairy, SentResult, admin, farm_body, hire_staff, positive, sample, with_dairy, with_server,
}

with scenarios
with Keys, keys.KeyChecks = scene.test_keys()

// Gives every table a row.
fn stock(dairy: Dairy, name: Str) {
  dairy.use_short_policy()
  farm = dairy.add_farm(name)
  _ = dairy.add_route(name, [farm])
  dairy.sample_in_february(farm, 1, 900)
  dairy.enter_tests([positive("R{farm}", farm, "2027-02-09")])
  expect dairy.set_dry(farm, "2027-02-20", "2027-02-25").status() == 204
  expect dairy.collect(farm, "2027-02-10T07:00:00Z", 2400).status() == 201
}

table Audience  | roles: List<Role> {
  everyone      | [:driver, :laboratory, :manager, :admin]
  quality_staff | [:laboratory, :manager]
  managers      | [:manager]
  analysts      | [:laboratory]
  drivers       | [:driver]
}

fn requests() -> List<(Audience, Text, Text, Text)> {
  [
    (:everyone, "GET", "/farms", ""),
    (:everyone, "GET", "/farms/1/dry-periods", ""),
    (:everyone, "GET", "/policies", ""),
    (:everyone, "GET", "/routes", ""),
    (:everyone, "GET", "/collection-lists/2027-03-01", ""),
    (:everyone, "GET", "/routes/1/collection-lists/2027-03-01", ""),
    (:quality_staff, "GET", "/farms/1/results", ""),
    (:quality_staff, "GET", "/farms/1/residue-tests", ""),
    (:quality_staff, "GET", "/farms/1/history", ""),
    (:quality_staff, "GET", "/farms/1/pickups", ""),
    (:quality_staff, "GET", "/reports/liters?from=2027-02-01&to=2027-02-28", ""),
    (:quality_staff, "GET", "/reports/stopped-pickups?from=2027-02-01&to=2027-02-28", ""),
    (:quality_staff, "GET", "/reports/spoiled-loads?from=2027-02-01&to=2027-02-28", ""),
    (:analysts, "POST", "/results", json.encode(sample("A1", 1, "2027-02-03", 200))),
    (:analysts, "POST", "/residue-tests", json.encode(positive("A1", 1, "2027-02-03"))),
    (
      :drivers,
      "POST",
      "/pickups",
      `{"farm_id":1,"collected_at":"2027-02-02T07:00:00Z","liters":9}`,
    ),
    (:managers, "POST", "/farms", farm_body("Bandon", "2027-01-01")),
    (:managers, "PUT", "/farms/1", farm_body("Ardmore", "2027-01-01")),
    (:managers, "PUT", "/farms/1/dry-periods/2027-12-01", `{}`),
    (:managers, "DELETE", "/farms/1/dry-periods/2027-12-01", ""),
    (:managers, "PUT", "/policies/2027-04-01", json.encode(short_policy)),
    (:managers, "DELETE", "/policies/2027-04-01", ""),
    (:managers, "POST", "/routes", `{"name":"Hills","weekdays":[1],"farm_ids":[1]}`),
    (:managers, "PUT", "/routes/1", `{"name":"Coast","weekdays":[1],"farm_ids":[1]}`),
    (:managers, "DELETE", "/routes/1", ""),
    (:managers, "PATCH", "/pickups/1", `{"liters":2100}`),
    (:managers, "DELETE", "/pickups/1", ""),
  ]
}

test "each route serves its own roles, and refuses the others" {
  with_dairy(dairy => {
    stock(dairy, "Ardmore")
    clients = [dairy.driver, dairy.laboratory, dairy.manager, admin()]
    for (audience, method, path, body) in requests() {
      expect anonymous().call(method, path, body).status() == 401
      for role in Role.all {
        status = clients[Int(role)].call(method, path, body).status()
        expect if audience.roles.has(role) { 200 <= status <= 204 } else { status == 403 }
      }
    }
  })
}

test "no read, sent once for each database connection, holds up a pickup" {
  set_time_limit(120s)
  (_, _, path, _) = each(requests().filter(request => request.1 == "GET"))
  with_dairy(dairy => {
    for n in 1..=12 { stock(dairy, "Farm {n}") }
    set_peer("sql", :slow(50ms))

    (waited, statuses) = tasks.all(
      () => {
        wait(1s)
        started = Clock.now()
        expect dairy.collect(1, "2027-02-11T07:00:00Z", 900).status() == 201
        Clock.now() - started
      },
      () => tasks.map_index(16, _ => dairy.manager.get(path).status()),
    )

    // On a connection that's new to them, the pickup's own statements take just over a second.
    expect waited < 1.1s
    expect statuses.all(status => status == 200)
  })
}

test "a driver learns a farm's standing, but not its counts or why it has that standing" {
  set_time_limit(120s)
  two_worlds.run(with_server, worlds => {
    dairy = hire_staff()
    dairy.use_short_policy()
    farm = dairy.add_farm("Ardmore", "2027-02-28")
    _ = dairy.add_route("Ardmore", [farm])

    high_cells = sample("A1", farm, "2027-02-28", 900)
    high_bacteria = SentResult { ..sample("A1", farm, "2027-02-28", 200), bacteria: 700 }
    _ = worlds.secretly_either(
      owner: dairy.laboratory,
      outsiders: [dairy.driver, anonymous()],
      () => dairy.send_result(high_cells),
      () => dairy.send_result(high_bacteria),
    )

    // These are a pickup and a list during the warning, and a list during the suspension.
    expect dairy.collect(farm, time.format(Clock.now()), 900).status() == 201
    worlds.also_get(["/collection-lists/2027-03-01", "/collection-lists/2027-03-02"])
  })
}

test "a driver learns that a farm is held, but nothing more of its residue tests" {
  set_time_limit(120s)
  two_worlds.run(with_server, worlds => {
    dairy = hire_staff()
    farm = dairy.add_farm("Ardmore")
    _ = dairy.add_route("Ardmore", [farm])
    dairy.enter_tests([positive("R2", farm, "2027-02-27")])

    _ = worlds.secretly_either(
      owner: dairy.laboratory,
      outsiders: [dairy.driver, anonymous()],
      () => dairy.send_test(positive("R1", farm, "2027-02-27")),
      () => dairy.send_test(scene.negative("R3", farm, "2027-02-27")),
    )

    expect dairy.collect(farm, time.format(Clock.now()), 900).status() == 201
    worlds.also_get(["/collection-lists/2027-02-27", "/collection-lists/2027-03-01"])
  })
}

fn set_up_staff(name: Str) -> Customer {
  dairy = hire_staff()
  stock(dairy, name)
  Customer { people: [dairy.manager, dairy.laboratory, dairy.driver, admin()] }
}

test "no generated request panics or gets a 500" (seed: request_search.Seed) {
  set_time_limit(5m)
  request_search.run(with_server, seed, set_up_staff, requests: 250)
}
