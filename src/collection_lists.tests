import keys
import tasks
import server/scenarios { set_peer, wait }
import ./scene { Dairy, SentResult, negative, positive, sample, with_dairy }

with scenarios
with Keys, keys.KeyChecks = scene.test_keys()

fn lists_on(dairy: Dairy, day: Str) -> List<CollectionList> {
  json.decode<List<CollectionList>>(dairy.driver.get("/collection-lists/{day}").body)
}

fn visited_on(dairy: Dairy, day: Str) -> List<Text> {
  lists_on(dairy, day).flat_map(list => list.visit.map(stop => stop.name))
}

test "the tanker skips farms that are suspended, dry or yet to join, and keeps its order" {
  with_dairy(dairy => {
    dairy.use_short_policy()
    (good, warned) = (dairy.add_farm("Good"), dairy.add_farm("Warned"))
    (suspended, dry) = (dairy.add_farm("Suspended"), dairy.add_farm("Dry"))
    _ = dairy.add_route("Coast", [
      dry,
      warned,
      suspended,
      good,
      dairy.add_farm("New", "2027-03-02"),
    ])
    for farm in [good, warned, suspended, dry] { dairy.sample_in_february(farm, 1, 200) }
    dairy.sample_in_february(suspended, 27, 900)
    dairy.sample_in_february(warned, 28, 900)
    expect dairy.set_dry(dry, "2027-02-10", "2027-03-01").status() == 204

    expect visited_on(dairy, "2027-03-01") == ["Warned", "Good"]
    expect lists_on(dairy, "2027-03-01")[0].skip.map(stop => stop.name)
      == ["Dry", "Suspended", "New"]

    // Tomorrow's list allows for the warning that runs out tonight.
    expect visited_on(dairy, "2027-03-02") == ["Dry", "Good", "New"]
  })
}

test "a farm is back on the list on the day that it completes its run" {
  with_dairy(dairy => {
    dairy.use_short_policy()
    farm = dairy.add_farm("Ardmore")
    _ = dairy.add_route("Coast", [farm])
    dairy.sample_in_february(farm, 1, 900)
    for day in [10, 15] { dairy.sample_in_february(farm, day, 200) }
    for day in ["2027-02-20", "2099-12-31"] { expect visited_on(dairy, day).is_empty() }

    dairy.sample_in_february(farm, 20, 200)
    expect visited_on(dairy, "2027-02-19").is_empty()
    expect visited_on(dairy, "2027-02-20") == ["Ardmore"]
  })
}

test "a dry farm stays off the list on a day when it has a pickup or a sample" {
  with_dairy(dairy => {
    dairy.use_short_policy()
    farm = dairy.add_farm("Ardmore")
    _ = dairy.add_route("Coast", [farm])
    for day in [1, 12] { dairy.sample_in_february(farm, day, 200) }
    expect dairy.set_dry(farm, "2027-02-10", "2027-02-13").status() == 204
    expect dairy.collect(farm, "2027-02-11T07:00:00Z", 900).status() == 201

    visited = [9, 10, 11, 12, 13, 14].filter(
      day => visited_on(dairy, "2027-02-{day.zero_pad(2)}") == ["Ardmore"]
    )
    expect visited == [9, 14]
  })
}

// For a route with one farm.
fn outline_stop(dairy: Dairy, day: Str) -> Text {
  list = lists_on(dairy, day)[0]
  [stop] = (list.visit + list.skip) else panic("the route has one farm")
  var line =
    "{if list.skip.is_empty() { "visit" } else { "skip" }} {stop.standing?.name else "none"}"
  if stop.is_dry { line.add(" dry") }
  if stop.is_held { line.add(" held") }
  line
}

test "a positive test keeps the tanker away until a later day's negative, in either order" {
  is_reversed = each(false, true)
  with_dairy(dairy => {
    farm = dairy.add_passing_farm("Ardmore")
    _ = dairy.add_route("Coast", [farm])
    history = "/farms/{farm}/history"
    periods = dairy.manager.get(history).json_at("periods")
    tests = [
      positive("R1", farm, "2026-06-10"),
      negative("R2", farm, "2026-06-10"),
      negative("R3", farm, "2026-06-13"),
    ]

    for step in 0..3 {
      dairy.enter_tests([tests[if is_reversed { 2 - step } else { step }]])
      expect dairy.manager.get(history).json_at("periods") == periods
      expect outline_stop(dairy, "2026-06-09") == "visit good"
      if is_reversed or step == 2 { continue }

      for day in ["2026-06-10", "2026-06-30"] {
        expect outline_stop(dairy, day) == "skip good held"
      }

      expect dairy.manager.get(history).json_at("holds")
        == `[{"first_day":"2026-06-10","last_day":null,"reference":"R1"}]`
    }

    expect dairy.manager.get(history).json_at("holds")
      == `[{"first_day":"2026-06-10","last_day":"2026-06-12","reference":"R1"}]`
    expect outline_stop(dairy, "2026-06-12") == "skip good held"
    expect outline_stop(dairy, "2026-06-13") == "visit good"
  })
}

test "a dry period doesn't end a hold, and a residue test doesn't make a dry day count" {
  with_dairy(dairy => {
    farm = dairy.add_farm("Ardmore", "2026-03-01")
    _ = dairy.add_route("Coast", [farm])
    failing = sample("A", farm, "2026-03-01", 900_000)
    dairy.enter_results([SentResult { ..failing, reported_at: "2026-03-01T06:00:00Z" }])
    expect dairy.set_dry(farm, "2026-03-06", "2026-03-10").status() == 204
    periods = dairy.outline(farm)
    expect periods
      == ["2026-03-01 warning high_cell_average", "2026-04-05 suspended warning_ran_out"]

    dairy.enter_tests([positive("R1", farm, "2026-03-05")])
    expect outline_stop(dairy, "2026-03-10") == "skip warning dry held"
    expect outline_stop(dairy, "2026-03-11") == "skip warning held"
    expect outline_stop(dairy, "2099-12-31") == "skip suspended held"
    expect dairy.outline(farm) == periods

    dairy.enter_tests([negative("R2", farm, "2026-03-08")])
    expect dairy.manager.get("/farms/{farm}/history").json_at("holds")
      == `[{"first_day":"2026-03-05","last_day":"2026-03-07","reference":"R1"}]`
    expect outline_stop(dairy, "2026-03-11") == "visit warning"
    expect dairy.outline(farm) == periods
  })
}

test "two routes may share farms, each in its own order, and a hold applies to both" {
  with_dairy(dairy => {
    (a, b) = (dairy.add_passing_farm("A"), dairy.add_passing_farm("B"))
    _ = (
      dairy.add_route("Out", [a, b], weekdays: [5]),
      dairy.add_route("Back", [b, a], weekdays: [5]),
    )
    expect lists_on(dairy, "2026-06-12").map(list => list.visit.map(stop => stop.farm_id))
      == [[a, b], [b, a]]

    dairy.enter_tests([positive("R1", a, "2026-06-10")])
    lists = lists_on(dairy, "2026-06-12")
    expect lists.map(list => list.visit.map(stop => stop.farm_id)) == [[b], [b]]
    expect lists.map(list => list.skip.map(stop => stop.farm_id)) == [[a], [a]]
  })
}

test "a route has a list only on its own days of the week" {
  with_dairy(dairy => {
    (coast, hills) = (dairy.add_route("Coast", [], [1, 4]), dairy.add_route("Hills", [], [7]))
    expect lists_on(dairy, "2027-03-01").map(list => list.route_id) == [coast]
    expect dairy.driver.get("/routes/{hills}/collection-lists/2027-03-01").status() == 404
    expect dairy.driver.get("/routes/{hills}/collection-lists/2027-03-07").text_at("name")
      == "Hills"
  })
}

test "a driver gets a route's list promptly, while the whole dairy's is asked for many times" {
  set_time_limit(120s)
  with_dairy(dairy => {
    for n in 1..=12 {
      _ = dairy.add_route("Route {n}", [dairy.add_farm("Farm {n}")])
    }

    set_peer("sql", :slow(50ms))

    waits = tasks.map_index(17, i => {
      if i == 0 { wait(1s) }
      path = if i == 0 { "/routes/1/collection-lists" } else { "/collection-lists" }
      started = Clock.now()
      expect dairy.driver.get("{path}/2027-03-01").status() == 200
      Clock.now() - started
    })

    expect waits[0] < 1s
  })
}

test "a list that can't get a turn is refused, and the next one is served" {
  set_time_limit(120s)
  with_dairy(dairy => {
    for n in 1..=12 {
      _ = dairy.add_route("Route {n}", [dairy.add_farm("Farm {n}")])
    }

    set_peer("sql", :slow(50ms))

    statuses = tasks.map_index(40, _ => dairy.driver.get("/collection-lists/2027-03-01").status())
    expect Set.of(statuses) == Set.of([200, 503])
    expect lists_on(dairy, "2027-03-01").size == 12
  })
}
