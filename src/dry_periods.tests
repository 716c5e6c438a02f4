import keys
import tasks
import server/scenarios
import ./scene { sample, with_dairy }

with scenarios
with Keys, keys.KeyChecks = scene.test_keys()

test "a dry period can be started, ended later and removed" {
  with_dairy(dairy => {
    (farm, neighbor) = (dairy.add_farm("Ardmore"), dairy.add_farm("Bandon"))
    periods = "/farms/{farm}/dry-periods"
    expect dairy.manager.put("{periods}/2027-12-01", `{}`).status() == 204
    expect dairy.driver.get(periods).body == `[{"first_day":"2027-12-01","last_day":null}]`

    expect dairy.set_dry(farm, "2027-12-01", "2028-01-31").status() == 204
    expect dairy.set_dry(neighbor, "2027-12-01", "2028-02-14").status() == 204
    expect dairy.driver.get(periods).body == `[{"first_day":"2027-12-01","last_day":"2028-01-31"}]`

    expect dairy.manager.delete("{periods}/2027-12-01").status() == 204
    expect dairy.driver.get(periods).body == "[]"
    expect dairy.driver.get("/farms/{neighbor}/dry-periods").int_at("size") == 1
  })
}

test "a dry period needs a farm, and at least one day" {
  with_dairy(dairy => {
    farm = dairy.add_farm("Ardmore")
    expect dairy.set_dry(99, "2027-12-01", "2027-12-01").status() == 404
    expect dairy.set_dry(farm, "2027-12-01", "2027-11-30").status() == 400
    expect dairy.set_dry(farm, "2027-12-01", "2027-12-01").status() == 204
  })
}

test "a mistyped dry period can't hide suspended milk" {
  with_dairy(dairy => {
    farm = dairy.add_farm("Ardmore", "2026-03-01")
    dairy.enter_results([sample("A", farm, "2026-03-01", 900_000)])
    for day in ["2026-03-05", "2026-04-02"] {
      expect dairy.collect(farm, "{day}T07:00:00Z", 2000).status() == 201
    }

    periods = "/farms/{farm}/dry-periods"
    for body in [`{"last_day":"2026-04-30"}`, `{}`] {
      refused = dairy.manager.put("{periods}/2026-03-02", body)
      expect refused.status() == 409 and refused.contains("2026-03-05")
    }

    expect dairy.manager.get(periods).body == "[]"
    expect dairy.outline(farm)[1..] == ["2026-03-31 suspended warning_ran_out"]
    report = dairy.manager.get("/reports/liters?from=2026-03-01&to=2026-04-30")
    expect report.int_at("liters.suspended") == 2000

    expect dairy.set_dry(farm, "2026-03-06", "2026-03-10").status() == 204
    expect dairy.outline(farm)[1..] == ["2026-04-05 suspended warning_ran_out"]
  })
}

test "a dry period with pickups in it can be ended, but only grows over one that's canceled" {
  with_dairy(dairy => {
    farm = dairy.add_farm("Ardmore", "2026-03-01")
    expect dairy.manager.put("/farms/{farm}/dry-periods/2026-03-10", `{}`).status() == 204
    expect dairy.collect(farm, "2026-03-10T07:00:00Z", 2000).status() == 201
    in_april = dairy.collect(farm, "2026-04-02T07:00:00Z", 2000)
    expect in_april.status() == 201

    expect dairy.set_dry(farm, "2026-03-10", "2026-04-01").status() == 204
    expect dairy.set_dry(farm, "2026-03-10", "2026-04-02").status() == 409
    expect dairy.manager.get("/farms/{farm}/dry-periods").text_at("0.last_day") == "2026-04-01"

    expect dairy.manager.delete("/pickups/{in_april.int_at("id")}").status() == 204
    expect dairy.set_dry(farm, "2026-03-10", "2026-04-02").status() == 204
  })
}

test "a dry period is refused just if it would turn a day with a pickup into a dry one" {
  first = each(1..=5)
  last = each(first..=5)
  with_dairy(dairy => {
    (farm, neighbor) = (dairy.add_farm("Ardmore"), dairy.add_farm("Bandon"))
    expect dairy.set_dry(farm, "2027-02-02", "2027-02-02").status() == 204
    expect dairy.set_dry(neighbor, "2027-02-01", "2027-02-05").status() == 204
    for (id, day) in [(farm, 4), (farm, 3), (farm, 2), (neighbor, 1), (neighbor, 5)] {
      expect dairy.collect(id, "2027-02-0{day}T07:00:00Z", 2000).status() == 201
    }

    before = dairy.manager.get("/farms/{farm}/dry-periods").body
    reply = dairy.set_dry(farm, "2027-02-0{first}", "2027-02-0{last}")
    if [3, 4].first_where(day => first <= day <= last) is some(earliest) {
      expect reply.status() == 409 and reply.contains("2027-02-0{earliest}")
      expect dairy.manager.get("/farms/{farm}/dry-periods").body == before
    } else {
      expect reply.status() == 204
    }
  })
}

test "a dry period that races a pickup is only accepted if it came first" {
  with_dairy(dairy => {
    dairy.use_short_policy()
    farm = dairy.add_farm("Never sampled")
    outcome = simulate(
      only: [],
      () => tasks.all(
        () => dairy.set_dry(farm, "2027-02-01", "2027-02-20").status(),
        () => dairy.collect(farm, "2027-02-10T07:00:00Z", 2000).text_at("standing_at_the_time"),
      ),
    )

    expect outcome == (204, "warning") or outcome == (409, "suspended")
  })
}
