import keys
import time
import server/scenarios { kill, start, wait }
import ../quality/policy { Policy }
import ../quality/totals { Totals }
import ../scene {
  Dairy, SentResult, SentTest, StoppedReport, negative, positive, sample, scene_policy, with_dairy,
}

with scenarios
with Keys, keys.KeyChecks = scene.test_keys()

const this_year: Str = "from=2027-01-01&to=2027-12-31"
const last_year: Str = "from=2026-01-01&to=2026-12-31"

fn collect_tomorrow(dairy: Dairy, farm_id: Int, amount: Int) {
  kill()
  wait(24h)
  start([])
  expect dairy.collect(farm_id, time.format(Clock.now()), amount).status() == 201
}

test "a late result shows the pickups that it would have stopped, until it's withdrawn" {
  with_dairy(dairy => {
    dairy.use_short_policy()
    farm = dairy.add_farm("Ardmore")
    dairy.sample_in_february(farm, 1, 200)
    dairy.sample_in_february(farm, 20, 200)

    // Each pickup's liters are its day in March.
    for day in 2..=4 { collect_tomorrow(dairy, farm, day) }
    expect dairy.stopped(this_year).liters() == ([], [], [])

    // This suspends the farm from March 3.
    expect dairy.send_result(sample("LATE", farm, "2027-03-01", 900)).status() == 201
    expect dairy.stopped(this_year).liters() == ([3, 4], [], [])

    collect_tomorrow(dairy, farm, 5)
    expect dairy.stopped(this_year).liters() == ([3, 4], [5], [])

    withdrawal = SentResult {
      ..sample("LATE", farm, "2027-03-01", 900),
      revision: 2,
      is_withdrawn: true,
    }

    expect dairy.send_result(withdrawal).status() == 201
    expect dairy.stopped(this_year).liters() == ([], [], [])
  })
}

test "the report of stopped pickups has every farm's, of both kinds" {
  with_dairy(dairy => {
    dairy.use_short_policy()
    ids = ["Ardmore", "Bandon", "Cobh"].map(name => dairy.add_farm(name, "2027-02-20"))
    for farm in ids { dairy.sample_in_february(farm, 20, 200) }
    wait(1m)
    for at, farm in ids {
      expect dairy.collect(farm, time.format(Clock.now()), 10 + at).status() == 201
    }

    // Cobh is never suspended.
    wait(1m)
    for farm in ids[..2] { dairy.sample_in_february(farm, 25, 900) }
    wait(1m)
    for at, farm in ids {
      expect dairy.collect(farm, time.format(Clock.now()), 20 + at).status() == 201
    }

    expect dairy.stopped(this_year).liters() == ([10, 11], [20, 21], [])
  })
}

test "a pickup that uses up a dry farm's warning is reported, though no result was late" {
  with_dairy(dairy => {
    dairy.use_short_policy()
    farm = dairy.add_farm("Ardmore")
    dairy.sample_in_february(farm, 1, 900)
    expect dairy.set_dry(farm, "2027-02-03", "2027-03-31").status() == 204

    collect_tomorrow(dairy, farm, 900)
    expect dairy.stopped(this_year).liters() == ([], [], [900])
  })
}

test "a pickup that a backdated policy puts under a suspension isn't put down to a late result" {
  with_dairy(dairy => {
    dairy.use_short_policy()
    farm = dairy.add_farm("Ardmore")
    for day in [1, 20] { dairy.sample_in_february(farm, day, 300) }
    collect_tomorrow(dairy, farm, 900)

    dairy.set_policy("2027-02-15", Policy { ..scene_policy, cell_limit: 250 })
    expect dairy.stopped(this_year).liters() == ([], [], [900])
  })
}

test "a late result's pickup is found, though a dry period was entered after it" {
  with_dairy(dairy => {
    dairy.use_short_policy()
    farm = dairy.add_farm("Ardmore", "2026-11-01")
    expect dairy.send_result(sample("A1", farm, "2026-11-01", 200)).status() == 201
    collect_tomorrow(dairy, farm, 900)
    expect dairy.set_dry(farm, "2026-11-10", "2027-02-20").status() == 204
    expect dairy.liters(this_year).good == 900

    wait(1m)
    dairy.sample_in_february(farm, 25, 900)
    expect dairy.stopped(this_year).liters() == ([900], [], [])
  })
}

// The correction suspends the farm from March 31, but wasn't reported until April 5.
fn enter_last_springs_results(dairy: Dairy, farm_id: Int, says_when: Bool) {
  for (reference, revision, sampled_on, cells, reported_at) in [
    ("A", 1, "2026-03-01", 150_000, "2026-03-02T15:00:00Z"),
    ("B", 1, "2026-03-25", 300_000, "2026-03-26T15:00:00Z"),
    ("A", 2, "2026-03-01", 900_000, "2026-04-05T15:00:00Z"),
  ] {
    given = if says_when { some(reported_at) } else { none }
    dairy.enter_results([
      SentResult { ..sample(reference, farm_id, sampled_on, cells), revision, reported_at: given },
    ])
  }
}

// Returns each one's `standing_at_the_time`.
fn enter_last_springs_pickups(dairy: Dairy, farm_id: Int) -> List<Text> {
  ["2026-04-02", "2026-04-07"].map(
    day => dairy.collect(farm_id, "{day}T07:00:00Z", 2000).text_at("standing_at_the_time")
  )
}

// Each list has its pickups' days in April.
fn expect_last_spring(
  dairy: Dairy,
  farm_id: Int,
  found_late: List<Int>,
  already_suspended: List<Int>,
) {
  expect dairy.outline(farm_id)
    == ["2026-03-01 warning high_cell_average", "2026-03-31 suspended warning_ran_out"]

  expect dairy.stopped("from=2026-03-01&to=2026-04-30").days()
    == (found_late, already_suspended, [])
}

test "old records don't blame the driver for a result that was reported late" {
  with_dairy(dairy => {
    farm = dairy.add_farm("Ardmore", "2026-03-01")
    enter_last_springs_results(dairy, farm, says_when: true)
    expect enter_last_springs_pickups(dairy, farm) == ["good", "suspended"]
    expect_last_spring(dairy, farm, found_late: [2], already_suspended: [7])
  })
}

test "old pickups that are entered before their results are in the same lists" {
  with_dairy(dairy => {
    farm = dairy.add_farm("Ardmore", "2026-03-01")
    expect enter_last_springs_pickups(dairy, farm) == ["suspended", "suspended"]
    enter_last_springs_results(dairy, farm, says_when: true)
    expect_last_spring(dairy, farm, found_late: [2], already_suspended: [7])

    // A repeat shows the standing that was recorded.
    expect enter_last_springs_pickups(dairy, farm) == ["suspended", "suspended"]
  })
}

test "old results that don't say when they were reported count from when they were received" {
  with_dairy(dairy => {
    farm = dairy.add_farm("Ardmore", "2026-03-01")
    enter_last_springs_results(dairy, farm, says_when: false)
    expect enter_last_springs_pickups(dairy, farm) == ["suspended", "suspended"]
    expect_last_spring(dairy, farm, found_late: [], already_suspended: [2, 7])
  })
}

fn enter_junes_tests(dairy: Dairy, farm_id: Int) {
  dairy.enter_tests([
    SentTest { ..positive("R1", farm_id, "2026-06-10"), reported_at: "2026-06-11T15:00:00Z" },
    negative("R2", farm_id, "2026-06-14"),
  ])
}

// Returns the days of those that have `held_at_the_time`.
fn enter_junes_pickups(dairy: Dairy, farm_id: Int) -> List<Int> {
  [8, 10, 12, 14].filter(day => {
    reply = dairy.collect(farm_id, "2026-06-{day.zero_pad(2)}T07:00:00Z", 2000)
    json.decode<Pickup>(reply.body).held_at_the_time
  })
}

test "a pickup on a held day is found late if it came before the positive was reported" {
  with_dairy(dairy => {
    farm = dairy.add_passing_farm("Ardmore")
    enter_junes_tests(dairy, farm)
    expect enter_junes_pickups(dairy, farm) == [12]
    expect dairy.stopped(last_year).days() == ([10], [12], [])
    expect dairy.liters(last_year) == Totals { good: 8000, warning: 0, suspended: 0, total: 8000 }
  })
}

test "a pickup that's entered before a positive wasn't recorded under its hold" {
  with_dairy(dairy => {
    farm = dairy.add_passing_farm("Ardmore")
    expect enter_junes_pickups(dairy, farm).is_empty()
    enter_junes_tests(dairy, farm)
    expect dairy.stopped(last_year).days() == ([10], [], [12])

    // A repeat shows what was recorded.
    expect enter_junes_pickups(dairy, farm).is_empty()
  })
}

test "a late positive doesn't excuse a pickup from a suspended farm, or list it twice" {
  with_dairy(dairy => {
    farm = dairy.add_farm("Ardmore", "2026-03-01")
    failing = sample("A", farm, "2026-03-01", 900_000)
    dairy.enter_results([SentResult { ..failing, reported_at: "2026-03-02T06:00:00Z" }])
    expect dairy.collect(farm, "2026-04-02T07:00:00Z", 2000).status() == 201
    expect dairy.stopped(last_year).days() == ([], [2], [])

    // A suspension alone spoils nothing.
    spoiled_in_april = "/reports/spoiled-loads?from=2026-04-01&to=2026-04-30"
    expect dairy.manager.get(spoiled_in_april).int_at("loads.size") == 0

    dairy.enter_tests([
      SentTest { ..positive("R1", farm, "2026-04-02"), reported_at: "2026-04-03T06:00:00Z" },
    ])
    expect dairy.stopped(last_year).days() == ([], [2], [])
    spoiled = dairy.manager.get(spoiled_in_april)
    expect spoiled.int_at("loads.size") == 1 and spoiled.int_at("liters") == 2000
  })
}

test "a late result doesn't excuse a pickup during a hold, though that has since been withdrawn" {
  with_dairy(dairy => {
    farm = dairy.add_farm("Ardmore", "2026-03-01")
    enter_last_springs_results(dairy, farm, says_when: true)
    mistake = positive("R1", farm, "2026-04-01")
    dairy.enter_tests([
      mistake,
      SentTest { ..mistake, revision: 2, is_withdrawn: true, reported_at: "2026-04-03T06:00:00Z" },
    ])

    expect enter_last_springs_pickups(dairy, farm) == ["good", "suspended"]
    expect_last_spring(dairy, farm, found_late: [], already_suspended: [2, 7])
  })
}

test "a corrected pickup stays in its list of stopped ones, and leaves the history as it was" {
  with_dairy(dairy => {
    farm = dairy.add_passing_farm("A")
    recorded = json.decode<Pickup>(dairy.collect(farm, "2026-06-10T07:00:00Z", 2000).body)
    dairy.enter_tests([
      SentTest { ..positive("R1", farm, "2026-06-09"), reported_at: "2026-06-09T15:00:00Z" },
    ])
    june = "from=2026-06-01&to=2026-06-30"
    expect dairy.manager.get("/reports/stopped-pickups?{june}").json_at("found_otherwise")
      == json.encode([recorded])
    before = dairy.manager.get("/farms/{farm}/history").body

    dairy.correct_pickup(recorded.id, `{"liters":2100}`)
    corrected = Pickup { ..recorded, liters: 2100, held_at_the_time: false }
    expect dairy.stopped(june)
      == StoppedReport { found_late: [], already_suspended: [], found_otherwise: [corrected] }
    expect dairy.manager.get("/farms/{farm}/history").body == before
  })
}
