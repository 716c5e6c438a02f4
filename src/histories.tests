import keys
import random
import tasks
import server/scenarios { day, kill, start, wait }
import ./quality/averages { Count }
import ./quality/policy { Policy }
import ./scene { Dairy, SentResult, SentTest, negative, positive, sample, scene_policy, with_dairy }

with scenarios
with Keys, keys.KeyChecks = scene.test_keys()

// Farm 1's failure is a corrected count, its next sample was first put down to farm 2, and the one
// that would have broken its run was withdrawn.
fn tangled_results() -> List<SentResult> {
  [
    sample("A", 1, "2027-02-01", 200),
    sample("B", 1, "2027-02-05", 90),
    SentResult { ..sample("B", 1, "2027-02-04", 900), revision: 2 },
    sample("C", 2, "2027-02-08", 200),
    SentResult { ..sample("C", 1, "2027-02-08", 200), revision: 2, changes_farm: true },
    sample("D", 1, "2027-02-09", 900),
    SentResult { ..sample("D", 1, "2027-02-09", 900), revision: 2, is_withdrawn: true },
    sample("E", 1, "2027-02-10", 200),
    sample("F", 1, "2027-02-12", 200),
  ]
}

fn expect_untangled(send: fn(Dairy)) {
  with_dairy(dairy => {
    dairy.use_short_policy()
    (farm, neighbor) = (dairy.add_farm("Ardmore"), dairy.add_farm("Bandon"))
    send(dairy)

    expect dairy.outline(farm) == [
      "2027-02-01 good within_limits",
      "2027-02-04 warning high_cell_average",
      "2027-02-06 suspended warning_ran_out",
      "2027-02-12 good reinstated",
    ]
    expect dairy.outline(neighbor)
      == ["2027-02-01 warning not_yet_tested", "2027-02-03 suspended warning_ran_out"]
  })
}

test "results give the same history in any order" {
  var bodies = tangled_results(), rng = random.new(each(0..8))
  rng.shuffle(edit bodies)
  expect_untangled(dairy => dairy.enter_results(bodies))
}

test "results give the same history when they all arrive at once" {
  bodies = tangled_results()
  expect_untangled(dairy => {
    statuses = tasks.map_index(bodies.size, i => dairy.send_result(bodies[i]).status())
    expect statuses.all(status => status == 201)
  })
}

test "unsampled months lead to a suspension, unless the farm was dry" {
  with_dairy(dairy => {
    dairy.use_short_policy()
    (silent, dry) = (dairy.add_farm("Ardmore"), dairy.add_farm("Bandon"))
    for farm in [silent, dry] { dairy.sample_in_february(farm, 1, 200) }
    expect dairy.set_dry(dry, "2027-02-10", "2027-05-20").status() == 204

    kill()
    wait(day * 90)
    start([])

    expect dairy.outline(dry) == ["2027-02-01 good within_limits"]
    expect dairy.outline(silent) == [
      "2027-02-01 good within_limits",
      "2027-03-05 warning no_recent_sample",
      "2027-03-07 suspended warning_ran_out",
    ]
  })
}

test "a farm that's still collected from can't hide in a dry period" {
  with_dairy(dairy => {
    dairy.use_short_policy()
    farm = dairy.add_farm("Ardmore")
    dairy.sample_in_february(farm, 1, 900)
    expect dairy.manager.put("/farms/{farm}/dry-periods/2027-02-02", `{}`).status() == 204
    for date in ["2027-02-10", "2027-02-15"] {
      expect dairy.collect(farm, "{date}T07:00:00Z", 900).status() == 201
    }

    expect dairy.outline(farm)
      == ["2027-02-01 warning high_cell_average", "2027-02-15 suspended warning_ran_out"]
  })
}

test "a pickup makes a supplying day of any day in a dry period, but only at its own farm" {
  with_dairy(dairy => {
    dairy.use_short_policy()
    (farm, neighbor) = (dairy.add_farm("Ardmore"), dairy.add_farm("Bandon"))
    for id in [farm, neighbor] {
      dairy.sample_in_february(id, 1, 900)
      expect dairy.set_dry(id, "2027-02-02", "2027-02-20").status() == 204
    }

    // Each farm has one day of its warning left, which the pickup uses up.
    warned = "2027-02-01 warning high_cell_average"
    pickup = dairy.collect(farm, "2027-02-{each("02", "10", "20")}T07:00:00Z", 900).int_at("id")
    expect dairy.outline(farm) == [warned, "2027-02-21 suspended warning_ran_out"]
    expect dairy.outline(neighbor) == [warned, "2027-02-22 suspended warning_ran_out"]

    expect dairy.manager.delete("/pickups/{pickup}").status() == 204
    expect dairy.outline(farm) == [warned, "2027-02-22 suspended warning_ran_out"]
  })
}

test "a new policy applies to an existing farm from its first day, until it's removed" {
  with_dairy(dairy => {
    dairy.use_short_policy()
    farm = dairy.add_farm("Ardmore")
    for date in [1, 9, 10, 11] { dairy.sample_in_february(farm, date, 300) }

    // The later one is entered first.
    dairy.set_policy("2027-02-11", scene_policy)
    dairy.set_policy("2027-02-10", Policy { ..scene_policy, cell_limit: 250 })
    expect dairy.outline(farm) == [
      "2027-02-01 good within_limits",
      "2027-02-10 warning high_cell_average",
      "2027-02-11 good within_limits",
    ]

    expect dairy.manager.delete("/policies/2027-02-10").status() == 204
    expect dairy.outline(farm) == ["2027-02-01 good within_limits"]
  })
}

test "a farm that hasn't joined yet has no history" {
  with_dairy(dairy => {
    farm = dairy.add_farm("Ardmore", "2027-03-02")
    expect dairy.manager.get("/farms/{farm}/history").body
      == `{"today":null,"periods":[],"holds":[]}`
  })
}

// No reply shows an average, so this makes the default policy's limit the one to compare it with.
fn outline_under_limit(dairy: Dairy, farm_id: Int, cell_limit: Count) -> List<Text> {
  policy = json.decode<Policy>(dairy.manager.get("/policies").json_at("0.policy"))
  dairy.set_policy("2000-01-01", Policy { ..policy, cell_limit })
  dairy.outline(farm_id)
}

test "testing one tank many times doesn't lift a warning" {
  with_dairy(dairy => {
    farm = dairy.add_farm("Ardmore", "2026-03-01")
    dairy.enter_results([sample("A", farm, "2026-03-01", 3_000_000)])
    for n in 1..=8 {
      dairy.enter_results([sample("B{n}", farm, "2026-03-08", 300_000)])
    }

    suspended: List<Text> = [
      "2026-03-01 warning high_cell_average",
      "2026-03-31 suspended warning_ran_out",
    ]
    expect dairy.outline(farm) == suspended
    expect outline_under_limit(dairy, farm, 948_683) == suspended
    expect outline_under_limit(dairy, farm, 948_684)[1] == "2026-03-08 good within_limits"
  })
}

test "testing one tank many times doesn't bring a warning" {
  with_dairy(dairy => {
    farm = dairy.add_farm("Ardmore", "2026-03-01")
    dairy.enter_results([sample("A", farm, "2026-03-01", 100_000)])
    for n in 1..=3 {
      dairy.enter_results([sample("B{n}", farm, "2026-03-08", 800_000)])
    }

    good: List<Text> = ["2026-03-01 good within_limits", "2026-04-09 warning no_recent_sample"]
    expect dairy.outline(farm)[..2] == good
    expect outline_under_limit(dairy, farm, 282_843)[..2] == good
    expect outline_under_limit(dairy, farm, 282_842)[1] == "2026-03-08 warning high_cell_average"
  })
}

test "a day counts with its highest cells and bacteria, from any samples that count" {
  with_dairy(dairy => {
    farm = dairy.add_farm("Ardmore", "2026-03-01")
    first = SentResult { ..sample("A", farm, "2026-03-01", 100_000), bacteria: 150_000 }
    second = SentResult { ..sample("B", farm, "2026-03-01", 300_000), bacteria: 10_000 }
    dairy.enter_results([first, second])
    expect dairy.outline(farm)[0] == "2026-03-01 warning high_bacteria_average"

    dairy.enter_results([SentResult { ..first, revision: 2, is_withdrawn: true }])
    expect dairy.outline(farm)[0] == "2026-03-01 good within_limits"
  })
}

fn outline_holds(dairy: Dairy, farm_id: Int) -> List<Text> {
  history = json.decode<History>(dairy.manager.get("/farms/{farm_id}/history").body)
  history.holds.map(hold => match hold.last_day {
    some(last_day) => "{hold.reference} from {hold.first_day} to {last_day}"
    none => "{hold.reference} from {hold.first_day}"
  })
}

test "a farm's holds follow the corrections to its residue tests" {
  with_dairy(dairy => {
    (a, b) = (dairy.add_passing_farm("A"), dairy.add_passing_farm("B"))
    (clear, last) = (negative("R4", a, "2026-06-14"), positive("R5", a, "2026-06-15"))
    dairy.enter_tests([
      positive("R2", a, "2026-06-10"),
      positive("R10", a, "2026-06-10"),
      positive("R3", a, "2026-06-12"),
      clear,
      last,
    ])

    first_hold = "R10 from 2026-06-10 to 2026-06-13"
    expect outline_holds(dairy, a) == [first_hold, "R5 from 2026-06-15"]
    expect outline_holds(dairy, b).is_empty()

    dairy.enter_tests([SentTest { ..last, revision: 2, farm_id: b, changes_farm: true }])
    expect outline_holds(dairy, a) == [first_hold]
    expect outline_holds(dairy, b) == ["R5 from 2026-06-15"]

    dairy.enter_tests([SentTest { ..clear, revision: 2, is_withdrawn: true }])
    expect outline_holds(dairy, a) == ["R10 from 2026-06-10"]
  })
}

test "moving a result leaves the residue test that has its reference where it is" {
  with_dairy(dairy => {
    (a, b) = (dairy.add_passing_farm("A"), dairy.add_passing_farm("B"))
    found = positive("S1", a, "2026-06-10")
    passing = SentResult {
      ..sample("S1", a, "2026-06-10", 150_000),
      reported_at: found.reported_at,
    }

    dairy.enter_tests([found])
    dairy.enter_results([
      passing,
      SentResult { ..passing, revision: 2, farm_id: b, changes_farm: true },
    ])
    expect outline_holds(dairy, a) == ["S1 from 2026-06-10"] and outline_holds(dairy, b).is_empty()

    // Fifteen of B's own samples come first.
    listed = dairy.manager.get("/farms/{b}/results")
    for revision in 1..=2 {
      expect listed.text_at("items.{14 + revision}.result.reference") == "S1"
      expect listed.int_at("items.{14 + revision}.result.revision") == revision
    }

    expect dairy.manager.get("/farms/{b}/residue-tests").int_at("items.size") == 0

    dairy.enter_tests([SentTest { ..positive("S1", a, "2026-06-09"), revision: 2 }])
    expect outline_holds(dairy, a) == ["S1 from 2026-06-09"]
  })
}

test "a hold goes on while its negative is moved to a farm that has never had a positive" {
  with_dairy(dairy => {
    (a, b) = (dairy.add_passing_farm("A"), dairy.add_passing_farm("B"))
    (clear, ended) = (negative("R2", a, "2026-06-13"), "R1 from 2026-06-10 to 2026-06-12")
    dairy.enter_tests([positive("R1", a, "2026-06-10"), clear])
    expect outline_holds(dairy, a) == [ended]

    dairy.enter_tests([SentTest { ..clear, revision: 2, farm_id: b, changes_farm: true }])
    expect outline_holds(dairy, a) == ["R1 from 2026-06-10"] and outline_holds(dairy, b).is_empty()

    expect dairy.send_test(SentTest { ..clear, revision: 3 }).status() == 409
    dairy.enter_tests([SentTest { ..clear, revision: 3, changes_farm: true }])
    expect outline_holds(dairy, a) == [ended]
  })
}
