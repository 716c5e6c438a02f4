import keys
import server/scenarios
import ../scene { Dairy, SentTest, negative, positive, with_dairy }

with scenarios
with Keys, keys.KeyChecks = scene.test_keys()

const june: Str = "from=2026-06-01&to=2026-06-30"
const june_10: Str = "from=2026-06-10&to=2026-06-10"
const nothing_spoiled: Str = `{"liters":0,"loads":[]}`

fn report(dairy: Dairy, query: Str) -> Text {
  dairy.manager.get("/reports/spoiled-loads?{query}").body
}

// Returns a line for each load.
fn outline(dairy: Dairy, query: Str) -> List<Text> {
  shown = json.decode<SpoiledLoads>(report(dairy, query))
  expect shown.liters == shown.loads.sum(load => load.liters)
  shown.loads.map(load => {
    amounts = load.pickups.map(pickup => "{pickup.liters}").join(" + ")
    "{load.load else "no docket"}: {amounts} = {load.liters}, held {load.held_farm_ids}"
  })
}

// `at` is a day and a time in UTC, such as 10T07:00.
fn Dairy.collect_in_june(self, farm_id: Int, at: Str, liters: Int, load: Str? = none) {
  expect @collect(farm_id, "2026-06-{at}:00Z", liters, load).status() == 201
}

// The farms are numbered 1 to 3, and the second Dairy has another driver.
fn with_three_farms(steps: fn(Dairy, Dairy)) {
  with_dairy(dairy => {
    expect ["A", "B", "C"].map(name => dairy.add_passing_farm(name)) == [1, 2, 3]
    steps(dairy, dairy.with_relief_driver())
  })
}

test "a docket's load is traced across days and drivers" {
  with_three_farms((dairy, relief) => {
    dairy.enter_tests([positive("R1", 1, "2026-06-10")])
    dairy.collect_in_june(2, "09T22:30", 3000, "D1")
    dairy.collect_in_june(1, "09T23:30", 2000, "D1")
    relief.collect_in_june(3, "10T01:00", 4000, "D1")
    dairy.collect_in_june(3, "10T09:00", 5000, "D2")

    expect outline(dairy, june_10) == ["D1: 3000 + 2000 + 4000 = 9000, held [1]"]
    expect report(dairy, "{june_10}&farm_id=1") == report(dairy, june_10)
    expect report(dairy, "{june_10}&farm_id=2") == nothing_spoiled
    expect report(dairy, "from=2026-06-09&to=2026-06-09") == nothing_spoiled
  })
}

test "pickups with no docket are one load for each driver and day, unless they're canceled" {
  with_three_farms((dairy, relief) => {
    dairy.enter_tests([positive("R1", 1, "2026-06-10"), positive("R2", 2, "2026-06-10")])
    first = dairy.collect(1, "2026-06-10T07:00:00Z", 2000).int_at("id")
    dairy.collect_in_june(2, "10T07:00", 3000)
    dairy.collect_in_june(3, "10T07:00", 4000)
    dairy.collect_in_june(3, "10T09:00", 500, "D3")
    relief.collect_in_june(3, "10T11:00", 1000)
    dairy.collect_in_june(3, "10T23:00", 700)  // It's June 11 in Ireland.
    expect outline(dairy, june) == ["no docket: 2000 + 3000 + 4000 = 9000, held [1, 2]"]
    expect report(dairy, june).starts_with(`{"liters":9000,"loads":[{"load":null,`)

    expect dairy.manager.delete("/pickups/{first}").status() == 204
    expect dairy.collect(1, "2026-06-10T07:00:00Z", 2000).status() == 409
    expect dairy.collect(1, "2026-06-10T07:00:00Z", 2000, "D3").status() == 409
    expect dairy.collect(2, "2026-06-10T07:00:00Z", 3000, "D3").status() == 409
    expect outline(dairy, june) == ["no docket: 3000 + 4000 = 7000, held [2]"]
  })
}

test "a load names each farm that was held on its own pickup's day, whatever was asked for" {
  with_three_farms((dairy, _) => {
    dairy.enter_tests([
      positive("R1", 1, "2026-06-10"),
      positive("R2", 2, "2026-06-10"),
      positive("R3", 3, "2026-06-08"),
      negative("R4", 3, "2026-06-10"),
    ])

    for (farm, day) in [(2, "09"), (3, "09"), (1, "10"), (1, "11")] {
      dairy.collect_in_june(farm, "{day}T07:00", farm, "D1")
    }

    expect outline(dairy, "{june_10}&farm_id=1") == ["D1: 2 + 3 + 1 + 1 = 7, held [1, 3]"]
  })
}

test "loads are in the order of their first pickups, until their positive is withdrawn" {
  with_three_farms((dairy, _) => {
    dairy.collect_in_june(1, "10T07:00", 1)
    dairy.collect_in_june(1, "10T08:00", 2, "A")
    dairy.collect_in_june(1, "10T09:00", 3, "B")
    dairy.collect_in_june(3, "09T07:00", 30, "B")
    dairy.collect_in_june(2, "09T07:00", 20, "A")

    late = SentTest { ..positive("R1", 1, "2026-06-10"), reported_at: none }
    dairy.enter_tests([late])
    expect outline(dairy, june_10)
      == ["B: 30 + 3 = 33, held [1]", "A: 20 + 2 = 22, held [1]", "no docket: 1 = 1, held [1]"]

    dairy.enter_tests([SentTest { ..late, revision: 2, is_withdrawn: true }])
    expect report(dairy, june) == nothing_spoiled
  })
}

test "a corrected docket moves its pickup to that load" {
  with_three_farms((dairy, _) => {
    dairy.enter_tests([positive("R1", 1, "2026-06-10")])
    dairy.collect_in_june(2, "10T07:00", 3000, "D12")
    from_a = dairy.collect(1, "2026-06-10T08:00:00Z", 2000, "D12").int_at("id")
    from_c = dairy.collect(3, "2026-06-10T09:00:00Z", 4000, "D21").int_at("id")
    expect outline(dairy, june) == ["D12: 3000 + 2000 = 5000, held [1]"]
    expect dairy.liters(june).total == 9000

    dairy.correct_pickup(from_c, `{"load":"D12"}`)
    expect outline(dairy, june) == ["D12: 3000 + 2000 + 4000 = 9000, held [1]"]
    expect dairy.liters(june).total == 9000

    dairy.correct_pickup(from_a, `{"load":"D13"}`)
    expect outline(dairy, june) == ["D13: 2000 = 2000, held [1]"]
    expect dairy.liters(june).total == 9000
  })
}

test "a pickup whose docket is removed joins its driver's load for the day" {
  with_three_farms((dairy, _) => {
    dairy.enter_tests([positive("R1", 1, "2026-06-10")])
    from_a = dairy.collect(1, "2026-06-10T07:00:00Z", 2000).int_at("id")
    from_b = dairy.collect(2, "2026-06-10T08:00:00Z", 3000, "D1").int_at("id")
    expect outline(dairy, june) == ["no docket: 2000 = 2000, held [1]"]

    dairy.correct_pickup(from_b, `{"liters":3500,"load":null}`)
    expect outline(dairy, june) == ["no docket: 2000 + 3500 = 5500, held [1]"]

    dairy.correct_pickup(from_a, `{"load":"D2"}`)
    expect outline(dairy, june) == ["D2: 2000 = 2000, held [1]"]
  })
}

test "a mistaken question isn't told that nothing was spoiled" {
  with_dairy(dairy => {
    statuses = ["from=2026-06-02&to=2026-06-01", "from=2026-06-01", "{june}&farm_id=99"].map(
      query => dairy.manager.get("/reports/spoiled-loads?{query}").status()
    )
    expect statuses == [400, 400, 404]
  })
}

// ## The day on which a hold ends

const morning_load: Str = "D1: 2000 + 3000 = 5000, held [1]"

// Farm 1 has a positive of June 10, and shares a load with farm 2 on the next morning.
fn collect_after_positive(dairy: Dairy, reported_at: Str = "2026-06-10T15:00:00Z") {
  dairy.enter_tests([SentTest { ..positive("R1", 1, "2026-06-10"), reported_at }])
  dairy.collect_in_june(1, "11T07:00", 2000, "D1")
  dairy.collect_in_june(2, "11T08:00", 3000, "D1")
}

fn retest(reported_at: Text?) -> SentTest {
  SentTest { ..negative("R2", 1, "2026-06-11"), reported_at }
}

test "an evening's negative doesn't clear that morning's milk" {
  with_three_farms((dairy, _) => {
    _ = dairy.add_route("Coast", [1, 2])
    collect_after_positive(dairy)
    dairy.enter_tests([retest("2026-06-11T20:00:00Z")])
    dairy.collect_in_june(1, "11T20:00", 500, "D2")
    expect outline(dairy, june) == [morning_load]
    expect dairy.stopped(june).liters() == ([], [2000], [])

    expect dairy.manager.get("/farms/1/history").text_at("holds.0.last_day") == "2026-06-10"
    expect dairy.driver.get("/collection-lists/2026-06-11").int_at("0.visit.size") == 2
  })
}

test "that morning's milk is found late if the positive was reported after it too" {
  with_three_farms((dairy, _) => {
    collect_after_positive(dairy, reported_at: "2026-06-11T12:00:00Z")
    dairy.enter_tests([retest("2026-06-11T20:00:00Z")])
    expect outline(dairy, june) == [morning_load]
    expect dairy.stopped(june).liters() == ([2000], [], [])
  })
}

test "an earlier negative clears that morning's milk, until it's withdrawn" {
  with_three_farms((dairy, _) => {
    collect_after_positive(dairy)
    early = negative("R3", 1, "2026-06-11")
    dairy.enter_tests([retest("2026-06-11T20:00:00Z"), early])
    expect report(dairy, june) == nothing_spoiled
    expect dairy.stopped(june).liters() == ([], [], [])

    dairy.enter_tests([
      SentTest { ..early, revision: 2, is_withdrawn: true, reported_at: "2026-06-12T06:00:00Z" },
    ])
    expect outline(dairy, june) == [morning_load]
    expect dairy.stopped(june).liters() == ([2000], [], [])
  })
}

test "a negative that's reported on a later day leaves just its own morning's milk held" {
  times: List<Text?> = ["2026-06-12T20:00:00Z", none]
  reported_at = each(times)
  with_three_farms((dairy, _) => {
    collect_after_positive(dairy)
    dairy.enter_tests([retest(reported_at)])
    dairy.collect_in_june(1, "12T07:00", 500, "D3")
    expect outline(dairy, june) == [morning_load]
    expect dairy.stopped(june).liters() == ([], [2000], [])
  })
}

test "a corrected negative clears that morning's milk just if it says that it was reported first" {
  with_three_farms((dairy, _) => {
    collect_after_positive(dairy, reported_at: "2026-06-10T06:00:00Z")
    for (revision, reported_on, is_cleared) in [(1, 11, true), (2, 12, false), (3, 11, true)] {
      dairy.enter_tests([SentTest { ..retest("2026-06-{reported_on}T06:00:00Z"), revision }])
      if is_cleared {
        expect report(dairy, june) == nothing_spoiled
        expect dairy.stopped(june).liters() == ([], [], [])
      } else {
        expect outline(dairy, june) == [morning_load]
        expect dairy.stopped(june).liters() == ([2000], [], [])
      }

      expect dairy.manager.get("/farms/1/history").json_at("holds")
        == `[{"first_day":"2026-06-10","last_day":"2026-06-10","reference":"R1"}]`
    }
  })
}

test "a positive that's later corrected to a negative leaves no held milk" {
  with_three_farms((dairy, _) => {
    mistake = positive("R1", 1, "2026-06-10")
    dairy.enter_tests([mistake])
    dairy.collect_in_june(1, "10T07:00", 2000)
    expect outline(dairy, june) == ["no docket: 2000 = 2000, held [1]"]
    expect dairy.stopped(june).liters() == ([], [2000], [])

    dairy.enter_tests([
      SentTest { ..mistake, revision: 2, is_positive: false, reported_at: "2026-06-12T06:00:00Z" },
    ])
    expect dairy.manager.get("/farms/1/history").json_at("holds") == "[]"
    expect report(dairy, june) == nothing_spoiled and dairy.stopped(june).liters() == ([], [], [])
    expect dairy.manager.get("/farms/1/pickups").json_at("items.0.held_at_the_time") == "true"
  })
}
