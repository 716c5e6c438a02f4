import keys
import tasks
import server/scenarios { Reply, wait }
import server/test_db
import ./scene { Dairy, SentResult, farm_body, sample, with_dairy, with_upgrade_from }

with scenarios
with Keys, keys.KeyChecks = scene.test_keys()

const morning: Str = "2027-02-10T07:30:00Z"

fn liters_from(dairy: Dairy, farm_id: Int) -> List<Int> {
  listed = dairy.manager.get("/farms/{farm_id}/pickups").json_at("items")
  json.decode<List<Pickup>>(listed).map(pickup => Int(pickup.liters))
}

test "a pickup that's sent again is stored once, whatever fails" {
  with_dairy(dairy => {
    farm = dairy.add_farm("Ardmore")
    _ = simulate(() => dairy.collect(farm, morning, 2400))
    expect dairy.collect(farm, morning, 2400).status() == 201
    expect liters_from(dairy, farm) == [2400]
  })
}

test "a pickup that's sent three times at once is stored once" {
  with_dairy(dairy => {
    farm = dairy.add_farm("Ardmore")
    expect tasks.map_index(3, _ => dairy.collect(farm, morning, 2400).status()) == [201, 201, 201]
    expect liters_from(dairy, farm) == [2400]
  })
}

test "of pickups for one farm and time, sent at once, just one and its repeat are accepted" {
  with_dairy(dairy => {
    farm = dairy.add_farm("Ardmore")
    amounts = [2400, 2400, 2500]
    replies =
      simulate(only: [], () => tasks.map_index(3, i => dairy.collect(farm, morning, amounts[i])))
    [stored] = liters_from(dairy, farm) else panic("just one is stored")
    for at, reply in replies {
      if amounts[at] == stored {
        expect reply.status() == 201 and "[{reply.body}]" == list_of(dairy, farm)
      } else {
        expect reply.status() == 409 and reply.contains("has a different pickup")
      }
    }
  })
}

test "a wrong amount has to be canceled by a manager before it's recorded again" {
  with_dairy(dairy => {
    farm = dairy.add_farm("Ardmore")
    id = dairy.collect(farm, morning, 24_000).int_at("id")
    expect dairy.collect(farm, morning, 2400).status() == 409
    expect dairy.driver.delete("/pickups/{id}").status() == 403
    expect dairy.manager.delete("/pickups/{id}").status() == 204
    expect dairy.collect(farm, morning, 2400).status() == 201
    expect liters_from(dairy, farm) == [2400]
  })
}

test "a pickup keeps the standing that was known when the tanker called, even if it's entered later" {
  with_dairy(dairy => {
    dairy.use_short_policy()
    farm = dairy.add_farm("Ardmore")
    dairy.sample_in_february(farm, 1, 200)
    wait(20m)
    dairy.sample_in_february(farm, 20, 900)
    wait(20m)

    known = ["09:10", "09:30"].map(
      at => dairy.collect(farm, "2027-03-01T{at}:00Z", 900).text_at("standing_at_the_time")
    )
    expect known == ["good", "suspended"]
  })
}

test "no pickup is left outside its farm's history" {
  with_dairy(dairy => {
    farm = dairy.add_farm("Ardmore", "2027-02-01")
    expect dairy.collect(farm, "0000-01-01T00:00:00Z", 900).status() == 409
    expect dairy.collect(farm, "2027-01-31T23:59:59Z", 900).status() == 409
    expect dairy.collect(farm, "2027-03-01T10:00:00Z", 900).status() == 400
    expect dairy.collect(farm, "2027-02-01T00:00:00Z", 900).status() == 201
    expect dairy.manager.put("/farms/{farm}", farm_body("Ardmore", "2027-02-02")).status() == 409
  })
}

test "of a pickup and a later joining date, sent at once, just one is accepted" {
  with_dairy(dairy => {
    farm = dairy.add_farm("Ardmore", "2027-02-01")
    statuses = simulate(only: [], () => tasks.map_index(2, i => {
      if i == 0 { return dairy.collect(farm, morning, 2400).status() }
      dairy.manager.put("/farms/{farm}", farm_body("Ardmore", "2027-02-20")).status()
    }))

    expect statuses == [201, 409] or statuses == [409, 200]

    report = dairy.manager.get("/reports/liters?from=2027-02-01&to=2027-02-28")
    expect report.int_at("liters.total") == if statuses[0] == 201 { 2400 } else { 0 }
  })
}

test "a farm's pickups are listed without its neighbors'" {
  with_dairy(dairy => {
    ids = ["Ardmore", "Bandon"].map(name => dairy.add_farm(name))
    for farm in ids {
      expect dairy.collect(farm, morning, 100 + farm).status() == 201
    }

    for farm in ids { expect liters_from(dairy, farm) == [100 + farm] }
  })
}

test "another driver's pickup isn't taken for a repeat" {
  with_dairy(dairy => {
    farm = dairy.add_farm("Ardmore")
    expect dairy.collect(farm, morning, 2400).status() == 201
    relief = dairy.with_relief_driver()
    expect relief.collect(farm, morning, 2400).status() == 409
  })
}

test "a tanker's clock may be five minutes fast" {
  with_dairy(dairy => {
    farm = dairy.add_farm("Ardmore")
    expect dairy.collect(farm, time.format(Clock.now() + 301s), 900).status() == 400
    expect dairy.collect(farm, time.format(Clock.now() + 300s), 900).status() == 201
  })
}

fn says_canceled(reply: Reply) -> Bool { reply.status() == 409 and reply.contains("was canceled") }

test "a tanker's retry doesn't bring back canceled liters" {
  with_dairy(dairy => {
    farm = dairy.add_farm("Ardmore", "2026-03-01")
    (at, report) = ("2026-03-03T07:00:00Z", "/reports/liters?from=2026-03-01&to=2026-03-31")
    id = dairy.collect(farm, at, 24_000).int_at("id")
    expect dairy.manager.delete("/pickups/{id}").status() == 204
    expect says_canceled(dairy.collect(farm, at, 24_000))
    expect dairy.manager.get(report).int_at("liters.total") == 0

    for _ in 0..2 { expect dairy.collect(farm, at, 2400).status() == 201 }
    expect says_canceled(dairy.collect(farm, at, 24_000))
    expect dairy.manager.get(report).int_at("liters.total") == 2400
  })
}

type Difference = nothing | spelling | farm | moment | liters

test "a pickup is refused as canceled just if nothing about it differs, whoever sends it" {
  (difference, is_relief) = (each(Difference.all), each(false, true))
  with_dairy(dairy => {
    (farm, neighbor) = (dairy.add_farm("Ardmore"), dairy.add_farm("Bandon"))
    id = dairy.collect(farm, "2027-02-10T07:30:00.1234567Z", 2400).int_at("id")
    expect dairy.manager.delete("/pickups/{id}").status() == 204

    sender = if is_relief { dairy.with_relief_driver() } else { copy dairy }
    farm_id = if difference == :farm { neighbor } else { farm }
    liters = if difference == :liters { 2401 } else { 2400 }
    at = match difference {
      :spelling => "2027-02-10T08:30:00.1234567+01:00"
      :moment => "2027-02-10T07:30:01.1234567Z"
      else => "2027-02-10T07:30:00.1234567Z"
    }

    reply = sender.collect(farm_id, at, liters)
    if difference is :nothing | :spelling {
      expect says_canceled(reply) and liters_from(dairy, farm_id).is_empty()
    } else {
      expect reply.status() == 201 and liters_from(dairy, farm_id) == [liters]
    }
  })
}

test "a retry is told of its cancellation, even if the joining date has since moved past it" {
  with_dairy(dairy => {
    farm = dairy.add_farm("Ardmore")
    id = dairy.collect(farm, morning, 2400).int_at("id")
    expect dairy.manager.delete("/pickups/{id}").status() == 204
    expect dairy.manager.put("/farms/{farm}", farm_body("Ardmore", "2027-02-20")).status() == 200
    expect says_canceled(dairy.collect(farm, morning, 2400))
  })
}

test "a pickup stays canceled when its retry races the manager" {
  is_relief = each(false, true)
  with_dairy(dairy => {
    sender = if is_relief { dairy.with_relief_driver() } else { copy dairy }
    farm = dairy.add_farm("Ardmore")
    id = dairy.collect(farm, morning, 24_000).int_at("id")
    statuses = simulate(
      only: [],
      () => tasks.all(
        () => dairy.manager.delete("/pickups/{id}").status(),
        () => sender.collect(farm, morning, 24_000).status(),
      ),
    )

    expect statuses == (204, 201) or statuses == (204, 409)
    expect liters_from(dairy, farm).is_empty()
  })
}

test "a canceled pickup's first idempotency key gets the first reply, and stores nothing" {
  with_dairy(dairy => {
    farm = dairy.add_farm("Ardmore")
    tanker = Dairy { ..dairy, driver: dairy.driver.with_header("idempotency-key", "first") }
    first = tanker.collect(farm, morning, 24_000)
    expect dairy.manager.delete("/pickups/{first.int_at("id")}").status() == 204

    again = tanker.collect(farm, morning, 24_000)
    expect again.status() == 201 and again.body == first.body

    rekeyed = Dairy { ..dairy, driver: dairy.driver.with_header("idempotency-key", "second") }
    expect says_canceled(rekeyed.collect(farm, morning, 24_000))
    expect liters_from(dairy, farm).is_empty()
  })
}

test "the database itself refuses to store a canceled pickup again, under any account" {
  account_id = each(1..=4)
  with_dairy(dairy => {
    farm = dairy.add_farm("Ardmore")
    id = dairy.collect(farm, morning, 24_000).int_at("id")
    expect dairy.manager.delete("/pickups/{id}").status() == 204
    with db.Pool = db.new_pool(), db.Db = test_db.of_scene() {
      expect db.transaction(tx => tx.execute("""
        insert into pickup (farm_id, collected_at, day, liters, driver_id, standing_at_the_time)
        select farm_id, collected_at, day, liters, {account_id}, 'good' from pickup
        """)) fails error.Error { status: 409, .. }
    }
  })
}

test "an upgrade keeps a pickup that was recorded again after it was canceled" {
  recorded_twice: sql.Sql = """
    insert into farm values (1, '1042', 'Ardmore', '2027-02-01');
    insert into pickup values
      (1, 1, '2027-02-10 07:30Z', '2027-02-10', 2400, 1, 'warning', now()),
      (2, 1, '2027-02-10 07:30Z', '2027-02-10', 2400, 1, 'warning', null)
    """
  with_upgrade_from(:before_reported_at, recorded_twice, () => {
    expect liters_from(scene.hire_staff(), 1) == [2400]
  })
}

test "an upgrade keeps a canceled pickup that another driver recorded again" {
  recorded_twice: sql.Sql = """
    insert into account (name, role) values ('Pat', 'driver');
    insert into farm values (1, '1042', 'Ardmore', '2027-02-01');
    insert into pickup values
      (1, 1, '2027-02-10 07:30Z', '2027-02-10', 2400, 1, 'warning', now()),
      (2, 1, '2027-02-10 07:30Z', '2027-02-10', 2400, 2, 'warning', null)
    """
  with_upgrade_from(:before_changes_farm, recorded_twice, () => {
    expect liters_from(scene.hire_staff(), 1) == [2400]
  })
}

test "a pickup's docket has the form of a reference" {
  with_dairy(dairy => {
    farm = dairy.add_farm("Ardmore")
    for docket in ["d1", "", "D1 "] {
      expect dairy.collect(farm, morning, 900, docket).status() == 400
    }

    expect dairy.collect(farm, morning, 900, "D1").status() == 201
    expect dairy.manager.get("/farms/{farm}/pickups").text_at("items.0.load") == "D1"
  })
}

test "a repeat has to keep its docket, and no docket brings back a canceled pickup" {
  dockets: List<Str?> = [none, "D1", "D2"]
  first = each(dockets)
  with_dairy(dairy => {
    farm = dairy.add_farm("Ardmore")
    stored = dairy.collect(farm, morning, 900, first)
    expect stored.json_at("load") == json.encode(first)
    for docket in dockets {
      reply = dairy.collect(farm, morning, 900, docket)
      expect if docket == first { reply.body == stored.body } else { reply.status() == 409 }
    }

    expect dairy.manager.delete("/pickups/{stored.int_at("id")}").status() == 204
    for docket in dockets {
      expect says_canceled(dairy.collect(farm, morning, 900, docket))
    }

    expect liters_from(dairy, farm).is_empty()
  })
}

test "a pickup from before the upgrade has no docket, and wasn't held at the time" {
  stored: sql.Sql = """
    insert into farm values (1, '1042', 'Ardmore', '2027-02-01');
    insert into pickup values (1, 1, '2027-02-10 07:30Z', '2027-02-10', 2400, 1, 'warning', null)
    """
  with_upgrade_from(:before_holds, stored, () => {
    dairy = scene.hire_staff()
    dairy.enter_tests([scene.positive("R1", 1, "2027-02-09")])
    listed = dairy.manager.get("/farms/1/pickups")
    expect listed.json_at("items.0.load") == "null"
    expect listed.json_at("items.0.held_at_the_time") == "false"
  })
}

// ## Corrections

const june_10: Str = "2026-06-10T07:00:00Z"

fn liters_in_june(dairy: Dairy, under: Str = "total") -> Int {
  dairy.manager.get("/reports/liters?from=2026-06-01&to=2026-06-30").int_at("liters.{under}")
}

fn list_of(dairy: Dairy, farm_id: Int) -> Text {
  dairy.manager.get("/farms/{farm_id}/pickups").json_at("items")
}

test "a correction of liters changes nothing else, and can be repeated" {
  with_dairy(dairy => {
    farm = dairy.add_passing_farm("A")
    recorded = dairy.collect(farm, june_10, 24_000, "D1")
    id = recorded.int_at("id")
    corrected = recorded.body.replace(`"liters":24000`, `"liters":2400`)
    for body in [`{"liters":2400}`, `{"liters":2400}`, `{}`] {
      reply = dairy.manager.patch("/pickups/{id}", body)
      expect reply.status() == 200 and reply.body == corrected
      expect list_of(dairy, farm) == "[{corrected}]"
      expect liters_in_june(dairy, "good") == 2400 and liters_in_june(dairy) == 2400
    }

    dairy.correct_pickup(id, `{"liters":2450}`)
    expect liters_in_june(dairy) == 2450
  })
}

test "a dry farm's pickup can be corrected, to either limit" {
  with_dairy(dairy => {
    farm = dairy.add_passing_farm("A")
    expect dairy.set_dry(farm, "2026-06-08", "2026-06-12").status() == 204
    id = dairy.collect(farm, june_10, 2000).int_at("id")
    for liters in [1, 1_000_000] {
      dairy.correct_pickup(id, json.object().put("liters", liters).finish())
      expect liters_in_june(dairy) == liters
    }
  })
}

test "a correction keeps what was known at the time, though the farm has since been cleared" {
  with_dairy(dairy => {
    farm = dairy.add_farm("Never sampled", "2026-03-01")
    dairy.enter_tests([scene.positive("R1", farm, "2026-06-08")])
    recorded = json.decode<Pickup>(dairy.collect(farm, june_10, 2000).body)
    expect recorded.standing_at_the_time == :suspended and recorded.held_at_the_time
    dairy.correct_pickup(recorded.id, `{"liters":2100}`)
    expect liters_in_june(dairy, "suspended") == 2100

    for day in 1..=3 {
      passing = sample("A{day}", farm, "2026-06-0{day}", 150_000)
      dairy.enter_results([SentResult { ..passing, reported_at: "2026-06-04T06:00:00Z" }])
    }

    dairy.enter_tests([scene.negative("R2", farm, "2026-06-09")])
    dairy.correct_pickup(recorded.id, `{"load":"D1"}`)
    expect liters_in_june(dairy, "good") == 2100
    expect list_of(dairy, farm) == json.encode([Pickup { ..recorded, liters: 2100, load: "D1" }])
  })
}

test "a refused correction changes nothing" {
  with_dairy(dairy => {
    farm = dairy.add_passing_farm("A")
    recorded = dairy.collect(farm, june_10, 2000, "D1")
    path = "/pickups/{recorded.int_at("id")}"
    for caller in [dairy.driver, dairy.laboratory] {
      expect caller.patch(path, `{"liters":2100}`).status() == 403
    }

    invalid: List<Text> = [
      `{"liters":0}`,
      `{"liters":1000001}`,
      `{"liters":null}`,
      `{"liters":2100,"load":"d2"}`,
      `{"farm_id":2}`,
      `{"liters":2100,"farm_id":null}`,
      `{"liters":null,"load":null}`,
      `{"liters":2100.5}`,
      `{"load":""}`,
      json.object().put("load", "D".repeat(101)).finish(),
      `null`,
      `[]`,
    ]
    for body in invalid { expect dairy.manager.patch(path, body).status() == 400 }
    expect dairy.manager.patch("/pickups/99", `{"liters":2100}`).status() == 404
    expect list_of(dairy, farm) == "[{recorded.body}]"
  })
}

test "a canceled pickup can't be corrected" {
  with_dairy(dairy => {
    farm = dairy.add_farm("Ardmore")
    path = "/pickups/{dairy.collect(farm, morning, 2000).int_at("id")}"
    expect dairy.manager.delete(path).status() == 204
    for body in [`{"liters":2100}`, `{}`] { expect dairy.manager.patch(path, body).status() == 404 }
    expect liters_from(dairy, farm).is_empty()
  })
}

test "corrections of the liters and of the docket, sent at once, are both kept" {
  with_dairy(dairy => {
    farm = dairy.add_farm("Ardmore")
    recorded = json.decode<Pickup>(dairy.collect(farm, morning, 24_000, "D21").body)
    bodies = [`{"liters":2400}`, `{"load":"D12"}`]
    _ = simulate(
      only: [],
      () => tasks.map_index(2, i => dairy.correct_pickup(recorded.id, bodies[i])),
    )
    expect list_of(dairy, farm) == json.encode([Pickup { ..recorded, liters: 2400, load: "D12" }])
  })
}

// The liters and dockets that `record_and_correct` takes its pickup through.
const versions: List<(Int, Text?)> = [(24_000, "D21"), (2400, none), (2450, "D12")]

fn record_and_correct(dairy: Dairy, farm_id: Int) -> Int {
  id = dairy.collect(farm_id, morning, 24_000, "D21").int_at("id")
  dairy.correct_pickup(id, `{"liters":2400,"load":null}`)
  dairy.correct_pickup(id, `{"liters":2450,"load":"D12"}`)
  id
}

test "a retry of a corrected pickup gets it as it now is, and undoes nothing" {
  with_dairy(dairy => {
    (farm, neighbor) = (dairy.add_farm("Ardmore"), dairy.add_farm("Bandon"))
    _ = record_and_correct(dairy, farm)
    listed = list_of(dairy, farm)
    relief = dairy.with_relief_driver()
    expect dairy.collect(neighbor, morning, 900).status() == 201
    for (liters, docket) in versions {
      reply = dairy.collect(farm, morning, liters, docket)
      expect reply.status() == 201 and "[{reply.body}]" == listed
      expect relief.collect(farm, morning, liters, docket).status() == 409
      expect dairy.collect(neighbor, morning, liters, docket).status() == 409
    }

    // It has had each of these values, but never together.
    expect dairy.collect(farm, morning, 24_000, "D12").status() == 409
    expect dairy.collect(farm, morning, 24_000).status() == 409
    expect list_of(dairy, farm) == listed and liters_from(dairy, farm) == [2450]
  })
}

test "a corrected pickup's first idempotency key gets the first reply, and undoes nothing" {
  with_dairy(dairy => {
    farm = dairy.add_farm("Ardmore")
    tanker = Dairy { ..dairy, driver: dairy.driver.with_header("idempotency-key", "first") }
    first = tanker.collect(farm, morning, 24_000)
    dairy.correct_pickup(first.int_at("id"), `{"liters":2400}`)
    expect tanker.collect(farm, morning, 24_000).body == first.body
    expect liters_from(dairy, farm) == [2400]
  })
}

test "a pickup that's corrected and then canceled isn't brought back by any amount that it had" {
  with_dairy(dairy => {
    farm = dairy.add_farm("Ardmore")
    expect dairy.manager.delete("/pickups/{record_and_correct(dairy, farm)}").status() == 204
    for (liters, docket) in versions {
      expect says_canceled(dairy.collect(farm, morning, liters, docket))
      expect says_canceled(dairy.collect(farm, morning, liters, "D99"))
    }

    expect dairy.manager.put("/farms/{farm}", farm_body("Ardmore", "2027-02-20")).status() == 200
    expect says_canceled(dairy.collect(farm, morning, 24_000))
    expect liters_from(dairy, farm).is_empty()
  })
}

test "canceled liters don't come back under the next shift's driver" {
  with_dairy(dairy => {
    farm = dairy.add_passing_farm("A")
    id = dairy.collect(farm, june_10, 24_000).int_at("id")
    dairy.correct_pickup(id, `{"liters":2500}`)
    expect dairy.manager.delete("/pickups/{id}").status() == 204

    relief = dairy.with_relief_driver()
    for liters in [24_000, 2500] { expect says_canceled(relief.collect(farm, june_10, liters)) }
    expect liters_in_june(dairy) == 0

    expect relief.collect(farm, june_10, 2400).status() == 201
    expect liters_in_june(dairy) == 2400
  })
}

test "a canceled pickup's earlier amounts don't refuse any other pickup" {
  with_dairy(dairy => {
    (farm, neighbor) = (dairy.add_farm("Ardmore"), dairy.add_farm("Bandon"))
    relief = dairy.with_relief_driver()
    expect dairy.manager.delete("/pickups/{record_and_correct(dairy, farm)}").status() == 204
    for (farm_id, liters) in [(farm, 900), (neighbor, 900), (neighbor, 24_000)] {
      id = dairy.collect(farm_id, morning, liters).int_at("id")
      expect dairy.manager.delete("/pickups/{id}").status() == 204
    }

    expect relief.collect(farm, morning, 24_001).status() == 201
    expect dairy.collect(farm, "2027-02-10T07:30:01Z", 24_000).status() == 201
  })
}

test "a pickup can be corrected to the liters of the canceled one that it replaced" {
  with_dairy(dairy => {
    farm = dairy.add_farm("Ardmore")
    canceled = dairy.collect(farm, morning, 2400).int_at("id")
    expect dairy.manager.delete("/pickups/{canceled}").status() == 204
    dairy.correct_pickup(dairy.collect(farm, morning, 2500).int_at("id"), `{"liters":2400}`)
    expect says_canceled(dairy.collect(farm, morning, 2400))
    expect dairy.collect(farm, morning, 2500).int_at("liters") == 2400
    expect liters_from(dairy, farm) == [2400]
  })
}

test "a pickup stays canceled when its correction and its retry race the cancellation" {
  with_dairy(dairy => {
    farm = dairy.add_farm("Ardmore")
    path = "/pickups/{dairy.collect(farm, morning, 24_000).int_at("id")}"
    statuses = simulate(only: [], () => tasks.map_index(3, i => match i {
      0 => dairy.manager.patch(path, `{"liters":2400}`).status()
      1 => dairy.manager.delete(path).status()
      else => dairy.collect(farm, morning, 24_000).status()
    }))

    expect statuses is [200 | 404, 204, 201 | 409]
    expect says_canceled(dairy.collect(farm, morning, 24_000))
    expect liters_from(dairy, farm).is_empty()
  })
}

test "a correction never forgets what was recorded, whatever fails" {
  with_dairy(dairy => {
    farm = dairy.add_farm("Ardmore")
    id = dairy.collect(farm, morning, 24_000).int_at("id")
    _ = simulate(() => dairy.manager.patch("/pickups/{id}", `{"liters":2400}`))
    dairy.correct_pickup(id, `{"liters":2400}`)
    expect dairy.collect(farm, morning, 24_000).status() == 201
    expect liters_from(dairy, farm) == [2400]
  })
}

test "a pickup from before the upgrade can be corrected, and then stays canceled" {
  account_id = each(1..=4)
  stored: sql.Sql = """
    insert into farm values (1, '1042', 'Ardmore', '2027-02-01');
    insert into pickup values (default, 1, '2027-02-10 07:30Z', '2027-02-10', 24000, 1, 'warning')
    """
  with_upgrade_from(:before_pickup_corrections, stored, () => {
    dairy = scene.hire_staff()
    dairy.correct_pickup(1, `{"liters":2400,"load":"D1"}`)
    expect liters_from(dairy, 1) == [2400]
    expect dairy.manager.delete("/pickups/1").status() == 204

    // This is what an older build would do with the tanker's retry.
    with db.Pool = db.new_pool(), db.Db = test_db.of_scene() {
      expect db.transaction(tx => tx.execute("""
        insert into pickup (farm_id, collected_at, day, liters, driver_id, standing_at_the_time)
        select farm_id, collected_at, day, 24000, {account_id}, 'good' from pickup
        """)) fails error.Error { status: 409, .. }
    }
  })
}
