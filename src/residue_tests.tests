import keys
import tasks
import server/scenarios
import ./scene { Dairy, SentTest, farm_body, negative, positive, sample, with_dairy }

with scenarios
with Keys, keys.KeyChecks = scene.test_keys()

fn count_stored(dairy: Dairy, farm_id: Int) -> Int {
  dairy.manager.get("/farms/{farm_id}/residue-tests").int_at("items.size")
}

test "a residue test that can't be right is refused" {
  with_dairy(dairy => {
    farm = dairy.add_farm("Ardmore", "2026-03-01")
    undecided = `{"reference":"R1","farm_id":1,"sampled_on":"2026-06-10"}`
    expect dairy.laboratory.post("/residue-tests", undecided).status() == 400

    valid = positive("R1", farm, "2026-06-10")
    for (sent, status) in [
      (SentTest { ..valid, sampled_on: "2027-03-02", reported_at: none }, 400),
      (SentTest { ..valid, reported_at: "2026-06-09T22:59:59Z" }, 400),
      (SentTest { ..valid, reported_at: "2027-03-01T10:00:00Z" }, 400),
      (SentTest { ..valid, reference: "r1" }, 400),
      (SentTest { ..valid, farm_id: 99 }, 404),
      (positive("R1", farm, "2026-02-28"), 409),
    ] {
      expect dairy.send_test(sent).status() == status
    }

    expect count_stored(dairy, farm) == 0
  })
}

test "one bottle may have both a result and a residue test, and each is stored once" {
  with_dairy(dairy => {
    farm = dairy.add_farm("Ardmore", "2026-03-01")
    dairy.enter_results([sample("A1", farm, "2026-06-10", 150_000)])
    results_before = dairy.manager.get("/farms/{farm}/results").body

    sent = positive("A1", farm, "2026-06-10")
    first = dairy.send_test(sent)
    expect first.status() == 201 and first.json_at("result.is_positive") == "true"
    expect first.text_at("reported_at") == "2026-06-10T06:00:00.000Z"
    expect dairy.send_test(sent).body == first.body
    expect dairy.send_test(SentTest { ..sent, reported_at: none }).body == first.body
    expect dairy.send_test(SentTest { ..sent, is_positive: false }).status() == 409
    expect dairy.send_test(SentTest { ..sent, reported_at: "2026-06-11T06:00:00Z" }).status() == 409

    expect count_stored(dairy, farm) == 1
    expect dairy.manager.get("/farms/{farm}/results").body == results_before
  })
}

test "of a positive and a negative for one revision, sent at once, one is refused" {
  with_dairy(dairy => {
    farm = dairy.add_farm("Ardmore", "2026-03-01")
    rivals = [positive("R1", farm, "2026-06-10"), negative("R1", farm, "2026-06-10")]
    statuses =
      simulate(only: [], () => tasks.map_index(2, i => dairy.send_test(rivals[i]).status()))
    expect statuses.sorted() == [201, 409]
  })
}

test "a joining date can't be moved past a residue test, until that's withdrawn" {
  with_dairy(dairy => {
    farm = dairy.add_farm("Ardmore", "2026-03-01")
    (sent, later) = (negative("R1", farm, "2026-03-05"), farm_body("Ardmore", "2026-03-06"))
    dairy.enter_tests([sent])
    expect dairy.manager.put("/farms/{farm}", later).status() == 409

    dairy.enter_tests([SentTest { ..sent, revision: 3, is_withdrawn: true }])
    expect dairy.manager.put("/farms/{farm}", later).status() == 200

    // Only a revision that would count is now refused.
    expect dairy.send_test(SentTest { ..sent, revision: 2 }).status() == 201
    expect dairy.send_test(SentTest { ..sent, revision: 4 }).status() == 409
  })
}

test "of a residue test and a later joining date, sent at once, just one is accepted" {
  with_dairy(dairy => {
    farm = dairy.add_farm("Ardmore", "2026-03-01")
    statuses = simulate(
      only: [],
      () => tasks.all(
        () => dairy.send_test(positive("R1", farm, "2026-03-05")).status(),
        () => dairy.manager.put("/farms/{farm}", farm_body("Ardmore", "2026-03-06")).status(),
      ),
    )

    expect statuses == (201, 409) or statuses == (409, 200)
  })
}

test "a farm's residue tests are paged by day, with any correction that moved one away" {
  with_dairy(dairy => {
    (farm, neighbor) = (dairy.add_farm("Ardmore"), dairy.add_farm("Bandon"))
    dairy.enter_tests([
      positive("R1", farm, "2027-02-03"),
      SentTest { ..positive("R1", neighbor, "2027-02-03"), revision: 2, changes_farm: true },
      SentTest { ..negative("R2", farm, "2027-02-02"), reported_at: none },
      negative("R3", neighbor, "2027-02-01"),
    ])

    path = "/farms/{farm}/residue-tests"
    first = dairy.manager.get("{path}?limit=2")
    expect first.text_at("items.0.result.reference") == "R2"
    expect first.text_at("items.0.reported_at") == first.text_at("items.0.received_at")

    rest = dairy.manager.get("{path}?after={first.text_at("next").percent_encode()}")
    expect rest.int_at("items.size") == 1 and rest.int_at("items.0.result.farm_id") == neighbor
  })
}

// Returns how many farms the tanker visits on June 12, and how many of June's liters are spoiled.
fn visited_and_spoiled(dairy: Dairy) -> (Int, Int) {
  (
    dairy.driver.get("/collection-lists/2026-06-12").int_at("0.visit.size"),
    dairy.manager.get("/reports/spoiled-loads?from=2026-06-01&to=2026-06-30").int_at("liters"),
  )
}

test "a correction with a mistyped reference doesn't free another farm" {
  with_dairy(dairy => {
    (a, b) = (dairy.add_passing_farm("A"), dairy.add_passing_farm("B"))
    _ = dairy.add_route("Coast", [a, b])
    dairy.enter_tests([positive("T12", a, "2026-06-10"), negative("T21", b, "2026-06-10")])
    for (farm, liters) in [(a, 2000), (b, 3000)] {
      expect dairy.collect(farm, "2026-06-10T07:00:00Z", liters, "D1").status() == 201
    }

    mistyped = SentTest { ..negative("T12", b, "2026-06-09"), revision: 2 }
    expect dairy.send_test(mistyped).status() == 409
    expect visited_and_spoiled(dairy) == (1, 5000)

    meant = dairy.send_test(SentTest { ..mistyped, changes_farm: true })
    expect meant.status() == 201 and meant.json_at("result.changes_farm") == "true"
    expect visited_and_spoiled(dairy) == (2, 0)
    expect dairy.send_test(mistyped).status() == 409
  })
}
