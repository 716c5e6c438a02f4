import keys
import server/scenarios
import ../scene { SentResult, sample, with_dairy }

with scenarios
with Keys, keys.KeyChecks = scene.test_keys()

const this_year: Str = "from=2027-01-01&to=2027-12-31"

test "every liter is under one standing, and a correction moves it to another" {
  with_dairy(dairy => {
    dairy.use_short_policy()
    (farm, dry) = (dairy.add_farm("Ardmore"), dairy.add_farm("Bandon"))
    for id in [farm, dry] { dairy.sample_in_february(id, 1, 200) }
    dairy.sample_in_february(farm, 4, 900)
    expect dairy.set_dry(dry, "2027-02-02", "2027-02-20").status() == 204

    // These are on the days either side of each change of standing.
    for (day, amount) in [(3, 1), (4, 10), (5, 100), (6, 1000)] {
      expect dairy.collect(farm, "2027-02-0{day}T07:00:00Z", amount).status() == 201
    }

    expect dairy.collect(dry, "2027-02-10T07:00:00Z", 20_000).status() == 201
    mistake = dairy.collect(dry, "2027-02-11T07:00:00Z", 7).int_at("id")
    expect dairy.manager.delete("/pickups/{mistake}").status() == 204

    report = json.decode<LitersReport>(dairy.manager.get("/reports/liters?{this_year}").body)
    expect report.liters == Totals { good: 20_001, warning: 110, suspended: 1000, total: 21_111 }
    expect report.farms.map(line => line.liters.total) == [1111, 20_000]
    expect dairy.liters("from=2027-02-04&to=2027-02-05").total == 110
    expect dairy.liters("{this_year}&farm_id={dry}").total == 20_000

    correction = SentResult { ..sample("{farm}/4", farm, "2027-02-04", 90), revision: 2 }
    expect dairy.send_result(correction).status() == 201
    expect dairy.liters(this_year)
      == Totals { good: 21_111, warning: 0, suspended: 0, total: 21_111 }
  })
}

test "a pickup just after midnight in Ireland is under the new day's standing" {
  (joined_on, suspended_on, before, after) = each(
    ("2026-06-29", "2026-07-01", "2026-06-30T22:59:59Z", "2026-06-30T23:00:00Z"),
    ("2026-06-29", "2026-07-01", "2026-06-30T23:59:59+01:00", "2026-07-01T00:59:59+01:00"),
    ("2026-11-29", "2026-12-01", "2026-11-30T23:59:59Z", "2026-12-01T00:00:00Z"),
  )
  with_dairy(dairy => {
    dairy.use_short_policy()
    farm = dairy.add_farm("Never sampled", joined_on)
    expect dairy.collect(farm, before, 1).text_at("standing_at_the_time") == "warning"
    expect dairy.collect(farm, after, 10).text_at("standing_at_the_time") == "suspended"

    expect dairy.liters("from={joined_on}&to={suspended_on}")
      == Totals { good: 0, warning: 1, suspended: 10, total: 11 }
    expect dairy.liters("from={suspended_on}&to={suspended_on}").total == 10
  })
}

test "a mistaken question isn't answered with an empty report" {
  with_dairy(dairy => {
    expect dairy.manager.get("/reports/liters?from=2027-02-02&to=2027-02-01").status() == 400
    expect dairy.manager.get("/reports/liters?{this_year}&farm_id=99").status() == 404
    expect dairy.liters("{this_year}&farm_id={dairy.add_farm("Ardmore")}").total == 0
  })
}
