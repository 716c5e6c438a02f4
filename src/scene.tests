// Helpers for tests that run the real server beside an empty database, on a simulated network and
// clock. The clock starts on Monday 2027-03-01, just after 09:00.
import json { Json }
import keys { FakeKeys }
import sql
import time { Date }
import server/db { Schema }
import server/scenarios { Reply, TestClient, as_user }
import server/test_db
import ./access { Role }
import ./database
import ./main
import ./pickups { Pickup }
import ./quality/examples { short_policy }
import ./quality/history { Period }
import ./quality/policy { Policy }
import ./quality/totals { Totals }

const admin_token: Str = "the admin's token for tests"

// The test database accepts any client, so its password is empty.
pub fn test_keys() -> FakeKeys {
  FakeKeys.with_keys([("DATABASE_URL", "".bytes), ("ADMIN_TOKEN", admin_token.bytes)])
}

pub fn with_server(scene: fn()) { test_db.run(main.main, database.Migrations.steps, scene) }

// Earlier releases, and how many of the migrations each of them had.
pub table Release           | migrations: Size {
  first                     | 12
  before_reported_at        | 15
  before_holds              | 17
  before_pickup_corrections | 23
  before_changes_farm       | 25
}

// Starts today's server on that release's database, once `stored` has put rows in it.
pub fn with_upgrade_from(release: Release, stored: sql.Sql, scene: fn()) {
  test_db.run(main.main, database.Migrations.steps[..release.migrations], inserts: [stored], scene)
}

pub fn with_token(name: Str, token: Str) -> TestClient {
  as_user(name).with_header("authorization", "Bearer {token}")
}

pub fn admin() -> TestClient { with_token("admin", admin_token) }

pub fn hire(role: Role) -> TestClient {
  body = json.object().put("name", role.name).put("role", role.name).finish()
  id = admin().post("/accounts", body).int_at("id")
  with_token("{role} {id}", admin().post("/accounts/{id}/token", "").text_at("token"))
}

// One person in each role.
pub data Dairy { manager: TestClient, laboratory: TestClient, driver: TestClient }

pub fn hire_staff() -> Dairy {
  Dairy { manager: hire(:manager), laboratory: hire(:laboratory), driver: hire(:driver) }
}

// The same dairy, with a new driver at the wheel.
pub fn Dairy.with_relief_driver(self) -> Dairy { Dairy { ..self, driver: hire(:driver) } }

pub fn with_dairy(scene: fn(Dairy)) { with_server(() => scene(hire_staff())) }

pub fn farm_body(name: Str, joined_on: Str) -> Text {
  number = name.upper_ascii().replace(" ", "-")
  json.object()
    .put("supplier_number", number)
    .put("name", name)
    .put("joined_on", joined_on)
    .finish()
}

pub fn Dairy.add_farm(self, name: Str, joined_on: Str = "2027-02-01") -> Int {
  @manager.post("/farms", farm_body(name, joined_on)).int_at("id")
}

pub fn Dairy.set_dry(self, farm_id: Int, first_day: Str, last_day: Str) -> Reply {
  @manager.put(
    "/farms/{farm_id}/dry-periods/{first_day}",
    json.object().put("last_day", last_day).finish(),
  )
}

// The body of a result. Its bacteria are within the limit of every policy in these tests.
pub data SentResult is Json {
  reference: Text,
  revision: Int = 1,
  farm_id: Int,
  sampled_on: Text,
  cells: Int,
  bacteria: Int = 20,
  is_withdrawn: Bool = false,
  changes_farm: Bool = false,
  reported_at: Text? = none,
}

pub fn sample(reference: Str, farm_id: Int, sampled_on: Str, cells: Int) -> SentResult {
  SentResult { reference, farm_id, sampled_on, cells }
}

pub fn Dairy.send_result(self, sent: SentResult) -> Reply {
  @laboratory.post("/results", json.encode(sent))
}

pub fn Dairy.enter_results(self, results: [SentResult]) {
  for sent in results { expect @send_result(sent).status() == 201 }
}

// The sample's reference is its farm and its day, as in 1/4.
pub fn Dairy.sample_in_february(self, farm_id: Int, day: Int, cells: Int) {
  @enter_results([sample("{farm_id}/{day}", farm_id, "2027-02-{day.zero_pad(2)}", cells)])
}

// It joins on 2026-03-01, and passes every seventh day until June 28.
pub fn Dairy.add_passing_farm(self, name: Str) -> Int {
  farm = @add_farm(name, "2026-03-01")
  for week in 0..18 {
    day = Date { year: 2026, month: 3, day: 1 }.plus_days(7 * week) else panic("it's in 2026")
    passing = sample("{farm}/{day}", farm, "{day}", 150_000)
    @enter_results([SentResult { ..passing, bacteria: 20_000, reported_at: "{day}T06:00:00Z" }])
  }

  farm
}

// The body of a residue test.
pub data SentTest is Json {
  reference: Text,
  revision: Int = 1,
  farm_id: Int,
  sampled_on: Text,
  is_positive: Bool,
  is_withdrawn: Bool = false,
  changes_farm: Bool? = none,
  reported_at: Text?,
}

// It's reported at 06:00 on its own day.
pub fn positive(reference: Str, farm_id: Int, sampled_on: Str) -> SentTest {
  reported_at = "{sampled_on}T06:00:00Z"
  SentTest { reference, farm_id, sampled_on, is_positive: true, reported_at }
}

pub fn negative(reference: Str, farm_id: Int, sampled_on: Str) -> SentTest {
  SentTest { ..positive(reference, farm_id, sampled_on), is_positive: false }
}

pub fn Dairy.send_test(self, sent: SentTest) -> Reply {
  @laboratory.post("/residue-tests", json.encode(sent))
}

pub fn Dairy.enter_tests(self, tests: [SentTest]) {
  for sent in tests { expect @send_test(sent).status() == 201 }
}

pub fn Dairy.set_policy(self, first_day: Str, policy: Policy) {
  expect @manager.put("/policies/{first_day}", json.encode(policy)).status() == 204
}

// Under this policy, a sample with 900 cells is followed by two days of warning and then a
// suspension, which three with 200 will end. No sample is overdue within a month.
pub const scene_policy = Policy { ..short_policy, max_gap_days: 31 }

pub fn Dairy.use_short_policy(self) { @set_policy("2026-01-01", scene_policy) }

pub fn Dairy.add_route(
  self,
  name: Str,
  farm_ids: [Int],
  weekdays: [Int] = [1, 2, 3, 4, 5, 6, 7],
) -> Int {
  plan = json.object().put("name", name).put("weekdays", weekdays).put("farm_ids", farm_ids)
  @manager.post("/routes", plan.finish()).int_at("id")
}

pub fn Dairy.collect(
  self,
  farm_id: Int,
  collected_at: Str,
  liters: Int,
  load: Str? = none,
) -> Reply {
  pickup =
    json.object().put("farm_id", farm_id).put("collected_at", collected_at).put("liters", liters)
  body = if load is some(docket) { pickup.put("load", docket).finish() } else { pickup.finish() }
  @driver.post("/pickups", body)
}

pub fn Dairy.correct_pickup(self, pickup_id: Int, body: Str) {
  expect @manager.patch("/pickups/{pickup_id}", body).status() == 200
}

// Returns a line for each period of the farm's history.
pub fn Dairy.outline(self, farm_id: Int) -> List<Text> {
  periods = json.decode<List<Period>>(@manager.get("/farms/{farm_id}/history").json_at("periods"))
  periods.map(period => "{period.first_day} {period.standing} {period.cause}")
}

pub fn Dairy.liters(self, query: Str) -> Totals {
  json.decode<Totals>(@manager.get("/reports/liters?{query}").json_at("liters"))
}

pub data StoppedReport is Json {
  found_late: List<Pickup>,
  already_suspended: List<Pickup>,
  found_otherwise: List<Pickup>,
}

pub fn Dairy.stopped(self, query: Str) -> StoppedReport {
  json.decode<StoppedReport>(@manager.get("/reports/stopped-pickups?{query}").body)
}

// A number for each pickup that was found late, already suspended, and found otherwise.
pub type ByFinding = (List<Int>, List<Int>, List<Int>)

pub fn StoppedReport.liters(self) -> ByFinding { @numbers(pickup => pickup.liters) }
pub fn StoppedReport.days(self) -> ByFinding { @numbers(pickup => pickup.day.day) }

fn StoppedReport.numbers(self, of: fn(Pickup) -> Int) -> ByFinding {
  (@found_late.map(of), @already_suspended.map(of), @found_otherwise.map(of))
}
