// Runs generated days at a dairy on both the server and a plain model, and compares every history,
// list and report. The model has no SQL and no time zones. It shares only `replay` with the server,
// and that has claims and a model of its own.
import json { Json }
import keys
import time { Date }
import server/scenarios { Reply, move_clock }
import ./quality/history { Period }
import ./quality/holds { Hold }
import ./quality/policy { Day, Policy, Sample }
import ./quality/replay
import ./quality/standing { Standing, Status }
import ./quality/totals { Totals }
import ./quality/visits { Stop }
import ./scene { Dairy, SentResult, SentTest, scene_policy, with_dairy }

with scenarios
with Keys, keys.KeyChecks = scene.test_keys()

// ## The calendar
// Days are numbered from June 1, when Ireland is an hour ahead of UTC.

fn date(day: Int) -> Date {
  Date { year: 2027, month: 6, day: 1 }.plus_days(day) else panic("it's in 2027")
}

fn irish(day: Int, time_of_day: Str) -> Moment {
  time.parse("{date(day)}T{time_of_day}:00+01:00") else panic("it's a time")
}

// ## What people do

table Farm | id: Int | joined: Int {
  ardmore  | 1       | 0
  bandon   | 2       | 2
}

type DaysAgo = Int where 0 <= it <= 6
type Few = Int where 0 <= it <= 3
type RevisionNumber = Int where 1 <= it <= 4
type Arrival = just_after_midnight(DaysAgo) | just_before_midnight(DaysAgo) | now
type Docket = first | second
type DocketChange = left_out | removed | set(Docket)

// What the laboratory puts on any revision, whether of a result or of a residue test.
data Draft { revision: RevisionNumber, moves: Bool, farm: Farm, ago: DaysAgo, delay: Few? }

type Action =
  | add_result(farm: Farm, ago: DaysAgo, passes: Bool, delay: Few?)
  | correct_result(which: Few, draft: Draft, passes: Bool?)
  | enter_test(which: Few, draft: Draft, is_positive: Bool?)
  | end_hold(which: Few, delay: Few?)
  | collect(farm: Farm, arrival: Arrival, docket: Docket?)
  | correct_pickup(which: Few, has_liters: Bool, docket: DocketChange)
  | cancel(which: Few)
  | resend(which: Few)
  | set_dry(farm: Farm, ago: DaysAgo, more_days: Few?)
  | remove_dry(which: Few)
  | set_policy(ago: DaysAgo, is_lenient: Bool, warning_days: Few, has_long_run: Bool)
  | remove_policy(which: Few)
  | next_day

// Each is long, so that its records overlap.
type Actions = List<Action> where 42 <= it.size <= 52

// ## The model

// A result's finding is its count of cells, and a residue test's is whether it's positive. A
// revision with no finding withdraws its sample.
data Revision<F> {
  sample: Int,
  revision: Int,
  farm: Farm,
  day: Int,
  finding: F?,
  reported_at: Moment,
  says_when: Bool,  // Whether the laboratory sends that time.
  changes_farm: Bool = false,
}

// The farm's revisions of that day which had been reported by then, and not yet corrected.
fn latest<F: Plain>(
  stored: [Revision<F>],
  farm: Farm,
  day: Int,
  known_at: Moment,
) -> List<Revision<F>> {
  known = stored.filter(entry => entry.reported_at <= known_at)
  known
    .filter(entry => entry.farm == farm and entry.day == day)
    .filter(a => not known.any(b => b.sample == a.sample and b.revision > a.revision))
}

data Collection {
  id: Int,
  farm: Farm,
  day: Int,
  at: Moment,
  liters: Int,
  docket: Text?,
  known: Standing,
  was_held: Bool,
}

data Model {
  today: Int = 8,
  results: List<Revision<Int>> = [],
  tests: List<Revision<Bool>> = [],
  pickups: List<Collection> = [],
  canceled: List<Collection> = [],
  replaced: List<Collection> = [],            // Pickups as they were before each correction.
  dry_until: Map<(Farm, Int), Int?> = Map(),  // By each period's farm and first day.
  policies: Map<Int, Policy> = Map(),         // By first day.
}

fn Model.is_dry(self, farm: Farm, day: Int) -> Bool {
  @dry_until.any((start, last) => start.0 == farm and start.1 <= day <= (last else day))
}

fn Model.day(self, farm: Farm, day: Int, known_at: Moment) -> Day {
  cells = latest(@results, farm, day, known_at).filter_map(entry => entry.finding)
  in_force = @policies.keys().filter(first => first <= day).max()
  Day {
    policy: if in_force is some(first) { @policies[first] } else { scene_policy },
    is_dry: @is_dry(farm, day)
      and not @pickups.any(pickup => pickup.farm == farm and pickup.day == day),
    samples: cells.map(count => Sample { cells: count, bacteria: 20 }),
  }
}

fn Model.status(self, farm: Farm, day: Int, known_at: Moment) -> Status? {
  var days = List<Day>()
  for each_day in farm.joined..=day { days.push(@day(farm, each_day, known_at)) }
  replay.replay(days).last()
}

fn Model.standing(self, farm: Farm, day: Int) -> Standing? {
  @status(farm, day, known_at: Clock.now())?.standing
}

fn Model.is_held(self, farm: Farm, day: Int, known_at: Moment) -> Bool {
  var is_held = false
  for each_day in farm.joined..=day {
    findings = latest(@tests, farm, each_day, known_at).filter_map(entry => entry.finding)
    if not findings.is_empty() { is_held = findings.has(true) }
  }

  is_held
}

// On the day after a hold, milk is held until one of that day's negatives has been reported.
fn Model.is_milk_held(self, pickup: Collection) -> Bool {
  Collection { farm, day, at, .. } = pickup
  is_cleared = latest(@tests, farm, day, known_at: Clock.now())
    .any(entry => entry.finding == false and entry.reported_at <= at)
  @is_held(farm, day, Clock.now()) or (@is_held(farm, day - 1, Clock.now()) and not is_cleared)
}

fn Model.was_known_to_be_stopped(self, pickup: Collection) -> Bool {
  @status(pickup.farm, pickup.day, known_at: pickup.at)?.standing == :suspended
    or @is_held(pickup.farm, pickup.day, known_at: pickup.at)
}

// ## Taking each action on both

// It's refused if another revision names another farm, and the higher of the two doesn't say so.
fn enter<F: Plain>(edit stored: List<Revision<F>>, entry: Revision<F>, send: fn() -> Reply) {
  others = stored.filter(other => other.sample == entry.sample)
  if others.any(other => other.revision == entry.revision) { return }

  is_allowed = others
    .filter(other => other.farm != entry.farm)
    .all(other => if other.revision > entry.revision {
      other.changes_farm
    } else {
      entry.changes_farm
    })

  expect send().status() == if is_allowed { 201 } else { 409 }
  if is_allowed { stored.push(entry) }
}

fn Revision.stated_time(self) -> Text? {
  if @says_when { time.format(@reported_at) } else { none }
}

fn Model.enter_result(edit self, dairy: Dairy, entry: Revision<Int>) {
  enter(edit @results, entry, () => dairy.send_result(SentResult {
    reference: "S{entry.sample}",
    revision: entry.revision,
    farm_id: entry.farm.id,
    sampled_on: "{date(entry.day)}",
    cells: entry.finding else 900,
    is_withdrawn: entry.finding is none,
    changes_farm: entry.changes_farm,
    reported_at: entry.stated_time(),
  }))
}

fn Model.enter_test(edit self, dairy: Dairy, entry: Revision<Bool>) {
  enter(edit @tests, entry, () => dairy.send_test(SentTest {
    reference: "S{entry.sample}",
    revision: entry.revision,
    farm_id: entry.farm.id,
    sampled_on: "{date(entry.day)}",
    is_positive: entry.finding else true,
    is_withdrawn: entry.finding is none,
    changes_farm: entry.changes_farm,
    reported_at: entry.stated_time(),
  }))
}

// Tests seldom end a hold on the very day of a pickup by chance. `enter_test` may revise the
// negative.
fn Model.end_hold(
  edit self,
  dairy: Dairy,
  pickup: Collection,
  step: Int,
  sample: Int,
  delay: Few?,
) {
  Collection { farm, day, .. } = pickup
  if day == farm.joined { return }

  retest = Revision<Bool> {
    sample,
    revision: 2,
    farm,
    day,
    finding: false,
    reported_at: @time_of_report(@today - day, delay),
    says_when: delay is not none,
  }

  found = Revision { ..retest, sample: 100 + step, day: day - 1, finding: true }
  for entry in [found, retest] { @enter_test(dairy, entry) }
}

fn Model.collect(
  edit self,
  dairy: Dairy,
  farm: Farm,
  day: Int,
  at: Moment,
  liters: Int,
  docket: Text?,
) {
  reply = dairy.collect(farm.id, time.format(at), liters, docket)
  if at > Clock.now() {
    expect reply.status() == 400
  } else if @pickups.any(other => other.farm == farm and other.at == at) {
    expect reply.status() == 409
  } else {
    known = @status(farm, day, known_at: at)?.standing else panic("the farm had joined")
    expect reply.text_at("standing_at_the_time") == known.name
    was_held = @is_held(farm, day, known_at: at)
    expect reply.json_at("held_at_the_time") == "{was_held}"
    id = reply.int_at("id")
    @pickups.push(Collection { id, farm, day, at, liters, docket, known, was_held })
  }
}

fn Model.correct_pickup(edit self, dairy: Dairy, which: Int, liters: Int?, change: DocketChange) {
  @replaced.push(@pickups[which])
  edit pickup = @pickups[which]
  var fields = List<Text>()
  if liters is some(amount) {
    pickup.liters = amount
    fields.push("\"liters\":{amount}")
  }

  if change != :left_out {
    pickup.docket = if change is :set(docket) { "D{Int(docket)}" } else { none }
    fields.push("\"load\":{json.encode(pickup.docket)}")
  }

  dairy.correct_pickup(pickup.id, "\{{fields.join(",")}}")
}

// Its driver and another send it with all of the values that it has had, which never changes what
// counts.
fn Model.resend(self, dairy: Dairy, pickup: Collection) {
  relief = dairy.with_relief_driver()
  for sent in @replaced.filter(each => each.id == pickup.id) + [pickup] {
    reply = dairy.collect(sent.farm.id, time.format(sent.at), sent.liters, sent.docket)
    expect reply.status() == if @canceled.has(pickup) { 409 } else { 201 }

    relayed = relief.collect(sent.farm.id, time.format(sent.at), sent.liters, sent.docket)
    expect relayed.status() == 409
  }
}

// It's refused just if a day with a pickup would turn into a dry one.
fn Model.set_dry(edit self, dairy: Dairy, farm: Farm, first: Int, last: Int?) {
  var changed = copy self
  changed.dry_until[(farm, first)] = last
  turned_dry = @pickups.filter(
    each => changed.is_dry(each.farm, each.day) and not @is_dry(each.farm, each.day)
  )

  body = if last is some(day) { "\{\"last_day\":\"{date(day)}\"}" } else { `{}` }
  reply = dairy.manager.put("/farms/{farm.id}/dry-periods/{date(first)}", body)
  if turned_dry.map(each => each.day).min() is some(earliest) {
    expect reply.status() == 409 and reply.contains("{date(earliest)}")
  } else {
    expect reply.status() == 204
    @dry_until = changed.dry_until
  }
}

fn cells_for(passes: Bool) -> Int {
  if passes { 200 } else { 900 }
}

// A result is reported `delay` days after its sample, at a time when tankers call too. If that's
// still to come, or there's no delay, it's reported now.
fn Model.time_of_report(self, ago: Int, delay: Few?) -> Moment {
  days = delay else return Clock.now()
  min(irish(@today - ago + days, "00:30"), Clock.now())
}

fn Model.revision<F: Plain>(self, sample: Int, draft: Draft, finding: F?) -> Revision<F> {
  Revision {
    sample,
    revision: draft.revision,
    farm: draft.farm,
    day: @today - draft.ago,
    finding,
    reported_at: @time_of_report(draft.ago, draft.delay),
    says_when: draft.delay is not none,
    changes_farm: draft.moves,
  }
}

fn Model.act(edit self, dairy: Dairy, step: Int, action: Action) {
  match action {
    :add_result(farm, ago, passes, delay) => {
      // This leaves room for a lower one that arrives late.
      draft = Draft { revision: 2, moves: false, farm, ago, delay }
      @enter_result(dairy, @revision(step, draft, some(cells_for(passes))))
    }
    :correct_result(which, draft, passes) => {
      sample = @results.get(@results.size - 1 - which)?.sample else step
      @enter_result(dairy, @revision(sample, draft, passes.map(cells_for)))
    }
    :enter_test(which, draft, is_positive) =>
      @enter_test(dairy, @revision(which, draft, is_positive))
    :end_hold(which, delay) => if not @pickups.is_empty() {
      @end_hold(dairy, @pickups[which % @pickups.size], step, which, delay)
    }
    :collect(farm, arrival, docket) => {
      (day, at) = match arrival {
        :just_after_midnight(ago) => (@today - ago, irish(@today - ago, "00:30"))
        :just_before_midnight(ago) => (@today - ago, irish(@today - ago, "23:30"))
        :now => (@today, Moment.from_seconds(Clock.now().seconds()))
      }

      @collect(
        dairy,
        farm,
        day,
        at,
        liters: 100 + step,
        docket: docket.map(which => "D{Int(which)}"),
      )
    }
    :correct_pickup(which, has_liters, docket) => if not @pickups.is_empty() {
      @correct_pickup(
        dairy,
        which % @pickups.size,
        if has_liters { 100 + step } else { none },
        docket,
      )
    }
    :cancel(which) => if which < @pickups.size {
      pickup = @pickups.remove(which)
      expect dairy.manager.delete("/pickups/{pickup.id}").status() == 204
      @canceled.push(pickup)
    }
    :resend(which) => if (@canceled + @pickups).get(which) is some(pickup) {
      @resend(dairy, pickup)
    }
    :set_dry(farm, ago, more_days) => {
      first = @today - ago
      @set_dry(dairy, farm, first, last: more_days.map(days => first + days))
    }
    :remove_dry(which) => if @dry_until.keys().get(which) is some((farm, first)) {
      expect dairy.manager.delete("/farms/{farm.id}/dry-periods/{date(first)}").status() == 204
      _ = @dry_until.swap_remove((farm, first))
    }
    :set_policy(ago, is_lenient, warning_days, has_long_run) => {
      policy = Policy {
        ..scene_policy,
        cell_limit: if is_lenient { 1000 } else { 400 },
        warning_days,
        recovery_samples: if has_long_run { 2 } else { 1 },
        max_gap_days: 2,
      }

      dairy.set_policy("{date(@today - ago)}", policy)
      @policies[@today - ago] = policy
    }
    :remove_policy(which) => if @policies.keys().get(which) is some(first) {
      expect dairy.manager.delete("/policies/{date(first)}").status() == 204
      _ = @policies.swap_remove(first)
    }
    :next_day => {
      move_clock(24h)
      @today += 1
    }
  }
}

// ## Comparing what they show

data History is Json { today: Status, periods: List<Period>, holds: List<Hold> }

fn Model.expect_history(self, dairy: Dairy, farm: Farm) {
  shown = json.decode<History>(dairy.manager.get("/farms/{farm.id}/history").body)
  expect shown.today == @status(farm, @today, known_at: Clock.now())
  for day in 0..=@today + 1 {
    covering = shown.periods.filter(period => period.first_day <= date(day) <= period.last_day)
    expect covering.size == if farm.joined <= day <= @today { 1 } else { 0 }
    expect covering.all(period => period.standing == @standing(farm, day))
    expect shown.holds.count(hold => hold.first_day <= date(day) <= (hold.last_day else date(day)))
      == if @is_held(farm, day, known_at: Clock.now()) { 1 } else { 0 }
  }
}

data ListedPickup is Json {
  id: Int,
  collected_at: Moment,
  day: Date,
  liters: Int,
  load: Text?,
  standing_at_the_time: Standing,
  held_at_the_time: Bool,
}

fn Model.expect_pickups(self, dairy: Dairy, farm: Farm) {
  in_order = @pickups.filter(each => each.farm == farm).sorted_by(each => (each.day, each.id))
  shown = dairy.manager.get("/farms/{farm.id}/pickups").json_at("items")
  expect json.decode<List<ListedPickup>>(shown) == in_order.map(each => ListedPickup {
    id: each.id,
    collected_at: each.at,
    day: date(each.day),
    liters: each.liters,
    load: each.docket,
    standing_at_the_time: each.known,
    held_at_the_time: each.was_held,
  })
}

data CollectionList is Json { visit: List<Stop>, skip: List<Stop> }

fn Model.expect_list(self, dairy: Dairy, day: Int) {
  body = dairy.driver.get("/routes/1/collection-lists/{date(day)}").body
  expect dairy.driver.get("/collection-lists/{date(day)}").body == "[{body}]"

  shown = json.decode<CollectionList>(body)
  (visit, skip) = (shown.visit.map(stop => stop.farm_id), shown.skip.map(stop => stop.farm_id))
  for farm in Farm.all {
    is_held = @is_held(farm, day, known_at: Clock.now())
    stop = (shown.visit + shown.skip).filter(each => each.farm_id == farm.id)[0]
    expect stop.standing == @standing(farm, day) and stop.is_held == is_held

    is_due =
      @standing(farm, day) is some(:good | :warning) and not @is_dry(farm, day) and not is_held
    expect visit.has(farm.id) == is_due and skip.has(farm.id) == not is_due
  }
}

fn Model.totals(self, pickups: [Collection]) -> Totals {
  under = Standing.all.map(standing => {
    pickups.filter(each => @standing(each.farm, each.day) == standing).sum(each => each.liters)
  })

  Totals { good: under[0], warning: under[1], suspended: under[2], total: under.sum() }
}

data Numbered is Json { id: Int }
data FarmLiters is Json { farm: Numbered, liters: Totals }
data LitersReport is Json { liters: Totals, farms: List<FarmLiters> }

fn Model.expect_reports(self, dairy: Dairy, from: Int, to: Int, only: Farm? = none) {
  var query = "from={date(from)}&to={date(to)}"
  if only is some(farm) { query.add("&farm_id={farm.id}") }
  pickups = @pickups
    .filter(each => from <= each.day <= to and each.farm == (only else each.farm))
    .sorted_by(each => (each.farm.id, each.at))

  report = json.decode<LitersReport>(dairy.manager.get("/reports/liters?{query}").body)
  expect report.liters == @totals(pickups)
  expect report.farms.sum(line => line.liters.total) == pickups.sum(each => each.liters)
  for line in report.farms {
    expect line.liters == @totals(pickups.filter(each => each.farm.id == line.farm.id))
  }

  shown = dairy.stopped(query)
  stopped =
    pickups.filter(each => @standing(each.farm, each.day) == :suspended or @is_milk_held(each))

  // A pickup is found late if the results and tests that came after it are what stop it.
  late = stopped.filter(each => not @was_known_to_be_stopped(each))
  rest = stopped.filter(each => not late.has(each))
  expect shown.found_late.map(each => each.id) == late.map(each => each.id)
  expect shown.already_suspended.map(each => each.id)
    == rest.filter(each => each.known == :suspended or each.was_held).map(each => each.id)
  expect shown.found_otherwise.map(each => each.id)
    == rest.filter(each => each.known != :suspended and not each.was_held).map(each => each.id)

  @expect_spoiled_loads(dairy, query, covered: pickups)
}

data SpoiledLoad is Json {
  load: Text?,
  pickups: List<Numbered>,
  liters: Int,
  held_farm_ids: List<Int>,
}

data SpoiledLoads is Json { liters: Int, loads: List<SpoiledLoad> }

// One driver records them all, so a day's pickups with no docket are one load.
fn Model.expect_spoiled_loads(self, dairy: Dairy, query: Str, covered: [Collection]) {
  in_order = @pickups.sorted_by(each => (each.at, each.id))
  var loads = List<SpoiledLoad>()
  for first in in_order {
    shared = in_order.filter(
      each => each.docket == first.docket and (each.docket is not none or each.day == first.day)
    )
    held = shared.filter(each => @is_milk_held(each))
    if shared[0] != first or not held.any(each => covered.has(each)) { continue }

    loads.push(SpoiledLoad {
      load: first.docket,
      pickups: shared.map(each => Numbered { id: each.id }),
      liters: shared.sum(each => each.liters),
      held_farm_ids: Farm.all
        .filter(farm => held.any(each => each.farm == farm))
        .map(farm => farm.id),
    })
  }

  shown = json.decode<SpoiledLoads>(dairy.manager.get("/reports/spoiled-loads?{query}").body)
  expect shown == SpoiledLoads { liters: loads.sum(load => load.liters), loads }
}

test "the server agrees with a plain model of the dairy" (actions: Actions) {
  set_time_limit(120s)
  with_dairy(dairy => {
    var model = Model {}
    move_clock(irish(model.today, "09:00") - Clock.now())
    dairy.use_short_policy()
    for farm in Farm.all {
      expect dairy.add_farm(farm.name, "{date(farm.joined)}") == farm.id
    }

    _ = dairy.add_route("Coast", Farm.all.map(farm => farm.id))

    for step, action in actions {
      move_clock(1m)  // So it's never in doubt which of two things came first.
      model.act(dairy, step, action)
    }

    for farm in Farm.all {
      model.expect_history(dairy, farm)
      model.expect_pickups(dairy, farm)
    }

    for day in 0..=model.today + 2 { model.expect_list(dairy, day) }
    model.expect_reports(dairy, 0, model.today)
    model.expect_reports(dairy, 4, 7)
    model.expect_reports(dairy, 0, model.today, only: Farm.bandon)
  })
}
