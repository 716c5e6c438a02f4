import error
import keys
import tasks
import time
import server/scenarios { Reply, move_clock }
import server/test_db
import ./scene { Dairy, SentResult, farm_body, sample, with_dairy, with_upgrade_from }

with scenarios
with Keys, keys.KeyChecks = scene.test_keys()

test "a correction is kept beside the result that it corrects, even at another farm" {
  with_dairy(dairy => {
    (farm, neighbor) = (dairy.add_farm("Ardmore"), dairy.add_farm("Bandon"))
    expect dairy.send_result(sample("A1", farm, "2027-02-03", 900)).status() == 201
    moved = SentResult {
      ..sample("A1", neighbor, "2027-02-03", 900),
      revision: 2,
      changes_farm: true,
    }

    expect dairy.send_result(moved).status() == 201
    expect dairy.send_result(sample("B1", neighbor, "2027-02-04", 200)).status() == 201

    listed = dairy.manager.get("/farms/{farm}/results")
    expect listed.int_at("items.size") == 2 and listed.int_at("items.1.result.farm_id") == neighbor
  })
}

test "a result that's sent again is stored once, even if a reply was lost" {
  with_dairy(dairy => {
    farm = dairy.add_farm("Ardmore")
    body = sample("A1", farm, "2027-02-03", 200)
    _ = simulate(only: [:lost_reply], () => dairy.send_result(body))
    expect dairy.send_result(body).status() == 201
    expect dairy.manager.get("/farms/{farm}/results").int_at("items.size") == 1
  })
}

test "of two different results for one revision, sent at once, one is refused" {
  with_dairy(dairy => {
    farm = dairy.add_farm("Ardmore")
    statuses =
      tasks.map_index(2, i => dairy.send_result(sample("A1", farm, "2027-02-03", 200 + i)).status())
    expect statuses.sorted() == [201, 409]
  })
}

test "a result that can't be right is refused" {
  with_dairy(dairy => {
    farm = dairy.add_farm("Ardmore")
    expect dairy.send_result(sample("A1", 99, "2027-02-03", 200)).status() == 404
    expect dairy.send_result(sample("A1", farm, "2027-03-02", 200)).status() == 400
    expect dairy.send_result(sample("A1", farm, "2027-02-03", 0)).status() == 400
    expect dairy.send_result(sample("a1", farm, "2027-02-03", 200)).status() == 400
    expect dairy.send_result(sample("A1 ", farm, "2027-02-03", 200)).status() == 400
    expect dairy.send_result(sample("A1", farm, "2027-03-01", 200)).status() == 201
  })
}

test "no sample is left outside its farm's history" {
  with_dairy(dairy => {
    farm = dairy.add_farm("Ardmore", "2027-02-01")
    expect dairy.send_result(sample("A1", farm, "2027-01-31", 200)).status() == 409
    expect dairy.send_result(sample("A1", farm, "2027-02-01", 200)).status() == 201
    expect dairy.manager.put("/farms/{farm}", farm_body("Ardmore", "2027-02-02")).status() == 409
  })
}

test "a summer day's samples are accepted and shown from midnight in Ireland" {
  with_dairy(dairy => {
    farm = dairy.add_farm("Ardmore", "2027-07-01")
    body = sample("A1", farm, "2027-07-01", 200)
    move_clock((time.parse("2027-06-30T22:55:00Z") else panic("it's a time")) - Clock.now())
    expect dairy.send_result(body).status() == 400

    move_clock(10m)
    expect dairy.send_result(body).status() == 201
    expect dairy.manager.get("/farms/{farm}/history").text_at("today.standing") == "good"
  })
}

test "a sample that was put down to the wrong farm doesn't lock that farm's joining date" {
  with_dairy(dairy => {
    // Ardmore really joined on February 20.
    (farm, neighbor) = (dairy.add_farm("Ardmore", "2026-02-20"), dairy.add_farm("Bandon"))
    dairy.sample_in_february(farm, 20, 200)
    expect dairy.send_result(sample("B1", farm, "2027-02-03", 200)).status() == 201
    moved = SentResult {
      ..sample("B1", neighbor, "2027-02-03", 200),
      revision: 2,
      changes_farm: true,
    }

    expect dairy.send_result(moved).status() == 201

    expect dairy.manager.put("/farms/{farm}", farm_body("Ardmore", "2027-02-20")).status() == 200
    expect dairy.manager.get("/farms/{farm}/history").text_at("today.standing") == "good"
  })
}

// What one revision says of a sample. Early is before February 10.
type Version = early | on_the_tenth | early_elsewhere | early_but_withdrawn

fn Version.body(self, revision: Int) -> SentResult {
  farm_id = if self == :early_elsewhere { 2 } else { 1 }
  day = if self == :on_the_tenth { "2027-02-10" } else { "2027-02-09" }
  is_withdrawn = self == :early_but_withdrawn
  SentResult { ..sample("A1", farm_id, day, 200), revision, is_withdrawn, changes_farm: true }
}

test "a write is refused just if a sample that counts would come before its farm joined" {
  versions = [each(Version.all), each(Version.all)]
  order = each([0, 1, 2], [0, 2, 1], [1, 0, 2], [1, 2, 0], [2, 0, 1], [2, 1, 0])
  with_dairy(dairy => {
    expect (dairy.add_farm("Ardmore"), dairy.add_farm("Bandon")) == (1, 2)

    // Step 0 moves the joining date to February 10, and the others enter that revision.
    var has_moved = false, highest = 0
    for step in order {
      status = if step == 0 {
        dairy.manager.put("/farms/1", farm_body("Ardmore", "2027-02-10")).status()
      } else {
        dairy.send_result(versions[step - 1].body(revision: step)).status()
      }

      if (has_moved or step == 0) and versions.get(max(highest, step) - 1) == :early {
        expect status == 409
      } else {
        expect status == if step == 0 { 200 } else { 201 }
        has_moved = has_moved or step == 0
        highest = max(highest, step)
      }
    }
  })
}

test "of a restored sample and a later joining date, sent at once, just one is accepted" {
  with_dairy(dairy => {
    farm = dairy.add_farm("Ardmore")
    expect dairy.send_result(Version.early_but_withdrawn.body(revision: 1)).status() == 201
    statuses = simulate(only: [], () => tasks.map_index(2, i => {
      if i == 0 {
        return dairy.send_result(Version.early.body(revision: 2)).status()
      }

      dairy.manager.put("/farms/{farm}", farm_body("Ardmore", "2027-02-10")).status()
    }))

    expect statuses == [201, 409] or statuses == [409, 200]
  })
}

fn report_june_sample(dairy: Dairy, farm_id: Int, reported_at: Str?) -> Reply {
  dairy.send_result(SentResult { ..sample("A1", farm_id, "2026-06-01", 200_000), reported_at })
}

test "a result is reported once, between the start of its sample's Irish day and now" {
  with_dairy(dairy => {
    farm = dairy.add_farm("Ardmore", "2026-03-01")
    for too_early in ["2026-05-31T22:59:59Z", "0000-01-01T00:00:00Z"] {
      expect report_june_sample(dairy, farm, too_early).status() == 400
    }

    for ahead in [1s, 24h] {
      expect report_june_sample(dairy, farm, time.format(Clock.now() + ahead)).status() == 400
    }

    midnight = some("2026-05-31T23:00:00Z")
    for reported_at in [midnight, midnight, none, some("2026-06-01T00:00:00+01:00")] {
      reply = report_june_sample(dairy, farm, reported_at)
      expect reply.status() == 201 and reply.text_at("reported_at") == "2026-05-31T23:00:00.000Z"
      expect reply.text_at("received_at").starts_with("2027-03-01")
    }

    expect report_june_sample(dairy, farm, "2026-06-02T09:00:00Z").status() == 409
    listed = dairy.manager.get("/farms/{farm}/results")
    expect listed.int_at("items.size") == 1
    expect listed.text_at("items.0.reported_at") == "2026-05-31T23:00:00.000Z"
  })
}

test "a result that doesn't say was reported when it was received" {
  with_dairy(dairy => {
    farm = dairy.add_farm("Ardmore", "2026-03-01")
    move_clock(123us)
    first = report_june_sample(dairy, farm, none)
    received_at = first.text_at("received_at")
    expect first.text_at("reported_at") == received_at

    move_clock(1h)
    expect report_june_sample(dairy, farm, none).body == first.body
    expect report_june_sample(dairy, farm, received_at).body == first.body
    expect report_june_sample(dairy, farm, "2026-06-02T09:00:00Z").status() == 409
  })
}

test "a result that was stored before the upgrade was reported when it was received" {
  stored: sql.Sql = """
    insert into farm values (1, '1042', 'Ardmore', '2027-02-01');
    insert into lab_result values (1, 'A1', 1, 1, '2027-02-01', 200, 20, false, 1, '2027-02-03 15:00Z')
    """
  with_upgrade_from(:before_reported_at, stored, () => {
    dairy = scene.hire_staff()
    listed = dairy.manager.get("/farms/1/results")
    expect listed.text_at("items.0.reported_at") == "2027-02-03T15:00:00.000Z"

    known = ["14:59:59", "15:00:00"].map(
      at => dairy.collect(1, "2027-02-03T{at}Z", 900).text_at("standing_at_the_time")
    )
    expect known == ["warning", "good"]
  })
}

test "a farm's results are paged in the order of their samples" {
  with_dairy(dairy => {
    farm = dairy.add_farm("Ardmore")
    for day in [3, 1, 2] { dairy.sample_in_february(farm, day, 200) }

    first = dairy.manager.get("/farms/{farm}/results?limit=2")
    rest = dairy.manager.get("/farms/{farm}/results?after={first.text_at("next").percent_encode()}")
    expect first.text_at("items.1.result.reference") == "{farm}/2"
    expect rest.int_at("items.size") == 1 and rest.text_at("items.0.result.reference") == "{farm}/3"
  })
}

test "a correction with a mistyped reference doesn't lift another farm's suspension" {
  with_dairy(dairy => {
    dairy.use_short_policy()
    (farm, neighbor) = (dairy.add_farm("Ardmore"), dairy.add_farm("Bandon"))
    dairy.sample_in_february(farm, 1, 200)
    dairy.sample_in_february(farm, 20, 900)

    mistyped = SentResult { ..sample("{farm}/20", neighbor, "2027-02-20", 200), revision: 2 }
    expect dairy.send_result(mistyped).status() == 409
    expect dairy.manager.get("/farms/{farm}/history").text_at("today.standing") == "suspended"
  })
}

// ## Changing a sample's farm

table Kind     | path: Str {
  lab_result   | "results"
  residue_test | "residue-tests"
}

type RevisionNumber = Int where 1 <= it <= 4
type FarmId = Int where 1 <= it <= 2

data Revision {
  number: RevisionNumber,
  farm_id: FarmId,
  changes_farm: Bool = false,
  is_withdrawn: Bool = false,
}

// It's a passing result or a positive test, either of which shows in its farm's history.
fn Kind.send(
  self,
  dairy: Dairy,
  sent: Revision,
  sampled_on: Str = "2026-06-10",
  reference: Str = "S1",
) -> Reply {
  var body = json.object()
    .put("reference", reference)
    .put("revision", sent.number)
    .put("farm_id", sent.farm_id)
    .put("sampled_on", sampled_on)
    .put("is_withdrawn", sent.is_withdrawn)
  if sent.changes_farm { body = body.put("changes_farm", true) }
  body = match self {
    :lab_result => body.put("cells", 150_000).put("bacteria", 20_000)
    :residue_test => body.put("is_positive", true)
  }

  dairy.laboratory.post("/{@path}", body.finish())
}

// They have no other samples.
fn with_two_farms(steps: fn(Dairy)) {
  with_dairy(dairy => {
    expect ["A", "B"].map(name => dairy.add_farm(name, "2026-06-01")) == [1, 2]
    steps(dairy)
  })
}

fn farms_counting_the_sample(dairy: Dairy) -> List<Int> {
  [1, 2].filter(farm => dairy.manager.get("/farms/{farm}/history").contains("2026-06-10"))
}

fn may_both_be_stored(a: Revision, b: Revision) -> Bool {
  a.farm_id == b.farm_id or if a.number > b.number { a.changes_farm } else { b.changes_farm }
}

fn names(reply: Reply, other: Revision) -> Bool {
  reply.contains("Revision {other.number} ") and reply.contains("farm {other.farm_id}")
}

type Arrivals = List<Revision> where it.size <= 8

test "in any order, no revision takes a sample from another farm unless it says so" (
  kind: Kind,
  arrivals: Arrivals,
) {
  with_two_farms(dairy => {
    var stored = List<Revision>()
    for sent in arrivals {
      reply = kind.send(dairy, sent)
      rivals = stored.filter(other => not may_both_be_stored(sent, other))
      if stored.any(other => other.number == sent.number) {
        expect reply.status() == if stored.has(sent) { 201 } else { 409 }
      } else if rivals.is_empty() {
        expect reply.status() == 201
        stored.push(sent)
      } else {
        expect reply.status() == 409 and rivals.any(other => names(reply, other))
      }
    }

    highest = stored.max_by(each => each.number) else return
    expect farms_counting_the_sample(dairy)
      == [1, 2].filter(farm => farm == highest.farm_id and not highest.is_withdrawn)
    expect highest.changes_farm or stored.all(each => each.farm_id == highest.farm_id)
  })
}

test "of two revisions for different farms, sent at once, one is refused" {
  kind = each(Kind.all)
  with_two_farms(dairy => {
    rivals = [Revision { number: 1, farm_id: 1 }, Revision { number: 2, farm_id: 2 }]
    statuses =
      simulate(only: [], () => tasks.map_index(2, i => kind.send(dairy, rivals[i]).status()))
    expect statuses.sorted() == [201, 409]
  })
}

test "a sample moves, though its correction is sent at the same time as the original" {
  kind = each(Kind.all)
  with_two_farms(dairy => {
    sent = [
      Revision { number: 1, farm_id: 1 },
      Revision { number: 2, farm_id: 2, changes_farm: true },
    ]
    statuses = simulate(only: [], () => tasks.map_index(2, i => kind.send(dairy, sent[i]).status()))
    expect statuses == [201, 201] and farms_counting_the_sample(dairy) == [2]
  })
}

test "corrections that say so move a sample, in any order" {
  kind = each(Kind.all)
  order = each([1, 2, 3], [1, 3, 2], [2, 1, 3], [2, 3, 1], [3, 1, 2], [3, 2, 1])
  with_two_farms(dairy => {
    for number in order {
      changes_farm = number > 1
      reply = kind.send(dairy, Revision { number, farm_id: min(number, 2), changes_farm })
      expect reply.status() == 201 and reply.json_at("result.changes_farm") == "{changes_farm}"
    }

    expect farms_counting_the_sample(dairy) == [2]
  })
}

test "a correction or a withdrawal that doesn't say so can't be stored with the original" {
  (kind, is_withdrawn) = (each(Kind.all), each(false, true))
  original = Revision { number: 1, farm_id: 1 }
  correction = Revision { number: 2, farm_id: 2, is_withdrawn }
  (first, second) = each((original, correction), (correction, original))
  with_two_farms(dairy => {
    expect kind.send(dairy, first).status() == 201
    refusal = kind.send(dairy, second)
    expect refusal.status() == 409 and names(refusal, first)
    expect dairy.manager.get("/farms/{second.farm_id}/{kind.path}").int_at("items.size") == 0
  })
}

test "a revision that's wrong in two ways is refused for the first of them" {
  kind = each(Kind.all)
  with_dairy(dairy => {
    original = Revision { number: 1, farm_id: dairy.add_passing_farm("A") }
    expect kind.send(dairy, original).status() == 201

    // Farm 2 doesn't exist yet.
    (repeat, correction) = (Revision { number: 1, farm_id: 2 }, Revision { number: 2, farm_id: 2 })
    expect kind.send(dairy, repeat, "2099-06-10", reference: "S2").status() == 404

    expect dairy.add_passing_farm("B") == 2
    expect kind.send(dairy, correction, "2099-06-10").status() == 400

    changed = kind.send(dairy, repeat)
    expect changed.status() == 409 and changed.contains("has other values")

    before_joining = kind.send(dairy, correction, "2026-02-28")
    expect before_joining.status() == 409 and names(before_joining, original)
  })
}

test "a body that lacks several fields is refused for the first of them" {
  kind = each(Kind.all)
  with_dairy(dairy => {
    expect dairy.laboratory.post("/{kind.path}", `{}`).text_at("field") == "reference"
  })
}

test "a sample that was moved before the upgrade stays moved, and its revisions can be repeated" {
  kind = each(Kind.all)
  stored: sql.Sql = """
    insert into farm values (1, 'A', 'A', '2026-06-01'), (2, 'B', 'B', '2026-06-01');
    insert into lab_result values
      (default, 'S1', 1, 1, '2026-06-10', 150000, 20000, false, 1),
      (default, 'S1', 2, 2, '2026-06-10', 150000, 20000, false, 1);
    insert into residue_test values
      (default, 'S1', 1, 1, '2026-06-10', true, false, 1),
      (default, 'S1', 2, 2, '2026-06-10', true, false, 1)
    """
  with_upgrade_from(:before_changes_farm, stored, () => {
    dairy = scene.hire_staff()
    for number in 1..=2 {
      reply = kind.send(dairy, Revision { number, farm_id: number })
      expect reply.status() == 201 and reply.json_at("result.changes_farm") == "false"
    }

    expect kind.send(dairy, Revision { number: 3, farm_id: 2 }).status() == 409
    expect farms_counting_the_sample(dairy) == [2]
  })
}

test "the database itself refuses a change of farm that isn't declared" {
  revision = each(1, 3)
  with_two_farms(dairy => {
    for kind in Kind.all {
      expect kind.send(dairy, Revision { number: 2, farm_id: 1 }).status() == 201
    }

    with db.Pool = db.new_pool(), db.Db = test_db.of_scene() {
      expect db.transaction(
        tx => tx.execute(
          "insert into lab_result values (default, 'S1', {revision}, 2, '2026-06-10', 1, 1, false, 1)"
        )
      ) fails error.Error { status: 409, .. }
      expect db.transaction(
        tx => tx.execute(
          "insert into residue_test values (default, 'S1', {revision}, 2, '2026-06-10', true, true, 1)"
        )
      ) fails error.Error { status: 409, .. }
    }
  })
}
