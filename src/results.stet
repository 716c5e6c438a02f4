// The laboratory enters results and corrections. None is ever changed or deleted.
import error
import json { Json }
import sql { Row }
import time { Date }
import server/db { Page, Tx }
import server/http { Created }
import server/row
import server/row_ids { Id }
import server/verbs { Verbs }
import ./access { Analyst, QualityStaff, Results }
import ./farms
import ./inputs { DairyDate, Paging, Reference }
import ./irish_time
import ./quality/averages { Count }
import ./quality/corrections { LabResult }
import ./quality/history { LabReport }
import ./quality/policy { Positive }

pub fn add_routes(edit router: http.Router<Text>) {
  router.change("POST /results", enter_result)
  router.query("GET /farms/:id/results", list_results)
}

data Entry is Json, Row {
  id: Id<Results>,
  result: LabResult,
  entered_by: Int,
  received_at: Moment,
  reported_at: Moment,
}

Entry is row_ids.Searchable { skip result }

const entry_columns: sql.Sql = """
  id, reference, revision, farm_id, sampled_on, cells, bacteria, is_withdrawn, changes_farm,
  entered_by, received_at, coalesce(reported_at, received_at) as reported_at
  """

data NewResult is Json {
  reference: Reference,
  revision: Positive = 1,
  farm_id: Int,
  sampled_on: DairyDate,
  cells: Count,
  bacteria: Count,
  is_withdrawn: Bool = false,
  changes_farm: Bool = false,
  reported_at: Moment? = none,
}

// A result that's sent twice is stored once.
fn enter_result(analyst: Analyst, edit tx: Tx, new: NewResult) -> Created<Entry> {
  NewResult {
    reference,
    revision,
    farm_id,
    sampled_on,
    cells,
    bacteria,
    is_withdrawn,
    changes_farm,
    ..,
  } = new

  _ = farms.find(edit tx, farm_id)
  check_dates(sampled_on, new.reported_at)

  added = tx.execute_one<Entry>("""
    insert into {access.writable_results(analyst)}
      (reference, revision, farm_id, sampled_on, cells, bacteria, is_withdrawn, changes_farm,
        entered_by, reported_at)
    values ({reference}, {revision}, {farm_id}, {sampled_on}, {cells}, {bacteria}, {is_withdrawn},
      {changes_farm}, {analyst.id}, {new.reported_at})
    on conflict (reference, revision) do nothing returning {entry_columns}
    """)
  if added is not none {
    check_farm(Naming { revision, farm_id, changes_farm }, tx.all<Naming>("""
      select * from {access.results()} where reference = {reference} order by revision
      """))
  }

  entry = added else row.required(tx.one<Entry>("""
    select {entry_columns} from {access.results()}
    where reference = {reference} and revision = {revision}
    """))

  sent = LabResult {
    reference,
    revision,
    farm_id,
    sampled_on,
    cells,
    bacteria,
    is_withdrawn,
    changes_farm,
  }

  check_repeat(sent, new.reported_at, entry.result, entry.reported_at)
  Created(entry)
}

pub fn check_dates(sampled_on: Date, reported_at: Moment?) {
  if sampled_on > irish_time.today() {
    fail error.bad_request("A sample can't be dated in the future.")
  }

  if reported_at is some(moment) {
    if moment > Clock.now() {
      fail error.bad_request("A result can't be reported in the future.")
    }

    if irish_time.date_of(moment) < sampled_on {
      fail error.bad_request("A result can't be reported before the day of its sample.")
    }
  }
}

// What one revision says of whose sample it is.
pub data Naming is Row { revision: Int, farm_id: Int, changes_farm: Bool }

// A mistyped reference mustn't take another farm's sample, whichever revision arrives first. The
// database has this rule too, but can't say which revision is in the way.
pub fn check_farm(new: Naming, revisions: [Naming]) {
  for other in revisions {
    higher = if other.revision > new.revision { other } else { new }
    if other.farm_id != new.farm_id and not higher.changes_farm {
      fail error.conflict(
        "Revision {other.revision} names farm {other.farm_id}. Check the reference. A sample only changes farm if the higher revision has changes_farm."
      )
    }
  }
}

// A revision that's sent again has to say what the stored one does.
pub fn check_repeat<T: Equal>(sent: T, sent_time: Moment?, stored: T, stored_time: Moment) {
  if stored != sent {
    fail error.conflict("That revision has other values. Send a correction as a higher revision.")
  }

  if sent_time is some(moment) and moment != stored_time {
    fail error.conflict("That revision was reported at another time.")
  }
}

// Every revision of each sample that has ever named this farm, since a correction may move one
// away.
fn concerning(farm_id: Int) -> sql.Rows<Results> {
  access.results().where(
    "reference in (select named.reference from {access.results()} named where named.farm_id = {farm_id})"
  )
}

// An index has all of these, so that `load` needn't visit the table.
const report_columns: sql.Sql = """
  reference, revision, farm_id, sampled_on, cells, bacteria, is_withdrawn, changes_farm,
  coalesce(reported_at, received_at) as reported_at
  """

// It finds the same rows as `concerning`, but only looks up the references of samples that moved.
pub fn load(edit tx: Tx, farm_id: Int) -> List<LabReport> {
  tx.all<LabReport>("""
    select {report_columns} from {access.results()} where farm_id = {farm_id}
    union all
    select {report_columns} from {access.results()}
    where farm_id <> {farm_id}
      and reference = any(array(select moved.reference from {access.moved_samples(farm_id)} moved))
    """)
}

fn list_results(_: QualityStaff, edit tx: Tx, id: Int, paging: Paging) -> Page<Entry> {
  farm = farms.find(edit tx, id)
  entries: sql.Rows<Entry> = "select {entry_columns} from {concerning(farm.id.value)}"
  tx.page<Entry>(entries, "sampled_on, id", paging.page())
}
