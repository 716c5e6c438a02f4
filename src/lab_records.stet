// What results and residue tests have in common. The laboratory corrects either by entering another
// revision, so no row is ever changed or deleted.
import error
import format { Flat }
import json { Json }
import sql { Named, Row }
import time { Date }
import server/db { Page, Tx }
import server/row
import server/row_ids
import ./access { Analyst }
import ./farms
import ./inputs { Paging }
import ./irish_time
import ./quality/policy { Positive }

// The fields that only one kind of record has, and where that kind is stored.
pub trait Measurement: Copy + Equal + Owned + Json + Row {
  type Table: Named
  type Id: Copy + Owned + Json + Row + row_ids.Searchable
  const columns: sql.Sql
  assignments(self) -> sql.Assign<Self.Table, sql.Everyone>
  rows() -> sql.Rows<Self.Table>
  writable_rows(analyst: Analyst) -> sql.Writable<Self.Table, sql.Everyone>
}

// One revision. Each route has its own type for the body that this is made from, since reading a
// `Flat` would change which of several wrong fields a 400 names.
pub data Record<M> {
  reference: Text,
  revision: Positive,
  farm_id: Int,
  sampled_on: Date,
  measurement: Flat<M>,
  is_withdrawn: Bool,
  changes_farm: Bool,
}

pub Record<M: Json + Row> is Json, Row

pub data Entry<M: Measurement> {
  id: M.Id,
  result: Record<M>,
  entered_by: Int,
  received_at: Moment,
  reported_at: Moment,
}

pub Entry<M> is Json, Row

pub Entry<M> is row_ids.Searchable { skip result }

// Each table has an index with these and its measurement's, so that `reports_of` needn't visit it.
const report_columns: sql.Sql = """
  reference, revision, farm_id, sampled_on, is_withdrawn,
  coalesce(reported_at, received_at) as reported_at
  """

const entry_columns: sql.Sql = "id, {report_columns}, changes_farm, entered_by, received_at"

// A revision that's sent twice is stored once.
pub fn enter<M: Measurement>(
  analyst: Analyst,
  edit tx: Tx,
  sent: Record<M>,
  reported_at: Moment?,
) -> Entry<M> {
  Record { reference, revision, farm_id, sampled_on, measurement, is_withdrawn, changes_farm } =
    sent
  _ = farms.find(edit tx, farm_id)
  check_dates(sampled_on, reported_at)

  added = tx.execute_one<Entry<M>>("""
    insert into {M.writable_rows(analyst)}
    set reference = {reference}, revision = {revision}, farm_id = {farm_id},
      sampled_on = {sampled_on}, is_withdrawn = {is_withdrawn}, changes_farm = {changes_farm},
      entered_by = {analyst.id}, reported_at = {reported_at}, {measurement.value.assignments()}
    on conflict (reference, revision) do nothing returning {entry_columns}, {M.columns}
    """)
  if added is some(entry) {
    check_farm(Naming { revision, farm_id, changes_farm }, tx.all<Naming>("""
      select * from {M.rows()} where reference = {reference} order by revision
      """))
    return entry
  }

  stored = row.required(tx.one<Entry<M>>("""
    select {entry_columns}, {M.columns} from {M.rows()}
    where reference = {reference} and revision = {revision}
    """))
  check_repeat(sent, reported_at, stored)
  stored
}

fn check_dates(sampled_on: Date, reported_at: Moment?) {
  if sampled_on > irish_time.today() {
    fail error.bad_request("A sample can't be dated in the future.")
  }

  if reported_at is some(moment) {
    if moment > Clock.now() {
      fail error.bad_request("A result can't be reported in the future.")
    }

    if irish_time.date_of(moment) < sampled_on {
      fail error.bad_request("A result can't be reported before the day of its sample.")
    }
  }
}

// What one revision says of whose sample it is.
data Naming is Row { revision: Int, farm_id: Int, changes_farm: Bool }

// A mistyped reference mustn't take another farm's sample, whichever revision arrives first. The
// database has this rule too, but can't say which revision is in the way.
fn check_farm(new: Naming, revisions: [Naming]) {
  for other in revisions {
    higher = if other.revision > new.revision { other } else { new }
    if other.farm_id != new.farm_id and not higher.changes_farm {
      fail error.conflict(
        "Revision {other.revision} names farm {other.farm_id}. Check the reference. A sample only changes farm if the higher revision has changes_farm."
      )
    }
  }
}

// A revision that's sent again has to say what the stored one does.
fn check_repeat<M: Measurement>(sent: Record<M>, reported_at: Moment?, stored: Entry<M>) {
  if stored.result != sent {
    fail error.conflict("That revision has other values. Send a correction as a higher revision.")
  }

  if reported_at is some(moment) and moment != stored.reported_at {
    fail error.conflict("That revision was reported at another time.")
  }
}

// Every revision of each sample that has ever named this farm, since a correction may move one
// away.
pub fn list<M: Measurement>(edit tx: Tx, id: Int, paging: Paging) -> Page<Entry<M>> {
  farm = farms.find(edit tx, id)
  concerning = M.rows().where(
    "reference in (select named.reference from {M.rows()} named where named.farm_id = {farm.id})"
  )
  entries: sql.Rows<Entry<M>> = "select {entry_columns}, {M.columns} from {concerning}"
  tx.page<Entry<M>>(entries, "sampled_on, id", paging.page())
}

// The same revisions as `list` has, but this only looks up the references of samples that moved.
pub fn reports_of<M: Measurement, R: Row + record of Row>(farm_id: Int) -> sql.Rows<R> {
  """
    select {report_columns}, {M.columns} from {M.rows()} where farm_id = {farm_id}
    union all
    select {report_columns}, {M.columns} from {M.rows()}
    where farm_id <> {farm_id}
      and reference = any(array(select moved.reference from {access.moved_samples(farm_id)} moved))
    """
}
