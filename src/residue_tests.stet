// The laboratory enters tests for antibiotic residues, and corrects them as it does its results.
import json { Json }
import sql { Row }
import server/db { Page, Tx }
import server/http { Created }
import server/row
import server/row_ids { Id }
import server/verbs { Verbs }
import ./access { Analyst, QualityStaff, ResidueTests }
import ./farms { Farm }
import ./inputs { DairyDate, Paging, Reference }
import ./quality/holds { ResidueRecords, ResidueReport, ResidueTest }
import ./quality/policy { Positive }
import ./results { Naming }

pub fn add_routes(edit router: http.Router<Text>) {
  router.change("POST /residue-tests", enter_test)
  router.query("GET /farms/:id/residue-tests", list_tests)
}

data Entry is Json, Row {
  id: Id<ResidueTests>,
  result: ResidueTest,
  entered_by: Int,
  received_at: Moment,
  reported_at: Moment,
}

Entry is row_ids.Searchable { skip result }

const entry_columns: sql.Sql = """
  id, reference, revision, farm_id, sampled_on, is_positive, is_withdrawn, changes_farm,
  entered_by, received_at, coalesce(reported_at, received_at) as reported_at
  """

data NewTest is Json {
  reference: Reference,
  revision: Positive = 1,
  farm_id: Int,
  sampled_on: DairyDate,
  is_positive: Bool,
  is_withdrawn: Bool = false,
  changes_farm: Bool = false,
  reported_at: Moment? = none,
}

// A test that's sent twice is stored once.
fn enter_test(analyst: Analyst, edit tx: Tx, new: NewTest) -> Created<Entry> {
  NewTest {
    reference,
    revision,
    farm_id,
    sampled_on,
    is_positive,
    is_withdrawn,
    changes_farm,
    ..,
  } = new

  _ = farms.find(edit tx, farm_id)
  results.check_dates(sampled_on, new.reported_at)

  added = tx.execute_one<Entry>("""
    insert into {access.writable_residue_tests(analyst)}
      (reference, revision, farm_id, sampled_on, is_positive, is_withdrawn, changes_farm,
        entered_by, reported_at)
    values ({reference}, {revision}, {farm_id}, {sampled_on}, {is_positive}, {is_withdrawn},
      {changes_farm}, {analyst.id}, {new.reported_at})
    on conflict (reference, revision) do nothing returning {entry_columns}
    """)
  if added is not none {
    results.check_farm(Naming { revision, farm_id, changes_farm }, tx.all<Naming>("""
      select * from {access.residue_tests()} where reference = {reference} order by revision
      """))
  }

  entry = added else row.required(tx.one<Entry>("""
    select {entry_columns} from {access.residue_tests()}
    where reference = {reference} and revision = {revision}
    """))

  sent = ResidueTest {
    reference,
    revision,
    farm_id,
    sampled_on,
    is_positive,
    is_withdrawn,
    changes_farm,
  }

  results.check_repeat(sent, new.reported_at, entry.result, entry.reported_at)
  Created(entry)
}

// Every revision of each test that has ever named this farm, since a correction may move one away.
fn concerning(farm_id: Int) -> sql.Rows<ResidueTests> {
  access.residue_tests().where("""
    reference in
      (select named.reference from {access.residue_tests()} named where named.farm_id = {farm_id})
    """)
}

// An index has all of these, so that `load` needn't visit the table.
const report_columns: sql.Sql = """
  reference, revision, farm_id, sampled_on, is_positive, is_withdrawn, changes_farm,
  coalesce(reported_at, received_at) as reported_at
  """

// This finds tests as `results.load` does results. But it finds none if no positive has ever named
// the farm, since negatives alone hold nothing.
pub fn load(edit tx: Tx, farm: Farm) -> ResidueRecords {
  farm_id = farm.id.value
  reports = tx.all<ResidueReport>("""
    select * from (
      select {report_columns} from {access.residue_tests()} where farm_id = {farm_id}
      union all
      select {report_columns} from {access.residue_tests()}
      where farm_id <> {farm_id}
        and reference = any(array(select moved.reference from {access.moved_samples(farm_id)} moved))
    ) report
    where exists (
      select 1 from {access.residue_tests()} found
      where found.farm_id = {farm_id} and found.is_positive)
    """)
  ResidueRecords { farm_id, joined_on: farm.joined_on, reports }
}

fn list_tests(_: QualityStaff, edit tx: Tx, id: Int, paging: Paging) -> Page<Entry> {
  farm = farms.find(edit tx, id)
  entries: sql.Rows<Entry> = "select {entry_columns} from {concerning(farm.id.value)}"
  tx.page<Entry>(entries, "sampled_on, id", paging.page())
}
