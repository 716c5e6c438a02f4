// The laboratory enters tests for antibiotic residues.
import format { Flat }
import json { Json }
import sql { Row }
import server/db { Page, Tx }
import server/http { Created }
import server/row_ids
import server/verbs { Verbs }
import ./access { Analyst, QualityStaff, ResidueTests }
import ./farms { Farm }
import ./inputs { DairyDate, Paging, Reference }
import ./lab_records { Entry, Measurement, Record }
import ./quality/holds { ResidueRecords, ResidueReport }
import ./quality/policy { Positive }

pub fn add_routes(edit router: http.Router<Text>) {
  router.change("POST /residue-tests", enter_test)
  router.query("GET /farms/:id/residue-tests", list_tests)
}

data Residue is Json, Row { is_positive: Bool }

Residue is Measurement {
  Table = ResidueTests
  Id = row_ids.Id<ResidueTests>
  columns = "is_positive"
  fn assignments(self) -> sql.Assign<ResidueTests, sql.Everyone> { "is_positive = {@is_positive}" }
  fn rows() -> sql.Rows<ResidueTests> { access.residue_tests() }
  fn writable_rows(analyst: Analyst) -> sql.Writable<ResidueTests, sql.Everyone> {
    access.writable_residue_tests(analyst)
  }
}

// Negatives alone hold nothing, so they aren't worth reading unless a positive has named the farm.
pub fn load_if_ever_positive(edit tx: Tx, farm: Farm) -> ResidueRecords {
  farm_id = farm.id.value
  reports = tx.all<ResidueReport>("""
    select * from {lab_records.reports_of<Residue, ResidueReport>(farm_id)} report
    where exists (
      select 1 from {access.residue_tests()} found
      where found.farm_id = {farm_id} and found.is_positive)
    """)
  ResidueRecords { farm_id, joined_on: farm.joined_on, reports }
}

data NewTest is Json {
  reference: Reference,
  revision: Positive = 1,
  farm_id: Int,
  sampled_on: DairyDate,
  is_positive: Bool,
  is_withdrawn: Bool = false,
  changes_farm: Bool = false,
  reported_at: Moment? = none,
}

fn enter_test(analyst: Analyst, edit tx: Tx, new: NewTest) -> Created<Entry<Residue>> {
  NewTest { reference, revision, farm_id, sampled_on, is_withdrawn, changes_farm, .. } = new
  measurement = Flat(Residue { is_positive: new.is_positive })
  sent = Record {
    reference,
    revision,
    farm_id,
    sampled_on,
    measurement,
    is_withdrawn,
    changes_farm,
  }

  Created(lab_records.enter(analyst, edit tx, sent, new.reported_at))
}

fn list_tests(_: QualityStaff, edit tx: Tx, id: Int, paging: Paging) -> Page<Entry<Residue>> {
  lab_records.list<Residue>(edit tx, id, paging)
}
