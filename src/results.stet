// The laboratory enters each sample's counts of cells and bacteria.
import format { Flat }
import json { Json }
import sql { Row }
import server/db { Page, Tx }
import server/http { Created }
import server/row_ids
import server/verbs { Verbs }
import ./access { Analyst, QualityStaff, Results }
import ./inputs { DairyDate, Paging, Reference }
import ./lab_records { Entry, Measurement, Record }
import ./quality/averages { Count }
import ./quality/history { LabReport }
import ./quality/policy { Positive }

pub fn add_routes(edit router: http.Router<Text>) {
  router.change("POST /results", enter_result)
  router.query("GET /farms/:id/results", list_results)
}

data Counts is Json, Row { cells: Count, bacteria: Count }

Counts is Measurement {
  Table = Results
  Id = row_ids.Id<Results>
  columns = "cells, bacteria"

  fn assignments(self) -> sql.Assign<Results, sql.Everyone> {
    "cells = {@cells}, bacteria = {@bacteria}"
  }

  fn rows() -> sql.Rows<Results> { access.results() }
  fn writable_rows(analyst: Analyst) -> sql.Writable<Results, sql.Everyone> {
    access.writable_results(analyst)
  }
}

pub fn load(edit tx: Tx, farm_id: Int) -> List<LabReport> {
  tx.all<LabReport>("select * from {lab_records.reports_of<Counts, LabReport>(farm_id)} report")
}

data NewResult is Json {
  reference: Reference,
  revision: Positive = 1,
  farm_id: Int,
  sampled_on: DairyDate,
  cells: Count,
  bacteria: Count,
  is_withdrawn: Bool = false,
  changes_farm: Bool = false,
  reported_at: Moment? = none,
}

fn enter_result(analyst: Analyst, edit tx: Tx, new: NewResult) -> Created<Entry<Counts>> {
  NewResult { reference, revision, farm_id, sampled_on, is_withdrawn, changes_farm, .. } = new
  measurement = Flat(Counts { cells: new.cells, bacteria: new.bacteria })
  sent = Record {
    reference,
    revision,
    farm_id,
    sampled_on,
    measurement,
    is_withdrawn,
    changes_farm,
  }

  Created(lab_records.enter(analyst, edit tx, sent, new.reported_at))
}

fn list_results(_: QualityStaff, edit tx: Tx, id: Int, paging: Paging) -> Page<Entry<Counts>> {
  lab_records.list<Counts>(edit tx, id, paging)
}
