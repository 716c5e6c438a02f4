// A farm's tests for antibiotic residues, and which of them count. Each part answers one question
// from those, in code that's proved to agree with a spec function:
// - days: which days are held. `holds` and `covers_day` agree with `is_day_held`.
// - milk: which milk is held. `held_milk` and `covers_milk` agree with `is_milk_held`.
// - known: what was known at the time. `were_holds_known` agrees with `was_hold_known`.
part holds/days, holds/milk, holds/known

import json { Json }
import sql { Row }
import time { Date }
import ./corrections { Revised, has_distinct_revisions }
import ./history { DayAsOf }
import ./policy { Positive }

pub data ResidueTest is Row {
  reference: Text,
  revision: Positive,
  farm_id: Int,
  sampled_on: Date,
  is_positive: Bool,
  is_withdrawn: Bool,
}

pub ResidueTest is Revised {
  fn reference(self) -> Str { @reference }
  fn revision(self) -> Int { @revision }
  fn farm_id(self) -> Int { @farm_id }
  fn is_withdrawn(self) -> Bool { @is_withdrawn }
}

// A test, and when the laboratory reported it.
pub data ResidueReport is Row { result: ResidueTest, reported_at: Moment }

// These are kept out of FarmRecords, so that no standing can depend on them.
pub data ResidueRecords {
  farm_id: Int,
  joined_on: Date,
  reports: List<ResidueReport>,  // Every revision that could bear on this farm's holds.
}

fn ResidueRecords.tests_that_count(self) -> List<ResidueTest> {
  claim result == @counted()

  counted = corrections.counted_for(@farm_id, @reports.map(report => report.result))

  // Without its correction, a test may be from before the farm's history starts.
  counted.filter(entry => entry.sampled_on >= @joined_on)
}

// ## What the records mean

pub spec fn ResidueRecords.tests(self) -> [ResidueTest] { @reports.map(report => report.result) }

pub spec fn ResidueRecords.counted(self) -> [ResidueTest] {
  corrections.counted(@farm_id, @tests()).filter(entry => entry.sampled_on >= @joined_on)
}
