// Derives a farm's holds from its tests for antibiotic residues.
import json { Json }
import sql { Row }
import time { Date }
import ./corrections { Revised }
import ./policy { Positive }

pub data ResidueTest is Json, Row {
  reference: Text,
  revision: Positive,
  farm_id: Int,
  sampled_on: Date,
  is_positive: Bool,
  is_withdrawn: Bool,
}

pub ResidueTest is Revised {
  fn reference(self) -> Str { @reference }
  fn revision(self) -> Int { @revision }
  fn farm_id(self) -> Int { @farm_id }
  fn is_withdrawn(self) -> Bool { @is_withdrawn }
}

// A test, and when the laboratory reported it.
pub data ResidueReport is Row { result: ResidueTest, reported_at: Moment }

// These are kept out of FarmRecords, so that no standing can depend on them.
pub data ResidueRecords {
  farm_id: Int,
  joined_on: Date,
  reports: List<ResidueReport>,  // Every revision of each test that has ever named this farm.
}

// Both ends are included, and `reference` is that of the positive test that began it.
pub data Hold { first_day: Date, last_day: Date?, reference: Text }
pub Hold is Json { writes_null = true }

pub fn ResidueRecords.holds(self) -> List<Hold> {
  counted = corrections.counted_for(@farm_id, @reports.map(report => report.result))

  // Without its correction, a test may be from before the farm's history starts.
  holds_from(counted.filter(entry => entry.sampled_on >= @joined_on))
}

fn holds_from(tests: [ResidueTest]) -> List<Hold> {
  positive_days = Set.of(tests.filter(entry => entry.is_positive).map(entry => entry.sampled_on))
  deciding = tests.filter(entry => entry.is_positive or not positive_days.has(entry.sampled_on))

  var holds = List<Hold>()
  for entry in deciding.sorted_by(each => (each.sampled_on, each.reference[..])) {
    if edit holds.last() is some(open) and open.last_day is none {
      if not entry.is_positive { open.last_day = day_before(entry.sampled_on) }
    } else if entry.is_positive {
      holds.push(Hold { first_day: entry.sampled_on, last_day: none, reference: entry.reference })
    }
  }

  holds
}

fn day_before(date: Date) -> Date {
  date.plus_days(-1) else panic("the hold began on an earlier day")
}
