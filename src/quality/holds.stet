// Derives a farm's holds from its tests for antibiotic residues.
import json { Json }
import sql { Row }
import time { Date }
import ./corrections { Revised }
import ./history { DayAsOf }
import ./policy { Positive }

pub data ResidueTest is Json, Row {
  reference: Text,
  revision: Positive,
  farm_id: Int,
  sampled_on: Date,
  is_positive: Bool,
  is_withdrawn: Bool,
}

pub ResidueTest is Revised {
  fn reference(self) -> Str { @reference }
  fn revision(self) -> Int { @revision }
  fn farm_id(self) -> Int { @farm_id }
  fn is_withdrawn(self) -> Bool { @is_withdrawn }
}

// A test, and when the laboratory reported it.
pub data ResidueReport is Row { result: ResidueTest, reported_at: Moment }

// These are kept out of FarmRecords, so that no standing can depend on them.
pub data ResidueRecords {
  farm_id: Int,
  joined_on: Date,
  reports: List<ResidueReport>,  // Every revision of each test that has ever named this farm.
}

// Both ends are included, and `reference` is that of the positive test that began it.
pub data Hold { first_day: Date, last_day: Date?, reference: Text }
pub Hold is Json { writes_null = true }

pub fn is_held(holds: [Hold], date: Date) -> Bool {
  claim result == is_in_a_hold(holds, date)

  holds.any(hold => hold.first_day <= date and date <= (hold.last_day else date))
}

pub fn ResidueRecords.holds(self) -> List<Hold> {
  claim every date: Date { is_in_a_hold(result, date) == @is_held_on(date) }

  counted = corrections.counted_for(@farm_id, @reports.map(report => report.result))

  // Without its correction, a test may be from before the farm's history starts.
  holds_from(counted.filter(entry => entry.sampled_on >= @joined_on))
}

fn holds_from(tests: [ResidueTest]) -> List<Hold> {
  positive_days = Set.of(tests.filter(entry => entry.is_positive).map(entry => entry.sampled_on))
  deciding = tests.filter(entry => entry.is_positive or not positive_days.has(entry.sampled_on))

  var holds = List<Hold>()
  for entry in deciding.sorted_by(each => (each.sampled_on, each.reference[..])) {
    if edit holds.last() is some(open) and open.last_day is none {
      if not entry.is_positive { open.last_day = day_before(entry.sampled_on) }
    } else if entry.is_positive {
      holds.push(Hold { first_day: entry.sampled_on, last_day: none, reference: entry.reference })
    }
  }

  holds
}

fn day_before(date: Date) -> Date {
  date.plus_days(-1) else panic("the hold began on an earlier day")
}

// A farm is held just if its latest day with a test had a positive. Looking for that test is far
// quicker than deriving all of the holds again for each pickup.
pub fn ResidueRecords.held_as_of(self, days: [DayAsOf]) -> List<Bool> {
  claim result == days.map(day => @is_held_as_of(day.date, day.moment))

  revisions = @reports.group_by(report => report.result.reference)
  in_order = @reports
    .filter(report => @could_count(report.result))
    .sorted_by(report => (report.result.sampled_on, report.result.is_positive))
  days.map(day => {
    latest = in_order.last_where(report => report.was_known(day, revisions))
    latest is some(report) and report.result.is_positive
  })
}

fn ResidueRecords.could_count(self, entry: ResidueTest) -> Bool {
  entry.farm_id == @farm_id and not entry.is_withdrawn and entry.sampled_on >= @joined_on
}

type ByReference = Map<Text, List<ResidueReport>>

// It had been taken and reported, and no correction of it had been.
fn ResidueReport.was_known(self, day: DayAsOf, revisions: ByReference) -> Bool {
  @result.sampled_on <= day.date
    and @reported_at <= day.moment
    and not revisions[@result.reference].any(
      other => other.result.revision > @result.revision and other.reported_at <= day.moment
    )
}

// ## What the tests mean

pub spec fn ResidueRecords.is_held_on(self, date: Date) -> Bool { is_uncleared(@counted(), date) }

// The same, had no test been reported after that moment.
pub spec fn ResidueRecords.is_held_as_of(self, date: Date, moment: Moment) -> Bool {
  in_time = @reports.filter(report => report.reported_at <= moment)
  ResidueRecords { ..self, reports: in_time }.is_held_on(date)
}

pub spec fn ResidueRecords.tests(self) -> [ResidueTest] { @reports.map(report => report.result) }

pub spec fn ResidueRecords.counted(self) -> [ResidueTest] {
  corrections.counted(@farm_id, @tests()).filter(entry => entry.sampled_on >= @joined_on)
}

// By this date there has been a positive test, and no clear day since.
pub spec fn is_uncleared(tests: [ResidueTest], date: Date) -> Bool {
  any found in tests {
    found.is_positive and found.sampled_on <= date and every later in tests {
      if found.sampled_on < later.sampled_on <= date { not is_clear(later, tests) }
    }
  }
}

// It's negative, and its day has no positive.
pub spec fn is_clear(entry: ResidueTest, tests: [ResidueTest]) -> Bool {
  not entry.is_positive and every other in tests {
    if other.sampled_on == entry.sampled_on { not other.is_positive }
  }
}

pub spec fn is_in_a_hold(holds: [Hold], date: Date) -> Bool {
  any hold in holds {
    hold.first_day <= date and (if hold.last_day is some(last) { date <= last })
  }
}
