// Derives a farm's holds from its tests for antibiotic residues.
import json { Json }
import sql { Row }
import time { Date }
import ./corrections { Revised, has_distinct_revisions }
import ./history { DayAsOf }
import ./policy { Positive }

pub data ResidueTest is Row {
  reference: Text,
  revision: Positive,
  farm_id: Int,
  sampled_on: Date,
  is_positive: Bool,
  is_withdrawn: Bool,
}

pub ResidueTest is Revised {
  fn reference(self) -> Str { @reference }
  fn revision(self) -> Int { @revision }
  fn farm_id(self) -> Int { @farm_id }
  fn is_withdrawn(self) -> Bool { @is_withdrawn }
}

// A test, and when the laboratory reported it.
pub data ResidueReport is Row { result: ResidueTest, reported_at: Moment }

// These are kept out of FarmRecords, so that no standing can depend on them.
pub data ResidueRecords {
  farm_id: Int,
  joined_on: Date,
  reports: List<ResidueReport>,  // Every revision that could bear on this farm's holds.
}

// Both ends are included, and `reference` is that of the positive test that began it.
pub data Hold { first_day: Date, last_day: Date?, reference: Text }
pub Hold is Json { writes_null = true }

pub fn is_held(holds: [Hold], date: Date) -> Bool {
  claim result == is_in_a_hold(holds, date)

  holds.any(hold => hold.first_day <= date and date <= (hold.last_day else date))
}

pub fn ResidueRecords.holds(self) -> List<Hold> {
  claim every date: Date { is_in_a_hold(result, date) == @is_held_on(date) }

  holds_from(@tests_that_count())
}

fn ResidueRecords.tests_that_count(self) -> List<ResidueTest> {
  claim result == @counted()

  counted = corrections.counted_for(@farm_id, @reports.map(report => report.result))

  // Without its correction, a test may be from before the farm's history starts.
  counted.filter(entry => entry.sampled_on >= @joined_on)
}

fn holds_from(tests: [ResidueTest]) -> List<Hold> {
  claim every date: Date { is_in_a_hold(result, date) == is_uncleared(tests, date) }

  positive_days = Set.of(tests.filter(entry => entry.is_positive).map(entry => entry.sampled_on))
  deciding = tests.filter(entry => entry.is_positive or not positive_days.has(entry.sampled_on))
  in_order = deciding.sorted_by(entry => (entry.sampled_on, entry.reference[..]))
  prove every entry in tests {
    if entry.is_positive or is_clear(entry, tests) { in_order.has(entry) }
  }

  prove every entry in in_order {
    tests.has(entry) and (entry.is_positive or is_clear(entry, tests))
  }

  prove every i in 0..in_order.size {
    every j in 0..i { in_order[j].sampled_on <= in_order[i].sampled_on }
  }

  prove every entry in tests {
    any other in in_order { other.sampled_on == entry.sampled_on }
  }

  var holds = List<Hold>()
  for at, entry in in_order {
    // The holds are right up to the day of the next test.
    invariant every date: Date {
      if at == in_order.size or date < in_order[at].sampled_on {
        is_in_a_hold(holds, date) == is_uncleared(tests, date)
      }
    }

    invariant if at < in_order.size { are_settled_by(holds, in_order[at].sampled_on) }

    apply(entry, edit holds)
    prove every date: Date {
      if entry.sampled_on <= date
          and (at + 1 == in_order.size or date < in_order[at + 1].sampled_on) {
        is_uncleared(tests, date) == entry.is_positive
      }
    } by {
      latest_test_decides(tests, entry, date)
    }
  }

  holds
}

// Starts or ends a hold, if the test calls for that.
fn apply(entry: ResidueTest, edit holds: List<Hold>) {
  proved require are_settled_by(holds, entry.sampled_on)
  claim are_settled_by(holds, entry.sampled_on)
  claim every date: Date {
    is_in_a_hold(holds, date)
      == if date < entry.sampled_on { is_in_a_hold(old holds, date) } else { entry.is_positive }
  }

  if edit holds.last() is some(open) and open.last_day is none {
    if not entry.is_positive { open.last_day = day_before(entry.sampled_on) }
  } else if entry.is_positive {
    holds.push(Hold { first_day: entry.sampled_on, last_day: none, reference: entry.reference })
  }
}

fn day_before(date: Date) -> Date {
  date.plus_days(-1) else panic("the hold began on an earlier day")
}

// A hold ends before the day of its negative, but that test may be of later milk than a pickup's.
// So the reports treat that day's milk as held too, until one of its negatives is reported.
pub type HeldMilk { pub readonly holds: List<Hold>, negatives: Map<Date, List<ResidueReport>> }

pub fn ResidueRecords.held_milk(self) -> HeldMilk {
  claim every date: Date { is_in_a_hold(result.holds, date) == @is_held_on(date) }
  claim every date: Date {
    every moment: Moment { result.has(date, moment) == @is_milk_held(date, moment) }
  }

  tests = @tests_that_count()
  negatives = Set.of(tests.filter(entry => not entry.is_positive))
  reports = @reports.filter(report => negatives.has(report.result))
  prove every report in @reports { negatives.has(report.result) == @counts_as_negative(report) }
  by_day = reports.group_by(report => report.result.sampled_on)
  prove every report in @reports {
    if @counts_as_negative(report) {
      by_day.get(report.result.sampled_on) is some(found) and found.has(report)
    }
  }

  prove every date: Date {
    if by_day.get(date) is some(found) {
      every report in found {
        @reports.has(report) and @counts_as_negative(report) and report.result.sampled_on == date
      }
    }
  }

  HeldMilk { holds: holds_from(tests), negatives: by_day }
}

pub fn HeldMilk.has(self, date: Date, collected_at: Moment) -> Bool {
  if is_held(@holds, date) { return true }

  is_cleared = @negatives.get(date) is some(reports)
    and reports.any(report => report.reported_at <= collected_at)
  not is_cleared and date.plus_days(-1) is some(eve) and is_held(@holds, eve)
}

// A farm is held just if its latest day with a test had a positive. Looking for that test is far
// quicker than deriving all of the holds again for each pickup.
pub fn ResidueRecords.held_as_of(self, days: [DayAsOf]) -> List<Bool> {
  claim result == days.map(day => @is_held_as_of(day.date, day.moment))

  revisions = @reports.group_by(report => report.result.reference)

  // A day's positives sort after its negatives, so a search from the end meets them first.
  in_order = @reports
    .filter(report => @could_count(report.result))
    .sorted_by(report => (report.result.sampled_on, report.result.is_positive))
  days.map(day => @was_held(day, in_order, revisions))
}

type ByReference = Map<Text, List<ResidueReport>>

fn ResidueRecords.was_held(
  self,
  day: DayAsOf,
  in_order: [ResidueReport],
  revisions: ByReference,
) -> Bool {
  proved require @is_grouped_as(revisions)
  proved require every report in in_order { @reports.has(report) and @could_count(report.result) }
  proved require every report in @reports {
    if @could_count(report.result) { in_order.has(report) }
  }

  proved require every i in 0..in_order.size {
    every j in 0..i { is_no_later(in_order[j].result, in_order[i].result) }
  }

  claim result == @is_held_as_of(day.date, day.moment)

  spec known = ResidueRecords {
    ..self,
    reports: @reports.filter(report => report.reported_at <= day.moment),
  }

  prove every entry in known.counted() {
    not corrections.is_superseded(entry, known.tests())
      and any report in in_order { report.result == entry and report.reported_at <= day.moment }
  }

  prove every report in @reports {
    if report.reported_at <= day.moment { known.tests().has(report.result) }
  }

  for at, report in reverse in_order {
    invariant every i in at..in_order.size {
      in_order[i].result.sampled_on > day.date
        or in_order[i].reported_at > day.moment
        or corrections.is_superseded(in_order[i].result, known.tests())
    }

    entry = report.result
    if entry.sampled_on > day.date or report.reported_at > day.moment { continue }

    was_corrected = revisions[entry.reference].any(
      other => other.result.revision > entry.revision and other.reported_at <= day.moment
    )
    prove every other in revisions[entry.reference] {
      @reports.has(other) and other.result.reference == entry.reference
    }

    prove was_corrected == corrections.is_superseded(entry, known.tests())
    if was_corrected { continue }

    prove known.tests().has(entry)
    proof latest_test_decides(known.counted(), entry, day.date)
    return entry.is_positive
  }

  false
}

fn ResidueRecords.could_count(self, entry: ResidueTest) -> Bool {
  entry.farm_id == @farm_id and not entry.is_withdrawn and entry.sampled_on >= @joined_on
}

// Nothing in a farm's holds depends on when its tests were reported, or on their order.
pub proof fn holds_ignore_arrival_order(records: ResidueRecords, reports: List<ResidueReport>) {
  require is_permutation(records.tests(), reports.map(report => report.result))
  require has_distinct_revisions(records.tests())

  spec reordered = ResidueRecords { ..records, reports }
  claim if records.holds() returns a and reordered.holds() returns b { a == b }

  corrections.arrival_order_is_ignored(records.farm_id, records.tests(), reordered.tests())
}

// No wait is long enough to free a farm, and no retest of the same day's milk does.
pub proof fn only_a_later_negative_frees_a_farm(
  records: ResidueRecords,
  found: ResidueTest,
  date: Date,
) {
  require records.tests().has(found), corrections.counts(found, records.farm_id, records.tests())
  require found.is_positive, records.joined_on <= found.sampled_on <= date
  claim records.is_held_on(date) or any entry in records.counted() {
    not entry.is_positive and found.sampled_on < entry.sampled_on <= date
  }
}

// No farm loses its collection over a neighbor's positive, or one that was taken back.
pub proof fn a_hold_needs_the_farms_own_positive(records: ResidueRecords, date: Date) {
  require records.is_held_on(date)
  claim any entry in records.tests() {
    entry.is_positive
      and entry.sampled_on <= date
      and entry.farm_id == records.farm_id
      and not entry.is_withdrawn
      and not corrections.is_superseded(entry, records.tests())
  }
}

// A negative never clears milk that was collected on its own day, before it was reported.
pub proof fn a_later_report_clears_no_milk(
  records: ResidueRecords,
  found: ResidueTest,
  date: Date,
  moment: Moment,
) {
  require records.counted().has(found), found.is_positive, found.sampled_on <= date
  require every report in records.reports {
    if records.counts_as_negative(report) and found.sampled_on < report.result.sampled_on <= date {
      report.result.sampled_on == date and report.reported_at > moment
    }
  }

  claim records.is_milk_held(date, moment)

  counted_tests_were_reported(records)
  prove every later in records.counted() {
    if found.sampled_on < later.sampled_on < date { later.is_positive }
  }

  if found.sampled_on < date {
    prove date.plus_days(-1) is not none
    if date.plus_days(-1) is some(eve) {
      prove found.sampled_on <= eve < date
      prove records.is_held_on(eve)
      prove not records.has_negative_by(date, moment)
    }
  } else {
    prove records.is_held_on(date)
  }
}

// Milk is only held outside a hold if a test was reported after it was collected.
pub proof fn timely_tests_hold_no_more_milk(records: ResidueRecords, date: Date, moment: Moment) {
  require records.reports.all(report => report.reported_at <= moment)
  claim records.is_milk_held(date, moment) == records.is_held_on(date)

  counted_tests_were_reported(records)
  if date.plus_days(-1) is some(eve) and not records.has_negative_by(date, moment) {
    prove eve < date
    prove every later in records.counted() {
      if eve < later.sampled_on <= date { later.sampled_on == date }
    }

    prove every later in records.counted() {
      if eve < later.sampled_on <= date { later.is_positive }
    }
  }
}

// ## What the tests mean

pub spec fn ResidueRecords.is_held_on(self, date: Date) -> Bool { is_uncleared(@counted(), date) }

// The same, had no test been reported after that moment.
pub spec fn ResidueRecords.is_held_as_of(self, date: Date, moment: Moment) -> Bool {
  in_time = @reports.filter(report => report.reported_at <= moment)
  ResidueRecords { ..self, reports: in_time }.is_held_on(date)
}

// Whether the reports treat milk that was collected at that moment of that day as held.
pub spec fn ResidueRecords.is_milk_held(self, date: Date, moment: Moment) -> Bool {
  @is_held_on(date)
    or (date.plus_days(-1) is some(eve) and @is_held_on(eve) and not @has_negative_by(date, moment))
}

pub spec fn ResidueRecords.has_negative_by(self, date: Date, moment: Moment) -> Bool {
  any report in @reports {
    @counts_as_negative(report)
      and report.result.sampled_on == date
      and report.reported_at <= moment
  }
}

pub spec fn ResidueRecords.counts_as_negative(self, report: ResidueReport) -> Bool {
  not report.result.is_positive and @counted().has(report.result)
}

pub spec fn ResidueRecords.tests(self) -> [ResidueTest] { @reports.map(report => report.result) }

pub spec fn ResidueRecords.counted(self) -> [ResidueTest] {
  corrections.counted(@farm_id, @tests()).filter(entry => entry.sampled_on >= @joined_on)
}

// By this date there has been a positive test, and no clear day since.
pub spec fn is_uncleared(tests: [ResidueTest], date: Date) -> Bool {
  any found in tests {
    found.is_positive and found.sampled_on <= date and every later in tests {
      if found.sampled_on < later.sampled_on <= date { not is_clear(later, tests) }
    }
  }
}

// It's negative, and its day has no positive.
pub spec fn is_clear(entry: ResidueTest, tests: [ResidueTest]) -> Bool {
  not entry.is_positive and every other in tests {
    if other.sampled_on == entry.sampled_on { not other.is_positive }
  }
}

pub spec fn is_in_a_hold(holds: [Hold], date: Date) -> Bool {
  any hold in holds {
    hold.first_day <= date and (if hold.last_day is some(last) { date <= last })
  }
}

// ## The proofs

// No hold starts or ends after this date, and only the last may still go on.
spec fn are_settled_by(holds: [Hold], date: Date) -> Bool {
  every at, hold in holds {
    hold.first_day <= date
      and if hold.last_day is some(last) { last < date } else { at == holds.size - 1 }
  }
}

// By day, with a day's positives after its negatives.
spec fn is_no_later(a: ResidueTest, b: ResidueTest) -> Bool {
  a.sampled_on < b.sampled_on
    or (a.sampled_on == b.sampled_on and (b.is_positive or not a.is_positive))
}

proof fn latest_test_decides(tests: [ResidueTest], latest: ResidueTest, date: Date) {
  require tests.has(latest), latest.sampled_on <= date
  require every entry in tests {
    if entry.sampled_on <= date { is_no_later(entry, latest) }
  }

  claim is_uncleared(tests, date) == latest.is_positive
}

spec fn ResidueRecords.is_grouped_as(self, revisions: ByReference) -> Bool {
  every report in @reports {
    revisions.get(report.result.reference)
      == @reports.filter(other => other.result.reference == report.result.reference)
  }
}

proof fn counted_tests_were_reported(records: ResidueRecords) {
  claim every entry in records.counted() {
    any report in records.reports { report.result == entry }
  }
}
