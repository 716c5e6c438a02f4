// Which milk is held? The reports of stopped pickups and of spoiled loads go by this.
part of holds

// A hold ends before the day of its negative, but that test may be of later milk than a pickup's.
// So the reports treat that day's milk as held too, until one of its negatives is reported.
pub type HeldMilk { pub readonly holds: List<Hold>, negatives: Map<Date, List<ResidueReport>> }

pub fn ResidueRecords.held_milk(self) -> HeldMilk {
  claim every date: Date { is_in_a_hold(result.holds, date) == @is_day_held(date) }
  claim every date: Date {
    every moment: Moment {
      result.covers_milk(date, moment) == @is_milk_held(date, moment)
    }
  }

  tests = @tests_that_count()
  negatives = Set.of(tests.filter(entry => not entry.is_positive))
  reports = @reports.filter(report => negatives.has(report.result))
  prove every report in @reports { negatives.has(report.result) == @counts_as_negative(report) }
  by_day = reports.group_by(report => report.result.sampled_on)
  prove every report in @reports {
    if @counts_as_negative(report) {
      by_day.get(report.result.sampled_on) is some(found) and found.has(report)
    }
  }

  prove every date: Date {
    if by_day.get(date) is some(found) {
      every report in found {
        @reports.has(report) and @counts_as_negative(report) and report.result.sampled_on == date
      }
    }
  }

  HeldMilk { holds: holds_from(tests), negatives: by_day }
}

pub fn HeldMilk.covers_milk(self, date: Date, collected_at: Moment) -> Bool {
  if covers_day(@holds, date) { return true }

  is_cleared = @negatives.get(date) is some(reports)
    and reports.any(report => report.reported_at <= collected_at)
  not is_cleared and date.plus_days(-1) is some(eve) and covers_day(@holds, eve)
}

// A negative never clears milk that was collected on its own day, before it was reported.
pub proof fn a_later_report_clears_no_milk(
  records: ResidueRecords,
  found: ResidueTest,
  date: Date,
  moment: Moment,
) {
  require records.counted().has(found), found.is_positive, found.sampled_on <= date
  require every report in records.reports {
    if records.counts_as_negative(report) and found.sampled_on < report.result.sampled_on <= date {
      report.result.sampled_on == date and report.reported_at > moment
    }
  }

  claim records.is_milk_held(date, moment)

  counted_tests_were_reported(records)
  prove every later in records.counted() {
    if found.sampled_on < later.sampled_on < date { later.is_positive }
  }

  if found.sampled_on < date {
    if date.plus_days(-1) is some(eve) { prove found.sampled_on <= eve < date }
  }
}

// Milk is only held outside a hold if a test was reported after it was collected.
pub proof fn timely_tests_hold_no_more_milk(records: ResidueRecords, date: Date, moment: Moment) {
  require records.reports.all(report => report.reported_at <= moment)
  claim records.is_milk_held(date, moment) == records.is_day_held(date)

  counted_tests_were_reported(records)
  if date.plus_days(-1) is some(eve) and not records.has_negative_by(date, moment) {
    prove eve < date
    prove every later in records.counted() {
      if eve < later.sampled_on <= date { later.sampled_on == date }
    }

    prove every later in records.counted() {
      if eve < later.sampled_on <= date { later.is_positive }
    }
  }
}

// ## What it means

// Whether the reports treat milk that was collected at that moment of that day as held.
pub spec fn ResidueRecords.is_milk_held(self, date: Date, moment: Moment) -> Bool {
  @is_day_held(date)
    or (date.plus_days(-1) is some(eve)
      and @is_day_held(eve)
      and not @has_negative_by(date, moment))
}

pub spec fn ResidueRecords.has_negative_by(self, date: Date, moment: Moment) -> Bool {
  any report in @reports {
    @counts_as_negative(report)
      and report.result.sampled_on == date
      and report.reported_at <= moment
  }
}

pub spec fn ResidueRecords.counts_as_negative(self, report: ResidueReport) -> Bool {
  not report.result.is_positive and @counted().has(report.result)
}

// ## The proofs

proof fn counted_tests_were_reported(records: ResidueRecords) {
  claim every entry in records.counted() {
    any report in records.reports { report.result == entry }
  }
}
