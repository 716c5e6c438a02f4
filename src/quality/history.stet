// Lays a farm's records out on the calendar, and derives its history from them.
import json { Json }
import sql { Row }
import time { Date }
import ./corrections { LabResult, has_distinct_revisions }
import ./policy { Day, Policy, Sample }
import ./replay
import ./rulebook { standing_after }
import ./standing { Cause, Standing, Status }

pub data PolicyChange is Json { first_day: Date, policy: Policy }
pub PolicyChange is Row { keyed_by = ["first_day"] }

pub type PolicyChanges = List<PolicyChange> where it.is_sorted_by(change => change.first_day)

// Days on which a farm supplies nothing. Both ends are included, and the last may not be known yet.
pub data DryPeriod is Row { first_day: Date, last_day: Date? }
pub DryPeriod is Json { writes_null = true }

fn DryPeriod.covers(self, date: Date) -> Bool {
  @first_day <= date and date <= (@last_day else date)
}

// A result, and when the laboratory reported it.
pub data LabReport is Row { result: LabResult, reported_at: Moment }

pub data FarmRecords {
  farm_id: Int,
  joined_on: Date,
  policies: PolicyChanges,
  dry_periods: List<DryPeriod>,
  collected_when_dry: Set<Date>,  // These had a pickup, so they were supplying days after all.
  lab_reports: List<LabReport>,   // Every revision of each sample that has ever named this farm.
}

// Leaves out the results that were reported after this moment.
pub fn FarmRecords.with_results_by(self, moment: Moment) -> FarmRecords {
  FarmRecords { ..self, lab_reports: @lab_reports.filter(report => report.reported_at <= moment) }
}

pub fn FarmRecords.is_dry(self, date: Date) -> Bool {
  claim result == @is_declared_dry(date)

  @dry_periods.any(period => period.covers(date))
}

// A farm has no standing before it joins.
pub fn FarmRecords.status_on(self, date: Date) -> Status? {
  claim (result is none) == (date < @joined_on)
  claim if result is some(status) { status.standing == @standing_on(date) }

  replay.replay(@days_through(date)).last()
}

// Returns the standing on each date, from one replay.
pub fn FarmRecords.standings_on(self, dates: [Date]) -> List<Standing> {
  require dates.all(date => date >= @joined_on)
  claim result == dates.map(date => @standing_on(date))

  last = dates.max() else return []
  statuses = replay.replay(@days_through(last))
  prove every date in dates {
    statuses[time.days_between(@joined_on, date)].standing == @standing_on(date)
  } by {
    later_days_change_nothing(self, date, last)
  }

  dates.map(date => statuses[time.days_between(@joined_on, date)].standing)
}

// A day, as it looked from the results that had been reported by some moment.
pub data DayAsOf { date: Date, moment: Moment }

pub fn FarmRecords.standings_as_of(self, days: [DayAsOf]) -> List<Standing> {
  require days.all(day => day.date >= @joined_on)
  claim result == days.map(day => @standing_as_of(day.date, day.moment))

  // Neighbors share a replay, unless a result was reported between them.
  var standings = List<Standing>()
  while standings.size < days.size {
    // Sharing a replay has given each day what its own would have.
    invariant every i in 0..standings.size {
      standings[i] == @standing_as_of(days[i].date, days[i].moment)
    }

    rest = days[standings.size..]
    moment = rest[0].moment
    run = rest[..rest.find_where(day => @has_report_between(moment, day.moment)) else rest.size]

    standings.append(@with_results_by(moment).standings_on(run.map(day => day.date)))
  }

  standings
}

fn FarmRecords.has_report_between(self, a: Moment, b: Moment) -> Bool {
  @lab_reports.any(report => (report.reported_at <= a) != (report.reported_at <= b))
}

// Days in a row with one standing. Both ends are included, and `cause` is why the period began.
pub data Period is Json { standing: Standing, cause: Cause, first_day: Date, last_day: Date }

pub fn FarmRecords.periods_through(self, last: Date) -> List<Period> {
  claim is_divided_into(@joined_on.through(last), result)

  // A history shows the standing that lists and reports go by.
  claim every period in result {
    every date: Date {
      if period.first_day <= date <= period.last_day { period.standing == @standing_on(date) }
    }
  }

  dates = @joined_on.through(last)
  statuses = replay.replay(@days_through(last))
  prove every i in 0..dates.size { statuses[i].standing == @standing_on(dates[i]) } by {
    later_days_change_nothing(self, dates[i], last)
  }

  join_into_periods(dates, statuses)
}

fn join_into_periods(dates: [Date], statuses: [Status]) -> List<Period> {
  proved require statuses.size == dates.size
  proved require every i in 0..dates.size { time.days_between(dates[0], dates[i]) == i }
  claim is_divided_into(dates, result)
  claim every period in result { has_its_standing(period, dates, statuses) }

  var periods = List<Period>()
  for at, date in dates {
    invariant is_divided_into(dates[..at], periods)

    // A period only grows by a day that has its standing.
    invariant every period in periods { has_its_standing(period, dates, statuses) }

    Status { standing, cause, .. } = statuses[at]
    if edit periods.last() is some(open) and open.standing == standing {
      open.last_day = date
    } else {
      periods.push(Period { standing, cause, first_day: date, last_day: date })
    }
  }

  periods
}

fn FarmRecords.days_through(self, last: Date) -> List<Day> {
  claim result == @calendar(last)

  results = @lab_reports.map(report => report.result)
  by_date = corrections.counted_for(@farm_id, results).group_by(entry => entry.sampled_on)
  @joined_on.through(last).map(date => Day {
    policy: @policy_on(date),
    is_dry: @is_dry(date) and not @collected_when_dry.has(date),
    samples: if by_date.get(date) is some(entries) { entries.map(sample_of) } else { [] },
  })
}

fn sample_of(entry: LabResult) -> Sample { Sample { cells: entry.cells, bacteria: entry.bacteria } }

fn FarmRecords.policy_on(self, date: Date) -> Policy {
  claim result == @policy_in_force(date)

  @policies.last_where(change => change.first_day <= date)?.policy
    else panic("the first policy starts before any farm can join")
}

// Nothing in a farm's history depends on when its results were reported, or on their order.
pub proof fn history_ignores_arrival_order(
  records: FarmRecords,
  lab_reports: List<LabReport>,
  date: Date,
  dates: [Date],
) {
  require is_permutation(records.results(), lab_reports.map(report => report.result))
  require has_distinct_revisions(records.results())
  require dates.all(each => each >= records.joined_on)

  spec reordered = FarmRecords { ..records, lab_reports }
  claim if records.periods_through(date) returns a and reordered.periods_through(date) returns b {
    a == b
  }

  claim if records.status_on(date) returns a and reordered.status_on(date) returns b { a == b }
  claim if records.standings_on(dates) returns a and reordered.standings_on(dates) returns b {
    a == b
  }

  corrections.arrival_order_is_ignored(records.farm_id, records.results(), reordered.results())
  prove every last: Date { identical(records.calendar(last), reordered.calendar(last)) }
}

// ## What the records mean

// The standing that the policy gives for the farm's days up to this one.
pub spec fn FarmRecords.standing_on(self, date: Date) -> Standing {
  standing_after(@calendar(date))
}

// The same, had no result been reported after that moment.
pub spec fn FarmRecords.standing_as_of(self, date: Date, moment: Moment) -> Standing {
  in_time = @lab_reports.filter(report => report.reported_at <= moment)
  FarmRecords { ..self, lab_reports: in_time }.standing_on(date)
}

pub spec fn FarmRecords.calendar(self, last: Date) -> [Day] {
  @joined_on.through(last).map(date => @day_on(date))
}

pub spec fn FarmRecords.day_on(self, date: Date) -> Day {
  Day {
    policy: @policy_in_force(date),
    is_dry: @is_declared_dry(date) and not @collected_when_dry.has(date),
    samples: corrections.counted(@farm_id, @results())
      .filter(entry => entry.sampled_on == date)
      .map(entry => Sample { cells: entry.cells, bacteria: entry.bacteria }),
  }
}

pub spec fn FarmRecords.results(self) -> [LabResult] { @lab_reports.map(report => report.result) }

pub spec fn FarmRecords.is_declared_dry(self, date: Date) -> Bool {
  any period in @dry_periods {
    period.first_day <= date and (if period.last_day is some(last) { date <= last })
  }
}

pub spec fn FarmRecords.policy_in_force(self, date: Date) -> Policy {
  @policies.filter(change => change.first_day <= date).last()?.policy else no_policy
}

// A spec needs a value even for a day before the first policy, where the code panics.
const no_policy = Policy {
  mean: :geometric,
  cell_limit: 1,
  cell_window_days: 1,
  bacteria_limit: 1,
  bacteria_window_days: 1,
  warning_days: 0,
  recovery_samples: 1,
  max_gap_days: 0,
}

// The periods run from the first date to the last with no gap or overlap, and each is a change.
pub spec fn is_divided_into(dates: [Date], periods: [Period]) -> Bool {
  periods.first()?.first_day == dates.first()
    and periods.last()?.last_day == dates.last()
    and periods.all(period => period.first_day <= period.last_day)
    and every i in 1..periods.size {
      time.days_between(periods[i - 1].last_day, periods[i].first_day) == 1
        and periods[i - 1].standing != periods[i].standing
    }
}

// ## The proofs

spec fn has_its_standing(period: Period, dates: [Date], statuses: [Status]) -> Bool {
  dates.size > 0
    and dates[0] <= period.first_day
    and period.last_day <= dates[dates.size - 1]
    and every i in 0..min(dates.size, statuses.size) {
      if period.first_day <= dates[i] <= period.last_day { statuses[i].standing == period.standing }
    }
}

proof fn later_days_change_nothing(records: FarmRecords, date: Date, last: Date) {
  require records.joined_on <= date <= last

  spec at = time.days_between(records.joined_on, date)
  claim 0 <= at < records.calendar(last).size
  claim records.calendar(last)[..at + 1] == records.calendar(date)
}
