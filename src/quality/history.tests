import ./examples { short_policy }

fn march(day: Int) -> Date { Date.of(2027, 3, day) else panic("March has that day") }

fn sampled(day: Int, cells: Int) -> LabResult {
  LabResult {
    reference: "S{day}",
    revision: 1,
    farm_id: 1,
    sampled_on: march(day),
    cells,
    bacteria: 20,
    is_withdrawn: false,
  }
}

fn farm_with(results: [LabResult]) -> FarmRecords {
  FarmRecords {
    farm_id: 1,
    joined_on: march(1),
    policies: [PolicyChange { first_day: march(1), policy: short_policy }],
    dry_periods: [],
    collected_when_dry: Set(),
    lab_reports: results.map(entry => LabReport { result: entry, reported_at: Moment.epoch() }),
  }
}

fn FarmRecords.outline(self, last: Int) -> List<Text> {
  @periods_through(march(last))
    .map(period => "{period.first_day.day}-{period.last_day.day} {period.standing} {period.cause}")
}

test "a history has a period for each warning, suspension and reinstatement" {
  farm = farm_with([
    sampled(2, 200),
    sampled(4, 900),
    sampled(7, 200),
    sampled(9, 200),
    sampled(11, 200),
  ])
  expect farm.outline(12) == [
    "1-1 warning not_yet_tested",
    "2-3 good within_limits",
    "4-5 warning high_cell_average",
    "6-10 suspended warning_ran_out",
    "11-12 good reinstated",
  ]
}

test "a sample is judged by the policy of its own day" {
  var farm = farm_with([sampled(1, 300), sampled(2, 300), sampled(3, 300)])
  farm.policies.push(PolicyChange {
    first_day: march(3),
    policy: Policy { ..short_policy, cell_limit: 250 },
  })

  expect farm.outline(3) == ["1-2 good within_limits", "3-3 warning high_cell_average"]
}

test "a dry period includes both of its ends, and one with no end goes on" {
  var farm = farm_with([sampled(1, 900)])
  farm.dry_periods = [DryPeriod { first_day: march(2), last_day: march(20) }]
  expect farm.outline(31) == ["1-21 warning high_cell_average", "22-31 suspended warning_ran_out"]

  farm.dry_periods.push(DryPeriod { first_day: march(10), last_day: none })
  expect farm.outline(31) == ["1-31 warning high_cell_average"]
}

test "a farm has no history before it joins" {
  farm = FarmRecords { ..farm_with([]), joined_on: march(5) }
  expect farm.outline(4).is_empty() and farm.status_on(march(4)) is none
}

type MarchDay = Int where 1 <= it <= 31

test "each day is in one period, and later samples don't change it" (passes: Map<MarchDay, Bool>) {
  farm =
    farm_with(passes.map((day, has_passed) => sampled(day, if has_passed { 200 } else { 900 })))
  periods = farm.periods_through(march(31))
  for date in march(1).through(march(31)) {
    covering = periods.filter(period => period.first_day <= date <= period.last_day)
    expect covering.size == 1 and farm.status_on(date)?.standing == covering[0].standing
    expect farm.standings_on([march(20), date])[1] == covering[0].standing
  }
}
