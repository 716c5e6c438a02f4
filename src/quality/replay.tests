import ./examples { short_policy }
import ./policy { Policy, Sample }

const clean = Sample { cells: 200, bacteria: 20 }
const high_cells = Sample { cells: 900, bacteria: 20 }

table samples_of(letter: Char) -> List<Sample> {
  'p'  => [clean]
  '3'  => [clean, clean, clean]
  '='  => [Sample { cells: 400, bacteria: 100 }]
  'c'  => [Sample { cells: 401, bacteria: 20 }]
  'C'  => [high_cells]
  'B'  => [Sample { cells: 200, bacteria: 900 }]
  'm'  => [clean, high_cells, clean]
  else => []
}

// Takes a letter for each day, where . has no sample and _ is dry. Returns each day's standing as
// its first letter.
fn standings(diary: Str, policy: Policy = short_policy) -> Text {
  days = diary.char_list()
    .map(letter => Day { policy, is_dry: letter == '_', samples: samples_of(letter) })
  replay(days).map(status => status.standing.name.first_bytes(1)).join("")
}

// One failing sample is tolerated while the average holds, and a sample on the limit passes.
expect standings("pcp===") == "gggggg"

// A warning lasts until the sample has left its own measure's window.
expect standings("pBpp") == "gwwg"
expect standings("pCppp", Policy { ..short_policy, warning_days: 9 }) == "gwwwg"

// A new farm, or one that goes unsampled, is warned and then suspended.
expect standings("...") == "wws"
expect standings(".p") == "wg"
expect standings("p.......") == "ggggwwss"

// The run starts after the day of the suspension, and a failure or a long gap starts it again.
expect standings("Cppppp") == "wwsssg"
expect standings("C..ppcppp") == "wwssssssg"
expect standings("C..pp...p") == "wwssssssg"
expect standings("C..pp....ppp") == "wwsssssssssg"

// One day's samples count once, and only if they all pass.
expect standings("C..333") == "wwsssg"
expect standings("C..ppmppp") == "wwssssssg"

// A dry winter doesn't use up a warning, break a run, age a sample or make one overdue.
expect standings("C______..") == "wwwwwwwws"
expect standings("C..pp______p") == "wwsssssssssg"
expect standings("C______p") == "wwwwwwww"
expect standings("p..______..") == "ggggggggggw"

// After a reinstatement, the average has the run's samples and none from before them.
expect standings("CCCpppcp", Policy { ..short_policy, cell_window_days: 99 }) == "wwsssggg"

// ## A plain model
// It keeps no counters, and looks back through the days to answer each question.

type Few = Int where 1 <= it <= 4
type Level = Int where 1 <= it <= 6
type Tests = List<(Level, Level)> where it.size <= 2

data Rules {
  is_geometric: Bool,
  limits: (Few, Few),
  windows: (Few, Few),
  warning: Few,
  run: Few,
  gap: Few,
}

type Event =
  | sampled(Tests)
  | clean_days(Few)
  | quiet_days(Few)
  | dry_days(Few)
  | sampled_when_dry(Tests)
  | new_rules(Rules)

fn Rules.policy(self) -> Policy {
  Policy {
    mean: if @is_geometric { :geometric } else { :arithmetic },
    cell_limit: @limits.0,
    bacteria_limit: @limits.1,
    cell_window_days: @windows.0 * 2,
    bacteria_window_days: @windows.1,
    warning_days: @warning - 1,
    recovery_samples: @run,
    max_gap_days: @gap - 1,
  }
}

fn days_of(first: Rules, events: [Event]) -> List<Day> {
  var days = List<Day>(), policy = first.policy()
  for event in events {
    match event {
      :sampled(tests) | :sampled_when_dry(tests) => {
        samples = tests.map(((cells, bacteria)) => Sample { cells, bacteria })
        days.push(Day { policy, is_dry: event is :sampled_when_dry(_), samples })
      }
      :clean_days(n) => days.grow_by(n, Day { policy, samples: [Sample { cells: 1, bacteria: 1 }] })
      :quiet_days(n) => days.grow_by(n, Day { policy })
      :dry_days(n) => days.grow_by(n, Day { policy, is_dry: true })
      :new_rules(rules) => policy = rules.policy()
    }
  }

  days
}

// A supplying day, as the model remembers it.
data Past { samples: List<Sample>, has_passed: Bool, is_overdue: Bool, standing: Char = 'w' }

fn is_over(counts: [Int], limit: Int, policy: Policy) -> Bool {
  mean = match policy.mean {
    :arithmetic => F64(counts.sum()) / F64(counts.size)
    :geometric => (counts.sum(count => F64(count).ln()) / F64(counts.size)).exp()
  }

  mean > F64(limit) + 1e-12
}

fn has_high_average(past: [Past], policy: Policy) -> Bool {
  cells = past.last_items(policy.cell_window_days)
    .filter_map(day => day.samples.map(sample => Int(sample.cells)).max())
  bacteria = past.last_items(policy.bacteria_window_days)
    .filter_map(day => day.samples.map(sample => Int(sample.bacteria)).max())
  is_over(cells, policy.cell_limit, policy) or is_over(bacteria, policy.bacteria_limit, policy)
}

// Where the run that ends with today began. The farm was suspended yesterday.
fn start_of_run(past: [Past]) -> Int {
  var start = past.size
  while start > 1 and past[start - 2].standing == 's' {
    day = past[start - 1]
    if day.is_overdue or (day.samples.size > 0 and not day.has_passed) { break }
    start -= 1
  }

  start
}

fn model(days: [Day]) -> Text {
  var letters = "", past = List<Past>(), standing: Char = 'w', averages_from = 0
  for day in days {
    (policy, is_sampled) = (day.policy, day.samples.size > 0)
    if is_sampled or not day.is_dry {
      gap = past.size - (past.find_last_where(each => each.samples.size > 0) else -1)
      warned = past.size - 1 - (past.find_last_where(each => each.standing != 'w') else -1)
      is_overdue = not is_sampled and gap > policy.max_gap_days
      has_passed = is_sampled
        and day.samples.all(
          sample => sample.cells <= policy.cell_limit and sample.bacteria <= policy.bacteria_limit
        )
      past.push(Past { samples: day.samples, has_passed, is_overdue })

      if standing == 's' {
        averages_from = start_of_run(past)
        run = past[averages_from..].count(each => each.has_passed)
        if has_passed and run >= policy.recovery_samples { standing = 'g' }
      } else {
        is_high = is_sampled and has_high_average(past[averages_from..], policy)
        is_good = not is_high and not is_overdue and (standing == 'g' or has_passed)
        standing = if is_good { 'g' } else if warned < policy.warning_days { 'w' } else { 's' }
      }

      past[past.size - 1].standing = standing
    }

    letters.push_char(standing)
  }

  letters
}

test "a replay agrees with the plain model" (first: Rules, events: List<Event>) {
  days = days_of(first, events)
  expect replay(days).map(status => status.standing.name.first_bytes(1)).join("") == model(days)
}
