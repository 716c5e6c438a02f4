import ./examples { short_policy }

const good = Status { standing: :good, cause: :within_limits }
const warned = Status { standing: :warning, cause: :high_cell_average, days_warned: 1 }

test "a warning is lifted only by a passing sample with both averages in their limits" {
  outcome = each(Outcome.all)
  breaches = Breaches { cells: each(false, true), bacteria: each(false, true) }
  is_lifted = outcome == :passed and breaches == Breaches {}
  next = warned.next(outcome, breaches, short_policy)
  expect next.standing == if is_lifted { :good } else { :warning }
}

test "a warning that has had its days becomes a suspension" {
  next = Status { ..warned, days_warned: 2 }.next(:untested, Breaches {}, short_policy)
  expect next.standing == :suspended and next.cause == :warning_ran_out
}

test "a policy with no warning suspends at once" {
  policy = Policy { ..short_policy, warning_days: 0 }
  next = good.next(:failed, Breaches { bacteria: true }, policy)
  expect next.standing == :suspended and next.cause == :high_bacteria_average
}

test "a policy that asks for a shorter run doesn't reinstate a farm without a sample" {
  suspended = Status { standing: :suspended, cause: :warning_ran_out, passing_run: 2 }
  policy = Policy { ..short_policy, recovery_samples: 1 }
  expect suspended.next(each(:untested, :dry), Breaches {}, policy).standing == :suspended
  expect suspended.next(:passed, Breaches {}, policy).cause == :reinstated
}
