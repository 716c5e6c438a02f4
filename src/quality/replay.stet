// Goes through a farm's days in order, to find where it stood on each.
import ./policy { Day }
import ./rulebook { Position, last_samples, position_after, standing_after }
import ./standing { Status }
import ./window { Window }

// Returns a status for each day. The first is the day on which the farm joined.
pub fn replay(days: [Day]) -> List<Status> {
  claim result.size == days.size

  // Each standing is the one that the policy gives for the days up to then.
  claim every i in 0..days.size { result[i].standing == standing_after(days[..i + 1]) }

  // A suspended farm returns on the day that it completes the required run, and on no other.
  claim every i in 0..days.size {
    if on_eve(result, i).standing == :suspended {
      (result[i].standing != :suspended)
        == (days[i].outcome() == :passed
          and recovery_run(days, result, i + 1) >= days[i].policy.recovery_samples)
    }
  }

  // No farm supplies milk on a warning that has had its days.
  claim every i in 0..days.size {
    if result[i].standing == :warning and days[i].outcome() != :dry {
      warning_length(days, result, i + 1) <= days[i].policy.warning_days
    }
  }

  // Nor is a farm suspended before it has had them all.
  claim every i in 0..days.size {
    if result[i].standing == :suspended and on_eve(result, i).standing != :suspended {
      warning_length(days, result, i) >= days[i].policy.warning_days
    }
  }

  // A standing only improves on a day when milk was tested, and all of it was within the limits.
  claim every i in 0..days.size {
    if result[i].standing.is_better_than(on_eve(result, i).standing) {
      days[i].samples.size > 0 and every sample in days[i].samples {
        sample.cells <= days[i].policy.cell_limit
          and sample.bacteria <= days[i].policy.bacteria_limit
      }
    }
  }

  // A farm that supplies milk can't stay in good standing by going unsampled.
  claim every i in 0..days.size {
    if result[i].standing == :good and days[i].outcome() != :dry {
      sampling_gap(days, i + 1) <= days[i].policy.max_gap_days
    }
  }

  // A dry day changes neither the standing, nor how far a warning, a run or a gap has got.
  claim every i in 0..days.size {
    if days[i].outcome() == :dry { result[i] == on_eve(result, i) }
  }

  var statuses = List<Status>(), status = Status {}, samples = Window()
  for at, day in days {
    invariant statuses.size == at and status == on_eve(statuses, at)
    invariant every i in 0..at { follows(on_eve(statuses, i), days[i], statuses[i]) }
    invariant is_at(position_after(days[..at]), status, samples)
    invariant every i in 0..at { statuses[i].standing == standing_after(days[..i + 1]) }

    breaches = samples.advance(day)
    status = status.next(day.outcome(), breaches, day.policy)
    statuses.push(status)

    // A reinstated farm's averages start from its run. Otherwise the samples that it was suspended
    // for could have it suspended again, however clean its milk has been since.
    if status.standing == :suspended and status.passing_run == 0 { samples.clear() }
  }

  // The claims follow once each status's counters are known to match the days before it.
  prove every n in 0..=days.size { has_true_counters(days, statuses, n) }

  statuses
}

// The status just before day `i`. A new farm starts on warning.
pub spec fn on_eve(statuses: [Status], i: Int) -> Status {
  statuses.get(i - 1) else Status { standing: :warning }
}

// After `n` days, how many supplying days there have been since the last sample.
pub spec fn sampling_gap(days: [Day], n: Int) -> Int {
  decreases n

  day = days.get(n - 1) else return 0
  match day.outcome() {
    :passed | :failed => 0
    :untested => sampling_gap(days, n - 1) + 1
    :dry => sampling_gap(days, n - 1)
  }
}

// After `n` days, how many supplying days in a row the farm has been on warning.
pub spec fn warning_length(days: [Day], statuses: [Status], n: Int) -> Int {
  decreases n

  day = days.get(n - 1) else return 0
  if on_eve(statuses, n).standing != :warning { return 0 }
  warning_length(days, statuses, n - 1) + if day.outcome() == :dry { 0 } else { 1 }
}

// After `n` days, how many have passed since the farm was suspended, last failed a sample or last
// went too long without one.
pub spec fn recovery_run(days: [Day], statuses: [Status], n: Int) -> Int {
  decreases n

  day = days.get(n - 1) else return 0
  if on_eve(statuses, n - 1).standing != :suspended { return 0 }

  earlier = recovery_run(days, statuses, n - 1)
  match day.outcome() {
    :passed => earlier + 1
    :failed => 0
    :untested => if sampling_gap(days, n) > day.policy.max_gap_days { 0 } else { earlier }
    :dry => earlier
  }
}

// ## The proof
// What `Status.next` does on one day, whatever the averages are.
spec fn follows(eve: Status, day: Day, status: Status) -> Bool {
  outcome = day.outcome()
  if outcome == :dry { return status == eve }

  gap = if outcome == :untested { eve.days_untested + 1 } else { 0 }
  is_overdue = gap > day.policy.max_gap_days
  run = if eve.standing != :suspended or outcome == :failed or is_overdue {
    0
  } else if outcome == :passed {
    eve.passing_run + 1
  } else {
    eve.passing_run
  }

  has_recovered = outcome == :passed and run >= day.policy.recovery_samples
  has_run_out = eve.days_warned >= day.policy.warning_days

  status.days_untested == gap
    and (if status.standing == :warning {
      not has_run_out and status.days_warned == eve.days_warned + 1
    })
    and (if status.standing == :good {
      status.days_warned == if eve.standing == :good { eve.days_warned } else { 0 }
    })
    and (if eve.standing != :suspended and status.standing == :suspended { has_run_out })
    and (if eve.standing == :suspended { status.standing != :warning })
    and (if status.standing == :suspended { status.passing_run == run })
    and (if status.standing == :good { not is_overdue })
    and (if status.standing.is_better_than(eve.standing) { outcome == :passed })
    and (if eve.standing == :suspended { (status.standing != :suspended) == has_recovered })
}

spec fn has_true_counters(days: [Day], statuses: [Status], n: Int) -> Bool {
  status = on_eve(statuses, n)
  status.days_untested == sampling_gap(days, n)
    and (if status.standing != :suspended {
      status.days_warned == warning_length(days, statuses, n)
    })
    and (if status.standing == :suspended { status.passing_run == recovery_run(days, statuses, n) })
}

// The loop's status and window hold what the rulebook's position does.
spec fn is_at(position: Position, status: Status, samples: Window) -> Bool {
  status.standing == position.standing
    and status.days_untested == position.gap
    and status.days_warned == position.warned
    and status.passing_run == position.run
    and (if status.standing == :good { position.warned == 0 })
    and (if status.standing == :suspended { position.warned == 0 } else { position.run == 0 })
    and (if status.standing == :suspended and position.run == 0 { position.averaged.size == 0 })
    and every count: Size {
      samples.samples(count) == last_samples(position.averaged, count)
    }
}
