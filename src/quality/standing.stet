// How one day changes a farm's standing.
import json { Json }
import sql { Row }
import ./policy { Outcome, Policy }

// In order, from best to worst.
pub type Standing = good | warning | suspended
pub Standing is Json
pub Standing is Row

pub spec fn Standing.is_better_than(self, other: Standing) -> Bool { Int(self) < Int(other) }

// Why a farm came to have its standing.
pub type Cause =
  | not_yet_tested
  | high_cell_average
  | high_bacteria_average
  | no_recent_sample
  | warning_ran_out
  | within_limits
  | reinstated

pub Cause is Json

// Which rolling averages are over their limits. They're only worked out on a day with a sample.
pub data Breaches { cells: Bool = false, bacteria: Bool = false }

// Where a farm stands on a day. The defaults are those of a farm that's about to join.
pub data Status is Json {
  standing: Standing = :warning,
  cause: Cause = :not_yet_tested,
  days_untested: Size = 0,  // Supplying days since the last sample.
  days_warned: Size = 0,    // Supplying days of this warning.
  passing_run: Size = 0,    // Passing sample days in a row, during this suspension.
}

pub fn Status.next(self, outcome: Outcome, breaches: Breaches, policy: Policy) -> Status {
  // A farm doesn't get or keep good standing with an average over its limit, or with no recent
  // sample. A suspended farm is judged by its run instead.
  claim if outcome != :dry and @standing != :suspended and result.standing == :good {
    not breaches.cells and not breaches.bacteria and result.days_untested <= policy.max_gap_days
  }

  // Nor does it lose good standing for any other reason.
  claim if @standing == :good and result.standing != :good {
    breaches.cells or breaches.bacteria or result.days_untested > policy.max_gap_days
  }

  // A farm is only given a cause on a day when that's true. But a new farm that's suspended with no
  // warning may keep the one that it started with.
  claim if result.standing != @standing or result.cause != @cause {
    match result.cause {
      :high_cell_average => result.standing != :good and breaches.cells
      :high_bacteria_average => result.standing != :good and breaches.bacteria
      :no_recent_sample => result.standing != :good and result.days_untested > policy.max_gap_days
      :warning_ran_out => result.standing == :suspended and @days_warned > 0
      :within_limits => @standing == :warning and result.standing == :good
      :reinstated => @standing == :suspended and result.standing == :good
      :not_yet_tested => false
    }
      or (@standing == :warning
        and @days_warned == 0
        and result.standing == :suspended
        and result.cause == @cause)
  }

  if outcome == :dry { return self }

  today = Status {
    ..self,
    days_untested: if outcome == :untested { @days_untested + 1 } else { 0 },
  }

  if @standing == :suspended { return today.recover(outcome, policy) }
  if today.complaint(breaches, policy) is some(cause) { return today.warn(cause, policy) }
  if @standing == :good { return today }

  // An average can fall just because old samples have left its window, so that isn't enough.
  if outcome == :passed { today.enter(:good, :within_limits) } else { today.warn(@cause, policy) }
}

fn Status.is_overdue(self, policy: Policy) -> Bool { @days_untested > policy.max_gap_days }

fn Status.complaint(self, breaches: Breaches, policy: Policy) -> Cause? {
  if breaches.cells { return :high_cell_average }
  if breaches.bacteria { return :high_bacteria_average }
  if @is_overdue(policy) { return :no_recent_sample }
  none
}

// Spends a day on warning, or suspends a farm that has none left.
fn Status.warn(self, cause: Cause, policy: Policy) -> Status {
  if @days_warned < policy.warning_days {
    return Status { ..self, standing: :warning, cause, days_warned: @days_warned + 1 }
  }

  @enter(:suspended, if @days_warned == 0 { cause } else { :warning_ran_out })
}

fn Status.recover(self, outcome: Outcome, policy: Policy) -> Status {
  if outcome == :failed or @is_overdue(policy) { return Status { ..self, passing_run: 0 } }
  if outcome != :passed { return self }

  passing_run = @passing_run + 1
  if passing_run >= policy.recovery_samples { return @enter(:good, :reinstated) }
  Status { ..self, passing_run }
}

fn Status.enter(self, standing: Standing, cause: Cause) -> Status {
  Status { standing, cause, days_untested: @days_untested }
}
