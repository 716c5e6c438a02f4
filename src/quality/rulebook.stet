// The policy as README.md words it, for proofs alone. `replay` is proved to give each day the
// standing that this does, so what harms.stet proves of it holds of every history.
part harms

import ./averages { mean_is_between_its_counts, mean_rises_with_a_count }
import ./policy { Day, Policy, Sample }
import ./replay { sampling_gap }
import ./standing { Standing }

// The standing on the last of these days. The first is the day on which the farm joined.
pub spec fn standing_after(days: [Day]) -> Standing { position_after(days).standing }

pub spec data Position {
  standing: Standing,
  gap: Int,             // Supplying days since the last sample.
  warned: Int,          // Supplying days of this warning.
  run: Int,             // Passing days in a row, during this suspension.
  averaged: List<Day>,  // The supplying days that an average may look back over.
}

pub spec fn position_after(days: [Day]) -> Position {
  claim result.gap >= 0 and result.warned >= 0

  today = days.last()
    else return Position { standing: :warning, gap: 0, warned: 0, run: 0, averaged: [] }
  eve = position_after(days[..days.size - 1])
  if today.outcome() == :dry { eve } else { eve.after_supplying(today) }
}

pub spec fn Position.after_supplying(self, day: Day) -> Position {
  gap = if day.samples.size > 0 { 0 } else { @gap + 1 }
  is_overdue = gap > day.policy.max_gap_days
  has_passed = day.outcome() == :passed
  averaged = @averaged + [day]

  good = Position { standing: :good, gap, warned: 0, run: 0, averaged }
  suspended = Position { standing: :suspended, gap, warned: 0, run: 0, averaged: [] }

  if @standing == :suspended {
    run = if has_passed { @run + 1 } else { @run }
    if day.outcome() == :failed or is_overdue or run == 0 { return suspended }
    if has_passed and run >= day.policy.recovery_samples { return good }
    return Position { ..suspended, run, averaged }
  }

  is_high = day.samples.size > 0
    and (day.policy.has_high_cells(last_samples(averaged, day.policy.cell_window_days))
      or day.policy.has_high_bacteria(last_samples(averaged, day.policy.bacteria_window_days)))
  if not is_high and not is_overdue and (@standing == :good or has_passed) { return good }
  if @warned >= day.policy.warning_days { return suspended }
  Position { standing: :warning, gap, warned: @warned + 1, run: 0, averaged }
}

// One sample for each of the last `count` of these days that has any, with its highest counts.
pub spec fn last_samples(days: [Day], count: Int) -> [Sample] {
  if days.size == 0 or count <= 0 { return [] }
  last_samples(days[..days.size - 1], count - 1) + days[days.size - 1].averaged()
}
