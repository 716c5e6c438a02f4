// What must never happen to a farm or to the dairy, whatever the rulebook says.
part of rulebook

spec fn supplying_days(days: [Day]) -> Int { days.count(day => day.outcome() != :dry) }

// A farm stands where it would if its dry days had never been, so they don't age a sample either.
pub proof fn dry_days_neither_help_nor_harm(days: [Day]) {
  claim standing_after(days) == standing_after(days.filter(day => day.outcome() != :dry))

  dry_days_are_skipped(days)
}

// A farm can't keep the tanker coming by sending no samples.
pub proof fn silence_ends_in_suspension(earlier: [Day], silence: [Day], policy: Policy) {
  require every day in silence { day.policy == policy and day.samples.size == 0 }
  require supplying_days(silence) > policy.max_gap_days + policy.warning_days
  claim standing_after(earlier + silence) == :suspended

  silence_adds_up(earlier, silence, policy)
}

// Nor can it by sending milk that's always over one of the limits, however clean it was before.
pub proof fn bad_milk_ends_in_suspension(
  earlier: [Day],
  spell: [Day],
  policy: Policy,
  measure: Measure,
) {
  require every day in spell {
    day.policy == policy and measure.fails_all(day.samples, policy)
  }

  require supplying_days(spell)
    >= measure.window_days(policy) + policy.max_gap_days + policy.warning_days
  claim standing_after(earlier + spell) == :suspended

  bad_milk_adds_up(earlier, spell, policy, measure)
}

pub spec type Measure = cells | bacteria

spec fn Measure.window_days(self, policy: Policy) -> Int {
  if self == :cells { policy.cell_window_days } else { policy.bacteria_window_days }
}

spec fn Measure.is_over(self, sample: Sample, policy: Policy) -> Bool {
  if self == :cells {
    sample.cells > policy.cell_limit
  } else {
    sample.bacteria > policy.bacteria_limit
  }
}

spec fn Measure.fails_all(self, samples: [Sample], policy: Policy) -> Bool {
  samples.all(sample => @is_over(sample, policy))
}

// A farm whose milk passes on its first day and ever after, and is sampled often enough, is never
// even warned.
pub proof fn good_milk_is_never_left(days: [Day], policy: Policy) {
  require has_clean_record(days, policy)
  claim standing_after(days) == :good

  clean_record_adds_up(days, policy, days.size)
}

spec fn has_clean_record(days: [Day], policy: Policy) -> Bool {
  days.first()?.outcome() == :passed
    and days.all(day => day.policy == policy and day.outcome() != :failed)
    and every n in 0..=days.size { sampling_gap(days, n) <= policy.max_gap_days }
}

// Testing a day's milk again never lowers an average, since one that was over any limit still is.
// Nor does it improve that day's standing.
pub proof fn retesting_never_helps(earlier: [Day], day: Day, more: List<Sample>) {
  require day.samples.size > 0, every sample in day.samples { more.has(sample) }

  spec retested = Day { ..day, samples: more }
  claim every policy: Policy { stays_high(earlier + [day], earlier + [retested], policy) } by {
    higher_counts_stay_high(earlier, day, retested, policy)
  }

  claim not standing_after(earlier + [retested]).is_better_than(standing_after(earlier + [day]))

  eve = position_after(earlier)
  higher_counts_stay_high(eve.averaged, day, retested, day.policy)
  prove position_after(earlier + [day]) == eve.after_supplying(day)
  prove position_after(earlier + [retested]) == eve.after_supplying(retested)
  prove if retested.outcome() == :passed { day.outcome() == :passed }
}

// An average that's over its limit after the days `tested` is over it after those `retested` too.
spec fn stays_high(tested: [Day], retested: [Day], policy: Policy) -> Bool {
  (if policy.has_high_cells(last_samples(tested, policy.cell_window_days)) {
    policy.has_high_cells(last_samples(retested, policy.cell_window_days))
  })
    and (if policy.has_high_bacteria(last_samples(tested, policy.bacteria_window_days)) {
      policy.has_high_bacteria(last_samples(retested, policy.bacteria_window_days))
    })
}

// ## The proofs

proof fn dry_days_are_skipped(days: [Day]) {
  claim position_after(days) == position_after(days.filter(day => day.outcome() != :dry))

  if days.size > 0 { dry_days_are_skipped(days[..days.size - 1]) }
}

proof fn silence_adds_up(earlier: [Day], silence: [Day], policy: Policy) {
  require every day in silence { day.policy == policy and day.samples.size == 0 }

  spec end = position_after(earlier + silence)
  spec count = supplying_days(silence)
  claim end.gap >= count
  claim if end.standing != :suspended { end.warned >= count - policy.max_gap_days }
  claim if end.standing != :suspended and count > 0 { end.warned <= policy.warning_days }

  if silence.size > 0 {
    silence_adds_up(earlier, silence[..silence.size - 1], policy)
  }
}

// Once the window has only bad samples, the next one brings a warning. So does sending none.
proof fn bad_milk_adds_up(earlier: [Day], spell: [Day], policy: Policy, measure: Measure) {
  require every day in spell {
    day.policy == policy and measure.fails_all(day.samples, policy)
  }

  spec end = position_after(earlier + spell)
  spec count = supplying_days(spell)
  spec window = measure.window_days(policy)
  claim every i in max(end.averaged.size - count, 0)..end.averaged.size {
    measure.fails_all(end.averaged[i].samples, policy)
  }

  claim if end.standing == :good { count - end.gap < window }
  claim if end.standing != :suspended { count - end.warned < window + policy.max_gap_days }
  claim if end.standing != :suspended and count > 0 { end.warned <= policy.warning_days }

  if spell.last() is some(today) {
    before = spell[..spell.size - 1]
    bad_milk_adds_up(earlier, before, policy, measure)
    eve = position_after(earlier + before)
    if today.samples.size > 0 and count >= window {
      bad_samples_are_high(eve.averaged + [today], policy, measure)
    }
  }
}

proof fn bad_samples_are_high(days: [Day], policy: Policy, measure: Measure) {
  spec window = measure.window_days(policy)

  require days.last() is some(today) and today.samples.size > 0
  require every i in max(days.size - window, 0)..days.size {
    measure.fails_all(days[i].samples, policy)
  }

  claim policy.has_high_cells(last_samples(days, policy.cell_window_days))
    or policy.has_high_bacteria(last_samples(days, policy.bacteria_window_days))

  samples = last_samples(days, window)
  last_samples_all(days, window, sample => measure.is_over(sample, policy))
  mean_is_between_its_counts(policy.mean, samples.map(sample => sample.cells), policy.cell_limit)
  mean_is_between_its_counts(
    policy.mean,
    samples.map(sample => sample.bacteria),
    policy.bacteria_limit,
  )
}

proof fn clean_record_adds_up(days: [Day], policy: Policy, n: Int) {
  require has_clean_record(days, policy), 0 <= n <= days.size

  spec end = position_after(days[..n])
  claim if n > 0 { end.standing == :good }
  claim end.gap == sampling_gap(days, n)
  claim every day in end.averaged { day.policy == policy and day.outcome() != :failed }

  if n > 0 {
    clean_record_adds_up(days, policy, n - 1)
    clean_samples_are_low(position_after(days[..n - 1]).averaged + [days[n - 1]], policy)
  }
}

proof fn clean_samples_are_low(days: [Day], policy: Policy) {
  require every day in days { day.policy == policy and day.outcome() != :failed }
  claim not policy.has_high_cells(last_samples(days, policy.cell_window_days))
  claim not policy.has_high_bacteria(last_samples(days, policy.bacteria_window_days))

  last_samples_all(days, policy.cell_window_days, sample => sample.cells <= policy.cell_limit)
  last_samples_all(
    days,
    policy.bacteria_window_days,
    sample => sample.bacteria <= policy.bacteria_limit,
  )
  cells = last_samples(days, policy.cell_window_days).map(sample => sample.cells)
  bacteria = last_samples(days, policy.bacteria_window_days).map(sample => sample.bacteria)
  mean_is_between_its_counts(policy.mean, cells, policy.cell_limit)
  mean_is_between_its_counts(policy.mean, bacteria, policy.bacteria_limit)
}

proof fn last_samples_all(days: [Day], count: Int, holds: fn(Sample) -> Bool) {
  require every i in max(days.size - count, 0)..days.size { days[i].samples.all(holds) }
  claim last_samples(days, count).all(holds)

  if days.size > 0 and count > 0 { last_samples_all(days[..days.size - 1], count - 1, holds) }
}

proof fn higher_counts_stay_high(earlier: [Day], day: Day, retested: Day, policy: Policy) {
  require day.samples.size > 0, every sample in day.samples { retested.samples.has(sample) }
  claim stays_high(earlier + [day], earlier + [retested], policy)

  if day.highest_counts() is some(low) and retested.highest_counts() is some(high) {
    cells = last_samples(earlier, policy.cell_window_days - 1)
    bacteria = last_samples(earlier, policy.bacteria_window_days - 1)
    prove last_samples(earlier + [day], policy.cell_window_days) == cells + [low]
    prove last_samples(earlier + [retested], policy.cell_window_days) == cells + [high]
    higher_sample_stays_high(cells, low, high, policy)
    higher_sample_stays_high(bacteria, low, high, policy)
  }
}

proof fn higher_sample_stays_high(others: [Sample], low: Sample, high: Sample, policy: Policy) {
  require low.cells <= high.cells, low.bacteria <= high.bacteria
  claim if policy.has_high_cells(others + [low]) { policy.has_high_cells(others + [high]) }
  claim if policy.has_high_bacteria(others + [low]) { policy.has_high_bacteria(others + [high]) }

  (cells, bacteria) = (others.map(sample => sample.cells), others.map(sample => sample.bacteria))
  mean_rises_with_a_count(policy.mean, cells, low.cells, high.cells, policy.cell_limit)
  mean_rises_with_a_count(policy.mean, bacteria, low.bacteria, high.bacteria, policy.bacteria_limit)
}
