// The dairy's quality policy, and what it makes of one day at one farm.
import json { Json }
import sql { Row }
import ./averages { Count, Mean }

pub type Positive = Int where it >= 1
pub type NonNegative = Int where it >= 0

// Each sample's average is worked out afresh, so the window's length has a generous limit.
pub type WindowDays = Int where 1 <= it <= 366

// Every number of days here counts supplying days, so a dry winter is left out.
pub data Policy is Json, Row {
  mean: Mean,
  cell_limit: Count,
  cell_window_days: WindowDays,
  bacteria_limit: Count,
  bacteria_window_days: WindowDays,
  warning_days: NonNegative,   // How long a warning lasts before it becomes a suspension.
  recovery_samples: Positive,  // The run of passing samples that ends a suspension.
  max_gap_days: NonNegative,   // The most days in a row that a farm may go without a sample.
}

pub data Sample { cells: Count, bacteria: Count }

pub spec fn Policy.has_high_cells(self, samples: [Sample]) -> Bool {
  @mean.is_over(samples.map(sample => sample.cells), @cell_limit)
}

pub spec fn Policy.has_high_bacteria(self, samples: [Sample]) -> Bool {
  @mean.is_over(samples.map(sample => sample.bacteria), @bacteria_limit)
}

// All that's known of one day at one farm.
pub data Day { policy: Policy, is_dry: Bool = false, samples: List<Sample> = [] }

pub type Outcome = dry | untested | passed | failed

// A sample shows that there was milk, so its day counts even if it was declared dry.
pub fn Day.outcome(self) -> Outcome {
  claim (result == :dry) == (@samples.size == 0 and @is_dry)
  claim (result == :untested) == (@samples.size == 0 and not @is_dry)
  claim (result == :failed) == any sample in @samples {
    sample.cells > @policy.cell_limit or sample.bacteria > @policy.bacteria_limit
  }

  if @samples.is_empty() {
    return if @is_dry { :dry } else { :untested }
  }

  if @samples.all(sample => @policy.passes(sample)) { :passed } else { :failed }
}

// What the day puts into an average, if it has samples. Its counts may come from different ones.
pub fn Day.highest_counts(self) -> Sample? {
  claim (result is none) == (@samples.size == 0)
  claim if result is some(highest) {
    @samples.all(sample => sample.cells <= highest.cells and sample.bacteria <= highest.bacteria)
      and @samples.any(sample => sample.cells == highest.cells)
      and @samples.any(sample => sample.bacteria == highest.bacteria)
  }

  Sample {
    cells: try @samples.map(sample => sample.cells).max(),
    bacteria: try @samples.map(sample => sample.bacteria).max(),
  }
}

pub spec fn Day.averaged(self) -> [Sample] {
  if @highest_counts() is some(highest) { [highest] } else { [] }
}

fn Policy.passes(self, sample: Sample) -> Bool {
  sample.cells <= @cell_limit and sample.bacteria <= @bacteria_limit
}
