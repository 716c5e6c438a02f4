// The samples that a farm's rolling averages are taken from.
import ./policy { Day, Policy, Sample }
import ./standing { Breaches }

data Reading { supplying_day: Size, sample: Sample }

// Its clock counts supplying days, so that samples don't age while the farm is dry.
pub type Window { supplying_days: Size = 0, readings: List<Reading> = [] }

pub fn Window.new() -> Window { Window {} }

// Moves on by a day. If that has samples, returns which averages are now over their limits.
pub fn Window.advance(edit self, day: Day) -> Breaches {
  if day.outcome() != :dry { @supplying_days += 1 }
  for sample in day.samples {
    @readings.push(Reading { supplying_day: @supplying_days, sample })
  }

  if day.samples.is_empty() { Breaches {} } else { @breaches(day.policy) }
}

pub fn Window.clear(edit self) { @readings.clear() }

fn Window.breaches(self, policy: Policy) -> Breaches {
  cells = @latest(policy.cell_window_days).map(reading => reading.sample.cells)
  bacteria = @latest(policy.bacteria_window_days).map(reading => reading.sample.bacteria)
  Breaches {
    cells: policy.mean.exceeds(cells, policy.cell_limit),
    bacteria: policy.mean.exceeds(bacteria, policy.bacteria_limit),
  }
}

// Today is one of the `days`. Older readings are kept, since a later policy may look further back.
fn Window.latest(self, days: Int) -> [Reading] {
  @readings[@readings.partition_point(reading => @supplying_days - reading.supplying_day >= days)..]
}
