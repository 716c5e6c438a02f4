// The samples that a farm's rolling averages are taken from. A day has one at most, with its
// highest counts.
import ./policy { Day, Policy, Sample }
import ./standing { Breaches }

data Reading { supplying_day: Size, sample: Sample }

// Its clock counts supplying days, so that samples don't age while the farm is dry.
pub type Window { supplying_days: Size = 0, readings: List<Reading> = [] }
  claim every reading in @readings { reading.supplying_day <= @supplying_days }
  claim every j in 0..@readings.size {
    every i in 0..j { @readings[i].supplying_day <= @readings[j].supplying_day }
  }

// The samples of the last `days` supplying days.
pub spec fn Window.samples(self, days: Int) -> [Sample] {
  @readings
    .filter(reading => @supplying_days - reading.supplying_day < days)
    .map(reading => reading.sample)
}

pub fn Window.new() -> Window {
  claim every days: Size { result.samples(days).size == 0 }

  Window {}
}

// Moves on by a day. If that has samples, returns which averages are now over their limits.
pub fn Window.advance(edit self, day: Day) -> Breaches {
  claim @samples(0).size == 0
  claim if day.outcome() == :dry { identical(self, old self) }
  claim every days: Size {
    if day.outcome() != :dry and days > 0 {
      @samples(days) == (old self).samples(days - 1) + day.averaged()
    }
  }

  spec policy = day.policy
  spec is_sampled = day.samples.size > 0
  claim result.cells == (is_sampled and policy.has_high_cells(@samples(policy.cell_window_days)))
  claim result.bacteria
    == (is_sampled and policy.has_high_bacteria(@samples(policy.bacteria_window_days)))

  if day.outcome() != :dry { @supplying_days += 1 }
  sample = day.highest_counts() else return Breaches {}
  @readings.push(Reading { supplying_day: @supplying_days, sample })
  prove every days: Size {
    if days > 0 {
      @readings.filter(reading => @supplying_days - reading.supplying_day < days)
        == (old @readings).filter(reading => old @supplying_days - reading.supplying_day < days - 1)
          + [Reading { supplying_day: @supplying_days, sample }]
    }
  }

  @breaches(day.policy)
}

pub fn Window.clear(edit self) {
  claim every days: Size { @samples(days).size == 0 }

  @readings.clear()
}

fn Window.breaches(self, policy: Policy) -> Breaches {
  cells = @latest(policy.cell_window_days).map(reading => reading.sample.cells)
  bacteria = @latest(policy.bacteria_window_days).map(reading => reading.sample.bacteria)
  Breaches {
    cells: policy.mean.exceeds(cells, policy.cell_limit),
    bacteria: policy.mean.exceeds(bacteria, policy.bacteria_limit),
  }
}

// Today is one of the `days`. Older readings are kept, since a later policy may look further back.
fn Window.latest(self, days: Int) -> [Reading] {
  claim result == @readings.filter(reading => @supplying_days - reading.supplying_day < days)

  @readings[@readings.partition_point(reading => @supplying_days - reading.supplying_day >= days)..]
}
