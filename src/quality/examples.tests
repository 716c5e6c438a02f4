// A policy with short periods, for tests to share.
import ./policy { Policy }

pub const short_policy = Policy {
  mean: :arithmetic,
  cell_limit: 400,
  cell_window_days: 3,
  bacteria_limit: 100,
  bacteria_window_days: 2,
  warning_days: 2,
  recovery_samples: 3,
  max_gap_days: 3,
}
