// Compares an average of counts with a limit. The comparison is exact, so a farm that is right on
// the limit is never warned by a rounding error.
import big { Integer, power }
import json { Json }
import sql { Row }

// Cells or bacteria in a milliliter. It can't be 0, which would hold a geometric mean at 0 however
// bad the other samples were.
pub type Count = Int where 1 <= it <= 1_000_000_000

pub type Mean = geometric | arithmetic
pub Mean is Json
pub Mean is Row

pub spec fn product(counts: [Count]) -> Int {
  claim result >= 1

  last = counts.last() else return 1
  product(counts[..counts.size - 1]) * last
}

pub spec fn Mean.is_over(self, counts: [Count], limit: Count) -> Bool {
  match self {
    :arithmetic => counts.sum() > limit * counts.size
    :geometric => product(counts) > power(limit, counts.size)
  }
}

pub fn Mean.exceeds(self, counts: [Count], limit: Count) -> Bool {
  claim result == @is_over(counts, limit)

  match self {
    :arithmetic => counts.sum() > limit * counts.size
    :geometric => multiply(counts).compare(Integer.from_int(limit).pow(counts.size)) > 0
  }
}

fn multiply(counts: [Count]) -> Integer {
  claim result.value() == product(counts)

  var total = Integer.from_int(1)
  for count in counts { total = total.mul_int(count) }

  total
}

// Counts that are all within a limit never average over it, and counts that are all over it do.
pub proof fn mean_is_between_its_counts(mean: Mean, counts: [Count], limit: Count) {
  claim if counts.all(count => count <= limit) { not mean.is_over(counts, limit) }
  claim if counts.size > 0 and counts.all(count => count > limit) { mean.is_over(counts, limit) }
}

pub proof fn mean_rises_with_a_count(
  mean: Mean,
  others: [Count],
  low: Count,
  high: Count,
  limit: Count,
) {
  require low <= high
  claim if mean.is_over(others + [low], limit) { mean.is_over(others + [high], limit) }
}

expect not each(Mean.all).exceeds(List.filled(each(1..=40), 400_000), 400_000)
expect each(Mean.all).exceeds(List.filled(each(0..=40), 400_000) + [400_001], 400_000)

// These have a geometric mean of exactly 400,000, and an arithmetic one of 500,000.
expect not Mean.geometric.exceeds([200_000, 800_000], 400_000)
expect Mean.geometric.exceeds([200_000, 800_000], 399_999)
expect not Mean.arithmetic.exceeds([200_000, 800_000], 500_000)
expect Mean.arithmetic.exceeds([200_000, 800_000], 499_999)
