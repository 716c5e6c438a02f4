// Compares an average of counts with a limit. The comparison is exact, so a farm that is right on
// the limit is never warned by a rounding error.
import big { Integer, power }
import json { Json }
import sql { Row }

// Cells or bacteria in a milliliter. It can't be 0, which would hold a geometric mean at 0 however
// bad the other samples were.
pub type Count = Int where 1 <= it <= 1_000_000_000

pub type Mean = geometric | arithmetic
pub Mean is Json
pub Mean is Row

pub spec fn product(counts: [Count]) -> Int {
  claim result >= 1

  last = counts.last() else return 1
  product(counts[..counts.size - 1]) * last
}

pub spec fn Mean.is_over(self, counts: [Count], limit: Count) -> Bool {
  match self {
    :arithmetic => counts.sum() > limit * counts.size
    :geometric => product(counts) > power(limit, counts.size)
  }
}

pub fn Mean.exceeds(self, counts: [Count], limit: Count) -> Bool {
  claim result == @is_over(counts, limit)

  // A geometric mean is never above the arithmetic one, so clean milk needs no long multiplication.
  proof geometric_is_no_higher(counts, limit)
  if counts.sum() <= limit * counts.size { return false }

  match self {
    :arithmetic => true
    :geometric => multiply(counts).compare(Integer.from_int(limit).pow(counts.size)) > 0
  }
}

fn multiply(counts: [Count]) -> Integer {
  claim result.value() == product(counts)

  var total = Integer.from_int(1)
  for count in counts { total = total.mul_int(count) }

  total
}

// Counts that are all within a limit never average over it, and counts that are all over it do.
pub proof fn mean_is_between_its_counts(mean: Mean, counts: [Count], limit: Count) {
  claim if counts.all(count => count <= limit) { not mean.is_over(counts, limit) }
  claim if counts.size > 0 and counts.all(count => count > limit) { mean.is_over(counts, limit) }
}

pub proof fn mean_rises_with_a_count(
  mean: Mean,
  others: [Count],
  low: Count,
  high: Count,
  limit: Count,
) {
  require low <= high
  claim if mean.is_over(others + [low], limit) { mean.is_over(others + [high], limit) }
}

expect not each(Mean.all).exceeds(List.filled(each(1..=40), 400_000), 400_000)
expect each(Mean.all).exceeds(List.filled(each(0..=40), 400_000) + [400_001], 400_000)

// These have a geometric mean of exactly 400,000, and an arithmetic one of 500,000.
expect not Mean.geometric.exceeds([200_000, 800_000], 400_000)
expect Mean.geometric.exceeds([200_000, 800_000], 399_999)
expect not Mean.arithmetic.exceeds([200_000, 800_000], 500_000)
expect Mean.arithmetic.exceeds([200_000, 800_000], 499_999)

// ## The proofs

proof fn geometric_is_no_higher(counts: [Count], limit: Count) {
  claim if Mean.geometric.is_over(counts, limit) { Mean.arithmetic.is_over(counts, limit) }

  n = counts.size
  if counts.sum() <= limit * n {
    product_is_bounded_by_sum(counts)
    power_grows_with_base(counts.sum(), limit * n, n)
    power_of_product(limit, n, n)
    powers_agree(limit, n)
  }
}

proof fn powers_agree(base: Int, n: Int) {
  claim power(base, n) == base.power(n)

  if n > 0 { powers_agree(base, n - 1) }
}

proof fn product_is_bounded_by_sum(counts: [Count]) {
  claim counts.sum() >= 0
  claim product(counts) * counts.size.power(counts.size) <= counts.sum().power(counts.size)

  if counts.size > 0 {
    n = counts.size - 1
    product_is_bounded_by_sum(counts[..n])
    if n > 0 {
      bound_takes_another_count(product(counts[..n]), counts[..n].sum(), n, counts[n])
    }
  }
}

proof fn bound_takes_another_count(multiplied: Int, sum: Int, n: Int, count: Int) {
  require n > 0, sum >= 0, count > 0, multiplied * n.power(n) <= sum.power(n)
  claim multiplied * count * (n + 1).power(n + 1) <= (sum + count).power(n + 1)

  (x, y) = (n * (sum + count), (n + 1) * sum)
  power_is_above_its_tangent(x, y, n)
  power_of_product(n, sum + count, n + 1)
  power_of_product(n + 1, sum, n)
  prove (n + 1).power(n + 1) == (n + 1) * (n + 1).power(n)
  prove n * n.power(n) * (sum + count).power(n + 1)
    >= (n + 1).power(n) * sum.power(n) * (n * (n + 1) * count)
  prove n.power(n) * (sum + count).power(n + 1) >= count * (n + 1).power(n + 1) * sum.power(n)
  prove count * (n + 1).power(n + 1) * sum.power(n)
    >= count * (n + 1).power(n + 1) * (multiplied * n.power(n))
}

proof fn power_is_above_its_tangent(x: Int, y: Int, n: Int) {
  require x >= 0, y >= 0, n >= 0
  claim x.power(n + 1) >= y.power(n) * ((n + 1) * x - n * y)

  if n > 0 { power_is_above_its_tangent(x, y, n - 1) }
}
