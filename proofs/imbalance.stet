part of imbalance

// A group that's ahead of another is ahead of any that the other is ahead of.
proof fn leads_chain(counts: [Int], weights: [Positive], a: Int, b: Int, c: Int) {
  require counts.size == weights.size
  require 0 <= a < counts.size, 0 <= b < counts.size, 0 <= c < counts.size
  claim if lead(counts, weights, a, b) >= 0 and lead(counts, weights, b, c) >= 0 {
    lead(counts, weights, a, c) >= 0
  }

  prove lead(counts, weights, a, c) * weights[b]
    == lead(counts, weights, a, b) * weights[c] + lead(counts, weights, b, c) * weights[a]
}

// The gap between the group that's furthest ahead and the one that's furthest behind is the widest.
proof fn extremes_give_imbalance(
  value: Fraction,
  counts: [Int],
  weights: [Positive],
  most: Int,
  least: Int,
) {
  require counts.size == weights.size, 0 <= most < counts.size, 0 <= least < counts.size
  require every other in 0..counts.size {
    lead(counts, weights, most, other) >= 0 and lead(counts, weights, other, least) >= 0
  }

  require value.numerator * weights[most] * weights[least]
    == lead(counts, weights, most, least) * value.denominator
  claim is_imbalance(value, counts, weights)

  prove every a in 0..counts.size, b in 0..counts.size {
    lead(counts, weights, a, b) * value.denominator <= value.numerator * weights[a] * weights[b]
  } by {
    inner_gap_is_smaller(counts, weights, most, a, b, least)
    fractions_chain(
      lead(counts, weights, a, b),
      weights[a] * weights[b],
      lead(counts, weights, most, least),
      weights[most] * weights[least],
      value.numerator,
      value.denominator,
    )
  }
}

proof fn inner_gap_is_smaller(
  counts: [Int],
  weights: [Positive],
  most: Int,
  a: Int,
  b: Int,
  least: Int,
) {
  require counts.size == weights.size, 0 <= most < counts.size, 0 <= least < counts.size
  require 0 <= a < counts.size, 0 <= b < counts.size
  require lead(counts, weights, most, a) >= 0, lead(counts, weights, b, least) >= 0
  claim lead(counts, weights, a, b) * weights[most] * weights[least]
    <= lead(counts, weights, most, least) * weights[a] * weights[b]

  // The outer gap is the inner one plus the two gaps at its ends, and neither of those is negative.
  prove lead(counts, weights, most, least) * weights[a] * weights[b]
      - lead(counts, weights, a, b) * weights[most] * weights[least]
    == lead(counts, weights, most, a) * weights[b] * weights[least]
      + lead(counts, weights, b, least) * weights[a] * weights[most]
}

// If a/b <= c/d and c/d <= e/f, then a/b <= e/f.
proof fn fractions_chain(a: Int, b: Int, c: Int, d: Int, e: Int, f: Int) {
  require b >= 1, d >= 1, f >= 1, a * d <= c * b, c * f <= e * d
  claim a * f <= e * b
}

// If every group has its share of some rounds, or is short by at most `bound` of them, then no two
// groups are further apart than that.
pub proof fn near_shares_are_within(bound: Int, rounds: Int, counts: [Int], weights: [Positive]) {
  require counts.size == weights.size
  require every group, weight in weights {
    (rounds - bound) * weight <= counts[group] <= rounds * weight
  }

  claim is_within(bound, counts, weights)
}

pub proof fn bound_widens(bound: Int, wider: Int, counts: [Int], weights: [Positive]) {
  require counts.size == weights.size, bound <= wider, is_within(bound, counts, weights)
  claim is_within(wider, counts, weights)
}

// Two sets of counts, added together, are within the sum of their bounds.
pub proof fn bounds_add(
  first_bound: Int,
  first: [Int],
  second_bound: Int,
  second: [Int],
  total: [Int],
  weights: [Positive],
) {
  require first.size == second.size == total.size == weights.size
  require is_within(first_bound, first, weights), is_within(second_bound, second, weights)
  require every group, count in total { count == first[group] + second[group] }
  claim is_within(first_bound + second_bound, total, weights)
}

// A bound on every pair of groups is a bound on the imbalance, since that's some pair's gap.
pub proof fn imbalance_meets_bound(
  value: Fraction,
  bound: Int,
  counts: [Int],
  weights: [Positive],
) {
  require counts.size == weights.size, is_imbalance(value, counts, weights)
  claim if is_within(bound, counts, weights) { value.numerator <= bound * value.denominator }
}
