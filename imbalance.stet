part proofs/imbalance

import ./design { Positive }
import ./fraction { Fraction }

// Divides each group's count by its weight, and returns the largest of these minus the smallest.
// That's 0 when the counts are in the exact ratio, and for 1:1 it's the difference in head count.
pub fn imbalance(counts: [Int], weights: [Positive]) -> Fraction {
  require counts.size == weights.size, weights.size >= 1
  claim is_imbalance(result, counts, weights)

  var most = 0, least = 0
  for group in 0..counts.size {
    invariant every other in 0..group {
      lead(counts, weights, most, other) >= 0 and lead(counts, weights, other, least) >= 0
    }

    prove every other in 0..group {
      (if lead(counts, weights, group, most) > 0 { lead(counts, weights, group, other) >= 0 })
        and if lead(counts, weights, group, least) < 0 { lead(counts, weights, other, group) >= 0 }
    } by {
      leads_chain(counts, weights, group, most, other)
      leads_chain(counts, weights, other, least, group)
    }

    if cross_difference(counts, weights, group, most) > 0 { most = group }
    if cross_difference(counts, weights, group, least) < 0 { least = group }
  }

  widest =
    Fraction(cross_difference(counts, weights, most, least), i128(weights[most]) * weights[least])
  proof extremes_give_imbalance(widest, counts, weights, most, least)
  widest
}

fn cross_difference(counts: [Int], weights: [Positive], a: Int, b: Int) -> i128 {
  i128(counts[a]) * weights[b] - i128(counts[b]) * weights[a]
}

// No group is further ahead of another than this, and some group is just this far ahead.
pub spec fn is_imbalance(value: Fraction, counts: [Int], weights: [Positive]) -> Bool {
  (every a in 0..counts.size, b in 0..counts.size {
    lead(counts, weights, a, b) * value.denominator <= value.numerator * weights[a] * weights[b]
  })
    and any a in 0..counts.size, b in 0..counts.size {
      lead(counts, weights, a, b) * value.denominator == value.numerator * weights[a] * weights[b]
    }
}

// No group is further ahead of another than the bound.
pub spec fn is_within(bound: Int, counts: [Int], weights: [Positive]) -> Bool {
  every a in 0..counts.size, b in 0..counts.size {
    lead(counts, weights, a, b) <= bound * weights[a] * weights[b]
  }
}

// counts[a] / weights[a] - counts[b] / weights[b], multiplied by both weights to keep it whole.
pub spec fn lead(counts: [Int], weights: [Positive], a: Int, b: Int) -> Int {
  counts[a] * weights[b] - counts[b] * weights[a]
}
