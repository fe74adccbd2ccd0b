import ./blocks { Trial }
import ./design { Group, Plan }
import ./record
import ./seed { Seed }

// A plan whose groups are named A, B, C and so on.
pub fn plan_of(weights: [Int], block_sizes: [Int], categories: [Str] = ["all"]) -> Plan {
  Plan {
    groups: List.filled_by(weights.size, at => Group {
      name: "{Char(u8('A' + at))}",
      weight: weights[at],
    }),
    block_sizes,
    categories: categories.map(name => "{name}"),
  }
}

// A different seed for each number.
pub fn secret(number: Int = 0) -> List<u8> { concat(["a seed for tests, number {number}"]) }

// A trial with no subjects. If a new trial can't have its secret, it's a restored one.
pub fn empty_trial(plan: Plan, key: [u8]) -> Trial {
  if key.size <= 64 and key[11..].any(byte => byte != 0) { return Trial.new(plan, key) }
  Trial.restore(record.write(plan, [], [], Seed(key)), key)
}
