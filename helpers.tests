import ./design { Group, Plan }

// A plan whose groups are named A, B, C and so on.
pub fn plan_of(weights: [Int], block_sizes: [Int], categories: [Str] = ["all"]) -> Plan {
  Plan {
    groups: List.filled_by(weights.size, at => Group {
      name: "{Char(u8('A' + at))}",
      weight: weights[at],
    }),
    block_sizes,
    categories: categories.map(name => "{name}"),
  }
}

// A different seed for each number.
pub fn secret(number: Int = 0) -> List<u8> { concat(["a seed for tests, number {number}"]) }
