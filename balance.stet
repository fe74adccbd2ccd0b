import ./design { Group, Positive }
import ./fraction { Fraction }
import ./imbalance { imbalance, imbalance_meets_bound, is_imbalance, is_within }

// The subjects that a group has been assigned, and how many of them haven't withdrawn.
pub data Tally { group: Text, assigned: Int, remaining: Int }

// An imbalance divides each group's count by its weight in lowest terms, and is the largest of
// those minus the smallest. For 1:1 that's the difference in head count.
pub data Balance {
  // In the plan's order.
  tallies: List<Tally>,
  // Among all who were assigned, including any who withdrew.
  imbalance: Fraction,
  // The most that `imbalance` can be, unless an amendment allows a larger block or adds a category.
  worst_possible: i128,
  // Among those who haven't withdrawn. Nothing bounds this, since their places stay used.
  remaining_imbalance: Fraction,
}

// Whether there's a tally for each group, and both imbalances are those of the tallies.
pub spec fn measures_its_tallies(report: Balance, weights: [Positive]) -> Bool {
  report.tallies.size == weights.size
    and is_imbalance(report.imbalance, report.tallies.map(tally => tally.assigned), weights)
    and is_imbalance(
      report.remaining_imbalance,
      report.tallies.map(tally => tally.remaining),
      weights,
    )
}

pub fn of_counts(
  groups: [Group],
  weights: [Positive],
  assigned: [Int],
  withdrawn: [Int],
  worst_possible: i128,
) -> Balance {
  require groups.size >= 1, groups.size == weights.size == assigned.size == withdrawn.size
  claim result.tallies.size == groups.size and result.worst_possible == worst_possible
  claim every at, tally in result.tallies {
    tally.group == groups[at].name
      and tally.assigned == assigned[at]
      and tally.remaining == assigned[at] - withdrawn[at]
  }

  claim measures_its_tallies(result, weights) by {
    prove result.tallies.map(tally => tally.assigned) == assigned
  }

  claim if is_within(worst_possible, assigned, weights) {
    result.imbalance.is_at_most(worst_possible)
  }

  current = imbalance(assigned, weights)
  proof imbalance_meets_bound(current, worst_possible, assigned, weights)
  remaining = List.filled_by(groups.size, at => assigned[at] - withdrawn[at])
  Balance {
    tallies: List.filled_by(groups.size, at => Tally {
      group: groups[at].name,
      assigned: assigned[at],
      remaining: remaining[at],
    }),
    imbalance: current,
    worst_possible,
    remaining_imbalance: imbalance(remaining, weights),
  }
}
