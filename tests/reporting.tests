// The balance, the guessability and the traces of short trials.

import ../blocks { Balance, Fraction, Guessability, Tally, Trace, Trial }
import ../helpers { Run, enroll, numbered_secret, plan_of, score_of, two_sites, usual_trial }

test "a withdrawal shows in the remaining balance alone" {
  var trial = two_sites()
  expect enroll(edit trial, 1, 1, "north") == "B"
  for _ in 0..each(1, 2) { trial.withdraw("P01") }
  expect trial.balance("north") == Balance {
    tallies: [
      Tally { group: "A", assigned: 0, remaining: 0 },
      Tally { group: "B", assigned: 1, remaining: 0 },
    ],
    imbalance: Fraction.new(1, 1),
    worst_possible: 2,
    remaining_imbalance: Fraction.new(0, 1),
  }

  expect trial.balance("west") fails :unknown_category("west")
}

test "the overall bound is reached when every category leans the same way" {
  var imbalances = Set<Text>()
  for secret_number in 0..100 {
    var trial = Trial(plan_of([1, 1], [2], ["x", "y", "z"]), numbered_secret(secret_number))
    for at, category in ["x", "y", "z"] { _ = enroll(edit trial, at, at, category) }
    expect trial.overall_balance().worst_possible == 3
    imbalances.add("{trial.overall_balance().imbalance}")
  }

  expect imbalances == Set.of(["1", "3"])
}

test "each category is watched by itself, and withdrawals hide nothing" {
  var trial = Trial(plan_of([1, 1], [2], ["north", "south"]), numbered_secret(each(0..4)))
  _ = enroll(edit trial, 1, 1, "north")
  _ = enroll(edit trial, 2, 5, "south")
  trial.withdraw("P02")
  expect trial.guessability("north").rate() == 0.5 and trial.guessability("south").rate() == 0.75
  expect trial.overall_guessability()
    == Guessability { assignments: 5, guessed: 3.5, certain: 2, blind_rate: 0.5 }
  expect trial.guessability("west") fails :unknown_category("west")
}

// Each group's assigned and remaining, and then the imbalance, the worst possible and the imbalance
// of those who remain.
fn figures(balance: Balance) -> Text {
  assigned = balance.tallies.map(tally => "{tally.assigned}").join(", ")
  remaining = balance.tallies.map(tally => "{tally.remaining}").join(", ")
  "{assigned} | {remaining} | {balance.imbalance} | {balance.worst_possible} | "
    + "{balance.remaining_imbalance}"
}

test "withdrawals can empty a group while the imbalance is 0" {
  var run = Run(usual_trial())
  expect run.enroll(1, 8) == "BABAAABB"
  for subject in ["P01", "P03", "P07", "P08"] { run.trial.withdraw(subject) }
  run.end_step()
  expect figures(run.trial.balance("Leeds")) == "4, 4 | 4, 0 | 0 | 2 | 4"
}

test "the reports follow each category through withdrawals and amendments" {
  var run = Run(usual_trial(weights: [3, 2, 1], sizes: [6]))
  expect run.enroll(1, 4) == "BBCA"
  run.trial.withdraw("P01")
  run.amend(:rename_category("Leeds", "Leeds General"))
  run.amend(:add_category("Leeds"))
  run.amend(:set_block_sizes([12]))
  expect run.enroll(5, 7) == "ABB"
  run.trial.withdraw("P05")
  run.amend(:close_category("Leeds"))
  run.trial.withdraw("P06")
  expect run.enroll(8, 8, "Leeds General") == "A"
  expect run.trial.trace_of("P08") is some(last)
    and (last.position, last.block, last.block_size) == (5, 1, 6)

  expect figures(run.trial.balance("Leeds General")) == "2, 2, 1 | 2, 1, 1 | 1/3 | 2 | 1/2"
  expect figures(run.trial.balance("Leeds")) == "1, 2, 0 | 0, 1, 0 | 1 | 2 | 1/2"
  expect figures(run.trial.overall_balance()) == "3, 4, 1 | 2, 2, 1 | 1 | 6 | 1/3"
  expect score_of(run.trial.guessability("Leeds General")) == "2 of 5, 2 certain"
  expect score_of(run.trial.guessability("Leeds")) == "1 of 3, 0 certain"
  expect score_of(run.trial.overall_guessability()) == "3 of 8, 2 certain"
}

test "a trace gives the block and the position in it" {
  var trial = Trial(plan_of([1, 1], [4], ["north", "south"]), numbered_secret())
  _ = enroll(edit trial, 1, 2, "south")
  _ = enroll(edit trial, 3, 8, "north")
  group = trial.assign("ann", "north").group
  trial.withdraw("ann")
  expect trial.trace_of("ann") == Trace {
    number: 9,
    subject: "ann",
    category: "north",
    group,
    block: 2,
    block_size: 4,
    position: 3,
    has_withdrawn: true,
  }

  expect trial.trace_of("bob") is none
}

test "the traces show the exact ratio in every finished block" (
  secret_number: Int,
  in_north: List<Bool>,
) {
  var trial = two_sites(secret_number)
  for number, is_north in in_north {
    _ = enroll(edit trial, 3 * number, 3 * number + 2, if is_north { "north" } else { "south" })
  }

  traces = trial.traces()
  expect traces.map(each => (each.number, each.subject, each.group))
    == trial.assignments().map(each => (each.number, each.subject, each.group))
  for _, block in traces.group_by(each => (each.category, each.block)) {
    size = block[0].block_size
    for at, each in block { expect each.position == at + 1 and each.block_size == size }
    expect size is 3 | 6 and block.size <= size
    if block.size == size { expect block.count(each => each.group == "B") == size / 3 }
  }
}
