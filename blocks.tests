import ./helpers { enroll, numbered_secret, plan_of, two_sites }

// These were worked out by a separate program in Python. If they change, saved trials break.
test "a secret always gives the same groups" {
  var trial = two_sites()
  expect enroll(edit trial, 1, 30, "north") == "BAABAABBAAAAABAABAABBAAAAABAAB"
  expect enroll(edit trial, 31, 60, "south") == "AABAAAABBAAABBAAABBAAABAAABBAA"
}

test "a category's groups don't depend on who arrives in another" (secret_number: Int) {
  var quiet = two_sites(secret_number), busy = two_sites(secret_number)
  for number in 0..12 {
    _ = enroll(edit busy, 100 + 2 * number, 101 + 2 * number, "south")
    expect enroll(edit busy, number, number, "north") == enroll(edit quiet, number, number, "north")
  }
}

test "asking again gives the original assignment, and uses no place" {
  var trial = two_sites(), asked_once = two_sites()
  original = trial.assign("ann", "north")
  expect trial.assign("ann", each("north", "south", "nowhere")) == original
  expect trial.find("ann") == original and trial.assignments() == [original]

  _ = asked_once.assign("ann", "north")
  expect enroll(edit trial, 1, 20, "north") == enroll(edit asked_once, 1, 20, "north")
  expect enroll(edit trial, 21, 40, "south") == enroll(edit asked_once, 21, 40, "south")
}

test "assignments are listed in order of arrival" {
  var trial = two_sites()
  for (subject, category) in [("zoe", "south"), ("Zed", "north"), ("al", "south")] {
    _ = trial.assign(subject, category)
  }

  expect trial.assignments().map(each => "{each.number} {each.subject} {each.category}")
    == ["1 zoe south", "2 Zed north", "3 al south"]
}

test "a refused arrival leaves no trace" {
  var trial = two_sites()
  expect trial.assign(each("", " "), "north") fails :blank_subject
  expect trial.assign("ann", "North") fails :unknown_category("North")
  expect trial.find("ann") is none and trial.assignments().is_empty()
}

test "a withdrawal changes no group, now or later" (secret_number: Int, leaves: List<Bool>) {
  var trial = two_sites(secret_number), nobody_left = two_sites(secret_number)
  for number, does_leave in leaves {
    expect enroll(edit trial, number, number, "north")
      == enroll(edit nobody_left, number, number, "north")
    if does_leave { trial.withdraw("P{number.zero_pad(2)}") }
  }

  expect trial.assignments() == nobody_left.assignments()
  for number, did_leave in leaves {
    expect trial.has_withdrawn("P{number.zero_pad(2)}") == did_leave
  }
}

test "a subject can't get a new draw by withdrawing and coming back" {
  var trial = two_sites()
  original = trial.assign("ann", "north")
  for _ in 0..each(1, 2) { trial.withdraw("ann") }
  expect trial.assign("ann", each("north", "south")) == original
  expect trial.has_withdrawn("ann") and trial.assignments() == [original]
}

test "only an assigned subject can withdraw" {
  var trial = two_sites()
  expect trial.withdraw("ann") fails :unknown_subject("ann")
  _ = trial.assign("ann", "north")
  expect not trial.has_withdrawn("ann")
}

test "a withdrawal shows in the remaining balance alone" {
  var trial = two_sites()
  expect enroll(edit trial, 1, 1, "north") == "B"
  for _ in 0..each(1, 2) { trial.withdraw("P01") }
  expect trial.balance("north") == Balance {
    tallies: [
      Tally { group: "A", assigned: 0, remaining: 0 },
      Tally { group: "B", assigned: 1, remaining: 0 },
    ],
    imbalance: Fraction.new(1, 1),
    worst_possible: 2,
    remaining_imbalance: Fraction.new(0, 1),
  }

  expect trial.balance("west") fails :unknown_category("west")
}

test "the overall bound is reached when every category leans the same way" {
  var imbalances = Set<Text>()
  for secret_number in 0..100 {
    var trial = Trial(plan_of([1, 1], [2], ["x", "y", "z"]), numbered_secret(secret_number))
    for at, category in ["x", "y", "z"] { _ = enroll(edit trial, at, at, category) }
    expect trial.overall_balance().worst_possible == 3
    imbalances.add("{trial.overall_balance().imbalance}")
  }

  expect imbalances == Set.of(["1", "3"])
}

test "each category is watched by itself, and withdrawals hide nothing" {
  var trial = Trial(plan_of([1, 1], [2], ["north", "south"]), numbered_secret(each(0..4)))
  _ = enroll(edit trial, 1, 1, "north")
  _ = enroll(edit trial, 2, 5, "south")
  trial.withdraw("P02")
  expect trial.guessability("north").rate() == 0.5 and trial.guessability("south").rate() == 0.75
  expect trial.overall_guessability()
    == Guessability { assignments: 5, guessed: 3.5, certain: 2, blind_rate: 0.5 }
  expect trial.guessability("west") fails :unknown_category("west")
}

test "a trace gives the block and the position in it" {
  var trial = Trial(plan_of([1, 1], [4], ["north", "south"]), numbered_secret())
  _ = enroll(edit trial, 1, 2, "south")
  _ = enroll(edit trial, 3, 8, "north")
  group = trial.assign("ann", "north").group
  trial.withdraw("ann")
  expect trial.trace_of("ann") == Trace {
    number: 9,
    subject: "ann",
    category: "north",
    group,
    block: 2,
    block_size: 4,
    position: 3,
    has_withdrawn: true,
  }

  expect trial.trace_of("bob") is none
}

test "the traces show the exact ratio in every finished block" (
  secret_number: Int,
  in_north: List<Bool>,
) {
  var trial = two_sites(secret_number)
  for number, is_north in in_north {
    _ = enroll(edit trial, 3 * number, 3 * number + 2, if is_north { "north" } else { "south" })
  }

  traces = trial.traces()
  expect traces.map(each => (each.number, each.subject, each.group))
    == trial.assignments().map(each => (each.number, each.subject, each.group))
  for _, block in traces.group_by(each => (each.category, each.block)) {
    size = block[0].block_size
    for at, each in block { expect each.position == at + 1 and each.block_size == size }
    expect size is 3 | 6 and block.size <= size
    if block.size == size { expect block.count(each => each.group == "B") == size / 3 }
  }
}
