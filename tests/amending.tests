// What each kind of amendment does, and what it's refused for.

import ../blocks { Amendment, AmendmentRefusal, Assignment, Change, Fraction, Refusal }
import ../helpers { Run, plan_of, score_of, usual_trial }

// The block of each subject so far, and that block's size.
fn Run.blocks(self) -> List<(Int, Int)> {
  @trial.traces().map(each => (each.block, each.block_size))
}

fn Run.score_in(self, category: Str) -> Text { score_of(@trial.guessability(category)) }

test "a category that's added starts its own blocks" {
  var run = Run(usual_trial())
  expect run.enroll(1, 2) == "BA" and run.trial.overall_balance().worst_possible == 4
  expect run.enroll(3, 3, "Hull") fails :unknown_category("Hull")
  run.amend(:add_category("Hull"))
  expect run.enroll(3, 6, "Hull") == "AABB" and run.enroll(7, 7) == "B"
  expect run.trial.trace_of("P03") is some(first) and first.block == 1 and first.position == 1
  expect run.trial.overall_balance().worst_possible == 6
  expect run.trial.amendments == [
    Amendment { number: 1, change: :add_category("Hull"), reason: "protocol 2", after_subjects: 2 },
  ]
  expect run.trial.starting_plan == plan_of([1, 1], [4], ["Leeds", "York"])
  expect run.trial.plan == plan_of([1, 1], [4], ["Leeds", "York", "Hull"])
}

// Leeds is closed after three subjects, and reopened after four.
pub fn suspend_leeds() -> Run {
  var run = Run(usual_trial())
  expect run.enroll(1, 3) == "BAB"
  run.amend(:close_category("Leeds"))
  expect not run.trial.is_open("Leeds") and run.trial.is_open("York")
  expect run.enroll(4, 4) fails :closed_category("Leeds")
  expect run.trial.assign("p01", "Leeds") fails :alike_subject("P01")
  expect run.trial.assign(" ", "Leeds") fails :blank_subject
  expect run.enroll(1, 1) == "B"
  run.trial.withdraw("P01")
  run.end_step()

  balance = run.trial.balance("Leeds")
  expect balance.imbalance == Fraction.new(1, 1)
  expect balance.remaining_imbalance == Fraction.new(0, 1)
  expect run.trial.overall_balance().worst_possible == 4
  expect run.trial.plan == run.trial.starting_plan
  expect run.enroll(4, 4, "York") == "B"
  run.amend(:reopen_category("Leeds"))
  expect run.trial.is_open("Leeds") and run.enroll(5, 5) == "A"
  run
}

test "a closed category takes nobody new, and goes on where it stopped when it's reopened" {
  run = suspend_leeds()
  expect run.trial.trace_of("P05") is some(next) and next.block == 1 and next.position == 4
  expect run.trial.amendments.map(each => each.after_subjects) == [3, 4]
}

test "new sizes start with the next block, in every category" {
  var run = Run(usual_trial())
  expect run.enroll(1, 2) == "BA"
  run.amend(:set_block_sizes([6, 8]))
  expect run.enroll(3, 4) == "BA" and run.enroll(5, 10) == "AABABB" and run.enroll(11, 12) == "BB"
  expect run.blocks() == List.filled(4, (1, 4)) + List.filled(6, (2, 6)) + List.filled(2, (3, 8))
  expect run.score_in("Leeds") == "7 of 12, 1 certain"
  expect run.enroll(13, 13, "York") == "A" and run.blocks()[12] == (1, 8)
  for site in ["Leeds", "York"] { expect run.trial.balance(site).worst_possible == 4 }
  expect run.trial.overall_balance().worst_possible == 8
  expect run.trial.plan.block_sizes == [6, 8] and run.trial.starting_plan.block_sizes == [4]
}

test "sizes that were allowed but never used count toward the bound, and not the score" {
  var run = Run(usual_trial())
  expect run.enroll(1, 4) == "BABA" and run.score_in("Leeds") == "3 of 4, 1 certain"
  run.amend(:set_block_sizes([8]))
  run.amend(:set_block_sizes([2]))
  expect run.score_in("Leeds") == "3 of 4, 1 certain"
  expect run.trial.amendments.map(each => each.after_subjects) == [4, 4]
  expect run.enroll(5, 8) == "ABAB" and run.blocks()[4..] == [(2, 2), (2, 2), (3, 2), (3, 2)]
  expect run.score_in("Leeds") == "6 of 8, 3 certain"
  expect run.trial.balance("Leeds").worst_possible == 4

  run.amend(:add_category("Hull"))
  expect run.trial.balance("Hull").worst_possible == 4
}

test "a category that's closed while the sizes change still finishes its block" {
  var run = Run(usual_trial(weights: [2, 1], sizes: [3, 6]))
  expect run.enroll(1, 3) == "ABB"
  run.amend(:close_category("Leeds"))
  run.amend(:set_block_sizes([9, 3]))
  run.amend(:reopen_category("Leeds"))
  expect run.enroll(4, 6) == "AAA" and run.enroll(7, 12) == "ABBAAA"
  expect run.blocks() == List.filled(6, (1, 6)) + List.filled(6, (2, 9))
  expect run.score_in("Leeds") == "8 of 12, 3 certain"
  expect run.trial.balance("Leeds").worst_possible == 3
}

test "the same sizes in another order are a change, and so is going back" {
  var run = Run(usual_trial(sizes: [4, 6]))
  run.amend(:set_block_sizes([6, 4]))
  expect run.amend(:set_block_sizes([6, 4])) fails :same_block_sizes
  run.amend(:set_block_sizes([4, 6]))
}

test "the largest size can be allowed, and taken back" {
  most = Int.max_value() - 1
  var run = Run(usual_trial())
  _ = run.enroll(1, 4)
  run.amend(:set_block_sizes([most]))
  _ = run.enroll(5, 5)
  run.amend(:set_block_sizes([2]))
  run.amend(:add_category("Hull"))
  _ = run.enroll(6, 9)
  expect run.blocks()[8] == (2, most) and run.trial.guessability("Leeds").certain == 1
  expect run.trial.overall_balance().worst_possible == i128(most / 2) * 3
}

test "an unknown category is neither open nor closed" {
  expect Run(usual_trial()).trial.is_open("Hull") fails :unknown_category("Hull")
}

test "the refusal's message names the closed category" {
  expect "{Refusal.closed_category("Leeds")}" == `the category "Leeds" is closed`
}

test "a reason is kept as given" (middle: Text) {
  var run = Run(usual_trial())
  run.amend(:add_category("Hull"), " \"{middle}\"\n")
  expect run.trial.amendments[0].reason == " \"{middle}\"\n"
}

test "a refused amendment says why, and changes nothing" {
  var run = Run(usual_trial())
  run.amend(:close_category("York"))
  expect run.trial.amendments.map(each => (each.number, each.after_subjects)) == [(1, 0)]
  saved = run.trial.save()
  expect run.amend(:add_category("York")) fails :existing_category("York")
  expect run.amend(:close_category("York")) fails :already_closed("York")
  expect run.amend(:close_category("Hull")) fails :unknown_category("Hull")
  expect run.amend(:reopen_category("Hull")) fails :unknown_category("Hull")
  expect run.amend(:reopen_category("Leeds")) fails :already_open("Leeds")
  expect run.amend(:set_block_sizes([4])) fails :same_block_sizes
  expect run.amend(:set_block_sizes([4, 5])) fails :unsound_block_sizes(
    :block_size_misfits_ratio(5)
  )
  expect run.amend(:set_block_sizes([6, 6])) fails :unsound_block_sizes(:repeated_block_size(6))
  expect run.amend(:set_block_sizes([])) fails :unsound_block_sizes(:no_block_sizes)
  for blank in ["", " ", "\u{a0}\u{200b}"] {
    expect run.amend(:add_category(blank)) fails :blank_category
    expect run.amend(:add_category(each("Hull", "York", " ")), blank) fails :blank_reason
    expect run.amend(:close_category("Hull"), blank) fails :blank_reason
  }

  expect run.trial.save() == saved and run.trial.plan == run.trial.starting_plan
  expect run.enroll(1, 1) == "B" and run.trial.balance("Leeds").worst_possible == 2
}

fn Run.refusal_of(edit self, change: Change, reason: Str = "protocol 2") -> Text {
  @amend(change, reason) catch AmendmentRefusal(refusal) { return "{refusal}" }
  "no refusal"
}

test "each refusal of an amendment prints in words" {
  var run = Run(usual_trial())
  run.amend(:close_category("York"))
  expect run.refusal_of(:add_category("Hull"), " ") == "an amendment needs a reason"
  expect run.refusal_of(:add_category(" ")) == "a category can't have a blank name"
  expect run.refusal_of(:add_category("York")) == `the plan already has the category "York"`
  expect run.refusal_of(:close_category("Hull")) == `the plan has no category "Hull"`
  expect run.refusal_of(:close_category("York")) == `the category "York" is already closed`
  expect run.refusal_of(:reopen_category("Leeds")) == `the category "Leeds" is already open`
  expect run.refusal_of(:set_block_sizes([4])) == "those block sizes are already in force"
  expect run.refusal_of(:set_block_sizes([5, 5])) == "the block size 5 is listed twice"
}

test "a change prints each name as it is, with nothing escaped" {
  var run = Run(usual_trial())
  run.amend(:add_category(`St "Mary"\East`))
  run.amend(:rename_category(`St "Mary"\East`, "Zürich"))
  run.amend(:set_block_sizes([8]))
  expect run.trial.amendments.map(made => "{made.change}") == [
    `add category "St "Mary"\East"`,
    `rename category "St "Mary"\East" to "Zürich"`,
    "set block sizes to 8",
  ]
}

// Leeds becomes Leeds General after three subjects, and then has five more.
pub fn rename_leeds() -> Run {
  var run = Run(usual_trial())
  expect run.enroll(1, 3) == "BAB"
  run.amend(:rename_category("Leeds", "Leeds General"))
  expect run.trial.balance("Leeds General").imbalance == Fraction.new(1, 1)
  expect run.score_in("Leeds General") == "2 of 3, 0 certain"
  expect run.enroll(4, 4) fails :unknown_category("Leeds")
  expect run.trial.balance("Leeds") fails :unknown_category("Leeds")
  expect run.trial.guessability("Leeds") fails :unknown_category("Leeds")
  expect run.trial.is_open("Leeds") fails :unknown_category("Leeds")
  expect run.enroll(4, 8, "Leeds General") == "AAABB"
  run
}

test "a renamed category goes on in the same block, and its reports count everyone" {
  run = rename_leeds()
  change = Change.rename_category("Leeds", "Leeds General")
  expect run.trial.amendments
    == [Amendment { number: 1, change, reason: "protocol 2", after_subjects: 3 }]
  expect run.trial.trace_of("P04") is some(next) and next.position == 4
  expect run.blocks() == List.filled(4, (1, 4)) + List.filled(4, (2, 4))
  expect run.score_in("Leeds General") == "5.5 of 8, 3 certain"
  expect run.trial.plan.categories == ["Leeds General", "York"]
  expect run.trial.starting_plan.categories == ["Leeds", "York"]
  expect run.trial.overall_balance().worst_possible == 4
}

test "earlier subjects keep the old name, and their withdrawals count under the new one" {
  var run = Run(usual_trial())
  expect run.enroll(1, 3) == "BAB"
  run.trial.withdraw("P01")
  run.end_step()
  run.amend(:rename_category("Leeds", "Leeds General"))
  expect run.trial.assign("P02", "Leeds General")
    == Assignment { number: 2, subject: "P02", category: "Leeds", group: "A" }
  expect run.trial.trace_of("P02")?.category == "Leeds"
  run.trial.withdraw("P02")
  run.end_step()
  tallies = run.trial.balance("Leeds General").tallies
  expect tallies.map(each => (each.assigned, each.remaining)) == [(1, 0), (2, 1)]
}

test "a closed category stays closed when it's renamed, and can get its old name back" {
  var run = Run(usual_trial())
  expect run.enroll(1, 2) == "BA"
  run.amend(:close_category("Leeds"))
  run.amend(:rename_category("Leeds", "Leeds General"))
  expect run.enroll(3, 3, "Leeds General") fails :closed_category("Leeds General")
  expect run.amend(:reopen_category("Leeds")) fails :unknown_category("Leeds")
  run.amend(:reopen_category("Leeds General"))
  expect run.enroll(3, 3, "Leeds General") == "B"
  run.amend(:rename_category("Leeds General", "Leeds"))
  expect run.enroll(4, 4) == "A"
  expect run.trial.trace_of("P04") is some(next) and next.block == 1 and next.position == 4
  expect run.trial.trace_of("P03")?.category == "Leeds General"
}

test "a category that was added can be renamed" {
  var run = Run(usual_trial())
  run.amend(:add_category("Hul"))
  expect run.enroll(1, 1, "Hul") == "B"
  run.amend(:rename_category("Hul", "Hull"))
  expect run.enroll(2, 6, "Hull") == "ABABA"
  expect run.trial.plan.categories == ["Leeds", "York", "Hull"]
  expect run.trial.overall_balance().worst_possible == 6
}

test "a category that's renamed between changes of size follows both" {
  var run = Run(usual_trial(weights: [2, 1], sizes: [3, 6]))
  run.amend(:set_block_sizes([12]))
  run.amend(:rename_category("York", "Selby"))
  run.amend(:set_block_sizes([3]))
  expect run.enroll(1, 6, "Selby") == "AABABA"
  expect run.blocks() == List.filled(3, (1, 3)) + List.filled(3, (2, 3))
  expect run.score_in("Selby") == "5 of 6, 2 certain"
  expect run.trial.balance("Selby").worst_possible == 4
}

test "a refused rename gives its first fault, and changes nothing" {
  var run = Run(usual_trial())
  run.amend(:close_category("York"))
  saved = run.trial.save()
  expect run.amend(:rename_category("Leeds", "York")) fails :existing_category("York")
  expect run.amend(:rename_category("Leeds", "Leeds")) fails :existing_category("Leeds")
  expect run.amend(:rename_category("Hull", "York")) fails :unknown_category("Hull")
  for blank in ["", " ", "\u{a0}\u{200b}"] {
    expect run.amend(:rename_category("Leeds", blank)) fails :blank_category
    expect run.amend(:rename_category("Hull", blank)) fails :unknown_category("Hull")
    expect run.amend(:rename_category("Hull", "York"), blank) fails :blank_reason
  }

  expect run.trial.save() == saved and run.trial.plan == run.trial.starting_plan
}

test "a category that's added under a freed name takes over nothing, not even the draws" {
  var run = Run(usual_trial())
  var orders = Set<Text>()
  for turn in 0..4 {
    orders.add(run.enroll(20 * turn + 1, 20 * turn + 20))
    run.amend(:close_category("Leeds"))
    run.amend(:rename_category("Leeds", "Old Leeds {turn}"))
    run.amend(:add_category("Leeds"))
    run.trial.withdraw("P{20 * turn + 20}")
    expect run.trial.balance("Old Leeds {turn}").tallies.sum(each => each.remaining) == 19
    expect run.trial.balance("Leeds").tallies
      .all(each => each.assigned == 0 and each.remaining == 0)
    expect run.score_in("Leeds") == "0 of 0, 0 certain"
  }

  expect orders.size == 4
}
